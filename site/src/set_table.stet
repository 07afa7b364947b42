// The sets that can make one top, side by side.
import fields
import extra/data_table { column }
import ../../share/lumber { Top, Usd }
import ../../share/tally
import ../../src/sets { SetKind, Suggestion }
import ./wording { board_feet, dollars }

data SetRow {
  log_id: Text,
  is_cheapest: Bool,
  saving: Usd?,
  mark: Text,
  sawyer: Text,
  drying: Text,
  planks: Int,
  waste: Int,
  waste_percent: Int,
  price: Usd,
}

SetRow is fields.Fields

fn SetRow.kind(self) -> SetKind {
  if @is_cheapest { :cheapest } else { :widest_first }
}

table label_of(kind: SetKind) -> Str {
  :widest_first => "Widest first"
  :cheapest     => "Cheapest"
}

// What a log's cheapest set saves on its widest-first one. Returns none if it has just one set.
pub fn saving(sets: [Suggestion], log_id: Str) -> Usd? {
  cheapest = try sets.first_where(it => it.set.log_id == log_id and it.kind is :cheapest)
  widest = try sets.first_where(it => it.set.log_id == log_id and it.kind is :widest_first)
  tally.price(widest.set.planks) - tally.price(cheapest.set.planks)
}

fn set_row(top: Top, sets: [Suggestion], suggestion: Suggestion) -> SetRow {
  set = suggestion.set
  SetRow {
    log_id: set.log_id,
    is_cheapest: suggestion.kind is :cheapest,
    saving: saving(sets, set.log_id),
    mark: set.log.mark,
    sawyer: set.sawyer,
    drying: set.log.drying.label,
    planks: set.planks.size,
    waste: tally.waste(top, set.planks),
    waste_percent: tally.waste_percent(top, set.planks),
    price: tally.price(set.planks),
  }
}

// `is_ranked` marks the best sets. That would mislead a sawyer, who sees only their own.
pub view SetTable(
  top: Top,
  sets: List<Suggestion>,
  open: Suggestion?,
  is_ranked: Bool,
  on.open: (Text, SetKind),
) {
  live rows = sets.map(it => set_row(top, sets, it))
  live has_badges = is_ranked and sets.size > 1
  live lowest_price = @rows.map(row => row.price.units).min()
  live least_waste = @rows.map(row => row.waste).min()
  live columns = [
    column("mark", "Log"),
    column("sawyer", "Sawyer", cell_class: "card-top"),
    column("drying", "Drying"),
    column("planks", "Planks", cell_class: "wide-only"),
    column("waste", "Waste"),
    column("price", "Price"),
  ]
  live table = data_table.table(
    @rows,
    row => "{row.log_id} {row.kind().name}",
    @columns,
    default_sort: "price",
  )

  <data_table.Table table={@table} label="Sets" class="sets">
    view cell(row, field) {
      match field {
        "mark" => <button
          class="link row-link"
          aria-current={if open?.set.log_id == row.log_id and open?.kind == row.kind() { "true" }}
          on.click={on.open((row.log_id, row.kind()))}
        >
          "Log {row.mark}"
          if row.saving is not none { " · {label_of(row.kind())}" }
        </button>
        "waste" => {
          if @has_badges and row.waste == @least_waste {
            <span class="badge success">"Least waste"</span> " "
          }
          "{row.waste_percent}% ({board_feet(row.waste)} bd ft)"
        }
        "price" => {
          if @has_badges and row.price.units == @lowest_price {
            <span class="badge success">"Lowest price"</span> " "
          }
          <strong>{dollars(row.price)}</strong>
          if row.is_cheapest and row.saving is some(saved) {
            <small class="saving">"Saves {dollars(saved)}"</small>
          }
        }
        else => "{@table.cell_text(row, field)}"
      }
    }
  </data_table.Table>
  if @table.page_count > 1 { <data_table.Footer table={@table}/> }
}
