// The sets that can make one top, side by side.
import fields
import extra/data_table { column }
import ../../share/lumber { Top, Usd }
import ../../share/tally
import ../../src/sets { PlankSet }
import ./wording { board_feet, dollars }

data SetRow {
  log_id: Text,
  mark: Text,
  sawyer: Text,
  drying: Text,
  planks: Int,
  waste: Int,
  waste_percent: Int,
  price: Usd,
}

SetRow is fields.Fields

fn set_row(top: Top, set: PlankSet) -> SetRow {
  SetRow {
    log_id: set.log_id,
    mark: set.log.mark,
    sawyer: set.sawyer,
    drying: set.log.drying.label,
    planks: set.planks.size,
    waste: tally.waste(top, set.planks),
    waste_percent: tally.waste_percent(top, set.planks),
    price: tally.price(set.planks),
  }
}

// `is_ranked` marks the best sets. That would mislead a sawyer, who sees only their own.
pub view SetTable(top: Top, sets: List<PlankSet>, open_id: Str, is_ranked: Bool, on.open: Text) {
  live rows = sets.map(set => set_row(top, set))
  live has_badges = is_ranked and sets.size > 1
  live lowest_price = @rows.map(row => row.price.units).min()
  live least_waste = @rows.map(row => row.waste).min()
  live columns = [
    column("mark", "Log"),
    column("sawyer", "Sawyer", cell_class: "card-top"),
    column("drying", "Drying"),
    column("planks", "Planks", cell_class: "wide-only"),
    column("waste", "Waste"),
    column("price", "Price"),
  ]
  live table = data_table.table(@rows, row => row.log_id, @columns, default_sort: "price")

  <data_table.Table table={@table} label="Sets" class="sets">
    view cell(row, field) {
      match field {
        "mark" => <button
          class="link row-link"
          aria-current={if row.log_id == open_id { "true" }}
          on.click={on.open(row.log_id)}
        >
          "Log {row.mark}"
        </button>
        "waste" => {
          if @has_badges and row.waste == @least_waste {
            <span class="badge success">"Least waste"</span> " "
          }
          "{row.waste_percent}% ({board_feet(row.waste)} bd ft)"
        }
        "price" => {
          if @has_badges and row.price.units == @lowest_price {
            <span class="badge success">"Lowest price"</span> " "
          }
          <strong>{dollars(row.price)}</strong>
        }
        else => "{@table.cell_text(row, field)}"
      }
    }
  </data_table.Table>
  if @table.page_count > 1 { <data_table.Footer table={@table}/> }
}
