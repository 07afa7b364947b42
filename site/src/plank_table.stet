// A log's planks, with buttons for their sawyer.
import calls
import fields
import icons { Icon }
import extra/data_table { column }
import widgets/dialog
import ../../share/lumber { Plank, Usd }
import ../../share/tally
import ../../share/stock { ListedLog, ListedPlank, Status }
import ../../src/planks
import ./plank_forms { PlankEditor }
import ./wording { board_feet, dollars, in_inches }

// The sizes are in sixteenths, so that the table sorts them as numbers.
data PlankRow {
  number: Int,
  length: Int,
  width: Int,
  thickness: Int,
  volume: Int,
  price: Usd,
  unit_price: Usd,
  status: Status,
}

PlankRow is fields.Fields

fn plank_row(listed: ListedPlank) -> PlankRow {
  plank = listed.plank
  PlankRow {
    number: plank.number,
    length: plank.size.length.sixteenths,
    width: plank.size.width.sixteenths,
    thickness: plank.size.thickness.sixteenths,
    volume: tally.volume_of(plank.size),
    price: plank.price,
    unit_price: tally.price_per_board_foot(plank),
    status: listed.status(),
  }
}

pub view PlankTable(log: ListedLog, may_change: Bool) {
  live columns = [
    column("number", "Plank"),
    column("status", "Status", sortable: false, cell_class: "card-top"),
    column("length", "Length"),
    column("width", "Width"),
    column("thickness", "Thickness"),
    column("volume", "Board feet", cell_class: "wide-only"),
    column("price", "Price"),
    column("unit_price", "Per board foot", cell_class: "wide-only"),
    data_table.actions_column("Change", width: if log.gone.is_empty() { 104 } else { 188 }),
  ].filter(it => may_change or not it.is_actions)
  var query = data_table.Query { page_size: 100 }  // A log's planks all fit on one page.
  live rows = log.planks().map(plank_row)
  live unsold = log.unsold()
  live table = data_table.table(
    @rows,
    row => "{row.number}",
    @columns,
    @query,
    default_sort: "number",
    on.query: @query = value,
  )
  var edited_number: Int? = none
  live edited = @unsold.first_where(it => it.number == @edited_number)

  // Otherwise the editor would open again if a plank with that number came back.
  task forget_edited_plank {
    run while @edited is none

    @edited_number = none
  }

  <data_table.Table table={@table} label="Planks" empty="No planks are listed yet.">
    view cell(row, field) {
      match field {
        "number" => "No. {row.number}"
        "status" => match row.status {
          :on_offer => "On offer"
          :sold(top_id) => <a href="/orders/{top_id}">"Sold"</a>
          :gone => <span class="badge warning">"Reported gone"</span>
        }
        "length" => "{in_inches(row.length)}"
        "width" => "{in_inches(row.width)}"
        "thickness" => "{in_inches(row.thickness)}"
        "volume" => "{board_feet(row.volume)}"
        "price" => "{dollars(row.price)}"
        "unit_price" => "{dollars(row.unit_price)}"
        else => if @unsold.first_where(it => it.number == row.number) is some(plank) {
          <PlankButtons
            log_id={log.id}
            plank={plank}
            is_gone={row.status is :gone}
            on.edit={@edited_number = row.number}
          />
        }
      }
    }
  </data_table.Table>
  if @edited is some(plank) {
    <PlankEditor log_id={log.id} plank={plank} on.close={@edited_number = none}/>
  }
}

view PlankButtons(log_id: Text, plank: Plank, is_gone: Bool, on.edit) {
  live decision = calls.deciding_on(plank)

  <div class="plank-buttons">
    if is_gone {
      <button
        class="small"
        aria-label="Put back plank {plank.number}"
        on.click={await Server.planks.put_back(log_id, @decision.seen)}
      >
        "Put back"
      </button>
    }
    <button
      class="ghost icon small"
      aria-label="Edit plank {plank.number}"
      title="Edit"
      on.click={on.edit()}
    >
      <Icon name={icons.pencil}/>
    </button>
    <button
      class="ghost icon small"
      aria-label="Withdraw plank {plank.number}"
      title="Withdraw"
      on.click={
        if await dialog.confirm(
          "Withdraw plank {plank.number}?",
          accept: "Withdraw",
          is_destructive: true,
        ) {
          await Server.planks.withdraw(log_id, @decision.seen)
        }
      }
    >
      <Icon name={icons.trash_2}/>
    </button>
  </div>
}
