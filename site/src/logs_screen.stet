// A sawyer's own logs, or for the buyer, everyone's.
import fields
import icons { Icon }
import extra/data_table { column, DataTable }
import ../../share/lumber { Usd }
import ../../share/tally
import ../../src/account
import ../../share/stock { ListedLog }
import ../../src/logs
import ./layout { Shell }
import ./log_form { NewLogForm }
import ./wording { board_feet, dollars }

view LogsScreen() at "/logs" in Shell {
  live is_buyer = await Server.account.is_buyer()
  live all_logs = await Server.logs.list()
  live heading = if @is_buyer { "Lumber on offer" } else { "My logs" }
  var is_adding = false

  <title>{@heading}</title>
  <header>
    <hgroup>
      <h1>{@heading}</h1>
      <p>
        if @is_buyer {
          "Every sawyer's logs, and what's left of each."
        } else {
          "The shop sees your logs and prices. Other sawyers don't."
        }
      </p>
    </hgroup>
    if not @is_buyer {
      <button class="primary" on.click={@is_adding = true}>
        <Icon name={icons.plus}/>"Add a log"
      </button>
    }
  </header>
  if @all_logs.is_empty() {
    <p class="empty">
      if @is_buyer {
        "No logs are on offer right now."
      } else {
        "Add a log, and then list the planks that you sawed from it."
      }
    </p>
  } else {
    <LogTable rows={@all_logs.map(log_row)} is_buyer={@is_buyer}/>
  }
  if @is_adding { <NewLogForm on.close={@is_adding = false}/> }
}

data LogRow {
  id: Text,
  mark: Text,
  sawyer: Text,
  wood: Text,
  drying: Text,
  planks: Int,
  volume: Int,
  price: Usd,
}

LogRow is fields.Fields

fn log_row(log: ListedLog) -> LogRow {
  LogRow {
    id: log.id,
    mark: log.details.mark,
    sawyer: log.sawyer,
    wood: log.details.wood.label,
    drying: log.details.drying.label,
    planks: log.on_offer.size,
    volume: tally.volume(log.on_offer),
    price: tally.price(log.on_offer),
  }
}

view LogTable(rows: List<LogRow>, is_buyer: Bool) {
  live columns = [
    column("mark", "Log"),
    column("sawyer", "Sawyer", filter: true),
    column("wood", "Wood", filter: true),
    column("drying", "Drying"),
    column("planks", "Planks on offer"),
    column("volume", "Board feet", searchable: false),
    column("price", "Asking"),
  ].filter(it => is_buyer or it.field != "sawyer")
  live table = data_table.table(rows, row => row.id, @columns)

  <DataTable table={@table} label="Logs">
    view cell(row, field) {
      match field {
        "mark" => <a class="row-link" href="/logs/{row.id}">{row.mark}</a>
        "volume" => "{board_feet(row.volume)}"
        "price" => "{dollars(row.price)}"
        else => "{@table.cell_text(row, field)}"
      }
    }
  </DataTable>
}
