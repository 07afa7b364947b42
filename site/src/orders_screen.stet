// The sets that the shop has accepted. A sawyer sees only their own.
import fields
import extra/data_table { column, DataTable }
import ../../share/listed_order { ListedOrder }
import ../../share/lumber { Usd }
import ../../share/tally
import ../../src/account
import ../../src/orders
import ./layout { Shell }
import ./wording { day_of, dollars }

view OrdersScreen() at "/orders" in Shell {
  live is_buyer = await Server.account.is_buyer()
  live all_orders = await Server.orders.list()

  <title>"Orders"</title>
  <header><h1>"Orders"</h1></header>
  if not @all_orders.is_empty() {
    <OrderTable rows={@all_orders.map(order_row)} is_buyer={@is_buyer}/>
  } else if @is_buyer {
    <p class="empty">"When you accept a set for a top, it's listed here."</p>
  } else {
    <p class="empty">"When the shop accepts one of your sets, it's listed here."</p>
  }
}

data OrderRow {
  top_id: Text,
  title: Text,
  sawyer: Text,
  mark: Text,
  numbers: Text,
  accepted_at: Moment,
  is_awaited: Bool,
  is_corrected: Bool,
  status: Text,
  price: Usd,
}

OrderRow is fields.Fields

fn order_row(order: ListedOrder) -> OrderRow {
  OrderRow {
    top_id: order.top_id,
    title: order.top.title,
    sawyer: order.set.sawyer,
    mark: order.set.log.mark,
    numbers: order.set.planks
      .sorted_by(plank => plank.number)
      .map(plank => Text("{plank.number}"))
      .join(", "),
    accepted_at: order.accepted_at,
    is_awaited: order.received_at is none,
    is_corrected: order.correction is not none,
    status: if order.received_at is none { "Awaited" } else { "Received" },
    price: tally.price(order.set.planks),
  }
}

view OrderTable(rows: List<OrderRow>, is_buyer: Bool) {
  live columns = [
    column("title", "Top"),
    column("sawyer", "Sawyer", filter: true),
    column("mark", "Log"),
    column("numbers", "Plank numbers"),
    column("accepted_at", "Accepted"),
    column("status", "Status", filter: true, cell_class: "card-top"),
    column("price", "Price"),
  ].filter(it => is_buyer or it.field != "sawyer")
  live table = data_table.table(rows, row => row.top_id, @columns, default_sort: "-accepted_at")

  <DataTable table={@table} label="Orders">
    view cell(row, field) {
      match field {
        "title" => <a class="row-link" href="/orders/{row.top_id}">{row.title}</a>
        "accepted_at" => "{day_of(row.accepted_at)}"
        "status" => {
          <span class="badge" class.warning={row.is_awaited}>{row.status}</span>
          if row.is_corrected { " " <span class="badge danger">"Log changed"</span> }
        }
        "price" => "{dollars(row.price)}"
        else => "{@table.cell_text(row, field)}"
      }
    }
  </DataTable>
}
