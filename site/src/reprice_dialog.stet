// Pricing a whole log by the board foot. Its sawyer enters a rate, and then confirms the prices.
import calls { Seen }
import fields
import extra/data_table { column }
import widgets/dialog
import widgets/toasts
import ../../share/lumber { Rate, Usd }
import ../../share/stock { ListedLog, Status }
import ../../src/repricing { Repricing }
import ./layout { Field }
import ./wording { dollars }

pub view RepriceButton(log: ListedLog) {
  var is_open = false

  if not log.unsold().is_empty() {
    <button on.click={@is_open = true}>"Price by the board foot"</button>
  }
  if @is_open {
    <RepriceDialog log_id={log.id} on.close={@is_open = false}/>
  }
}

view RepriceDialog(log_id: Text, on.close) {
  var last_rate: Rate? = none

  // This doesn't follow the log, so that what's confirmed is what the sawyer has been reading.
  var shown: Repricing? = none

  fn show_prices(rate: Rate) {
    @shown = await Server.repricing.preview(log_id, rate)
    @last_rate = rate
  }

  fn save(prices: Repricing) {
    // allow(unchecked-edit): `prices` is the preview as it came, which no refresh changes.
    await Server.repricing.confirm(Seen.of(prices)) catch e {
      if e.code == "changed_elsewhere" { @shown = none }
      fail e
    }

    toasts.show("The new prices are saved.", kind: :success)
    on.close()
  }

  <dialog.Dialog class="reprice" aria-label="Price by the board foot" on.close={on.close()}>
    // Both steps share one form, so that a refusal shows in it until the next press.
    // allow(unchecked-edit): the field starts from the last rate that was typed, which isn't saved.
    <form
      data-never-store=""
      on.submit={if @shown is some(prices) { await save(prices) } else { await show_prices(form) }}
    >
      if @shown is some(prices) {
        <h2>"At {dollars(prices.rate)} a board foot"</h2>
        <PriceTable prices={prices}/>
        <footer>
          <button type="button" autofocus on.click={@shown = none}>"Back"</button>
          <button type="button" on.click={on.close()}>"Cancel"</button>
          <button class="primary">"Save prices"</button>
        </footer>
      } else {
        <h2>"Price by the board foot"</h2>
        <Field
          label="Rate ($ a board foot)"
          name="rate"
          inputmode="decimal"
          value={@last_rate}
          required
          autocomplete="off"
          autofocus
        />
        <footer>
          <button type="button" on.click={on.close()}>"Cancel"</button>
          <button class="primary">"Show prices"</button>
        </footer>
      }
    </form>
  </dialog.Dialog>
}

data PriceRow { name: Text, status: Status, old_price: Usd, new_price: Usd }

PriceRow is fields.Fields

view PriceTable(prices: Repricing) {
  live rows = prices.changes.map(change => PriceRow {
    name: "No. {change.was.plank.number}",
    status: change.was.status(),
    old_price: change.was.plank.price,
    new_price: change.new_price,
  })

  live columns = [
    column("name", "Plank", sortable: false),
    column("old_price", "Old", sortable: false),
    column("new_price", "New", sortable: false),
  ]
  live query = data_table.Query { page_size: 100 }  // A log's planks all fit on one page.
  live table = data_table.table(@rows, row => row.name, @columns, @query)

  <data_table.Table table={@table} label="Old and new prices" cards={false} class="price-table">
    view cell(row, field) {
      match field {
        "name" => {
          "{row.name} "
          if row.status is :sold(_) { <span class="badge">"Sold"</span> }
          if row.status is :gone { <span class="badge warning">"Gone"</span> }
        }
        "old_price" => "{dollars(row.old_price)}"
        else => "{dollars(row.new_price)}"
      }
    }
  </data_table.Table>
  if @rows.any(row => row.status is :sold(_)) {
    <small class="muted">"Sold planks keep their prices, and count in both totals."</small>
  }
  <dl class="price-totals">
    <div>
      <dt>"Old total"</dt><dd>{dollars(Usd.units(@rows.sum(row => row.old_price.units)))}</dd>
    </div>
    <div>
      <dt>"New total"</dt><dd>{dollars(Usd.units(@rows.sum(row => row.new_price.units)))}</dd>
    </div>
  </dl>
}
