// One order. It prints on a single sheet, for a workshop or a mill that has no screen.
import icons { Icon }
import ../../src/orders
import ./layout { Shell }
import ./set_details { SetDetails }
import ./wording { day_of }

view OrderScreen(top_id: Text) at "/orders/{top_id}" in Shell {
  live order = await Server.orders.one(top_id)
  live top = @order.top

  <title>"Lumber for {@top.title}"</title>
  <header>
    <hgroup>
      <h1>"Lumber for {@top.title}"</h1>
      <p>"{@top.wood.label}, {@top.size.label()}"</p>
    </hgroup>
    <button class="ghost" on.click={Window.print()}><Icon name={icons.printer}/>"Print"</button>
  </header>
  <div class="row facts">
    <small>"{@top.trim}” is trimmed from each edge of a plank"</small>
    <small>"Accepted {day_of(@order.accepted_at)}"</small>
  </div>
  if not @top.note.is_blank() { <p class="note">{@top.note}</p> }
  <SetDetails top={@top} set={@order.set}/>
}
