// Whether the question before accepting says "This set has changed since you opened it."
import calls { Seen }
import test_tabs { BrowserTab, css }
import server/scenarios { becomes_true, wait }
import ../share/lumber { LogDetails, Plank, Top }
import ./helpers/requests { accepting }
import ./helpers/samples { dining_table, numbers_of, offer_e1, offer_w1, plank, walnut }
import ./helpers/screens { is_told_of_change, ticked, toggle }
import ./helpers/users { id_of, invited, joined, sign_in_by_form, signed_in }
import ./helpers/yard { Yard, open_yard, open_yard_with }
import ./main { play }
import ./orders { Deal }
import ./people
import ./planks
import ./tops { Comparison }

with scenarios, test_tabs

test "the question says so if the set has changed since it was opened" {
  play(() => {
    yard = open_yard_with(offer_e1)
    tab = yard.buyer.open_tab("/tops/{yard.top_id}?log={yard.log_id}")
    if each(true, false) {
      yard.edit_log(LogDetails { ..walnut("E-1"), drying: :green })
    } else {
      yard.change(plank(1, "96", "12", "1 1/2", 100))
    }

    wait(15s)
    tab.click("Accept for $330.50")
    expect tab.has_text(css("dialog"), "This set has changed since you opened it.")
    tab.click("Accept")
    expect tab.address() == "/orders/{yard.top_id}"
  })
}

type Replacement = thinner | dearer | amoss_log | same

test "the question says that the set has changed, though the page had no set in between" {
  play(() => {
    (buyer, eli, replacement) = (signed_in("admin"), joined("eli"), each(Replacement.all))
    (log_id, third) = (offer_w1(eli, [1, 2, 3]), plank(3, "96", "13", "2", 100))
    tab = buyer.open_tab("/tops/{buyer.send(Server.tops.post(dining_table()))}")
    eli.send(Server.planks.withdraw(log_id, Seen.of(third)))
    wait(15s)
    expect tab.has_text(css(".empty"), "No single log can make this top yet.")

    match replacement {
      :thinner => eli.send(Server.planks.offer(log_id, plank(3, "96", "13", "1 1/2", 100)))
      :dearer => eli.send(Server.planks.offer(log_id, plank(3, "96", "13", "2", 900)))
      :amoss_log => _ = offer_w1(joined("amos"), [1, 2, 3])
      :same => eli.send(Server.planks.offer(log_id, third))
    }

    wait(15s)
    expect is_told_of_change(tab) == (replacement != :same)
  })
}

test "opening a set again starts afresh, and a set that's the first to appear hasn't changed" {
  play(() => {
    yard = open_yard()
    yard.order([1, 2, 3])
    tab = yard.buyer.open_tab("/tops/{yard.top_id}")
    yard.cancel([])
    wait(15s)
    expect not is_told_of_change(tab)

    for label in ["Log A-7", "Log W20 · Cheapest"] { tab.click(label) }
    expect not is_told_of_change(tab)
    yard.change(plank(4, "96", "12", "2", 109))
    wait(15s)
    expect is_told_of_change(tab)
    for label in ["Log A-7", "Log W20 · Cheapest"] { tab.click(label) }
    expect not is_told_of_change(tab)

    tab.click("Choose planks")
    expect not is_told_of_change(tab)
    tab.click("Orders")
    yard.change(plank(6, "96", "7 1/2", "2", 59))
    wait(10m)  // so that Back doesn't begin by showing the screen as it was
    tab.back()
    expect not is_told_of_change(tab)
  })
}

test "the question says that a ticked plank was repriced while the top had another's order" {
  play(() => {
    yard = open_yard()
    tab = yard.choose([2, 3, 4, 6])
    yard.buyer.send(accepting(yard.buyer, yard.top_id))  // This is Amos's set.
    expect becomes_true(15s, () => tab.is_visible("See the order"))
    yard.change(plank(4, "96", "12", "2", 120))
    yard.cancel([])
    wait(15s)
    expect ticked(tab) == [1, 4, 6] and tab.is_visible("Accept for $360.00")
    expect is_told_of_change(tab)
    toggle(tab, 5)
    expect is_told_of_change(tab)
  })
}

test "a change to a plank that isn't ticked only counts once it is" {
  play(() => {
    yard = open_yard()
    tab = yard.choose([2, 3, 4, 6])
    yard.change(plank(2, "96", "16", "2", 161))
    wait(15s)
    expect tab.is_visible("Accept for $350.00") and not is_told_of_change(tab)
    toggle(tab, 2)
    tab.click("Accept for $511.00")
    expect tab.has_text(css("dialog"), "This set has changed since you opened it.")
    expect tab.has_text(css("dialog"), "the top is spanned without plank 6.")
  })
}

type Absence = offline | demoted | signed_out

test "the question tells of a change that came while the buyer themselves was cut off" {
  play(() => {
    (yard, (ruth, ruth_id), absence) = (open_yard(), invited("ruth", :buyer), each(Absence.all))
    tab = ruth.open_tab("/tops/{yard.top_id}")
    if each(false, true) { tab.click("Choose planks") }
    match absence {
      :offline => tab.set_network(:offline)
      :demoted => yard.buyer.send(Server.people.set_role(ruth_id, :sawyer))
      :signed_out => yard.buyer.send(Server.people.set_disabled(ruth_id, true))
    }

    wait(1m)
    yard.change(plank(4, "96", "12", "2", 109))
    match absence {
      :offline => tab.set_network(:ok)
      :demoted => yard.buyer.send(Server.people.set_role(ruth_id, :buyer))
      :signed_out => {
        yard.buyer.send(Server.people.set_disabled(ruth_id, false))
        sign_in_by_form(tab, "ruth", "a-password")
      }
    }

    wait(1m)
    expect is_told_of_change(tab)
  })
}

// ## Whatever happens meanwhile

// Each switch undoes itself, so that things often come back as they were.
type Event =
  | offer_4_as_at_first
  | offer_4_dearer
  | offer_4_too_thin
  | withdraw_4
  | switch_price_of_2
  | switch_drying
  | switch_note_of_top
  | switch_elis_role
  | order_2_4_and_5
  | order_amoss_set
  | cancel_order

type Events = List<Event> where it.size <= 6

// Each event is one call, so the page has no state in between to hear of. Some are refused, as an
// order is for a top that has one, and then nothing happens.
fn Yard.bring_about(self, event: Event) {
  (log, comparison) = (@log(), @comparison())
  top = comparison.top
  match event {
    :offer_4_as_at_first => @offer_or_change(plank(4, "96", "12", "2", 110))
    :offer_4_dearer => @offer_or_change(plank(4, "96", "12", "2", 120))
    :offer_4_too_thin => @offer_or_change(plank(4, "96", "12", "1", 110))
    :withdraw_4 => if @on_offer().has(4) { @withdraw(4) }
    :switch_price_of_2 => {
      is_dear = log.on_offer.any(it => it.price == 161)
      @offer_or_change(plank(2, "96", "16", "2", if is_dear { 160 } else { 161 }))
    }
    :switch_drying => {
      var details = copy log.details
      details.drying = if details.drying is :green { :kiln_dried } else { :green }
      _ = @eli.post_call(@editing_log(details))
    }
    :switch_note_of_top => {
      noted = Top { ..top, note: if top.note.is_empty() { "No sapwood" } else { "" } }
      _ = @buyer.post_call(@editing_top(noted))
    }
    :switch_elis_role => @buyer.send(
      Server.people.set_role(id_of(@buyer, "eli"), if log.is_off_board { :sawyer } else { :buyer })
    )
    :order_2_4_and_5 => _ = @buyer.post_call(@ordering(@on_offer().filter(it => it is 2 | 4 | 5)))
    :order_amoss_set => if comparison.sets.first_where(it => it.set.sawyer == "amos") is some(it) {
      _ = @buyer.post_call(Server.orders.accept(Seen.of(Deal {
        top_id: @top_id,
        top,
        set: it.set,
      })))
    }
    :cancel_order => if comparison.is_ordered { @cancel([]) }
  }
}

fn Yard.offer_or_change(self, sawn: Plank) {
  if @on_offer().has(sawn.number) { @change(sawn) } else { _ = @eli.post_call(@offering(sawn)) }
}

const first_ticks: List<Int> = [1, 3, 4, 6]

// The numbers in the page's messages about ticks that it has taken away.
fn unticked(tab: BrowserTab) -> List<Int> {
  tab.texts(css(".alert", showing: "Unticked"))
    .flat_map(line => line.replace(",", "").words().list().filter_map(word => word.to_int()))
    .sorted()
}

// Three screens stay open, and hear of each event: the top's, W20's cheapest set, and a choice with
// a plank to spare.
fn watch(events: [Event]) {
  play(() => {
    yard = open_yard()
    top_path: Text = "/tops/{yard.top_id}"
    paths = [
      copy top_path,
      top_path + "?log={yard.log_id}&set=cheapest",
      top_path + "/choose/{yard.log_id}?ticks=1-3-4-6",
    ]

    tabs = paths.map(path => yard.buyer.open_tab(path))
    at_first = yard.deals_shown(tabs[2])
    var kept = first_ticks
    for event in events {
      yard.bring_about(event)
      wait(15s)

      // A tick lasts just while its plank has been on offer, and thick enough, all along.
      usable = numbers_of(yard.log().on_offer.filter(it => it.size.thickness.sixteenths >= 24))
      kept.retain(number => usable.has(number))
      expect unticked(tabs[2]) == first_ticks.filter(number => not kept.has(number))
      if not tabs[2].is_visible("See the order") { expect ticked(tabs[2]) == kept }

      for at, deal in yard.deals_shown(tabs[2]) {
        if tabs[at].count(css("button:enabled"), showing: "Accept for") == 0 { continue }
        expect is_told_of_change(tabs[at]) == (deal != at_first[at])
      }
    }
  })
}

// What each of those screens would order now.
fn Yard.deals_shown(self, chooser: BrowserTab) -> List<Deal?> {
  Comparison { top, sets, .. } = @comparison()
  suggested = sets.map(it => Deal { top_id: @top_id, top, set: it.set })
  [
    copy suggested.first(),
    copy suggested.first_where(it => it.set.log_id == @log_id),
    some(@deal(ticked(chooser))),
  ]
}

test "the buyer is told of just the changes to their deal, and the ticks that they've lost" (
  events: Events,
) {
  set_time_limit(5m)
  watch(events)
}

// A short generated run seldom lines these up.
test "a change is told, and an undone one isn't, whatever kept the set off the screen meanwhile" {
  set_time_limit(5m)
  (hide, restore) = each(
    (Event.order_amoss_set, Event.cancel_order),
    (Event.order_2_4_and_5, Event.cancel_order),
    (Event.switch_elis_role, Event.switch_elis_role),
    (Event.withdraw_4, Event.offer_4_as_at_first),
  )

  watch([:switch_drying, hide, restore, :switch_drying, :switch_price_of_2, hide, restore])
}
