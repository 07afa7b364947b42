// Accepting a set, however it was chosen.
import calls { Seen }
import router
import widgets/dialog
import ../../share/lumber { PlankSet }
import ../../share/reliance { Reliance }
import ../../share/tally
import ../../src/orders { Deal }
import ../../src/people
import ./wording { dollars, plank_numbers, spare_plank }

pub view AlreadyOrdered(top_id: Text) {
  <p class="alert success">
    <span>
      "A set has been accepted for this top. " <a href="/orders/{top_id}">"See the order"</a>
    </span>
  </p>
}

pub view StrandingWarning(set: PlankSet, reliances: List<Reliance>) {
  live stranded = reliance.stranded(reliances, set.log_id, set.planks)

  if not @stranded.is_empty() { <p class="alert warning">{warning_about(@stranded)}</p> }
}

fn warning_about(stranded: [Text]) -> Text {
  titles = stranded.map(title => Text("“{title}”"))
  "Accepting this set would leave no log that can make {titles.join(" or ")}."
}

// This sends the deal as it was when the question was asked, whatever the page has come to show
// behind that.
pub view AcceptButton(deal: Deal, has_changed: Bool, reliances: List<Reliance>, on.order) {
  live is_short = tally.trimmed_width(deal.top, deal.set.planks) < deal.top.size.width.sixteenths
  live sawyer_email = Server.people.sawyer_email(deal.set.log_id)
  var reliances_now = List<Reliance>()

  // A handler that waits keeps the parameters that it began with, but sees a var change.
  task follow_reliances {
    restart on reliances

    @reliances_now = reliances
  }

  fn accept() {
    email = @sawyer_email else return
    if not await is_confirmed(deal, has_changed, email) { return }
    check_no_new_warning(deal.set, reliances, @reliances_now)
    await place_order(deal)
  }

  fn place_order(asked_about: Deal) {
    // allow(unchecked-edit): the question was about this very deal, and told of any change.
    await Server.orders.accept(Seen.of(asked_about))
    await on.order()
    router.push("/orders/{asked_about.top_id}")
  }

  <button class="primary" disabled={@is_short or @sawyer_email is none} on.click={await accept()}>
    "Accept for {dollars(tally.price(deal.set.planks))}"
  </button>
}

fn is_confirmed(deal: Deal, has_changed: Bool, email: Str) -> Bool {
  planks = deal.set.planks
  question: Text =
    "Buy {planks.size.with_noun("plank", "planks")} for {dollars(tally.price(planks))}?"
  await dialog.confirm(question, detail: detail(deal, has_changed, email), accept: "Accept")
}

// What the sawyer has typed comes last, where it can't disguise their address or the rest.
fn detail(deal: Deal, has_changed: Bool, email: Str) -> Text {
  set = deal.set
  var text: Text = ""
  if has_changed { text.add("This set has changed since you opened it. ") }
  if spare_plank(deal.top, set.planks) is some(sentence) { text.add("{sentence} ") }
  text.add("This orders {plank_numbers(set.planks.map(it => Int(it.number)))} from {email} ")
  text + "({set.sawyer}), out of log {set.log.mark}."
}

// A warning that came during the question was drawn behind the dialog, if at all.
fn check_no_new_warning(set: PlankSet, when_asked: [Reliance], now: [Reliance]) {
  warned = reliance.stranded(when_asked, set.log_id, set.planks)
  stranded = reliance.stranded(now, set.log_id, set.planks)
  if stranded.any(title => times_in(stranded, title) > times_in(warned, title)) {
    fail calls.invalid("Nothing has been ordered yet. {warning_about(stranded)}")
  }
}

// Two tops may have the same title.
fn times_in(titles: [Text], title: Str) -> Int { titles.count(it => it == title) }
