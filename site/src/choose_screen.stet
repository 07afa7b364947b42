// The buyer chooses one log's planks for a top by hand. Nothing is sent until they accept.
import ../../share/lumber { Plank, PlankSet, Top }
import ../../share/matching
import ../../share/reliance { Reliance }
import ../../share/tally
import ../../src/orders { Deal }
import ../../src/tops { Choices }
import ./accepting { AcceptButton, AlreadyOrdered, StrandingWarning }
import ./layout { Shell }
import ./opening { since_opening }
import ./set_details { SetDetails }
import ./ticks { LostTick, obstacle, ticking, written }
import ./wording { board_feet, dollars, in_inches, plank_numbers, spare_plank }

pub view ChooseLink(top_id: Text, set: PlankSet) {
  live ticks = written(set.planks.map(plank => Int(plank.number)))

  <a class="button" href="/tops/{top_id}/choose/{set.log_id}?ticks={@ticks}">"Choose planks"</a>
}

view ChooseScreen(
  id: Text,
  log_id: Text,
  edit ticks: Text = "",
) at "/tops/{id}/choose/{log_id}" in Shell {
  live choices = await Server.tops.choices(id, log_id)
  live top = @choices.top
  live ticked = ticking(@choices, @ticks, on.address: @ticks = value)
  live listed: List<Plank> = @choices.log?.on_offer else []
  live chosen = chosen_set(@choices, @ticked.numbers)
  live opening =
    since_opening(:by_hand(id, log_id), @top, @chosen, listed: @listed, lost: @ticked.lost)

  <title>"Choose planks for {@top.title}"</title>
  <header>
    <hgroup>
      <h1>"Choose planks for {@top.title}"</h1>
      <p>"{@top.wood.label}, {@top.size.label()}"</p>
    </hgroup>
    <a href="/tops/{id}?log={log_id}&set=cheapest">"Back to the sets"</a>
  </header>
  if @chosen is some(set) {
    <Chooser
      deal={Deal { top_id: id, top: @top, set }}
      listed={@listed}
      ticked={@ticked}
      has_changed={@opening.has_changed}
      reliances={@choices.reliances}
    />
  } else {
    if @choices.is_ordered {
      <AlreadyOrdered top_id={id}/>
    } else {
      <p class="empty">"This log is no longer on the board."</p>
    }
    <LostTicks lost={@ticked.lost}/>
  }
}

// Returns none while the top has an order, or the log is off the board.
fn chosen_set(choices: Choices, numbers: [Int]) -> PlankSet? {
  if choices.is_ordered { return none }
  log = try choices.log
  planks = matching.widest_first(log.on_offer.filter(plank => numbers.has(plank.number)))
  PlankSet { log_id: log.id, sawyer: log.sawyer, log: log.details, planks }
}

view Chooser(
  deal: Deal,
  listed: List<Plank>,
  ticked: ticking,
  has_changed: Bool,
  reliances: List<Reliance>,
) {
  <div class="chooser">
    <fieldset class="offers" data-never-store="">
      <legend>"On offer from log {deal.set.log.mark}"</legend>
      <div>
        if listed.is_empty() { <p class="empty">"It has no planks left."</p> }
        for plank in listed {
          <Offer
            plank={plank}
            obstacle={obstacle(deal.top, deal.set.log, plank)}
            is_ticked={ticked.numbers.has(plank.number)}
            on.tick={ticked.set(plank.number, value)}
          />
        }
      </div>
    </fieldset>
    <SetDetails top={deal.top} set={deal.set} is_buyer={true}/>
  </div>
  <div class="choice-bar">
    <div class="choice-notes">
      <LostTicks lost={ticked.lost}/>
      <StrandingWarning set={deal.set} reliances={reliances}/>
    </div>
    <div class="row">
      <Summary top={deal.top} planks={deal.set.planks}/>
      <AcceptButton
        deal={deal}
        has_changed={has_changed}
        reliances={reliances}
        on.order={ticked.note_own_order()}
      />
    </div>
  </div>
}

view Offer(plank: Plank, obstacle: Text?, is_ticked: Bool, on.tick: Bool) {
  <label>
    <input
      type="checkbox"
      checked={is_ticked}
      disabled={obstacle is not none}
      on.change={on.tick(checked)}
    />
    <span>
      "No. {plank.number}: {plank.size.label()}"
      if obstacle is some(reason) { <small>"It's {reason}."</small> }
    </span>
    <span class="number">{dollars(plank.price)}</span>
  </label>
}

view LostTicks(lost: List<LostTick>) {
  for reason in Set.of(lost.map(it => it.reason)).into_list() {
    numbers = lost.filter(it => it.reason == reason).map(it => it.number).sorted()
    <p class="alert warning" role="alert">"Unticked {plank_numbers(numbers)}, which {reason}."</p>
  }
}

// This stays in view while the list of planks scrolls.
view Summary(top: Top, planks: List<Plank>) {
  live width = tally.trimmed_width(top, planks)
  live short_by = top.size.width.sixteenths - @width

  <div class="choice-summary" role="status">
    if @short_by > 0 {
      <strong class="danger">"{in_inches(@short_by)} short of the width"</strong>
    } else {
      <strong>
        "{in_inches(@width)} wide, {board_feet(tally.waste(top, planks))} bd ft of waste"
      </strong>
    }
    if spare_plank(top, planks) is some(sentence) { <small>{sentence}</small> }
  </div>
}
