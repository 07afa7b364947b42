// The buyer chooses one log's planks for a top by hand. Nothing is sent until they accept.
import ../../share/lumber { Plank, Top }
import ../../share/matching
import ../../share/tally
import ../../share/stock { ListedLog }
import ../../src/orders { Deal }
import ../../src/sets { PlankSet }
import ../../src/tops { Choices }
import ./accepting { AcceptButton, AlreadyOrdered, StrandingWarning, differs_from, first_shown }
import ./layout { Shell }
import ./set_details { SetDetails }
import ./ticks { LostTick, obstacle, ticking, written }
import ./wording { board_feet, dollars, in_inches, plank_numbers, spare_plank }

pub view ChooseLink(top_id: Text, set: PlankSet) {
  live ticks = written(set.planks.map(plank => Int(plank.number)))

  <a class="button" href="/tops/{top_id}/choose/{set.log_id}?ticks={@ticks}">"Choose planks"</a>
}

view ChooseScreen(
  id: Text,
  log_id: Text,
  edit ticks: Text = "",
) at "/tops/{id}/choose/{log_id}" in Shell {
  live choices = await Server.tops.choices(id, log_id)
  live top = @choices.top
  live ticked = ticking(@choices, @ticks, on.address: @ticks = value)

  <title>"Choose planks for {@top.title}"</title>
  <header>
    <hgroup>
      <h1>"Choose planks for {@top.title}"</h1>
      <p>"{@top.wood.label}, {@top.size.label()}"</p>
    </hgroup>
    <a href="/tops/{id}?log={log_id}&set=cheapest">"Back to the sets"</a>
  </header>
  <Chooser top_id={id} log_id={log_id} choices={@choices} ticked={@ticked}/>
}

// A deal for every plank that the screen lists. Returns none while it has no list.
fn whole_offer(top_id: Text, choices: Choices) -> Deal? {
  if choices.is_ordered { return none }
  log = try choices.log
  Deal { top_id, top: choices.top, set: set_of(log, log.on_offer) }
}

fn set_of(log: ListedLog, planks: List<Plank>) -> PlankSet {
  PlankSet { log_id: log.id, sawyer: log.sawyer, log: log.details, planks }
}

view Chooser(top_id: Text, log_id: Text, choices: Choices, ticked: ticking) {
  live opened = first_shown("{top_id} {log_id} by hand", whole_offer(top_id, choices))

  if choices.is_ordered {
    <AlreadyOrdered top_id={top_id}/>
    <LostTicks lost={ticked.lost}/>
  } else if choices.log is some(log) {
    planks = matching.widest_first(log.on_offer.filter(plank => ticked.numbers.has(plank.number)))
    set = set_of(log, planks)
    deal = Deal { top_id, top: choices.top, set }
    <div class="chooser">
      <fieldset class="offers" data-never-store="">
        <legend>"On offer from log {log.details.mark}"</legend>
        <div>
          if log.on_offer.is_empty() { <p class="empty">"It has no planks left."</p> }
          for plank in log.on_offer {
            <Offer
              plank={plank}
              obstacle={obstacle(choices.top, log, plank)}
              is_ticked={ticked.numbers.has(plank.number)}
              on.tick={ticked.set(plank.number, value)}
            />
          }
        </div>
      </fieldset>
      <SetDetails top={choices.top} set={set} is_buyer={true}/>
    </div>
    <div class="choice-bar">
      <div class="choice-notes">
        <LostTicks lost={ticked.lost}/>
        <StrandingWarning set={set} reliances={choices.reliances}/>
      </div>
      <div class="row">
        <Summary top={choices.top} planks={planks}/>
        <AcceptButton
          deal={deal}
          has_changed={differs_from(@opened.deal, deal) or not ticked.lost.is_empty()}
          reliances={choices.reliances}
          on.order={ticked.note_own_order()}
        />
      </div>
    </div>
  } else {
    <p class="empty">"This log is no longer on the board."</p>
    <LostTicks lost={ticked.lost}/>
  }
}

view Offer(plank: Plank, obstacle: Text?, is_ticked: Bool, on.tick: Bool) {
  <label>
    <input
      type="checkbox"
      checked={is_ticked}
      disabled={obstacle is not none}
      on.change={on.tick(checked)}
    />
    <span>
      "No. {plank.number}: {plank.size.label()}"
      if obstacle is some(reason) { <small>"It's {reason}."</small> }
    </span>
    <span class="number">{dollars(plank.price)}</span>
  </label>
}

view LostTicks(lost: List<LostTick>) {
  for reason in Set.of(lost.map(it => it.reason)).into_list() {
    numbers = lost.filter(it => it.reason == reason).map(it => it.number).sorted()
    <p class="alert warning" role="alert">"Unticked {plank_numbers(numbers)}, which {reason}."</p>
  }
}

// This stays in view while the list of planks scrolls.
view Summary(top: Top, planks: List<Plank>) {
  live width = tally.trimmed_width(top, planks)
  live short_by = top.size.width.sixteenths - @width

  <div class="choice-summary" role="status">
    if @short_by > 0 {
      <strong class="danger">"{in_inches(@short_by)} short of the width"</strong>
    } else {
      <strong>
        "{in_inches(@width)} wide, {board_feet(tally.waste(top, planks))} bd ft of waste"
      </strong>
    }
    if spare_plank(top, planks) is some(sentence) { <small>{sentence}</small> }
  </div>
}
