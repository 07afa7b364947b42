// The planks that the buyer has ticked, while choosing by hand.
import ../../share/lumber { LogDetails, Plank, Top }
import ../../share/matching
import ../../src/tops { Choices }

// The address has the ticked planks' numbers, as in "1-4-6".
pub fn written(numbers: [Int]) -> Text { numbers.map(number => Text("{number}")).join("-") }

fn numbers_in(address: Str) -> List<Int> {
  Set.of(address.split('-').list().filter_map(part => part.to_int())).into_list()
}

// Says why a plank can't be ticked, as in "too short". Returns none if it can.
pub fn obstacle(top: Top, log: LogDetails, plank: Plank) -> Text? {
  if log.wood != top.wood { return "the wrong wood" }
  (try matching.misfit(top, plank.size)).label
}

// A tick that the page has taken away.
pub data LostTick { number: Int, reason: Text }

fn lost_tick(choices: Choices, number: Int) -> LostTick? {
  if choices.log is some(log)
      and log.on_offer.first_where(it => it.number == number) is some(plank) {
    return LostTick { number, reason: "became {try obstacle(choices.top, log.details, plank)}" }
  }

  LostTick { number, reason: "left the offer" }
}

// Keeps the ticks in the address, and takes away each whose plank can no longer be chosen. It
// follows the offer even while the top has an order.
pub helper ticking(choices: Choices, address: Text, on.address: Text) {
  live in_address = numbers_in(address)
  live newly_lost = @in_address.filter_map(number => lost_tick(choices, number))
  var taken_away = List<LostTick>()
  var is_own_order = false

  pub live numbers = @in_address.filter(number => lost_tick(choices, number) is none)

  // The screen stays up while the buyer's own order is loading, and those planks aren't lost.
  pub live lost: List<LostTick> = if choices.is_ordered and @is_own_order {
    []
  } else {
    @taken_away
  }

  // The number leaves the address too, so that a plank that's given it later isn't ticked.
  task untick_lost {
    restart on @newly_lost

    if @newly_lost.is_empty() { return }
    @taken_away.extend(@newly_lost)
    on.address(written(@numbers))
  }

  pub fn set(number: Int, is_ticked: Bool) {
    others = @numbers.filter(it => it != number)
    @taken_away.retain(it => it.number != number)
    on.address(written(if is_ticked { others + [number] } else { others }))
  }

  pub fn note_own_order() { @is_own_order = true }
}
