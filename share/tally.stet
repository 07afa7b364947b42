// Adding up planks. Volumes are in cubic sixteenths of an inch, so that they're exact.
import ./lumber { Dimensions, Plank, Rate, Top, Usd }
import ./matching

// A board foot is 12 by 12 by 1 inches.
pub const board_foot = 144 * 16 * 16 * 16

pub fn volume_of(size: Dimensions) -> Int {
  size.length.sixteenths * size.width.sixteenths * size.thickness.sixteenths
}

pub fn volume(planks: [Plank]) -> Int {
  claim result == wood_in(planks)

  planks.sum(plank => volume_of(plank.size))
}

pub fn price(planks: [Plank]) -> Usd {
  claim result.units == cents(planks)

  Usd.units(planks.sum(plank => plank.price.units))
}

// This is rounded to the nearest cent.
pub fn price_per_board_foot(plank: Plank) -> Usd {
  Usd.units(rounded_quotient(plank.price.units * board_foot, volume_of(plank.size)))
}

// This is rounded to the nearest cent, with half a cent going up.
pub fn price_at(rate: Rate, size: Dimensions) -> Usd {
  claim is_price_in(rate, size, result.units, result.units)

  Usd.units(rounded_quotient(rate.units * volume_of(size), board_foot))
}

// How wide the planks are side by side, in sixteenths of an inch, once their edges are trimmed.
pub fn trimmed_width(top: Top, planks: [Plank]) -> Int {
  planks.sum(plank => matching.trimmed_width(top, plank.size))
}

// All of a set's wood that doesn't end up in the top.
pub fn waste(top: Top, set: [Plank]) -> Int {
  claim result
      + top.size.length.sixteenths * top.size.width.sixteenths * top.size.thickness.sixteenths
    == wood_in(set)

  volume(set) - volume_of(top.size)
}

pub fn waste_percent(top: Top, set: [Plank]) -> Int {
  rounded_quotient(100 * waste(top, set), volume(set))
}

pub fn rounded_quotient(amount: Int, divisor: Int) -> Int { (amount + divisor / 2) / divisor }

// Claims use these in place of the functions above, so that one slip can't change both.
pub spec fn cents(planks: [Plank]) -> Int { planks.sum(plank => plank.price.units) }

// The exact price is at most half a cent below `least` cents, and under half a cent above `most`.
pub spec fn is_price_in(rate: Rate, size: Dimensions, least: Int, most: Int) -> Bool {
  exact = rate.units * (size.length.sixteenths * size.width.sixteenths * size.thickness.sixteenths)
  (2 * least - 1) * 144 * 4096 <= 2 * exact < (2 * most + 1) * 144 * 4096
}

pub spec fn wood_in(planks: [Plank]) -> Int {
  planks.sum(plank => {
    plank.size.length.sixteenths * plank.size.width.sixteenths * plank.size.thickness.sixteenths
  })
}
