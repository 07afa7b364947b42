// Adding up planks. Volumes are in cubic sixteenths of an inch, so that they're exact.
import ./lumber { Dimensions, Plank, Usd }

// A board foot is 12 by 12 by 1 inches.
pub const board_foot = 144 * 16 * 16 * 16

pub fn volume_of(size: Dimensions) -> Int {
  size.length.sixteenths * size.width.sixteenths * size.thickness.sixteenths
}

pub fn volume(planks: [Plank]) -> Int { planks.sum(plank => volume_of(plank.size)) }

pub fn price(planks: [Plank]) -> Usd { Usd.units(planks.sum(plank => plank.price.units)) }

// This is rounded to the nearest cent.
pub fn price_per_board_foot(plank: Plank) -> Usd {
  Usd.units(rounded_quotient(plank.price.units * board_foot, volume_of(plank.size)))
}

pub fn rounded_quotient(amount: Int, divisor: Int) -> Int { (amount + divisor / 2) / divisor }
