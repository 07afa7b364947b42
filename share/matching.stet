// Choosing the planks of one log that make a top. Widths here are in sixteenths of an inch.
import ./lumber { Dimensions, Plank, Top }

pub table Misfit | label: Str {
  short          | "too short"
  thin           | "too thin"
  narrow         | "too narrow to trim"
}

// What's left of a plank's width once both of its edges have been trimmed for this top.
pub fn trimmed_width(top: Top, plank: Dimensions) -> Int {
  plank.width.sixteenths - 2 * top.trim.sixteenths
}

// Returns why a plank can't be in this top, or none if it can.
pub fn misfit(top: Top, plank: Dimensions) -> Misfit? {
  claim match result {
    some(:short) => plank.length.sixteenths < top.size.length.sixteenths
    some(:thin) => plank.thickness.sixteenths < top.size.thickness.sixteenths
    some(:narrow) => plank.width.sixteenths <= top.trim.sixteenths + top.trim.sixteenths
    none => true
  }

  if plank.length.sixteenths < top.size.length.sixteenths { return :short }
  if plank.thickness.sixteenths < top.size.thickness.sixteenths { return :thin }
  if trimmed_width(top, plank) <= 0 { return :narrow }
  none
}

// The order in which every set lists its planks.
pub fn widest_first(planks: [Plank]) -> List<Plank> {
  claim is_permutation(result, planks) and is_widest_first(result)

  planks.sorted_by(plank => (-plank.size.width.sixteenths, plank.price.units, plank.number))
}

// Takes the planks that fit, widest first, until they span the top. Returns none if they never do.
pub fn take_widest_first(top: Top, offered: [Plank]) -> List<Plank>? {
  spec usable = offered.filter(plank => is_usable(top, plank))
  claim (result is none) == (span(top, usable) < top.size.width.sixteenths)
  claim if result is some(set) { span(top, set) >= top.size.width.sixteenths }
  claim if result is some(set) {
    every plank in set { offered.has(plank) and is_usable(top, plank) }
  }

  // No plank is counted twice.
  claim if result is some(set) {
    every plank in set {
      set.count(it => it == plank) <= offered.count(it => it == plank)
    }
  }

  claim if result is some(set) and offered.all_distinct(plank => plank.number) {
    set.all_distinct(plank => plank.number)
  }

  // The set is listed widest first, and no plank is passed over for a narrower one. Of two that are
  // equally wide, the cheaper comes first and is taken, and then the one with the lower number.
  claim if result is some(set) { is_widest_first(set) }
  claim if result is some(set) {
    every other in usable {
      set.has(other) or every plank in set { not is_preferred(other, plank) }
    }
  }

  // The shop never pays for a plank that the top could do without.
  claim if result is some(set) {
    every plank in set {
      span(top, set) - kept_width(top, plank) < top.size.width.sixteenths
    }
  }

  fitting = widest_first(offered.filter(plank => misfit(top, plank.size) is none))
  prove span(top, fitting) == span(top, usable)
  prove every plank in fitting {
    fitting.count(it => it == plank) <= offered.count(it => it == plank)
  }

  var reached = 0
  for at, plank in fitting {
    invariant reached == span(top, fitting[..at]) and reached < top.size.width.sixteenths

    reached += trimmed_width(top, plank.size)
    if reached >= top.size.width.sixteenths {
      prove span(top, fitting[at + 1..]) >= 0
      prove span(top, fitting) == span(top, fitting[..at + 1]) + span(top, fitting[at + 1..])
      return fitting[..at + 1]
    }
  }

  none
}

// The claims use these in place of the functions above, so that one slip can't change both.
pub spec fn kept_width(top: Top, plank: Plank) -> Int {
  plank.size.width.sixteenths - top.trim.sixteenths - top.trim.sixteenths
}

pub spec fn span(top: Top, planks: [Plank]) -> Int { planks.sum(plank => kept_width(top, plank)) }

// How wide a top all the usable planks would make.
pub spec fn reach(top: Top, planks: [Plank]) -> Int {
  span(top, planks.filter(plank => is_usable(top, plank)))
}

pub spec fn is_usable(top: Top, plank: Plank) -> Bool {
  plank.size.length.sixteenths >= top.size.length.sixteenths
    and plank.size.thickness.sixteenths >= top.size.thickness.sixteenths
    and kept_width(top, plank) > 0
}

pub spec fn is_widest_first(set: [Plank]) -> Bool {
  every later in 0..set.size {
    every earlier in 0..later { not is_preferred(set[later], set[earlier]) }
  }
}

spec fn is_preferred(plank: Plank, other: Plank) -> Bool {
  (width, other_width) = (plank.size.width.sixteenths, other.size.width.sixteenths)
  if width != other_width { return width > other_width }
  if plank.price != other.price { return plank.price < other.price }
  plank.number < other.number
}
