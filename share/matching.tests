import ./helpers { inches, plank_of, top_of }

fn chosen(top: Top, offered: [Plank]) -> List<Int> {
  (take_widest_first(top, offered) else []).map(plank => plank.number)
}

test "the widest planks are taken, until they span the top" {
  offered = [plank_of(1, "8"), plank_of(2, "14"), plank_of(3, "11"), plank_of(4, "13")]
  expect chosen(top_of("36"), offered) == [2, 4, 3]
  expect chosen(top_of("13 1/2"), offered) == [2]
}

test "both edges of each plank are trimmed, and a sixteenth short is short" {
  offered = [plank_of(1, "12 1/2"), plank_of(2, "12 1/2"), plank_of(3, "12 1/2")]
  expect chosen(top_of("36"), offered) == [1, 2, 3]
  expect take_widest_first(top_of("36 1/16"), offered) is none
  expect take_widest_first(top_of("36"), []) is none
}

test "a plank that's too short or too thin is left out, however wide it is" {
  offered = [
    plank_of(1, "40", length: "71 15/16"),
    plank_of(2, "40", thickness: "1 7/16"),
    plank_of(3, "37"),
  ]
  expect chosen(top_of("36"), offered) == [3]
  expect offered.map(plank => misfit(top_of("36"), plank.size)) == [:short, :thin, none]
}

test "a plank that trimming would use up doesn't fit" {
  expect misfit(Top { ..top_of("36"), trim: inches("1") }, plank_of(1, "2").size) == :narrow
}

test "of planks that are equally wide, the cheaper is taken, and then the lower number" {
  offered = [
    plank_of(4, "20"),
    plank_of(3, "20", price: 49),
    plank_of(1, "20", price: 51),
    plank_of(2, "20"),
  ]
  expect chosen(top_of("36"), offered) == [3, 2]
}
