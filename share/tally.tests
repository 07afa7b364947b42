import ./helpers { plank_of, top_of }

test "waste counts the edges, the ends, and the extra width and thickness" {
  // The top has 27 board feet. These have 40 × 96 × 2 / 144 = 53.3, of which 26.3 are left over.
  planks = [
    plank_of(1, "20", length: "96", thickness: "2"),
    plank_of(2, "20", length: "96", thickness: "2"),
  ]
  expect waste(top_of("36"), planks) * 3 == 79 * board_foot
  expect waste_percent(top_of("36"), planks) == 49

  // Half an inch of 36 1/2 is 1.4%, and one inch of 37 is 2.7%.
  expect waste_percent(top_of("36"), [plank_of(1, "36 1/2")]) == 1
  expect waste_percent(top_of("36"), [plank_of(1, "37")]) == 3
}
