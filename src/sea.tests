import ./helpers { cell }

fn whole_spiral(start: Str) -> Text {
  List.filled_by(longest_nap, index => "{spiral(cell(start), index + 1)}").join(" ")
}

test whole_spiral {
  "A2" => "B2 C3 D3 E4 F4"
  "F4" => "G4 A5 B5 C6 D6"
  "C6" => "D6 E7 F7 G7 A7"
}

test "distance goes the short way round the ring" {
  expect distance(cell("A3"), cell("G3")) == 1
  expect distance(cell("A3"), cell("D3")) == 3
  expect distance(cell("A3"), cell("E5")) == 5
}

test "a shift wraps sideways, and stays under water" {
  expect cell("A3").shifted(-1, 1) == cell("G4")
  expect cell("G0").shifted(1, 1) == cell("A1")
  expect cell("C1").shifted(0, -1) is none
  expect cell("C7").shifted(0, 1) is none
}

test "reach depends on the light where the target is" {
  expect is_within_reach(cell("A6"), cell("A3")) and not is_within_reach(cell("A7"), cell("A3"))
  expect is_within_reach(cell("A2"), cell("A4")) and not is_within_reach(cell("A1"), cell("A4"))
  expect is_within_reach(cell("A3"), cell("A5")) and not is_within_reach(cell("A2"), cell("A5"))
  expect is_within_reach(cell("A5"), cell("A6")) and not is_within_reach(cell("A4"), cell("A6"))
}
