import ./sketch { creeping, picture, wait }

test "a lane creeps one cell in each wave, front car first" {
  var traffic = creeping(["......", "c.....", "T.....", ".....A"], 10)
  wait(edit traffic, 8)
  expect picture(traffic, 4) == ["c.....", "......", "T.....", ".....A"]
  wait(edit traffic, 1)
  expect picture(traffic, 4) == ["c.....", "T.....", "......", ".....A"]
}

test "drivers whom the ambulance has passed hold back" {
  var traffic = creeping(["......", "c.A...", ".cc..."], 10)
  wait(edit traffic, 10)
  expect picture(traffic, 3) == ["c.....", "..A...", ".cc..."]
}
