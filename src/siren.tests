import ./sketch { picture, standing, wait }

fn after_call(rows: [Str], aim: Direction) -> List<Text> {
  var traffic = standing(rows)
  sound(edit traffic, aim)
  wait(edit traffic, patience)
  picture(traffic, rows.size)
}

test "a call to a side clears the next lane, starting beside the ambulance" {
  rows = [".ccccc", ".cccc.", ".cAcc."]
  expect after_call(rows, :left) == ["c.cccc", "c.ccc.", "c.Acc."]
  expect after_call(rows[1..], :right) == [".cc.cc", ".cA.cc"]
}

test "a call ahead sends drivers to a free side, the outer one first, or else forward" {
  expect after_call(["......", ".ccc..", ".cc...", "..c...", "..A..."], :ahead)
    == ["..c...", ".c.c..", ".c.c..", ".c....", "..A..."]
  expect after_call(["...c..", "...A.."], :ahead) == ["....c.", "...A.."]
}

test "the siren reaches eight rows to a side, and four ahead" {
  rows = List.filled(9, "c.c...") + [".A...."]
  expect after_call(rows, :right)[..2] == ["c.c...", "c..c.."]
  lane = List.filled(5, ".c....") + [".A...."]
  expect after_call(lane, :ahead)[..2] == [".c....", "c....."]
}

test "a call over the curb reaches nobody" {
  expect after_call(["cc....", "Ac...."], :left) == ["cc....", "Ac...."]
}

test "the nearest driver is asked first" {
  var traffic = standing(["...c..", "...c..", "..Ac.."])
  sound(edit traffic, :right)
  expect traffic.requests.map(request => traffic.road.cars[request.car].row) == [0, 1, 2]
}

test "in the same jam, one call opens a corridor and another packs a wall" {
  rows = ["......", "cc.ccc", ".ccc..", "..Ac.."]
  expect after_call(rows, :right) == [".....c", "cc..cc", ".cc.c.", "..A.c."]
  expect after_call(rows, :ahead) == ["......", "cccccc", ".c.c..", "..Ac.."]
}

test "the forecast says what a call would leave open" {
  traffic = standing(List.filled(20, "ccccc.") + ["ccA..."])
  expect forecast(traffic, :right).all(outlook => outlook.is_open)
  expect forecast(traffic, :left).all(outlook => not outlook.is_open)
}
