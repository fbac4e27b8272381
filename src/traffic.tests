import ./sketch { ask, creeping, picture, standing, wait }

test "a lane creeps one cell in each wave, front car first" {
  var traffic = creeping(["......", "c.....", "T.....", ".....A"], 10)
  wait(edit traffic, 8)
  expect picture(traffic, 4) == ["c.....", "......", "T.....", ".....A"]
  wait(edit traffic, 1)
  expect picture(traffic, 4) == ["c.....", "T.....", "......", ".....A"]
}

test "drivers whom the ambulance has passed hold back" {
  var traffic = creeping(["......", "c.A...", ".cc..."], 10)
  wait(edit traffic, 10)
  expect picture(traffic, 3) == ["c.....", "..A...", ".cc..."]
}

test "a driver edges into free space, after a moment to react" {
  var traffic = standing(["..c...", "..A..."])
  ask(edit traffic, 2, 1, :left)
  wait(edit traffic, 2)
  expect picture(traffic, 2) == ["..c...", "..A..."]
  wait(edit traffic, 1)
  expect picture(traffic, 2) == [".c....", "..A..."]
  expect traffic.requests.is_empty()
}

test "a gap goes to the driver who was asked first" {
  var left_first = standing([".c.c..", "A....."]), right_first = standing([".c.c..", "A....."])
  ask(edit left_first, 1, 1, :right)
  ask(edit left_first, 3, 1, :left)
  ask(edit right_first, 3, 1, :left)
  ask(edit right_first, 1, 1, :right)
  wait(edit left_first, patience)
  wait(edit right_first, patience)
  expect picture(left_first, 2) == ["..cc..", "A....."]
  expect picture(right_first, 2) == [".cc...", "A....."]
}

test "asking again doesn't cost a driver their place" {
  var traffic = standing([".c.c..", "A....."])
  ask(edit traffic, 3, 1, :left)
  ask(edit traffic, 1, 1, :right)
  ask(edit traffic, 3, 1, :right)
  wait(edit traffic, patience)
  expect picture(traffic, 2) == [".cc...", "A....."]
}

test "a creeping car doesn't take a gap from a driver who's still reacting" {
  var traffic = creeping([".c....", "..c...", "A....."], 1)
  ask(edit traffic, 1, 2, :right)
  wait(edit traffic, 3)
  expect picture(traffic, 3) == ["..c...", "..c...", "A....."]
}

test "a truck, or a car at the curb, pulls forward instead" {
  var traffic = standing(["......", "c..T..", "A....."])
  ask(edit traffic, 0, 1, :left)
  ask(edit traffic, 3, 1, :right)
  wait(edit traffic, patience)
  expect picture(traffic, 3) == ["c..T..", "......", "A....."]
}

test "a driver with nowhere to go stays put, and in the end gives up" {
  var traffic = standing(["cA...."])
  ask(edit traffic, 0, 0, :right)
  wait(edit traffic, patience - 1)
  expect traffic.requests.size == 1
  wait(edit traffic, 1)
  expect traffic.requests.is_empty() and picture(traffic, 1) == ["cA...."]
}

test "a driver who has made way neither creeps nor answers for three seconds" {
  var traffic = creeping(["..c...", "A....."], 1)
  ask(edit traffic, 2, 1, :right)
  wait(edit traffic, 3)
  ask(edit traffic, 3, 1, :right)
  wait(edit traffic, 30)
  expect picture(traffic, 3) == ["......", "...c..", "A....."]
  wait(edit traffic, 1)
  expect picture(traffic, 3) == ["...c..", "......", "A....."]
}

test "a blocked driver passes the request along, and the row shuffles over" {
  var traffic = standing(["cccc.c", "A....."])
  ask(edit traffic, 0, 1, :right)
  wait(edit traffic, patience)
  expect picture(traffic, 2) == [".ccccc", "A....."]
}

test "a request that reaches the curb turns forward, and can pack the next row" {
  var traffic = standing([".ccccc", "cc....", "..A..."])
  ask(edit traffic, 1, 1, :left)
  wait(edit traffic, patience)
  expect picture(traffic, 3) == ["cccccc", "c.....", "..A..."]
}

test "a neighbor who's asked later loses the gap to a driver who heard the siren" {
  var traffic = standing([".c....", "cc....", "..A..."])
  ask(edit traffic, 1, 1, :left)
  ask(edit traffic, 1, 2, :left)
  wait(edit traffic, 5)
  expect picture(traffic, 3) == ["c.....", "cc....", "..A..."]
}

test "a request runs out before it reaches the end of a long queue" {
  rows = ["......"] + List.filled(12, "c.....") + ["A....."]
  var traffic = standing(rows)
  ask(edit traffic, 0, 1, :ahead)
  wait(edit traffic, 5 * patience)
  expect picture(traffic, 14).join("/") == rows.join("/") and traffic.requests.is_empty()
}

test "a neighbor who's pulled over is a wall" {
  var traffic = standing([".cc...", "A....."])
  ask(edit traffic, 2, 1, :right)
  ask(edit traffic, 1, 1, :right)
  wait(edit traffic, 4)
  expect picture(traffic, 2) == ["..cc..", "A....."]
  traffic.add(Cell { lane: 1, row: 1 }, :car)
  ask(edit traffic, 1, 1, :right)
  wait(edit traffic, patience)
  expect picture(traffic, 2) == [".ccc..", "A....."]
}
