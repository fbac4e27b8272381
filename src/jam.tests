test "a jam's number decides its layout" {
  expect generate(7).road.cars == generate(7).road.cars
  expect generate(7).road.cars != generate(8).road.cars
}

test "every row of a jam starts at least half full, and with a gap" (number: Number) {
  cars = generate(number).road.cars
  for row in first_row..=last_row { expect 3 <= cars.count(cell => cell.row == row) <= 5 }
}
