test "a jam's number decides its layout" {
  expect generate(7).road.cars == generate(7).road.cars
  expect generate(7).road.cars != generate(8).road.cars
}

test "every row of a jam starts at least half full, and with a gap" (number: Number) {
  cars = generate(number).road.cars
  for row in first_row..=last_row { expect 3 <= cars.count(cell => cell.row == row) <= 5 }
}

test "each lane creeps every 3 to 6 seconds, and no two keep step" (number: Number) {
  paces = generate(number).paces
  expect paces.all(pace => 30 <= pace <= 60 and paces.count(other => other == pace) == 1)
}

test "there are fewer gaps toward the hospital" {
  cars = generate(u32(each(0..5))).road.cars
  counts = [4, 50, 94].map(from => cars.count(cell => from <= cell.row < from + 26))
  expect counts[0] < counts[1] < counts[2]
}

test "a few of the vehicles are trucks" {
  drivers = generate(u32(each(0..5))).drivers
  expect 0 < drivers.count(driver => driver.body is :truck) < drivers.size / 10
}
