fn at(lane: Lane, row: Int) -> Cell { Cell { lane, row } }

test "a cell has neighbors up to the curb" {
  expect at(2, 7).toward(:left) == at(1, 7)
  expect at(2, 7).toward(:right) == at(3, 7)
  expect at(2, 7).toward(:ahead) == at(2, 8)
  expect at(0, 7).toward(:left) is none
  expect at(5, 7).toward(:right) is none
}

test "a car that moves frees the cell that it left" {
  var road = Road.new(at(0, 0))
  road.add_car(at(2, 1))
  road.move_car(0, at(3, 1))
  expect road.is_free(at(2, 1)) and road.car_at(at(3, 1)) == 0
}

test "the ambulance moves only into a free cell" {
  var road = Road.new(at(0, 0))
  road.add_car(at(0, 1))
  expect not road.move_ambulance(:ahead)
  expect not road.move_ambulance(:left)
  expect road.ambulance == at(0, 0) and not road.is_free(at(0, 0))
  expect road.move_ambulance(:right)
  expect road.ambulance == at(1, 0) and road.is_free(at(0, 0))
}
