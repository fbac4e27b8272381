fn Records.pairs(self) -> List<(Int, Int)> { @best.map(held => (Int(held.total), Int(held.shift))) }

fn Records.score(edit self, total: Size, shift: u32) -> Bool {
  @add(Record { total, shift, on_time: 4 })
}

test "a record has to beat its shift's own, and the fifth" {
  var records = Records.new()
  for (total, shift) in [(900, 5), (2400, 2), (2600, 1), (1500, 4), (2000, 3)] {
    expect records.score(total, u32(shift))
  }

  expect not records.score(900, 6) and not records.score(2300, 2)
  expect records.pairs() == [(2600, 1), (2400, 2), (2000, 3), (1500, 4), (900, 5)]
  expect records.score(2400, 4)
  expect records.pairs() == [(2600, 1), (2400, 2), (2400, 4), (2000, 3), (900, 5)]
  expect records.score(901, 6)
  expect records.pairs() == [(2600, 1), (2400, 2), (2400, 4), (2000, 3), (901, 6)]
}

// These are small, so that ties and repeated shifts are common.
type Few = Int where 0 <= it <= 7

test "the records are the first five of all shifts ever played, by their best totals" (
  played: List<(Few, Few, TripCount)>,
) {
  var records = Records.new(), history = List<Record>()
  for (total, shift, on_time) in played {
    record = Record { total, shift: u32(shift), on_time }
    before = copy records
    expect records.add(record) == (records != before)
    history.push(record)

    // The sort is stable, so of two that tie, the earlier comes first.
    var expected = List<Record>()
    for past in history.sorted_by(past => -past.total) {
      if expected.all(held => held.shift != past.shift) { expected.push(past) }
    }

    expect records.best == expected.first_items(5)
  }
}
