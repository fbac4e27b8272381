// The five highest totals of a shift.
import json { Json }
import ./shift { TripCount }

pub const max_count = 5

pub data Record { total: Size, shift: shift.Number, on_time: TripCount }

pub type Records { pub readonly best: List<Record> }
  // There are five at most, highest first, and a shift's number appears once.
  claim @best.size <= 5
  // allow(slow-guard): the list is short.
  claim every above in 0..@best.size {
    every below in above + 1..@best.size {
      @best[above].total >= @best[below].total and @best[above].shift != @best[below].shift
    }
  }

// The name tells a records file from other JSON. One that breaks the claims above can't be read.
pub Records is Json {
  is_saved = true
  best as "make_way_records"
}

pub fn Records.new() -> Records { Records { best: [] } }

// Returns false, and changes nothing, if the record isn't good enough. A tie goes to the earlier
// one.
pub fn Records.add(edit self, record: Record) -> Bool {
  // It goes in just if it beats its shift's own record, and fewer than five are as good.
  claim result
    == ((every held in old @best {
      if held.shift == record.shift { held.total < record.total }
    }) and ((old @best).size < 5 or (old @best)[4].total < record.total))

  claim if result { @best.has(record) } else { @best == old @best }
  claim every held in @best { held == record or (old @best).has(held) }

  // It goes below any that it ties with, and no record is lost unless it's beaten.
  claim every at, held in @best {
    if result and held == record {
      every lower in @best[at + 1..] { lower.total < record.total }
    }
  }

  claim @loses_only_beaten(old self)

  if @best.any(held => held.shift == record.shift and held.total >= record.total) { return false }
  place = @best.find_where(held => held.total < record.total) else @best.size
  if place == max_count { return false }

  // It pushes out the shift's own record, or else the last of a full list.
  if @best.find_where(held => held.shift == record.shift) is some(own) { _ = @best.remove(own) }
  @best.insert(place, record)
  @best.truncate(max_count)
  true
}

// Each of the records from before is still there, or its shift has a higher one, or else five
// others are at least as high and one of them is a newcomer that's higher.
pub spec fn Records.loses_only_beaten(self, before: Records) -> Bool {
  every was in before.best {
    @best.has(was)
      or (any held in @best { held.shift == was.shift and held.total > was.total })
      or (@best.size == 5
        and @best[4].total >= was.total
        and any held in @best { held.total > was.total and not before.best.has(held) })
  }
}
