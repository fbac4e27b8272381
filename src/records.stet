// The five highest totals of a shift.
import json { Json }
import ./shift { TripCount }

pub const max_count = 5

pub data Record { total: Size, shift: shift.Number, on_time: TripCount }

pub type Records { pub readonly best: List<Record> }
  // There are five at most, highest first, and a shift's number appears once.
  claim @best.size <= 5
  // allow(slow-guard): the list is short.
  claim every above in 0..@best.size {
    every below in above + 1..@best.size {
      @best[above].total >= @best[below].total and @best[above].shift != @best[below].shift
    }
  }

// The name tells a records file from other JSON. One that breaks the claims above can't be read.
pub Records is Json {
  is_saved = true
  best as "make_way_records"
}

pub fn Records.new() -> Records { Records { best: [] } }

// Returns false, and changes nothing, if the record isn't good enough. A tie goes to the earlier
// one.
pub fn Records.add(edit self, record: Record) -> Bool {
  if @best.any(held => held.shift == record.shift and held.total >= record.total) { return false }
  place = @best.find_where(held => held.total < record.total) else @best.size
  if place == max_count { return false }

  // It pushes out the shift's own record, or else the last of a full list.
  if @best.find_where(held => held.shift == record.shift) is some(own) { _ = @best.remove(own) }
  @best.insert(place, record)
  @best.truncate(max_count)
  true
}
