// The records, as a shift's briefing and its summary show them.
import extra/term_ui as ui
import extra/tui { Run }
import ./records_file { Listing }
import ./shift { trip_count }
import ./widgets { faint, good }

// After a problem with the file, there may be records that couldn't be read.
pub fn show(listing: Listing) {
  ui.column(padding: (8, 0), () => {
    if not listing.records.best.is_empty() {
      show_rows(listing)
    } else if listing.problem is none {
      ui.label("No records yet", style: faint)
    }
  })
}

fn show_rows(listing: Listing) {
  ui.label(columns("Records", "Total", "Shift", "On time"), style: faint)
  for at, record in listing.records.best {
    on_time = "{record.on_time} of {trip_count}"
    ui.styled_text([
      Run { text: columns("{at + 1}", "{record.total}", "{record.shift}", on_time) },
      Run { text: if listing.new == record { "  new record!" } else { "" }, style: good },
    ])
  }
}

fn columns(place: Str, total: Str, shift: Str, on_time: Str) -> Text {
  place.pad_end(7) + total.pad_start(8) + shift.pad_start(13) + on_time.pad_start(11)
}
