// The records, as a shift's briefing and its summary show them.
import extra/term_ui as ui
import extra/tui { Run, Style }
import ./dashboard { bad, faint, good }
import ./records_file { Listing, Problem }
import ./shift { trip_count }

// If there was a problem with the file, it's shown after `trouble`.
pub fn show(listing: Listing, trouble: Str) {
  ui.column(() => {
    ui.column(padding: (8, 0), () => {
      if not listing.records.best.is_empty() {
        show_rows(listing)
      } else if listing.problem is none {
        ui.label("No records yet", style: faint)
      }
    })

    if listing.problem is some(problem) { show_problem(problem, trouble) }
  })
}

pub fn show_problem(problem: Problem, trouble: Str) {
  ui.text("{trouble}: {problem.why()}.", style: bad)
}

// Shows the keys of a screen that may say "Not saved". If it does, Enter is offered above the
// others.
pub fn show_keys(keys: Str, save_problem: Problem?, style: Style) {
  ui.column(() => {
    if save_problem is not none { ui.label("Enter to try saving again", style, align: :center) }
    ui.label(keys, style, align: :center)
  })
}

fn show_rows(listing: Listing) {
  ui.label(columns("Records", "Total", "Shift", "On time"), style: faint)
  for at, record in listing.records.best {
    on_time = "{record.on_time} of {trip_count}"
    ui.styled_text([
      Run { text: columns("{at + 1}", "{record.total}", "{record.shift}", on_time) },
      Run { text: if listing.new == record { "  new record!" } else { "" }, style: good },
    ])
  }
}

fn columns(place: Str, total: Str, shift: Str, on_time: Str) -> Text {
  place.pad_end(7) + total.pad_start(8) + shift.pad_start(13) + on_time.pad_start(11)
}
