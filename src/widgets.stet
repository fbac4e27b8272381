// The styles and the pieces that the screens share.
import extra/term_ui as ui
import extra/tui { Run, Style }
import ./records_file { Problem }
import ./traffic { Ticks, tick_length }

const caption_width = 9

pub const faint = Style { dim: true }
pub const strong = Style { bold: true }
pub const good = Style { color: :green }
pub const bad = Style { color: :red }
pub const signal = Style { color: :yellow }

// Writes a time as 1:05.3.
pub fn clock(ticks: Ticks) -> Text {
  (seconds, tenths) = (ticks / 10, ticks % 10)
  "{seconds / 60}:{(seconds % 60).zero_pad(2)}.{tenths}"
}

expect tick_length == 100ms
expect clock(0) == "0:00.0"
expect clock(653) == "1:05.3"

// Shows a caption, and what it's the caption of.
pub fn reading(caption: Str, runs: [Run]) {
  ui.styled_text([Run { text: caption.pad_end(caption_width), style: faint }] + runs, wraps: false)
}

// The last line of a dialog.
pub fn key_line(keys: Str, style: Style = strong) { ui.label(keys, style, align: :center) }

// Says what can't be done with the records, and why.
pub fn problem_line(trouble: Str, problem: Problem) {
  ui.text("{trouble}: {problem.why()}.", style: bad)
}

// The end of a shift's results or its summary. If the save had a problem, this says so above the
// keys, and offers Enter.
pub fn save_and_keys(save_problem: Problem?, keys: Str, key_style: Style = strong) {
  ui.column(() => {
    if save_problem is some(problem) {
      problem_line("Not saved", problem)
      ui.label("")
      key_line("Enter to try saving again", key_style)
    }

    key_line(keys, key_style)
  })
}
