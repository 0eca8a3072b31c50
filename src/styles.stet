// The colors and formats that the panels share.
import time
import extra/tui { Color, Style }

pub const muted = Style { dim: true }
pub const success = Style { color: :green }
pub const warning = Style { color: :yellow }
pub const alarm = Style { color: :red, bold: true }

// Red and yellow are left for failures and warnings.
const design_colors: [Color; 6] = [:cyan, :magenta, :green, :numbered(208), :numbered(69), :usual]

pub fn of_design(design: Size) -> Style {
  Style { color: design_colors[design % design_colors.size] }
}

pub fn timestamp(moment: Moment) -> Text {
  clock = time.time_of_day(moment)
  "{time.date(moment)} {clock.hour.zero_pad(2)}:{clock.minute.zero_pad(2)}:{clock.second.zero_pad(2)} UTC"
}

// In hours and whole minutes.
pub fn hours(length: Duration) -> Text {
  minutes = length.seconds() / 60
  "{minutes / 60} h {minutes % 60} min"
}

pub fn cycles(count: Int) -> Text { count.with_noun("cycle", "cycles") }
