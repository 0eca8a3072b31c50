// Draws survival curves in Braille dots, of which a cell has two across and four down.
import extra/tui { Frame, Style }
import ./styles
import ./survival { Curve }

// A curve is drawn only as far as its oldest sample, and ends in its label.
pub data Series { curve: Curve, oldest: Size, removals: List<Size>, label: Text, style: Style }

// The room for the axes and their labels.
const left_margin = 5
const bottom_margin = 2

// The room at the right for a curve's label.
const label_width = 2

const columns_per_tick = 7

const dot_bits: [[u8; 2]; 4] = [[0x01, 0x08], [0x02, 0x10], [0x04, 0x20], [0x40, 0x80]]

data Cell { dots: u8 = 0, style: Style = Style {} }

// The area inside the axes.
type Plot { columns: Size, rows: Size, max_age: Size, cells: List<Cell> }

// Later series are drawn over earlier ones.
pub fn draw(edit frame: Frame, all_series: [Series]) {
  columns = frame.columns - left_margin - label_width
  rows = frame.rows - bottom_margin
  if columns < columns_per_tick or rows < 3 {
    return frame.put(0, 0, "No room for the curves", styles.muted)
  }

  oldest = max(all_series.map(series => series.oldest).max() else 0, 1)
  tick = tick_size(oldest, columns / columns_per_tick)
  cells = List.filled(columns * rows, Cell {})
  var plot = Plot { columns, rows, max_age: oldest.round_up(tick), cells }
  plot.draw_axes(edit frame, tick)
  for series in all_series { plot.trace(series) }
  plot.draw_dots(edit frame)
  for series in all_series { plot.draw_marks(edit frame, series) }
}

// The smallest of 1, 2, 5, 10, 20 and so on that covers the ages in so many ticks.
fn tick_size(oldest: Size, max_ticks: Size) -> Size {
  var power = 1
  loop {
    for factor in [1, 2, 5] {
      if factor * power * max_ticks >= oldest { return factor * power }
    }

    power *= 10
  }
}

fn Plot.x(self, age: Size) -> Int { age * (@columns * 2 - 1) / @max_age }

fn Plot.y(self, share: F64) -> Int {
  lowest = @rows * 4 - 1
  ((1.0 - share) * F64(lowest)).round().to_int_clamped(0, lowest)
}

fn Plot.y_at(self, curve: Curve, age: Size) -> Int {
  step = curve.steps.last_where(step => step.age <= age) else return 0
  @y(step.surviving.to_float())
}

fn Plot.draw_axes(self, edit frame: Frame, tick: Size) {
  for row in 0..@rows { frame.put(left_margin - 1, row, "│", styles.muted) }
  for percent in [0, 50, 100] {
    frame.put(0, @y(F64(percent) / 100.0) / 4, "{percent}%┤".pad_start(left_margin), styles.muted)
  }

  half = @y(0.5)
  half_mark = braille(dot_bits[half % 4][0])
  frame.put(left_margin, half / 4, half_mark.repeat(@columns), styles.muted)

  frame.put(left_margin - 1, @rows, "└" + "─".repeat(@columns), styles.muted)
  for age in 0..=@max_age by tick {
    column = left_margin + @x(age) / 2
    label = "{age}"
    frame.put(column, @rows, "┬", styles.muted)
    frame.put(
      min(column - label.size / 2, frame.columns - label.size),
      @rows + 1,
      label,
      styles.muted,
    )
  }
}

fn Plot.trace(edit self, series: Series) {
  var x = 0, y = 0
  for step in series.curve.steps {
    (next_x, next_y) = (@x(step.age), @y(step.surviving.to_float()))
    for across in x..=next_x { @set_dot(across, y, series.style) }
    for down in y..=next_y { @set_dot(next_x, down, series.style) }
    (x, y) = (next_x, next_y)
  }

  for across in x..=@x(series.oldest) { @set_dot(across, y, series.style) }
}

fn Plot.set_dot(edit self, x: Int, y: Int, style: Style) {
  edit cell = @cells[y / 4 * @columns + x / 2]
  cell = Cell { dots: cell.dots | dot_bits[y % 4][x % 2], style }
}

fn Plot.draw_dots(self, edit frame: Frame) {
  for index, cell in @cells {
    if cell.dots == 0 { continue }
    frame.put(left_margin + index % @columns, index / @columns, braille(cell.dots), cell.style)
  }
}

fn Plot.draw_marks(self, edit frame: Frame, series: Series) {
  style = Style { ..series.style, bold: true }
  for age in series.removals {
    frame.put(left_margin + @x(age) / 2, @y_at(series.curve, age) / 4, "+", style)
  }

  end_row = @y_at(series.curve, series.oldest) / 4
  frame.put(left_margin + @x(series.oldest) / 2 + 1, end_row, series.label, style)
}

fn braille(dots: u8) -> Text {
  "{Char.of(0x2800 + u32(dots)) else panic("Braille has 256 patterns")}"
}
