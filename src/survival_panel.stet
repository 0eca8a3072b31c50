// Every design's curve, above a table of its counts and its median life.
import extra/term_ui as ui
import extra/tui { Style }
import ./b_life { BLife }
import ./board { Board }
import ./chart { Series }
import ./styles
import ./survival

const headings = ["Run", "Fail", "Rem", "Surv.", "Median"]
const widths = [3, 4, 3, 6, 6]

// The design in front is drawn over the others, and is always in the table.
pub fn show(test_board: Board, in_front: Size) {
  all_series = List.filled_by(test_board.plan.designs.size, design => series_of(test_board, design))
  ui.panel("Share surviving, by cycles", width: :fill, () => ui.with_size((_, rows) => {
    ui.canvas((edit frame) => {
      chart.draw(
        edit frame,
        all_series[..in_front] + all_series[in_front + 1..] + [all_series[in_front]],
      )
    })

    table_row("  Design", headings.map(heading => copy heading), Style { bold: true })
    room = min(max(rows / 3, 1), all_series.size)
    first = max(in_front + 1 - room, 0)
    for design in first..first + room {
      series = all_series[design]
      name = "{series.label} {test_board.plan.designs[design].name}"
      table_row(name, figures(test_board, design, series.curve), series.style)
    }
  }))
}

// A line with the design's B-life, if the plan asks for one.
pub fn show_b_life(test_board: Board, design: Size) {
  // It's the life that the plan asks for, from that design's own samples.
  claim before b_life.estimate(given, wanted) {
    test_board.plan.b_life is some(planned)
      and identical(wanted, planned)
      and last Board.lives(asked, of) returned lives
      and identical(asked, test_board)
      and of == design
      and given == lives
  }

  target = test_board.plan.b_life else return
  life = b_life.estimate(test_board.lives(design), target)
  figure = " B{target.percent}: {wording(life)}"
  style = styles.of_design(design)

  // Only the name is ever shortened, so that a forecast can't lose the word that says it's one.
  ui.column(height: :fixed(1), () => ui.with_size((columns, _) => ui.row(() => {
    room = columns - figure.size
    if room < 1 {
      return ui.label("No room for the B-life", style: styles.muted)
    }

    ui.label(test_board.plan.designs[design].name, style: style, width: :at_most(room))
    ui.label(figure, style: style)
  })))
}

fn wording(life: BLife) -> Text {
  // **A forecast is always called one.**
  claim if life is :forecast(_) { result.ends_with("(forecast)") }

  match life {
    :reached(age) => styles.cycles(age)
    :forecast(age) => "about {styles.cycles(age)} (forecast)"
    :unknown => "-"
  }
}

fn series_of(test_board: Board, design: Size) -> Series {
  // A design's curve is estimated from its own samples.
  claim last Board.lives(asked, of) returned lives
    and identical(asked, test_board)
    and of == design
    and last survival.estimate(given) returned curve
    and given == lives
    and identical(curve, result.curve)

  lives = test_board.lives(design)
  Series {
    curve: survival.estimate(lives),
    oldest: lives.map(life => life.age).max() else panic("a design has a sample"),
    removals: test_board.ages(design, :removed),
    label: "{design + 1}",
    style: styles.of_design(design),
  }
}

fn figures(test_board: Board, design: Size, curve: survival.Curve) -> List<Text> {
  // The last cell is the median, or a dash until there is one.
  claim result.last() is some(cell)
    and if curve.median is some(median) { parsed_int(cell) == median } else { cell == "-" }

  [
    "{test_board.ages(design, :running).size}",
    "{test_board.ages(design, :failed).size}",
    "{test_board.ages(design, :removed).size}",
    "{(curve.latest().to_float() * 100.0).to_fixed(1)}%",
    if curve.median is some(median) { "{median}" } else { "-" },
  ]
}

fn table_row(name: Str, cells: [Text], style: Style) {
  ui.row(gap: 1, () => {
    ui.label(name, style: style, width: :fill)
    for column, cell in cells { ui.label(cell.pad_start(widths[column]), style: style) }
  })
}
