// The cycle count, the hold in progress and a trace of the temperature.
import extra/term_ui as ui
import extra/tui { Style }
import ./board { Board }
import ./cycles { Celsius, Counter, Profile }
import ./styles

const trace_height = 80

pub fn show(test_board: Board) {
  counter = test_board.counter
  profile = counter.profile
  ui.panel("Chamber: {profile.cold_celsius} to {profile.hot_celsius} °C", height: :fit, () => {
    ui.row(gap: 3, () => {
      ui.label(styles.cycles(counter.completed), style: Style { bold: true })
      if counter.rejected > 0 {
        ui.label("{counter.rejected} not counted", style: styles.warning)
      }

      ui.spacer()
      if counter.latest is some(point) and test_board.time == point.time {
        ui.label(progress(counter))
        ui.label("{point.celsius.to_fixed(1)} °C".pad_start(9), style: Style { bold: true })
      } else {
        ui.label("No temperature", style: styles.warning)
      }
    })

    levels = test_board.temperatures.map(celsius => level(profile, celsius))
    ui.sparkline(levels, max_value: trace_height, style: Style { color: :blue })
  })
}

fn progress(counter: Counter) -> Text {
  extreme = counter.awaited() else return "Between cycles"
  held = counter.held() else return "Waiting for {extreme}"
  "Holding {extreme} {minutes(held)} of {minutes(counter.profile.dwell_seconds)}"
}

fn minutes(length: Duration) -> Text {
  "{length.seconds() / 60}:{(length.seconds() % 60).zero_pad(2)}"
}

// The cold limit is drawn as the lowest bar, and not as a blank.
fn level(profile: Profile, celsius: Celsius) -> Size {
  share = (celsius - profile.cold_celsius) / (profile.hot_celsius - profile.cold_celsius)
  lowest = trace_height / 8
  Size((F64(lowest) + share * F64(trace_height - lowest)).to_int_clamped(lowest, trace_height))
}
