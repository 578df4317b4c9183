// What the device's clock shows now.
import locale
import ../rules/clock_time { ClockTime }

pub var now = read_clock()

// One long sleep would miss a clock that's been set, or a laptop's lid that was closed.
task keep_time {
  loop {
    await sleep(15s)
    @now = read_clock()
  }
}

fn read_clock() -> ClockTime {
  moment = Clock.now()
  offset = locale.utc_offset(moment) else panic("a browser knows its own zone")
  (moment + offset).ms().floor_div(60_000)
}
