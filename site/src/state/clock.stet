import locale
import ../rules/slots { Slot }

// The half hour that's passing.
pub var now = read_clock()
pub live today = slots.day_of(@now)

task keep_time {
  loop {
    await sleep(1m)
    @now = read_clock()
  }
}

fn read_clock() -> Slot {
  moment = Clock.now()
  offset = locale.utc_offset(moment) else panic("the browser doesn't know its own time zone")
  (moment + offset).ms() / 30m.ms()
}
