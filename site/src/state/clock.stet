import locale
import ../rules/slots { Slot }

// The half hour that's passing. rules/begun.stet says what has begun by then.
pub var now = read_clock()
pub live today = slots.day_of(@now)

// This wakes on the minute, whenever the page was opened.
task keep_time {
  loop {
    await sleep(1m - Duration.from_ms(Clock.now().ms() % 1m.ms()))
    @now = read_clock()
  }
}

// A timer stops while her computer sleeps, and runs late in a hidden tab.
task catch_up {
  loop {
    await Window.wait_for(["visibilitychange", "focus"])
    @now = read_clock()
  }
}

fn read_clock() -> Slot {
  moment = Clock.now()
  offset = locale.utc_offset(moment) else panic("the browser doesn't know its own time zone")
  (moment + offset).ms() / 30m.ms()
}
