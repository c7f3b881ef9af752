// The device's date and time, in its own time zone.
import locale
import time
import ../rules/when { Now, minute_of }

pub var now = read_clock()

pub fn catch_up() { @now = read_clock() }

// This wakes as each minute begins, since a vote in the current minute is no doubt.
task follow_the_clock {
  loop {
    await sleep(1m - Duration.from_ms(Clock.now().ms().floor_mod(60_000)))
    catch_up()
  }
}

fn read_clock() -> Now {
  moment = Clock.now()
  local = moment + (locale.utc_offset(moment) else panic("the device has no time zone"))
  Now { day: time.date(local), minute: minute_of(time.time_of_day(local)) }
}
