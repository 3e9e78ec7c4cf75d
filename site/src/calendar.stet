// The month that it is now, which every moving wall is measured from.
import locale
import ./rules/months { Month }

pub var today = read_clock()

fn read_clock() -> Month {
  date = locale.local_date(Clock.now()) else panic("the device's clock has no date")
  months.of(date.year, date.month) else panic("the device's clock is centuries out")
}

// The page may be left open on a reference desk as the month turns.
task follow_the_clock {
  loop {
    await sleep(1m)
    @today = read_clock()
  }
}
