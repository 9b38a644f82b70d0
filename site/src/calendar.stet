// The date where the reader is.
import locale
import time { Date }

pub fn today() -> Date {
  locale.local_date(Clock.now()) else panic("the clock is out of range")
}
