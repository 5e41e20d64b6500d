// The fund's days are Luxembourg's, wherever its team is.
import time
import tzdata

pub fn today(now: Moment) -> time.Date {
  zone = tzdata.load("Europe/Luxembourg") else panic("that zone comes with Stet")
  zone.to_local(now).date
}
