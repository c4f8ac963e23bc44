// The conservancy's clock. Namibia has kept to UTC+2 all year since 2017.
import time

pub fn date(at: Moment) -> time.Date { time.date(at + 2h) }

pub fn minute_of_day(at: Moment) -> Int { (at + 2h).ms().floor_div(60_000).floor_mod(24 * 60) }
