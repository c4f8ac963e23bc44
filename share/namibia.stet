// The conservancy's clock. Namibia has kept to UTC+2 all year since 2017.
import time

pub fn date(at: Moment) -> time.Date { time.date(at + 2h) }
