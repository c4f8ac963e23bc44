// How figures and dates are written. They read the same on every device, since people compare them
// with each other's screens.
import time
import ../../share/measures { Kg, KgPerHousehold }
import ../../share/namibia

const months: [Str] = [
  "Jan", "Feb", "Mar", "Apr", "May", "Jun", "Jul", "Aug", "Sep", "Oct", "Nov", "Dec",
]

pub fn date(day: time.Date) -> Text { "{day.day} {months[day.month - 1]} {day.year}" }

pub fn moment(at: Moment) -> Text { date(namibia.date(at)) }

pub fn date_and_time(at: Moment) -> Text {
  minute = namibia.minute_of_day(at)
  "{moment(at)} at {(minute / 60).zero_pad(2)}:{(minute % 60).zero_pad(2)}"
}

pub fn kg(weight: Kg) -> Text { "{(weight.units / 10).with_commas()}.{weight.units % 10} kg" }

pub fn portions(count: Int) -> Text { count.with_noun("portion", "portions") }

pub fn households(count: Int) -> Text { count.with_noun("household", "households") }

pub fn share(weight: KgPerHousehold) -> Text { "{weight} kg" }

pub fn left_out(villages: [Text]) -> Text {
  "Left out for handing back some of this harvest: {villages.join(", ")}."
}
