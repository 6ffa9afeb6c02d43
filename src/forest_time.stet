// Days begin and end by the forest's clock, wherever the server or the reader is.
import time { Date }
import tzdata

const bavaria = tzdata.load("Europe/Berlin") else panic("the zone is built in")

pub fn day_of(moment: Moment) -> Date { bavaria.to_local(moment).date }

test "the day changes at midnight in Bavaria, in winter and in summer" {
  (moment, day) = each(
    ("2027-01-08T22:59:59Z", "2027-01-08"),
    ("2027-01-08T23:00:00Z", "2027-01-09"),
    ("2027-07-08T22:00:00Z", "2027-07-09"),
  )
  expect day_of(time.parse(moment) else never).text() == day
}
