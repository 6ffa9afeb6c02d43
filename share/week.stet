// The days of the week, for saying when someone is usually free.
import time { Date }

pub table Weekday | label: Str {
  monday          | "Mon"
  tuesday         | "Tue"
  wednesday       | "Wed"
  thursday        | "Thu"
  friday          | "Fri"
  saturday        | "Sat"
  sunday          | "Sun"
}

pub fn weekday_of(day: Date) -> Weekday { Weekday.all[day.weekday() - 1] }
