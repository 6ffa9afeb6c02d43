// The plots, people and outings that the scenes start from. A scene begins on Monday, March 1,
// 2027.
import time { Date }
import /share/kit { Kit }
import ./rows/plot { PlotDetails }

pub fn march(day: Int) -> Date { Date.of(2027, 3, day) else panic("March has no such day") }

pub fn beeches() -> PlotDetails {
  needs = Kit { tools: [:chainsaw, :trailer], courses: [:chainsaw] }
  PlotDetails { name: "Buchenhang", steres: 10, last_day: march(31), needs }
}
