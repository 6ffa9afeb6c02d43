// An approved day that had already come when its outing was cancelled or moved. The pair may have
// set out, so it still needs a report. It approves nothing, and books nothing. approved_days.stet
// has the other shapes that such a day takes.
import time { Date }
import server/store
import /share/wood { Price, Split, Steres }
import ./report { Report }

pub table Voiding | label: Str {
  called_off      | "Called off"
  moved           | "Moved"
}

pub data VoidedDay {
  day: Date,
  how: Voiding,
  shares: Split? = none,  // as they were approved for that day, like the price
  price: Price = 0,
  report: Report? = none,
}

pub VoidedDay is store.Row {
  version = 2

  fn upgrade(take old: VoidedDayV1) -> VoidedDay {
    report = old.hauled.map(steres => Report { haul: :undivided(steres) })
    VoidedDay { day: old.day, how: old.how, report }
  }
}

data VoidedDayV1 { day: Date, how: Voiding, hauled: Steres? = none }

pub VoidedDayV1 is store.Row
