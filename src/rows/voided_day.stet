// An approved day that had already come when its outing was cancelled or moved. The pair may have
// set out, so it still needs a report. It approves nothing, and books nothing.
import time { Date }
import /share/wood { Price, Split, Steres }

pub table Voiding | label: Str {
  called_off      | "Called off"
  moved           | "Moved"
}

pub data VoidedDay {
  day: Date,
  how: Voiding,
  hauled: Steres? = none,  // none until it's reported
  shares: Split? = none,   // as they were approved for that day, like the price
  price: Price = 0,
}
