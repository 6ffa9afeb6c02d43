// A plot of felled trees, as it's saved. A form shows the message that follows each `where`.
import time { Date }
import /share/kit { Kit }
import /share/wood { Price, Species, Steres }

pub type PlotName = Text
  where not it.is_blank() and it.char_count() <= 60, "Enter a name of up to 60 characters."

pub type Directions = Text where it.char_count() <= 1_000, "Keep this to 1,000 characters."

// All that the forester types in.
pub data PlotDetails {
  name: PlotName,
  species: Species = :beech,
  steres: Steres,
  last_day: Date,
  directions: Directions = "",
  needs: Kit = Kit {},
  price: Price = 0,
}

// `switches` counts its closings and reopenings, which tells one closing from the next.
pub data Plot { details: PlotDetails, is_closed: Bool = false, switches: Int = 0 }

// Returns the plot closed if it's open, and open if it's closed.
pub fn Plot.switched(self) -> Plot {
  Plot { ..self, is_closed: not @is_closed, switches: @switches + 1 }
}

pub fn Plot.is_open_on(self, day: Date) -> Bool { not @is_closed and day <= @details.last_day }
