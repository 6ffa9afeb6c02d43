// Kinds, amounts and prices of firewood.

pub table Species | label: Str {
  beech           | "Beech"
  oak             | "Oak"
  ash             | "Ash"
  birch           | "Birch"
  spruce          | "Spruce"
  pine            | "Pine"
  mixed           | "Mixed wood"
}

// A Ster is a cubic meter of stacked logs.
pub type Steres = Int where 0 <= it <= 999, "Enter a whole number of Ster, up to 999."

pub type Euros = Decimal(2)

// What one Ster costs.
pub type Price = Euros where 0 <= it <= 999.99, "Enter a price from 0.00 to 999.99."

pub fn price_text(price: Price) -> Text { "€{price} per Ster" }
