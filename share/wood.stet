// Kinds and amounts of firewood.

pub table Species | label: Str {
  beech           | "Beech"
  oak             | "Oak"
  ash             | "Ash"
  birch           | "Birch"
  spruce          | "Spruce"
  pine            | "Pine"
  mixed           | "Mixed wood"
}

// A Ster is a cubic meter of stacked logs.
pub type Steres = Int where 0 <= it <= 999, "Enter a whole number of Ster, up to 999."
