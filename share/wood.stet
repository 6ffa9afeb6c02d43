// Kinds, amounts and prices of firewood.

pub table Species | label: Str {
  beech           | "Beech"
  oak             | "Oak"
  ash             | "Ash"
  birch           | "Birch"
  spruce          | "Spruce"
  pine            | "Pine"
  mixed           | "Mixed wood"
}

// A Ster is a cubic meter of stacked logs.
pub type Steres = Int where 0 <= it <= 999, "Enter a whole number of Ster, up to 999."

pub data Portion { resident_id: Text, steres: Steres }

// A pair's shares, or what each of them took. It says whose each is, since the two swap their
// places in an outing whenever the other suggests something.
pub data Split { first: Portion, second: Portion }

pub fn Split.new(first_id: Str, first: Steres, second_id: Str, second: Steres) -> Split {
  Split {
    first: Portion { resident_id: first_id, steres: first },
    second: Portion { resident_id: second_id, steres: second },
  }
}

pub fn Split.portions(self) -> List<Portion> { [@first, @second] }
pub fn Split.total(self) -> Int { Int(@first.steres) + @second.steres }

pub fn Split.is_same_as(self, other: Split) -> Bool {
  self == other or (@first == other.second and @second == other.first)
}

pub fn Split.text(self, name_of: fn(Str) -> Text) -> Text {
  @portions().map(it => "{it.steres} Ster for {name_of(it.resident_id)}").join(" and ")
}

// What a report says was taken. It's only undivided if it's from before reports named each person.
pub type Haul = divided(Split) | undivided(Steres)

pub fn Haul.total(self) -> Int {
  match self {
    :divided(taken) => taken.total()
    :undivided(steres) => steres
  }
}

pub fn Haul.text(self, name_of: fn(Str) -> Text) -> Text {
  match self {
    :divided(taken) => taken.text(name_of)
    :undivided(steres) => "{steres} Ster, not divided"
  }
}

pub type Euros = Decimal(2)

// What one Ster costs.
pub type Price = Euros where 0 <= it <= 999.99, "Enter a price from 0.00 to 999.99."

pub fn price_text(price: Price) -> Text { "€{price} per Ster" }

pub fn deal_text(shares: Split?, price: Price, name_of: fn(Str) -> Text) -> Text {
  split = shares else return "No shares, at {price_text(price)}"
  "{split.text(name_of)}, at {price_text(price)}"
}
