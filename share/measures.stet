// What the conservancy counts and weighs. A form shows the message that follows each `where`.

pub type Households = Int where 1 <= it <= 10_000, "Enter from 1 to 10,000 households."

pub type Kg = Decimal(1)
pub type Weight = Kg where 0 < it <= 500, "Enter a weight from 0.1 to 500 kg."
pub type ArrivedWeight = Kg where 0 <= it <= 500, "Enter a weight from 0 to 500 kg."

pub const max_portions = 200  // This is for one harvest.
pub type PortionCount = Int where 1 <= it <= max_portions, "Enter from 1 to 200 portions."

pub type KgPerHousehold = Decimal(2)

// This rounds, so it's only for showing. The sharing compares exact figures.
pub fn per_household(kg: Kg, households: Int) -> KgPerHousehold {
  require households > 0

  KgPerHousehold.units(kg.units * 10).div(households, :half_up)
}
