// The units that the other parts count in. Each is an exact decimal with three places, and the part
// that uses one gives it a range.

part of refractivity

pub type Meters = Decimal(3)
pub type NUnits = Decimal(3)
pub type NUnitsPerKm = Decimal(3)
pub type Hectopascals = Decimal(3)
pub type Celsius = Decimal(3)
pub type Percent = Decimal(3)
pub type Ratio = Decimal(3)
