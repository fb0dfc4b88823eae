// The quantities that an engineer enters. Each is an exact decimal. The ranges are far wider than
// any real hop needs, and only keep out what the formulas have no answer for.

pub type Db = Decimal(2)
pub type Hundredths = Decimal(2)
pub type Thousandths = Decimal(3)
pub type Percent = Decimal(5)

pub type Dbm = Db where -200 <= it <= 200
pub type Gain = Db where -200 <= it <= 200
pub type Loss = Db where 0 <= it <= 200
pub type Gigahertz = Thousandths where 1 <= it <= 300
pub type Kilometers = Thousandths where 0.001 <= it <= 1000
pub type RainRate = Hundredths where 0 <= it <= 1000
pub type Roughness = Hundredths where 0.01 <= it <= 100
pub type Availability = Percent where 0 <= it <= 100
pub type Spacing = Hundredths where 0.5 <= it <= 30
pub type Separation = Hundredths where 1 <= it <= 500

// How each of those is described to the user.
pub table Quantity | unit: Str | lowest: Str | highest: Str | step: Str {
  level            | "dBm"     | "-200"      | "200"        | "0.01"
  gain             | "dBi"     | "-200"      | "200"        | "0.01"
  loss             | "dB"      | "0"         | "200"        | "0.01"
  frequency        | "GHz"     | "1"         | "300"        | "0.001"
  length           | "km"      | "0.001"     | "1000"       | "0.001"
  rain_rate        | "mm/h"    | "0"         | "1000"       | "0.01"
  roughness        | ""        | "0.01"      | "100"        | "0.01"
  availability     | "%"       | "0"         | "100"        | "0.00001"
  spacing          | "m"       | "0.5"       | "30"         | "0.01"
  separation       | "MHz"     | "1"         | "500"        | "0.01"
}

pub fn Quantity.with_unit(self, number: Str) -> Text {
  if @unit.is_empty() { number } else { "{number} {@unit}" }
}

pub fn Quantity.describe_range(self) -> Text {
  "from {@lowest} to {@with_unit(@highest)}, in steps of {@step}"
}
