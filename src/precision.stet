// Writes millimetres as metres. This is the only place where a distance is rounded to a tenth, so
// nothing that's decided about a run can depend on it.

pub type Precision = millimetres | tenths

type Metres = Decimal(3)
type Tenths = Decimal(1)

// To a tenth, a half goes away from zero.
pub fn Precision.metres(self, millimetres: Int) -> Text {
  exact = Metres.units(millimetres)
  match self {
    :millimetres => exact.text()
    :tenths => {
      rounded = Tenths.from_decimal(exact, :half_up) else panic("fewer places always fit")
      rounded.text()
    }
  }
}

// The sign is that of the rounded number, so anything that rounds to zero has a plus.
pub fn Precision.signed_metres(self, millimetres: Int) -> Text {
  number = @metres(millimetres)
  if number.starts_with("-") { number } else { "+{number}" }
}

// For a distance that mustn't be rounded. It has three decimals if fewer would change it.
pub fn Precision.exact_metres(self, millimetres: Int) -> Text {
  if millimetres % 100 == 0 { @metres(millimetres) } else { Metres.units(millimetres).text() }
}
