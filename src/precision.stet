// Writes millimetres as metres. This is the only place where a distance is rounded to a tenth, so
// nothing that's decided about a run can depend on it.

pub type Precision = millimetres | tenths

type Metres = Decimal(3)
type Tenths = Decimal(1)

pub fn Precision.metres(self, millimetres: Int) -> Text {
  claim if self is :millimetres { Metres.read(result)?.units == millimetres }

  // It's the nearest tenth, and a half goes away from zero.
  claim if self is :tenths {
    Tenths.read(result) is some(printed)
      and printed.units == millimetres.sign() * ((millimetres.abs() + 50) / 100)
  }

  // Whoever reads it is never more than 5 cm out.
  claim reads_within(result, millimetres, error: 50)

  exact = Metres.units(millimetres)
  match self {
    :millimetres => exact.text()
    :tenths => {
      rounded = Tenths.from_decimal(exact, :half_up) else panic("fewer places always fit")
      rounded.text()
    }
  }
}

// The sign is that of the rounded number, so anything that rounds to zero has a plus.
pub fn Precision.signed_metres(self, millimetres: Int) -> Text {
  spec is_negative = if self is :tenths { millimetres <= -50 } else { millimetres < 0 }
  claim if is_negative {
    result == @metres(millimetres)
  } else {
    result == "+{@metres(millimetres)}"
  }

  number = @metres(millimetres)
  if number.starts_with("-") { number } else { "+{number}" }
}

// For a distance that mustn't be rounded. It has three decimals if fewer would change it.
pub fn Precision.exact_metres(self, millimetres: Int) -> Text {
  claim reads_within(result, millimetres, error: 0)

  if millimetres % 100 == 0 { @metres(millimetres) } else { Metres.units(millimetres).text() }
}

// Whether a printed number stands for a distance that's at most `error` millimetres from `exact`.
spec fn reads_within(number: Str, exact: Int, error: Int) -> Bool {
  (Metres.read(number) is some(metres) and -error <= metres.units - exact <= error)
    or (Tenths.read(number) is some(tenths) and -error <= 100 * tenths.units - exact <= error)
}
