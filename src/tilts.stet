// An antenna's tilt, which can only be a whole step within its range.

// Degrees below the horizon. They're exact, so that steps of 0.1 add up.
pub type Degrees = Decimal(2)
pub type Angle = Degrees where -90 <= it <= 90
pub type Step = Degrees where 0 < it <= 180

// Steps are counted from `low`, and `high` doesn't have to be on one.
pub data Range { low: Angle, high: Angle, step: Step }

pub spec fn Range.allows(self, degrees: Degrees) -> Bool {
  @low <= degrees <= @high and (degrees.units - @low.units) % @step.units == 0
}

pub type Tilt { pub readonly range: Range, pub readonly degrees: Angle }
  claim @range.allows(@degrees)

// Returns none unless `degrees` is a whole step within the range.
pub fn Tilt.at(range: Range, degrees: Angle) -> Tilt? {
  claim (result is not none) == range.allows(degrees)
  claim if result is some(tilt) { tilt.range == range and tilt.degrees == degrees }

  if degrees < range.low or degrees > range.high { return none }
  if (degrees.units - range.low.units) % range.step.units != 0 { return none }
  Tilt { range, degrees }
}

spec fn is_offered(choices: [Tilt], degrees: Degrees) -> Bool {
  any choice in choices { choice.degrees == degrees }
}

// Returns every tilt of the same range, from the lowest.
pub fn Tilt.choices(self) -> List<Tilt> {
  claim every choice in result { choice.range == @range }
  claim every degrees: Angle {
    if @range.allows(degrees) { is_offered(result, degrees) }
  }

  var choices = List<Tilt>()
  for units in @range.low.units..@range.high.units + 1 by @range.step.units {
    if Tilt.at(@range, Degrees.units(units)) is some(choice) { choices.push(choice) }
  }

  choices
}

pub fn Tilt.distance_to(self, other: Tilt) -> Degrees {
  max(@degrees - other.degrees, other.degrees - @degrees)
}

pub fn Tilt.radians(self) -> F64 { (F64(@degrees.units) / 100.0).to_radians() }

pub Tilt is Shown {
  fn text(self) -> Text { degrees_text(@degrees) }
}

pub Range is Shown {
  fn text(self) -> Text {
    "{degrees_text(@low)} to {degrees_text(@high)} in steps of {degrees_text(@step)}"
  }
}

fn degrees_text(degrees: Degrees) -> Text { "{degrees.text().without_trailing_zeros()}°" }
