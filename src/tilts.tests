const halves = Range { low: -1, high: 1.2, step: 0.5 }

fn choices_of(range: Range) -> Text {
  lowest = Tilt.at(range, range.low) else panic("the range is empty")
  lowest.choices().map(tilt => "{tilt}").join(" ")
}

test "steps are counted from the low end, and stop within the range" {
  expect choices_of(halves) == "-1° -0.5° 0° 0.5° 1°"
  expect choices_of(Range { low: 1, high: 5, step: 2 }) == "1° 3° 5°"
  expect choices_of(Range { low: 0, high: 0.3, step: 0.1 }) == "0° 0.1° 0.2° 0.3°"
  expect choices_of(Range { low: 10, high: 10, step: 1 }) == "10°"
}

test "a tilt between steps or outside the range is refused" {
  expect Tilt.at(halves, 0.5) is not none
  expect Tilt.at(halves, each(0.25, 1.2, 1.5, -1.5)) is none
  expect Tilt.at(Range { low: 5, high: 1, step: 1 }, 3) is none
}
