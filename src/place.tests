fn is_about(meters: Radius, margin: Radius, a: Place, b: Place) -> Bool {
  a.is_within(meters + margin, b) and not a.is_within(meters - margin, b)
}

test "distances are right across the date line and the pole" {
  expect is_about(222, 3, Place.at(0.0, 179.999), Place.at(0.0, -179.999))
  expect is_about(222, 3, Place.at(89.999, 0.0), Place.at(89.999, 180.0))
  expect Place.at(90.0, 0.0).is_within(0, Place.at(90.0, 77.0))
  expect not Place.at(0.0, 0.0).is_within(200_000, Place.at(0.0, 180.0))
}

type Step = Int where -1000 <= it <= 1000

test "distances match the haversine formula" (north: Step, east: Step, up: Step, across: Step) {
  (a_north, a_east) = (F64(north) * 0.089, F64(east) * 0.179)
  (b_north, b_east) = (a_north + F64(up) * 0.001, a_east + F64(across) * 0.001)
  half_chord = ((b_north - a_north).to_radians() / 2.0).sin().powi(2)
    + a_north.to_radians().cos() * b_north.to_radians().cos()
      * ((b_east - a_east).to_radians() / 2.0).sin().powi(2)
  meters = (2.0 * 6_371_000.0 * half_chord.sqrt().asin()).round().to_int() else panic("it's finite")

  (a, b) = (Place.at(a_north, a_east), Place.at(b_north, b_east))
  expect a.is_within(meters + 3, b)
  if meters >= 7 { expect not a.is_within(meters - 7, b) }
}
