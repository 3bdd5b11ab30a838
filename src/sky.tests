// The expected values are those of the worked examples in Meeus's book.
import ./model { is_within, utc }

test "sidereal time matches example 12.b" {
  expect is_within(0.00001, sidereal_time(utc("1987-04-10T19:21:00Z")), 128.7378734)
}

test "the altitude of Venus from Washington matches example 13.b" {
  venus = Direction { right_ascension: 347.3193375, declination: -6.7198917 }
  at = utc("1987-04-10T19:21:00Z")
  expect is_within(0.002, venus.hour_angle(-77.0655556, at), 64.352133)
  expect is_within(0.002, venus.altitude(38.9213889, -77.0655556, at), 15.1249)
}

test "the precession of Theta Persei matches example 21.b" {
  star = Direction { right_ascension: 41.054063, declination: 49.227750 }
  moved = star.precessed_to(utc("2028-11-13T04:33:36Z"))
  expect is_within(0.00001, moved.right_ascension, 41.547214)
  expect is_within(0.00001, moved.declination, 49.348483)
}

test "the Sun's place matches example 25.a" {
  place = sun(utc("1992-10-13T00:00:00Z"))
  expect is_within(0.0001, place.right_ascension, 198.38083)
  expect is_within(0.0001, place.declination, -7.78507)
}

test "the pole of 2000 has drifted 0.557 degrees by 2100" {
  pole = Direction { right_ascension: 0.0, declination: 90.0 }
  expect is_within(0.001, pole.precessed_to(utc("2100-01-01T12:00:00Z")).declination, 89.443)
}

test "the distance from Arcturus to Spica matches example 17.a" {
  arcturus = Direction { right_ascension: 213.9154, declination: 19.1825 }
  spica = Direction { right_ascension: 201.2983, declination: -11.1614 }
  expect is_within(0.0001, arcturus.distance_to(spica), 32.7930)

  opposite = Direction { right_ascension: 21.2983, declination: 11.1614 }
  expect is_within(1e-9, spica.distance_to(spica), 0.0)
  expect is_within(1e-9, spica.distance_to(opposite), 180.0)
}
