fn at(latitude: Latitude, longitude: Longitude) -> Place { Place { latitude, longitude } }

test "known distances" {
  expect at(0.0, 36.0).metres_to(at(0.0, 37.0)) == 111_195
  expect at(-1.0, 36.0).metres_to(at(0.0, 36.0)) == 111_195
  expect at(0.0, 179.5).metres_to(at(0.0, -179.5)) == 111_195
  expect at(-1.5, 36.0).metres_to(at(1.5, -144.0)) == 20_015_087

  nairobi_to_mombasa = at(-1.2864, 36.8172).metres_to(at(-4.0435, 39.6682))
  expect nairobi_to_mombasa / 1000 == 440
}

test "a distance is the same both ways, and zero to the same place" (a: Place, b: Place) {
  expect a.metres_to(b) == b.metres_to(a)
  expect a.metres_to(a) == 0
}

test "a place is read from its latitude and longitude" {
  expect Place.read("-1.5, 36.75") == at(-1.5, 36.75)
  expect Place.read(each("", "1", "1,", "91,0", "0,181", "nan,0", "1,2,3")) is none
}
