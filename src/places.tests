import ./samples { area, district }

test "a county covers all of its districts, and no others" {
  expect area("Taipei").covers(district("Taipei/Xinyi"))
  expect not area("Taipei").covers(district("New Taipei/Banqiao"))
}

test "a district covers only itself, even if another county has one of the same name" {
  expect area("Taipei/Da'an").covers(district("Taipei/Da'an"))
  expect not area("Taipei/Da'an").covers(district("Taipei/Xinyi"))
  expect not area("Taipei/Da'an").covers(district("Taichung/Da'an"))
}

test "case, outer spaces and the two ways to write Tai make no difference" {
  expect area("TAIPEI / xinyi").covers(district("Taipei/Xinyi"))
  expect area("臺北市").covers(district("台北市/信義區"))
}

test "a place with a part missing or to spare is refused" {
  expect District.read("Taipei") is none
  text = each("", " ", "/", "Taipei/", "/Xinyi", "Taiwan/Taipei/Xinyi")
  expect District.read(text) is none and Area.read(text) is none
}
