import ./samples { area, at, hours, mei, notice }

fn places_closed_by(closed_area: Str) -> List<Place> {
  touching([notice("a", closed_area, "09:00-12:00")], mei()).flat_map(closure => closure.places)
}

test "a closure says which of a person's places it touches" {
  expect places_closed_by("Keelung") == [:home]
  expect places_closed_by("New Taipei/Xizhi") == [:route]
  expect places_closed_by("Taipei/Xinyi") == [:office]
  expect places_closed_by("Taipei") == [:route, :office]
}

test "a closure next door touches nobody" {
  expect touching([notice("a", each("Keelung/Xinyi", "Yilan"), "09:00-12:00")], mei()).is_empty()
}

test "one of an announcement's areas is enough" {
  wide = Announcement {
    ..notice("a", "Yilan", "09:00-12:00"),
    areas: [area("Yilan"), area("Keelung/Qidu")],
  }

  expect touching([wide], mei())
    == [Closure { announcement: "a", hours: hours("09:00-12:00"), places: [:home] }]
}

test "closures come in the order announced, and then by id" {
  announcements = [
    notice("c", "Taipei", "09:00-12:00"),
    notice("b", "Keelung", "09:00-12:00"),
    Announcement { ..notice("z", "Taipei", "15:00-18:00"), announced: at("06:00") },
  ]
  expect touching(announcements, mei()).map(closure => closure.announcement) == ["z", "b", "c"]
}
