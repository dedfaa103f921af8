import ./closures { Announcement, touching }
import ./samples { booking, hours, mei, notice, usual_policy, work }

// Describes each stretch, as in "09:00-12:00 excused a".
fn cut(employee: Employee, announcements: [Announcement]) -> List<Text> {
  cut_shifts(employee, touching(announcements, employee), usual_policy()).map(stretch => {
    Stretch { hours: Period { from, to }, ruling } = stretch
    described = "{from.text()[11..]}-{to.text()[11..]} {ruling.kind.name}"
    if ruling.announcement is some(id) { "{described} {id}" } else { described }
  })
}

test "a closure in the middle of a shift cuts it" {
  employee = Employee { ..mei(), worked: [work("09:10-15:30", :office)] }
  expect cut(employee, [notice("a", "Taipei", "14:00-17:00")]) == [
    "09:00-09:10 absent",
    "09:10-14:00 ordinary",
    "14:00-15:30 storm a",
    "15:30-17:00 excused a",
    "17:00-18:00 absent",
  ]
}

test "overlapping closures count once, under the one announced first" {
  announcements = [
    notice("b", "Taipei", "10:00-24:00"),
    notice("a", "Keelung", "00:00-12:00"),
    notice("c", "New Taipei", "13:00-14:00"),
  ]
  expect cut(mei(), announcements) == ["09:00-12:00 excused a", "12:00-18:00 excused b"]
}

test "a closure that only meets the ends of a shift changes nothing" {
  announcements = [notice("a", "Taipei", "00:00-09:00"), notice("b", "Taipei", "18:00-24:00")]
  expect cut(mei(), announcements) == ["09:00-18:00 absent"]
}

test "shifts are put in order, and time outside them is left out" {
  employee = Employee {
    ..mei(),
    shifts: [hours("13:00-18:00"), hours("09:00-12:00")],
    worked: [work("08:30-19:00", :office)],
  }

  expect cut(employee, []) == ["09:00-12:00 ordinary", "13:00-18:00 ordinary"]
  expect cut(Employee { ..employee, shifts: [] }, []).is_empty()
}

test "two shifts that meet stay apart" {
  employee = Employee { ..mei(), shifts: [hours("09:00-12:00"), hours("12:00-18:00")] }
  expect cut(employee, [notice("a", "Taipei", "00:00-24:00")])
    == ["09:00-12:00 excused a", "12:00-18:00 excused a"]
}

test "leave cuts a shift too" {
  employee = Employee { ..mei(), leave: [booking("annual", "13:00-17:00")] }
  expect cut(employee, [notice("a", "Taipei", "15:00-24:00")])
    == ["09:00-13:00 absent", "13:00-15:00 leave", "15:00-17:00 excused a", "17:00-18:00 excused a"]
}
