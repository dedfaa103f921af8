import ./samples { area, booking, district, hours, mei, notice, records_of, work }
import ./staff { Booking, Work }

fn verdict(employees: [Employee], announcements: [Announcement] = []) -> Text {
  records_of(employees, announcements).check() catch problem { return "{problem}" }
  "accepted"
}

// Tries the employee first, second and last in a firm of three.
fn among_colleagues(employee: Employee) -> List<Employee> {
  var staff = ["jun", "lin"].map(id => Employee { ..mei(), id })
  staff.insert(each(0..3), employee)
  staff
}

test "periods may meet, and closures may overlap" {
  employee = Employee {
    ..mei(),
    shifts: [hours("12:00-18:00"), hours("09:00-12:00")],
    worked: [work("09:00-10:00", :office), work("10:00-11:00", :remote)],
    leave: [booking("sick", "11:00-12:00"), booking("annual", "12:00-18:00")],
  }

  announcements = [notice("a", "Taipei", "00:00-24:00"), notice("b", "Taipei/Xinyi", "00:00-24:00")]
  expect verdict([employee], announcements) == "accepted"
  expect verdict([]) == "accepted"
}

test "a misspelled place is refused wherever it is" {
  typo = district("Taipei/Xinyl")
  employee = each(
    Employee { ..mei(), home: typo },
    Employee { ..mei(), office: typo },
    Employee { ..mei(), route: [typo] },
  )
  expect verdict([employee]) == "employee mei: taipei/xinyl isn't in the list of districts"
  expect verdict([], [notice("a", "Taipei/Xinyl", "00:00-24:00")])
    == "announcement a: taipei/xinyl isn't in the list of districts"
  expect verdict([], [notice("a", "Taipie", "00:00-24:00")])
    == "announcement a: taipie isn't in the list of districts"
}

test "a misspelled place is refused at any position in a list" {
  position = each(0..3)
  refusal = "taipei/xinyl isn't in the list of districts"

  var route = mei().route
  route.insert(position, district("Taipei/Xinyl"))
  expect verdict(among_colleagues(Employee { ..mei(), route })) == "employee mei: {refusal}"

  var announcements = ["a", "b", "c"].map(id => notice(id, "Keelung", "00:00-24:00"))
  edit wrong = announcements[each(0..3)]
  wrong.areas.push(area("Taipei/Beitou"))
  wrong.areas.insert(position, area("Taipei/Xinyl"))
  id = copy wrong.id
  expect verdict([], announcements) == "announcement {id}: {refusal}"
}

test "a listed district's name is refused under another county" {
  expect verdict([Employee { ..mei(), home: district("Keelung/Xinyi") }])
    == "employee mei: keelung/xinyi isn't in the list of districts"
  expect verdict([], [notice("a", "Keelung/Xinyi", "00:00-24:00")])
    == "announcement a: keelung/xinyi isn't in the list of districts"
}

test "an id that's used twice is refused" {
  expect verdict([mei(), mei()]) == "employee mei: the id is used twice"
  expect verdict([], [notice("a", "Taipei", "00:00-12:00"), notice("a", "Keelung", "12:00-24:00")])
    == "announcement a: the id is used twice"
  twice = [booking("sick", "09:00-10:00"), booking("sick", "11:00-12:00")]
  expect verdict([Employee { ..mei(), leave: twice }])
    == "employee mei: the booking id sick is used twice"
}

test "overlapping shifts, work or leave are refused" {
  shifts = [hours("11:00-12:00"), hours("19:00-20:00"), hours("09:00-18:00")]
  expect verdict([Employee { ..mei(), shifts }])
    == "employee mei: two shifts overlap at 2027-08-10 11:00"
  worked = [work("09:00-12:00", :office), work("09:00-12:00", :remote)]
  expect verdict([Employee { ..mei(), worked }])
    == "employee mei: two periods of work overlap at 2027-08-10 09:00"
  leave = [booking("sick", "09:00-12:01"), booking("annual", "12:00-18:00")]
  expect verdict([Employee { ..mei(), leave }])
    == "employee mei: two bookings of leave overlap at 2027-08-10 12:00"
}

test "an overlap is found between any two periods of any employee" {
  var periods = ["15:00-17:00", "09:00-11:00", "12:00-14:00"].map(text => hours(text))
  clash = each("10:59-11:30", "13:59-14:30", "16:59-17:30")
  periods.insert(each(0..4), hours(clash))

  worked = periods.map(period => Work { hours: period, site: :office })
  leave = periods.map(period => Booking {
    ..booking("sick", "09:00-10:00"),
    id: "{period.from}",
    hours: period,
  })

  (employee, what) = each(
    (Employee { ..mei(), shifts: periods }, "two shifts"),
    (Employee { ..mei(), worked }, "two periods of work"),
    (Employee { ..mei(), leave }, "two bookings of leave"),
  )
  expect verdict(among_colleagues(employee))
    == "employee mei: {what} overlap at 2027-08-10 {clash[..5]}"
}

test "colleagues may have the same hours and the same booking ids" {
  employee = Employee {
    ..mei(),
    worked: [work("09:00-12:00", :office)],
    leave: [booking("sick", "12:00-18:00")],
  }

  expect verdict([employee, Employee { ..employee, id: "Mei" }]) == "accepted"
}

test "a kind of leave that the policy lacks is refused" {
  expect verdict([Employee { ..mei(), leave: [booking("study", "09:00-12:00")] }])
    == "employee mei: the policy has no kind of leave called study"
}
