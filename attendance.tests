import ./src/samples { at, booking, district, hours, mei, notice, records_of, work }

fn lines_of(statement: Statement) -> List<Text> {
  statement.pay_lines.map(line => "{line.minutes} {line.kind.name} {line.amount}")
}

test "one closure treats colleagues by where they live and what they did" {
  stayed = Employee { ..mei(), worked: [work("08:50-18:20", :office)] }
  on_leave = Employee { ..mei(), id: "jun", leave: [booking("sick", "09:00-18:00")] }
  untouched = Employee { ..mei(), id: "lin", home: district("Taipei/Beitou"), route: [] }
  statements =
    settle(records_of([stayed, on_leave, untouched], [notice("a", "Keelung", "14:00-24:00")]))

  expect statements.map(statement => statement.employee) == ["mei", "jun", "lin"]
  expect statements.map(statement => lines_of(statement)) == [
    ["300 ordinary 1500.00", "240 storm 2400.00"],
    ["300 leave 750.00", "240 excused 1200.00"],
    ["540 absent 0.00"],
  ]
  expect statements.map(statement => "{statement.total_pay}") == ["3900.00", "1950.00", "0.00"]
  expect statements.map(statement => statement.closures.size) == [1, 1, 0]
  expect statements.map(statement => statement.unscheduled_minutes) == [30, 0, 0]
  expect statements.map(statement => statement.leave_handed_back.sum(it => it.minutes))
    == [0, 240, 0]
}

test "a night shift runs on past a closure that ends at midnight" {
  night = Period { from: at("22:00"), to: at("24:00") + 360 }
  employee = Employee { ..mei(), shifts: [night], worked: [Work { hours: night, site: :office }] }
  statements = settle(records_of([employee], [notice("a", "Taipei", "18:00-24:00")]))
  expect lines_of(statements[0]) == ["120 storm 1200.00", "360 ordinary 1800.00"]
}

test "a closure counts from its stated hour, even if it was announced later" {
  late = Announcement { ..notice("a", "Taipei", "00:00-24:00"), announced: at("11:00") }
  expect lines_of(settle(records_of([mei()], [late]))[0]) == ["540 excused 2700.00"]
}

test "a statement lists the closures of the person's places, even those that miss their shifts" {
  announcements = [
    notice("evening", "Keelung", "20:00-24:00"),
    notice("elsewhere", "Taipei/Beitou", "09:00-18:00"),
    notice("noon", "New Taipei", "12:00-13:00"),
    notice("dawn", "Taipei", "00:00-06:00"),
  ]
  employee = each(mei(), Employee { ..mei(), shifts: [] })
  expect settle(records_of([employee], announcements))[0].closures == [
    Closure { announcement: "dawn", hours: hours("00:00-06:00"), places: [:route, :office] },
    Closure { announcement: "noon", hours: hours("12:00-13:00"), places: [:route] },
    Closure { announcement: "evening", hours: hours("20:00-24:00"), places: [:home] },
  ]
}

test "a shift as long as the calendar is cut at once" {
  first = Minute.read("0000-01-01 00:00") else panic("that's a time")
  last = Minute.read("9999-12-31 23:59") else panic("that's a time")
  employee = Employee { ..mei(), shifts: [Period { from: first, to: last }] }
  statements = settle(records_of([employee], [notice("a", "Taipei", "09:00-10:00")]))
  expect statements[0].pay_lines.map(line => line.kind) == [:absent, :excused, :absent]
  expect statements[0].total_pay == 300
}

test "records with a mistake get no statements" {
  twice = Employee { ..mei(), shifts: [hours("09:00-18:00"), hours("09:00-18:00")] }
  expect settle(records_of([twice], [])) fails Problem.employee("mei", :shifts_overlap(_))

  rich = Employee { ..mei(), hourly_wage: 90_000_000_000_000_000 }
  expect settle(records_of([rich], [notice("a", "Taipei", "00:00-24:00")])) fails Problem.employee(
    "mei",
    :pay_too_large,
  )
}

test "leave handed back cites the same announcement as that time's pay line" {
  employee = Employee {
    ..mei(),
    worked: [work("09:00-18:00", :remote)],
    leave: [booking("sick", "09:00-18:00")],
  }

  announcements = [
    notice("office", "Taipei", "00:00-24:00"),
    notice("home", "Keelung", "08:00-24:00"),
  ]
  var records = records_of([employee], announcements)
  records.policy.remote_work = :storm_if_home_closed

  statement = settle(records)[0]
  expect statement.pay_lines.map(line => line.announcement) == [some("home")]
  expect statement.leave_handed_back[0].parts.map(part => part.announcement) == ["home"]
}
