import ./closures { Announcement, touching }
import ./policy { RemoteWork }
import ./samples { at, booking, mei, notice, usual_policy, work }
import ./staff { Work }

// Mei's ruling for 10:00, when she works the morning at `site`, or not at all.
fn ruling(
  announcements: [Announcement],
  site: Site?,
  remote_work: RemoteWork = :ordinary,
) -> Ruling {
  var employee = mei()
  if site is some(it) { employee.worked.push(work("09:00-12:00", it)) }
  policy = Policy { ..usual_policy(), excused_rate: 0.5, remote_work }
  ruling_at(at("10:00"), employee, touching(announcements, employee), policy)
}

test "with no closure, work is ordinary and staying away is absence" {
  earlier = [notice("a", "Taipei", "00:00-10:00")]
  expect ruling(earlier, each(Site.all), each(RemoteWork.all))
    == Ruling { kind: :ordinary, rate: 1, announcement: none }
  expect ruling(earlier, none) == Ruling { kind: :absent, rate: 0, announcement: none }
}

test "a closure of home, route or office excuses her, or pays extra if she comes in" {
  closed = [notice("a", each("Keelung", "New Taipei", "Taipei/Xinyi"), "10:00-24:00")]
  remote_work = each(RemoteWork.all)
  expect ruling(closed, none, remote_work)
    == Ruling { kind: :excused, rate: 0.5, announcement: "a" }
  expect ruling(closed, :office, remote_work) == Ruling { kind: :storm, rate: 2, announcement: "a" }
}

test "remote work earns what the policy says" {
  home = [notice("a", "Keelung", "00:00-24:00")]
  office = [notice("a", "Taipei", "00:00-24:00")]
  expect ruling(home, :remote, :ordinary) == Ruling { kind: :ordinary, rate: 1, announcement: "a" }
  expect ruling(home, :remote, :storm_if_home_closed).kind == :storm
  expect ruling(office, :remote, :storm_if_home_closed).kind == :ordinary
  expect ruling(office, :remote, :storm).kind == :storm
}

test "the first announcement that explains the pay is cited" {
  both = [notice("home", "Keelung", "09:00-24:00"), notice("office", "Taipei", "08:00-24:00")]
  expect ruling(both, :office).announcement == "office"
  expect ruling(both, :remote, :storm_if_home_closed).announcement == "home"
}

// Mei's ruling for 10:00, when she has leave for the morning.
fn ruling_on_leave(kind: Str, is_closed: Bool, worked: List<Work> = []) -> Ruling {
  employee = Employee { ..mei(), worked, leave: [booking(kind, "09:00-12:00")] }
  closure = notice("a", "Taipei", if is_closed { "00:00-24:00" } else { "12:00-24:00" })
  ruling_at(at("10:00"), employee, touching([closure], employee), usual_policy())
}

test "leave is paid at its own rate, until a closure excuses it" {
  expect ruling_on_leave("sick", false) == Ruling { kind: :leave, rate: 0.5, booking: "sick" }
  expect ruling_on_leave("sick", true)
    == Ruling { kind: :excused, rate: 1, announcement: "a", booking: "sick" }
}

test "leave that isn't handed back runs on through a closure" {
  expect ruling_on_leave("maternity", true)
    == Ruling { kind: :leave, rate: 1, announcement: "a", booking: "maternity" }
}

test "work during leave is paid as work" {
  expect ruling_on_leave("sick", false, [work("09:00-12:00", :office)]).kind == :ordinary
  expect ruling_on_leave("sick", true, [work("09:00-12:00", :office)]).kind == :storm
}
