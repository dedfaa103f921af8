// Compares `settle` with a model that goes minute by minute and shares no rule with it. The world
// is small, so that closures, shifts, work and leave often overlap or just meet.
import ../attendance { Statement, settle }
import ./clock { Minute, Period }
import ./closures { Announcement }
import ./policy { Policy, Rate, RemoteWork }
import ./records { Records }
import ./samples { area, district, usual_policy }
import ./staff { Booking, Employee, Money, Site, Work }

table County | text: Str {
  keelung    | "Keelung"
  new_taipei | "New Taipei"
  taipei     | "Taipei"
}

// Two of the districts share a name, and some share a county.
table Spot      | county: County | district: Str {
  qidu          | :keelung       | "Qidu"
  keelung_xinyi | :keelung       | "Xinyi"
  xizhi         | :new_taipei    | "Xizhi"
  nangang       | :taipei        | "Nangang"
  taipei_xinyi  | :taipei        | "Xinyi"
}

type Where = all_of(County) | only(Spot)

fn Spot.text(self) -> Text { "{@county.text}/{@district}" }

fn Where.text(self) -> Text {
  match self {
    :all_of(county) => county.text
    :only(spot) => spot.text()
  }
}

table LeaveKind | percent: Int | is_handed_back: Bool {
  annual        | 100          | true
  sick          | 50           | true
  maternity     | 100          | false
}

type Small = Int where 0 <= it <= 12
type Percent = Int where 0 <= it <= 100
type Cents = Int where 0 <= it <= 100_000

// A period that starts `gap` minutes after the one before it ends.
data Step { gap: Small, extra: Small }

data Notice { announced: Small, area: Where, more_areas: List<Where>, start: Step, extra: Small }
data Leave { step: Step, kind: LeaveKind, left: Small, returned: Small }

data Person {
  wage: Cents,
  home: Spot,
  office: Spot,
  route: List<Spot>,
  shifts: List<Step>,
  worked: List<(Step, Site)>,
  leave: List<Leave>,
}

type Colleagues = List<Person> where it.size <= 3

// There's always one person, so that no run is empty.
pub type World {
  storm_premium: Percent,
  excused_percent: Percent,
  remote_work: RemoteWork,
  notices: List<Notice>,
  first: Person,
  others: Colleagues,
}

fn World.people(self) -> List<Person> { [@first] + @others }

fn Notice.areas(self) -> List<Where> { [@area] + @more_areas }

fn Notice.closes(self, spot: Spot) -> Bool {
  @areas().has(:all_of(spot.county)) or @areas().has(:only(spot))
}

fn periods(steps: [Step]) -> List<Period> {
  var found = List<Period>(), end = Minute(0)
  for step in steps {
    from = end + Minute(step.gap)
    end = from + Minute(step.extra + 1)
    found.push(Period { from, to: end })
  }

  found
}

fn Notice.hours(self) -> Period {
  from = Minute(@start.gap + @start.extra)
  Period { from, to: from + Minute(2 * @extra + 1) }
}

fn Person.employee(self, id: Str) -> Employee {
  var worked = List<Work>(), leave = List<Booking>()
  for i, hours in periods(@worked.map(work => work.0)) {
    worked.push(Work { hours, site: @worked[i].1 })
  }

  for i, hours in periods(@leave.map(booked => booked.step)) {
    Leave { kind, left, returned, .. } = @leave[i]
    leave.push(Booking {
      id: "b{i}",
      kind: kind.name,
      hours,
      charged_minutes: left + returned,
      already_returned_minutes: returned,
    })
  }

  // The lists go in backward, since their order mustn't matter.
  Employee {
    id,
    hourly_wage: Money.units(@wage),
    home: district(@home.text()),
    office: district(@office.text()),
    route: @route.map(spot => district(spot.text())),
    shifts: periods(@shifts).reversed(),
    worked: worked.reversed(),
    leave: leave.reversed(),
  }
}

pub fn World.records(self) -> Records {
  var announcements = List<Announcement>(), employees = List<Employee>()
  for i, notice in reverse @notices {
    announcements.push(Announcement {
      id: "a{i.zero_pad(4)}",
      announced: Minute(notice.announced),
      areas: notice.areas().map(closed => area(closed.text())),
      hours: notice.hours(),
    })
  }

  for i, person in @people() { employees.push(person.employee("e{i}")) }

  Records {
    districts: Spot.all.map(spot => district(spot.text())),
    policy: Policy {
      ..usual_policy(),
      storm_rate: Rate.units((100 + @storm_premium) * 100),
      excused_rate: Rate.units(@excused_percent * 100),
      remote_work: @remote_work,
    },
    announcements,
    employees,
  }
}

// A row for each minute of shift and each minute handed back, and the pay in cents.
data Outcome { minutes: List<Text> = [], returned: List<Text> = [], cents: Int = 0 }

fn step_at(steps: [Step], minute: Minute) -> Int? {
  periods(steps).find_where(period => period.from <= minute < period.to)
}

fn World.first_closure(self, minute: Minute, spots: [Spot]) -> Text? {
  var first: Int? = none
  for i, notice in @notices {
    if not spots.any(spot => notice.closes(spot))
        or not (notice.hours().from <= minute < notice.hours().to) {
      continue
    }

    if first is some(best) and @notices[best].announced <= notice.announced { continue }
    first = i
  }

  "a{(try first).zero_pad(4)}"
}

fn Person.spots(self) -> List<Spot> { @route + [@home, @office] }

fn World.storm_closure(self, person: Person, minute: Minute, site: Site) -> Text? {
  if site is :office or @remote_work is :storm { return @first_closure(minute, person.spots()) }
  if @remote_work is :storm_if_home_closed { @first_closure(minute, [person.home]) } else { none }
}

fn World.expected(self, person: Person) -> Outcome {
  Person { wage, shifts, worked, leave, .. } = person
  var outcome = Outcome {}, percents = 0, left = leave.map(booked => Int(booked.left))
  for shift in periods(shifts) {
    for minute in shift.from..shift.to {
      closure = @first_closure(minute, person.spots())
      work = step_at(worked.map(it => it.0), minute)
      booked = step_at(leave.map(it => it.step), minute)

      var row = ("absent", 0, closure)
      if closure is not none { row = ("excused", Int(@excused_percent), closure) }
      if booked is some(i) {
        kind = leave[i].kind
        if closure is none or not kind.is_handed_back { row = ("leave", kind.percent, closure) }
      }

      if work is some(i) {
        storm = @storm_closure(person, minute, worked[i].1)
        row = if storm is none {
          ("ordinary", 100, closure)
        } else {
          ("storm", 100 + @storm_premium, storm)
        }
      }

      if booked is some(i) and leave[i].kind.is_handed_back and left[i] > 0 and row.2 is some(id) {
        left[i] -= 1
        outcome.returned.push("{Int(minute)} b{i} {id}")
      }

      booking = if booked is some(i) { "b{i}" } else { "-" }
      outcome.minutes.push("{Int(minute)} {row.0} {row.1}% {row.2 else "-"} {booking}")
      percents += row.1
    }
  }

  outcome.cents = (wage * percents + 3000) / 6000
  outcome
}

fn outcome_of(statement: Statement) -> Outcome {
  var outcome = Outcome { cents: statement.total_pay.units }
  for line in statement.pay_lines {
    reasons = "{line.announcement else "-"} {line.booking else "-"}"
    for minute in line.hours.from..line.hours.to {
      outcome.minutes.push("{Int(minute)} {line.kind.name} {line.rate.units / 100}% {reasons}")
    }
  }

  // Refunds come in the order of their bookings, which went in backward.
  for refund in reverse statement.leave_handed_back {
    for part in refund.parts {
      for i in 0..part.minutes {
        outcome.returned.push("{Int(part.hours.from) + i} {refund.booking} {part.announcement}")
      }
    }
  }

  outcome
}

test "settle agrees with the model, minute by minute" (world: World) {
  expect settle(world.records()).map(statement => outcome_of(statement))
    == world.people().map(person => world.expected(person))
}

test "a second announcement of the same closure changes nobody's pay or leave" (world: World) {
  twice = settle(World { ..world, notices: world.notices + world.notices }.records())
  for i, once in settle(world.records()) {
    expect twice[i].pay_lines == once.pay_lines
    expect twice[i].leave_handed_back == once.leave_handed_back
  }
}

test "nobody's statement depends on their colleagues" (world: World) {
  records = world.records()
  for i, statement in settle(records) {
    expect settle(Records { ..records, employees: [records.employees[i]] }) == [statement]
  }
}

fn handed_back(records: Records, employee: Employee, booking: Booking) -> Int {
  refunds = settle(Records { ..records, employees: [employee] })[0].leave_handed_back
  refunds.filter(refund => refund.booking == booking.id).sum(refund => refund.minutes)
}

test "two pay periods hand back the same leave as one" (world: World, payday: Small) {
  records = world.records()
  whole = records.employees[0]
  first = Employee { ..whole, shifts: whole.shifts.filter(shift => Int(shift.from) <= payday) }
  var second = Employee { ..whole, shifts: whole.shifts.filter(shift => Int(shift.from) > payday) }
  for i, booking in whole.leave {
    earlier = handed_back(records, first, booking)
    second.leave[i].already_returned_minutes += earlier
    expect earlier + handed_back(records, second, booking) == handed_back(records, whole, booking)
  }
}

test "each line is within a cent of its exact pay, and never negative" (world: World) {
  for i, statement in settle(world.records()) {
    for line in statement.pay_lines {
      exact = world.people()[i].wage * line.minutes * line.rate.units
      expect line.amount >= 0 and (line.amount.units * 600_000 - exact).abs() < 600_000
    }
  }
}

test "work outside shifts is counted" (world: World) {
  statements = settle(world.records())
  for i, person in world.people() {
    var outside = 0
    for period in periods(person.worked.map(it => it.0)) {
      for minute in period.from..period.to {
        if step_at(person.shifts, minute) is none { outside += 1 }
      }
    }

    expect statements[i].unscheduled_minutes == outside
  }
}
