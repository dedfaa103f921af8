// Compares `settle` with a model that goes minute by minute and shares no rule with it. The world
// is small, so that closures, shifts, work and leave often overlap or just meet.
import ./attendance { Statement, settle }
import ./clock { Minute, Period }
import ./closures { Announcement }
import ./policy { Policy, RemoteWork }
import ./records { Records }
import ./samples { area, mei, records_of, usual_policy }
import ./staff { Booking, Employee, Money, Site, Work }

// The places of Mei's that each area holds, worked out by hand.
table Where   | text: Str          | has_home: Bool | has_any: Bool {
  home_city   | "Keelung"          | true           | true
  home        | "Keelung/Qidu"     | true           | true
  route       | "New Taipei/Xizhi" | false          | true
  office_city | "Taipei"           | false          | true
  office      | "Taipei/Xinyi"     | false          | true
  elsewhere   | "Taipei/Beitou"    | false          | false
}

table LeaveKind | percent: Int | is_handed_back: Bool {
  annual        | 100          | true
  sick          | 50           | true
  maternity     | 100          | false
}

type Small = Int where 0 <= it <= 12
type Cents = Int where 0 <= it <= 100_000

// A period that starts `gap` minutes after the one before it ends.
data Step { gap: Small, extra: Small }

data Notice { announced: Small, place: Where, start: Step, extra: Small }
data Leave { step: Step, kind: LeaveKind, left: Small, returned: Small }

data World {
  wage: Cents,
  remote_work: RemoteWork,
  notices: List<Notice>,
  shifts: List<Step>,
  worked: List<(Step, Site)>,
  leave: List<Leave>,
}

const storm_percent = 167
const excused_percent = 80

fn periods(steps: [Step]) -> List<Period> {
  var found = List<Period>(), end = Minute(0)
  for step in steps {
    from = end + Minute(step.gap)
    end = from + Minute(step.extra + 1)
    found.push(Period { from, to: end })
  }

  found
}

fn Notice.hours(self) -> Period {
  from = Minute(@start.gap + @start.extra)
  Period { from, to: from + Minute(2 * @extra + 1) }
}

fn World.records(self) -> Records {
  var announcements = List<Announcement>(), worked = List<Work>(), leave = List<Booking>()
  for i, notice in @notices {
    announcements.push(Announcement {
      id: "a{i.zero_pad(4)}",
      announced: Minute(notice.announced),
      areas: [area(notice.place.text)],
      hours: notice.hours(),
    })
  }

  for i, hours in periods(@worked.map(work => work.0)) {
    worked.push(Work { hours, site: @worked[i].1 })
  }

  for i, hours in periods(@leave.map(booked => booked.step)) {
    Leave { kind, left, returned, .. } = @leave[i]
    leave.push(Booking {
      id: "b{i}",
      kind: kind.name,
      hours,
      charged_minutes: left + returned,
      already_returned_minutes: returned,
    })
  }

  // Shifts and announcements go in backward, since their order mustn't matter.
  shifts = periods(@shifts).reversed()
  employee = Employee { ..mei(), hourly_wage: Money.units(@wage), shifts, worked, leave }
  Records {
    ..records_of([employee], announcements.reversed()),
    policy: Policy {
      ..usual_policy(),
      storm_rate: 1.67,
      excused_rate: 0.8,
      remote_work: @remote_work,
    },
  }
}

// A row for each minute of shift and each minute handed back, and the pay in cents.
data Outcome { minutes: List<Text> = [], returned: List<Text> = [], cents: Int = 0 }

fn step_at(steps: [Step], minute: Minute) -> Int? {
  periods(steps).find_where(period => period.from <= minute < period.to)
}

fn World.first_closure(self, minute: Minute, counts: fn(Where) -> Bool) -> Text? {
  var first: Int? = none
  for i, notice in @notices {
    if not counts(notice.place) or not (notice.hours().from <= minute < notice.hours().to) {
      continue
    }

    if first is some(best) and @notices[best].announced <= notice.announced { continue }
    first = i
  }

  "a{(try first).zero_pad(4)}"
}

fn World.storm_closure(self, minute: Minute, site: Site) -> Text? {
  if site is :office or @remote_work is :storm { return @first_closure(minute, it => it.has_any) }
  if @remote_work is :storm_if_home_closed {
    @first_closure(minute, it => it.has_home)
  } else {
    none
  }
}

fn World.expected(self) -> Outcome {
  var outcome = Outcome {}, percents = 0, left = @leave.map(booked => Int(booked.left))
  for shift in periods(@shifts) {
    for minute in shift.from..shift.to {
      closure = @first_closure(minute, it => it.has_any)
      work = step_at(@worked.map(it => it.0), minute)
      booked = step_at(@leave.map(it => it.step), minute)

      var row = ("absent", 0, closure)
      if closure is not none { row = ("excused", excused_percent, closure) }
      if booked is some(i) {
        kind = @leave[i].kind
        if closure is none or not kind.is_handed_back { row = ("leave", kind.percent, closure) }
      }

      if work is some(i) {
        storm = @storm_closure(minute, @worked[i].1)
        row = if storm is none {
          ("ordinary", 100, closure)
        } else {
          ("storm", storm_percent, storm)
        }
      }

      if booked is some(i) and @leave[i].kind.is_handed_back and left[i] > 0 and row.2 is some(id) {
        left[i] -= 1
        outcome.returned.push("{Int(minute)} b{i} {id}")
      }

      booking = if booked is some(i) { "b{i}" } else { "-" }
      outcome.minutes.push("{Int(minute)} {row.0} {row.1}% {row.2 else "-"} {booking}")
      percents += row.1
    }
  }

  outcome.cents = (@wage * percents + 3000) / 6000
  outcome
}

fn outcome_of(statement: Statement) -> Outcome {
  var outcome = Outcome { cents: statement.total_pay.units }
  for line in statement.pay_lines {
    reasons = "{line.announcement else "-"} {line.booking else "-"}"
    for minute in line.hours.from..line.hours.to {
      outcome.minutes.push("{Int(minute)} {line.kind.name} {line.rate.units / 100}% {reasons}")
    }
  }

  for refund in statement.leave_handed_back {
    for part in refund.parts {
      for i in 0..part.minutes {
        outcome.returned.push("{Int(part.hours.from) + i} {refund.booking} {part.announcement}")
      }
    }
  }

  outcome
}

test "settle agrees with the model, minute by minute" (world: World) {
  expect outcome_of(settle(world.records())[0]) == world.expected()
}

test "a second announcement of the same closure changes nobody's pay or leave" (world: World) {
  once = settle(world.records())[0]
  twice = settle(World { ..world, notices: world.notices + world.notices }.records())[0]
  expect twice.pay_lines == once.pay_lines and twice.leave_handed_back == once.leave_handed_back
}

test "each line is within a cent of its exact pay, and never negative" (world: World) {
  for line in settle(world.records())[0].pay_lines {
    exact = world.wage * line.minutes * line.rate.units
    expect line.amount >= 0 and (line.amount.units * 600_000 - exact).abs() < 600_000
  }
}

test "work outside shifts is counted" (world: World) {
  var outside = 0
  for period in periods(world.worked.map(it => it.0)) {
    for minute in period.from..period.to {
      if step_at(world.shifts, minute) is none { outside += 1 }
    }
  }

  expect settle(world.records())[0].unscheduled_minutes == outside
}
