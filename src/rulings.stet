// Decides how one minute of a shift is treated.
import ./clock { Minute }
import ./closures { Closure }
import ./policy { Policy, Rate, RemoteWork }
import ./staff { Employee, Id, Site }

pub type Kind = ordinary | storm | excused | leave | absent

// `announcement` is there whenever a closure is in force, and `booking` whenever leave was booked,
// even if they made no difference to the pay.
pub data Ruling { kind: Kind, rate: Rate, announcement: Id? = none, booking: Id? = none }

// A ruling cites a closure that's in force at that minute, if there is one, and only then can it
// excuse someone or pay extra. It's never absence then.
pub spec fn Ruling.suits(self, minute: Minute, closures: [Closure]) -> Bool {
  if @announcement is some(id) {
    @kind is not :absent
      and any closure in closures { closure.announcement == id and closure.hours.has(minute) }
  } else {
    @kind is not (:storm | :excused) and every closure in closures { not closure.hours.has(minute) }
  }
}

// Time that was worked earns at least the wage, and other time at most the wage.
pub spec fn Ruling.respects_work(self, minute: Minute, employee: Employee) -> Bool {
  if any work in employee.worked { work.hours.has(minute) } {
    @kind is (:ordinary | :storm) and @rate >= 1
  } else {
    @kind is not (:ordinary | :storm) and 0 <= @rate <= 1
  }
}

// A ruling cites the leave that's booked for that minute, if any, and is never absence then.
pub spec fn Ruling.respects_leave(self, minute: Minute, employee: Employee) -> Bool {
  if @booking is some(id) {
    @kind is not :absent
      and any booking in employee.leave { booking.id == id and booking.hours.has(minute) }
  } else {
    @kind is not :leave and every booking in employee.leave { not booking.hours.has(minute) }
  }
}

// README.md's table of how a shift is paid. It's written apart from `ruling_at`, and shares none of
// its helpers. Good records have at most one period of work and one booking at a minute.
pub spec fn is_due(
  kind: Kind,
  rate: Rate,
  minute: Minute,
  weather: Weather,
  employee: Employee,
  policy: Policy,
) -> Bool {
  is_excused = kind is :excused and rate == policy.excused_rate
  if employee.worked.first_where(work => work.hours.has(minute)) is some(work) {
    if weather.pays_extra(work.site, policy.remote_work) {
      kind is :storm and rate == policy.storm_rate
    } else {
      kind is :ordinary and rate == 1
    }
  } else if employee.leave.first_where(booking => booking.hours.has(minute)) is some(booking) {
    terms = policy.leave.get(booking.kind) else return false
    if weather.is_closed and terms.handed_back {
      is_excused
    } else {
      kind is :leave and rate == terms.rate
    }
  } else if weather.is_closed {
    is_excused
  } else {
    kind is :absent and rate == 0
  }
}

// Whether any of a person's places is closed at some minute, and whether their home is.
pub spec data Weather { is_closed: Bool, is_home_closed: Bool }

spec fn Weather.pays_extra(self, site: Site, remote_work: RemoteWork) -> Bool {
  match (site, remote_work) {
    (:office, _) | (:remote, :storm) => @is_closed
    (:remote, :storm_if_home_closed) => @is_home_closed
    (:remote, :ordinary) => false
  }
}

pub spec fn weather_under(closures: [Closure], minute: Minute) -> Weather {
  Weather {
    is_closed: any closure in closures { closure.hours.has(minute) },
    is_home_closed: any closure in closures {
      closure.hours.has(minute) and closure.places.has(:home)
    },
  }
}

// Remote work that earns extra only because the home is closed has to cite a closure of the home.
pub spec fn needs_home(kind: Kind, minute: Minute, employee: Employee, policy: Policy) -> Bool {
  work = employee.worked.first_where(work => work.hours.has(minute)) else return false
  kind is :storm and work.site is :remote and policy.remote_work is :storm_if_home_closed
}

// The closure with this id is the first in the list that's in force, or the first such of the home.
pub spec fn is_first_closure(id: Id, minute: Minute, of_home: Bool, closures: [Closure]) -> Bool {
  any j in 0..closures.size {
    closures[j].announcement == id
      and explains(closures[j], minute, of_home)
      and every i in 0..j { not explains(closures[i], minute, of_home) }
  }
}

pub spec fn explains(closure: Closure, minute: Minute, of_home: Bool) -> Bool {
  closure.hours.has(minute) and (closure.places.has(:home) or not of_home)
}

pub fn ruling_at(
  minute: Minute,
  employee: Employee,
  closures: [Closure],
  policy: Policy,
) -> Ruling {
  require every booking in employee.leave { policy.leave.has(booking.kind) }
  claim result.suits(minute, closures)
  claim result.respects_work(minute, employee)
  claim result.respects_leave(minute, employee)
  claim is_due(result.kind, result.rate, minute, weather_under(closures, minute), employee, policy)
  claim if result.announcement is some(id) {
    is_first_closure(id, minute, needs_home(result.kind, minute, employee, policy), closures)
  }

  announcement = closures.first_where(closure => closure.hours.has(minute))?.announcement
  booked = employee.leave.first_where(booking => booking.hours.has(minute))
  booking = booked?.id

  if employee.worked.first_where(work => work.hours.has(minute)) is some(work) {
    earning = closures.first_where(closure => {
      closure.hours.has(minute) and earns_storm_rate(work.site, closure, policy)
    })

    cause = earning else return Ruling { kind: :ordinary, rate: 1, announcement, booking }
    return Ruling {
      kind: :storm,
      rate: policy.storm_rate,
      announcement: cause.announcement,
      booking,
    }
  }

  if booked is some(leave) {
    terms = policy.terms_of(leave.kind)
    if announcement is none or not terms.handed_back {
      return Ruling { kind: :leave, rate: terms.rate, announcement, booking }
    }
  }

  if announcement is none { return Ruling { kind: :absent, rate: 0 } }
  Ruling { kind: :excused, rate: policy.excused_rate, announcement, booking }
}

fn earns_storm_rate(site: Site, closure: Closure, policy: Policy) -> Bool {
  if site is :office { return true }
  match policy.remote_work {
    :ordinary => false
    :storm_if_home_closed => closure.places.has(:home)
    :storm => true
  }
}

// Two minutes are alike if they're in the same closures, work and leave.
pub spec fn is_alike(a: Minute, b: Minute, employee: Employee, closures: [Closure]) -> Bool {
  every closure in closures { closure.hours.has(a) == closure.hours.has(b) }
    and every work in employee.worked { work.hours.has(a) == work.hours.has(b) }
    and every booking in employee.leave { booking.hours.has(a) == booking.hours.has(b) }
}
