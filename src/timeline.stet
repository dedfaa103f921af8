// Cuts shifts into stretches of time that are each treated in one way.
import ./clock { Minute, Period, are_apart }
import ./closures { Closure }
import ./policy { Policy }
import ./rulings {
  Ruling, is_alike, is_due, is_first_closure, needs_home, ruling_at, weather_under,
}
import ./staff { Employee }

pub data Stretch { hours: Period, ruling: Ruling }

// The employee's shifts may come in any order, but mustn't overlap.
pub fn cut_shifts(employee: Employee, closures: [Closure], policy: Policy) -> List<Stretch> {
  require every booking in employee.leave { policy.leave.has(booking.kind) }
  proved require are_apart(employee.shifts)
  claim never panics

  // No minute is in two stretches, and together they're exactly the shifts.
  claim are_in_order(result)
  claim every minute: Minute {
    result.any(stretch => stretch.hours.has(minute))
      == employee.shifts.any(shift => shift.has(minute))
  }

  claim result.sum(stretch => stretch.hours.minutes())
    == employee.shifts.sum(shift => shift.minutes())

  claim every stretch in result { stretch.hours.is_within_any(employee.shifts) }

  // Each minute of a stretch has the ruling that it would have by itself.
  claim every stretch in result { stretch.is_uniform(employee, closures, policy) }
  claim every stretch in result { stretch.is_sound(employee, closures, policy) }

  shifts = employee.shifts.sorted_by(shift => shift.from)
  var stretches = List<Stretch>()
  for at, shift in shifts {
    invariant every minute: Minute {
      stretches.any(stretch => stretch.hours.has(minute))
        == shifts[..at].any(done => done.has(minute))
    }

    if stretches.last() is some(last) and last.hours.to > shift.from {
      panic("overlapping shifts were refused")
    }

    stretches.append(cut_shift(shift, employee, closures, policy))
  }

  stretches
}

pub spec fn are_in_order(stretches: [Stretch]) -> Bool {
  every j in 0..stretches.size {
    every i in 0..j { stretches[i].hours.to <= stretches[j].hours.from }
  }
}

pub spec fn Stretch.is_uniform(
  self,
  employee: Employee,
  closures: [Closure],
  policy: Policy,
) -> Bool {
  opaque
  every minute: Minute {
    if @hours.has(minute) { ruling_at(minute, employee, closures, policy) == @ruling }
  }
}

// The ruling fits the closures, work, leave and policy at each of the stretch's minutes.
pub spec fn Stretch.is_sound(
  self,
  employee: Employee,
  closures: [Closure],
  policy: Policy,
) -> Bool {
  opaque
  every minute in @hours.from..@hours.to {
    @ruling.suits(minute, closures)
      and @ruling.respects_work(minute, employee)
      and @ruling.respects_leave(minute, employee)
      and is_due(
        @ruling.kind,
        @ruling.rate,
        minute,
        weather_under(closures, minute),
        employee,
        policy,
      )
      and if @ruling.announcement is some(id) {
        is_first_closure(id, minute, needs_home(@ruling.kind, minute, employee, policy), closures)
      }
  }
}

// Jumps from one change to the next, and ends a stretch only where the ruling differs.
fn cut_shift(
  shift: Period,
  employee: Employee,
  closures: [Closure],
  policy: Policy,
) -> List<Stretch> {
  require every booking in employee.leave { policy.leave.has(booking.kind) }
  claim result.size > 0
    and result[0].hours.from == shift.from
    and result[result.size - 1].hours.to == shift.to
  claim are_in_order(result)
  claim every minute: Minute {
    result.any(stretch => stretch.hours.has(minute)) == shift.has(minute)
  }

  claim result.sum(stretch => stretch.hours.minutes()) == shift.minutes()
  claim every stretch in result { stretch.is_uniform(employee, closures, policy) }
  claim every stretch in result { stretch.is_sound(employee, closures, policy) }

  var stretches = List<Stretch>(), from = shift.from
  while from < shift.to {
    ruling = ruling_at(from, employee, closures, policy)
    var to = next_change(from, shift.to, employee, closures)
    while to < shift.to and ruling_at(to, employee, closures, policy) == ruling {
      invariant every minute in from..to { ruling_at(minute, employee, closures, policy) == ruling }

      to = next_change(to, shift.to, employee, closures)
    }

    stretches.push(Stretch { hours: Period { from, to }, ruling })
    from = to
  }

  stretches
}

// Returns the first minute after `from` at which anything that a ruling reads starts or ends, or
// `limit` if that's sooner.
fn next_change(from: Minute, limit: Minute, employee: Employee, closures: [Closure]) -> Minute {
  require from < limit
  claim from < result <= limit
  claim every minute in from..result { is_alike(from, minute, employee, closures) }

  var next = limit
  for closure in closures { next = closure.hours.next_edge(from, next) }
  for work in employee.worked { next = work.hours.next_edge(from, next) }
  for booking in employee.leave { next = booking.hours.next_edge(from, next) }
  next
}
