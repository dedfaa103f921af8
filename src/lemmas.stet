// Gets from what the other modules claim, which is about closures and stretches, to the promises,
// which are about the firm's own records.
part of statements

proof fn lines_follow_the_announcements(
  statement: Statement,
  stretches: [Stretch],
  employee: Employee,
  announcements: [Announcement],
  policy: Policy,
) {
  require has_exactly_the_closures(statement.closures, announcements, employee)
  require announcements.all_distinct(announcement => announcement.id)
  require is_in_announced_order(statement.closures, announcements)
  require every stretch in stretches { stretch.is_sound(employee, statement.closures, policy) }
  require statement.pay_lines.size == stretches.size
  require every i, line in statement.pay_lines { is_line_for(line, stretches[i]) }
  require statement.has_a_line_for_each_part()
  claim statement.is_never_absent_when_closed(employee, announcements)
  claim statement.cites_real_closures(employee, announcements)
  claim statement.never_pays_less_for_work(employee)
  claim statement.cites_booked_leave(employee)
  claim statement.pays_by_the_policy(employee, announcements, policy)
  claim statement.cites_the_first_announced(employee, announcements, policy)

  prove every minute: Minute {
    weather_under(statement.closures, minute) == weather_at(minute, employee, announcements)
  }

  prove every minute: Minute {
    every id: Id {
      every of_home: Bool {
        if is_first_closure(id, minute, of_home, statement.closures) {
          is_first_announced(id, minute, of_home, employee, announcements)
        }
      }
    }
  } by {
    first_closure_was_announced_first(
      id, minute, of_home, statement.closures, employee, announcements,
    )
  }
}

proof fn first_closure_was_announced_first(
  id: Id,
  minute: Minute,
  of_home: Bool,
  closures: [Closure],
  employee: Employee,
  announcements: [Announcement],
) {
  require has_exactly_the_closures(closures, announcements, employee)
  require announcements.all_distinct(announcement => announcement.id)
  require is_in_announced_order(closures, announcements)
  require is_first_closure(id, minute, of_home, closures)
  claim is_first_announced(id, minute, of_home, employee, announcements)

  j = closures.find_where(closure => explains(closure, minute, of_home)) else return
  cited = announcements.first_where(
    it => touches(it, employee) and closures[j].describes(it, employee)
  ) else return
  prove every other in announcements {
    if applies(other, minute, of_home, employee) { not other.is_before(cited) }
  } by {
    if closures.find_where(closure => closure.describes(other, employee)) is some(k) {
      prove j <= k
    }
  }
}

proof fn parts_are_lines(statement: Statement, stretches: [Stretch], employee: Employee) {
  require statement.pay_lines.size == stretches.size
  require every i, line in statement.pay_lines { is_line_for(line, stretches[i]) }
  require every returned in statement.leave_handed_back {
    any booking in employee.leave {
      booking.id == returned.booking and every part in returned.parts {
        any stretch in stretches { is_part_for(part, stretch, booking) }
      }
    }
  }

  claim statement.has_a_line_for_each_part()
}

// Adding up a booking's closed stretches gives the same as counting its minutes one by one.
proof fn closed_stretches_add_up(
  booking: Booking,
  stretches: [Stretch],
  closures: [Closure],
  employee: Employee,
  announcements: [Announcement],
  policy: Policy,
) {
  require employee.leave.has(booking)
  require has_usable_leave(employee, policy) and has_no_overlaps(employee)
  require has_exactly_the_closures(closures, announcements, employee)
  require every stretch in stretches { stretch.is_sound(employee, closures, policy) }
  require are_in_order(stretches)
  require every minute: Minute {
    stretches.any(stretch => stretch.hours.has(minute))
      == employee.shifts.any(shift => shift.has(minute))
  }

  claim stretches.sum(stretch => closed_minutes(stretch, booking))
    == wasted_before(booking.hours.to, booking, employee, announcements)

  prove every other in employee.leave {
    other == booking or (other.id != booking.id and not other.hours.overlaps(booking.hours))
  }

  prove every stretch in stretches {
    every minute in stretch.hours.from..stretch.hours.to {
      is_wasted(minute, booking, employee, announcements) == (closed_minutes(stretch, booking) > 0)
    }
  }

  end = max(booking.hours.to, stretches.last()?.hours.to else booking.hours.to)
  stretches_count_minutes(stretches, end, booking, employee, announcements)
  run_adds_its_length(booking.hours.to, end, false, booking, employee, announcements)
}

// The induction for the lemma above, which takes the stretches off the end one at a time.
proof fn stretches_count_minutes(
  stretches: [Stretch],
  end: Minute,
  booking: Booking,
  employee: Employee,
  announcements: [Announcement],
) {
  decreases stretches.size
  require every j in 0..stretches.size {
    stretches[j].hours.to <= end
      and every i in 0..j { stretches[i].hours.to <= stretches[j].hours.from }
  }

  require every stretch in stretches {
    every minute in stretch.hours.from..stretch.hours.to {
      is_wasted(minute, booking, employee, announcements) == (closed_minutes(stretch, booking) > 0)
    }
  }

  require every minute: Minute {
    if minute < end and is_wasted(minute, booking, employee, announcements) {
      stretches.any(stretch => stretch.hours.has(minute))
    }
  }

  claim stretches.sum(stretch => closed_minutes(stretch, booking))
    == wasted_before(end, booking, employee, announcements)

  if stretches.last() is some(last) {
    Period { from, to } = last.hours
    stretches_count_minutes(stretches[..stretches.size - 1], from, booking, employee, announcements)
    run_adds_its_length(
      from,
      to,
      closed_minutes(last, booking) > 0,
      booking,
      employee,
      announcements,
    )

    // The time after the last stretch adds nothing.
    run_adds_its_length(to, end, false, booking, employee, announcements)
  }
}

// A run of minutes that were all wasted adds its length to the count, and a run of others adds 0.
proof fn run_adds_its_length(
  from: Minute,
  to: Minute,
  was_wasted: Bool,
  booking: Booking,
  employee: Employee,
  announcements: [Announcement],
) {
  decreases Int(to) - Int(from)
  require from <= to
  require every minute in from..to {
    is_wasted(minute, booking, employee, announcements) == was_wasted
  }

  claim wasted_before(to, booking, employee, announcements)
    == wasted_before(from, booking, employee, announcements)
      + if was_wasted { Int(to) - Int(from) } else { 0 }

  if from < to {
    run_adds_its_length(from, to - 1, was_wasted, booking, employee, announcements)
  }
}

proof fn storm_rate_bounds_the_pay(
  stretches: [Stretch],
  closures: [Closure],
  employee: Employee,
  policy: Policy,
) {
  spec minutes = stretches.sum(stretch => stretch.hours.minutes())
  spec weight = stretches.sum(stretch => weight_of(stretch))

  require every stretch in stretches { stretch.is_sound(employee, closures, policy) }
  require minutes == employee.shifts.sum(shift => shift.minutes())

  claim every stretch in stretches { 0 <= stretch.ruling.rate <= policy.storm_rate }
  claim if has_payable_shifts(employee, policy) { fits(employee.hourly_wage, weight) }

  top_rate_bounds_the_weight(stretches, policy.storm_rate.units)
}

proof fn top_rate_bounds_the_weight(stretches: [Stretch], top: Int) {
  require every stretch in stretches { stretch.ruling.rate.units <= top }
  claim stretches.sum(stretch => weight_of(stretch))
    <= stretches.sum(stretch => stretch.hours.minutes()) * top

  if not stretches.is_empty() {
    top_rate_bounds_the_weight(stretches[..stretches.size - 1], top)
  }
}
