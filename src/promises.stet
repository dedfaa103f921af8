// The rules of NOTES.md and README.md, stated about a finished statement and the records that it
// came from. `settle` claims them all. None of this runs.
part of statements

pub spec fn Statement.keeps_promises(
  self,
  employee: Employee,
  announcements: [Announcement],
  policy: Policy,
) -> Bool {
  @employee == employee.id
    and has_exactly_the_closures(@closures, announcements, employee)
    and is_in_announced_order(@closures, announcements)
    and @is_never_absent_when_closed(employee, announcements)
    and @has_each_shift_minute_once(employee)
    and every line in @pay_lines { line.hours.is_within_any(employee.shifts) }
    and @returns_no_more_than_charged(employee)
    and @returns_all_that_is_due(employee, announcements, policy)
    and @has_a_line_for_each_part()
    and @returns_the_earliest_minutes()
    and @cites_real_closures(employee, announcements)
    and @cites_the_first_announced(employee, announcements, policy)
    and @never_pays_less_for_work(employee)
    and @pays_by_the_policy(employee, announcements, policy)
    and @cites_booked_leave(employee)
    and @adds_up(employee)
}

spec fn is_closed(minute: Minute, employee: Employee, announcements: [Announcement]) -> Bool {
  any announcement in announcements {
    touches(announcement, employee) and announcement.hours.has(minute)
  }
}

// The announcement with this id closed the employee's home, route or office at this minute.
spec fn is_closed_by(
  id: Id,
  minute: Minute,
  employee: Employee,
  announcements: [Announcement],
) -> Bool {
  any announcement in announcements {
    announcement.id == id and touches(announcement, employee) and announcement.hours.has(minute)
  }
}

spec fn Statement.is_never_absent_when_closed(
  self,
  employee: Employee,
  announcements: [Announcement],
) -> Bool {
  opaque
  every line in @pay_lines {
    every minute in line.hours.from..line.hours.to {
      if is_closed(minute, employee, announcements) { line.kind is not :absent }
    }
  }
}

spec fn Statement.has_each_shift_minute_once(self, employee: Employee) -> Bool {
  opaque
  every j in 0..@pay_lines.size {
    every i in 0..j { @pay_lines[i].hours.to <= @pay_lines[j].hours.from }
  }
    and every line in @pay_lines { line.minutes == Int(line.hours.to) - Int(line.hours.from) }
    and every minute: Minute {
      @pay_lines.any(line => line.hours.has(minute))
        == employee.shifts.any(shift => shift.has(minute))
    }
}

// The limit holds whether a reader goes by the counts of minutes or by the periods.
spec fn Statement.returns_no_more_than_charged(self, employee: Employee) -> Bool {
  opaque
  @leave_handed_back.all_distinct(returned => returned.booking)
    and every returned in @leave_handed_back {
      returned.minutes == returned.parts.sum(part => part.minutes)
        and every part in returned.parts { part.minutes == part.hours.minutes() }
        and any booking in employee.leave {
          booking.id == returned.booking
            and 0 < returned.minutes <= booking.charged_minutes - booking.already_returned_minutes
        }
    }
}

// A booking gets back exactly what it's due, under its own kind, and has no entry if that's
// nothing.
spec fn Statement.returns_all_that_is_due(
  self,
  employee: Employee,
  announcements: [Announcement],
  policy: Policy,
) -> Bool {
  opaque
  every booking in employee.leave {
    due = leave_due(booking, employee, announcements, policy)
    (due == 0 or any returned in @leave_handed_back { returned.booking == booking.id })
      and every returned in @leave_handed_back {
        if returned.booking == booking.id {
          returned.minutes == due and returned.kind == booking.kind
        }
      }
  }
}

spec fn leave_due(
  booking: Booking,
  employee: Employee,
  announcements: [Announcement],
  policy: Policy,
) -> Int {
  if not (policy.leave.get(booking.kind) is some(terms) and terms.handed_back) { return 0 }
  min(
    wasted_before(booking.hours.to, booking, employee, announcements),
    booking.charged_minutes - booking.already_returned_minutes,
  )
}

// Leave was spent on this minute of a shift, when a closure would have excused it anyway.
spec fn is_wasted(
  minute: Minute,
  booking: Booking,
  employee: Employee,
  announcements: [Announcement],
) -> Bool {
  booking.hours.has(minute)
    and employee.shifts.any(shift => shift.has(minute))
    and is_closed(minute, employee, announcements)
}

// Counts those minutes, one by one.
spec fn wasted_before(
  end: Minute,
  booking: Booking,
  employee: Employee,
  announcements: [Announcement],
) -> Int {
  decreases Int(end) - Int(booking.hours.from)
  claim result >= 0

  if end <= booking.hours.from { return 0 }
  earlier = wasted_before(end - 1, booking, employee, announcements)
  if is_wasted(end - 1, booking, employee, announcements) { earlier + 1 } else { earlier }
}

// Each piece of leave handed back is a pay line's time or the start of it, and has that line's
// booking and announcement.
spec fn Statement.has_a_line_for_each_part(self) -> Bool {
  opaque
  every returned in @leave_handed_back {
    every part in returned.parts {
      any line in @pay_lines {
        part.hours.from == line.hours.from
          and part.hours.to <= line.hours.to
          and line.booking == returned.booking
          and line.announcement == part.announcement
      }
    }
  }
}

// No time comes back twice, and none is passed over for later time when the charge runs out.
spec fn Statement.returns_the_earliest_minutes(self) -> Bool {
  opaque
  every returned in @leave_handed_back {
    parts = returned.parts
    every j in 0..parts.size {
      every i in 0..j { parts[i].hours.to <= parts[j].hours.from }
    }
      and every part in parts {
        every line in @pay_lines {
          is_due_back = line.booking == returned.booking and line.announcement is not none
          if is_due_back and line.hours.from < part.hours.from { has_all_of(parts, line.hours) }
        }
      }
  }
}

spec fn Statement.cites_real_closures(
  self,
  employee: Employee,
  announcements: [Announcement],
) -> Bool {
  opaque
  every line in @pay_lines {
    if line.announcement is some(id) {
      every minute in line.hours.from..line.hours.to {
        is_closed_by(id, minute, employee, announcements)
      }
    } else {
      line.kind is not (:storm | :excused)
    }
  }
    and every returned in @leave_handed_back {
      every part in returned.parts {
        every minute in part.hours.from..part.hours.to {
          is_closed_by(part.announcement, minute, employee, announcements)
        }
      }
    }
}

// A line names an announcement whenever one is in force, and it's the first that explains the pay.
spec fn Statement.cites_the_first_announced(
  self,
  employee: Employee,
  announcements: [Announcement],
  policy: Policy,
) -> Bool {
  opaque
  every line in @pay_lines {
    every minute in line.hours.from..line.hours.to {
      if line.announcement is some(id) {
        of_home = needs_home(line.kind, minute, employee, policy)
        is_first_announced(id, minute, of_home, employee, announcements)
      } else {
        not is_closed(minute, employee, announcements)
      }
    }
  }
}

spec fn is_first_announced(
  id: Id,
  minute: Minute,
  of_home: Bool,
  employee: Employee,
  announcements: [Announcement],
) -> Bool {
  any cited in announcements {
    cited.id == id and applies(cited, minute, of_home, employee) and every other in announcements {
      if applies(other, minute, of_home, employee) { not other.is_before(cited) }
    }
  }
}

spec fn applies(
  announcement: Announcement,
  minute: Minute,
  of_home: Bool,
  employee: Employee,
) -> Bool {
  announcement.hours.has(minute)
    and if of_home { names(announcement, employee.home) } else { touches(announcement, employee) }
}

spec fn Statement.never_pays_less_for_work(self, employee: Employee) -> Bool {
  opaque
  every line in @pay_lines {
    every minute in line.hours.from..line.hours.to {
      if employee.worked.any(work => work.hours.has(minute)) {
        line.rate >= 1
      } else {
        0 <= line.rate <= 1
      }
    }
  }
}

spec fn weather_at(minute: Minute, employee: Employee, announcements: [Announcement]) -> Weather {
  Weather {
    is_closed: is_closed(minute, employee, announcements),
    is_home_closed: any announcement in announcements {
      names(announcement, employee.home) and announcement.hours.has(minute)
    },
  }
}

spec fn Statement.pays_by_the_policy(
  self,
  employee: Employee,
  announcements: [Announcement],
  policy: Policy,
) -> Bool {
  opaque
  every line in @pay_lines {
    every minute in line.hours.from..line.hours.to {
      weather = weather_at(minute, employee, announcements)
      is_due(line.kind, line.rate, minute, weather, employee, policy)
    }
  }
}

// A line names a booking just when that booking covers its time.
spec fn Statement.cites_booked_leave(self, employee: Employee) -> Bool {
  opaque
  every line in @pay_lines {
    every minute in line.hours.from..line.hours.to {
      if line.booking is some(id) {
        any booking in employee.leave { booking.id == id and booking.hours.has(minute) }
      } else {
        every booking in employee.leave { not booking.hours.has(minute) }
      }
    }
  }
}

spec fn Statement.adds_up(self, employee: Employee) -> Bool {
  opaque
  @total_pay.units == @pay_lines.sum(line => line.amount.units)
    and every line in @pay_lines { line.is_within_a_cent(employee.hourly_wage) }
    and is_nearest_cent(
      @total_pay,
      employee.hourly_wage,
      @pay_lines.sum(line => line.minutes * line.rate.units),
    )
}

// The pay would fit in 64 bits even if all the shifts were worked at the storm rate.
pub spec fn has_payable_shifts(employee: Employee, policy: Policy) -> Bool {
  fits(
    employee.hourly_wage,
    employee.shifts.sum(shift => shift.minutes()) * policy.storm_rate.units,
  )
}
