// Works out one employee's statement.
part promises, lemmas

import json { Json }
import ./clock { Minute, Period, apart_periods_fit, are_apart }
import ./closures {
  Announcement, Closure, has_exactly_the_closures, is_in_announced_order, names, touches, touching,
}
import ./leave { Refund, closed_minutes, has_all_of, is_part_for, refund }
import ./pay { PayLine, fits, is_line_for, is_nearest_cent, price, weight_of }
import ./policy { Policy }
import ./records { Problem, has_no_overlaps, has_usable_leave }
import ./rulings { Weather, explains, is_due, is_first_closure, needs_home, weather_under }
import ./staff { Booking, Employee, Id, Money }
import ./timeline { Stretch, are_in_order, cut_shifts }

pub data Statement {
  employee: Id,
  closures: List<Closure>,
  pay_lines: List<PayLine>,
  total_pay: Money,
  leave_handed_back: List<Refund>,
  // Time worked outside any shift. It isn't paid here, since overtime has rules of its own.
  unscheduled_minutes: Int,
}

pub Statement is Json

pub fn statement_for(
  employee: Employee,
  announcements: [Announcement],
  policy: Policy,
) -> Statement {
  proved require has_usable_leave(employee, policy) and has_no_overlaps(employee)
  proved require announcements.all_distinct(announcement => announcement.id)
  claim if succeeds { result.keeps_promises(employee, announcements, policy) }
  claim if has_payable_shifts(employee, policy) { succeeds }
  claim never panics

  closures = touching(announcements, employee)
  stretches = cut_shifts(employee, closures, policy)
  prove every booking in employee.leave {
    stretches.sum(stretch => closed_minutes(stretch, booking))
      == wasted_before(booking.hours.to, booking, employee, announcements)
  } by {
    closed_stretches_add_up(booking, stretches, closures, employee, announcements, policy)
  }

  proof storm_rate_bounds_the_pay(stretches, closures, employee, policy)
  priced = price(stretches, employee.hourly_wage) catch pay.TooLarge(_) {
    fail Problem.employee(employee.id, :pay_too_large)
  }

  statement = Statement {
    employee: employee.id,
    closures,
    pay_lines: priced.lines,
    total_pay: priced.total,
    leave_handed_back: employee.leave.filter_map(booking => refund(booking, stretches, policy)),
    unscheduled_minutes: unscheduled_minutes(employee, priced.lines),
  }

  prove statement.leave_handed_back.all_distinct(returned => returned.booking)
  proof parts_are_lines(statement, stretches, employee)
  proof lines_follow_the_announcements(statement, stretches, employee, announcements, policy)
  prove statement.returns_the_earliest_minutes()
  statement
}

fn unscheduled_minutes(employee: Employee, lines: [PayLine]) -> Int {
  proved require has_no_overlaps(employee) and are_apart(lines.map(line => line.hours))
  proved require every line in lines { line.minutes == line.hours.minutes() }
  claim never panics

  proof apart_periods_fit(lines.map(line => line.hours))
  proof apart_periods_fit(employee.worked.map(work => work.hours))
  prove lines.sum(line => if line.kind is (:ordinary | :storm) { line.minutes } else { 0 })
    <= lines.sum(line => line.minutes)
  in_shifts = lines.sum(line => if line.kind is (:ordinary | :storm) { line.minutes } else { 0 })
  employee.worked.sum(work => work.hours.minutes()) - in_shifts
}
