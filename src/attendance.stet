// The library's entry point: `settle` turns the firm's records into a statement for each employee.
part promises, lemmas

import json { Json }
import ./clock { Minute }
import ./closures {
  Announcement, Closure, has_exactly_the_closures, is_in_announced_order, names, touches, touching,
}
import ./leave { Refund, refund }
import ./pay { PayLine, is_nearest_cent, price }
import ./policy { Policy }
import ./records { Problem, Records, has_usable_leave }
import ./rulings { Weather, explains, is_due, is_first_closure, needs_home, weather_under }
import ./staff { Employee, Id, Money }
import ./timeline { Stretch, cut_shifts }

pub data Statement {
  employee: Id,
  closures: List<Closure>,
  pay_lines: List<PayLine>,
  total_pay: Money,
  leave_handed_back: List<Refund>,
  // Time worked outside any shift. It isn't paid here, since overtime has rules of its own.
  unscheduled_minutes: Int,
}

pub Statement is Json

// Returns the statements in the order of `records.employees`, or fails with a Problem.
pub fn settle(records: Records) -> List<Statement> {
  claim if succeeds {
    result.size == records.employees.size
      and result.all_distinct(statement => statement.employee)
      and every i, statement in result {
        statement.keeps_promises(records.employees[i], records.announcements, records.policy)
      }
  }

  records.check()
  records.employees.map(employee => statement_for(employee, records.announcements, records.policy))
}

fn statement_for(employee: Employee, announcements: [Announcement], policy: Policy) -> Statement {
  proved require has_usable_leave(employee, policy)
  proved require announcements.all_distinct(announcement => announcement.id)
  claim if succeeds { result.keeps_promises(employee, announcements, policy) }

  closures = touching(announcements, employee)
  stretches = cut_shifts(employee, closures, policy)
  priced = price(stretches, employee.hourly_wage) catch pay.TooLarge(_) {
    fail Problem.employee(employee.id, :pay_too_large)
  }

  statement = Statement {
    employee: employee.id,
    closures,
    pay_lines: priced.lines,
    total_pay: priced.total,
    leave_handed_back: employee.leave.filter_map(booking => refund(booking, stretches, policy)),
    unscheduled_minutes: unscheduled_minutes(employee, priced.lines),
  }

  proof lines_follow_the_announcements(statement, stretches, employee, announcements, policy)
  statement
}

fn unscheduled_minutes(employee: Employee, lines: [PayLine]) -> Int {
  in_shifts = lines.sum(line => if line.kind is (:ordinary | :storm) { line.minutes } else { 0 })
  employee.worked.sum(work => work.hours.minutes()) - in_shifts
}
