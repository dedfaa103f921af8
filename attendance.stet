// The library as its users see it: `settle` turns the firm's records into a statement for each
// employee.
pub module

import ./src/clock
import ./src/closures
import ./src/leave
import ./src/pay
import ./src/places
import ./src/policy
import ./src/records
import ./src/rulings
import ./src/staff
import ./src/statements { has_payable_shifts, statement_for }

// What the firm supplies.
pub type Records = records.Records
pub type Policy = policy.Policy
pub type LeaveTerms = policy.LeaveTerms
pub type RemoteWork = policy.RemoteWork
pub type Announcement = closures.Announcement
pub type Employee = staff.Employee
pub type Work = staff.Work
pub type Site = staff.Site
pub type Booking = staff.Booking

// What it gets back.
pub type Statement = statements.Statement
pub type Closure = closures.Closure
pub type Place = closures.Place
pub type PayLine = pay.PayLine
pub type Kind = rulings.Kind
pub type Refund = leave.Refund
pub type RefundPart = leave.RefundPart
pub type Problem = records.Problem
pub type Fault = records.Fault

// The values in both.
pub type Minute = clock.Minute
pub type Period = clock.Period
pub type County = places.County
pub type District = places.District
pub type Area = places.Area
pub type Areas = closures.Areas
pub type Rate = policy.Rate
pub type StormRate = policy.StormRate
pub type AwayRate = policy.AwayRate
pub type Id = staff.Id
pub type Minutes = staff.Minutes
pub type Money = staff.Money
pub type Wage = staff.Wage

// Returns the statements in the order of `records.employees`, or fails with a Problem.
pub fn settle(records: Records) -> List<Statement> fails Problem {
  claim if succeeds {
    result.size == records.employees.size
      and result.all_distinct(statement => statement.employee)
      and every i, statement in result {
        statement.keeps_promises(records.employees[i], records.announcements, records.policy)
      }
  }

  // Bad records are refused, and good ones aren't, unless someone's pay could be too large.
  claim if succeeds { records.are_good() }
  claim if records.are_good()
      and every employee in records.employees { has_payable_shifts(employee, records.policy) } {
    succeeds
  }

  claim never panics
  claim terminates

  records.check()
  records.employees.map(employee => statement_for(employee, records.announcements, records.policy))
}
