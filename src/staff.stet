// What the firm knows about each employee.
import ./clock { Period }
import ./places { District }

pub type Id = Text where not it.is_blank(), "can't be blank"

// New Taiwan dollars.
pub type Money = Decimal(2)
pub type Wage = Money where it >= 0, "can't be negative"

pub data Employee {
  id: Id,
  hourly_wage: Wage,
  home: District,
  office: District,
  // The districts that they pass through between the two. It has no default, since leaving it out
  // by mistake could make them absent.
  route: List<District>,
  shifts: List<Period>,
  worked: List<Work>,
  leave: List<Booking> = [],
}

// Time that an employee really worked, as the clock recorded it.
pub data Work { hours: Period, site: Site }

pub type Site = office | remote

// Booked leave. `kind` is one of the policy's kinds of leave.
pub data Booking {
  id: Id,
  kind: Id,
  hours: Period,
  charged_minutes: Minutes,
  // What earlier runs handed back, for leave that spans two pay periods.
  already_returned_minutes: Minutes = 0,
} where already_returned_minutes <= charged_minutes, "has had more returned than was charged"

pub type Minutes = Int where it >= 0, "can't be negative"
