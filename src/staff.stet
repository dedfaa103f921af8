// What the firm knows about each employee.
import ./clock { Period }
import ./places { District }

pub type Id = Text where not it.is_blank(), "can't be blank"

pub data Employee {
  id: Id,
  home: District,
  office: District,
  // The districts that they pass through between the two. It has no default, since leaving it out
  // by mistake could make them absent.
  route: List<District>,
  shifts: List<Period>,
  worked: List<Work>,
}

// Time that an employee really worked, as the clock recorded it.
pub data Work { hours: Period, site: Site }

pub type Site = office | remote
