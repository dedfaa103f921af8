// Finds the closures that touch an employee.
import ./clock { Minute, Period }
import ./places { Area, District }
import ./staff { Employee, Id }

// A local government's notice that work stops in some areas. `announced` only decides which of two
// overlapping announcements is cited. The closure holds for its `hours`, whenever it was announced.
pub data Announcement { id: Id, announced: Minute, areas: Areas, hours: Period }

pub type Areas = List<Area> where not it.is_empty(), "must name an area"

pub type Place = home | route | office

// An announcement as it touches one employee.
pub data Closure { announcement: Id, hours: Period, places: List<Place> }

// The next two functions say what the claims mean by "under a closure", apart from the code.
pub spec fn names(announcement: Announcement, place: District) -> Bool {
  any area in announcement.areas {
    (area is :county(county) and county == place.county) or (area is :district(it) and it == place)
  }
}

pub spec fn touches(announcement: Announcement, employee: Employee) -> Bool {
  names(announcement, employee.home)
    or names(announcement, employee.office)
    or any place in employee.route { names(announcement, place) }
}

fn Announcement.closes(self, place: District) -> Bool {
  claim result == names(self, place)

  @areas.any(area => area.covers(place))
}

fn Announcement.closed_places(self, employee: Employee) -> List<Place> {
  claim result.is_empty() != touches(self, employee)
  claim result.has(:home) == names(self, employee.home)

  var places = List<Place>()
  if @closes(employee.home) { places.push(:home) }
  if employee.route.any(place => @closes(place)) { places.push(:route) }
  if @closes(employee.office) { places.push(:office) }
  places
}

// Returns the closures of the employee's home, route or office, in the order that they were
// announced. Ties go by id, so that the order of the input makes no difference.
pub fn touching(announcements: [Announcement], employee: Employee) -> List<Closure> {
  // None is missed.
  claim every announcement in announcements {
    if touches(announcement, employee) {
      any closure in result { closure.hours == announcement.hours }
    }
  }

  // None is made up.
  claim every closure in result {
    any announcement in announcements {
      touches(announcement, employee)
        and closure.announcement == announcement.id
        and closure.hours == announcement.hours
    }
  }

  announcements
    .filter(announcement => not announcement.closed_places(employee).is_empty())
    .sorted_by(announcement => (announcement.announced, announcement.id[..]))
    .map(announcement => Closure {
      announcement: announcement.id,
      hours: announcement.hours,
      places: announcement.closed_places(employee),
    })
}
