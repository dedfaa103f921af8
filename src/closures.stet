// Finds the closures that touch an employee.
import ./clock { Minute, Period }
import ./places { Area, District }
import ./staff { Employee, Id }

// A local government's notice that work stops in some areas. `announced` only decides which of two
// overlapping announcements is cited. The closure holds for its `hours`, whenever it was announced.
pub data Announcement { id: Id, announced: Minute, areas: Areas, hours: Period }

pub type Areas = List<Area> where not it.is_empty(), "must name an area"

pub type Place = home | route | office

// An announcement as it touches one employee.
pub data Closure { announcement: Id, hours: Period, places: List<Place> }

// The next two functions say what the claims mean by "under a closure", apart from the code.
pub spec fn names(announcement: Announcement, place: District) -> Bool {
  any area in announcement.areas {
    (area is :county(county) and county.name == place.county)
      or (area is :district(it) and it == place)
  }
}

pub spec fn touches(announcement: Announcement, employee: Employee) -> Bool {
  names(announcement, employee.home)
    or names(announcement, employee.office)
    or any place in employee.route { names(announcement, place) }
}

fn Announcement.closes(self, place: District) -> Bool {
  claim result == names(self, place)

  @areas.any(area => area.covers(place))
}

fn Announcement.closed_places(self, employee: Employee) -> List<Place> {
  claim result.is_empty() != touches(self, employee)
  claim result.has(:home) == names(self, employee.home)
  claim result.has(:office) == names(self, employee.office)
  claim result.has(:route) == any place in employee.route { names(self, place) }

  var places = List<Place>()
  if @closes(employee.home) { places.push(:home) }
  if employee.route.any(place => @closes(place)) { places.push(:route) }
  if @closes(employee.office) { places.push(:office) }
  places
}

// Returns the closures of the employee's home, route or office, in the order that they were
// announced. Ties go by id, so that the order of the input makes no difference.
pub fn touching(announcements: [Announcement], employee: Employee) -> List<Closure> {
  claim has_exactly_the_closures(result, announcements, employee)
  claim if announcements.all_distinct(announcement => announcement.id) {
    is_in_announced_order(result, announcements)
  }

  found = announcements.filter(announcement => not announcement.closed_places(employee).is_empty())
  spec has_unique_ids = announcements.all_distinct(announcement => announcement.id)
  in_order = found.sorted_by(announcement => (announcement.announced, announcement.id[..]))
  prove if has_unique_ids { in_order.all_distinct(announcement => announcement.id) }
  prove if has_unique_ids {
    every j in 0..in_order.size {
      every i in 0..j { in_order[i].is_before(in_order[j]) }
    }
  }

  prove every it in in_order { announcements.has(it) }

  in_order.map(announcement => Closure {
    announcement: announcement.id,
    hours: announcement.hours,
    places: announcement.closed_places(employee),
  })
}

// None is missed, and none is made up.
pub spec fn has_exactly_the_closures(
  closures: [Closure],
  announcements: [Announcement],
  employee: Employee,
) -> Bool {
  opaque
  every announcement in announcements {
    if touches(announcement, employee) {
      any closure in closures { closure.describes(announcement, employee) }
    }
  }
    and every closure in closures {
      any announcement in announcements {
        touches(announcement, employee) and closure.describes(announcement, employee)
      }
    }
}

pub spec fn Closure.describes(self, announcement: Announcement, employee: Employee) -> Bool {
  @announcement == announcement.id
    and @hours == announcement.hours
    and @places.has(:home) == names(announcement, employee.home)
    and @places.has(:office) == names(announcement, employee.office)
    and @places.has(:route) == any place in employee.route { names(announcement, place) }
}

// The order is strict, so no announcement is there twice.
pub spec fn is_in_announced_order(closures: [Closure], announcements: [Announcement]) -> Bool {
  opaque
  every j in 0..closures.size {
    every i in 0..j {
      every earlier in announcements {
        every later in announcements {
          if earlier.id == closures[i].announcement and later.id == closures[j].announcement {
            earlier.is_before(later)
          }
        }
      }
    }
  }
}

pub spec fn Announcement.is_before(self, other: Announcement) -> Bool {
  @announced < other.announced or (@announced == other.announced and @id < other.id)
}
