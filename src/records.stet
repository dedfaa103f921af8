// All that the firm supplies, and the mistakes in it that are refused.
import json { Json }
import ./clock { Minute, Period, are_apart }
import ./closures { Announcement }
import ./places { Area, District }
import ./policy { Policy }
import ./staff { Employee, Id }

pub data Records {
  // Every district that the rest may name. A misspelled one would otherwise match no closure, and
  // make someone absent.
  districts: List<District>,
  policy: Policy,
  announcements: List<Announcement>,
  employees: List<Employee>,
}

pub Records is Json

pub type Problem = announcement(id: Id, fault: Fault) | employee(id: Id, fault: Fault)

pub type Fault =
  | repeated_id
  | unknown_place(Area)
  | shifts_overlap(Minute)
  | work_overlaps(Minute)
  | leave_overlaps(Minute)
  | repeated_booking(Id)
  | unknown_leave_kind(Id)
  | pay_too_large

pub Problem is Shown {
  fn text(self) -> Text {
    match self {
      :announcement(id, fault) => "announcement {id}: {fault.message()}"
      :employee(id, fault) => "employee {id}: {fault.message()}"
    }
  }
}

fn Fault.message(self) -> Text {
  match self {
    :repeated_id => "the id is used twice"
    :unknown_place(area) => "{area} isn't in the list of districts"
    :shifts_overlap(minute) => "two shifts overlap at {minute}"
    :work_overlaps(minute) => "two periods of work overlap at {minute}"
    :leave_overlaps(minute) => "two bookings of leave overlap at {minute}"
    :repeated_booking(id) => "the booking id {id} is used twice"
    :unknown_leave_kind(kind) => "the policy has no kind of leave called {kind}"
    :pay_too_large => "the pay is too large to work out"
  }
}

// Fails with the first mistake.
pub fn Records.check(self) fails Problem {
  claim succeeds == @are_good()

  if first_repeat(@announcements.map(announcement => announcement.id)) is some(id) {
    fail Problem.announcement(id, :repeated_id)
  }

  for announcement in @announcements {
    if announcement.areas.first_where(area => not @knows(area)) is some(area) {
      fail Problem.announcement(announcement.id, :unknown_place(area))
    }
  }

  if first_repeat(@employees.map(employee => employee.id)) is some(id) {
    fail Problem.employee(id, :repeated_id)
  }

  for employee in @employees {
    if @fault_of(employee) is some(fault) { fail Problem.employee(employee.id, fault) }
  }
}

// What README.md asks of the records, stated apart from the code that checks it.
pub spec fn Records.are_good(self) -> Bool {
  @announcements.all_distinct(announcement => announcement.id)
    and @employees.all_distinct(employee => employee.id)
    and every announcement in @announcements {
      every area in announcement.areas { is_listed(area, @districts) }
    }
    and every employee in @employees { @has_good_record_of(employee) }
}

spec fn Records.has_good_record_of(self, employee: Employee) -> Bool {
  @districts.has(employee.home)
    and @districts.has(employee.office)
    and every place in employee.route { @districts.has(place) }
    and has_usable_leave(employee, @policy)
    and has_no_overlaps(employee)
}

spec fn is_listed(area: Area, districts: [District]) -> Bool {
  match area {
    :county(county) => any district in districts { district.county == county.name }
    :district(district) => districts.has(district)
  }
}

pub spec fn has_no_overlaps(employee: Employee) -> Bool {
  are_apart(employee.shifts)
    and are_apart(employee.worked.map(work => work.hours))
    and are_apart(employee.leave.map(booking => booking.hours))
}

pub spec fn has_usable_leave(employee: Employee, policy: Policy) -> Bool {
  employee.leave.all_distinct(booking => booking.id)
    and every booking in employee.leave { policy.leave.has(booking.kind) }
}

fn Records.knows(self, area: Area) -> Bool {
  claim result == is_listed(area, @districts)

  @districts.any(district => area.covers(district))
}

fn Records.fault_of(self, employee: Employee) -> Fault? {
  claim (result is none) == @has_good_record_of(employee)

  for place in employee.route + [employee.home, employee.office] {
    if not @districts.has(place) { return :unknown_place(:district(place)) }
  }

  for booking in employee.leave {
    if not @policy.leave.has(booking.kind) { return :unknown_leave_kind(booking.kind) }
  }

  if first_repeat(employee.leave.map(booking => booking.id)) is some(id) {
    return :repeated_booking(id)
  }

  if first_overlap(employee.shifts) is some(minute) { return :shifts_overlap(minute) }
  if first_overlap(employee.worked.map(work => work.hours)) is some(minute) {
    return :work_overlaps(minute)
  }

  :leave_overlaps(try first_overlap(employee.leave.map(booking => booking.hours)))
}

fn first_repeat(ids: [Id]) -> Id? {
  claim (result is none) == ids.all_distinct(id => id)

  var seen = Set<Text>()
  for id in ids {
    if not seen.add(id) { return id }
  }

  none
}

// Returns the first minute that's in two of the periods.
fn first_overlap(periods: [Period]) -> Minute? {
  claim (result is none) == are_apart(periods)

  in_order = periods.sorted_by(period => period.from)
  for i in 1..in_order.size {
    if in_order[i - 1].overlaps(in_order[i]) { return in_order[i].from }
  }

  none
}
