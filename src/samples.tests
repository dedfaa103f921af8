// Short ways to write the values that tests need.
import ./clock { Minute, Period }
import ./closures { Announcement }
import ./places { Area, District }
import ./policy { LeaveTerms, Policy }
import ./records { Records }
import ./staff { Booking, Employee, Site, Work }

// A time on the day of the storm, such as "09:00".
pub fn at(time: Str) -> Minute { Minute.read("2027-08-10 {time}") else panic("not a time") }

// A period on the day of the storm, such as "09:00-18:00".
pub fn hours(text: Str) -> Period { Period { from: at(text[..5]), to: at(text[6..]) } }

pub fn district(text: Str) -> District { District.read(text) else panic("not a district") }

pub fn area(text: Str) -> Area { Area.read(text) else panic("not an area") }

// An announcement that's made as its hours begin.
pub fn notice(id: Str, closed_area: Str, closed_hours: Str) -> Announcement {
  period = hours(closed_hours)
  Announcement { id, announced: period.from, areas: [area(closed_area)], hours: period }
}

// She lives in Keelung, and travels through New Taipei to an office in Taipei.
pub fn mei() -> Employee {
  Employee {
    id: "mei",
    hourly_wage: 300,
    home: district("Keelung/Qidu"),
    office: district("Taipei/Xinyi"),
    route: [district("New Taipei/Xizhi"), district("Taipei/Nangang")],
    shifts: [hours("09:00-18:00")],
    worked: [],
  }
}

pub fn work(worked_hours: Str, site: Site) -> Work { Work { hours: hours(worked_hours), site } }

pub fn usual_policy() -> Policy {
  Policy {
    storm_rate: 2,
    excused_rate: 1,
    remote_work: :ordinary,
    leave: Map.of_pairs([
      ("annual", LeaveTerms { rate: 1 }),
      ("sick", LeaveTerms { rate: 0.5 }),
      ("maternity", LeaveTerms { rate: 1, handed_back: false }),
    ]),
  }
}

// A booking whose id is its kind, and that's charged for its whole length.
pub fn booking(kind: Str, booked_hours: Str) -> Booking {
  period = hours(booked_hours)
  Booking { id: kind, kind, hours: period, charged_minutes: period.minutes() }
}

pub fn records_of(employees: [Employee], announcements: [Announcement]) -> Records {
  names = ["Keelung/Qidu", "New Taipei/Xizhi", "Taipei/Nangang", "Taipei/Xinyi", "Taipei/Beitou"]
  Records {
    districts: names.map(name => district(name)),
    policy: usual_policy(),
    announcements,
    employees,
  }
}
