// Decides how one minute of a shift is treated.
import ./clock { Minute }
import ./closures { Closure }
import ./policy { Policy, Rate }
import ./staff { Employee, Id, Site }

pub type Kind = ordinary | storm | excused | absent

// `announcement` is there whenever a closure is in force, even if it made no difference to the pay.
pub data Ruling { kind: Kind, rate: Rate, announcement: Id? }

pub fn ruling_at(
  minute: Minute,
  employee: Employee,
  closures: [Closure],
  policy: Policy,
) -> Ruling {
  announcement = closures.first_where(closure => closure.hours.has(minute))?.announcement

  if employee.worked.first_where(work => work.hours.has(minute)) is some(work) {
    earning = closures.first_where(closure => {
      closure.hours.has(minute) and earns_storm_rate(work.site, closure, policy)
    })

    if earning is some(closure) {
      return Ruling { kind: :storm, rate: policy.storm_rate, announcement: closure.announcement }
    }

    return Ruling { kind: :ordinary, rate: 1, announcement }
  }

  if announcement is none { return Ruling { kind: :absent, rate: 0, announcement } }
  Ruling { kind: :excused, rate: policy.excused_rate, announcement }
}

fn earns_storm_rate(site: Site, closure: Closure, policy: Policy) -> Bool {
  if site is :office { return true }
  match policy.remote_work {
    :ordinary => false
    :storm_if_home_closed => closure.places.has(:home)
    :storm => true
  }
}
