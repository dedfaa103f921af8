// Decides how one minute of a shift is treated.
import ./clock { Minute }
import ./closures { Closure }
import ./policy { Policy, Rate }
import ./staff { Employee, Id, Site }

pub type Kind = ordinary | storm | excused | absent

// `announcement` is there whenever a closure is in force, even if it made no difference to the pay.
pub data Ruling { kind: Kind, rate: Rate, announcement: Id? }

// A ruling cites a closure that's in force at that minute, if there is one, and only then can it
// excuse someone or pay extra. It's never absence then.
pub spec fn Ruling.suits(self, minute: Minute, closures: [Closure]) -> Bool {
  if @announcement is some(id) {
    @kind is not :absent
      and any closure in closures { closure.announcement == id and closure.hours.has(minute) }
  } else {
    @kind is not (:storm | :excused) and every closure in closures { not closure.hours.has(minute) }
  }
}

pub fn ruling_at(
  minute: Minute,
  employee: Employee,
  closures: [Closure],
  policy: Policy,
) -> Ruling {
  claim result.suits(minute, closures)

  announcement = closures.first_where(closure => closure.hours.has(minute))?.announcement

  if employee.worked.first_where(work => work.hours.has(minute)) is some(work) {
    earning = closures.first_where(closure => {
      closure.hours.has(minute) and earns_storm_rate(work.site, closure, policy)
    })

    if earning is some(closure) {
      return Ruling { kind: :storm, rate: policy.storm_rate, announcement: closure.announcement }
    }

    return Ruling { kind: :ordinary, rate: 1, announcement }
  }

  if announcement is none { return Ruling { kind: :absent, rate: 0, announcement } }
  Ruling { kind: :excused, rate: policy.excused_rate, announcement }
}

fn earns_storm_rate(site: Site, closure: Closure, policy: Policy) -> Bool {
  if site is :office { return true }
  match policy.remote_work {
    :ordinary => false
    :storm_if_home_closed => closure.places.has(:home)
    :storm => true
  }
}

// Two minutes are alike if they're in the same closures and the same work.
pub spec fn is_alike(a: Minute, b: Minute, employee: Employee, closures: [Closure]) -> Bool {
  every closure in closures { closure.hours.has(a) == closure.hours.has(b) }
    and every work in employee.worked { work.hours.has(a) == work.hours.has(b) }
}
