// The firm's pay policy.

// A multiple of the hourly wage.
pub type Rate = Decimal(4)

// These ranges keep anyone from losing pay by working through a storm.
pub type StormRate = Rate where it >= 1, "must be at least 1"
pub type AwayRate = Rate where 0 <= it <= 1, "must be from 0 to 1"

pub data Policy {
  storm_rate: StormRate,
  excused_rate: AwayRate,
  remote_work: RemoteWork,
  leave: Map<Text, LeaveTerms> = Map(),  // by kind of leave
}

// Leave that isn't handed back, such as maternity leave, runs on through a closure.
pub data LeaveTerms { rate: AwayRate, handed_back: Bool = true }

pub fn Policy.terms_of(self, kind: Str) -> LeaveTerms {
  require @leave.has(kind)  // `Records.check` refuses a booking of any other kind.
  claim @leave.get(kind) == result

  @leave.get(kind) else never
}

// What remote work earns during a closure.
pub type RemoteWork =
  | ordinary              // never the storm rate
  | storm_if_home_closed  // the storm rate while the home district is closed
  | storm                 // the storm rate under any closure, like work at the office
