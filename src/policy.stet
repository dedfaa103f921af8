// The firm's pay policy.

// A multiple of the hourly wage.
pub type Rate = Decimal(4)

// These ranges keep anyone from losing pay by working through a storm.
pub type StormRate = Rate where it >= 1, "must be at least 1"
pub type AwayRate = Rate where 0 <= it <= 1, "must be from 0 to 1"

pub data Policy { storm_rate: StormRate, excused_rate: AwayRate, remote_work: RemoteWork }

// What remote work earns during a closure.
pub type RemoteWork =
  | ordinary              // never the storm rate
  | storm_if_home_closed  // the storm rate while the home district is closed
  | storm                 // the storm rate under any closure, like work at the office
