// Times and periods on Taiwan's wall clock. Taiwan has no daylight saving, so every day has 1,440
// minutes and no time zone is needed.
import time

const minutes_per_day = 1440

// The years 0 to 9999, which are those that a date can have.
const first_minute = -719_528 * minutes_per_day
const last_minute = 2_932_897 * minutes_per_day - 1

// A time, as a count of minutes from 1970-01-01 00:00.
pub type Minute = distinct Int where first_minute <= it <= last_minute

pub Minute is Shown {
  fn text(self) -> Text {
    date = time.Date.from_day_number(Int(self).floor_div(minutes_per_day))
    of_day = Int(self).floor_mod(minutes_per_day)
    "{date} {(of_day / 60).zero_pad(2)}:{(of_day % 60).zero_pad(2)}"
  }
}

pub Minute is FromText {
  misfit = "must be a time such as 2027-08-10 09:00"

  // A T may stand for the space. Announcements often run to 24:00, so that's accepted too.
  fn read(text: Str) -> Minute? {
    if text.size != 16 or text[10] is not (' ' | 'T') { return none }
    date = try time.Date.parse(text.bytes[..10])
    Minute.of(date.day_number() * minutes_per_day + try minute_of_day(text.bytes[11..]))
  }
}

fn minute_of_day(text: [u8]) -> Int? {
  if text == "24:00".bytes { return minutes_per_day }
  clock = try time.TimeOfDay.parse(text)
  Int(clock.hour) * 60 + clock.minute
}

// The minutes from `from` up to, but not including, `to`.
pub data Period { from: Minute, to: Minute } where from < to, "must end after it starts"

pub fn Period.minutes(self) -> Int {
  claim result == range_list(Int(@from), Int(@to)).size

  Int(@to) - Int(@from)
}

pub fn Period.has(self, minute: Minute) -> Bool {
  // The rules' claims call this too, so it has one of its own.
  claim result == any inside in @from..@to { inside == minute }

  @from <= minute < @to
}

pub fn Period.overlaps(self, other: Period) -> Bool { @from < other.to and other.from < @to }

pub spec fn Period.is_within_any(self, periods: [Period]) -> Bool {
  any period in periods { period.from <= @from and @to <= period.to }
}

// No minute is in two of the periods, which may come in any order.
pub spec fn are_apart(periods: [Period]) -> Bool {
  every j in 0..periods.size {
    every i in 0..j {
      periods[i].to <= periods[j].from or periods[j].to <= periods[i].from
    }
  }
}

// Returns the period's first start or end that's later than `after`, or `limit` if that's sooner.
pub fn Period.next_edge(self, after: Minute, limit: Minute) -> Minute {
  if after < @from { min(@from, limit) } else if after < @to { min(@to, limit) } else { limit }
}

// Periods that are apart can't add up to more than the calendar, so their sum can't overflow.
pub proof fn apart_periods_fit(periods: [Period]) {
  require are_apart(periods) and periods.size <= 1 << 48  // No list in a program is longer.
  claim periods.sum(period => period.minutes()) <= last_minute - first_minute

  in_order = periods.sorted_by(period => period.from)
  ordered_periods_fit(in_order, last_minute)
}

proof fn ordered_periods_fit(periods: [Period], end: Int) {
  require first_minute <= end and every period in periods { Int(period.to) <= end }
  require every j in 0..periods.size {
    every i in 0..j { periods[i].to <= periods[j].from }
  }

  claim periods.sum(period => period.minutes()) <= end - first_minute

  if periods.last() is some(last) {
    ordered_periods_fit(periods[..periods.size - 1], Int(last.from))
  }
}
