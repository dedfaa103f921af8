// Works out the leave to hand back.
import ./clock { Minute, Period }
import ./policy { Policy }
import ./staff { Booking, Id }
import ./timeline { Stretch, are_in_order }

// What goes back to the balance that one booking was charged to.
pub data Refund { booking: Id, kind: Id, minutes: Int, parts: List<RefundPart> }

// Closed time that's handed back. `minutes` is the length of `hours`.
pub data RefundPart { hours: Period, minutes: Int, announcement: Id }

// Hands back a minute for each minute of shift that was both booked and closed, earliest first,
// until the charge runs out. Returns none if there's nothing to hand back.
pub fn refund(booking: Booking, stretches: [Stretch], policy: Policy) -> Refund? {
  require policy.leave.has(booking.kind)

  spec owed = min(
    stretches.sum(stretch => closed_minutes(stretch, booking)),
    booking.charged_minutes - booking.already_returned_minutes,
  )

  claim (result is not none) == (policy.terms_of(booking.kind).handed_back and owed > 0)
  claim if result is some(found) {
    found.booking == booking.id
      and found.kind == booking.kind
      and found.minutes == owed
      and found.minutes == found.parts.sum(part => part.minutes)
      and every part in found.parts {
        any stretch in stretches { is_part_for(part, stretch, booking) }
      }
  }

  claim if are_in_order(stretches) and result is some(found) {
    takes_the_earliest(found.parts, stretches, booking)
  }

  if not policy.terms_of(booking.kind).handed_back { return none }

  refundable = booking.charged_minutes - booking.already_returned_minutes
  var parts = List<RefundPart>(), total = 0
  for at, stretch in stretches {
    invariant every part in parts {
      any done in stretches[..at] { is_part_for(part, done, booking) }
    }

    // Nothing is passed over or cut short until the charge runs out.
    invariant if total < refundable {
      every done in stretches[..at] {
        if closed_minutes(done, booking) > 0 { has_all_of(parts, done.hours) }
      }
    }

    announcement = stretch.ruling.announcement else continue
    if stretch.ruling.booking != booking.id or total == refundable { continue }

    minutes = min(stretch.hours.minutes(), refundable - total)
    hours = Period { from: stretch.hours.from, to: Minute(Int(stretch.hours.from) + minutes) }
    parts.push(RefundPart { hours, minutes, announcement })
    total += minutes
  }

  if total == 0 { return none }
  Refund { booking: booking.id, kind: booking.kind, minutes: total, parts }
}

pub spec fn closed_minutes(stretch: Stretch, booking: Booking) -> Int {
  is_closed = stretch.ruling.announcement is not none
  if is_closed and stretch.ruling.booking == booking.id { stretch.hours.minutes() } else { 0 }
}

pub spec fn is_part_for(part: RefundPart, stretch: Stretch, booking: Booking) -> Bool {
  part.hours.from == stretch.hours.from
    and part.hours.to <= stretch.hours.to
    and part.minutes == part.hours.minutes()
    and stretch.ruling.announcement == part.announcement
    and stretch.ruling.booking == booking.id
}

// The parts are in order, and all of the booking's closed time before any of them is handed back.
pub spec fn takes_the_earliest(
  parts: [RefundPart],
  stretches: [Stretch],
  booking: Booking,
) -> Bool {
  every j in 0..parts.size {
    every i in 0..j { parts[i].hours.to <= parts[j].hours.from }
  }
    and every part in parts {
      every stretch in stretches {
        if closed_minutes(stretch, booking) > 0 and stretch.hours.from < part.hours.from {
          has_all_of(parts, stretch.hours)
        }
      }
    }
}

pub spec fn has_all_of(parts: [RefundPart], hours: Period) -> Bool {
  any part in parts { part.hours == hours and part.minutes == hours.minutes() }
}
