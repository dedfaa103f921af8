// Works out the leave to hand back.
import ./clock { Period }
import ./policy { Policy }
import ./staff { Booking, Id }
import ./timeline { Stretch }

// What goes back to the balance that one booking was charged to.
pub data Refund { booking: Id, kind: Id, minutes: Int, parts: List<RefundPart> }

// `minutes` is less than the length of `hours` if the charge ran out there.
pub data RefundPart { hours: Period, minutes: Int, announcement: Id }

// Hands back a minute for each minute of shift that was both booked and closed, earliest first,
// until the charge runs out. Returns none if there's nothing to hand back.
pub fn refund(booking: Booking, stretches: [Stretch], policy: Policy) -> Refund? {
  require policy.leave.has(booking.kind)

  spec owed = min(
    stretches.sum(stretch => closed_minutes(stretch, booking)),
    booking.charged_minutes - booking.already_returned_minutes,
  )

  claim (result is not none) == (policy.terms_of(booking.kind).handed_back and owed > 0)
  claim if result is some(found) {
    found.booking == booking.id
      and found.kind == booking.kind
      and found.minutes == owed
      and found.minutes == found.parts.sum(part => part.minutes)
      and every part in found.parts {
        any stretch in stretches { part.is_for(stretch, booking) }
      }
  }

  if not policy.terms_of(booking.kind).handed_back { return none }

  refundable = booking.charged_minutes - booking.already_returned_minutes
  var parts = List<RefundPart>(), total = 0
  for stretch in stretches {
    announcement = stretch.ruling.announcement else continue
    if stretch.ruling.booking != booking.id or total == refundable { continue }

    minutes = min(stretch.hours.minutes(), refundable - total)
    parts.push(RefundPart { hours: stretch.hours, minutes, announcement })
    total += minutes
  }

  if total == 0 { return none }
  Refund { booking: booking.id, kind: booking.kind, minutes: total, parts }
}

pub spec fn closed_minutes(stretch: Stretch, booking: Booking) -> Int {
  is_closed = stretch.ruling.announcement is not none
  if is_closed and stretch.ruling.booking == booking.id { stretch.hours.minutes() } else { 0 }
}

pub spec fn RefundPart.is_for(self, stretch: Stretch, booking: Booking) -> Bool {
  @hours == stretch.hours
    and 0 < @minutes <= @hours.minutes()
    and stretch.ruling.announcement == @announcement
    and stretch.ruling.booking == booking.id
}
