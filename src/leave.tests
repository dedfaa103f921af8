import ./closures { touching }
import ./samples { booking, hours, mei, notice, usual_policy, work }
import ./staff { Employee }
import ./timeline { cut_shifts }

// Her home is closed until 11:00, and her office from 10:00 to 15:00.
fn refund_of(booked: Booking, employee: Employee = mei()) -> Refund? {
  on_leave = Employee { ..employee, leave: [booked] }
  announcements = [notice("a", "Keelung", "00:00-11:00"), notice("b", "Taipei", "10:00-15:00")]
  stretches = cut_shifts(on_leave, touching(announcements, on_leave), usual_policy())
  refund(booked, stretches, usual_policy())
}

test "each closed minute of leave comes back once, with its announcement" {
  expect refund_of(booking("annual", "09:00-18:00")) == Refund {
    booking: "annual",
    kind: "annual",
    minutes: 360,
    parts: [
      RefundPart { hours: hours("09:00-11:00"), minutes: 120, announcement: "a" },
      RefundPart { hours: hours("11:00-15:00"), minutes: 240, announcement: "b" },
    ],
  }
}

test "no more comes back than was charged" {
  capped = refund_of(Booking { ..booking("annual", "09:00-18:00"), charged_minutes: 150 })
  expect capped is some(found) and found.parts.map(part => part.minutes) == [120, 30]
  expect refund_of(Booking { ..booking("annual", "09:00-18:00"), charged_minutes: 0 }) is none
}

test "the time handed back ends where the charge runs out" {
  booked = Booking { ..booking("annual", "09:00-18:00"), already_returned_minutes: 390 }
  expect refund_of(booked) is some(found)
    and found.parts.map(part => part.hours) == [hours("09:00-11:00"), hours("11:00-11:30")]
}

test "what an earlier run handed back counts against the charge" {
  booked = booking("annual", "09:00-18:00")
  expect refund_of(Booking { ..booked, already_returned_minutes: 500 })?.minutes == 40
  expect refund_of(Booking { ..booked, already_returned_minutes: 540 }) is none
}

test "only time in a shift comes back" {
  with_lunch = Employee { ..mei(), shifts: [hours("09:00-12:00"), hours("13:00-18:00")] }
  expect refund_of(booking("annual", "00:00-24:00"), with_lunch)?.minutes == 300
}

test "leave comes back even if she worked through the closure" {
  working = Employee { ..mei(), worked: [work("09:00-18:00", :remote)] }
  expect refund_of(booking("annual", "09:00-18:00"), working)?.minutes == 360
}

test "nothing comes back outside a closure, or for a kind that the policy keeps" {
  expect refund_of(booking("annual", "15:00-18:00")) is none
  expect refund_of(booking("maternity", "09:00-18:00")) is none
}
