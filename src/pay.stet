// Prices stretches of time.
import ./clock { Period }
import ./policy { Rate }
import ./rulings { Kind }
import ./staff { Id, Money, Wage }
import ./timeline { Stretch }

pub data PayLine {
  hours: Period,
  minutes: Int,
  kind: Kind,
  rate: Rate,
  amount: Money,
  announcement: Id?,
  booking: Id?,
}

pub data Pay { lines: List<PayLine>, total: Money }

// The pay doesn't fit in 64 bits.
pub data TooLarge {}

// Time is weighed as its minutes times its rate's ten-thousandths. This weight earns one hour's
// wage.
const weight_of_an_hour = 60 * 10_000

// Rounds the running total and not each line, so that how the time was cut can't change the total.
pub fn price(stretches: [Stretch], wage: Wage) -> Pay {
  proved require every stretch in stretches { stretch.ruling.rate >= 0 }
  claim never panics
  claim if succeeds {
    result.lines.size == stretches.size
      and every i, line in result.lines { is_line_for(line, stretches[i]) }
  }

  claim if succeeds {
    result.total.units == result.lines.sum(line => line.amount.units)
  }

  claim if succeeds {
    is_nearest_cent(result.total, wage, result.lines.sum(line => line.minutes * line.rate.units))
  }

  claim if succeeds {
    every line in result.lines { line.is_within_a_cent(wage) }
  }

  claim succeeds == fits(wage, stretches.sum(stretch => weight_of(stretch)))

  var lines = List<PayLine>(), weight = 0, total = Money(0)
  for at, stretch in stretches {
    invariant weight == stretches[..at].sum(done => weight_of(done))

    Stretch { hours, ruling } = stretch
    added = hours.minutes().checked_mul(ruling.rate.units) else fail TooLarge {}
    weight = weight.checked_add(added) else fail TooLarge {}
    earned = Money(wage).mul_div(weight, weight_of_an_hour, :half_up) else fail TooLarge {}
    lines.push(PayLine {
      hours,
      minutes: hours.minutes(),
      kind: ruling.kind,
      rate: ruling.rate,
      amount: earned - total,
      announcement: ruling.announcement,
      booking: ruling.booking,
    })

    total = earned
  }

  Pay { lines, total }
}

pub spec fn is_line_for(line: PayLine, stretch: Stretch) -> Bool {
  line.hours == stretch.hours
    and line.minutes == Int(line.hours.to) - Int(line.hours.from)
    and line.kind == stretch.ruling.kind
    and line.rate == stretch.ruling.rate
    and line.announcement == stretch.ruling.announcement
    and line.booking == stretch.ruling.booking
}

// `amount` is within half a cent of the exact pay for `weight`, and a tie goes to the employee.
pub spec fn is_nearest_cent(amount: Money, wage: Wage, weight: Int) -> Bool {
  -300_000 < amount.units * 600_000 - wage.units * weight <= 300_000
}

// No line's pay is moved to another line, beyond the rounding.
pub spec fn PayLine.is_within_a_cent(self, wage: Wage) -> Bool {
  @amount >= 0
    and -600_000 < @amount.units * 600_000 - wage.units * @minutes * @rate.units < 600_000
}

pub spec fn weight_of(stretch: Stretch) -> Int {
  stretch.hours.minutes() * stretch.ruling.rate.units
}

// Both `weight` and its pay, in rounded cents, fit in 64 bits.
pub spec fn fits(wage: Wage, weight: Int) -> Bool {
  weight < 1 << 63 and wage.units * weight + 300_000 < (1 << 63) * 600_000
}
