import attendance { settle }
import ../model { World }
import ../samples { booking, mei, notice, records_of }
import ../staff { Booking, Employee }

// The rows that are printed under a title, each with its cells one space apart.
fn rows_under(title: Str, printed: Str) -> List<Text> {
  for block in printed.split_text("\n\n") {
    lines = block.lines()
    if lines.first() == title { return lines[2..].map(line => line.words().list().join(" ")) }
  }

  []
}

test "a refund in several parts shows each part's own minutes" {
  leave = [
    Booking { ..booking("annual", "09:00-14:00"), charged_minutes: 150 },
    booking("sick", "14:00-18:00"),
  ]
  announcements = [notice("a", "Keelung", "00:00-11:00"), notice("b", "Taipei", "10:00-15:00")]
  printed = tables(settle(records_of([Employee { ..mei(), leave }], announcements)))
  expect rows_under("Leave handed back", printed) == [
    "mei 2027-08-10 09:00 2027-08-10 11:00 120 annual a annual",
    "mei 2027-08-10 11:00 2027-08-10 11:30 30 annual b annual",
    "mei 2027-08-10 14:00 2027-08-10 15:00 60 sick b sick",
  ]
}

test "the table never shows more leave handed back than was charged" (world: World) {
  records = world.records()
  rows = rows_under("Leave handed back", tables(settle(records)))
  for employee in records.employees {
    for booked in employee.leave {
      shown = rows
        .filter(row => row.starts_with("{employee.id} ") and row.ends_with(" {booked.id}"))
        .sum(row => row.words().list()[5].to_int() else panic("the minutes follow two times"))
      expect shown <= booked.charged_minutes - booked.already_returned_minutes
    }
  }
}

test "the tables show all that's in the statements, and nothing else" (world: World) {
  statements = settle(world.records())
  var closures = List<Text>(), pay = List<Text>(), leave = List<Text>(), outside = List<Text>()
  for statement in statements {
    id = statement.employee
    for it in statement.closures {
      places = it.places.map(place => place.name).join(", ")
      closures.push("{id} {it.hours.from} {it.hours.to} {it.announcement} {places}")
    }

    for it in statement.pay_lines {
      rate = F64(it.rate.units) / 10_000.0
      var row = "{id} {it.hours.from} {it.hours.to} {it.minutes} {it.kind.name} {rate} {it.amount}"
      if it.announcement is some(cited) { row.add(" {cited}") }
      if it.booking is some(cited) { row.add(" {cited}") }
      pay.push(row)
    }

    pay.push("{id} total {statement.total_pay}")
    for refund in statement.leave_handed_back {
      for it in refund.parts {
        reasons = "{refund.kind} {it.announcement} {refund.booking}"
        leave.push("{id} {it.hours.from} {it.hours.to} {it.minutes} {reasons}")
      }
    }

    if statement.unscheduled_minutes > 0 { outside.push("{id} {statement.unscheduled_minutes}") }
  }

  printed = tables(statements)
  expect rows_under("Closures", printed) == closures
  expect rows_under("Pay", printed) == pay
  expect rows_under("Leave handed back", printed) == leave
  expect rows_under("Work outside shifts, not paid here", printed) == outside
}

test "an id can't forge a row" {
  printed = tables(settle(records_of([Employee { ..mei(), id: "mei\njun" }], [])))
  expect rows_under("Pay", printed).size == 2
}
