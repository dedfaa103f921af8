# Typhoon Day Attendance
Works out who is excused and who earns extra when Taiwan's local governments close work for a typhoon,
district by district and sometimes in the middle of a shift. It's a library, with a small command.

    stet build
    tmp/main --table examples/storm.json    # tables to read, as in examples/storm.txt
    tmp/main < examples/storm.json          # the same, as JSON

Each employee gets a statement: the closures that touch them, their pay lines and total, and the
leave to hand back, with the announcement behind each. The command exits with 1 if it refuses the
records, 2 if it can't read them or an option is wrong, and 3 if its output was lost.

From Stet, call `settle` in src/attendance.stet. It uses no files or clock.

```stet
import json
import ./attendance { settle }
import ./records { Records }

fn print_totals(input: Str) {
  for statement in settle(json.decode_strict<Records>(input)) {
    Console.print("{statement.employee} {statement.total_pay}")
  }
}
```

## How a shift is paid
A minute is *closed* if an announcement covers the person's home, office or any district on their
route. Where closures overlap, the one announced first is cited.

| In that minute of the shift, they | Not closed | Closed |
|-|-|-|
| worked at the office | `ordinary` | `storm` |
| worked remotely | `ordinary` | `storm` or `ordinary`, by the policy |
| had leave booked | `leave` | `excused`, and the leave is handed back |
| did none of these | `absent`, unpaid | `excused` |

Work outside shifts is reported as `unscheduled_minutes`, and isn't paid here. A person's running
total is rounded to the cent, half up, so two like lines can differ by a cent.

## The records
[examples/storm.json](examples/storm.json) shows the format. Times are Taiwan's wall clock, as in
`2027-08-10 09:00`, and a day may end at `24:00`. A period includes its `from` and not its `to`.

- **`districts`** lists every district that the rest names, as `County/District`, so that a typo is
  refused and doesn't make someone absent. Case is ignored, and 臺 is the same as 台.
- **`policy`** gives rates as multiples of the hourly wage: `storm_rate` is at least 1, and
  `excused_rate` is from 0 to 1. `remote_work` is `ordinary`, `storm_if_home_closed` or `storm`. `leave`
  gives each kind's `rate`, from 0 to 1. With `"handed_back": false`, that kind runs on through a closure.
- **`announcements`** close whole counties or single districts. If a closure was lifted early or
  extended, give its hours as they finally stood.
- **`employees`** each have an `hourly_wage`, a `home`, an `office`, a `route`, `shifts`, the time that
  they `worked` and any `leave`. To leave out an unpaid break, give a shift for each side of it. One
  person's shifts can't overlap, nor can their periods of work, or their bookings.
- **A booking** of leave has its `charged_minutes`. Nothing is remembered between runs, so if an earlier
  run handed some back, give that as `already_returned_minutes`.

## What's proved, and what's tested
These are proved of every statement that `settle` returns (src/promises.stet):
- Nobody is marked absent for time when their home, route or office was under a closure.
- Each employee has one statement, and each minute of their shifts is in exactly one pay line. No
  other minute is in any.
- The leave handed back for a booking is never more than its charge, less what was already returned.
- Each excused line, storm-rate line and piece of leave handed back names an announcement that closed
  one of that person's places for all of its time.
- Time that was worked has a rate of at least 1, and other time a rate of at most 1.
- The pay lines add up to the total, which is the exact pay for their minutes and rates, to the
  nearest cent.

The rest is only tested. A minute-by-minute model checks which rate and which announcement each minute
gets, including for remote work, and that all the leave that's due comes back. Examples check the
reading of times and place names, that good records are accepted and bad ones refused, and the
command's output. Overlapping shifts, work and leave are looked for at run time.

A year for 300 people takes about a second. The time grows with the square of one person's records,
so ten years in one run take about 0.15 s a person.
