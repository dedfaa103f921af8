# Typhoon Day Attendance
Works out who is excused and who earns extra when Taiwan's local governments close work for a typhoon,
district by district and sometimes in the middle of a shift. It's a library, with a small command.

    stet build src/typhoon/main.stet -o tmp/typhoon
    tmp/typhoon --table examples/storm.json    # tables to read, as in examples/storm.txt
    tmp/typhoon < examples/storm.json          # the same, as JSON

Each employee gets a statement: the closures that touch them, their pay lines and total, and the
leave to hand back, with the announcement behind each. The command exits with 1 if it refuses the
records, 2 if it can't read them or an option is wrong, and 3 if its output was lost. A closed pipe,
as after `| head`, ends it quietly with 141.

To use the library in another Stet project, run `stet add THIS_FOLDER typhoon/attendance` there.
[attendance.stet](attendance.stet) has `settle` and the types that it takes and returns. It uses no
files or clock.

```stet
import json
import typhoon/attendance { Records, settle }

fn print_totals(input: Str) {
  for statement in settle(json.decode_strict<Records>(input)) {
    Console.print("{statement.employee} {statement.total_pay}")
  }
}
```

## How a shift is paid
A minute is *closed* if an announcement covers the person's home, office or any district on their
route. Where closures overlap, the one announced first is cited.

| In that minute of the shift, they | Not closed | Closed |
|-|-|-|
| worked at the office | `ordinary` | `storm` |
| worked remotely | `ordinary` | `storm` or `ordinary`, by the policy |
| had leave booked | `leave` | `excused`, and the leave is handed back |
| did none of these | `absent`, unpaid | `excused` |

Work outside shifts is reported as `unscheduled_minutes`, and isn't paid here. A person's running
total is rounded to the cent, half up, so two like lines can differ by a cent.

## The records
[examples/storm.json](examples/storm.json) shows the format. Times are Taiwan's wall clock, as in
`2027-08-10 09:00`, and a day may end at `24:00`. A period includes its `from` and not its `to`.

- **`districts`** lists every district that the rest names, as `County/District`, so that a typo is
  refused and doesn't make someone absent. Case is ignored, and 臺 is the same as 台. The list itself
  is trusted, so spell each place in it one way: `Keelung` and `Keelung City` are two counties.
- **`policy`** gives rates as multiples of the hourly wage: `storm_rate` is at least 1, and
  `excused_rate` is from 0 to 1. `remote_work` is `ordinary`, `storm_if_home_closed` or `storm`. `leave`
  gives each kind's `rate`, from 0 to 1. With `"handed_back": false`, that kind runs on through a closure.
- **`announcements`** close whole counties or single districts. If a closure was lifted early or
  extended, give its hours as they finally stood.
- **`employees`** each have an `hourly_wage`, a `home`, an `office`, a `route`, `shifts`, the time that
  they `worked` and any `leave`. To leave out an unpaid break, give a shift for each side of it. One
  person's shifts can't overlap, nor can their periods of work, or their bookings.
- **A booking** of leave has its `charged_minutes`. Nothing is remembered between runs, so if an earlier
  run handed some back for *other* shifts, give that as `already_returned_minutes`. It only lowers the
  limit. If you run the same shifts again, as after a closure is extended, the new statement replaces
  the old one, for both pay and leave: don't add the two.

## What's proved, and what's tested
These are proved of every statement that `settle` returns (src/promises.stet):
- Nobody is marked absent for time when their home, route or office was under a closure.
- Each employee has one statement, and each minute of their shifts is in exactly one pay line. No
  other minute is in any, and no line runs across two shifts.
- It lists each closure of the person's places once, in the order announced, and no others.
- Each line has the kind and the rate that the table above and the policy give, remote work included.
  Time that was worked has a rate of at least 1, and other time a rate of at most 1.
- A line names the booking that covers it, if any. If its time was closed, it names an announcement
  that closed one of the person's places for all of that time. That's the first announced, or the first
  to close their home where remote work earns extra only for that.
- The leave handed back for a booking is never more than its charge, less what was already returned.
  Each period that's handed back is exactly as long as its minutes, so the limit holds of those too.
- Up to that limit, each closed minute of shift in a booking comes back once, earliest first, with its
  pay line's announcement. Nothing comes back for a kind of leave that the policy keeps.
- The pay lines add up to the total, which is the exact pay for their minutes and rates, to the
  nearest cent. Each line is within a cent of its own exact pay.

These are proved of `settle` itself (attendance.stet, and `are_good` in src/records.stet):
- It refuses records with an unlisted place, a repeated id, an unknown kind of leave, or an overlap
  among one person's shifts, periods of work or bookings.
- It accepts all other records, so long as each person's shifts could be paid at the storm rate
  without going past 64 bits.
- It always ends and never panics, given enough memory.

The proofs begin with records that have been read, and end with the statements. The limits on single
values, such as a rate's range or a period that ends after it starts, are checked at run time as each
is read. These are only tested:
- Reading JSON, times and place names, including which spellings count as the same place.
- Which mistake a refusal names, and its words.
- `unscheduled_minutes`.
- The command's JSON, tables and exit codes. The JSON and the tables are read back for generated
  firms, and compared with the statements.

A minute-by-minute model (src/model.tests) also checks the pay and leave of generated firms of up to
four people, with their own routes and with several areas to an announcement. It's also tested that
two pay periods hand back the same leave as one.

A year for 300 people takes about a second. The time grows with the square of one person's records,
so ten years in one run take about 0.15 s a person, and forty about 2.3 s.
