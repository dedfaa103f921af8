# Notes

## Open questions about the spec
1. **How is it known who worked?** The spec's inputs have no clock records, but nobody can earn extra
   or be absent without them. So each employee also has `worked`: when, and whether at the office or
   remotely. Shift time with no work, leave or closure is absence.
2. **Is someone who was due to work from home excused when only their office or route closes?** Yes,
   since the spec's rule on absence has no exception. The remote-work policy only decides what remote
   work *earns*.
3. **Does a closure count before it was announced?** Yes. Its stated hours count, even if the
   announcement came later, so that nobody is absent for time that a government declared closed.
4. **Is there time to travel in after a closure ends?** No. The spec gives none, so a shift is due
   again from the minute that the last closure ends.
5. **How much leave comes back if the charge differs from the hours booked?** One minute for each
   closed minute of shift, up to the charge. It isn't shared out in proportion, and a charge that
   was rounded up keeps its rounding.
6. **May the firm be asked for a list of districts?** The spec has none, but a misspelled district
   would match no closure and make someone absent. So the list is required, and other places are
   refused.
7. **Should paid leave be handed back if excused time pays less than the leave did?** It is, and the
   time is then paid at the excused rate, so the employee keeps the leave but earns less that day. A
   firm that doesn't want this can set `handed_back` to false for that kind.
8. **Should the library have Taiwan's official list of districts?** It has none, and trusts the
   firm's. If that has both `Keelung/Anle` and `Keelung City/Qidu`, a closure of `Keelung` misses
   someone in Qidu, who is then absent. A built-in list would refuse that, but would dictate the
   spellings. Dropping "City" and "County" won't do, since Hsinchu and Chiayi each have both.
9. **Should storm work outside a shift earn anything here?** It doesn't, since the spec only cuts
   shifts. It's counted in `unscheduled_minutes` with other overtime, and names no announcement. It
   could have storm-rate lines of its own. Until then, give a call-out as a shift.
10. **Should a second run of the same shifts give only what changed?** It gives the whole statement
    again, since `already_returned_minutes` doesn't say which minutes came back. To give the
    difference, it would need the earlier statement.
11. **Will one run cover many years?** It's assumed to cover a pay period, or at most a few years,
    since the time grows with the square of one person's records. Indexing them by time would avoid
    that, at the cost of more code and proof.

## Rules that must always hold
1. Nobody is marked absent for time when their home, route or office was under a closure.
2. No minute is paid twice, however many closures overlap, and no minute of a shift is left out.
3. Leave handed back never exceeds the leave originally charged.
4. Every excused minute, storm-rate minute and minute of leave handed back names an announcement
   that really closed that person's home, route or office at that time.
5. Working through a storm never earns a lower rate than ordinary work, or than staying away.
6. A person's pay lines add up to their exact pay, rounded once.

## Other rules
- Closures that were announced in the same minute are ranked by id, so the input's order never
  changes which is cited.
- Under `storm_if_home_closed`, storm-rate remote work cites the closure of the home, even if another
  was announced first. Leave handed back cites the same announcement as that time's pay line.
- A pay line cites a closure or a booking that covers it even if that didn't change the pay.
- Work during booked leave is paid as work. The leave still only comes back for closed time.
- When a charge runs out, the earliest closed minutes are the ones handed back, and the last period
  that's shown ends there. Later ones are still excused.
- A statement lists every closure of the person's places, even one that misses their shifts.
- Leave handed back is listed in the order that the bookings were given.
- A pay line never runs across two shifts, even if they meet.
- Booking ids need only be unique for one employee. Ids and kinds of leave are compared exactly.
- A rate with more than four decimal places, or a wage with more than two, is refused and not rounded.
- A field that's given twice is refused.
- Pay that doesn't fit in 64 bits of cents, or of minutes times ten-thousandths of the rate, is refused.
