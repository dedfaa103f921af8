# Notes

## Open questions about the spec
1. **How is it known who worked?** The spec's inputs have no clock records, but nobody can earn extra
   or be absent without them. So each employee also has `worked`: when, and whether at the office or
   remotely. Shift time with no work, leave or closure is absence.
2. **Is someone who was due to work from home excused when only their office or route closes?** Yes,
   since the spec's rule on absence has no exception. The remote-work policy only decides what remote
   work *earns*.
3. **Does a closure count before it was announced?** Yes. Its stated hours count, even if the
   announcement came later, so that nobody is absent for time that a government declared closed.
4. **Is there time to travel in after a closure ends?** No. The spec gives none, so a shift is due
   again from the minute that the last closure ends.
5. **How much leave comes back if the charge differs from the hours booked?** One minute for each
   closed minute of shift, up to the charge. It isn't shared out in proportion, and a charge that
   was rounded up keeps its rounding.
6. **May the firm be asked for a list of districts?** The spec has none, but a misspelled district
   would match no closure and make someone absent. So the list is required, and other places are
   refused.

## Rules that must always hold
1. Nobody is marked absent for time when their home, route or office was under a closure.
2. No minute is paid twice, however many closures overlap, and no minute of a shift is left out.
3. Leave handed back never exceeds the leave originally charged.
4. Every excused minute, storm-rate minute and minute of leave handed back names an announcement
   that really closed that person's home, route or office at that time.
5. Working through a storm never pays less than ordinary work, or than staying away.
6. A person's pay lines add up to their exact pay, rounded once.

## Other rules
- Times are Taiwan's wall-clock time, in whole minutes. A period includes its start and not its end.
