# Reviews

## 2027-01-09, of a8be53e

**No bug found.** The cases below are for the owner to decide.

### What was tried
All of it was sent to the built server.

- `leave_early` at the edges of `at`, with handovers from 0 to 4 hours, twice on one shift, among
  other changes, on a shift that has started, and with the handover changed while it was pending.
- 30,000 random assessments on 60 rosters, in four time zones, some across a change of the clocks.
  Each of their 4,806 suggestions was acceptable, did what its `fixes` said and changed no other
  shift. No forecaster was shown a colleague's score.
- A stranger, repeated requests, odd times and names, misspelled fields, and README.md's examples.
- Races between two offers of one shift and a period away, and for the last of the 2,000 periods.
- A kill and a restart, which lost nothing. A second server on the same data, and a journal cut
  short, were both refused with a reason.
- Ten years of roster for four desks and up to 30 people. The slowest refused proposal took 0.4 s,
  and the slowest options 2.4 s.

### For the owner to decide
Worst first. The examples use the example's tables, and a desk with a 15-minute handover.

1. **The person who relieves me can't finish my shift.** Ann works 09:00 to 17:00, and Bo from 16:45
   to 22:00. Her `leave_early` at 15:00 to Bo gets 422 `double_booked` with no suggestion, and so
   does the manager's. On a desk with a handover the relief always overlaps, so this rules out the
   likeliest colleague. It's accepted where there's no handover and Bo starts at 17:00. So are two
   `retime`s, which end hers at 15:00 and start his at 14:45. It follows from the ticket, since his
   new shift has to end at 17:00, but rule 13 promises more. Should his own shift start earlier
   instead? A colleague whose shift on that desk ends at `at` is refused too, as NOTES.md says.
2. **Someone who's over the limit can't leave early, though it only takes work away.** The manager
   gives Ann five nights in a row, 22:00 to 06:15. Her proposal to leave the first at 05:00 to Bo,
   who's rested, gets 422 for her own fourth and fifth nights. Leaving the fifth at 04:00 gets 422
   too. NOTES.md says so, but the ticket's "I'm free from exactly the minute" has no such exception.
   The manager can still make the change.
3. **A manager can't be removed.** After a restart with a new `MANAGER_NAME`, the old manager still
   logged in and read Ann's habits. No route removes one or changes a password, so a manager who
   has left, or whoever learns their password, keeps the office for good.
4. **A sudden illness records duty that wasn't worked.** When the manager sends a `leave_early` with
   `at` set to now, the colleague's shift is saved as having begun 15 minutes ago. The desk shows as
   covered at once, though no handover has taken place.
5. **A full batch can run out of time.** With 2,000 periods away in two days, the manager's batch of
   2,000 shifts for that person in the year before got 422 `over_cpu`, and nothing was saved. Both
   are within the limits, but no real office is likely to have that. With 100 periods each, a batch
   took about 0.1 s.

The owner has already accepted these four. Each was tried, and can still hurt someone:

- Ten assessments gave a colleague's round trip exactly, as 83 minutes.
- Claiming to sleep from 09:00 to 13:00 got eleven nights in a row confirmed, with no alert.
- A forecaster added a shift 400 days ahead where nobody was rostered. The manager could then
  neither drop it nor remove them.
- A swap proposed without `edits` bound its proposer to a shift that had just grown from 4 hours
  to 11.
