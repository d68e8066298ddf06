# Reviews

## 2027-01-09, of 01220f2

**No bug found.** This looked where the review of a8be53e didn't. The code is the same, so that
review's cases still stand.

### What was tried
All of it was sent to the built server.

- Data from three earlier releases, each after a stop and after a kill. Nothing was lost, open
  proposals could be confirmed, and outdated ones stayed so. Going back to the older release after
  a `leave_early` was refused, and harmed nothing.
- Writes until there was no room, which got 507 and lost nothing, and a data folder behind a link.
- Sleep and scores against a minute-by-minute model of README.md, with extreme tables, in 598 time
  zones, 233 of them near a change of the clocks. They agreed, but for Europe/Chisinau in 2024,
  where the model's older zone data changes the clocks an hour earlier.
- 5,400 random lists of changes against a model of their edits, which always agreed. For the 596
  that tired just one person, the later start was compared with a search of every delay (case 3).
- Paging through 29,200 shifts, 2,100 periods and 400 proposals, and with someone else's cursor.
- Repeated and reused idempotency keys, logging out, odd zone names and very long ids.
- Thirty callers at once on ten years of roster. All got their answers, the slowest in 13 s.
- Changes minutes before a shift starts, and a handover that's shortened and then put back.

### For the owner to decide
Worst first. The examples use the example's tables, sleep from 23:00 to 07:00 and, unless they say
otherwise, a 15-minute handover.

1. **A last-minute change counts a commute that's under way as sleep.** Ann worked 09:00 to 17:00
   yesterday, and has 05:00 to 13:00 today, while Bo covers the desk too. She travels an hour, so
   the estimate has her up at 03:15 and on the road from 04:00. At 04:38 she moved her start to
   06:45, which was confirmed at once. Her sleep went from 255 minutes to 360, with 03:15 to 04:38
   now in it, and her score from 4 to 3. The suggestions do the same: asking at 04:38 to stay until
   18:30, she was told to start at 05:45. If she had really set out, that breaks rule 4. It isn't
   counted as a bug, since the service can't know whether she had. Should a shift count as started
   once its holder is due to get up?
2. **A shift can go to someone who can't get there in time.** Cy travels two hours. At 04:38 he was
   the first option for Ann's 05:00 shift, and his consent confirmed it. The desk showed as covered
   from 05:15, with no alert, though from home he couldn't arrive before 06:38.
3. **A later start is missed if whoever must stay on has a shift that the proposal adds.** Take the
   ticket's office, with no handover. Ann proposes to leave A to Cy at 12:00, and then to Bo at
   10:00. Cy is too tired, and the only suggestion is that Ann work his night. Yet the same list
   with 13:00 for 12:00 is accepted, and without Bo that hour's delay is suggested. This happened
   in 12 of the 596 lists. Five got no suggestion, and three a longer delay than was needed, such as
   105 minutes for 45, though NOTES.md says the shortest. README.md allows that a fix may be missed.
4. **A handover can't be lengthened while a desk has a gap before any coming shift.** Ann has the
   desk's only shift, 09:00 to 17:00. The manager sets the handover to 0 by mistake, and putting it
   back to 15 gets 422 `uncovered` from 09:00 to 09:15. Starting her at 08:45, or adding Bo from
   08:00, only moves the gap earlier. It follows from rule 3, but a desk that closes at night keeps
   the short handover until its roster runs out, and reliefs needn't overlap in the meantime.
5. **A past shift needs no qualification.** The manager added yesterday's shift for Ann on a desk
   that she was never qualified for, and got 200. That lets them record what was worked, but
   NOTES.md says that rule 5 binds the manager, with no such exception.

## 2027-01-09, of a8be53e

**No bug found.** The cases below are for the owner to decide.

### What was tried
All of it was sent to the built server.

- `leave_early` at the edges of `at`, with handovers from 0 to 4 hours, twice on one shift, among
  other changes, on a shift that has started, and with the handover changed while it was pending.
- 30,000 random assessments on 60 rosters, in four time zones, some across a change of the clocks.
  Each of their 4,806 suggestions was acceptable, did what its `fixes` said and changed no other
  shift. No forecaster was shown a colleague's score.
- A stranger, repeated requests, odd times and names, misspelled fields, and README.md's examples.
- Races between two offers of one shift and a period away, and for the last of the 2,000 periods.
- A kill and a restart, which lost nothing. A second server on the same data, and a journal cut
  short, were both refused with a reason.
- Ten years of roster for four desks and up to 30 people. The slowest refused proposal took 0.4 s,
  and the slowest options 2.4 s.

### For the owner to decide
Worst first. The examples use the example's tables, and a desk with a 15-minute handover.

1. **The person who relieves me can't finish my shift.** Ann works 09:00 to 17:00, and Bo from 16:45
   to 22:00. Her `leave_early` at 15:00 to Bo gets 422 `double_booked` with no suggestion, and so
   does the manager's. On a desk with a handover the relief always overlaps, so this rules out the
   likeliest colleague. It's accepted where there's no handover and Bo starts at 17:00. So are two
   `retime`s, which end hers at 15:00 and start his at 14:45. It follows from the ticket, since his
   new shift has to end at 17:00, but rule 13 promises more. Should his own shift start earlier
   instead? A colleague whose shift on that desk ends at `at` is refused too, as NOTES.md says.
2. **Someone who's over the limit can't leave early, though it only takes work away.** The manager
   gives Ann five nights in a row, 22:00 to 06:15. Her proposal to leave the first at 05:00 to Bo,
   who's rested, gets 422 for her own fourth and fifth nights. Leaving the fifth at 04:00 gets 422
   too. NOTES.md says so, but the ticket's "I'm free from exactly the minute" has no such exception.
   The manager can still make the change.
3. **A manager can't be removed.** After a restart with a new `MANAGER_NAME`, the old manager still
   logged in and read Ann's habits. No route removes one or changes a password, so a manager who
   has left, or whoever learns their password, keeps the office for good.
4. **A sudden illness records duty that wasn't worked.** When the manager sends a `leave_early` with
   `at` set to now, the colleague's shift is saved as having begun 15 minutes ago. The desk shows as
   covered at once, though no handover has taken place.
5. **A full batch can run out of time.** With 2,000 periods away in two days, the manager's batch of
   2,000 shifts for that person in the year before got 422 `over_cpu`, and nothing was saved. Both
   are within the limits, but no real office is likely to have that. With 100 periods each, a batch
   took about 0.1 s.

The owner has already accepted these four. Each was tried, and can still hurt someone:

- Ten assessments gave a colleague's round trip exactly, as 83 minutes.
- Claiming to sleep from 09:00 to 13:00 got eleven nights in a row confirmed, with no alert.
- A forecaster added a shift 400 days ahead where nobody was rostered. The manager could then
  neither drop it nor remove them.
- A swap proposed without `edits` bound its proposer to a shift that had just grown from 4 hours
  to 11.
