# Notes

## Open questions
None.

## What must always hold
1. **Consent.** Nobody but the manager changes my roster unless I agreed to exactly those shifts, or
   proposed the changes that came to them. If I send the edits that I saw, I'm never taken to have
   agreed to any others. Once a proposal is outdated, it stays so, and it's never confirmed.
2. **Tiredness.** No proposal is confirmed if it leaves anyone in it over the limit, on that shift
   or on any later one before they have recovered. Cutting the same duty into more shifts doesn't
   get it through.
3. **Sleep.** Time that I spend commuting or on duty never counts as sleep.
4. **Cover.** A desk never loses qualified cover for any minute still to come, handover included. A
   refusal lists every minute of cover that would be lost, once, and no other minute.
5. **Staffing.** I'm never rostered in two places at once, or left with a shift to work on a desk
   that I'm not qualified for. A shift that's over needs no qualification.
6. **Time away.** I'm never rostered while I'm away, whoever asks, in whatever order, and even in
   the past. Only the manager and I can record or delete my time away.
7. **Short notice.** No proposal changes or adds a shift that has started. Nor does one change when
   I set out for a shift once I'm due to have left, or need me to have left already.
8. **Leaving early.** If my colleague can do the work and we both agree to a `leave_early`, I'm free
   from exactly the minute that I asked for, unless I'd be over the limit even so. It changes nobody
   else's shifts, and keeps my colleague no later than either of us was due to stay.
9. **Suggestions.** A suggested fix works: proposed as it's given, on the same roster, it's
   accepted, and gives the later start or the rest day that it promised.
10. **Options.** A shift's options are exactly the gifts, and the swaps in its window, that would be
    accepted.
11. **Privacy.** Only the manager and I can see my commute and my sleeping hours, or my sleep and
    scores. A colleague is told only whether I've entered them, and which of my shifts would be too
    tiring or too late on a roster that they ask about, or that the search for suggestions tries. A
    shift's options tell them no more than assessments would. They're never told my score or when I
    leave, though README.md warns that a colleague who keeps asking can work my habits out.
12. **The manager.** Once a manager is replaced, they can do no more than any other account.

## Other rules

### People and their habits
- Habits are taken on trust, and count at once, even for past shifts. So the rule on tiredness is
  only as good as they are: claiming to sleep from 09:00 to 13:00 gets eleven nights in a row
  confirmed, with no alert until the habits are changed back.
- Usual sleep is 4 to 12 hours and a commute at most 6 hours each way, so that a slip such as 11:00
  for 23:00 is caught.
- Usual hours are on the office's clock, so a night that the clocks shorten leaves no shortfall.
- Someone is due to leave by the habits that they have now, even if they're at the office already.
  So the rule on short notice is only as good as those are. Someone with no habits is never due to
  leave.
- A forecaster can't be removed, or lose a desk, while they hold a shift there that isn't over.
  The refusal lists those shifts as `not_qualified`, and then any cover that would go with them.
- Removing a forecaster deletes their habits. Their account stays, and can see nothing.

### Shifts and cover
- Times are whole minutes, from 2000 on. A shift lasts from 15 minutes to 24 hours, and starts
  within two years. A handover is at most 4 hours.
- One person's shifts may touch but not overlap, even by a handover on the same desk.
- The manager may add or correct past shifts, since they count toward a shortfall. That's how to
  record a sickness that overlaps a shift which has started or is over.
- Nobody takes cover away, not even the manager, so a shift that's needed for cover has to be
  replaced, even if it was entered by mistake. A forecaster who adds one where nobody is rostered,
  up to two years ahead, can't withdraw it, or be removed, until someone else takes it. Nor can a
  handover be lengthened while a gap comes just before a coming shift.

### Proposals
- Forecasters may shorten or drop their own shift without the manager, if others cover its minutes.
- Someone who's over the limit can't give a shift away unless that's enough, even if it would help.
  The suggestions look for a change that is enough, and the manager can still move the shift.
- A forecaster makes at most 200 proposals in 24 hours, each of up to 20 changes.
- A proposal's `edits` are malformed if they're null, or if one has neither a `before` nor an
  `after`. Each edit has to be sent exactly once, and an added shift still needs some `id`.
- A proposal's shifts are those in its `edits`, so one that its changes name but leave as it was
  can't outdate it.
- Only a pending proposal shows as outdated. Once it's declined, it shows `outdated: false`, and a
  consent gets 409 `closed`.
- A refused consent has only its `problems`, with no scores or suggestions, if the roster has
  changed so that what the proposer wrote no longer comes to the edits that the parties were shown.

### Leaving early
- The manager's `leave_early` may date a handover in the past.
- The handover is part of the colleague's shift, even if someone else covers the desk. So they have
  to be free for it, and one who's on duty until `at` is `double_booked`.
- A pending `leave_early` keeps the times that it was proposed with. If the desk's handover has got
  longer since, a consent is refused for any cover that would be lost.
- If earlier changes in a list leave the colleague two shifts that could each relieve mine, a
  `leave_early` moves the one that starts first, and then the one with the lower id.

### Suggestions
- A suggestion has one fix for each tired person, among the seven shifts up to their first tiring
  one: the shortest delay, in quarter hours up to 4 hours, or the latest rest day that's enough.
- There are at most two suggestions, and none while a proposal has a problem other than tiredness.
  One is left out if it would need more than 20 changes.
- For a later start, anyone may be asked to stay on whose shift lasts until the handover would have
  been over, even one that the same list adds, or that they asked to leave early. Whoever was to
  leave last is asked first.
- A rest day is a date on the office's calendar on which someone starts no shift, though one from
  the night before may run into it. No other fix in the suggestion gives them a shift on it.
- If a suggestion moves a shift that a `leave_early` adds, it writes each `leave_early` from the
  same shift as a `retime` and an `add`. Where a relief makes that come to other edits, it writes
  every `leave_early` in the list as `retime`s and `add`s.

### Options
- A colleague is any forecaster but the shift's holder, even if the manager asks.
- A shift that starts in the window counts in full toward a colleague's minutes there, even if it's
  over or ends outside it. One that starts before the window doesn't count.
- Names are put in order without regard to case. Accented letters come after z.
- Once a shift's holder is due to leave, it has no options, and every colleague is ruled out.
- Asking for the options of a shift that has started gets `already_started` both as the `error` and
  as the one problem. Without scoring tables the 409 comes first, as it does for an assessment.

### Time away
- Someone who had over 2,000 periods before there was that limit keeps them, and can't add another.
- A period that's already over is accepted even from someone who has 100 that aren't. Too many
  periods is the answer before any shifts that the new one overlaps.
- Periods that start together are listed in the order that they were recorded.
