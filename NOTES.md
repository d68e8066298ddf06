# Notes

## Open questions
None.

## What must always hold
1. Nobody but the manager changes my roster unless I agreed to exactly those shifts, or proposed the
   changes that came to them. If I send the edits that I saw, I'm never taken to have agreed to any
   others.
2. No proposal is confirmed if it leaves anyone in it over the limit, on that shift or on any later
   one before they have recovered. Cutting the same duty into more shifts doesn't get it through.
3. A desk never loses qualified cover for any minute still to come, handover included.
4. Time that I spend commuting or on duty never counts as sleep.
5. I'm never rostered on a desk that I'm not qualified for, or in two places at once.
6. A suggested fix works: proposed as it's given, on the same roster, it's accepted, and gives the
   later start or the rest day that it promised.
7. Only the manager and I can see my commute and my sleeping hours, or my sleep and scores. A
   colleague is told only whether I've entered them, and which of my shifts would be too tiring or
   too late on a roster that they ask about or that the search for suggestions tries. They're never
   told my score or when I leave. That doesn't stop a colleague who sets out to learn more: they may
   ask about shifts that they made up, two answers give away my trip to work to the minute, about
   ten my round trip, and I see no trace of the asking.
8. Once a proposal is outdated, it stays so, and it's never confirmed.
9. A refusal lists every minute of cover that would be lost, once, and no other minute.
10. I'm never rostered while I'm away, whoever asks, and in whatever order. Only the manager and I
    can record or delete my time away.
11. A shift's options are exactly the gifts, and the swaps in its window, that would be accepted.
12. The options tell me nothing about a colleague's sleep that assessments wouldn't.
13. If my colleague can do the work and we both agree to a `leave_early`, I'm free from exactly the
    minute that I asked for. Rule 2 still binds me too, if I'd be over the limit even so.
14. A `leave_early` changes nobody else's shifts, and keeps my colleague no later than either of us
    was due to stay.
15. Once a manager is replaced, they can do no more than any other account.
16. No proposal changes when I set out for a shift once I'm due to have left, or needs me to have
    left already.

## Other rules
- Someone who's over the limit can't give a shift away unless that's enough, even if it would help.
  The suggestions look for a change that is enough, and the manager can still move the shift.
- The manager's own changes, even a `swap`, need no consent and aren't bound by the limit or by
  `too_late`. They raise an alert for each coming shift that's over the limit. Rules 3, 5 and 10
  still bind the manager.
- Nobody takes cover away, not even the manager, so a shift that's needed for cover has to be
  replaced, even if it was entered by mistake. A forecaster who adds one where nobody is rostered,
  up to two years ahead, can't withdraw it, or be removed, until someone else takes it.
- Habits are taken on trust, and the manager can read them. They count at once, even for past
  shifts, so rule 2 is only as good as they are: claiming to sleep from 09:00 to 13:00 gets eleven
  nights in a row confirmed, with no alert until the habits are changed back.
- The sleep estimate is the program's own, since the spec gives no formula. It hasn't been validated
  against measured sleep, and README.md has to say so.
- There's no way to change or reset a password.
- Usual sleep is 4 to 12 hours and a commute at most 6 hours each way, so that a slip such as 11:00
  for 23:00 is caught. A handover is at most 4 hours.
- Removing a forecaster deletes their habits and their time away. Their account stays, and can see
  nothing.
- Times are whole minutes, from 2000 on. A shift lasts from 15 minutes to 24 hours, and starts within
  two years. The manager may add or correct past shifts, since they count toward a shortfall.
- One person's shifts may touch but not overlap, even by a handover on the same desk.
- A forecaster can't be removed, or lose a desk, while they hold a shift there that isn't over.
  The refusal lists those shifts as `not_qualified`, and then any cover that would go with them.
- A shift that's over needs no qualification, so rule 5 is about those that aren't.
- A handover can't be lengthened while a gap comes just before a coming shift.
- A manager's batch that runs out of time saves nothing, and can be sent in parts.
- Usual hours are on the office's clock, so a night that the clocks shorten leaves no shortfall.
- A forecaster is taken to be rested before their first shift on record.
- Forecasters can't change or add a shift that has started, and can't be in a proposal until they've
  entered their habits.
- Someone is due to leave by the habits that they have now, even if they're at the office already.
  So rule 16 is only as good as those are. Someone with no habits is never due to leave.
- Once a shift's holder is due to leave, it has no options, and every colleague is ruled out.
- Proposing counts as consenting. A consent that's refused isn't saved, and the proposal stays open.
- A proposal's `edits` are malformed if they're null, or if one has neither a `before` nor an
  `after`. Each edit has to be sent exactly once, and an added shift still needs some `id`.
- A proposal's shifts are those in its `edits`, so one that its changes name but leave as it was
  can't outdate it. Nor can a change to a party's qualifications.
- Only a pending proposal shows as outdated. Once it's declined, it shows `outdated: false`, and a
  consent gets 409 `closed`.
- In data from a release that kept no revisions, a proposal isn't outdated by a change or a removal
  that had already been undone, since nothing recorded it.
- Forecasters may shorten or drop their own shift without the manager, if others cover its minutes.
- A forecaster makes at most 200 proposals in 24 hours, each of up to 20 changes.
- A suggestion has one fix for each tired person, among the seven shifts up to their first tiring
  one: the shortest delay, in quarter hours up to 4 hours, or the latest rest day that's enough.
  There are at most two suggestions, and none while a proposal has a problem other than tiredness.
- For a later start, anyone may be asked to stay on whose shift lasts until the handover would have
  been over, even one that the same list adds. Whoever was to leave last is asked first.
- A rest day is a date on the office's calendar on which someone starts no shift, though one from
  the night before may run into it. No other fix in the suggestion gives them a shift on it.
- A suggestion is left out if it would need more than 20 changes.
- A refused consent has only its `problems`, with no scores or suggestions, if the roster has
  changed so that what the proposer wrote no longer comes to the edits that the parties were shown.
- Rule 10 holds for the past too. So to record a sickness, the manager first corrects any shift that
  it overlaps, even one that has started or is over.
- A forecaster has at most 2,000 periods in all, and those that are over are never deleted
  automatically. Someone who had more before that limit keeps them, and can't add another.
- Within that limit, a period that's already over is accepted even from someone who has 100 that
  aren't. Too many periods is the answer before any shifts that the new one overlaps.
- Periods that start together are listed in the order that they were recorded.
- A colleague, for a shift's options, is any forecaster but its holder, even if the manager asks.
- A shift that starts in the window counts in full toward a colleague's minutes there, even if it's
  over or ends outside it. One that starts before the window doesn't count.
- Names are put in order without regard to case. Accented letters come after z.
- Asking for the options of a shift that has started gets `already_started` both as the `error` and
  as the one problem. Without scoring tables the 409 comes first, as it does for an assessment.
- The manager's `leave_early` may date a handover in the past.
- In a `leave_early`, the handover is part of the colleague's shift, even if someone else covers the
  desk. So they have to be free for it, and one who's on duty until `at` is `double_booked`.
- A pending `leave_early` keeps the times that it was proposed with. If the desk's handover has got
  longer since, a consent is refused for any cover that would be lost.
- A `leave_early` gets the suggestions that its `retime` and `add` would, or its two `retime`s. A
  later start for the colleague may ask whoever is leaving to stay on. If a suggestion moves a shift
  that a `leave_early` adds, it writes that one, and at times the list's others, as those changes.
- If earlier changes in a list leave the colleague two shifts that could each relieve mine, a
  `leave_early` moves the one that starts first, and then the one with the lower id.
