# Notes

## Open questions
- **May a colleague be told that a roster is too tiring for me, before I've agreed to it?** The spec
  has the service name the shift that becomes too tiring, so today they are, even for a shift that
  they made up. About ten such answers give away my round trip to the minute, and I see no trace of
  the asking. So rule 7 doesn't hold against a colleague who sets out to break it. To stop that,
  each person would be judged only as they consent, and no suggestion could count on a colleague.
- **May someone who is already over the limit give a shift away, if that helps but isn't enough?**
  The spec wants both scores within the limit until recovery, so today it's refused, and the
  suggestions look for a change that is enough. The manager can still move the shift.
- **Is the manager bound by the limit?** The spec judges swaps and extra shifts. Today the
  manager's own changes, even a `swap`, need no consent and aren't refused for tiredness, but raise
  an alert. The alternative is to judge them as a proposal is, or to ask for an explicit override.
- **May the manager leave a desk empty?** The spec says that every desk keeps cover, so today nobody
  can take cover away, even from a shift entered by mistake. It has to be replaced. So a forecaster
  who adds a shift where nobody is rostered yet, up to two years ahead, can't withdraw it, and keeps
  their access until the manager has found someone else for it. The alternative is to let the
  manager drop such shifts, or suspend an account.
- **Should a consent lapse?** Today it lasts until the proposal is confirmed or declined. If I offer
  a shift to Bo, give it to Cy and later take it back, my offer is no longer outdated, and Bo can
  take it without asking again. Nor does being removed and enrolled again end it. The alternative is
  to close a proposal for good once one of its shifts changes or a party is removed.
- **Should a proposer confirm what their changes came to?** Today they name shifts by id, and that
  counts as consent. If Bo lengthens his shift just before I propose a swap for it, I've agreed to
  the longer one, unless I decline before he consents. The alternative is for every proposal to
  include the edits that the proposer last saw.
- **Should the manager approve a change of habits?** Today they're taken on trust, and count at
  once, even for past shifts. By claiming to sleep from 09:00 to 13:00, a forecaster can be
  confirmed for eleven nights in a row. The manager is alerted only if they change them back.
- **Is the sleep estimate the one that the office wants?** The spec gives no formula. The one in
  README.md is this program's own, and hasn't been validated against measured sleep.

## What must always hold
1. Nobody but the manager changes my roster unless I agreed to exactly those shifts, or proposed the
   changes that came to them.
2. No proposal is confirmed if it leaves anyone in it over the limit, on that shift or on any later
   one before they have recovered. Cutting the same duty into more shifts doesn't get it through.
3. A desk never loses qualified cover for any minute still to come, handover included.
4. Time that I spend commuting or on duty never counts as sleep.
5. I'm never rostered on a desk that I'm not qualified for, or in two places at once.
6. A suggested fix works: proposed as it's given, on the same roster, it's accepted, and gives the
   later start or the rest day that it promised.
7. Only the manager and I can see my commute and my sleeping hours, or my sleep and scores. A
   colleague is told only whether I've entered them, and which of my shifts would be too tiring on a
   roster that they ask about or that the search for suggestions tries. See the first question.

## Other rules
- There's no way to change or reset a password.
- Usual sleep is 4 to 12 hours and a commute at most 6 hours each way, so that a slip such as 11:00
  for 23:00 is caught. A handover is at most 4 hours.
- Removing a forecaster deletes their habits. Their account stays, and can see nothing.
- Times are whole minutes, from 2000 on. A shift lasts from 15 minutes to 24 hours, and starts within
  two years. The manager may add or correct past shifts, since they count toward a shortfall.
- One person's shifts may touch but not overlap, even by a handover on the same desk.
- A forecaster can't be removed, or lose a desk, while they hold a shift there that isn't over.
- Usual hours are on the office's clock, so a night that the clocks shorten leaves no shortfall.
- A forecaster is taken to be rested before their first shift on record.
- Forecasters can't change or add a shift that has started, and can't be in a proposal until they've
  entered their habits.
- Proposing counts as consenting. A consent that's refused isn't saved, and the proposal stays open.
- Forecasters may shorten or drop their own shift without the manager, if others cover its minutes.
- A forecaster makes at most 200 proposals in 24 hours, each of up to 20 changes.
- A suggestion has one fix for each tired person, among the seven shifts up to their first tiring
  one: the shortest delay, in quarter hours up to 4 hours, or the latest rest day that's enough.
  There are at most two suggestions, and none while a proposal has a problem other than tiredness.
- A rest day is a date on the office's calendar on which someone starts no shift, though one from
  the night before may run into it. No other fix in the suggestion gives them a shift on it.
- A suggestion is left out if it would need more than 20 changes.
- A refused consent has only its `problems`, with no scores or suggestions, if the roster has
  changed so that what the proposer wrote no longer comes to the edits that the parties were shown.
