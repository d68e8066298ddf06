// The rules that every change to the stored data follows. After the first, each heading here is the
// name of a rule in NOTES.md, and has that rule's checks. state.tests breaks each check on purpose.
part of state

pub State is saved_state.Stored {
  keeps_members = true

  // This runs after every change, whichever route made it. If a rule is broken, nothing is saved,
  // and the log names the first.
  fn rules(before: State, after: State, edit tx: Tx) {
    // A new table won't compile until it's listed here, which is the time to give it rules.
    State {
      desks: _,
      forecasters: _,
      habits: _,
      shifts: _,
      proposals: _,
      away: _,
      scoring: _,
      revision: _,
      shift_revisions: _,
    } = after

    now = clock.minute_of(tx.now)
    check_settings(before, after, edit tx)
    check_short_notice(before, after, now, edit tx)
    check_consent(before, after, edit tx)
    check_tiredness(before, after, now, edit tx)
    check_staffing(before, after, now, edit tx)
    check_time_away(before, after, edit tx)
    check_cover(before, after, now, edit tx)

    // Those rules only look at the rows that changed. This proves that they miss no other way to do
    // the same harm.
    if not tx.skips_proof {
      proved require cover.is_never_lost(before, after, now)
      proved require if staffing.is_sound(before, now) { staffing.is_sound(after, now) }
      proved require if before.is_valid() { after.is_valid() }
      proved require if before.is_valid() { consent.outdates_exactly(before, after) }
    }
  }
}

// ## Who sets up the office

// The manager sets the desks, the tables and who is enrolled, and each forecaster their habits.
fn check_settings(before: State, after: State, edit tx: Tx) {
  is_manager = tx.role >= manager_role

  manager_sets_desks = after.desks.all_changes(before.desks, (_, _, _) => is_manager)
  kept_manager_sets_desks = tx.keeps_rule("only the manager changes a desk", manager_sets_desks)
  proved require kept_manager_sets_desks

  manager_scores = is_manager or after.scoring == before.scoring
  kept_manager_scores = tx.keeps_rule("only the manager sets the scoring tables", manager_scores)
  proved require kept_manager_scores

  manager_enrolls = after.forecasters.all_changes(before.forecasters, (_, _, _) => is_manager)
  kept_manager_enrolls =
    tx.keeps_rule("only the manager enrolls and qualifies forecasters", manager_enrolls)
  proved require kept_manager_enrolls

  own_habits = after.habits.all_changes(before.habits, (id, _, new) => {
    if new is none { not after.forecasters.has(id) } else { id == tx.user_id }
  })

  kept_own_habits = tx.keeps_rule("only a forecaster changes their habits", own_habits)
  proved require kept_own_habits
}

// ## Short notice

fn check_short_notice(before: State, after: State, now: Minute, edit tx: Tx) {
  is_manager = tx.role >= manager_role

  is_still_to_come = after.shifts.all_changes(before.shifts, (_, was, new) => {
    is_manager or not (has_started(was, now) or has_started(new, now))
  })

  kept_is_still_to_come =
    tx.keeps_rule("only the manager changes or adds a shift that has started", is_still_to_come)
  proved require kept_is_still_to_come

  departures_stand = after.shifts.all_changes(before.shifts, (_, was, new) => {
    is_manager or past_departure(before, was, now) == past_departure(after, new, now)
  })

  kept_departures =
    tx.keeps_rule("only the manager changes who is due to have left, or when", departures_stand)
  proved require kept_departures
}

fn has_started(shift: Shift?, now: Int) -> Bool { shift is some(found) and found.start <= now }

// Who is due to have left home for the shift by now, and when. It's none if nobody is yet.
fn past_departure(state: State, shift: Shift?, now: Int) -> (Text, Int)? {
  held = try shift
  habits = try state.habits.get(held.forecaster)
  left_at = held.start - habits.minutes_to_work
  if left_at <= now { (held.forecaster, left_at) } else { none }
}

// ## Consent

// A proposal is confirmed only as its parties agreed to it, and shifts change only as it says.
fn check_consent(before: State, after: State, edit tx: Tx) {
  terms_are_fixed = after.proposals.all_changes(before.proposals, (_, was, new) => {
    if was is some(open) { open.status is :pending and new?.edits == open.edits } else { true }
  })

  kept_terms_are_fixed =
    tx.keeps_rule("a proposal's edits never change, and it's decided once", terms_are_fixed)
  proved require kept_terms_are_fixed

  own_consent = after.proposals.all_changes(before.proposals, (_, was, new) => {
    proposal = new else return true
    proposal.consents.all(
      person => person == tx.user_id or (was is some(open) and open.consents.has(person))
    )
  })

  kept_own_consent = tx.keeps_rule("nobody consents for someone else", own_consent)
  proved require kept_own_consent

  is_agreed = after.proposals.all_changes(before.proposals, (_, _, new) => {
    not (new is some(proposal)
      and proposal.status is :confirmed
      and not proposal.has_every_consent())
  })

  kept_is_agreed = tx.keeps_rule("a confirmed proposal has every party's consent", is_agreed)
  proved require kept_is_agreed

  is_up_to_date = after.proposals.all_changes(before.proposals, (_, was, new) => {
    not (new?.status == :confirmed and was is some(open) and open.is_outdated(before))
  })

  kept_is_up_to_date = tx.keeps_rule("an outdated proposal is never confirmed", is_up_to_date)
  proved require kept_is_up_to_date

  is_authorized = after.shifts.all_changes(before.shifts, (id, was, new) => {
    tx.role >= manager_role or confirms(before, after, Edit { id, before: was, after: new })
  })

  kept_is_authorized =
    tx.keeps_rule("only the manager or a confirmed proposal changes a shift", is_authorized)
  proved require kept_is_authorized

  is_made_whole = after.proposals.all_changes(before.proposals, (_, _, new) => {
    proposal = new else return true
    proposal.status is not :confirmed or are_made(before, after, proposal.edits)
  })

  kept_is_made_whole = tx.keeps_rule("every edit of a confirmed proposal is made", is_made_whole)
  proved require kept_is_made_whole
}

// Whether this change confirms a proposal that has exactly this edit.
fn confirms(before: State, after: State, one: Edit) -> Bool {
  not after.proposals.all_changes(before.proposals, (_, _, new) => {
    not (new is some(proposal) and proposal.status is :confirmed and proposal.edits.has(one))
  })
}

// Whether each of these shifts was as its edit expects, and is now as an edit says.
fn are_made(before: State, after: State, edits: [Edit]) -> Bool {
  edits.all(one => {
    before.shifts.get(one.id) == one.before
      and edits.any(made => made.id == one.id and made.after == after.shifts.get(one.id))
  })
}

// ## Tiredness

// Only the judge can tell who is within the limit. It's asked about the whole proposal, so this
// also refuses all else that it does, such as a party who has no habits.
fn check_tiredness(before: State, after: State, now: Minute, edit tx: Tx) {
  is_judged = after.proposals.all_changes(before.proposals, (_, _, new) => {
    proposal = new else return true
    proposal.status is not :confirmed
      or (after.scoring is some(tables)
        and judge.problems_with(before, after, proposal.edits, tables, now).is_empty())
  })

  kept_is_judged = tx.keeps_rule("a proposal is confirmed only if the judge accepts it", is_judged)
  proved require kept_is_judged
}

// ## Staffing

fn check_staffing(before: State, after: State, now: Minute, edit tx: Tx) {
  // This can be broken by saving a shift, or by changing a forecaster.
  is_qualified = after.shifts.all_changes(before.shifts, (_, _, new) => {
    not (new is some(shift) and staffing.lacks_qualification(after, shift, now))
  })

  stays_qualified = after.forecasters.all_changes(before.forecasters, (id, _, _) => {
    staffing.problems_with_qualifications(after, id, now).is_empty()
  })

  kept_qualified =
    tx.keeps_rule("a forecaster is qualified for their shifts", is_qualified and stays_qualified)
  proved require kept_qualified

  in_one_place = after.shifts.all_changes(before.shifts, (id, _, new) => {
    not (new is some(shift) and staffing.clash(after, id, shift) is not none)
  })

  kept_in_one_place = tx.keeps_rule("nobody is in two places at once", in_one_place)
  proved require kept_in_one_place
}

// ## Time away

fn check_time_away(before: State, after: State, edit tx: Tx) {
  own_time_away = after.away.all_changes(before.away, (_, was, new) => {
    tx.role >= manager_role
      or ((was is none or was?.forecaster == tx.user_id)
        and (new is none or new?.forecaster == tx.user_id))
  })

  kept_own_time_away =
    tx.keeps_rule("only a forecaster or the manager changes their time away", own_time_away)
  proved require kept_own_time_away

  // This can be broken by saving a shift, or by saving a period.
  shifts_avoid_periods = after.shifts.all_changes(before.shifts, (_, _, new) => {
    not (new is some(shift) and staffing.is_holder_away(after, shift))
  })

  periods_avoid_shifts = after.away.all_changes(before.away, (_, _, new) => {
    new is not some(period) or staffing.problems_with_period(after, period).is_empty()
  })

  kept_time_away = tx.keeps_rule(
    "nobody is rostered while they're away",
    shifts_avoid_periods and periods_avoid_shifts,
  )
  proved require kept_time_away
}

// ## Cover

fn check_cover(before: State, after: State, now: Minute, edit tx: Tx) {
  // This can be broken by changing a shift, or a desk's handover. Taking away a qualification
  // that gives cover is refused by `check_staffing`, since its holder has a shift that isn't over.
  shifts_keep_cover = after.shifts.all_old_rows(
    before.shifts,
    shift => cover.lost_from(before, after, shift, now).is_empty(),
  )
  desks_keep_cover = after.desks.all_changes(before.desks, (code, _, _) => {
    after.desks.has(code) and cover.lost_at(before, after, code, now).is_empty()
  })

  kept_cover = tx.keeps_rule("a desk never loses cover", shifts_keep_cover and desks_keep_cover)
  proved require kept_cover
}
