// The terms that the claims on `Offer.options` use.
part of options

spec fn Offer.is_colleague(self, person: Str) -> Bool {
  @state.forecasters.row(person) is not none and person != @shift.forecaster
}

spec fn Offer.is_gift(self, change: Change) -> Bool {
  change is :give(give) and give.shift == @id and @is_colleague(give.to)
}

spec fn Offer.is_swap_within(self, days: Int, change: Change) -> Bool {
  change is :swap(swap)
    and swap.shift == @id
    and @state.shifts.row(swap.other) is some(other)
    and @is_colleague(other.forecaster)
    and (other.start - @shift.start).abs() <= days * 24 * 60
}

spec fn Offer.is_accepted(self, change: Change) -> Bool {
  changes.resolve(@state, [change], unsaved_batch, @now) returns edits
    and judge.is_acceptable(@state, @state.edited(edits), edits, @tables, @now)
}

spec fn Offer.shows_its_edits(self, option: Option) -> Bool {
  option.changes.size == 1
    and changes.resolve(@state, [option.changes[0]], unsaved_batch, @now) returns edits
    and option.edits == edits.map(one => one.view())
}

spec fn is_listed(options: [Option], change: Change) -> Bool {
  any option in options { option.changes.size == 1 and option.changes[0] == change }
}

spec fn is_ruled_out(ruled_out: [RuledOut], person: Str) -> Bool {
  any one in ruled_out { one.forecaster == person }
}

spec fn has_only_scores_of(person: Str, ruled_out: [RuledOut]) -> Bool {
  every one in ruled_out {
    every problem in one.problems {
      if problem.scored_person() is some(scored) { scored == person }
    }
  }
}

// Each of these people, and nobody else, is either offered the shift or ruled out.
spec fn Offer.are_gifts_to(
  self,
  people: [Colleague],
  options: [Option],
  ruled_out: [RuledOut],
) -> Bool {
  (every option in options { @shows_its_edits(option) })
    and (every change: Change {
      is_listed(options, change)
        == (change is :give(give)
          and give.shift == @id
          and @is_accepted(change)
          and any one in people { one.id == give.to })
    })
    and every person: Text {
      is_ruled_out(ruled_out, person)
        == (not @is_accepted(@gift_to(person)) and any one in people { one.id == person })
    }
}
