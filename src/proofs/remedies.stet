// The terms that the search's steps use, to prove the claim on `suggest`.
part of remedies

spec fn Search.is_drafted(self, plan: Plan) -> Bool {
  1 <= plan.changes.size <= most_proposed
    and changes.resolve(@state, plan.changes, @batch, @now) returns edits
    and edits == plan.edits
    and identical(@state.edited(edits), plan.after)
}

spec fn Search.is_acceptable(self, plan: Plan) -> Bool {
  judge.is_acceptable(@state, plan.after, plan.edits, @tables, @now)
}

spec fn keeps_parties(plan: Plan, earlier: Plan) -> Bool {
  every person in judge.parties(earlier.edits) { judge.parties(plan.edits).has(person) }
}

spec fn Search.is_mended(self, goal: Goal, plan: Plan, earlier: Plan) -> Bool {
  @is_drafted(plan)
    and keeps_parties(plan, earlier)
    and (if goal.still_tired.is_empty() { @is_acceptable(plan) })
}
