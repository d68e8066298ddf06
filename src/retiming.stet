// Writes a list of changes again, so that one shift has other times and the rest come out as they
// did. It judges nothing. The search for a later start uses it to write the proposals that it
// tries.
import ./changes { Add, Change, Retime }
import ./clock { Minute, Time }
import ./shifts { Edit, Shift }
import ./state { State }

// Some changes, and the edits that `changes.resolve` made of them for this State, batch and minute.
pub data Resolved { state: read State, batch: Str, now: Minute, changes: [Change], edits: [Edit] }

// A shift on the roster only takes one more `retime`. But no change can name a shift that the list
// adds, so for one of those, the change that adds it is written afresh.
pub fn Resolved.retimed(self, take times: Retime) -> List<Change> {
  add = @add_for(times.shift) else return @changes + [:retime(times)]
  position = changes.added_position(@batch, times.shift) else panic("the list adds that shift")
  var written = if @changes[position] is :leave_early(leave) {
    @without_leaving(leave.shift)
  } else {
    copy @changes
  }

  (start, end) = (times.start else add.start, times.end else add.end)
  written[position] = :add(Add { ..add, start, end })
  written
}

// A `leave_early` can't give the colleague times of their own, so this comes to the same edits with
// none for the shift `id`. It keeps the list's others as their proposer wrote them, unless a relief
// gets in the way, which can happen in two ways:
//
// - Another `leave_early` from this shift brought a relief in early, and no longer would.
// - This shift's times partway through the list decided whether it was somebody's relief.
//
// A later change may undo the difference, so the only sure test is to resolve the list again.
fn Resolved.without_leaving(self, id: Str) -> List<Change> {
  brief = @spelled_out(other => other == id)
  if @has_same_edits_as(brief) { brief } else { @spelled_out(_ => true) }
}

fn Resolved.has_same_edits_as(self, other: [Change]) -> Bool {
  edits = changes.resolve(@state, other, @batch, @now) catch _ { return false }
  edits.size == @edits.size and edits.all(one => @edits.has(one))
}

// Sets the chosen shifts' times with `retime`s and `add`s alone. Any more changes that this needs
// go last, so that every added shift keeps its id.
fn Resolved.spelled_out(self, is_chosen: fn(Str) -> Bool) -> List<Change> {
  retimes = @edits.filter_map(one => if is_chosen(one.id) { retime_for(one) } else { none })
  var written = copy @changes
  for position, change in @changes {
    id = match change {
      :retime(retime) => retime.shift
      :leave_early(leave) => leave.shift
      else => continue
    }

    if not is_chosen(id) { continue }
    written[position] = if @add_for(changes.added_id(@batch, position)) is some(add) {
      :add(add)
    } else {
      // If the shift ends up dropped or at its old times, an empty `retime` holds the position.
      :retime(retimes.first_where(times => times.shift == id) else Retime { shift: id })
    }
  }

  for times in take retimes { written.push_unique(:retime(times)) }
  written
}

// The `add` that would make this shift, if it's one that the list adds.
fn Resolved.add_for(self, id: Str) -> Add? {
  one = try @edits.first_where(each => each.before is none and each.id == id)
  Shift { desk, forecaster, start, end } = try one.after
  Add { desk, forecaster, start: Time(start), end: Time(end) }
}

// The `retime` for whichever of a shift's times the edit moves, if it moves any.
fn retime_for(one: Edit) -> Retime? {
  (was, new) = (try one.before, try one.after)
  if new.start == was.start and new.end == was.end { return none }
  Retime {
    shift: one.id,
    start: if new.start == was.start { none } else { Time(new.start) },
    end: if new.end == was.end { none } else { Time(new.end) },
  }
}
