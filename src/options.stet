// Finds who can take a shift, by asking the judge about each gift and swap. Nothing here saves
// anything.
part proofs/options

import error
import json { Json }
import unicode
import server/http { Request, Response, SignedIn }
import server/verbs { Verbs }
import ./access { Viewer }
import ./assessments
import ./changes { Change, Give, Swap, unsaved_batch }
import ./clock { Minute, minutes_per_day }
import ./judge
import ./outlook
import ./problems { Problem }
import ./scoring { Tables }
import ./shifts { Edit, EditView, Shift }
import ./state { database, State }

pub fn add_routes(edit router: http.Router<Text>) {
  // Judging hundreds of swaps can take more than a request's usual CPU time, on a long roster.
  router.with(http.Options { slow: :finish }, group => group.read("GET /shifts/:id/options", show))
}

type Days = Int where 1 <= it <= 14
data Window is http.Query { days: Days = 7 }

data Options is Json { options: List<Option>, ruled_out: List<RuledOut> }
data RuledOut { forecaster: Text, name: Text, problems: List<Problem> }

type Kind = give | swap
Kind is Json

data Option {
  kind: Kind,
  forecaster: Text,
  name: Text,
  changes: List<Change>,
  edits: List<EditView>,
}

Option is Json { kind as "type" }

fn show(caller: SignedIn<Text>, request: Request, id: Str, window: Window) -> Response {
  now = clock.minute_of(Clock.now())
  database.read(request, state => {
    viewer = access.viewer(state, caller)
    shift = error.found(state.shifts.get(id))
    viewer.require_options_of(shift.forecaster)
    tables = outlook.tables_of(state)
    if shift.start <= now { return problems.refuse_as_started(shift.view(id)) }
    http.json_of(200, Offer { state, id, shift, tables, now }.options(viewer, window.days))
  })
}

// A shift that its holder would like to hand on.
type Offer { state: read State, id: Str, shift: read Shift, tables: read Tables, now: Minute }

data Colleague { id: Text, name: Text }

fn Offer.options(self, viewer: Viewer, days: Days) -> Options {
  // The options are exactly the gifts, and the swaps in the window, that the judge accepts.
  claim if succeeds {
    every change: Change {
      is_listed(result.options, change)
        == ((@is_gift(change) or @is_swap_within(days, change)) and @is_accepted(change))
    }
  }

  // Each is one change, and shows the edits that it comes to.
  claim if succeeds {
    every option in result.options { @shows_its_edits(option) }
  }

  // A colleague is ruled out exactly if the judge wouldn't let them be given the shift.
  claim if succeeds {
    every person: Text {
      is_ruled_out(result.ruled_out, person)
        == (@is_colleague(person) and not @is_accepted(@gift_to(person)))
    }
  }

  // There's no score but the viewer's own, unless they're the manager.
  claim if succeeds and not viewer.is_manager { has_only_scores_of(viewer.id, result.ruled_out) }

  reach = days * minutes_per_day
  window = @state.shifts_starting(@shift.start - reach, @shift.start + reach)
  colleagues = @colleagues()

  // The sorts are stable, so ties stay in order of name.
  var gifts = @gifts(viewer, colleagues)
  gifts.options.sort_by(gift => minutes_of(gift.forecaster, window))
  Options { options: gifts.options + @swaps(colleagues, window), ruled_out: gifts.ruled_out }
}

// Every forecaster but the holder, in order of name.
fn Offer.colleagues(self) -> List<Colleague> {
  claim every person: Text {
    (any one in result { one.id == person }) == @is_colleague(person)
  }

  everyone = @state.forecasters.all().to_list()
  prove every person: Text {
    if @state.forecasters.row(person) is some(found) { everyone.has((person, found)) }
  }

  everyone
    .filter(((id, _)) => id != @shift.forecaster)
    .map(((id, forecaster)) => Colleague { id, name: forecaster.name })
    .sorted_by(colleague => unicode.name_key(colleague.name))
}

fn minutes_of(forecaster: Str, window: [(Text, Shift)]) -> Int {
  window.sum(((_, shift)) => if shift.forecaster == forecaster {
    shift.end - shift.start
  } else {
    0
  })
}

fn Offer.gift_to(self, person: Str) -> Change { :give(Give { shift: @id, to: person }) }

// Each colleague can either be given the shift, or is ruled out.
fn Offer.gifts(self, viewer: Viewer, colleagues: [Colleague]) -> Options {
  claim if succeeds { @are_gifts_to(colleagues, result.options, result.ruled_out) }
  claim if succeeds and not viewer.is_manager { has_only_scores_of(viewer.id, result.ruled_out) }

  var options = List<Option>(), ruled_out = List<RuledOut>()
  for at, colleague in colleagues {
    invariant @are_gifts_to(colleagues[..at], options, ruled_out)
    invariant if not viewer.is_manager { has_only_scores_of(viewer.id, ruled_out) }

    change = @gift_to(colleague.id)
    edits = changes.resolve(@state, [change], unsaved_batch, @now)
    found = assessments.verdict(@state, viewer, edits, @tables, @now).problems
    if found.is_empty() {
      options.push(colleague.option(:give, change, edits))
    } else {
      ruled_out.push(RuledOut { forecaster: colleague.id, name: colleague.name, problems: found })
    }
  }

  Options { options, ruled_out }
}

// The nearest start comes first, and then the earlier.
fn Offer.swaps(self, colleagues: [Colleague], window: [(Text, Shift)]) -> List<Option> {
  claim if succeeds {
    every option in result { @shows_its_edits(option) }
  }

  claim if succeeds {
    every change: Change {
      is_listed(result, change)
        == (change is :swap(swap)
          and swap.shift == @id
          and @is_accepted(change)
          and any row in window {
            row.0 == swap.other and any one in colleagues { one.id == row.1.forecaster }
          })
    }
  }

  candidates = colleagues
    .flat_map(colleague => window.filter_map(((id, other)) => {
      if other.forecaster == colleague.id { (colleague, id, other.start) } else { none }
    }))
    .sorted_by(((_, _, start)) => ((start - @shift.start).abs(), start))

  var options = List<Option>()
  for at, (colleague, other, _) in candidates {
    invariant every asked: Change {
      is_listed(options, asked)
        == (asked is :swap(swap)
          and swap.shift == @id
          and @is_accepted(asked)
          and any done in candidates[..at] { done.1 == swap.other })
    }

    change = Change.swap(Swap { shift: @id, other })
    edits = changes.resolve(@state, [change], unsaved_batch, @now)
    if judge.problems_with(@state, @state.edited(edits), edits, @tables, @now).is_empty() {
      options.push(colleague.option(:swap, change, edits))
    }
  }

  options
}

fn Colleague.option(self, kind: Kind, take change: Change, edits: [Edit]) -> Option {
  Option {
    kind,
    forecaster: @id,
    name: @name,
    changes: [change],
    edits: edits.map(one => one.view()),
  }
}
