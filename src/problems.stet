// The reasons why a change that makes sense may still be refused.
import json { Json }
import server/http { Response }
import ./clock { Time }
import ./shifts { ShiftView }

pub type Problem =
  | not_qualified(AboutShift)
  | double_booked(Clash)
  | away(AboutShift)
  | uncovered(Gap)
  | habits_missing(AboutForecaster)
  | already_started(AboutShift)
  | too_late(AboutShift)
  | too_tiring(Overrun)

pub Problem is Json { tag = :member("type") }

pub data AboutShift { shift: ShiftView }
pub data AboutForecaster { forecaster: Text }

// A score says a lot about someone's habits, so it's left out unless the reader may see those.
pub data Overrun { shift: ShiftView, score: Int? = none, limit: Int }

pub data Clash { shift: ShiftView, other: ShiftView }
pub data Gap is Json { desk: Text, from: Time, to: Time }

// The forecaster whose score this gives away, if any.
pub spec fn Problem.scored_person(self) -> Text? {
  if self is :too_tiring(overrun) and overrun.score is not none {
    overrun.shift.forecaster
  } else {
    none
  }
}

pub const refused_status = 422
pub const refused_code: Str = "refused"

data Refusal is Json { error: Text, problems: List<Problem> }

pub fn refuse(take problems: List<Problem>) -> Response {
  http.json(refused_status, json.encode(Refusal { error: refused_code, problems }))
}

// For a question that makes no sense once the shift has started, so the error is named for that.
pub fn refuse_as_started(take shift: ShiftView) -> Response {
  problems: List<Problem> = [:already_started(AboutShift { shift })]
  http.json(refused_status, json.encode(Refusal { error: "already_started", problems }))
}
