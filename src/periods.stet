// Periods of time away, and how they're shown to a client.
import json { Json }
import ./clock { Minute, minutes_per_day, Time }
import ./shifts { Shift }

pub const longest_period = 366 * minutes_per_day

// It includes `from`, but not `to`. The whole office can see it, so it has no reason.
pub data Period { forecaster: Text, from: Minute, to: Minute }
  where 1 <= to - from <= longest_period

// The commute doesn't count, so a shift may end as a period starts.
pub fn Period.overlaps(self, shift: Shift) -> Bool { @from < shift.end and shift.start < @to }

pub data PeriodView is Json { id: Text, forecaster: Text, from: Time, to: Time }

pub fn Period.view(self, id: Str) -> PeriodView {
  PeriodView { id, forecaster: @forecaster, from: Time(@from), to: Time(@to) }
}
