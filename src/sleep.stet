// Estimates the sleep that a roster allows.
import json { Json }
import ./clock { WallTime }

pub type CommuteMinutes = Int where 0 <= it <= 360

// What a forecaster says about themselves. Their usual hours are also the sleep that they need.
pub data Habits {
  minutes_to_work: CommuteMinutes,
  minutes_home: CommuteMinutes,
  bedtime: WallTime,
  wake_time: WallTime,
} where 4 * 60 <= bedtime.minutes_until(wake_time) <= 12 * 60, "usual sleep must be 4 to 12 hours"

pub Habits is Json
