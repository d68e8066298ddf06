import random
import ./samples { example_tables, march, night, shift, usual }

fn scored(shifts: [Shift]) -> List<Scored> {
  project(shifts.map(one => (Text(), one)), usual, example_tables())
}

test "the fourth night in a row is over the example's limit of 10" {
  found = scored([night(2), night(3), night(4), night(5)])
  expect found.map(one => one.score()) == [7, 8, 9, 11]
  expect found[3].points == Breakdown { shortfall: 8, stretch: 0, hour: 3 }
  expect found.map(one => one.starts_recovered) == [true, false, false, false]
}

test "shifts with a short break between them are one stretch, though no sleep is lost" {
  morning = shift("ann", "02T08:30", "02T12:00")
  joined = scored([morning, shift("ann", "02T18:59", "02T21:30")])[1]
  expect joined.stretch_minutes == 14 * 60 and joined.score() == 4 and not joined.starts_recovered

  apart = scored([morning, shift("ann", "02T19:00", "02T21:30")])[1]
  expect apart.stretch_minutes == 210 and apart.score() == 0 and apart.starts_recovered
}

test "an hour counts if any minute of it is on duty, by the office's clock" {
  expect scored([shift("ann", "02T14:00", "02T22:00")])[0].points.hour == 0
  expect scored([shift("ann", "02T14:00", "02T22:01")])[0].points.hour == 1
  expect scored([shift("ann", "02T05:59", "02T14:00")])[0].points.hour == 3
  expect scored([shift("ann", "29T06:00", "29T14:00")])[0].points.hour == 0
  expect scored([shift("ann", "28T00:30", "28T01:01")])[0].points.hour == 3
}

test "the worst hour counts until a full break, and no longer" {
  small_hours = shift("ann", "02T02:00", "02T04:00")
  expect scored([small_hours, shift("ann", "02T10:59", "02T12:00")])[1].points.hour == 3
  expect scored([small_hours, shift("ann", "02T11:00", "02T12:00")])[1].points.hour == 0
}

test "an empty roster has no scores" { expect scored([]).is_empty() }

// This doesn't look at how a score is made, so it holds any new part of one to the same law.
test "the same duty gets the same scores, however it's cut into shifts" (seed: u64) {
  var rng = random.new(seed)
  var whole = List<Shift>(), pieces = List<Shift>(), end = march("25T00:00")
  for _ in 0..4 {
    start = end + rng.below(2_000)
    end = start
    for _ in 0..=rng.below(3) {
      piece = Shift { desk: "taf", forecaster: "ann", start: end, end: end + 15 + rng.below(466) }
      pieces.push(piece)
      end = piece.end
    }

    whole.push(Shift { desk: "taf", forecaster: "ann", start, end })
  }

  in_pieces = scored(pieces)
  for one in scored(whole) {
    expect in_pieces.first_where(piece => piece.shift.end == one.shift.end)?.points == one.points
  }
}
