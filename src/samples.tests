// Data that several modules' tests share.
import json
import ./scoring { Tables }

pub const example_scoring: Str = embed "../examples/scoring.json"

pub fn example_tables() -> Tables {
  json.try_decode<Tables>(example_scoring) else panic("examples/scoring.json can't be read")
}
