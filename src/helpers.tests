// Builders that the tests share.
import json
import ./clock { Time }
import ./fixture { Fixture }

pub fn at(text: Str) -> Time { Time.read(text) else panic("a test's time is valid") }

// Two halves of 20 minutes at 10:00 and 10:25, each with a break in the middle. `more` is any other
// fields, as JSON.
pub fn two_halves(more: Str = "") -> Fixture {
  fixture_from(
    `"periods": [{"start": "10:00", "minutes": 20, "breaks": [10]},`
      + `{"start": "10:25", "minutes": 20, "breaks": [10]}]`
      + if more.is_empty() { "" } else { ", {more}" }
  )
}

pub fn fixture_from(fields: Str) -> Fixture {
  json.decode_strict<Fixture>("\{\"date\": \"2027-03-06\", {fields}}")
}
