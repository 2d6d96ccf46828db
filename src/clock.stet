// Times of day, to the minute, as a coach reads them from a watch.

pub const minutes_in_day = 24 * 60

// Minutes since midnight. A time also names the minute that begins then, so a child who is on the
// field from 10:00 to 10:02 plays the minutes 10:00 and 10:01.
pub type Minute = Int where 0 <= it <= minutes_in_day

// A length of time that fits in one day.
pub type Length = Int where 0 <= it <= minutes_in_day

// A time that is read and written as "09:30", on the 24-hour clock.
pub data Time { minute: Minute }

pub const start_of_day = Time { minute: 0 }
pub const end_of_day = Time { minute: minutes_in_day }

pub Time is Shown {
  fn text(self) -> Text { "{(@minute / 60).zero_pad(2)}:{(@minute % 60).zero_pad(2)}" }
}

pub Time is FromText {
  misfit = "must be a time on the 24-hour clock, such as 09:30"

  fn read(text: Str) -> Time? {
    (hour_digits, some(minute_digits)) = text.cut(':') else return none
    if hour_digits.size > 2 or minute_digits.size != 2 { return none }
    hour = try hour_digits.parse_digits(10)
    minute = try minute_digits.parse_digits(10)
    if hour > 24 or minute > 59 { return none }
    Time { minute: try Minute.of(hour * 60 + minute) }
  }
}

test "a time reads back as it was written" (time: Time) { expect Time.read("{time}") == time }

test "an hour may have one digit" { expect Time.read("9:05") == Time { minute: 545 } }

test "what isn't a time is refused" {
  expect Time.read(each("", "10", "10:5", "10:60", "24:01", ":30", "-1:30", "10:00:00")) is none
}
