// The mistakes that a record of a match can have.
import ./clock { Time }

pub type Problem = periods_overlap(start: Time) | past_midnight

pub Problem is Shown {
  fn text(self) -> Text {
    match self {
      :periods_overlap(start) => "the period at {start} starts before the one before it has ended"
      :past_midnight => "the match runs past midnight"
    }
  }
}
