// The mistakes that a record of a match can have.
import time
import ./clock { Time }
import ./fixture { max_hours_early }

// A problem, and the match that has it.
pub data BadMatch { date: time.Date, kickoff: Time, problem: Problem }

pub BadMatch is Shown {
  fn text(self) -> Text { "the match on {@date} at {@kickoff}: {@problem}" }
}

pub type Problem =
  | periods_overlap(start: Time)
  | past_midnight
  | too_early(at: Time)
  | before_last_match_ended
  | before_planned_match_ended
  | on_another_day
  | not_on_team(child: Text)
  | still_away(child: Text, until: Time)
  | outside_match(at: Time)  // A substitution is before the kickoff or after the end.
  | already_on(child: Text, at: Time)
  | not_on(child: Text, at: Time)
  | too_many_players(at: Time)
  | no_keeper(at: Time)
  | keeper_away(child: Text, at: Time)
  | substitute_away(child: Text, at: Time)

pub Problem is Shown {
  fn text(self) -> Text {
    match self {
      :periods_overlap(start) => "the period at {start} starts before the one before it has ended"
      :past_midnight => "the match runs past midnight"
      :too_early(at) => "{at} is more than {max_hours_early} hours before the kickoff, "
        + "and times are on the 24-hour clock"
      :before_last_match_ended => "it starts before another recorded match has ended"
      :before_planned_match_ended => "it starts before another planned match has ended"
      :on_another_day => "it isn't on the same day as the next match"
      :not_on_team(child) => "{child} isn't on the team that day"
      :still_away(child, until) =>
        "an earlier match has {child} away until {until}, " + "so list that here too"
      :outside_match(at) => "the substitution at {at} isn't during the match"
      :already_on(child, at) => "{child} is already on the field at {at}"
      :not_on(child, at) => "{child} isn't on the field at {at}"
      :too_many_players(at) => "there are too many players on the field at {at}"
      :no_keeper(at) => "nobody is in goal at {at}"
      :keeper_away(child, at) => "{child} is in goal at {at}, but isn't available"
      :substitute_away(child, at) => "{child} comes on at {at}, but isn't available"
    }
  }
}
