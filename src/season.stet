// All that a coach supplies: the policy, the children and the matches.
import format
import json { Json }
import time
import ./clock { Length }
import ./fixture { Fixture }
import ./guarantee { Policy }
import ./sheet { TeamSheet }
import ./timeline

pub data Season is Json {
  policy: Policy,
  children: List<Child>,
  matches: List<PlayedMatch> = [],  // These may be in any order.
  next: Fixture? = none,            // The match to plan.
  later: List<Fixture> = [],        // Those after it that day, in any order.
}
  where every i in 0..children.size {
    every j in 0..i { children[i].name != children[j].name }
  }, "two children have the same name"

pub data Child is Json {
  name: Text,
  daily_limit: Length? = none,     // If the league has one too, the lower applies.
  limit_from: time.Date? = none,   // The first day of their own limit.
  limit_until: time.Date? = none,  // The last day of it.
  joined: time.Date? = none,       // The first day on the team.
  left: time.Date? = none,         // The last day on the team.
}
  where not name.is_blank(), "a child needs a name",
    if joined is some(first) and left is some(last) { first <= last },
    "a child can't leave before joining",
    if limit_from is some(first) and limit_until is some(last) { first <= last },
    "a limit can't end before it begins",
    if daily_limit is none { limit_from is none and limit_until is none },
    "limit_from and limit_until need a daily_limit"

pub data PlayedMatch is Json { fixture: format.Flat<Fixture>, sheet: format.Flat<TeamSheet> }

pub fn PlayedMatch.new(take fixture: Fixture, take sheet: TeamSheet) -> PlayedMatch {
  PlayedMatch { fixture: format.Flat(fixture), sheet: format.Flat(sheet) }
}

// The minutes of play in which the child was there, and the sheet has them on.
pub spec fn PlayedMatch.played_by(self, child: Text) -> Int {
  timeline.minutes_of_play(@fixture.value)
    .count(minute => @fixture.value.is_there(child, minute) and @sheet.value.has_on(child, minute))
}

// No substitution puts a child on the field whose minutes there wouldn't start to count.
pub spec fn PlayedMatch.counts_substitutes(self) -> Bool {
  every made in @sheet.value.substitutions {
    made.brings_on_those_there(@fixture.value, timeline.minutes_of_play(@fixture.value))
  }
}

// A child's minutes in all of one day's matches.
pub spec fn played_on(matches: [PlayedMatch], date: time.Date, child: Text) -> Int {
  matches.sum(played => if played.fixture.value.date == date { played.played_by(child) } else { 0 })
}

// An unknown field is refused, since a misspelled `daily_limit` would otherwise mean no limit.
pub fn read(source: [u8]) -> Season fails json.Error { json.decode_strict<Season>(source) }

pub fn Season.matches_in_order(self) -> List<PlayedMatch> {
  @matches.sorted_by(played => played.fixture.value.place_in_season())
}

// The children who are on the team on that day.
pub fn Season.squad(self, date: time.Date) -> List<Child> {
  claim result == @children.filter(child => child.is_on_team(date))

  @children.filter(child => (child.joined else date) <= date <= (child.left else date))
}

pub spec fn Child.is_on_team(self, date: time.Date) -> Bool {
  has_yet_to_join = @joined is some(first) and date < first
  has_left = @left is some(last) and last < date
  not has_yet_to_join and not has_left
}

spec fn Child.own_limit_on(self, date: time.Date) -> Length? {
  has_yet_to_begin = @limit_from is some(first) and date < first
  has_ended = @limit_until is some(last) and last < date
  if has_yet_to_begin or has_ended { none } else { @daily_limit }
}

// The most that the child may play on that day.
pub fn Child.limit_under(self, policy: Policy, date: time.Date) -> Length? {
  claim (result is none) == (@own_limit_on(date) is none and policy.daily_limit is none)
  claim if @own_limit_on(date) is some(own) { result is some(limit) and limit <= own }
  claim if policy.daily_limit is some(league) { result is some(limit) and limit <= league }
  claim result == @own_limit_on(date) or result == policy.daily_limit

  if not (@limit_from else date) <= date <= (@limit_until else date) { return policy.daily_limit }
  own = @daily_limit else return policy.daily_limit
  min(own, policy.daily_limit else own)
}
