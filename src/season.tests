import ./helpers { after_comma, march }

fn season_with(children: Str, more: Str = "") -> Season {
  policy = `{"team_size": 2, "guarantee_percent": 50}`
  read("\{\"policy\": {policy}, \"children\": [{children}]{after_comma(more)}}")
}

test "a match's fixture and team sheet are written as one object" {
  played = `{"date": "2027-03-06", "periods": [{"start": "10:00", "minutes": 20}], "starters": []}`
  season = season_with(`{"name": "Ana"}`, "\"matches\": [{played}]")
  expect season.matches[0].fixture.value.periods[0].minutes == 20

  misspelled = played.replace(`"starters"`, `"injurys": [], "starters"`)
  expect season_with("", "\"matches\": [{misspelled}]") fails json.Error { .. }
}

test "a list of children that makes no sense is refused" {
  children = each(
    `{"name": "Ana"}, {"name": "Ana"}`,
    `{"name": " "}`,
    `{"name": "Ana", "daily_limt": 30}`,
    `{"name": "Ana", "daily_limit": -1}`,
    `{"name": "Ana", "joined": "2027-03-07", "left": "2027-03-06"}`,
    `{"name": "Ana", "daily_limit": 10, "limit_from": "2027-03-07", "limit_until": "2027-03-06"}`,
    `{"name": "Ana", "limit_from": "2027-03-06"}`,
    `{"name": "Ana", "limit_until": "2027-03-06"}`,
  )
  expect season_with(children) fails json.Error { .. }
}

test "a child is in the squad from the day they join to the day they leave" {
  season = season_with(`{"name": "Ana", "joined": "2027-03-06", "left": "2027-03-07"}`)
  (day, size) = each((5, 0), (6, 1), (7, 1), (8, 0))
  expect season.squad(march(day)).size == size
}
