fn run(edit season: Season, seconds: Int) {
  for _ in 0..seconds * 10 { season.step(0.1) }
}

test "the first weeks rush by, and then time slows down" {
  var season = Season()
  run(edit season, 13)
  expect season.is_rushing()
  run(edit season, 30)
  expect season.day == first_lived_day
}

test "a storm lands by day, and frost by night" {
  var season = Season()
  season.skip_rush()
  expect season.weathered_day(:storm) == 39
  run(edit season, 25)
  expect season.weathered_day(:storm) == 40 and season.weathered_day(:frost) == 39
  run(edit season, 25)
  expect season.weathered_day(:frost) == 40
}

test "a rest ends at sunrise" {
  var season = Season()
  season.skip_rush()
  season.rest()
  run(edit season, 7)
  expect season.day == 41 and season.hour < morning and not season.is_resting
}

test "the winter ends after its last day" {
  var season = Season()
  season.skip_rush()
  run(edit season, 18 * day_seconds)
  expect not season.is_over()
  run(edit season, 2 * day_seconds)
  expect season.is_over() and season.day == winter_days - 1
}
