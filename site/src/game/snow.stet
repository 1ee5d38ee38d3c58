// How the weather and the slides change the game's snow.
part of game

// After a storm or a wind, up to this many overloaded frosts crack by themselves, weakest first.
// The first that lets go of any snow is the last.
const chances_after_weather = 6

fn Game.bring_weather(edit self) {
  claim weather.is_weathered((old @mountain).pack, @mountain.pack)
  claim @mountain.today > old @mountain.today or identical(self, old self)

  while @mountain.today < @season.weathered_day(@day().sky) {
    @mountain.weather_until(@mountain.today + 1)
    sky = @mountain.winter[@mountain.today].sky
    if sky == :storm {
      @avalanche.bury_marks()
      @survey.fill_pits()
    }

    if sky is :storm | :wind { @unrest = chances_after_weather }
    @revision += 1
  }
}

fn Game.slide_by_itself(edit self) {
  // With no blow, a crack starts only in frost that the snow's own weight has overloaded.
  claim if old @avalanche.fracture is none and @avalanche.fracture is some(fracture) {
    fracture.crack.breaks is [first]
      and @mountain.frost_of(fracture.frost_day, first.cell) is some(weak)
      and weak.load > weak.strength
  }

  if @unrest == 0 or @season.is_rushing() or not @is_still() { return }
  @avalanche.strike(@mountain, terrain.far_corner / 2, grid.width, 0)
  @unrest = if @avalanche.is_still() { 0 } else { @unrest - 1 }
}

// Snow has left a cell only at the frost that a crack had broken there. Any other cell has gained
// today's debris, or nothing.
spec fn loses_only_cracked_snow(before: Game, after: Game) -> Bool {
  every cell in 0..cell_count {
    (was, now) = (before.mountain.pack.columns[cell], after.mountain.pack.columns[cell])
    is_topped(was, now, :debris, after.season.day)
      or (before.avalanche.fracture is some(fracture)
        and fracture.crack.breaks.any(broken => broken.cell == cell)
        and avalanche.has_failed_at(was, now, fracture.frost_day))
  }
}

spec fn is_news_of(event: Event, frost_day: Int) -> Bool {
  match event {
    :avalanche(day, _) | :whumpf(day) | :small_crack(day) => day == frost_day
    else => false
  }
}

fn Game.move_snow(edit self, seconds: F32) {
  claim loses_only_cracked_snow(old self, self)

  // A crack gets one piece of news as it stops, unless it's small and nobody is waiting to hear.
  claim if old @avalanche.fracture is some(was) and @avalanche.fracture is none {
    if old @line.is_answer_due or was.crack.breaks.size >= avalanche.smallest_slab {
      @events.last() is some(news)
        and identical(@events, old @events + [news])
        and is_news_of(news, was.frost_day)
    } else {
      identical(@events, old @events)
    }
  } else {
    identical(@events, old @events) and @line.is_answer_due == old @line.is_answer_due
  }

  if @avalanche.is_still() { return }
  @revision += 1
  release = @avalanche.step(edit @mountain, @season.day, seconds) else return
  if release.units > 0 { @unrest = 0 }
  if @line.answer(release) is some(news) { @events.push(news) }
}
