// One winter on one mountain. Nothing here draws, so it can all be tested without a GPU.
import shading { Vec2 }
import ./avalanche { Avalanche }
import ./blows { Blow, Cause, Line, blow_of, has_struck_in_turn }
import ./event { Event }
import ./family { Cub, Family }
import ./mountain { Mountain }
import ./rules/column { is_topped }
import ./rules/grid { Cell, cell_count }
import ./rules/rescue { Rescue }
import ./season { Season }
import ./snowballs { Snowballs, has_thrown }
import ./survey { Danger, Pit, Survey }
import ./terrain
import ./tumbles { Tumbles, is_by_trailhead_or_cave, is_fair, is_sheltered }
import ./weather { Day }
import ./yeti { Yeti, trailhead }

// A rescue can be lost, and free play can't.
pub type Kind = rescue | free

spec fn is_news_of(event: Event, frost_day: Int) -> Bool {
  match event {
    :avalanche(day, _) | :whumpf(day) | :small_crack(day) => day == frost_day
    else => false
  }
}

// `revision` goes up whenever the snow may have changed. `unrest` is how many more chances the
// latest snow has to slide under its own weight. `next_throw` waits while the yeti digs or stomps.
// `rescue` is none in free play.
pub type Game {
  pub readonly seed: Int,
  pub readonly mountain: Mountain,
  pub readonly season: Season = Season(),
  pub readonly avalanche: Avalanche = Avalanche(),
  pub readonly yeti: Yeti = Yeti(trailhead),
  pub readonly family: Family,
  pub readonly rescue: Rescue? = none,
  pub readonly snowballs: Snowballs = Snowballs(),
  pub readonly tumbles: Tumbles = Tumbles(),
  pub readonly revision: Int = 0,
  pub readonly survey: Survey = Survey(),
  unrest: Int = 0,
  line: Line = Line(),
  next_throw: Vec2? = none,
  events: List<Event> = [],
}
  // Once the mountain is still, every unit of snow that has fallen is lying on it.
  claim if @avalanche.is_still() {
    @mountain.pack.columns.sum(stack => stack.depth) == @mountain.pack.fallen
  }
  claim @avalanche.carries(@mountain.pack) and @mountain.pack.airborne == 0
  // "Below" goes by the terrain's own heights.
  claim @mountain.pack.altitudes == @mountain.land.altitudes()
  claim @survey.is_true_of(@mountain, @revision)
  // An answer that's due has a crack to wait for, and is given only as snow moves.
  claim @line.is_true_of(@avalanche)
  claim every method except [step, move_snow] {
    if old @line.is_answer_due { @line.is_answer_due }
  }
  // Nothing else drops a waiting blow, or makes one up.
  claim every method except [step, move_snowballs, move_yeti, deal, strike_blows] {
    identical(@line.waiting, old @line.waiting)
  }
  // Only the weather and the slides change the snow, and never without a new revision.
  claim every method except [step, bring_weather, move_snow] { identical(@mountain, old @mountain) }
  claim every method {
    @revision > old @revision
      or (@revision == old @revision and identical(@mountain, old @mountain))
  }
  // No order, blow or weather puts a cub on the yeti, or takes one off.
  claim every method except [step, move_family, play_freely] {
    @family.cubs.size == old @family.cubs.size and every k, was in old @family.cubs {
      (@family.cubs[k].plight == :riding) == (was.plight == :riding)
    }
  }
  // A rescue has no peeking, and none of its snowballs flies more than 40 cells.
  claim if @rescue is not none {
    not @survey.is_peeking
      and every flight in @snowballs.flying { not ((flight.to - flight.from).length() > 40) }
  }
  // Until a rescue is lost, its score is true of the yeti and the cubs.
  claim if @rescue is some(rescue) and rescue.outcome is none | some(:won(_)) {
    keeps_turns(@family, rescue, @season.day)
      and (rescue.outcome is not none or rescue.hearts == 3 - @tumbles.count)
  }
  claim if @rescue?.outcome == :out_of_hearts { @tumbles.count >= 3 }
  // Nothing sweeps a rescue's yeti away within seven cells of the trailhead or the cave.
  claim every method {
    if old @rescue is not none and is_by_trailhead_or_cave(old @yeti.spot, old @family.cave) {
      @tumbles.count == old @tumbles.count and (old @yeti.is_caught() or not @yeti.is_caught())
    }
  }
  // No slide sweeps the yeti away twice, and none is spent before it has let go.
  claim every method { is_fair(old @tumbles, @tumbles, old @yeti.spot, @avalanche) }
  claim @tumbles.spent_slides <= @avalanche.latest_slide
  // A rescue ends once, and nothing afterwards changes its result.
  claim every method except [play_freely] {
    (@rescue is none) == (old @rescue is none)
      and if (old @rescue)?.outcome is not none { identical(@rescue, old @rescue) }
  }

// The cubs come left, right and middle. Those on the score are home, and no other is on the
// mountain before its turn and its day.
spec fn keeps_turns(family: Family, rescue: Rescue, day: Int) -> Bool {
  family.cubs is [left, middle, right] and every turn, cub in [left, right, middle] {
    (cub.plight == :home) == (turn < rescue.homecomings.size)
      and (cub.plight == :absent or (turn <= rescue.homecomings.size and day >= 40 + 4 * turn))
  }
}

pub fn Game.new(seed: Int, kind: Kind = :free) -> Game {
  mountain = Mountain(seed)
  match kind {
    :rescue => Game { seed, family: Family(mountain.land, :absent), rescue: Rescue(), mountain }
    :free => Game { seed, family: Family(mountain.land), mountain }
  }
}

pub fn Game.has_ended(self) -> Bool { @rescue?.outcome is not none }

// The day on which the next cub turns up, while a rescue has none out.
pub fn Game.next_cubs_day(self) -> Int? {
  day = (try @rescue).arrival_day()
  if @season.day < day and not @has_ended() { day } else { none }
}

// Goes on from a rescue that has ended, on the snow as it lies.
pub fn Game.play_freely(edit self) {
  claim if old @has_ended() {
    @rescue is none
      and every cub in @family.cubs { cub.plight is :home | :stranded }
      and if @survey.reading is some(last) { last.load == 220 }
  } else {
    identical(self, old self)
  }

  if not @has_ended() { return }
  @rescue = none
  @family.strand()
  @season.wake()
  @read_pit(0)
}

pub fn Game.day(self) -> Day { @mountain.winter[@season.day] }

fn Game.is_still(self) -> Bool { @avalanche.is_still() and @line.waiting.is_empty() }

pub fn Game.can_throw(self) -> Bool { @snowballs.left > 0 and not @yeti.is_caught() }

// Where a snowball would land, if the yeti threw it now.
fn Game.landing(self, aim: Vec2) -> Vec2 {
  claim if @rescue is none or (aim - @yeti.spot).length() <= 40 { identical(result, aim) }

  if @rescue is none { aim } else { snowballs.within_reach(@yeti.spot, aim) }
}

pub fn Game.take_events(edit self) -> List<Event> { replace(edit @events, []) }

pub fn Game.danger_at(self, cell: Cell) -> Danger { survey.danger_at(cell, @mountain, @family) }

pub fn Game.open_pit(self) -> Pit? { @survey.open_pit(@mountain, @yeti, @family) }

// What the player can ask for.
pub type Order = walk_to(spot: Vec2) | throw_at(spot: Vec2) | halt | dig | peek | stomp | rest

pub fn Game.obey(edit self, order: Order) {
  // No order cracks or moves any snow by itself.
  claim identical(@avalanche, old @avalanche) and @unrest == old @unrest

  // A throw flies at once, or takes the place of any that's waiting. No other order touches either.
  claim if order is :throw_at(spot) and old @snowballs.left > 0 and not old @yeti.is_caught() {
    if old @yeti.is_free() {
      has_thrown(old @snowballs, @snowballs, @landing(spot))
    } else {
      identical(@next_throw, some(spot)) and identical(@snowballs, old @snowballs)
    }
  } else {
    identical(@next_throw, old @next_throw) and identical(@snowballs, old @snowballs)
  }

  // With no cub out, a rescue's rest ends on the day that the next one turns up. Any other rest
  // ends at the next sunrise.
  claim if order == :rest {
    if old @rescue is some(rescue)
        and rescue.outcome is none
        and old @season.day < 40 + 4 * rescue.homecomings.size {
      @season.waking_day() == 40 + 4 * rescue.homecomings.size
    } else {
      @season.waking_day() == @season.day + 1
    }
  }

  if order == :peek and @rescue is not none { return }
  @season.wake()
  match order {
    :walk_to(spot) => @yeti.lead_to(spot)
    :throw_at(spot) => if @can_throw() {
      @next_throw = spot
      @throw_when_free()
    }
    :halt => @yeti.lead_to(none)
    :dig => @yeti.dig()
    :peek => @survey.toggle_peek()
    :stomp => @yeti.stomp()
    :rest => @season.rest(until: @next_cubs_day())
  }

  @season.skip_rush()
  @call_cub()
}

// Snow has left a cell only at the frost that a crack had broken there. Any other cell has gained
// today's debris, or nothing.
spec fn loses_only_cracked_snow(before: Game, after: Game) -> Bool {
  every cell in 0..cell_count {
    (was, now) = (before.mountain.pack.columns[cell], after.mountain.pack.columns[cell])
    is_topped(was, now, :debris, after.season.day)
      or (before.avalanche.fracture is some(fracture)
        and fracture.crack.breaks.any(broken => broken.cell == cell)
        and avalanche.has_failed_at(was, now, fracture.frost_day))
  }
}

spec fn blows_dealt(before: Game, after: Game) -> [Blow] {
  riders = before.family.riders()
  after.events[before.events.size..].filter_map(event => blow_of(event, riders))
}

// The line has gained just the blows that the new events show.
spec fn has_lined_up(before: Game, after: Game) -> Bool {
  after.events.size >= before.events.size
    and identical(after.line.waiting, before.line.waiting + blows_dealt(before, after))
}

// A rescue that's still on has time left, and has a cub out from that cub's sunrise.
spec fn Game.is_on_schedule(self) -> Bool {
  if @rescue is some(rescue) and rescue.outcome is none {
    turn = rescue.homecomings.size
    @season.day < 44 + 4 * turn
      and (@season.day < 40 + 4 * turn or @family.cubs[[0, 2, 1][turn]].plight != :absent)
  }
}

pub fn Game.step(edit self, seconds: F32) {
  claim if @mountain.today == old @mountain.today { loses_only_cracked_snow(old self, self) }

  // A mountain at rest stays so, unless there's a blow. An open pit isn't one.
  claim if @mountain.today == old @mountain.today and old @is_still() and old @unrest == 0 {
    identical(@mountain, old @mountain)
      and @unrest == 0
      and (@is_still() or not blows_dealt(old self, self).is_empty())
  }

  // No footstep, stomp or snowball is lost, none strikes twice, and they keep their order.
  claim has_struck_in_turn(
    old @line.waiting + blows_dealt(old self, self),
    @line.waiting,
    @mountain,
    @avalanche,
  )

  // Nothing else in a step, such as the morning's refill, takes a snowball out of the air.
  claim @snowballs.flying.size + blows_dealt(old self, self).count(blow => blow.cause == :snowball)
    >= old @snowballs.flying.size

  // A throw waits just as long as the yeti digs or stomps.
  claim identical(
    @next_throw,
    if @yeti.pose is :digging | :stomping { old @next_throw } else { none },
  )

  // Slides keep the game's time, so their twelve seconds are the player's. A new one isn't spent.
  claim every block in @avalanche.blocks {
    avalanche.has_aged(block, (old @avalanche).blocks, seconds)
      or (old @avalanche.fracture is not none
        and block.age == 0
        and block.slide_number > old @tumbles.spent_slides)
  }

  claim @survey.is_up_to_date(@mountain, @avalanche, @yeti, @family)

  // A cub rides just from when it's fetched until it's home or the yeti is swept away. One that
  // turns up in this step may be fetched in it too.
  claim every k, was in old @family.cubs {
    now = @family.cubs[k]
    waiting = if was.plight == :absent and now.plight != :absent {
      Cub { ..was, plight: :stranded }
    } else {
      was
    }

    now.plight == family.next_plight(waiting, @yeti, @family.cave)
  }

  claim @family.keeps_up_with(@yeti)

  claim @is_on_schedule()

  // A rescue is lost to the clock only once a cub's four days are really up.
  claim if not old @has_ended() and @rescue is some(rescue) and rescue.outcome == :out_of_time {
    @season.day >= 44 + 4 * rescue.homecomings.size
  }

  // The calendar stops with a rescue, or spring would come and take its result away unread.
  yesterday = @season.day
  if not @has_ended() { @season.step(seconds) }
  @call_cub()
  if @season.day != yesterday or @family.count(:home) == family.cub_count { @snowballs.refill() }
  @bring_weather()
  @slide_by_itself()
  @move_snow(seconds)
  prove if @mountain.today == old @mountain.today { loses_only_cracked_snow(old self, self) }
  prove has_lined_up(old self, self)
  @move_snowballs(seconds)
  prove has_lined_up(old self, self)
  @move_yeti(seconds)
  prove has_lined_up(old self, self)
  @throw_when_free()
  spec lined_up = @line.waiting
  @strike_blows()
  prove identical(lined_up, old @line.waiting + blows_dealt(old self, self))
  @move_family(seconds)
  @read_pit(seconds)
}

fn Game.call_cub(edit self) {
  claim @is_on_schedule()

  if edit @rescue is some(rescue) {
    rescue.pass_time(@season.now())
    if rescue.is_cub_out(@season.day) { @family.turn_up(rescue.homecomings.size) }
  }
}

fn Game.move_family(edit self, seconds: F32) {
  claim if (old self).is_on_schedule() { @is_on_schedule() }

  // Climbing on or off is no footstep, and cracks nothing.
  claim identical(self, Game { ..old self, family: @family, rescue: @rescue })
  claim @family.keeps_up_with(@yeti)

  // A cub goes on the score at the very time that it gets home.
  claim if old @rescue is some(was) and @rescue is some(now) {
    now.homecomings == was.homecomings or now.homecomings == was.homecomings + [@season.now()]
  }

  @family.step(@yeti, @mountain.land, seconds)
  if edit @rescue is some(rescue) and @family.count(:home) > rescue.homecomings.size {
    rescue.bring_home(@season.now())
  }
}

fn Game.bring_weather(edit self) {
  claim weather.is_weathered((old @mountain).pack, @mountain.pack)
  claim @mountain.today > old @mountain.today or identical(self, old self)

  while @mountain.today < @season.weathered_day(@day().sky) {
    @mountain.weather_until(@mountain.today + 1)
    sky = @mountain.winter[@mountain.today].sky
    if sky == :storm {
      @avalanche.bury_marks()
      @survey.fill_pits()
    }

    if sky is :storm | :wind { @unrest = 6 }
    @revision += 1
  }
}

fn Game.slide_by_itself(edit self) {
  // With no blow, a crack starts only in frost that the snow's own weight has overloaded.
  claim if old @avalanche.fracture is none and @avalanche.fracture is some(fracture) {
    fracture.crack.breaks is [first]
      and @mountain.frost_of(fracture.frost_day, first.cell) is some(weak)
      and weak.load > weak.strength
  }

  if @unrest == 0 or @season.is_rushing() or not @is_still() { return }
  @avalanche.strike(@mountain, terrain.far_corner / 2, grid.width, 0)
  @unrest = if @avalanche.is_still() { 0 } else { @unrest - 1 }
}

fn Game.move_snow(edit self, seconds: F32) {
  claim loses_only_cracked_snow(old self, self)

  // A crack gets one piece of news as it stops, unless it's small and nobody is waiting to hear.
  claim if old @avalanche.fracture is some(was) and @avalanche.fracture is none {
    if old @line.is_answer_due or was.crack.breaks.size >= avalanche.smallest_slab {
      @events.last() is some(news)
        and identical(@events, old @events + [news])
        and is_news_of(news, was.frost_day)
    } else {
      identical(@events, old @events)
    }
  } else {
    identical(@events, old @events) and @line.is_answer_due == old @line.is_answer_due
  }

  if @avalanche.is_still() { return }
  @revision += 1
  release = @avalanche.step(edit @mountain, @season.day, seconds) else return
  if release.units > 0 { @unrest = 0 }
  if @line.answer(release) is some(news) { @events.push(news) }
}

fn Game.throw_when_free(edit self) {
  claim if @yeti.is_free() and old @next_throw is some(spot) and old @snowballs.left > 0 {
    has_thrown(old @snowballs, @snowballs, @landing(spot))
  } else {
    identical(@snowballs, old @snowballs)
  }

  if @yeti.is_caught() { @next_throw = none }
  if @yeti.is_free() and @next_throw.take() is some(spot) {
    @snowballs.throw(@yeti.spot, @landing(spot))
  }
}

// This blow has been shown, and has joined the end of the line.
spec fn has_dealt(before: Game, after: Game, event: Event) -> Bool {
  identical(after.events, before.events + [event])
    and blow_of(event, before.family.riders()) is some(blow)
    and identical(after.line.waiting, before.line.waiting + [blow])
}

fn Game.move_snowballs(edit self, seconds: F32) {
  // A snowball leaves the air only as one blow, at the spot where it was aimed.
  spec was = (old @snowballs).targets()
  claim (identical(@snowballs.targets(), was) and identical(@line.waiting, old @line.waiting))
    or any k, spot in was {
      identical(@snowballs.targets(), was[..k] + was[k + 1..])
        and has_dealt(old self, self, :blow(:snowball, spot))
    }

  claim identical(@avalanche, old @avalanche)

  @snowballs.fly(seconds)
  if @snowballs.take_landed() is some(spot) { @deal(:snowball, spot) }
}

fn Game.move_yeti(edit self, seconds: F32) {
  // The yeti cracks and moves snow only by its blows, and digging deals none.
  claim identical(@mountain, old @mountain) and identical(@avalanche, old @avalanche)
  claim if old @yeti.pose == :digging { identical(@line.waiting, old @line.waiting) }

  // Each time that it's swept away is one tumble.
  claim @tumbles.count
    == old @tumbles.count + (if @yeti.is_caught() and not old @yeti.is_caught() { 1 } else { 0 })

  // Whatever is cracking, a stomp deals the very blow that the pit forecast, and each new stride
  // weighs on its own cell.
  claim if old @yeti.pose == :stomping and @yeti.pose == :standing {
    has_dealt(old self, self, :blow(:stomp, old @yeti.spot))
  } else if @yeti.strides.floor() > old @yeti.strides.floor() {
    has_dealt(old self, self, :blow(:footstep, @yeti.spot))
  } else {
    identical(@line.waiting, old @line.waiting)
  }

  has_shelter = @rescue is not none and is_sheltered(@yeti, @family.cave)
  flow = @tumbles.flow_at(@yeti, @avalanche, has_shelter)
  deed = @yeti.step(@mountain.land, flow, seconds) else return
  match deed {
    :stepped => @deal(:footstep, @yeti.spot)
    :stomped => @deal(:stomp, @yeti.spot)
    :dug => @survey.add_pit(@yeti.spot)
    :fell => {
      @events.push(:swept_away)
      @tumbles.add(@avalanche)
      if edit @rescue is some(rescue) { rescue.lose_heart() }
    }
  }
}

fn Game.deal(edit self, cause: Cause, spot: Vec2) {
  @events.push(:blow(cause, spot))
  @line.join(Blow { cause, spot, load: cause.load_with(@family.riders()) })
}

fn Game.strike_blows(edit self) {
  claim blows_dealt(old self, self).is_empty()

  @line.strike(edit @avalanche, @mountain, edit @events)
}

fn Game.read_pit(edit self, seconds: F32) {
  // Reading a pit never cracks or moves any snow.
  claim identical(self, Game { ..old self, survey: @survey })

  @survey.read(@mountain, @revision, @avalanche, @yeti, @family, seconds)
}
