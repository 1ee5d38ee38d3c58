// One winter on one mountain. Nothing here draws, so it can all be tested without a GPU.
import shading { Vec2 }
import ./avalanche { Avalanche }
import ./blows { Blow, Cause, Line, blow_of, has_struck_in_turn }
import ./event { Event }
import ./family { Cub, Family }
import ./mountain { Mountain }
import ./rules/column { is_topped }
import ./rules/grid { Cell, cell_count }
import ./rules/rescue { Rescue }
import ./season { Season }
import ./snowballs { Snowballs, has_thrown }
import ./survey { Danger, Pit, Survey }
import ./terrain
import ./tumbles { Tumbles, is_by_trailhead_or_cave, is_fair, is_sheltered }
import ./weather { Day }
import ./yeti { Yeti, trailhead }

part game/orders, game/snow, game/deeds, game/cubs

// A rescue can be lost, and free play can't.
pub type Kind = rescue | free

// `revision` goes up whenever the snow may have changed. `unrest` is how many more chances the
// latest snow has to slide under its own weight. `next_throw` waits while the yeti digs or stomps.
// `rescue` is none in free play.
pub type Game {
  pub readonly seed: Int,
  pub readonly mountain: Mountain,
  pub readonly season: Season = Season(),
  pub readonly avalanche: Avalanche = Avalanche(),
  pub readonly yeti: Yeti = Yeti(trailhead),
  pub readonly family: Family,
  pub readonly rescue: Rescue? = none,
  pub readonly snowballs: Snowballs = Snowballs(),
  pub readonly tumbles: Tumbles = Tumbles(),
  pub readonly revision: Int = 0,
  pub readonly survey: Survey = Survey(),
  unrest: Int = 0,
  line: Line = Line(),
  next_throw: Vec2? = none,
  events: List<Event> = [],
}
  // Once the mountain is still, every unit of snow that has fallen is lying on it.
  claim if @avalanche.is_still() {
    @mountain.pack.columns.sum(stack => stack.depth) == @mountain.pack.fallen
  }
  claim @avalanche.carries(@mountain.pack) and @mountain.pack.airborne == 0
  // "Below" goes by the terrain's own heights.
  claim @mountain.pack.altitudes == @mountain.land.altitudes()
  claim @survey.is_true_of(@mountain, @revision)
  // An answer that's due has a crack to wait for, and is given only as snow moves.
  claim @line.is_true_of(@avalanche)
  claim every method except [step, move_snow] {
    if old @line.is_answer_due { @line.is_answer_due }
  }
  // Nothing else drops a waiting blow, or makes one up.
  claim every method except [step, move_snowballs, move_yeti, deal, strike_blows] {
    identical(@line.waiting, old @line.waiting)
  }
  // Only the weather and the slides change the snow, and never without a new revision.
  claim every method except [step, bring_weather, move_snow] { identical(@mountain, old @mountain) }
  claim every method {
    @revision > old @revision
      or (@revision == old @revision and identical(@mountain, old @mountain))
  }
  // No order, blow or weather puts a cub on the yeti, or takes one off.
  claim every method except [step, move_family, play_freely] {
    @family.cubs.size == old @family.cubs.size and every k, was in old @family.cubs {
      (@family.cubs[k].plight == :riding) == (was.plight == :riding)
    }
  }
  // A rescue has no peeking, and none of its snowballs flies more than 40 cells.
  claim if @rescue is not none {
    not @survey.is_peeking
      and every flight in @snowballs.flying { not ((flight.to - flight.from).length() > 40) }
  }
  // Until a rescue is lost, its score is true of the yeti and the cubs.
  claim if @rescue is some(rescue) and rescue.outcome is none | some(:won(_)) {
    keeps_turns(@family, rescue, @season.day)
      and (rescue.outcome is not none or rescue.hearts == 3 - @tumbles.count)
  }
  claim if @rescue?.outcome == :out_of_hearts { @tumbles.count >= 3 }
  // Nothing sweeps a rescue's yeti away within seven cells of the trailhead or the cave.
  claim every method {
    if old @rescue is not none and is_by_trailhead_or_cave(old @yeti.spot, old @family.cave) {
      @tumbles.count == old @tumbles.count and (old @yeti.is_caught() or not @yeti.is_caught())
    }
  }
  // No slide sweeps the yeti away twice, and none is spent before it has let go.
  claim every method { is_fair(old @tumbles, @tumbles, old @yeti.spot, @avalanche) }
  claim @tumbles.spent_slides <= @avalanche.latest_slide
  // A rescue ends once, and nothing afterwards changes its result.
  claim every method except [play_freely] {
    (@rescue is none) == (old @rescue is none)
      and if (old @rescue)?.outcome is not none { identical(@rescue, old @rescue) }
  }

pub fn Game.new(seed: Int, kind: Kind = :free) -> Game {
  mountain = Mountain(seed)
  match kind {
    :rescue => Game { seed, family: Family(mountain.land, :absent), rescue: Rescue(), mountain }
    :free => Game { seed, family: Family(mountain.land), mountain }
  }
}

pub fn Game.day(self) -> Day { @mountain.winter[@season.day] }

fn Game.is_still(self) -> Bool { @avalanche.is_still() and @line.waiting.is_empty() }

pub fn Game.take_events(edit self) -> List<Event> { replace(edit @events, []) }

pub fn Game.step(edit self, seconds: F32) {
  claim if @mountain.today == old @mountain.today { loses_only_cracked_snow(old self, self) }

  // A mountain at rest stays so, unless there's a blow. An open pit isn't one.
  claim if @mountain.today == old @mountain.today and old @is_still() and old @unrest == 0 {
    identical(@mountain, old @mountain)
      and @unrest == 0
      and (@is_still() or not blows_dealt(old self, self).is_empty())
  }

  // No footstep, stomp or snowball is lost, none strikes twice, and they keep their order.
  claim has_struck_in_turn(
    old @line.waiting + blows_dealt(old self, self),
    @line.waiting,
    @mountain,
    @avalanche,
  )

  // Nothing else in a step, such as the morning's refill, takes a snowball out of the air.
  claim @snowballs.flying.size + blows_dealt(old self, self).count(blow => blow.cause == :snowball)
    >= old @snowballs.flying.size

  // A throw waits just as long as the yeti digs or stomps.
  claim identical(
    @next_throw,
    if @yeti.pose is :digging | :stomping { old @next_throw } else { none },
  )

  // Slides keep the game's time, so their twelve seconds are the player's. A new one isn't spent.
  claim every block in @avalanche.blocks {
    avalanche.has_aged(block, (old @avalanche).blocks, seconds)
      or (old @avalanche.fracture is not none
        and block.age == 0
        and block.slide_number > old @tumbles.spent_slides)
  }

  claim @survey.is_up_to_date(@mountain, @avalanche, @yeti, @family)

  // A cub rides just from when it's fetched until it's home or the yeti is swept away. One that
  // turns up in this step may be fetched in it too.
  claim every k, was in old @family.cubs {
    now = @family.cubs[k]
    waiting = if was.plight == :absent and now.plight != :absent {
      Cub { ..was, plight: :stranded }
    } else {
      was
    }

    now.plight == family.next_plight(waiting, @yeti, @family.cave)
  }

  claim @family.keeps_up_with(@yeti)

  claim @is_on_schedule()

  // A rescue is lost to the clock only once a cub's four days are really up.
  claim if not old @has_ended() and @rescue is some(rescue) and rescue.outcome == :out_of_time {
    @season.day >= 44 + 4 * rescue.homecomings.size
  }

  // The calendar stops with a rescue, or spring would come and take its result away unread.
  yesterday = @season.day
  if not @has_ended() { @season.step(seconds) }
  @call_cub()
  if @season.day != yesterday or @family.count(:home) == family.cub_count { @snowballs.refill() }
  @bring_weather()
  @slide_by_itself()
  @move_snow(seconds)
  prove if @mountain.today == old @mountain.today { loses_only_cracked_snow(old self, self) }
  prove has_lined_up(old self, self)
  @move_snowballs(seconds)
  prove has_lined_up(old self, self)
  @move_yeti(seconds)
  prove has_lined_up(old self, self)
  @throw_when_free()
  spec lined_up = @line.waiting
  @strike_blows()
  prove identical(lined_up, old @line.waiting + blows_dealt(old self, self))
  @move_family(seconds)
  @read_pit(seconds)
}

fn Game.read_pit(edit self, seconds: F32) {
  // Reading a pit never cracks or moves any snow.
  claim identical(self, Game { ..old self, survey: @survey })

  @survey.read(@mountain, @revision, @avalanche, @yeti, @family, seconds)
}

pub fn Game.danger_at(self, cell: Cell) -> Danger { survey.danger_at(cell, @mountain, @family) }

pub fn Game.open_pit(self) -> Pit? { @survey.open_pit(@mountain, @yeti, @family) }
