// What the player asks for, and the throw that may have to wait for the yeti.
part of game

pub type Order = walk_to(spot: Vec2) | throw_at(spot: Vec2) | halt | dig | peek | stomp | rest

pub fn Game.obey(edit self, order: Order) {
  // No order cracks or moves any snow by itself.
  claim identical(@avalanche, old @avalanche) and @unrest == old @unrest

  // A throw flies at once, or takes the place of any that's waiting. No other order touches either.
  claim if order is :throw_at(spot) and old @snowballs.left > 0 and not old @yeti.is_caught() {
    if old @yeti.is_free() {
      has_thrown(old @snowballs, @snowballs, @landing(spot))
    } else {
      identical(@next_throw, some(spot)) and identical(@snowballs, old @snowballs)
    }
  } else {
    identical(@next_throw, old @next_throw) and identical(@snowballs, old @snowballs)
  }

  // With no cub out, a rescue's rest ends on the day that the next one turns up. Any other rest
  // ends at the next sunrise.
  claim if order == :rest {
    if old @rescue is some(rescue)
        and rescue.outcome is none
        and old @season.day < 40 + 4 * rescue.homecomings.size {
      @season.waking_day() == 40 + 4 * rescue.homecomings.size
    } else {
      @season.waking_day() == @season.day + 1
    }
  }

  if order == :peek and @rescue is not none { return }
  @season.wake()
  match order {
    :walk_to(spot) => @yeti.lead_to(spot)
    :throw_at(spot) => if @can_throw() {
      @next_throw = spot
      @throw_when_free()
    }
    :halt => @yeti.lead_to(none)
    :dig => @yeti.dig()
    :peek => @survey.toggle_peek()
    :stomp => @yeti.stomp()
    :rest => @season.rest(until: @next_cubs_day())
  }

  @season.skip_rush()
  @call_cub()
}

pub fn Game.can_throw(self) -> Bool { @snowballs.left > 0 and not @yeti.is_caught() }

// Where a snowball would land, if the yeti threw it now.
fn Game.landing(self, aim: Vec2) -> Vec2 {
  claim if @rescue is none or (aim - @yeti.spot).length() <= 40 { identical(result, aim) }

  if @rescue is none { aim } else { snowballs.within_reach(@yeti.spot, aim) }
}

fn Game.throw_when_free(edit self) {
  claim if @yeti.is_free() and old @next_throw is some(spot) and old @snowballs.left > 0 {
    has_thrown(old @snowballs, @snowballs, @landing(spot))
  } else {
    identical(@snowballs, old @snowballs)
  }

  if @yeti.is_caught() { @next_throw = none }
  if @yeti.is_free() and @next_throw.take() is some(spot) {
    @snowballs.throw(@yeti.spot, @landing(spot))
  }
}
