// What the yeti and its snowballs do in a step, and the blows that they deal.
part of game

spec fn blows_dealt(before: Game, after: Game) -> [Blow] {
  riders = before.family.riders()
  after.events[before.events.size..].filter_map(event => blow_of(event, riders))
}

// The line has gained just the blows that the new events show.
spec fn has_lined_up(before: Game, after: Game) -> Bool {
  after.events.size >= before.events.size
    and identical(after.line.waiting, before.line.waiting + blows_dealt(before, after))
}

// This blow has been shown, and has joined the end of the line.
spec fn has_dealt(before: Game, after: Game, event: Event) -> Bool {
  identical(after.events, before.events + [event])
    and blow_of(event, before.family.riders()) is some(blow)
    and identical(after.line.waiting, before.line.waiting + [blow])
}

fn Game.deal(edit self, cause: Cause, spot: Vec2) {
  @events.push(:blow(cause, spot))
  @line.join(Blow { cause, spot, load: cause.load_with(@family.riders()) })
}

fn Game.move_snowballs(edit self, seconds: F32) {
  // A snowball leaves the air only as one blow, at the spot where it was aimed.
  spec was = (old @snowballs).targets()
  claim (identical(@snowballs.targets(), was) and identical(@line.waiting, old @line.waiting))
    or any k, spot in was {
      identical(@snowballs.targets(), was[..k] + was[k + 1..])
        and has_dealt(old self, self, :blow(:snowball, spot))
    }

  claim identical(@avalanche, old @avalanche)

  @snowballs.fly(seconds)
  if @snowballs.take_landed() is some(spot) { @deal(:snowball, spot) }
}

fn Game.move_yeti(edit self, seconds: F32) {
  // The yeti cracks and moves snow only by its blows, and digging deals none.
  claim identical(@mountain, old @mountain) and identical(@avalanche, old @avalanche)
  claim if old @yeti.pose == :digging { identical(@line.waiting, old @line.waiting) }

  // Each time that it's swept away is one tumble.
  claim @tumbles.count
    == old @tumbles.count + (if @yeti.is_caught() and not old @yeti.is_caught() { 1 } else { 0 })

  // Whatever is cracking, a stomp deals the very blow that the pit forecast, and each new stride
  // weighs on its own cell.
  claim if old @yeti.pose == :stomping and @yeti.pose == :standing {
    has_dealt(old self, self, :blow(:stomp, old @yeti.spot))
  } else if @yeti.strides.floor() > old @yeti.strides.floor() {
    has_dealt(old self, self, :blow(:footstep, @yeti.spot))
  } else {
    identical(@line.waiting, old @line.waiting)
  }

  has_shelter = @rescue is not none and is_sheltered(@yeti, @family.cave)
  flow = @tumbles.flow_at(@yeti, @avalanche, has_shelter)
  deed = @yeti.step(@mountain.land, flow, seconds) else return
  match deed {
    :stepped => @deal(:footstep, @yeti.spot)
    :stomped => @deal(:stomp, @yeti.spot)
    :dug => @survey.add_pit(@yeti.spot)
    :fell => {
      @events.push(:swept_away)
      @tumbles.add(@avalanche)
      if edit @rescue is some(rescue) { rescue.lose_heart() }
    }
  }
}

fn Game.strike_blows(edit self) {
  claim blows_dealt(old self, self).is_empty()

  @line.strike(edit @avalanche, @mountain, edit @events)
}
