// Footsteps, stomps and snowballs, and the line in which they wait their turn to strike the snow.
import shading { Vec2 }
import ./avalanche { Avalanche, Release }
import ./event { Event }
import ./mountain { Mountain }

// A blow loads the weakest snow within `reach` cells of its spot. Loads are in units of snow. One
// that `needs_answer` is news whatever comes of it.
pub table Cause | load: Size | rider_load: Size | reach: Int | needs_answer: Bool {
  footstep      | 125        | 30               | 0          | false
  stomp         | 220        | 30               | 8          | true
  snowball      | 220        | 0                | 4          | true
}

pub fn Cause.load_with(self, riders: Size) -> Size {
  // Riders weigh on a footstep and a stomp, and never on a snowball.
  claim result == match self {
    :footstep => 125 + 30 * riders
    :stomp => 220 + 30 * riders
    :snowball => 220
  }

  @load + @rider_load * riders
}

// A footstep weighs only on its own cell, and is the only blow that asks for no answer.
claim Cause.footstep.reach == 0
claim every cause: Cause { cause.needs_answer == (cause != :footstep) }

// The `load` is fixed as the blow is made, whoever climbs on or off while it waits.
pub data Blow { cause: Cause, spot: Vec2, load: Size }

// The blow that an event shows, if it was made with this many riders.
pub spec fn blow_of(event: Event, riders: Size) -> Blow? {
  :blow(cause, spot) = event else return none
  Blow { cause, spot, load: cause.load_with(riders) }
}

// Only one crack runs at a time, and these blows are `waiting` for it to stop, with the oldest
// first. `is_answer_due` says that a stomp or a snowball began that crack.
pub type Line { pub readonly waiting: List<Blow> = [], pub readonly is_answer_due: Bool = false }
  // Nothing else drops a waiting blow, or makes one up.
  claim every method except [join, strike] { identical(@waiting, old @waiting) }

pub fn Line.new() -> Line { Line {} }

// An answer that's due has a crack to wait for.
pub spec fn Line.is_true_of(self, avalanche: Avalanche) -> Bool {
  not @is_answer_due or avalanche.fracture is not none
}

pub fn Line.join(edit self, blow: Blow) { @waiting.push(blow) }

// Blows have left this line only from its front, and each has struck the snow as it now lies. The
// snow held, or else that blow began the running crack, for which all that are `left` are waiting.
pub spec fn has_struck_in_turn(
  line: [Blow],
  left: [Blow],
  mountain: Mountain,
  avalanche: Avalanche,
) -> Bool {
  struck = line.size - left.size
  struck >= 0
    and identical(left, line[struck..])
    and (left.is_empty() or avalanche.fracture is not none)
    and every k, blow in line[..struck] {
      begun = mountain.strike(blow.spot, blow.cause.reach, blow.load)
      begun is none or (k == struck - 1 and identical(avalanche.fracture, begun))
    }
}

// The blows behind one that cracks the snow go on waiting.
pub fn Line.strike(
  edit self,
  edit avalanche: Avalanche,
  mountain: Mountain,
  edit events: List<Event>,
) {
  proved require @is_true_of(avalanche)
  claim has_struck_in_turn(old @waiting, @waiting, mountain, avalanche)
  claim if old avalanche.fracture is not none or old @waiting.is_empty() {
    identical(self, old self)
      and identical(avalanche, old avalanche)
      and identical(events, old events)
  }

  // A stomp or a snowball is answered at once if the snow holds, and otherwise when its own crack
  // stops. A footstep asks for no answer.
  claim identical(events[..old events.size], old events)
  claim every event in events[old events.size..] { event == :held }
  claim if old avalanche.fracture is none {
    struck = (old @waiting)[..old @waiting.size - @waiting.size]
    events.size - old events.size + (if @is_answer_due { 1 } else { 0 })
        == struck.count(blow => blow.cause.needs_answer)
      and if avalanche.fracture is not none {
        struck.last() is some(blow)
          and identical(avalanche.fracture, mountain.strike(blow.spot, blow.cause.reach, blow.load))
          and @is_answer_due == blow.cause.needs_answer
      }
  }

  while avalanche.fracture is none and not @waiting.is_empty() {
    invariant avalanche.fracture is not none or not @is_answer_due

    blow = @waiting.remove(0)
    avalanche.strike(mountain, blow.spot, blow.cause.reach, blow.load)
    if not blow.cause.needs_answer { continue }
    if avalanche.fracture is none { events.push(:held) } else { @is_answer_due = true }
  }
}

// The news of a crack that has stopped. A small one is news only if it answers a blow.
pub fn Line.answer(edit self, release: Release) -> Event? {
  was_due = replace(edit @is_answer_due, false)
  if release.units > 0 { return :avalanche(release.frost_day, release.units) }
  if release.cells.size >= avalanche.smallest_slab { return :whumpf(release.frost_day) }
  if was_due { :small_crack(release.frost_day) } else { none }
}
