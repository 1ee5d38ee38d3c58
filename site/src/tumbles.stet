// Which snow may sweep the yeti away, and where it's safe from all of it.
import shading { Vec2, vec2 }
import ./avalanche { Avalanche }
import ./yeti { Yeti, trailhead }

// In a rescue, no slide can catch the yeti this close to the trailhead or the cave.
const shelter_reach = 7

pub fn is_sheltered(yeti: Yeti, cave: Vec2) -> Bool {
  [trailhead, cave].any(shelter => (yeti.spot - shelter).length() <= shelter_reach)
}

pub spec fn is_by_trailhead_or_cave(spot: Vec2, cave: Vec2) -> Bool {
  (spot - vec2(14, 84)).length() <= 7 or (spot - cave).length() <= 7
}

// The yeti has been swept away `count` times. The slides numbered up to `spent_slides` had let go
// by the last of those, and can't catch it again.
pub type Tumbles { pub readonly count: Int = 0, pub readonly spent_slides: Int = 0 }

pub fn Tumbles.new() -> Tumbles { Tumbles {} }

// Only a slide that's at the yeti's spot and isn't spent sweeps it away. All the snow that's
// sliding is then spent for good.
pub spec fn is_fair(before: Tumbles, after: Tumbles, spot: Vec2, avalanche: Avalanche) -> Bool {
  if after.count == before.count { return after.spent_slides == before.spent_slides }
  avalanche.has_snow_at(spot, before.spent_slides)
    and every block in avalanche.blocks { block.slide_number <= after.spent_slides }
}

// The velocity of the snow that pushes on the yeti. One that's already caught is carried on by any
// snow, even through a shelter.
pub fn Tumbles.flow_at(self, yeti: Yeti, avalanche: Avalanche, has_shelter: Bool) -> Vec2? {
  if yeti.is_caught() { return avalanche.flow_at(yeti.spot) }
  if has_shelter { none } else { avalanche.flow_at(yeti.spot, after: @spent_slides) }
}

pub fn Tumbles.add(edit self, avalanche: Avalanche) {
  @count += 1
  @spent_slides = avalanche.latest_slide
}
