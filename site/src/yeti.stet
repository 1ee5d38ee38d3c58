// The yeti, who walks where it's led, and is carried off by the snow that slides past it.
import shading { Vec2, sign, vec2 }
import ./terrain { Terrain, edge_margin }

// The yeti sets out from here.
pub const trailhead = vec2(14, 84)

// These are in cells and seconds.
const level_speed = 8
const stride_length = 1.5
const toppling_speed = 3
pub const stomp_seconds = 0.6

// A pose that has `seconds` ends by itself after that long.
pub table Pose | seconds: F32? {
  standing     | none
  walking      | none
  digging      | 1.2
  stomping     | stomp_seconds
  tumbling     | none
  buried       | 2.5
}

// What the yeti has just done, or had done to it.
pub type Deed = stepped | stomped | dug | fell

// `facing` is 1 to the right and -1 to the left. `strides` counts its steps, with the fraction of
// the present one. `posed_for` is how long it has been in its pose.
pub type Yeti {
  pub readonly spot: Vec2,
  pub readonly goal: Vec2? = none,
  pub readonly pose: Pose = :standing,
  pub readonly posed_for: F32 = 0,
  pub readonly facing: F32 = 1,
  pub readonly strides: F32 = 0,
  velocity: Vec2 = Vec2.zero(),
}

pub fn Yeti.new(spot: Vec2) -> Yeti { Yeti { spot } }

pub fn Yeti.is_free(self) -> Bool { @pose is :standing | :walking }

pub fn Yeti.is_caught(self) -> Bool { @pose is :tumbling | :buried }

pub fn Yeti.lead_to(edit self, goal: Vec2?) {
  if not @is_caught() {
    @goal = goal.map(spot => terrain.keep_inside(spot, margin: edge_margin))
  }
}

pub fn Yeti.dig(edit self) {
  if @is_free() { @stop_for(:digging) }
}

pub fn Yeti.stomp(edit self) {
  if @is_free() { @stop_for(:stomping) }
}

fn Yeti.stop_for(edit self, pose: Pose) { (@pose, @posed_for, @goal) = (pose, 0, none) }

// `flow` is the velocity of any snow that's sliding past it.
pub fn Yeti.step(edit self, land: Terrain, flow: Vec2?, seconds: F32) -> Deed? {
  @posed_for += seconds
  if not @is_caught() and flow is some(velocity) and velocity.length() > toppling_speed {
    @stop_for(:tumbling)
    @velocity = velocity
    return :fell
  }

  if @is_free() { return @walk(land, seconds) }
  if @pose == :tumbling { @tumble(flow, seconds) }
  if @posed_for < try @pose.seconds { return none }

  match replace(edit @pose, :standing) {
    :digging => :dug
    :stomping => :stomped
    else => none
  }
}

fn Yeti.walk(edit self, land: Terrain, seconds: F32) -> Deed? {
  way = (@goal else @spot) - @spot
  if way.length() < 0.3 {
    (@pose, @goal) = (:standing, none)
    return none
  }

  heading = way.normalize_or_zero()
  distance = level_speed * (1 + land.downhill(@spot).dot(heading) * 0.4).clamp(0.6, 1.2) * seconds
  steps_before = @strides.floor()
  @pose = :walking
  @spot += heading * distance
  @strides += distance / stride_length
  if heading.x.abs() > 0.1 { @facing = sign(heading.x) }
  if @strides.floor() > steps_before { :stepped } else { none }
}

fn Yeti.tumble(edit self, flow: Vec2?, seconds: F32) {
  @velocity = if flow is some(velocity) {
    @velocity.mix(velocity, seconds * 8)
  } else {
    @velocity * (1 - seconds * 1.5)
  }

  @spot = terrain.keep_inside(@spot + @velocity * seconds, margin: edge_margin)
  if @velocity.length() < 1 { @stop_for(:buried) }
}
