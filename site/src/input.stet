// What the player does, kept until the next frame passes it to the game and the view.
import shading { Vec2 }
import extra/gestures { Motion }
import ./aiming
import ./device
import ./draw/camera { Camera }
import ./game { Game, Order }

// A tap runs from (0, 0) to (1, 1) across the window.
pub type Input = tap(at: Vec2, is_throw: Bool) | look(Motion) | order(Order)

var waiting: List<Input> = []

// Where the held arrow keys point. They move the yeti, or while the player is aiming, the
// crosshair.
pub var steering = Vec2.zero()

pub fn send(input: Input) {
  if device.has_gpu == true { @waiting.push(input) }
}

// While the player is aiming, a tap throws a snowball.
pub fn tap(at: Vec2) {
  if device.has_gpu == true { send(:tap(at, aiming.end() is not none)) }
}

pub fn steer(direction: Vec2) {
  if direction != @steering and not aiming.is_on { send(:order(:halt)) }
  @steering = direction
}

pub fn toggle_aim() {
  if aiming.is_on or not aiming.can_begin { return aiming.cancel() }
  if @steering != Vec2.zero() { send(:order(:halt)) }
  aiming.begin()
}

pub fn throw_at_crosshair() {
  if device.has_gpu == true and aiming.end() is some(spot) { send(:order(:throw_at(spot))) }
}

pub fn pass_on(edit game: Game, edit camera: Camera) {
  for input in replace(edit @waiting, []) {
    match input {
      :tap(at, is_throw) => {
        spot = game.mountain.land.spot_at(camera.place_at(at))
        game.obey(if is_throw { :throw_at(spot) } else { :walk_to(spot) })
      }
      :look(motion) => camera.look(motion)
      :order(order) => game.obey(order)
    }
  }

  if @steering != Vec2.zero() and not aiming.is_on {
    game.obey(:walk_to(game.yeti.spot + @steering * 5))
  }
}
