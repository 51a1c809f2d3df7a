// A slow, plain model of a storm, to compare the replays with. It works in meters and seconds, by
// the Runge-Kutta method, and shares no code or constant with `motion` or `wind`.
import math { pi, tau }
import ./game { Game }
import ./motion { Frame }
import ./replay { Replay }
import ./tower { Tower }

const gravity = 9.81
const weight_mass = 0.04
const ticks = 2880

// Where the top floor and the weight are, measured from the ground, and how fast they're going.
data State { floor: F64 = 0.0, floor_speed: F64 = 0.0, weight: F64 = 0.0, weight_speed: F64 = 0.0 }

fn State.moved(self, seconds: F64, rates: State) -> State {
  State {
    floor: @floor + seconds * rates.floor,
    floor_speed: @floor_speed + seconds * rates.floor_speed,
    weight: @weight + seconds * rates.weight,
    weight_speed: @weight_speed + seconds * rates.weight_speed,
  }
}

// With no `meters` of cable, the weight is bolted down. The whole moving mass is 1.
data Model { tower: Tower, meters: F64? }

fn Model.period(self) -> F64 { F64(@tower.period) / 10.0 }
fn Model.stiffness(self) -> F64 { (tau / @period()).powi(2) }

// Each gust lasts half a swing, and the hardest pushes with 2% of gravity.
fn Model.wind(self, seconds: F64) -> F64 {
  math.sum_of(@tower.gusts, gust => {
    age = 2.0 * (seconds / @period() - F64(gust.start) / 240.0)
    if 0.0 < age < 1.0 {
      0.02 * gravity * F64(gust.strength) / 100.0 * (pi * age).sin().powi(2)
    } else {
      0.0
    }
  })
}

fn Model.rates(self, seconds: F64, now: State) -> State {
  force = @wind(seconds) - @stiffness() * now.floor - 0.02 * @stiffness().sqrt() * now.floor_speed
  meters = @meters else return State { floor: now.floor_speed, floor_speed: force }
  tug = gravity / meters * (now.weight - now.floor)
    + 0.2 * (gravity / meters).sqrt() * (now.weight_speed - now.floor_speed)
  State {
    floor: now.floor_speed,
    floor_speed: (force + weight_mass * tug) / (1.0 - weight_mass),
    weight: now.weight_speed,
    weight_speed: -tug,
  }
}

// The state at the end of each tick.
fn Model.run(self) -> List<State> {
  step = @period() / 240.0
  var now = State {}, states = List<State>()
  for tick in 0..ticks {
    time = F64(tick) * step
    a = @rates(time, now)
    b = @rates(time + step / 2.0, now.moved(step / 2.0, a))
    c = @rates(time + step / 2.0, now.moved(step / 2.0, b))
    d = @rates(time + step, now.moved(step, c))
    now = now.moved(step / 6.0, a).moved(step / 3.0, b).moved(step / 3.0, c).moved(step / 6.0, d)
    states.push(now)
  }

  states
}

// The greatest differences from the model, in the game's units of sway and in radians.
fn Model.errors(self, frames: [Frame]) -> (F64, F64) {
  var sway_error = 0.0, angle_error = 0.0
  for tick, state in @run() {
    sway = state.floor * @stiffness() / (0.02 * gravity)
    angle = if @meters is some(meters) { (state.weight - state.floor) / meters } else { 0.0 }
    sway_error = max(sway_error, (frames[tick].sway - sway).abs())
    angle_error = max(angle_error, (frames[tick].angle - angle).abs())
  }

  (sway_error, angle_error)
}

test "both replays follow the model at every tick, on the tower's one list of gusts" (
  seed: Int,
  length: u8,
) {
  var played = Game(seed)
  tower = played.towers[0]
  cable = each(tower.best_cable(), tower.fit(length))
  played.lock(cable)
  replay = Replay(played.answers()[0])
  (bare_sway, bare_angle) = Model { tower, meters: none }.errors(replay.bare)
  (sway, angle) = Model { tower, meters: F64(cable) / 10.0 }.errors(replay.damped)

  // The game's simpler steps in time drift by up to 0.06 in the hardest storm, whose sway
  // reaches 9.
  expect bare_sway < 0.07 and bare_angle == 0.0
  expect sway < 0.07 and angle < 0.0025
}
