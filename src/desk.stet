// The toy: its magnets, its physical constants, and the ways that a swing can end.
//
// The bob moves in a plane above the magnets. Gravity pulls it toward (0, 0) like a spring,
// friction slows it, and a magnet at an offset d pulls it by strength * d / (|d|^2 + height^2)^2.
import math { tau }
import ./hollows { Hollow }
import ./model

pub const time_step: F32 = 0.04
pub const height_squared: F32 = 0.16

// These are accelerations, already multiplied by the time step.
pub const gravity_kick: F32 = -0.02
pub const magnet_kick: F32 = 0.02

// The bob is slow below a speed of 0.2, and close within 0.1 of a magnet.
pub const slow_squared: F32 = 0.04
pub const close_squared: F32 = 0.01

// It has stopped if its speed and its acceleration are both below 0.02.
pub const stopped_speed_squared: F32 = 4e-4
pub const stopped_kick_squared: F32 = 6.4e-7

// It's away from a magnet from 0.09 on. That overlaps being close, so that a bob that stops just at
// the limit of close, where no magnet is sure of it, still counts as stopped.
pub const away_squared: F32 = 0.0081

pub const max_magnets = 8  // The palette has this many hues.

pub type MagnetIndex = Int where 0 <= it < max_magnets
pub type MagnetCount = Int where 1 <= it <= max_magnets, "has to be from 1 to 8"
pub type Magnets = List<Point> where 1 <= it.size <= max_magnets
pub type Friction = F32 where it >= 0.0, "can't be negative"

pub data Point { x: F32, y: F32 }

pub type Desk {
  pub readonly magnets: Magnets,
  pub readonly hollows: List<Hollow>,
  pub readonly friction: Friction,
  pub readonly max_steps: u32,
} where every hollow in hollows { hollow.magnet < magnets.size }

// A swing that uses all its steps without a winner has either stopped away from every magnet, or is
// unsettled.
pub type Outcome = settled(magnet: MagnetIndex, steps: u32) | stopped | unsettled

// How the swing with this number ended.
pub data Report { index: Size, outcome: Outcome }

pub Point is Shown {
  fn text(self) -> Text { "{@x},{@y}" }
}

pub Point is FromText {
  misfit = "has to be two numbers, such as 0.5,-1"

  fn read(text: Str) -> Point? {
    (x, y) = text.cut(',')
    Point { x: try x.trim().to_f32(), y: try (try y).trim().to_f32() }
  }
}

pub fn Desk.new(take magnets: Magnets, friction: Friction, max_steps: u32) -> Desk {
  claim every hollow in result.hollows { model.has_right_magnet(hollow, result.magnets) }

  Desk { magnets, hollows: hollows.survey(magnets), friction, max_steps }
}

pub fn Desk.with_limit(self, max_steps: u32) -> Desk { Desk { ..self, max_steps } }

// The share of its speed that the bob keeps in one step. Unlike 1 - friction * time_step, it can't
// go negative, so heavy friction never throws the bob backward.
pub fn Desk.speed_kept(self) -> F32 { 1.0 / (1.0 + @friction * time_step) }

// A speed along an axis, or 0 if it's too small to matter. Otherwise a bob that stops on an axis
// would close in on 0 for ever, through floats so small that each step takes 30 times as long.
pub inline fn snapped(speed: F32) -> F32 {
  if speed.abs() < 1e-15 { 0.0 } else { speed }
}

// Spaces magnets evenly around a circle of radius 1, clockwise from the top.
pub fn ring(count: MagnetCount) -> Magnets {
  List.filled_by(count, index => {
    angle = tau * F64(index) / F64(count)
    Point { x: F32(angle.sin()), y: F32(angle.cos()) }
  })
}

test "a ring goes clockwise from the top" {
  magnets = ring(4)
  expect magnets.map(magnet => magnet.x.round()) == [0.0, 1.0, 0.0, -1.0]
  expect magnets.map(magnet => magnet.y.round()) == [1.0, 0.0, -1.0, 0.0]
}
