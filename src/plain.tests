import random
import ./samples { at, scattered, usual, usual_with }

test "a bob that's released over a magnet has settled already" {
  for index, magnet in usual.magnets { expect swing(usual, magnet) == :settled(index, 0) }
}

test "a bob that's released near a magnet falls to it" {
  for index, magnet in usual.magnets {
    expect swing(usual, at(magnet.x + 0.3, magnet.y)) is :settled(winner, steps)
      and winner == index
      and steps > 0
  }
}

test "it takes both being slow and being close" {
  expect Bob { x: 0.0, y: 1.09, vx: 0.19 }.resting_over(usual) == 0
  expect Bob { x: 0.0, y: 1.11, vx: 0.19 }.resting_over(usual) is none
  expect Bob { x: 0.0, y: 1.09, vx: 0.21 }.resting_over(usual) is none
  expect Bob { x: 0.0, y: 1.0, vx: 0.15, vy: -0.15 }.resting_over(usual) is none
}

test "a bob that stops between two magnets has no winner" {
  toy = usual_with([at(-1.0, 0.0), at(1.0, 0.0)])
  expect swing(toy, at(0.0, 2.0)) == :stopped
}

test "to have stopped takes no speed, no acceleration and no magnet within 0.09" {
  apart: Magnets = [at(-9.0, 0.0), at(9.0, 0.0)]
  expect Bob { x: 0.0, y: 0.039, vx: 0.019 }.cut_off(apart) == :stopped
  expect Bob { x: 0.0, y: 0.041, vx: 0.019 }.cut_off(apart) == :unsettled
  expect Bob { x: 0.03, y: 0.03 }.cut_off(apart) == :unsettled
  expect Bob { x: 0.0, y: 0.0, vx: 0.015, vy: -0.015 }.cut_off(apart) == :unsettled
  expect Bob { x: 0.0, y: 0.0 }.cut_off([at(-0.101, 0.0), at(0.101, 0.0)]) == :stopped
  expect Bob { x: 0.0, y: 0.0 }.cut_off([at(-0.0901, 0.0), at(0.0901, 0.0)]) == :stopped
  expect Bob { x: 0.0, y: 0.0 }.cut_off([at(-0.0899, 0.0), at(0.0899, 0.0)]) == :unsettled
}

test "a bob that lingers on a ridge looks stopped, but more steps give it a winner" {
  expect swing(usual.with_limit(10), at(0.0, 0.001)) == :stopped
  expect swing(usual, at(0.0, 0.001)) is :settled(0, _)
}

test "the magnet that's nearer to the resting place wins, and the first on a tie" {
  expect swing(usual_with([at(0.6, 0.0), at(0.5, 0.0)]), at(0.59, 0.0)) == :settled(1, 0)
  toy = usual_with([at(-0.05, 0.0), at(0.05, 0.0)])
  expect swing(toy, at(0.01, 0.0)) == :settled(0, 0)
  expect swing(toy, at(0.0, 0.0)) == :settled(0, 0)

  // This one starts close only to the loser.
  expect swing(toy, at(0.06, 0.0)) is :settled(0, steps) and steps > 0
}

test "on a ring, slow and close is enough" (seed: u32) {
  var rng = random.new(seed)
  toy = usual_with(desk.ring(each(1..=desk.max_magnets)))
  for index, magnet in toy.magnets {
    [off, speed] = scattered(edit rng, 2, 0.1) else panic("there are two")
    bob = Bob { x: magnet.x + off.x, y: magnet.y + off.y, vx: 2.0 * speed.x, vy: 2.0 * speed.y }
    expect (bob.resting_over(toy) == index) == bob.is_paused(toy.magnets)
    expect Bob { x: 1.099 * magnet.x, y: 1.099 * magnet.y, vx: 0.199 }.resting_over(toy) == index
  }
}

test "the last step that's allowed counts, and the next doesn't" {
  start = at(2.0, 1.5)
  :settled(winner, steps) = swing(usual, start) else panic("it should settle")
  expect swing(usual.with_limit(steps), start) == :settled(winner, steps)
  expect swing(usual.with_limit(steps - 1), start) == :unsettled
}

test "numbers that overflow never crown a magnet" {
  expect swing(usual, at(each(F32.nan(), F32.infinity(), F32.max_value()), 1.0)) == :unsettled
}

// The harm in stopping early would be a winner that the bob later leaves.
test "over a ring, a bob that's left to swing on stays with its winner" (column: u8, row: u8) {
  magnets = desk.ring(each(1..=desk.max_magnets))
  toy = Desk(magnets, friction: each(0.1, 0.2, 1.0, 5.0), max_steps: usual.max_steps)
  start = at(F32(column) / 42.0 - 3.01, F32(row) / 42.0 - 2.97)
  :settled(winner, steps) = swing(toy, start) else return
  var bob = Bob { x: start.x, y: start.y }
  for _ in 0..Int(steps) + 1500 { bob = bob.stepped(toy) }
  expect bob.resting_over(toy) == winner
}

// The magnet that the bob is over after eight minutes, by no rule but distance.
fn final_magnet(toy: Desk, start: Point) -> Int? {
  var bob = Bob { x: start.x, y: start.y }
  for _ in 0..12_000 { bob = bob.stepped(toy) }
  distances = toy.magnets.map(magnet => (magnet.x - bob.x).hypot(magnet.y - bob.y))
  nearest = try distances.find_min_by(distance => distance)
  if distances[nearest] < 0.1 { nearest } else { none }
}

test "on any desk, a magnet wins just the swings that end over it, and none stays unsettled" {
  var rng = random.new(each(0..60))
  count = 1 + rng.below(desk.max_magnets)
  magnets = scattered(edit rng, count, each(0.2, 0.8, 1.5, 3.0))
  toy = Desk(magnets, friction: F32(0.1 + rng.float().powi(3)), max_steps: 6000)
  for start in scattered(edit rng, 6, 3.0) + magnets {
    outcome = swing(toy, start)
    winner: Int? = if outcome is :settled(magnet, _) { Int(magnet) } else { none }
    expect winner == final_magnet(toy, start)

    // Friction has long since stopped the bob, so more steps wouldn't help.
    expect outcome != :unsettled
  }
}

type Nudge = Int where -20 <= it <= 20

// Random desks hardly ever have a bottom that's just where a magnet's reach ends, or gray's begins.
test "bobs that come to rest in one hollow all end alike, and never unsettled" (
  degrees: u8,
  nudge: Nudge,
  seed: u32,
) {
  var rng = random.new(seed)
  angle = F32(degrees).to_radians()
  (x, y) = (angle.cos(), angle.sin())

  // Where the magnets are along a line, and about where their hollow is. Gravity draws a lone
  // magnet's bottom 0.1 away from it at 3.56.
  (half_gap, far) = (each(0.09, 0.095, 0.1) + 1e-6 * F32(nudge), 3.56 + 1e-4 * F32(nudge))
  places: List<F32> = each([half_gap, -half_gap], [half_gap, -half_gap, 0.3, -0.3], [far])
  bottom: F32 = if places.size == 1 { far - 0.1 } else { 0.0 }
  toy = Desk(places.map(place => at(place * x, place * y)), friction: 1.0, max_steps: 1000)
  endings = scattered(edit rng, 4, 0.05).map(off => {
    outcome = swing(toy, at(bottom * x + off.x, bottom * y + off.y))
    if outcome is :settled(magnet, _) { Outcome.settled(magnet, 0) } else { outcome }
  })

  expect endings[0] != :unsettled and endings.all(ending => ending == endings[0])
}

// The README's equation of motion, in F64 and with steps that are 200 times as short.
fn exact_position(toy: Desk, start: Point, seconds: F64) -> (F64, F64) {
  drag = F64(toy.friction) / (1.0 + 0.04 * F64(toy.friction))
  var x = F64(start.x), y = F64(start.y), vx = 0.0, vy = 0.0, time = 0.0
  while time < seconds {
    var ax = -0.5 * x - drag * vx, ay = -0.5 * y - drag * vy
    for magnet in toy.magnets {
      (dx, dy) = (F64(magnet.x) - x, F64(magnet.y) - y)
      weight = 0.5 / (dx * dx + dy * dy + 0.4 * 0.4).powi(2)
      (ax, ay) = (ax + dx * weight, ay + dy * weight)
    }

    (x, y) = (x + vx * 0.0002, y + vy * 0.0002)
    (vx, vy, time) = (vx + ax * 0.0002, vy + ay * 0.0002, time + 0.0002)
  }

  (x, y)
}

fn expect_to_follow_the_equation(friction: desk.Friction, start: Point) {
  toy = Desk(usual.magnets, friction, max_steps: 50)
  var bob = Bob { x: start.x, y: start.y }
  for _ in 0..50 { bob = bob.stepped(toy) }

  // The first step is a whole kick from rest, which puts the bob half a step ahead.
  (x, y) = exact_position(toy, start, 50.5 * 0.04)
  expect (F64(bob.x) - x).hypot(F64(bob.y) - y) < 0.02
}

test "the steps follow the equation of motion" {
  expect_to_follow_the_equation(0.2, each(at(2.0, 1.5), at(-3.0, 0.5), at(0.4, -2.5)))
  expect_to_follow_the_equation(1000.0, at(2.0, 1.0))
}

test "the steps follow the equation of motion at any friction" (
  friction: desk.Friction,
  thousandths: u16,
) {
  if not friction.is_finite() { return }  // The command line refuses it.
  start = each(at(2.0, 1.5), at(-3.0, 0.5), at(0.4, -2.5))
  expect_to_follow_the_equation(each(friction, F32(thousandths) / 1000.0), start)
}

// Squaring it gives less than the smallest normal float, which takes some processors 30 times as
// long as any other product.
fn underflows(number: F32) -> Bool { number != 0.0 and number * number < F32.smallest_normal() }

type Tenths = Int where 1 <= it <= 25

// A bob that stops on an axis, away from any magnet, closes in on 0 for all the steps it has left.
test "a swing that's dying away doesn't leave the processor with numbers that underflow" (
  a: Tenths,
  b: Tenths,
  friction: Tenths,
  column: u8,
  row: u8,
) {
  (p, q) = (F32(a) / 10.0, F32(b) / 10.0)
  magnets: desk.Magnets = each(
    [at(p, 0.0), at(-q, 0.0)],
    [at(0.0, p), at(0.0, -q), at(0.0, 2.0)],
    [at(p, q), at(-p, -q)],
    [at(p, q), at(-p, q), at(p, -q), at(-p, -q)],
  )
  toy = Desk(magnets, friction: 0.5 + F32(friction) / 10.0, max_steps: usual.max_steps)
  var bob = Bob { x: F32(column) / 42.0 - 3.01, y: F32(row) / 42.0 - 2.97 }, slow_steps = 0
  for _ in 0..6000 {
    if bob.resting_over(toy) is not none { break }
    bob = bob.stepped(toy)
    slow_steps += Int([bob.x, bob.y, bob.vx, bob.vy].any(number => underflows(number)))
  }

  // A number may pass close to 0 by chance.
  expect slow_steps < 60
}
