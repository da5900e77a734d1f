import random
import ./desk { Desk }
import ./samples { at, scattered }

fn in_a_row(xs: [F32]) -> Magnets { xs.map(x => at(x, 0.0)) }
fn winners(magnets: Magnets) -> List<Int> { survey(magnets).map(each => Int(each.magnet)).sorted() }

test "each magnet of a ring has a hollow" {
  count = each(1..=desk.max_magnets)
  expect winners(desk.ring(count)) == List.filled_by(count, magnet => Int(magnet))
}

test "a hollow that magnets share goes to the nearest, and on a tie to the first" {
  expect winners(in_a_row([0.0, 0.5, 1.0])) == [1]
  expect winners(in_a_row([0.6, 0.5])) == [1]
  (a, b) = each(
    (at(0.3, 0.7), at(0.3, 0.7)),
    (at(-0.05, 0.0), at(0.05, 0.0)),
    (at(1.0, 0.05), at(1.0, -0.05)),
    (at(0.7, 0.6), at(0.6, 0.7)),
    (at(0.56, 0.83), at(0.64, 0.77)),
  )
  expect winners([a, b]) == [0] and winners([b, a]) == [0]
}

test "a hollow whose bottom isn't close to a magnet is left out" {
  expect winners(in_a_row([-0.2, 0.2])).is_empty()

  // Gravity draws the bottom away from a far magnet.
  expect winners(in_a_row([3.5])) == [0]
  expect winners(in_a_row([each(3.6, 6.0, 3e38, F32.nan())])).is_empty()
}

test "one magnet can have two hollows, and none just where they merge" {
  expect winners(in_a_row([0.0, 0.28, 0.28, 0.28, -0.28, -0.28, -0.28])) == [0]
  expect winners(in_a_row([0.0, 0.2946, 0.2946, 0.2946, -0.2946, -0.2946, -0.2946])).is_empty()
  expect winners(in_a_row([0.0, 0.296, 0.296, 0.296, -0.296, -0.296, -0.296])) == [0, 0]
}

test "the ground's slope is what a step feels, and its numbers fit each other" (
  seed: u32,
  count: desk.MagnetCount,
) {
  var rng = random.new(seed)
  magnets = scattered(edit rng, count, 1.0)
  Point { x, y } = scattered(edit rng, 1, 1.5)[0]
  here = ground_at(Spot { x, y }, magnets)
  bob = Bob { x, y }.stepped(Desk(magnets, friction: 0.0, max_steps: 1))
  expect length(F64(bob.vx) / 0.04 + here.slope_x, F64(bob.vy) / 0.04 + here.slope_y) < 1e-4

  (dx, dy) = each((1e-7, 0.0), (0.0, 1e-7))
  next = ground_at(Spot { x: F64(x) + dx, y: F64(y) + dy }, magnets)
  expect (next.height - here.height - here.slope_x * dx - here.slope_y * dy).abs() < 1e-11
  expect (next.slope_x - here.slope_x - here.curve_xx * dx - here.curve_xy * dy).abs() < 1e-11
  expect (next.slope_y - here.slope_y - here.curve_xy * dx - here.curve_yy * dy).abs() < 1e-11
}

// A magnet's share of the steepness around (0, 0). At a bottom, the slopes there add up to 0.
fn steepness(magnets: Magnets, radius: F64, angle: F64) -> F64 {
  (x, y) = (angle.cos(), angle.sin())
  inner = ground_at(Spot { x: 0.0, y: 0.0 }, magnets)
  outer = ground_at(Spot { x: radius * x, y: radius * y }, magnets)
  ((outer.slope_x - inner.slope_x) * x + (outer.slope_y - inner.slope_y) * y) / radius
}

test "no magnet takes more off the steepness between rays and circles than is allowed for" {
  var dip = 0.0, flattening = 0.0
  half = tau / F64(2 * ray_count)
  for distance in 0..50 {
    magnets = in_a_row([0.02 * F32(distance)])
    for radius in [1e-3, 0.05, 0.1, 0.2, 0.3, 0.35, max_radius] {
      for ray in 0..=ray_count / 2 {
        angle = 2.0 * half * F64(ray)
        here = steepness(magnets, radius, angle)
        sides = steepness(magnets, radius, angle - half) + steepness(magnets, radius, angle + half)
        dip = max(dip, sides / 2.0 - here)
        flattening = max(flattening, (here - steepness(magnets, radius + 1e-5, angle)) / 1e-5)
      }
    }
  }

  expect dip < max_dip and flattening < max_flattening
}

test "a bob that's only just trapped stays in its hollow, and ends at the bottom" (
  seed: u32,
  count: desk.MagnetCount,
) {
  var rng = random.new(seed)
  magnets = scattered(edit rng, count, each(0.1, 0.6, 1.5))
  toy = Desk(magnets, friction: each(0.0, 0.5, 1000.0), max_steps: 0)
  for hollow in survey(magnets) {
    [place, speed] = scattered(edit rng, 2, 0.4) else panic("there are two")
    (x, y) = (F32(hollow.bottom.x), F32(hollow.bottom.y))
    calmer = List.filled_by(300, i => F32(0.97.powi(i))).map(share => {
      Bob {
        x: x + share * place.x,
        y: y + share * place.y,
        vx: share * speed.x,
        vy: share * speed.y,
      }
    })

    var bob = copy (calmer.first_where(one => hollow.traps(one, magnets)) else panic("none is"))
    for _ in 0..1000 {
      bob = bob.stepped(toy)
      expect hollow.surrounds(Spot { x: bob.x, y: bob.y })
    }

    if toy.friction == 0.5 { expect hollow.bottom.distance_to(at(bob.x, bob.y)) < 1e-3 }
  }
}

// This is what a ring's hollows take for granted.
test "on a ring, the liveliest bobs that are slow and close never leave" (seed: u32) {
  var rng = random.new(seed)
  toy = Desk(desk.ring(each(1..=desk.max_magnets)), friction: each(0.0, 0.01), max_steps: 0)

  // The ground is highest on the outer side of a magnet.
  (side, heading) = (F32(2.0 * rng.float() - 1.0), F32(tau * rng.float()))
  var bob = Bob {
    x: 0.1 * side.sin(),
    y: 1.0 + 0.1 * side.cos(),
    vx: 0.2 * heading.sin(),
    vy: 0.2 * heading.cos(),
  }

  for _ in 0..2000 {
    bob = bob.stepped(toy)
    expect bob.x.abs() < 0.25 and bob.y > 0.65
  }
}
