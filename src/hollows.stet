// Finds the hollows that magnets win, and says when a bob can't leave one.
//
// Gravity and the magnets act like hilly ground, whose height is the bob's potential energy.
// README.md gives the test in words. It's in F64, because a hollow may be shallower than the
// rounding of its height in F32.
import math { tau }
import ./desk { MagnetIndex, Magnets, Point }
import ./model
import ./plain { Bob }

// A bottom is looked for from each point of this grid around each magnet.
const search_offsets = [0.0, -0.05, 0.05, -0.1, 0.1]
const max_search_steps = 30

// This is just under 0.1, since rounding can stop the bob a little way from the bottom.
const max_bottom_distance = 0.09999

// Distances that differ by no more than this are a tie, so that rounding doesn't break one.
const tie_width = 1e-8

// A hollow is measured on ever wider circles around its bottom.
const min_radius = 1e-6
const max_radius = 0.4
const max_circles = 64
const ray_count = 256

const rays: List<Spot> = List.filled_by(ray_count, ray => {
  angle = tau * F64(ray) / F64(ray_count)
  Spot { x: angle.cos(), y: angle.sin() }
})

// The most that one magnet can take off a circle's steepness between two rays, and for each unit
// that the circle is widened.
const max_dip = 0.01
const max_flattening = 58.0

// The rest of a hollow's depth is a safety margin, since steps of 0.04 don't keep energy exactly.
const trusted_depth = 0.85

pub data Spot { x: F64, y: F64 }

// In a hollow that has been measured, the ground rises all the way from the bottom to `radius`, so
// the bob can rest nowhere else inside it. With less energy than `rim`, it can't get out.
//
// A ring's hollows are never measured, since there a bob that's slow and close never leaves. They
// have `max_radius`, wherever the ground stops rising, and `no_rim`.
pub data Hollow { magnet: MagnetIndex, bottom: Spot, radius: F64, rim: F64 }

const no_rim = F64.infinity()

pub inline fn Hollow.traps(self, bob: Bob, magnets: Magnets) -> Bool {
  spot = Spot { x: bob.x, y: bob.y }

  // Any energy is below `no_rim`, so testing for that saves working the energy out.
  @surrounds(spot) and (@rim == no_rim or energy(bob, magnets) < @rim)
}

inline fn Hollow.surrounds(self, spot: Spot) -> Bool {
  (dx, dy) = (spot.x - @bottom.x, spot.y - @bottom.y)
  dx * dx + dy * dy < @radius * @radius
}

// This errs on the high side. The bob's speed is half a step older than its place, so it allows for
// what the slope may have added since.
fn energy(bob: Bob, magnets: Magnets) -> F64 {
  ground = ground_at(Spot { x: bob.x, y: bob.y }, magnets)
  speed = length(bob.vx, bob.vy)
  kick = F64(desk.time_step) * length(ground.slope_x, ground.slope_y)
  ground.height + speed * (speed + kick) / 2.0
}

// The hollows whose bottoms are close to a magnet.
pub fn survey(magnets: Magnets) -> List<Hollow> {
  claim every hollow in result { model.has_right_magnet(hollow, magnets) }

  is_ring = magnets == desk.ring(magnets.size)
  var found = List<Hollow>()
  for start in search_starts(magnets) {
    bottom = bottom_near(start, magnets) else continue
    if found.any(hollow => hollow.surrounds(bottom)) { continue }
    magnet = magnet_over(bottom, magnets) else continue

    // On a ring, no bob that's slow and close ever leaves. On the ring of 8 it may have a little
    // more energy than the pass to the next magnet needs, but only by swinging across that way out.
    (radius, rim) = if is_ring { (max_radius, no_rim) } else { measure(bottom, magnets) }
    if radius > 0.0 { found.push(Hollow { magnet, bottom, radius, rim }) }
  }

  found
}

fn search_starts(magnets: Magnets) -> List<Spot> {
  var starts = List<Spot>()
  for magnet in magnets {
    for dx in search_offsets {
      for dy in search_offsets {
        starts.push(Spot { x: F64(magnet.x) + dx, y: F64(magnet.y) + dy })
      }
    }
  }

  starts
}

// Newton's method. It gives up where the ground doesn't curve upward in every direction.
fn bottom_near(start: Spot, magnets: Magnets) -> Spot? {
  var spot = start
  for _ in 0..max_search_steps {
    Ground { slope_x, slope_y, curve_xx, curve_xy, curve_yy, .. } = ground_at(spot, magnets)
    determinant = curve_xx * curve_yy - curve_xy * curve_xy
    if not (curve_xx > 0.0 and determinant > 0.0) { return none }
    dx = (curve_yy * slope_x - curve_xy * slope_y) / determinant
    dy = (curve_xx * slope_y - curve_xy * slope_x) / determinant
    spot = Spot { x: spot.x - dx, y: spot.y - dy }
    if length(dx, dy) < 1e-10 { return spot }
  }

  none
}

// The nearest magnet, and on a tie the first, if it's close.
fn magnet_over(bottom: Spot, magnets: Magnets) -> MagnetIndex? {
  claim if result is some(winner) { model.is_nearest(bottom, magnets, winner) }

  for index, magnet in magnets {
    distance = bottom.distance_to(magnet)
    is_beaten = magnets.any(other => bottom.distance_to(other) + tie_width < distance)
    if not is_beaten {
      return if distance < max_bottom_distance { index } else { none }
    }
  }

  none
}

// Returns a hollow's radius and rim. The radius is 0 if its bottom is too flat to be sure of.
fn measure(bottom: Spot, magnets: Magnets) -> (F64, F64) {
  floor = ground_at(bottom, magnets).height
  var radius = 0.0, depth = 0.0, wider = min_radius
  for _ in 0..max_circles {
    circle = circle_around(bottom, wider, magnets)
    if not (circle.steepness > 0.0) { break }
    (radius, depth) = (wider, circle.lowest - floor)
    if radius == max_radius { break }

    // The ground can't have stopped rising any sooner than this.
    wider = min(radius + circle.steepness / (max_flattening * F64(magnets.size)), max_radius)
  }

  (radius, floor + trusted_depth * depth)
}

// The least height anywhere on a circle, and the least outward slope for each unit of its radius.
data Circle { lowest: F64, steepness: F64 }

fn circle_around(bottom: Spot, radius: F64, magnets: Magnets) -> Circle {
  var lowest = F64.infinity(), slope = F64.infinity()
  for ray in rays {
    ground = ground_at(Spot { x: bottom.x + radius * ray.x, y: bottom.y + radius * ray.y }, magnets)
    lowest = min(lowest, ground.height)
    slope = min(slope, ground.slope_x * ray.x + ground.slope_y * ray.y)
  }

  dip = max_dip * F64(magnets.size)
  Circle { lowest: lowest - dip * radius * radius / 2.0, steepness: slope / radius - dip }
}

// The height at one spot, and its first and second derivatives.
data Ground { height: F64, slope_x: F64, slope_y: F64, curve_xx: F64, curve_xy: F64, curve_yy: F64 }

// The height is |p|^2 / 4, less 1 / (4 (|p - m|^2 + 0.4^2)) for each magnet m.
inline fn ground_at(spot: Spot, magnets: Magnets) -> Ground {
  var height = 0.25 * (spot.x * spot.x + spot.y * spot.y)
  var slope_x = 0.5 * spot.x, slope_y = 0.5 * spot.y
  var curve_xx = 0.5, curve_xy = 0.0, curve_yy = 0.5
  for magnet in magnets {
    (dx, dy) = (spot.x - F64(magnet.x), spot.y - F64(magnet.y))
    nearness = 1.0 / (dx * dx + dy * dy + F64(desk.height_squared))
    weight = 0.5 * nearness * nearness
    fading = 4.0 * nearness * weight
    height -= 0.25 * nearness
    slope_x += weight * dx
    slope_y += weight * dy
    curve_xx += weight - fading * dx * dx
    curve_xy -= fading * dx * dy
    curve_yy += weight - fading * dy * dy
  }

  Ground { height, slope_x, slope_y, curve_xx, curve_xy, curve_yy }
}

fn Spot.distance_to(self, magnet: Point) -> F64 { length(F64(magnet.x) - @x, F64(magnet.y) - @y) }
fn length(x: F64, y: F64) -> F64 { (x * x + y * y).sqrt() }
