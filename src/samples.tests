// Desks, points, views and the right answers, for the tests.
import random
import ./desk { Desk, Outcome, Point }
import ./marks { Mark, Place }
import ./plain
import ./view { View }

pub const origin = Point { x: 0.0, y: 0.0 }
pub const usual = usual_with(desk.ring(3))

pub fn usual_with(magnets: desk.Magnets) -> Desk { Desk(magnets, friction: 0.2, max_steps: 2000) }

pub fn at(x: F32, y: F32) -> Point { Point { x, y } }

pub fn square(side: Int, zoom: F64 = 1.0) -> View {
  View { width: side, height: side, center: origin, zoom }
}

pub fn off_center(side: Int) -> View {
  View { width: side, height: side, center: at(0.125, -1.0001), zoom: 0.987654321 }
}

pub fn scattered(edit rng: random.Rng, count: Size, reach: F64) -> List<Point> {
  var points = List<Point>()
  for _ in 0..count {
    points.push(Point {
      x: F32((2.0 * rng.float() - 1.0) * reach),
      y: F32((2.0 * rng.float() - 1.0) * reach),
    })
  }

  points
}

pub fn random_desk(
  edit rng: random.Rng,
  magnets: desk.MagnetCount,
  max_friction: F64,
  max_steps: Int,
) -> Desk {
  Desk(
    scattered(edit rng, magnets, 1.5),
    friction: F32(max_friction * rng.float()),
    max_steps: u32(rng.below(max_steps)),
  )
}

pub fn plain_outcomes(toy: Desk, starts: [Point]) -> List<Outcome> {
  starts.map(start => plain.swing(toy, start))
}

pub fn distance_to_line(place: Place, from: Place, to: Place) -> F64 {
  (x, y) = (place.x - from.x, place.y - from.y)
  (dx, dy) = (to.x - from.x, to.y - from.y)
  along = if from == to { 0.0 } else { ((x * dx + y * dy) / (dx * dx + dy * dy)).clamp(0.0, 1.0) }
  ((x - along * dx).powi(2) + (y - along * dy).powi(2)).sqrt()
}

// Pixels that aren't drawn on are 0.
pub fn inks_of(drawn: [Mark], view: View) -> List<u8> {
  var inks = List.filled(view.pixel_count(), u8(0))
  marks.draw(drawn, view.width, 0, edit inks)
  inks
}

// Each mark shows, keeps clear of the strip's edges, and shares no pixel with another.
pub fn expect_apart(drawn: [Mark], width: Int, height: Int) {
  var is_taken = List.filled(width * height, false)
  for mark in drawn {
    var inks = List.filled(width * height, u8(255))
    marks.draw([mark], width, 0, edit inks)
    expect inks.any(ink => ink != 255)
    for pixel, ink in inks {
      if ink == 255 { continue }
      expect not is_taken[pixel]
        and 2 < pixel % width < width - 3
        and 2 < pixel / width < height - 3
      is_taken[pixel] = true
    }
  }
}
