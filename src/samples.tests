// Desks, release points and the right answers, for the tests.
import random
import ./desk { Desk, Outcome, Point }
import ./plain

pub const usual = usual_with(desk.ring(3))

pub fn usual_with(magnets: desk.Magnets) -> Desk { Desk(magnets, friction: 0.2, max_steps: 2000) }

pub fn scattered(edit rng: random.Rng, count: Size, reach: F64) -> List<Point> {
  var points = List<Point>()
  for _ in 0..count {
    points.push(Point {
      x: F32((2.0 * rng.float() - 1.0) * reach),
      y: F32((2.0 * rng.float() - 1.0) * reach),
    })
  }

  points
}

pub fn plain_outcomes(toy: Desk, starts: [Point]) -> List<Outcome> {
  starts.map(start => plain.swing(toy, start))
}
