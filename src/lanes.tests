// pipeline.tests has the tests that both loops share. This one is apart from those, since there
// `stet test --thorough` would try it on about a tenth as many desks.
import random
import ./samples { plain_outcomes, random_desk, scattered }

pub fn swing_all(toy: Desk, starts: [Point]) -> List<Outcome> {
  swings = List.filled_by(starts.size, i => Swing.released(i, starts[i], toy.max_steps))
  reports = finish_all(toy, swings)
  expect reports.map(report => report.index) == swings.map(swing => swing.index)
  reports.map(report => report.outcome)
}

test "on any desk, a few long swings end in the lanes as they do alone" (
  seed: u32,
  count: u8,
  magnets: desk.MagnetCount,
) {
  var rng = random.new(seed)
  toy = random_desk(edit rng, magnets, max_friction: 1.0, max_steps: 600)
  starts = scattered(edit rng, count % 100, 3.0)
  expect swing_all(toy, starts) == plain_outcomes(toy, starts)
}
