// Finds out whether a poster's winners are final. Among magnets that are placed by hand, a bob can
// be slow and close to one as it turns round, and then stray to another.
import parallel
import random
import ./desk { Desk, Point }
import ./plain { Bob }
import ./view { View }

// Following every pixel would take a hundred times as long as the poster did.
const max_sample_size = 256

// A bob that has settled swings on for a while, and is then brought to rest, however little
// friction the desk has.
const free_steps = 1000
const braking_steps = 200
const braking_friction: F32 = 2.0

// What to tell the user, if a sample of the pixels has any whose bob strays.
pub fn warning(toy: Desk, view: View) -> Text? {
  starts = sample(view)
  count = parallel.map(starts, start => strays(toy, start)).count(has_strayed => has_strayed)
  if count == 0 { return none }
  percent = max((100.0 * F64(count) / F64(starts.size)).round(), 1.0)
  """
    warning: about {percent}% of the pixels show a magnet that the bob only pauses over.
    Try the magnets further apart, or nearer to the middle.
    """
}

// A release point from each of some equal runs of pixels. Even spacing could put them all in one
// column, so they're picked at random, though the same way each time.
fn sample(view: View) -> List<Point> {
  run_size = view.pixel_count().ceil_div(max_sample_size)
  var rng = random.new(0), starts = List<Point>()
  for first in 0..view.pixel_count() by run_size {
    starts.push(view.release_point(first + rng.below(min(run_size, view.pixel_count() - first))))
  }

  starts
}

// Whether this swing has a winner, but comes to rest somewhere else.
fn strays(toy: Desk, start: Point) -> Bool {
  :settled(winner, steps) = plain.swing(toy, start) else return false
  braked = Desk(toy.magnets, max(toy.friction, braking_friction), toy.max_steps)
  var bob = Bob { x: start.x, y: start.y }
  for _ in 0..Int(steps) + free_steps { bob = bob.stepped(toy) }
  for _ in 0..braking_steps { bob = bob.stepped(braked) }
  bob.resting_over(toy.magnets) != winner
}
