// One swing that's shown on the poster, with everywhere that it went.
import ./desk { Desk, Outcome, Point }
import ./model
import ./plain { Bob }

pub const max_steps = 1_000_000

pub table Label | letter: Str {
  a             | "A"
  b             | "B"
}

// The path has the bob's place before the first step, and after each one.
pub data Trace { label: Label, start: Point, path: List<Point>, outcome: Outcome }

pub fn follow(toy: Desk, label: Label, start: Point) -> Trace {
  claim result.outcome == plain.swing(toy, start)
  claim result.path.size - 1 == match result.outcome {
    :settled(_, steps) => steps
    :stopped | :unsettled => toy.max_steps
  }

  claim is_path(result.path, toy, start)

  outcome = plain.swing(toy, start)
  step_count = if outcome is :settled(_, steps) { steps } else { toy.max_steps }
  var bob = Bob { x: start.x, y: start.y }
  var path: List<Point> = [start]
  for done in 0..step_count {
    invariant identical(bob, model.bob_after(toy, start, done))

    bob = bob.stepped(toy)
    path.push(Point { x: bob.x, y: bob.y })
  }

  Trace { label, start, path, outcome }
}

spec fn is_path(path: [Point], toy: Desk, start: Point) -> Bool {
  every steps, place in path {
    bob = model.bob_after(toy, start, steps)
    identical(place, Point { x: bob.x, y: bob.y })
  }
}
