// Counts the picture's pixels by how their swings ended.
import ./desk
import ./palette

// How many pixels each magnet won, and how many none did.
pub data Tally {
  won: [Int; desk.max_magnets] = [0; desk.max_magnets],
  stopped: Int = 0,
  unsettled: Int = 0,
}

pub fn Tally.of(inks: [u8], magnets: desk.MagnetCount) -> Tally {
  var won = [0; desk.max_magnets]
  for magnet in 0..magnets { won[magnet] = palette.count_won(inks, magnet) }
  stopped = palette.count_stopped(inks)
  Tally { won, stopped, unsettled: inks.size - won.sum() - stopped }
}

pub fn Tally.add(edit self, other: Tally) {
  for magnet, won in other.won { @won[magnet] += won }
  @stopped += other.stopped
  @unsettled += other.unsettled
}
