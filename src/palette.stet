// The poster's colors. An ink is a position in `colors`: 0 is for a swing that never settled, and
// each magnet then has a run of shades, from bright for a short swing to dark for a long one. The
// last is for a swing that stopped away from every magnet.
import codec
import ./desk { Friction, MagnetCount, MagnetIndex, Outcome }

pub data Hue { name: Text, rgb: [u8; 3] }

pub Hue is Shown {
  fn text(self) -> Text { @name }
}

pub Hue is FromText {
  misfit = "has to be six hexadecimal digits, such as 0072b2"

  fn read(text: Str) -> Hue? {
    [red, green, blue] = try codec.from_hex(text) else return none
    Hue { name: text.lower_ascii(), rgb: [red, green, blue] }
  }
}

pub const unsettled_hue = Hue { name: "white", rgb: [255, 255, 255] }
pub const stopped_hue = Hue { name: "gray", rgb: [200, 200, 200] }

const usual_hues: [Hue; desk.max_magnets] = [
  Hue { name: "red", rgb: [255, 92, 70] },
  Hue { name: "yellow", rgb: [255, 214, 92] },
  Hue { name: "teal", rgb: [46, 208, 190] },
  Hue { name: "blue", rgb: [88, 136, 255] },
  Hue { name: "pink", rgb: [250, 122, 204] },
  Hue { name: "green", rgb: [150, 222, 72] },
  Hue { name: "purple", rgb: [166, 96, 246] },
  Hue { name: "orange", rgb: [255, 152, 36] },
]

const shades = 31  // The most that lets an ink fit in a byte.
const stopped_ink = u8(1 + desk.max_magnets * shades)

// Long swings fade toward this, though not so far that their hue is in doubt.
const shadow: [u8; 3] = [16, 12, 44]
const deepest_fade_percent = 66

// A poster with marks on it has two more inks. One without doesn't list them in its file.
pub const black_ink = stopped_ink + 1
pub const cream_ink = stopped_ink + 2
const black_hue = Hue { name: "black", rgb: [0, 0, 0] }
const cream_hue = Hue { name: "cream", rgb: [255, 248, 220] }

// These mean something else on a poster, so no magnet may have them in any shade.
const reserved_hues = [unsettled_hue, stopped_hue, black_hue, cream_hue]

// A hue for each magnet.
pub type Palette { pub readonly hues: List<Hue> } where hues.size <= desk.max_magnets

pub const usual = Palette { hues: copy usual_hues[..] }

// Why a chosen hue can't be used.
pub type Refusal =
  | no_magnet(chosen: Hue)
  | reserved(chosen: Hue, other: Hue)
  | taken(chosen: Hue, other: Hue, magnet: MagnetIndex)

pub Refusal is Shown {
  fn text(self) -> Text {
    match self {
      :no_magnet(chosen) => "{chosen} has no magnet"
      :reserved(chosen, other) => "{chosen} is, or fades to, the poster's own {other}"
      :taken(chosen, other, magnet) =>
        "{chosen} shares a shade with magnet {magnet + 1}, which is {other}"
    }
  }
}

// The first magnets get the chosen hues, and the rest keep their usual ones.
pub fn Palette.new(chosen: [Hue], magnets: MagnetCount) -> Palette {
  if chosen.get(magnets) is some(extra) { fail Refusal.no_magnet(extra) }
  hues = List.filled_by(magnets, magnet => chosen.get(magnet) else usual_hues[magnet])
  for magnet, hue in chosen {
    for other in reserved_hues {
      if has_shade(hue, other.rgb) { fail Refusal.reserved(hue, other) }
    }

    for later in magnet + 1..magnets {
      if share_a_shade(hue, hues[later]) { fail Refusal.taken(hue, hues[later], later) }
    }
  }

  Palette { hues }
}

fn has_shade(hue: Hue, color: [u8; 3]) -> Bool { shades_of(hue).has(color) }

fn share_a_shade(a: Hue, b: Hue) -> Bool { shades_of(a).any(color => has_shade(b, color)) }

fn shades_of(hue: Hue) -> List<[u8; 3]> { List.filled_by(shades, shade => faded(hue, shade)) }

// The inks of magnets that aren't there keep their usual colors, which no pixel has.
pub fn Palette.colors(self) -> List<[u8; 3]> {
  hues = @hues + usual_hues[@hues.size..]
  [unsettled_hue.rgb]
    + List.filled_by(hues.size * shades, i => faded(hues[i / shades], i % shades))
    + [stopped_hue.rgb]
}

pub fn Palette.marked_colors(self) -> List<[u8; 3]> { @colors() + [black_hue.rgb, cream_hue.rgb] }

fn faded(hue: Hue, shade: Int) -> [u8; 3] {
  percent = deepest_fade_percent * shade / (shades - 1)
  var rgb = hue.rgb
  for i in 0..3 {
    rgb[i] = u8((Int(rgb[i]) * (100 - percent) + Int(shadow[i]) * percent) / 100)
  }

  rgb
}

pub fn ink(outcome: Outcome, friction: Friction) -> u8 {
  claim match outcome {
    :settled(magnet, _) => is_shade_of(result, magnet)
    :stopped => result == 249
    :unsettled => result == 0
  }

  claim never panics

  if outcome is :stopped { return stopped_ink }
  :settled(magnet, steps) = outcome else return 0

  // A swing's energy decays by a factor of e in 1 / friction seconds, so this measure suits any
  // friction. It mustn't be scaled by the poster's other swings, or a pixel would depend on them.
  decays = F32(steps) * desk.time_step * friction
  shade = (decays * decays * 0.75).to_int_clamped(0, shades - 1)
  u8(1 + magnet * shades + shade)
}

// How many of these pixels a magnet won.
pub simd fn count_won(inks: [u8], magnet: MagnetIndex) -> Int {
  claim result == inks.count(an_ink => is_shade_of(an_ink, magnet))

  (brightest, darkest) = (u8(1 + magnet * shades), u8((magnet + 1) * shades))
  inks.count(an_ink => (brightest <= an_ink) & (an_ink <= darkest))
}

pub simd fn count_stopped(inks: [u8]) -> Int { inks.count(an_ink => an_ink == stopped_ink) }

// It has its own numbers, so that a slip in the code's shows.
spec fn is_shade_of(an_ink: u8, magnet: Int) -> Bool { 31 * magnet < an_ink <= 31 * (magnet + 1) }

// Two swings look the same on a poster only if one magnet won both, or both ended the same way.
pub proof fn color_tells_the_winner(a: Outcome, b: Outcome, friction: Friction) {
  spec colors = usual.colors()
  claim if colors[ink(a, friction)] == colors[ink(b, friction)] { winner(a) == winner(b) }
  claim colors[ink(:stopped, friction)] != colors[ink(:unsettled, friction)]
}

// Marks can't be taken for swings, and their inks change no swing's color.
pub proof fn marks_have_their_own_colors(outcome: Outcome, friction: Friction) {
  spec marked_colors = usual.marked_colors()
  spec color = usual.colors()[ink(outcome, friction)]
  claim marked_colors[black_ink] == [0, 0, 0] and marked_colors[cream_ink] == [255, 248, 220]
  claim color != [0, 0, 0] and color != [255, 248, 220]
  claim marked_colors[ink(outcome, friction)] == color
}

spec fn winner(outcome: Outcome) -> MagnetIndex? {
  if outcome is :settled(magnet, _) { magnet } else { none }
}
