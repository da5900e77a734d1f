// The poster's colors. An ink is a position in `Palette.marked_colors`. The first is for a swing
// that never settled, and each magnet then has a run of shades, from bright for a short swing to
// dark for a long one. After those come the ink for a swing that stopped away from every magnet,
// and the marks' black and cream.
import codec
import ./desk { Friction, MagnetCount, MagnetIndex, Outcome }

pub data Hue { name: Text, rgb: [u8; 3] }

pub Hue is Shown {
  fn text(self) -> Text { @name }
}

pub Hue is FromText {
  misfit = "has to be six hexadecimal digits, such as 0072b2"

  fn read(text: Str) -> Hue? {
    [red, green, blue] = try codec.from_hex(text) else return none
    Hue { name: text.lower_ascii(), rgb: [red, green, blue] }
  }
}

// Black is hard to see on a dark hue. The weights are roughly how bright each part looks.
pub fn Hue.is_dark(self) -> Bool { 3 * Int(@rgb[0]) + 6 * Int(@rgb[1]) + Int(@rgb[2]) < 700 }

pub const unsettled_hue = Hue { name: "white", rgb: [255, 255, 255] }
pub const stopped_hue = Hue { name: "gray", rgb: [200, 200, 200] }

const usual_hues: [Hue; desk.max_magnets] = [
  Hue { name: "red", rgb: [255, 92, 70] },
  Hue { name: "yellow", rgb: [255, 214, 92] },
  Hue { name: "teal", rgb: [46, 208, 190] },
  Hue { name: "blue", rgb: [88, 136, 255] },
  Hue { name: "pink", rgb: [250, 122, 204] },
  Hue { name: "green", rgb: [150, 222, 72] },
  Hue { name: "purple", rgb: [166, 96, 246] },
  Hue { name: "orange", rgb: [255, 152, 36] },
]

const shades = 31  // The most that lets an ink fit in a byte.
const unsettled_ink: u8 = 0
const stopped_ink = u8(1 + desk.max_magnets * shades)

// Long swings fade toward this, though not so far that their hue is in doubt.
const shadow: [u8; 3] = [16, 12, 44]
const deepest_fade_percent = 66

// A poster with marks on it has two more inks. One without doesn't list them in its file.
pub const black_ink = stopped_ink + 1
pub const cream_ink = stopped_ink + 2
const black_hue = Hue { name: "black", rgb: [0, 0, 0] }
pub const cream_hue = Hue { name: "cream", rgb: [255, 248, 220] }

// These mean something else on a poster, so no magnet may have them in any shade.
const reserved_hues = [unsettled_hue, stopped_hue, black_hue, cream_hue]

// A hue for each magnet.
pub type Palette { pub readonly hues: List<Hue> } where hues.size <= desk.max_magnets
  claim are_distinct(@hues)

pub const usual = Palette { hues: copy usual_hues[..] }

// Why a chosen hue can't be used.
pub type Refusal =
  | no_magnet(chosen: Hue)
  | reserved(chosen: Hue, other: Hue)
  | taken(chosen: Hue, other: Hue, magnet: MagnetIndex)

pub Refusal is Shown {
  fn text(self) -> Text {
    match self {
      :no_magnet(chosen) => "{chosen} has no magnet"
      :reserved(chosen, other) => "{chosen} is, or fades to, the poster's own {other}"
      :taken(chosen, other, magnet) =>
        "{chosen} shares a shade with magnet {magnet + 1}, which is {other}"
    }
  }
}

// The first magnets get the chosen hues, and the rest keep their usual ones.
pub fn Palette.new(chosen: [Hue], magnets: MagnetCount) -> Palette {
  claim fails == (chosen.size > magnets or not are_distinct(wanted(chosen, magnets)))
  claim if chosen.is_empty() { succeeds }
  claim if succeeds { result.hues == wanted(chosen, magnets) }

  if chosen.get(magnets) is some(extra) { fail Refusal.no_magnet(extra) }
  hues = List.filled_by(magnets, magnet => chosen.get(magnet) else usual_hues[magnet])
  prove hues == wanted(chosen, magnets)
  for magnet in 0..chosen.size {
    invariant every done in 0..magnet { is_distinct_from_later(hues, done) }

    refuse_if_it_clashes(hues, magnet)
  }

  prove are_distinct(usual_hues)
  prove every m in chosen.size..magnets { is_distinct_from_later(hues, m) }
  Palette { hues }
}

// Earlier magnets have already been compared with this one.
fn refuse_if_it_clashes(hues: [Hue], magnet: MagnetIndex) {
  require magnet < hues.size <= desk.max_magnets
  claim succeeds == is_distinct_from_later(hues, magnet)

  hue = hues[magnet]
  if reserved_hues.first_where(other => has_shade(hue, other.rgb)) is some(other) {
    fail Refusal.reserved(hue, other)
  }

  for later in magnet + 1..hues.size {
    if share_a_shade(hue, hues[later]) { fail Refusal.taken(hue, hues[later], later) }
  }
}

fn has_shade(hue: Hue, color: [u8; 3]) -> Bool {
  claim result == fades_to(hue, color)

  shades_of(hue).has(color)
}

fn share_a_shade(a: Hue, b: Hue) -> Bool {
  claim result == overlap(a, b)

  shades_of(a).any(color => has_shade(b, color))
}

fn shades_of(hue: Hue) -> List<[u8; 3]> { List.filled_by(shades, shade => faded(hue, shade)) }

// The inks of magnets that aren't there keep their usual colors, which no pixel has.
pub fn Palette.colors(self) -> List<[u8; 3]> {
  hues = @hues + usual_hues[@hues.size..]
  [unsettled_hue.rgb]
    + List.filled_by(hues.size * shades, i => faded(hues[i / shades], i % shades))
    + [stopped_hue.rgb]
}

pub fn Palette.marked_colors(self) -> List<[u8; 3]> { @colors() + [black_hue.rgb, cream_hue.rgb] }

fn faded(hue: Hue, shade: Int) -> [u8; 3] {
  require 0 <= shade < shades
  claim result == shade_color(hue, shade)

  percent = deepest_fade_percent * shade / (shades - 1)
  var rgb = hue.rgb
  for i in 0..3 {
    rgb[i] = u8((Int(rgb[i]) * (100 - percent) + Int(shadow[i]) * percent) / 100)
  }

  rgb
}

pub fn ink(outcome: Outcome, friction: Friction) -> u8 {
  claim match outcome {
    :settled(magnet, _) => is_shade_of(result, magnet)
    :stopped => result == 249
    :unsettled => result == 0
  }

  claim never panics

  if outcome is :stopped { return stopped_ink }
  :settled(magnet, steps) = outcome else return unsettled_ink

  // With light friction, a swing's energy decays by a factor of e in 1 / friction seconds, which is
  // the unit here. It mustn't be scaled by the poster's other swings, or a pixel would depend on
  // them.
  decays = F32(steps) * desk.time_step * friction
  shade = (decays * decays * 0.75).to_int_clamped(0, shades - 1)
  u8(1 + magnet * shades + shade)
}

// How many of these pixels a magnet won.
pub simd fn count_won(inks: [u8], magnet: MagnetIndex) -> Int {
  claim result == inks.count(an_ink => is_shade_of(an_ink, magnet))

  (brightest, darkest) = (u8(1 + magnet * shades), u8((magnet + 1) * shades))
  inks.count(an_ink => (brightest <= an_ink) & (an_ink <= darkest))
}

pub simd fn count_stopped(inks: [u8]) -> Int { inks.count(an_ink => an_ink == stopped_ink) }

// It has its own numbers, so that a slip in the code's shows.
spec fn is_shade_of(an_ink: u8, magnet: Int) -> Bool { 31 * magnet < an_ink <= 31 * (magnet + 1) }

spec fn wanted(chosen: [Hue], magnets: MagnetCount) -> [Hue] {
  range_list(0, magnets).map(m => if m < chosen.size { chosen[m] } else { usual_hues[m] })
}

// No shade is white, gray, black or cream, and none belongs to two magnets.
spec fn are_distinct(hues: [Hue]) -> Bool {
  every m in 0..hues.size { is_distinct_from_later(hues, m) }
}

spec fn is_distinct_from_later(hues: [Hue], m: Int) -> Bool {
  not fades_to(hues[m], [255, 255, 255])
    and not fades_to(hues[m], [200, 200, 200])
    and not fades_to(hues[m], [0, 0, 0])
    and not fades_to(hues[m], [255, 248, 220])
    and every later in m + 1..hues.size { not overlap(hues[m], hues[later]) }
}

spec fn overlap(a: Hue, b: Hue) -> Bool {
  any shade in 0..31 { fades_to(b, shade_color(a, shade)) }
}

spec fn fades_to(hue: Hue, color: [u8; 3]) -> Bool {
  any shade in 0..31 { shade_color(hue, shade) == color }
}

// The fade, with its own numbers.
spec fn shade_color(hue: Hue, shade: Int) -> [u8; 3] {
  [mixed(hue.rgb[0], 16, shade), mixed(hue.rgb[1], 12, shade), mixed(hue.rgb[2], 44, shade)]
}

spec fn mixed(from: u8, to: u8, shade: Int) -> u8 {
  percent = 66 * shade / 30
  u8.wrap((Int(from) * (100 - percent) + Int(to) * percent) / 100)
}

// Two swings look the same on a poster only if one magnet won both, or both ended the same way.
pub proof fn color_tells_the_winner(palette: Palette, a: Outcome, b: Outcome, friction: Friction) {
  require palette.covers(a), palette.covers(b)

  spec colors = palette.colors()
  claim if colors[ink(a, friction)] == colors[ink(b, friction)] { winner(a) == winner(b) }
  claim colors[ink(:stopped, friction)] != colors[ink(:unsettled, friction)]
}

// Marks can't be taken for swings, and their inks change no swing's color.
pub proof fn marks_have_their_own_colors(palette: Palette, outcome: Outcome, friction: Friction) {
  require palette.covers(outcome)

  spec marked_colors = palette.marked_colors()
  spec color = palette.colors()[ink(outcome, friction)]
  claim marked_colors[black_ink] == [0, 0, 0] and marked_colors[cream_ink] == [255, 248, 220]
  claim color != [0, 0, 0] and color != [255, 248, 220]
  claim marked_colors[ink(outcome, friction)] == color
}

pub proof fn each_hue_fades_the_same_way(palette: Palette, magnet: MagnetIndex, shade: Int) {
  require magnet < palette.hues.size, 0 <= shade < 31
  claim palette.colors()[1 + 31 * magnet + shade] == shade_color(palette.hues[magnet], shade)
}

pub proof fn the_shortest_swing_has_its_hue(
  palette: Palette,
  magnet: MagnetIndex,
  friction: Friction,
) {
  require magnet < palette.hues.size, friction.is_finite()
  claim palette.colors()[ink(:settled(magnet, 0), friction)] == palette.hues[magnet].rgb

  prove ink(:settled(magnet, 0), friction) == 1 + 31 * magnet
}

pub spec fn Palette.covers(self, outcome: Outcome) -> Bool {
  if outcome is :settled(magnet, _) { magnet < @hues.size }
}

spec fn winner(outcome: Outcome) -> MagnetIndex? {
  if outcome is :settled(magnet, _) { magnet } else { none }
}
