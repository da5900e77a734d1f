# Reviews

## 2027-01-07, at 23780db
**No bug found.**

### Tried
- 36,000 desks (rings, rows, grids and clusters, with friction from 0.03 to 10), against a separate
  model that lets each swing run on. No pixel went to the wrong magnet. Every tenth poster was compared
  with `--plain`, and matched. Rings of 7 and 8 were also right with friction down to 0.001.
- 744 random keyed posters, with colors, titles, traces and extreme numbers. Their palettes, refusals,
  shares and swatches were right, and only marks changed the picture.
- Malformed colors and numbers, and the edges of the options' ranges.
- Sizes from 1 by 1 to 66,000 squared, a single row or column of 3 million, and the wall poster with
  two traces of a million steps.
- Saving through links and pipes, to a full disk, past a limit on file size, twice at once, and when
  killed. The old poster always survived. Ctrl-C leaves a hidden part of a file, until the next save.

### For the owner to decide
These follow README.md and NOTES.md, but could hurt a user. The worst is first.

1. **Magnets 0.2 apart, around the middle, make a blank poster with no warning.**
   `--magnet 0.1,0 --magnet -0.1,0` is 99.99% white, "not settled after 2,000 steps". With
   `--steps 20000` it's 76% gray and 24% white, and ten times as many steps don't help. Yet every bob
   stops in the middle. At 0.09 it's all red, and at 0.11 all gray. README.md names this gap, but says
   only that bobs can be left white. Round numbers hit it often, as does the row at ±0.1 and ±0.3.
   Should all those bobs get one color?
2. **Gray can say "stopped" of bobs that go on to a magnet.** At 64 by 64,
   `--magnet -0.87,1.71 --magnet -0.99,1.9` is 24.90% "stopped away from every magnet". With
   `--steps 100000` it's 100% red. README.md allows for this, but the legend and the strip give no hint
   that more steps would help. It was rare among the desks that were tried.
3. **A white or black magnet can't have its color, and the stand-ins are confusing.** `ffffff`, `000000`
   and `cccccc` are refused. `fefefe` is allowed, but looks like unsettled white and fades through
   shades that look like stopped gray. Swing A can't be seen over `000001`, whose longer swings are
   lighter though the strip says darker. See the open questions in NOTES.md.
4. **A bob that has stopped away from the magnets still takes all its steps.**
   `--magnet 2,0 --magnet -2,0 --magnet 0,2 --steps 1000000` took 70 s on 4 cores. With `--steps 10000`
   it took 0.7 s, and made the same file. That fits rule 3, but raising the steps is the cure for 2.
5. **An almost flat bottom leaves the whole poster white,** as README.md says. Its desk with x = 0.2946
   is still all white after 100,000 steps. Few users would place magnets so finely.

## 2027-01-07, at cd60755
**No bug found.** This looked where the review above didn't. Its five gaps still stand.

### Tried
- A search for missed hollows on a million desks with round coordinates, in a copy of src/hollows.stet's
  method, against walking downhill. None of 2.1 million was missed. 112 were in README.md's doubtful
  band at 0.1 from a magnet, some with only two magnets.
- Half a million of the liveliest bobs that may win, with no friction, in a separate model of the ring
  of 8 and of crowded desks. None left its hollow in 20,000 steps.
- 400 posters of awkward shapes, with and without AVX-512, on 1 to 4 cores. The bytes were the same,
  and libpng and Go read every file.
- 500 traces, redrawn by a separate model at zooms up to 100,000. Each covered the right pixels, and had
  the ending and shade of the pixel that it started from.
- The command line's grammar: `=` and `--`, titles that look like options, decimal commas and odd file
  names. Also 429 strips with long titles and numbers, at sizes near the smallest. None panicked.
- Closed, full, slow and non-blocking streams, a suspended run, a hard link, and the output's folder
  moved or removed during a run. Each gave the whole poster, or exited with 1.

### For the owner to decide
The worst is first.

1. **With heavy friction, most of a poster is far from its swatches.** The darkest shade covers 32% of
   the usual poster at `--friction 1`, 73% at 2 and 87% at 3. With
   `--key --friction 3 --color ffd700 --color ff8c00 --color 8b4513`, magnet 2's area is mostly brown,
   and looks like magnet 3's swatch. That's the fade that was asked for, but such a poster won't match
   the toy. Should the fade be slower there?
2. **Too deep a zoom gives wrong shares with no warning.** `--magnets 4 --center 2,2` is split evenly by
   a line of symmetry, yet at `--zoom 1e8` it's 100% blue, since every pixel has one release point. At
   1e6 its 512 rows are of only 39 kinds. NOTES.md gives the limit, but README.md, `--help` and the
   legend don't.
3. **Gap 4 above also hits the usual desk, if the width is odd.** At 511 by 511, seven bobs stop on the
   line of symmetry and take all their steps. `--steps 100000000` took 6 s, and `--steps 4294967295`
   took 4 minutes, for the same shares as a million steps give in 0.2 s. At 512 by 512 both took 0.2 s.
4. **Friction never acts like more than 25.** A step treats it as `friction / (1 + 0.04 friction)`, which
   README.md doesn't say. `--friction 1000 --trace 2,1` is "yellow after 1,279 steps", though by
   README.md's equation the bob moves only 0.1 in 2,000 steps. At the default it's off by under 1%.
5. **A width of over 1,000,000 doesn't open in libpng,** at its usual limits, though rule 5 says any
   viewer. The file is valid, and Go reads it. Few users would ask for one.

## What the owner decided about those gaps
- **Mended:** the blank poster at 0.1 from a magnet, too deep a zoom, swing A over a dark magnet, sides
  over 1,000,000, and README.md's equation at heavy friction.
- **Accepted as they are:** gray for a lingering bob, white for an almost flat bottom, dark posters at
  heavy friction, and stopped bobs that take all their steps. It's right to refuse a `--color` that
  would break rule 4 or 7 of NOTES.md, and the fade stays.
