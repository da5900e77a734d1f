# Reviews

## 2027-01-07, at 23780db
**No bug found.**

### Tried
- 36,000 desks (rings, rows, grids and clusters, with friction from 0.03 to 10), against a separate
  model that lets each swing run on. No pixel went to the wrong magnet. Every tenth poster was compared
  with `--plain`, and matched. Rings of 7 and 8 were also right with friction down to 0.001.
- 744 random keyed posters, with colors, titles, traces and extreme numbers. Their palettes, refusals,
  shares and swatches were right, and only marks changed the picture.
- Malformed colors and numbers, and the edges of the options' ranges.
- Sizes from 1 by 1 to 66,000 squared, a single row or column of 3 million, and the wall poster with
  two traces of a million steps.
- Saving through links and pipes, to a full disk, past a limit on file size, twice at once, and when
  killed. The old poster always survived. Ctrl-C leaves a hidden part of a file, until the next save.

### For the owner to decide
These follow README.md and NOTES.md, but could hurt a user. The worst is first.

1. **Magnets 0.2 apart, around the middle, make a blank poster with no warning.**
   `--magnet 0.1,0 --magnet -0.1,0` is 99.99% white, "not settled after 2,000 steps". With
   `--steps 20000` it's 76% gray and 24% white, and ten times as many steps don't help. Yet every bob
   stops in the middle. At 0.09 it's all red, and at 0.11 all gray. README.md names this gap, but says
   only that bobs can be left white. Round numbers hit it often, as does the row at ±0.1 and ±0.3.
   Should all those bobs get one color?
2. **Gray can say "stopped" of bobs that go on to a magnet.** At 64 by 64,
   `--magnet -0.87,1.71 --magnet -0.99,1.9` is 24.90% "stopped away from every magnet". With
   `--steps 100000` it's 100% red. README.md allows for this, but the legend and the strip give no hint
   that more steps would help. It was rare among the desks that were tried.
3. **A white or black magnet can't have its color, and the stand-ins are confusing.** `ffffff`, `000000`
   and `cccccc` are refused. `fefefe` is allowed, but looks like unsettled white and fades through
   shades that look like stopped gray. Swing A can't be seen over `000001`, whose longer swings are
   lighter though the strip says darker. See the open questions in NOTES.md.
4. **A bob that has stopped away from the magnets still takes all its steps.**
   `--magnet 2,0 --magnet -2,0 --magnet 0,2 --steps 1000000` took 70 s on 4 cores. With `--steps 10000`
   it took 0.7 s, and made the same file. That fits rule 3, but raising the steps is the cure for 2.
5. **An almost flat bottom leaves the whole poster white,** as README.md says. Its desk with x = 0.2946
   is still all white after 100,000 steps. Few users would place magnets so finely.
