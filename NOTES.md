# Notes

## Open questions
- Should slow and close be enough to win? The spec asks for the magnet that the bob "finally settles
  over", and stops a swing when it's slow and close. Over a ring those agree, but with `--magnet` they
  often don't. With magnets at 0,0 and 0.5,0 and 1,0, every swing ends over the middle one, yet 31% of
  the poster has the other two's colors. Of 300 desks with three to five magnets put at random, 141
  had over 1% of their pixels in another magnet's color. I kept the rule, and the program warns. The
  alternative is that the bob must also have too little energy to leave. That would correct those
  pixels, but such posters would take longer, and tight clusters of magnets would turn mostly white.
- Should a bob that has stopped away from every magnet look like one that's still swinging? Both are
  white, and "not settled after 2,000 steps", though more steps won't help the first. With magnets at
  2,0 and -2,0 and 0,2, that's 69% of the poster.
- May a pixel show more than the winner? I took it that it may: each magnet's color is darker where
  the swing took longer. Nothing else is drawn, not even the magnets, since every pixel has to be the
  result of its own swing.
- Are 8 magnets enough? The spec speaks of three to five. The palette has 8 hues, and a ninth magnet
  is refused, so that it doesn't have to share one.

## What must always hold
1. Every pixel is what I'd get by following that one swing by itself, whichever swings ran beside it.
2. A magnet wins only when the pendulum is slow and close to it at the same moment. The first such
   moment decides.
3. A swing gets all the steps that I allowed, and no more.
4. A swing that never settles has a color of its own, and no two magnets share a color.
5. The poster opens in any viewer, with each pixel where its release point is.
6. A run that fails doesn't spoil the poster that I already had.

## Other rules
- A swing is looked at before its first step and after each one, the last included. So a pendulum
  that's released over a magnet has settled in 0 steps.
- If it's close to two magnets, the nearer wins, and on a tie the one that's listed first.
- Magnets may be put anywhere. If two are very near each other, or one is far from the middle, the bob
  can come to rest more than 0.1 from any. That swing is white, unless it was slow and close on the way.
- A poster with a warning is still saved, and the exit code is 0.
- A swing whose numbers overflow is unsettled, and isn't an error.
- Release points are 32-bit floats, so at a deep zoom neighboring pixels can share one. That starts at
  about 50,000 for 512 pixels, and 7,000 for 3,508, and sooner if the center is over 4 from the middle.
