# Notes

## Open questions
- May the ring of 8 keep its shades? There a bob that's slow and close can have up to 12% more energy
  than the pass to the next magnet needs, as on 1.7% of the usual poster. So "too little energy to
  leave" would darken pixels that have to stay as they are. I kept the pixels: on a ring, slow and
  close is enough. Those bobs swing across the way out, and none that I tried left, at any friction.

## What must always hold
1. Every pixel is what I'd get by following that one swing by itself, whichever swings ran beside it.
2. A magnet wins only if the bob, left to swing until friction stops it, would end over that magnet.
   At the moment that it wins, the bob is both slow and close to it.
3. A swing gets all the steps that I allowed, and no more. More steps never take a pixel away from its
   magnet.
4. Gray and white are never a magnet's color, and no two magnets share a color.
5. The poster opens in any viewer, with each pixel where its release point is.
6. A run that fails doesn't spoil the poster that I already had.

## Other rules
- A swing is looked at before its first step and after each one, the last included. So a pendulum
  that's released over a magnet that it can't leave has settled in 0 steps.
- With no friction, a bob that's slow, close and trapped still wins, though it never stops.
- Magnets may be put anywhere. One that's near another, or far from the middle, may win nothing.
- A swing whose numbers overflow is white, and isn't an error.
- Release points are 32-bit floats, so at a deep zoom neighboring pixels can share one. That starts at
  about 50,000 for 512 pixels, and 7,000 for 3,508, and sooner if the center is over 4 from the middle.
