# Notes

## What must always hold
1. Each pixel of the picture is what I'd get by following that one swing by itself, whichever swings
   ran beside it. The only exception is a pixel that `--key` or `--trace` draws on, which is black or
   cream.
2. A magnet wins only if the bob, left to swing until friction stops it, would end over that magnet.
   At the moment that it wins, the bob is both slow and close to it.
3. A swing gets all the steps that I allowed, and no more. More steps never take a pixel away from its
   magnet.
4. A color has one meaning. No magnet has gray, white, black or cream, and no two magnets share a
   color. That covers every shade, of usual and chosen colors alike.
5. The poster is a valid PNG, with each pixel where its release point is. Neither side of the file,
   strip included, is over 1,000,000, which is the most that the usual PNG reader opens.
6. A run that fails doesn't spoil the poster that I already had.
7. A trace is the very swing that the poster follows: from a pixel's release point, it has that pixel's
   ending and steps.
8. Choosing colors changes no swing's ending or steps, and no share.
9. Every poster that's saved has a release point of its own for each pixel, unless its coordinates
   overflow. No zoom above 0 is refused for any other reason.

## Other rules
- A swing is looked at before its first step and after each one, the last included. So a pendulum
  that's released over a magnet that it can't leave has settled in 0 steps.
- With no friction, a bob that's slow, close and trapped still wins, though it never stops.
- Magnets may be put anywhere. One that's near another, or far from the middle, may win nothing.
- A swing whose numbers overflow is white, and isn't an error. Its path is drawn for as long as the
  bob's place is a finite number, from however far away, so `--trace 3e38,3e38` makes a line across the
  picture.
- A center that's very far out, such as 1e6,0, can be too deep even at zoom 1. For that refusal, 0 and
  -0 are the same coordinate.
- One pixel's swing is enough to put gray or white in the strip, though its share may read 0.00%. A
  traced swing doesn't count.
- The strip gives the numbers that were really used. Apart from the zoom they're 32-bit floats, so a
  friction of 0.123456789 shows as 0.12345679, which makes the same poster.
- A title of only spaces is allowed, and leaves its line blank.
- On a small picture, lines and rings stop shrinking, so that they stay unbroken and open.
- Whether a `--color` can be used depends only on the desk's magnets and their colors. All 31 shades
  count, even if no swing is long enough for some, and black and cream are refused even with no marks.
- A dark magnet edges swing A even if it wins nothing or is out of the picture. Dark shades of a
  brighter color don't.
- A run that's interrupted, as by Ctrl-C, leaves a hidden part of a file beside the poster, until that
  poster is next saved.
