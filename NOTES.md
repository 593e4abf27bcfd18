# Notes

## Open questions
- **Should rotation be corrected?** SPEC.md names only shifts and changes of scale. So a shot that's
  visibly turned is excluded and named, since merging it would double the edges in the corners.
- **What if a shot has another size?** It's taken for the caller's mistake: the call is refused and
  names the shot. It isn't excluded like a shot that doesn't match.
- **Are 8 bits enough?** SPEC.md gives no pixel format. Shots and the result are 8-bit RGB.

## Rules that must always hold
1. A stack of identical frames gives me that frame back, byte for byte.
2. A shot that can't be aligned is left out, and I'm told which one it was. It doesn't take the good
   shots with it, wherever it is in the stack.
3. No pixel is taken from outside a frame.
4. The source map only names shots that were accepted.
5. Each area comes from the shot that's sharpest there, lined up with the rest and with no seam.
6. A call that's refused changes none of my buffers, and what the workspace held never matters.
