# Notes

## Open questions
None.

## Rules that must always hold
1. A stack of identical frames gives me that frame back, byte for byte.
2. A shot that can't be aligned is left out, and I'm told which one it was. It doesn't take the good
   shots with it, wherever it is in the stack.
3. No pixel is taken from outside a frame, however the shot is turned.
4. The source map only names shots that were accepted.
5. Each area comes from the shot that's sharpest there, whatever its colors or the frame's size.
   It's lined up with the rest and has no seam.
6. A call that's refused changes none of my buffers, and what the workspace held never matters.
7. An accepted shot lines up with the others on the food, and not only on the cloth or the plate's
   rim. A good shot isn't lost for being blurred or glossy.
8. My shots may come in any order. Neither their order nor nearly black ones among them decide which
   good shots are accepted. So a good shot that lines up only with a nearly black one is excluded.
9. A shot that's plainly turned is never merged crooked, whatever white, pale or round things it
   shows. It's straightened, or else excluded and named. README.md says how far a turn is corrected,
   and where one counts as doubtful.
10. Every pixel of the rectangle that I'm told to crop to lies inside every accepted shot.
11. Naming a shot for the framing never changes which shots are accepted. If it's excluded, or would
    have framed the picture anyway, it changes nothing in the library's answer.
12. The small tool never changes one of my shots, and never writes one output over the other.

## Other rules
These are the ones that neither SPEC.md nor README.md gives.

### Which shots are accepted
- The stack is the largest group of shots that match. Between equal groups, one loses if it has more
  doubtful turns and could have had other shots. Then the one with more contrast wins, and then
  their pixels decide. Shots of one flat color never outvote a real one, unless that's nearly black
  and they aren't.
- A shot is nearly black if it has no square of 5 by 5 pixels that are all brighter than level 40.
  Unless all the shots are, it has no say in which group wins or in the usual exposure. It's
  accepted if it lines up with the others.
- Shots are aligned with the middle one of those that are accepted, which is their anchor. Another
  takes its place if more shots are then accepted. So does one of its neighbors that shares no fine
  detail with it, if the same shots are then accepted, with finer detail in common.
- A stray can change the picture if it matches one of the good shots, even one that missed focus, or
  if aligning with the middle one would lose a shot. So can reversing such a stack.
- A shot that lines up with any accepted shot is accepted too, unless its food or its turn is wrong.
  So a blurred shot vouches for neither:
  - Its food may not plainly differ from the anchor's, or from the sharpest shot's if the anchor is
    much softer.
  - It may not be plainly turned too far from the anchor. If the anchor is much softer, or leaves
    the turn in doubt, the turn is measured from the sharpest of the rest.

### When two shots match
- They're aligned, and their food is compared, by brightness. But if their colors mostly cancel in
  that, as tomatoes and leaves do, it's by red, green or blue alone.
- The food is measured by its outlines, so a plain round tart counts as a plate for what's on it.
  Shots don't match if the food lines up at one turn and the table plainly does at another.
- On a repeating cloth, everything that doesn't repeat counts as the dish. So a shot that shows only
  the cloth doesn't match one that shows something on it, even if the camera didn't move.
- The detail that's clear of what's burnt out overrules the outlines only if a 25th of a shot or
  more is burnt out, and that detail plainly shows another fit.
- A shot that moved a little more than a tenth may still be placed. Further ones are excluded. In a
  frame that's over about twice as long as it's high, or the reverse, the search may cover less than
  a tenth of the long side.
- A frame whose short side is under 15 pixels can't be aligned, so only exact copies are accepted
  together. Under 29 pixels, a shot that moved too far may be misplaced instead of excluded.

### Which shot supplies a pixel
- The source map names the shot that gave a pixel its finest detail. Near a seam, coarser detail is
  mixed from the accepted shots on both sides. A little food that moved between shots is taken from
  wherever it's sharpest.
- Where shots are equally sharp and exposed alike, the one that frames the picture supplies the
  pixel if it's one of them.
- A shot that's darker or brighter than most supplies an area only if it's clearly sharper there,
  and the further off it is, the more so. That takes no more in a large frame. One whose flash
  didn't fire is accepted, but supplies little or nothing. Of just two shots, the darker is the odd
  one if they differ by over 8 levels on average. Otherwise neither is. Blur doesn't make a shot
  count as darker or brighter.
- A highlight is burnt out if all three colors reach 248. It and the food under its spread come from
  the shot where it's smallest, even if something there is sharper in another. That takes in up to
  about 3% of the short side more, and gives way if that shot's exposure is over about a stop off.

### The small tool
- When it refuses an output that would overwrite something, it names that output. Two outputs can be
  the same file before either exists. If their names differ only in case, on a disk that ignores
  that, it refuses once the picture is written. A link to any other file is a good output.
- If several shots are spelled like the one after `--frame-like`, it's the first of them.
