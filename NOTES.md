# Notes

## Open questions
None.

## Rules that must always hold
1. A stack of identical frames gives me that frame back, byte for byte.
2. A shot that can't be aligned is left out, and I'm told which one it was. It doesn't take the good
   shots with it, wherever it is in the stack.
3. No pixel is taken from outside a frame, however the shot is turned.
4. The source map only names shots that were accepted.
5. Each area comes from the shot that's sharpest there, whatever its colors or the frame's size.
   It's lined up with the rest and has no seam.
6. A call that's refused changes none of my buffers, and what the workspace held never matters.
7. An accepted shot lines up with the others on the food, and not only on the cloth or the plate's
   rim. A good shot isn't lost for being blurred or glossy.
8. My shots may come in any order. Neither their order nor nearly black ones among them decide which
   good shots are accepted. So a good shot that lines up only with a nearly black one is excluded.
9. A shot that's plainly turned is never merged crooked, whatever white, pale or round things it
   shows. It's straightened, or else excluded and named. README.md says where a turn counts as
   doubtful.
10. Every pixel of the rectangle that I'm told to crop to lies inside every accepted shot.
11. My calls that name no shot for the framing need no change.
12. Naming the shot that would have framed the picture anyway changes nothing in the library's
    answer.
13. The small tool never changes one of my shots, and never writes one output over the other.

## Other rules
- A shot of another size refuses the call, and the refusal names it.
- The picture is framed like the accepted shot that I name, or else like the most magnified. Naming
  one never changes which shots are accepted. If it's excluded, I get the answer with none named,
  and the small tool succeeds.
- An index that isn't in the stack refuses the call, and the refusal gives it. Every other refusal
  comes first.
- A shot is accepted if it lines up with any accepted shot, however far the shifts and turns add up
  to. But its food may not plainly differ from that of the shot that the stack is aligned with, or
  from the sharpest shot's if that one is much softer. So a shot that missed focus doesn't let a
  spun plate in.
- If the shot that the stack is aligned with is much softer, or leaves another's turn in doubt, that
  other has its turn measured from the sharpest of the rest. A blurred shot doesn't let in one
  that's plainly turned too far from the shot that the stack is aligned with.
- The stack is the largest group of shots that match. Between equal groups, one loses if it has more
  doubtful turns and could have had other shots. Then the one with more contrast wins, and then
  their pixels decide. Shots of one flat color never outvote a real one, unless that's nearly black
  and they aren't.
- A shot is nearly black if it has no square of 5 by 5 pixels that are all brighter than level 40.
  Unless all the shots are, it has no say in which group wins or in the usual exposure. It's
  accepted if it lines up with the others.
- Shots are aligned with the middle one of those that are accepted. Another takes its place if more
  shots are then accepted. So does one of its neighbors that shares no fine detail with it, if the
  same shots are then accepted, with finer detail in common.
- A stray can change the picture if it matches one of the good shots, even one that missed focus, or
  if aligning with the middle one would lose a shot. So can reversing such a stack.
- A change of order, other than reversing, can change the picture: the fits differ a little, and it
  may be framed like another shot.
- If no two shots match, the call still succeeds: one shot is returned as it is, and the rest are
  excluded. That takes longest, since every pair is tried.
- A turn of up to 3 degrees between two shots is corrected, unless it moves the corners by under a
  quarter of a pixel. One of up to 7 degrees may be. A shot that's plainly turned further than that
  from every accepted one is excluded. A verdict's turn is from -180 to 180.
- A shot doesn't match if its food lines up at one turn and the table plainly does at another. On a
  plain backdrop, a plate that was spun by a few degrees counts as a turned camera.
- Blur and glints aren't a turn. Where the pictures leave a turn in doubt, it's exactly 0.
- A shot doesn't match if most of the food plainly isn't where the others have it, or has gone. The
  food is measured by its outlines, so a plain round tart counts as a plate for what's on it. In
  doubt the shot is kept, as it is if just one berry rolled.
- Shots are taken to be a camera's. README.md gives the limit for an editor's blur or linear light.
- Two shots are aligned, and their food is compared, by brightness. But if their colors mostly
  cancel in that, as tomatoes and leaves do, it's by red, green or blue alone.
- If a 25th of a shot or more is burnt out, as a white backdrop or plate may be, the detail that's
  clear of that overrules the outlines wherever it plainly shows another fit. Otherwise the outlines
  decide.
- A frame whose short side is under 15 pixels can't be aligned, so only exact copies are accepted
  together. Under 29 pixels, a shot that moved too far may be misplaced instead of excluded.
- In a frame that's over about twice as long as it's high, or the reverse, the search may cover less
  than a tenth of the long side.
- The source map names the shot that gave a pixel its finest detail. Near a seam, coarser detail is
  mixed from the accepted shots on both sides.
- The picture isn't cropped. A border that the sharpest shot doesn't cover comes from one that does.
- The rectangle to crop to is the one with the most pixels that every accepted shot covers. Of
  equals it's the topmost, then the leftmost, then the widest. If no pixel is covered by all, the
  merge succeeds and reports none.
- Exposures aren't evened out, so a shot that's a stop brighter leaves a bright band where it's
  sharp.
- A shot that's darker or brighter than most supplies an area only if it's clearly sharper there,
  and the further off it is, the more so. That takes no more in a large frame. One whose flash
  didn't fire is accepted, but supplies little or nothing. Of just two shots, the darker is the odd
  one if they differ by over 8 levels on average. Otherwise neither is. Blur doesn't make a shot
  count as darker or brighter.
- A highlight is burnt out if all three colors reach 248. It and the food under its spread come from
  the shot where it's smallest, even if something there is sharper in another. That takes in up to
  about 3% of the short side more, and gives way if that shot's exposure is over about a stop off.
- Where shots are equally sharp and exposed alike, the reference supplies the pixel if it's one of
  them.
- Differences of exposure are blended across seams, and not removed. A little food that moved
  between shots is taken from wherever it's sharpest.
- On a repeating cloth, everything that doesn't repeat counts as the dish. So a shot that shows only
  the cloth doesn't match one that shows something on it, even if the camera didn't move.
- A shot that moved a little more than a tenth may still be placed. Further ones are excluded.
- The small tool refuses to run if an output is the same file as a shot or as the other output, by
  any name, and whether or not it exists yet. It names that output and writes nothing. A link to any
  other file is a good output. If two new names differ only in case, on a disk that ignores that, it
  refuses once the picture is written.
- With `--crop` before the shots, the small tool cuts the picture and the map to the rectangle,
  prints that last, and gives the shares of the cropped map. With no rectangle it writes nothing.
- The small tool takes `--frame-like SHOT` before the shots, on either side of `--crop`. SHOT is the
  first shot that's spelled just so, and another path to the same file won't do. If there's none,
  the tool writes nothing. It prints `framed like` and the shot that really frames the picture,
  after the shots' lines and before the rectangle.
