# focus_stack
Merges photographs that are focused at different depths into one sharp picture. It's a library for
Rust programs. You keep the files and the memory, and pass it the shots and a workspace. It corrects
small shifts, turns and changes of scale, takes each area from the shot that's sharpest there, and
blends coarse and fine detail separately. It writes the merged picture and a map of its sources, and
tells you where to crop.

## Try it
This builds the crate, photographs a made-up cake six times, and merges the shots.

```sh
stet build --lib rust focus_stack.stet -o dist/rust
cd hosts/rust
cargo run --release --example sample_shots target/cake
cargo run --release -- target/cake/shot?.ppm -o target/cake/merged.ppm target/cake/sources.ppm
```
```text
target/cake/shot1.ppm: supplied 5%
target/cake/shot2.ppm: supplied 46%
target/cake/shot3.ppm: supplied 7%
target/cake/shot4.ppm: excluded, because it doesn't match the other shots
target/cake/shot5.ppm: supplied 21%
target/cake/shot6.ppm: supplied 21%
```

With `--crop` before the shots, the tool cuts the picture and the map to the part that every
accepted shot covers. It prints that rectangle last, and the shares are then of the cropped map. If
the shots share no pixel, it refuses and writes nothing.

With `--frame-like SHOT` before the shots, on either side of `--crop`, the picture is framed like
that shot. Spell it just as it is among them. The tool then prints `framed like` and the file that
frames the picture, which is another one if yours was excluded.

The tool refuses, and writes nothing, if an output is the same file as a shot or as the other
output, by any name. It sees hard links only on Unix. Its report goes to standard output, which
spoils a picture that's sent to /dev/stdout.

## Call it
Add `stet_focus_stack = { path = "dist/rust" }` to your dependencies.

```rust
use stet_focus_stack::{merge, workspace_size, Frame, Verdict};

fn main() -> Result<(), Box<dyn std::error::Error>> {
    // Each shot is 8-bit RGB, row by row with no padding.
    let frame = Frame { width: 640, height: 480 };
    let shots = vec![vec![128_u8; 640 * 480 * 3]; 3];

    let mut workspace = vec![0.0_f32; workspace_size(&frame)?];
    let mut merged = vec![0_u8; 640 * 480 * 3];
    let mut sources = vec![0_u16; 640 * 480]; // The index of each pixel's shot.
    let alignment = merge(&frame, &shots, &mut workspace, &mut merged, &mut sources)?;

    for (index, verdict) in alignment.verdicts.iter().enumerate() {
        if let Verdict::Excluded(reason) = verdict {
            eprintln!("shot {index} was left out, because {reason}");
        }
    }
    if let Some(crop) = alignment.crop {
        println!("crop to {} by {}, from ({}, {})", crop.width, crop.height, crop.left, crop.top);
    }
    Ok(())
}
```

- If your shots are slices, call `borrowed::merge`. Neither form copies them.
- The picture is framed like the shot `alignment.reference`, which is the most magnified one unless
  you name another. An accepted shot's verdict has its `scale`, `shift_x`, `shift_y` and `turn` from
  there. The turn t is in degrees, clockwise. The picture's point (x, y) lies in the shot at
  (scale × (x cos t − y sin t) + shift_x, scale × (x sin t + y cos t) + shift_y).
- It looks for shifts of up to a tenth of the frame, changes of scale of up to a tenth, and turns of
  up to 3 degrees. That's from any accepted shot, so a stack may drift further.
- `alignment.crop` is the largest upright rectangle of whole pixels that every accepted shot covers.
  Of equals it's the topmost, then the leftmost, then the widest. It's `None` if they share no
  pixel. The picture and the map aren't cropped.
- Exposures aren't evened out.
- If no two shots match, the call still succeeds with one of them, so look at the verdicts.
- A side can have up to 65,535 pixels, and a stack up to 65,536 shots.
- The workspace takes about 11 bytes a pixel at 24 megapixels, and at most twice that in a small or
  thin frame, for any number of shots. The library itself allocates only rows, a thumbnail of each
  shot and a note of each pair that it tries. Ten shots of 24 megapixels take about 2 seconds on
  four cores, and 5 to 6 if they were taken by hand. A stack that drifts by over 7 degrees takes
  longer still. Each stray adds 1 to 4, since it's tried against them all.
- **The shots may come in any order,** and the same ones are accepted. In order of focus is
  quickest. Reversing them gives the same picture, and so does adding a stray. Any other order can
  change it a little, or frame it like another shot. NOTES.md has the exceptions.

## Frame it like the shot that you composed
`merge_framed_like` also takes that shot's index, counted from 0, and needs the same workspace.

```rust
let alignment = merge_framed_like(&frame, &shots, 1, &mut workspace, &mut merged, &mut sources)?;
if alignment.reference != 1 {
    eprintln!("shot 1 was left out, so shot {} frames the picture", alignment.reference);
}
```

- The verdicts, the map and the rectangle refer to the picture as it's framed.
- **If your shot is excluded, you get what `merge` gives,** so look at `alignment.reference`.
- A call that `merge` would refuse fails with `FramingRefusal::Unmergeable`, which holds that
  refusal. Otherwise an index that isn't in the stack fails with `NoSuchShot`, which gives it.
- If your shot is wider than the rest, it alone supplies the border, however soft it is there. If
  it's darker too, the picture darkens toward its edges, even inside the rectangle. So it does if a
  dark shot frames it by being the most magnified.
- It usually takes under a tenth longer than `merge`. But a turned shot is slower to read, so if the
  rest are all at one angle and yours is at another, it takes about twice as long. That's still no
  longer than a stack that was taken by hand.

## A dish on a plain backdrop
Only a few outlines then show how a shot lies, and blur can mislead.
- The shots are taken to be a camera's, blurred by a lens. If they were blurred in an editor, or
  stored as linear light, that's recognized only when it's very clear. Otherwise a pale dish on a
  dark table can come out a few percent too large or too small.
- With a lens's blur of 1% of the short side, a fit is usually good to a tenth of that, and now and
  then off by half of it. Burnt-out highlights on a dark dish make it rougher.
- A glossy shot that doesn't match is tried again with its glints painted over. It can still be lost
  if it's blurred by over 3% of the short side. With no plate, 2% can do it, since a few berries are
  then hidden by their own glints.
- Of two shots that are both badly blurred, by about 4% of the short side or more, one can be lost
  when the food lies at the plate's rim.

## A burnt-out backdrop or plate
What's brighter than white spreads as it's blurred, so the food's outline seems to shrink. The scale
is then taken from the crumb or the berries that lie more than a 25th of the short side clear of the
white.
- **If those can't settle it, the outline decides, with no warning.** On a backdrop that's a stop
  over, a blur of 1% of the short side then puts a corner about that far off. That can happen with a
  smooth tart, with a backdrop that's burnt out in only one or two colors, and to about one in five
  tarts that are under half the short side across.
- White checks that are a stop over, and finer than a 25th of the short side, can cost a good shot.

## Turned shots
A turn of up to 3 degrees is corrected, and one of up to 7 often is. A shot that's plainly turned
further than that from every accepted one is excluded and named. Blur and glints aren't a turn. In
doubt the turn is exactly 0, and **the shot is then merged as it is, with no warning.** The rates
here are from made-up stacks, in which the turned shot was blurred by up to 2% of the short side.
- With crumbs, a cloth or a grained table, turns are corrected from about 0.15 degrees, or 0.3 under
  the heaviest blur. In large, sharp shots it's from a fiftieth of a degree. A turn that moves the
  corners by under a quarter of a pixel is always 0.
- With one dish on a plain backdrop, turns of under 0.6 degrees are often in doubt: about a fifth of
  them with a cake or bare berries, and half with a few berries on a plate. Larger ones seldom
  are, but 1 or 2 in 10 leave a corner over a 400th of the short side off.
- With a few glossy berries on a plate, about a fifth of turns of 0.6 to 3 degrees are in doubt.
  With those or a heap of them, about 1 in 15 shots that are turned by 10 to 45 degrees still gets
  in, and up to half of those that are turned further. A turn of 7 to 10 can come out too small.
- Glints on berries that are blurred by 3% can still mimic a turn, about once in 100 stacks.
- A dozen matte peas in a round bowl show a turn from 1 degree, if they're about 4% of the short
  side across. With half a dozen, a far turn now and then gets in. A shot that has blurred them away
  shows no turn, and may be given another shot's.
- White food on a white plate and table can hide a turn.
- A smooth, round tart on a round plate shows no turn, even by its glints. Crumbs around it do, but
  any angle can pass if they're few and blurred, and so can a quarter turn that takes most of them
  out of the frame. On checks, a quarter turn looks like none.
- On a plain backdrop, a plate that was spun by a few degrees looks just like a turned camera, and
  is straightened like one. On a faint table that can also happen, about one time in four, if the
  camera was turned far and the plate was spun nearly as far back.
- In a drifting stack, each step's small error adds to the last.

## Food that moved
A shot is excluded if the plate was turned, or holds other food or none. In doubt it's kept, so
**the food can still come out jumbled, with no warning,** where the pictures don't make it plain:
- Up to about half of the food moved. A berry that rolled may then show twice.
- The pieces are under about 3% of the short side across, or hardly differ from the plate in
  brightness. Only brightness is compared, or one color where that shows too little. So other food
  of the same shape in the same place passes, even in another color.
- The plate covers under about a 15th of the frame, or has a pattern that stays put. Food that runs
  onto a repeating cloth doesn't count.
- Glossy food lies on a plate that's burnt out to white, where a glint's spread could hide it.
- The shot itself, or every other, is blurred all over by more than 3 or 4% of the short side.

## Halos, glints and stamps
- A pale plate on a dark table gets a faint halo if some shot blurs its rim by more than 4 to 6% of
  the short side. On a black table it takes less.
- A glint comes from the shot where it's smallest, if it's burnt out to white there. A colored one
  can still swell. So can one whose spread is faint: on nearly white food, or only a few pixels wide
  on bright, coarse food. A spread of over a sixth of the short side isn't looked for.
- In a heap of pure white things that some shot blurs by about 3% of the short side, one is now and
  then taken for a glint's spread, and comes out soft.
- Merge before you add a watermark. A large one stays put while the scene moves, and can pull the
  shots several pixels out of line. So can black bars, which then double the food.

## Other limits
- A close-up of a layer cake that fills the frame can be misplaced by 2% of the short side, or lose
  a good shot.
- Steam over a dark dish can cost good shots. So can a third of a stop more exposure, if it burns
  out white icing.

## Checked and striped cloths
A repeating cloth matches in many places, so a shot is placed where the dish lines up. If the dish
lines up nowhere within reach, the shot is excluded. There are limits:
- **Where the shots show only the pattern, or too little else to tell, the shortest shift that
  matches wins.** It may be a whole number of checks from the true one, and nothing warns you. A
  dish is enough if it's a tenth of the frame's short side across, and stands out from the cloth in
  brightness. At just that size, a shot that moved too far is still misplaced a few times in 100. A
  lone berry may not be enough. On bare stripes, any shift along them matches. There, and on bare
  squares of about a quarter of the short side, a good shot is occasionally excluded.
- Squares under a 25th of the short side are too fine for the search. A dish on them still decides,
  but about 1 shot in 100 is up to 3 pixels off, and far fewer are excluded. With no dish, shots may
  be excluded, or get a longer shift than the shortest.
- Squares over half the short side, or ones that shrink a lot with distance, hardly repeat within
  the frame. A shot that moved far too much can then still be misplaced.
- Glossy berries on a white checked cloth sometimes lose a good shot, in about 3 stacks of 100.
- As in any scene, heavy blur costs accuracy. Once its radius passes about 3% of the short side, a
  shot is often several pixels off or excluded. A neighbor that's nearer in focus can save it from
  being excluded, but not from being off.

## What's proved
These hold for every call of `merge` or `merge_framed_like` that returns. They take the verdicts as
given: **that the right shots are accepted, and really lie where their verdicts say, is only
tested.** So is the small tool.
- A stack of identical frames is accepted whole, and gives that frame back exactly.
- Every shot gets a verdict. The one that frames the picture is accepted, with no shift, turn or
  change of scale.
- The source map names only accepted shots, and each only for pixels whose centers fall inside its
  frame.
- If a rectangle is reported, it's a part of the picture, and each of its pixels' centers falls
  inside every accepted shot. That it's the largest, and that there is one whenever the shots share
  a pixel, are only tested.
- Once a shot is excluded, its pixels play no part in the picture or the map. That it didn't sway
  the other shots' verdicts is only tested.
- The verdicts, the picture and the map don't depend on what your three buffers held.
- A call is refused exactly when there are no shots or too many, a shot or a buffer has the wrong
  size, or the index that you name isn't in the stack. It then changes none of your buffers.
- A refusal blames a shot only if its size is wrong, and asks only for a size that would be
  accepted. It blames your index only if all else is right, and then gives that index.
- A shot that you name frames the picture if it's accepted. The same shots are accepted as by
  `merge`. If yours is excluded, or would have framed the picture anyway, the whole answer is
  `merge`'s.

**That the finished picture follows the map, and takes no pixel from outside a frame, is only partly
proved.** It's proved of the two steps below, each by itself. That a merge takes those steps and
passes them the right things is only tested, as is the rest of the blend.
- Pasting makes each pixel a mix of the 4 by 4 pixels around its place, in the shot that the map
  names. At an edge, the shot's outermost pixels stand in for missing ones. That the mix has the
  right weights is only tested.
- When blending moves a half-size copy of a shot into place, it reads only points inside that copy.

## What's only tested
The tests use made-up photographs, blurred in light and in levels, and no real ones.
- That the right shots are excluded, and that the scales, turns and shifts are accurate. That
  includes not taking blur for a change of scale or for a turn.
- That a burnt-out backdrop or plate doesn't change the scale of a tart with berries.
- That a plainly turned shot is straightened or excluded, among white checks, cream, crumbs, glints
  and peas in a round bowl, however far it's turned, and even if a shot that missed focus matches
  it.
- That shots which drift are all placed, in any order.
- That the other shots line up with one that you name, that it wins ties, and that it still loses
  to the others where it's soft, dark or glaring.
- That `--frame-like` names the right shot, and prints the one that frames the picture.
- That the rectangle is the one that trying every rectangle gives, and that `--crop` cuts to it.
- That a shot whose food has moved is excluded, and that blur, glints, exposure or one berry that
  rolled don't cost a good one.
- That a shot which was bumped or missed focus doesn't cost the good ones, or put them out of line.
- That neither the order nor nearly black shots decide which good shots are accepted.
- That a stack with strays gives the same bytes as one without them, and so does a reversed one.
- That a shot on a repeating cloth lines up on the dish. The tests draw checks, gingham, stripes and
  dots of many sizes, with near and far moves, noise and changes of exposure.
- That the sharpest shot is chosen, with no halo beside a plate, and that one shot of the wrong
  exposure doesn't change a plain backdrop. Interpolating and blending are compared with plain
  versions.
- That food of any two colors is placed and comes from the sharp shot, and that crumb does in frames
  of up to 24 megapixels, even from a shot that's a third of a stop off.
- That the tool overwrites no shot, and neither output with the other, through any link.
- That a glint looks as it does in the shot where it's smallest, and that thin or white things
  beside it stay sharp.
- That blending identical shots is exact. A stack of identical frames is simply copied.
- That the picture which `merge` returns has no seam where the exposure flickered, and that blending
  leaves no dark fringe where a shot's frame ends.

Indexes are checked at run time where they aren't proved, so a bug there would end the call with an
error, and wouldn't read past a buffer. That every call returns is only tested.

## Where things are
| Path | What it has |
|-|-|
| focus_stack.stet | The three exports, and what they promise |
| stages/alignment, matcher | Aligning a stack, and remembering the pairs that were tried |
| stages/pair, search, fit | Aligning a pair of shots, and one band roughly and then finely |
| stages/placement, coverage, crop | Where a shot lies, which pixels it covers, and where to crop |
| stages/turns, rings | Judging whether the camera was turned, and how surely, even under a round dish |
| stages/whites | Fitting by what's clear of a burnt-out backdrop or plate |
| stages/tones, luma, colors, darkness | A shot's bands of brightness or of one color, in levels and in light, and whether it's nearly black |
| stages/cloth, dishes | Telling a repeating cloth from the dish, and judging a fit by the dish |
| stages/food, looks, regions | Checking that the food lines up, and not only the plate |
| stages/sharpness, exposure, leads, source_map | Deciding which shot supplies each pixel |
| stages/glints, glare, cells, patch | Finding a shot's glints, and where it spreads them wider than another does |
| stages/paste, blend | Writing the picture, and hiding its seams |
| stages/scenes, lenses, tables, plates, dinners (.tests) | The made-up photographs |
| hosts/rust/ | A small tool that merges PPM files, and the tests that call from Rust |
| NOTES.md | Open questions, and the rules that SPEC.md leaves open |
