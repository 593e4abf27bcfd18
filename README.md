# focus_stack
A close-up of food has either the front of the cake or the berries behind it in focus. This library
merges a *stack* of such shots, each focused at another depth, into one picture that's sharp all
over. It corrects small shifts, turns and changes of scale, takes each area from the shot that's
sharpest there, and blends the seams away. A shot that doesn't line up with the rest is excluded,
and you're told which.

It's written in Stet, for programs in Rust. Your program keeps the files and the memory. It gets
back the picture, a *source map* that says which shot supplied each pixel, and where to crop.

This page shows [how to merge a stack](#try-it), says [what's proved](#whats-proved) and
[what's only tested](#whats-only-tested), and lists [the limits](#limits) by the kind of photograph.

## Try it
You need `stet` and `cargo`. From the top of this folder, these commands build the library,
photograph a made-up cake six times, and merge the shots with the small tool in hosts/rust.

```sh
stet build --lib rust focus_stack.stet -o dist/rust
cd hosts/rust
cargo run --release --example sample_shots target/cake
cargo run --release -- target/cake/shot?.ppm -o target/cake/merged.ppm target/cake/sources.ppm
```
```text
target/cake/shot1.ppm: supplied 5%
target/cake/shot2.ppm: supplied 46%
target/cake/shot3.ppm: supplied 7%
target/cake/shot4.ppm: excluded, because it doesn't match the other shots
target/cake/shot5.ppm: supplied 21%
target/cake/shot6.ppm: supplied 21%
```

The camera was knocked for the fourth shot, so that one is left out. The picture is merged.ppm, and
sources.ppm is the map, with a color for each shot.

## Merge a stack from Rust
Build the library as above, and add `stet_focus_stack = { path = "dist/rust" }` to your
dependencies, with the path from your crate to that folder. This program merges three gray shots,
and prints `crop to 640 by 480, from (0, 0)`.

```rust
use stet_focus_stack::{merge, workspace_size, Frame, Verdict};

fn main() -> Result<(), Box<dyn std::error::Error>> {
    // Each shot is 8-bit RGB, row by row with no padding.
    let frame = Frame { width: 640, height: 480 };
    let shots = vec![vec![128_u8; 640 * 480 * 3]; 3];

    let mut workspace = vec![0.0_f32; workspace_size(&frame)?];
    let mut merged = vec![0_u8; 640 * 480 * 3];
    let mut sources = vec![0_u16; 640 * 480]; // The index of each pixel's shot.
    let alignment = merge(&frame, &shots, &mut workspace, &mut merged, &mut sources)?;

    for (index, verdict) in alignment.verdicts.iter().enumerate() {
        if let Verdict::Excluded(reason) = verdict {
            eprintln!("shot {index} was left out, because {reason}");
        }
    }
    if let Some(crop) = alignment.crop {
        println!("crop to {} by {}, from ({}, {})", crop.width, crop.height, crop.left, crop.top);
    }
    Ok(())
}
```

### What you pass
- The shots all have to be the same size. A side can have up to 65,535 pixels, and a stack up to
  65,536 shots. If your shots are slices, call `borrowed::merge`. Neither form copies them.
- They may have shifted by a tenth of the frame, changed scale by a tenth, and turned by 3 degrees.
  That's from any accepted shot, so a stack may drift further.
- **The shots may come in any order,** and the same ones are accepted. In order of focus is
  quickest. Reversing them gives the same picture, and so does adding a stray. Any other order can
  change it a little, or frame it like another shot. NOTES.md has the exceptions.
- A call with a shot or a buffer of the wrong size is refused, and the refusal says which.

### What you get
- Each shot has a verdict. **If no two shots match, the call still succeeds** with one of them as it
  is, so look at the verdicts.
- The picture is framed like the shot `alignment.reference`, which is the most magnified one unless
  you name another. An accepted shot's verdict has its `scale`, `shift_x`, `shift_y` and `turn` from
  there. The turn t is in degrees, clockwise, from -180 to 180. The picture's point (x, y) lies in
  the shot at (scale × (x cos t − y sin t) + shift_x, scale × (x sin t + y cos t) + shift_y).
- `alignment.crop` is the largest upright rectangle of whole pixels that every accepted shot covers.
  Of equals it's the topmost, then the leftmost, then the widest. It's `None` if they share no
  pixel. The picture and the map aren't cropped, so a border that the sharpest shot doesn't cover
  comes from one that does.

### Frame it like the shot that you composed
`merge_framed_like` also takes that shot's index, counted from 0, and needs the same workspace. To
try it, import it in the program above, and replace the call of `merge` with these lines.

```rust
let alignment = merge_framed_like(&frame, &shots, 1, &mut workspace, &mut merged, &mut sources)?;
if alignment.reference != 1 {
    eprintln!("shot 1 was left out, so shot {} frames the picture", alignment.reference);
}
```

- The verdicts, the map and the rectangle refer to the picture as it's framed.
- **If your shot is excluded, you get what `merge` gives,** so look at `alignment.reference`.
- A call that `merge` would refuse fails with `FramingRefusal::Unmergeable`, which holds that
  refusal. Otherwise an index that isn't in the stack fails with `NoSuchShot`, which gives it.

### Time and memory
The workspace takes about 11 bytes a pixel at 24 megapixels, and at most twice that in a small or
thin frame, for any number of shots. The library itself allocates only rows, a thumbnail of each
shot and a note of each pair that it tries.

Ten shots of 24 megapixels take about 2 seconds on four cores, and 5 to 6 if they were taken by
hand. A stack that drifts by over 7 degrees takes longer still. Each stray adds 1 to 4 seconds,
since it's tried against them all, so a stack in which no two shots match takes longest.

Naming a shot usually adds under a tenth. But a turned shot is slower to read, so if the rest are
all at one angle and yours is at another, it takes about twice as long. That's still no longer than
a stack that was taken by hand.

## The small tool
```text
stack_photos [--crop] [--frame-like SHOT.ppm] SHOT.ppm... -o MERGED.ppm SOURCES.ppm
```

It reads and writes 8-bit binary PPM files, and prints a line for each shot. The options go before
the shots, in either order.
- `--frame-like SHOT` frames the picture like that shot. Spell it just as it is among them, or the
  tool refuses and writes nothing. After the shots' lines, it prints `framed like` and the file that
  frames the picture. If yours was excluded, that's another one, and the tool still succeeds.
- `--crop` cuts the picture and the map to the part that every accepted shot covers. The tool prints
  that rectangle last, and the shares are then of the cropped map. If the shots share no pixel, it
  refuses and writes nothing.

The tool also refuses, and writes nothing, if an output is the same file as a shot or as the other
output, by any name. It sees hard links only on Unix. Its report goes to standard output, which
spoils a picture that's sent to /dev/stdout.

## What's proved
These hold for every call of `merge` or `merge_framed_like` that returns. They take the verdicts as
given: **that the right shots are accepted, and really lie where their verdicts say, is only
tested.** So is the small tool.
- A stack of identical frames is accepted whole, and gives that frame back exactly.
- Every shot gets a verdict. The one that frames the picture is accepted, with no shift, turn or
  change of scale.
- The source map names only accepted shots, and each only for pixels whose centers fall inside its
  frame.
- If a rectangle is reported, it's a part of the picture, and each of its pixels' centers falls
  inside every accepted shot. That it's the largest, and that there is one whenever the shots share
  a pixel, are only tested.
- Once a shot is excluded, its pixels play no part in the picture or the map. That it didn't sway
  the other shots' verdicts is only tested.
- The verdicts, the picture and the map don't depend on what your three buffers held.
- A call is refused exactly when there are no shots or too many, a shot or a buffer has the wrong
  size, or the index that you name isn't in the stack. It then changes none of your buffers.
- A refusal blames a shot only if its size is wrong, and asks only for a size that would be
  accepted. It blames your index only if all else is right, and then gives that index.
- A shot that you name frames the picture if it's accepted. The same shots are accepted as by
  `merge`. If yours is excluded, or would have framed the picture anyway, the whole answer is
  `merge`'s.

**That the finished picture follows the map, and takes no pixel from outside a frame, is only partly
proved.** It's proved of the two steps below, each by itself. That a merge takes those steps and
passes them the right things is only tested, as is the rest of the blend.
- Pasting makes each pixel a mix of the 4 by 4 pixels around its place, in the shot that the map
  names. At an edge, the shot's outermost pixels stand in for missing ones. That the mix has the
  right weights is only tested.
- When blending moves a half-size copy of a shot into place, it reads only points inside that copy.

## What's only tested
The tests use made-up photographs, blurred in light and in levels, and no real ones. They check
these things, which aren't proved.
- **The right shots are excluded.** A stray goes, and so does a shot whose food has moved. Blur,
  glints, exposure or one berry that rolled don't cost a good shot, and nor does another that was
  bumped, missed focus or is nearly black.
- **The rest are placed accurately,** even if they drift, show food of any two colors, or lie on a
  repeating cloth or a burnt-out backdrop or plate. Blur isn't taken for a change of scale or for a
  turn, and a shot that missed focus doesn't put the others out of line.
- **A plainly turned shot is straightened or excluded,** however far it's turned, among white
  checks, cream, crumbs, glints or peas in a round bowl.
- **The order doesn't decide which shots are accepted.** A reversed stack gives the same bytes, and
  so does one with strays.
- **Each area comes from the sharpest shot,** in any colors and at up to 24 megapixels, even if that
  shot is a third of a stop off. A plate gets no halo, and one shot of the wrong exposure doesn't
  change a plain backdrop. A glint looks as it does where it's smallest, and thin or white things
  beside it stay sharp.
- **The picture has no seam** where the exposure flickered, and no dark fringe where a shot's frame
  ends. Interpolating and blending are compared with plain versions. Blending identical shots is
  exact, though a stack of identical frames is simply copied.
- **The other shots line up with one that you name.** It wins ties, and still loses to them where
  it's soft, dark or glaring.
- **The rectangle is the largest,** as trying every rectangle shows.
- **The small tool does what this page says.** It overwrites no shot, and neither output with the
  other, through any link.

Indexes are checked at run time where they aren't proved, so a bug there would end the call with an
error, and wouldn't read past a buffer. That every call returns is only tested.

## Limits
Most of these give no warning. A blur is measured by its radius, as a share of the frame's short
side. So in a frame of 6000 by 4000, a blur of 1% has a radius of 40 pixels.

| If your photographs have | See |
|-|-|
| One dish on a plain table or backdrop, or glossy food | [A dish on a plain backdrop](#a-dish-on-a-plain-backdrop) |
| A backdrop, plate or cloth that's pure white | [A burnt-out backdrop or plate](#a-burnt-out-backdrop-or-plate) |
| A cloth with checks, stripes or dots | [Checked and striped cloths](#checked-and-striped-cloths) |
| A camera that was held by hand, above all over a round dish | [Turned shots](#turned-shots) |
| A plate that was touched between shots | [Food that moved](#food-that-moved) |
| Shiny food, or a pale plate on a dark table | [Halos and glints](#halos-and-glints) |
| Shots that are darker or brighter than the rest | [Uneven exposure](#uneven-exposure) |
| Steam, or a layer cake that fills the frame | [Steam and layer cakes](#steam-and-layer-cakes) |
| A lot of blur, or one shot that's wider than the rest | [Soft shots](#soft-shots) |
| A watermark or black bars | [Watermarks and bars](#watermarks-and-bars) |

### A dish on a plain backdrop
Only a few outlines then show how a shot lies, and blur can mislead.
- The shots are taken to be a camera's, blurred by a lens. If they were blurred in an editor, or
  stored as linear light, that's recognized only when it's very clear. Otherwise a pale dish on a
  dark table can come out a few percent too large or too small.
- With a lens's blur of 1% of the short side, a fit is usually good to a tenth of that, and now and
  then off by half of it. Burnt-out highlights on a dark dish make it rougher.
- A glossy shot that doesn't match is tried again with its glints painted over. It can still be lost
  if it's blurred by over 3% of the short side. With no plate, 2% can do it, since a few berries are
  then hidden by their own glints.
- Of two shots that are both badly blurred, by about 4% of the short side or more, one can be lost
  when the food lies at the plate's rim.

### A burnt-out backdrop or plate
What's brighter than white spreads as it's blurred, so the food's outline seems to shrink. The scale
is then taken from the crumb or the berries that lie more than a 25th of the short side clear of the
white.
- **If those can't settle it, the outline decides, with no warning.** On a backdrop that's a stop
  over, a blur of 1% of the short side then puts a corner about that far off. That can happen with a
  smooth tart, with a backdrop that's burnt out in only one or two colors, and to about one in five
  tarts that are under half the short side across.
- A plate that's only just burnt out can put a corner 1% of the short side off.
- White checks that are a stop over, and finer than a 25th of the short side, can cost a good shot.

### Checked and striped cloths
A repeating cloth matches in many places, so a shot is placed where the dish lines up. If the dish
lines up nowhere within reach, the shot is excluded. There are limits:
- **Where the shots show only the pattern, or too little else to tell, the shortest shift that
  matches wins.** It may be a whole number of checks from the true one, and nothing warns you. A
  dish is enough if it's a tenth of the frame's short side across, and stands out from the cloth in
  brightness. At just that size, a shot that moved too far is still misplaced a few times in 100. A
  lone berry may not be enough. On bare stripes, any shift along them matches. There, and on bare
  squares of about a quarter of the short side, a good shot is occasionally excluded.
- Squares under a 25th of the short side are too fine for the search. A dish on them still decides,
  but about 1 shot in 100 is up to 3 pixels off, and far fewer are excluded. With no dish, shots may
  be excluded, or get a longer shift than the shortest.
- Squares over half the short side, or ones that shrink a lot with distance, hardly repeat within
  the frame. A shot that moved far too much can then still be misplaced.
- Glossy berries on a white checked cloth sometimes lose a good shot, in about 3 stacks of 100.

### Turned shots
A turn of up to 3 degrees is corrected, and one of up to 7 often is. A shot that's plainly turned
further than that from every accepted one is excluded and named. Blur and glints aren't a turn. In
doubt the turn is exactly 0, and **the shot is then merged as it is, with no warning.** The rates
here are from made-up stacks, in which the turned shot was blurred by up to 2% of the short side.
- With crumbs, a cloth or a grained table, turns are corrected from about 0.15 degrees, or 0.3 under
  the heaviest blur. In large, sharp shots it's from a fiftieth of a degree. A turn that moves the
  corners by under a quarter of a pixel is always 0.
- With one dish on a plain backdrop, turns of under 0.6 degrees are often in doubt: about a fifth of
  them with a cake or bare berries, and half with a few berries on a plate. Larger ones seldom
  are, but 1 or 2 in 10 leave a corner over a 400th of the short side off.
- With a few glossy berries on a plate, about a fifth of turns of 0.6 to 3 degrees are in doubt.
  With those or a heap of them, about 1 in 15 shots that are turned by 10 to 45 degrees still gets
  in, and up to half of those that are turned further. A turn of 7 to 10 can come out too small.
- Glints on berries that are blurred by 3% can still mimic a turn, about once in 100 stacks.
- A dozen matte peas in a round bowl show a turn from 1 degree, if they're about 4% of the short
  side across. With half a dozen, a far turn now and then gets in. A shot that has blurred them away
  shows no turn, and may be given another shot's.
- White food on a white plate and table can hide a turn.
- A round tart that lies straight on a plain colored table, such as teal or blue, can have a turn of
  up to 3 degrees missed, if one of two shots is blurred by 1.5% of the short side or more.
- A smooth, round tart on a round plate shows no turn, even by its glints. Crumbs around it do, but
  any angle can pass if they're few and blurred, and so can a quarter turn that takes most of them
  out of the frame. On checks, a quarter turn looks like none.
- On a plain backdrop, a plate that was spun by a few degrees looks just like a turned camera, and
  is straightened like one. On a faint table that can also happen, about one time in four, if the
  camera was turned far and the plate was spun nearly as far back.
- In a drifting stack, each step's small error adds to the last.

### Food that moved
A shot is excluded if the plate was turned, or holds other food or none. In doubt it's kept, so
**the food can still come out jumbled, with no warning,** where the pictures don't make it plain:
- Up to about half of the food moved. A berry that rolled may then show twice.
- The pieces are under about 3% of the short side across, or hardly differ from the plate in
  brightness. Only brightness is compared, or one color where that shows too little. So other food
  of the same shape in the same place passes, even in another color.
- The plate covers under about a 15th of the frame, or has a pattern that stays put. Food that runs
  onto a repeating cloth doesn't count.
- Glossy food lies on a plate that's burnt out to white, where a glint's spread could hide it.
- The shot itself, or every other, is blurred all over by more than 3 or 4% of the short side.

### Halos and glints
- A pale plate on a dark table gets a faint halo if some shot blurs its rim by more than 4 to 6% of
  the short side. On a black table it takes less.
- A glint comes from the shot where it's smallest, if it's burnt out to white there. A colored one
  can still swell. So can one whose spread is faint: on nearly white food, or only a few pixels wide
  on bright, coarse food. A spread of over a sixth of the short side isn't looked for.
- In a heap of pure white things that some shot blurs by about 3% of the short side, one is now and
  then taken for a glint's spread, and comes out soft.

### Uneven exposure
- Exposures aren't evened out, but only blended across seams. So a shot that's a stop brighter
  leaves a bright band where it's sharp.
- If a dark shot frames the picture and is wider than the rest, the picture darkens toward its
  edges, even inside the rectangle. So it does if a dark shot frames it by being the most magnified.
- A third of a stop more exposure can cost good shots, if it burns out white icing.

### Steam and layer cakes
- Steam over a dark dish can cost good shots. If it's bright, it can also pull accepted shots far
  out of line.
- A close-up of a layer cake that fills the frame can be misplaced by 2% of the short side, or lose
  a good shot.

### Soft shots
- In any scene, heavy blur costs accuracy. Once its radius passes about 3% of the short side, a shot
  is often several pixels off or excluded. A neighbor that's nearer in focus can save it from being
  excluded, but not from being off.
- If the shot that you name is wider than the rest, it alone supplies the border, however soft it is
  there.

### Watermarks and bars
Merge before you add a watermark. A large one stays put while the scene moves, and can pull the
shots several pixels out of line. So can black bars, which then double the food.

## Working on it
`stet test` runs the tests that are written in Stet. Before a change lands, it has to pass
`stet prove --thorough`, and then `stet test --thorough --scripts`, which runs those in Rust too.
NOTES.md has the rules that a change has to keep.

A merge aligns the shots, chooses a source for each pixel, pastes the picture, and blends its seams.
To align them, it links pairs of shots, and lays out the largest group around one of them, the
*anchor*. It then frames the picture like one of them, the *reference*.

| Path | What it has |
|-|-|
| focus_stack.stet | The three exports, and what they promise |
| stages/alignment, verdict | The result that callers get |
| stages/stack, groups, repairs, layout, framing | Aligning a stack: choosing a group and its anchor, mending it, and framing it |
| stages/matcher, splitter | Remembering the pairs that were tried, and which shots are in the workspace |
| stages/links, gloss | Judging whether two shots line up, as they were taken and with their glints painted over |
| stages/pair, matches, search, fit | Aligning a pair's bands of detail, roughly and then finely |
| stages/placement, coverage, crop | Where a shot lies, which pixels it covers, and where to crop |
| stages/turns, rings | Judging whether the camera was turned, and how surely, even under a round dish |
| stages/whites | Fitting by what's clear of a burnt-out backdrop or plate |
| stages/tones, luma, colors, darkness | A shot's bands of brightness or of one color, in levels and in light, and whether it's nearly black |
| stages/cloth, dishes | Telling a repeating cloth from the dish, and judging a fit by the dish |
| stages/food, looks, regions | Checking that the food lines up, and not only the plate |
| stages/sharpness, exposure, leads, source_map | Deciding which shot supplies each pixel |
| stages/glints, glare, cells, patch | Finding a shot's glints, and where it spreads them wider than another does |
| stages/paste, blend | Writing the picture, and hiding its seams |
| stages/scenes, lenses, tables, plates, dinners (.tests) | The made-up photographs |
| stages/planes.tests | A shot's finest band, for the tests that need one |
| tests/ | The tests of a whole merge, by subject. A stage's own tests lie beside it |
| hosts/rust/ | The small tool, and the tests that call from Rust, which test/hosts.sh runs |
