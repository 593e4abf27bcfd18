# Reviews

## 2027-01-09, at 1ce68ab
I called the library from Rust on made-up photographs with known answers: about 600 stacks of 16
dishes, from a tripod, by hand and drifting, and 240 of them reversed too. I also tried 2,500 small
odd stacks, 150 shots, 24 megapixels, sides of 65,535, two dishes in one stack and wild indexes. I
gave the tool misplaced options, a shot twice, short files and links. Nothing panicked or was slow,
reversing changed no byte, and I found no fault in naming a shot.

Below, shots are made as in TICKET.md: turned clockwise about the center and then moved, with 2 by 2
points to a pixel, averaged and blurred in light. They're 600 by 400 and sharp unless it says
otherwise. g(i, j) is ((7i² + 13j³ + 5ij) mod 101) / 100, with i and j rounded down.

### Bugs
**1. A turned bowl of soup is merged crooked, with its peas doubled and no warning.**
- Input: the table is (90, 90, 95). At (300, 200) there's a bowl of radius 165 and color
  (235, 235, 230), with soup of radius 140 and color (225, 120, 40). On it are 20 peas of radius 8
  and color (50, 110, 40), at (200 + 7k² mod 201, 100 + k³ mod 201) for k from 1 to 20. One shot is
  unmoved, and the other is turned by 1, 2, 3, 5, 10, 20, 45 or 90 degrees.
- Right: up to 3 degrees is straightened, and the rest are straightened or excluded (NOTES.md's rules
  7 and 9). The peas are matte, 4% of the short side across and far darker than the soup. README.md
  says that with one dish, turns of over 0.6 degrees are seldom in doubt.
- Got: all eight are accepted with a turn of exactly 0. At 3 degrees the peas are doubled. It's the
  same if each shot has one half blurred by 3, and at 20 degrees there are then about twice as many
  peas. The ticket's case 1 on this scene gives three turns of 0.
- It also happens on wood, where README.md says that turns are corrected from 0.15 degrees. Make the
  table (140, 100, 65) times 0.85 + 0.3 g(x/16, y/2). Turns of 1.5, 2, 2.5 and 10 degrees are accepted
  as 0, which puts the corners 9 to 63 pixels off.

**2. At full size, food on a checked cloth comes from a blurred shot.**
- Input: frames of 6000 by 4000, all unmoved and exposed alike. At (3000, 2000) there's a plate of
  radius 1500 and color (235, 235, 230), with a tart of radius 1300. That's (214, 170, 110), plus
  12 sin(0.13x) sin(0.13y) in each color. The cloth has squares of 100, in (235, 235, 230) at the top
  left and (30, 30, 60) by turns. Three shots are blurred all over, by 0, 40 and 50.
- Right: the tart comes from the first shot, which is the sharpest everywhere (rule 5). It does at
  600 by 400, and with only the first two shots.
- Got: the map names the first shot for 6% of the tart, and the crumb is wiped out. Red runs from 202
  to 226 at the middle of that shot, and from 214 to 215 in the picture.
- An ordinary stack gives 9%: blur the tart by 0, 40 and 60, and the rest by 60, 20 and 0.

**3. A good shot that's turned by 1.5 to 3 degrees is excluded.**
- Input: the soup of bug 1, with peas of radius 5, on a table of (140, 100, 65) times
  0.85 + 0.3 g(x/32, y/4). The second shot is turned by 1.5, 2, 2.5 or 3 degrees.
- Right: it's straightened. NOTES.md says that a turn of up to 3 degrees is corrected.
- Got: one shot is excluded each time. At 1.5 it "doesn't match", and at 2.5 and 3 "the camera was
  rotated". A turn of 1 is placed. Bug 1's own wood loses a shot at 3 degrees too.

**4. A close-up of a layer cake is misplaced, or loses a good shot.**
- Input: let v be y + 3 sin(x/23) + 2 sin(x/37). Where v/50 rounds down to an even number, there's
  sponge of (110, 65, 40) times 0.8 + 0.4 g(x/4, y/4). Elsewhere there's cream of (250, 240, 220). The
  second shot is moved 10 down. Name index 0.
- Right: a scale of 1 and shifts of 0 and 10 (rule 7). These aren't bare stripes, since the layers
  are wavy and have crumb, and the true shift is also the shortest.
- Got: it's accepted with a scale of 0.991 and shifts of 7.7 and 12.4. A corner is 8 pixels off, and
  the layers' edges come out ragged. If it's turned by 2 degrees and moved 10 right and 10 down, it's
  excluded. Most other moves are placed.

**5. The tool writes the map over the picture, through a link to a file that isn't there yet.**
- Input: `ln -s new.ppm latest.ppm`, with no new.ppm. Then merge with `-o new.ppm latest.ppm`, or
  with those two swapped.
- Right: it refuses, as it does once new.ppm exists. NOTES.md says that it follows symbolic links.
- Got: it succeeds, new.ppm holds the map, and the picture is nowhere.

### For the owner to decide
README.md or NOTES.md names each of these gaps. I tried them, and they could hurt.
- **An output that's a hard link to a shot destroys that shot,** and the tool succeeds.
- **A dark shot that frames the picture darkens its edges, even if you didn't name it.** README.md
  warns of this only for a named one. With one that's two stops under and magnified by 1%, and two
  more that are moved about 20 right, a backdrop of 160 falls to 138 inside the rectangle and 110 at
  the edge.
- **Food of another color but the same brightness passes.** The ticket's scene, and the same with
  berries of (40, 95, 30), merge into a plate with some of each.
- **White food on a white plate and table hides a turn.** In 10 of 12 stacks by hand, a corner was 3
  to 17 pixels off, with no warning.
- **If the named shot is excluded, the merge succeeds with another framing.** The tool says so but
  exits with 0, so a script wouldn't notice. That's NOTES.md's open question.

## 2027-01-09, at 87a327d
The code is as it was in the review above, so I looked elsewhere: at color, burnt-out whites and
light that changes. I called the library from Rust on about 1,000 made-up stacks, and compared the
pictures with sharp ones. They had focus that falls off gradually, grain, flicker, vignetting, dust,
shadows, steam, camera shake, upright and odd frames, 30 shots, and a merged picture among its own
shots. Nothing panicked or was slow. In 72 stacks with a named shot, the rectangle was as large as
trying every one gives, and eight threads at once, with dirty buffers, gave the same bytes. I also
gave the tool odd headers, a full disk and its own output.

Shots and g are as above, and the numbers go on from there. Every shot in these bugs is unmoved, as
from a tripod. A color over 255 is brighter than white, and is clipped after the blur.

### Bugs
**6. Red berries on a green plate come from the blurred shot, with no warning.**
- Input: the ticket's scene, with a plate of (40, 95, 30). One shot is sharp, and the other is
  blurred all over by 2, 3 or 4.
- Right: the berries come from the sharp shot (rule 5). README.md says that only brightness is
  compared, but says it only of food that moved.
- Got: the map names the blurred shot for every pixel of the berries' rims. All five come out soft,
  with red up to 80 levels off, while the plate's rim and the crumbs are sharp.
- It takes two colors of about the same brightness. With berries of radius 25 and a blur of 2, the
  sharp shot also gets none of the rims of (200, 40, 30) on a blue plate of (40, 70, 140), or of
  (225, 120, 40) on (40, 160, 170). On a lighter green of (70, 150, 50), that red is right.

**7. In a close-up of tomatoes on leaves, the sharp shot is excluded and the blurred one returned.**
- Input: the leaves are (50, 110, 40), and fill the frame. There are 20 tomatoes of radius 30 and
  color (200, 40, 30), at (7k³ mod 601, 37k² mod 401) for k from 1 to 20. Multiply it all by
  0.95 + 0.1 g(x/4, y/4). One shot is sharp, and the other is blurred all over by 4, 6 or 8.
- Right: both are accepted, since nothing moved, and a good shot isn't lost for being blurred
  (rule 7). The picture is the sharp shot.
- Got: the sharp shot is excluded, and the picture is the blurred one. It's the same at 6000 by
  4000, with the scene ten times as large and a blur of 40.
- An ordinary stack fails too. If each shot has one half sharp and the other blurred by 4, 6 or 8,
  one is excluded, with or without the factor of g.

**8. On a burnt-out white backdrop, blur is taken for a change of scale.**
- Input: the backdrop is (350, 350, 350), which is a stop over white. At (300, 200) there's a tart
  of radius 120 and color (200, 150, 90) times 0.8 + 0.4 g(x/4, y/4), with the ticket's berries on
  it. One shot is sharp, and the other is blurred all over by 4 or 8.
- Right: a scale of 1 (rule 7). README.md says that with a blur of 4 here, a fit is usually good to
  0.4 pixels, and now and then off by 2. It warns of highlights on a dark dish, but not of a
  backdrop.
- Got: scales of 0.986 and 0.969, which put a corner 5 and 11 pixels off, with no warning. With a
  backdrop of 300 it's 3 and 7, and with one of 255 it's under half a pixel. At 6000 by 4000, with
  the scene ten times as large and a blur of 40, it's 56.
- It shows in an ordinary stack. Blur three shots by |y − f| / 25, with f of 100, 200 and 300, and
  name index 0. The others are 3 pixels off, and the tart comes out about 3 pixels shorter than it
  is wide. The picture differs from a sharp shot by 10 levels, root mean square, against under 3
  with a backdrop of 250.

**9. Parts of a burnt-out plate's rim come from the blurred shot.**
- Input: the ticket's scene, with a plate of (350, 350, 350). The first shot is sharp, and the
  second is blurred all over by 3 or 5. Name index 0.
- Right: the picture is the first shot (rule 5). If the plate counts as a highlight, that's also the
  shot where it's smallest.
- Got: with a blur of 3, four stretches of the rim are soft, and so is a crumb beside one. Red is
  over 40 levels off in 312 pixels, or in 156 with a blur of 5. A blur of 4 is right, but fails with
  a plate of 320.

### For the owner to decide
README.md or NOTES.md names the first three gaps. An owner might fairly accept the rest.
- **Black bars double the food, as a watermark can.** I blacked out 31 rows at the top and bottom of
  two shots of macarons, one moved 12 right and 9 up. It was accepted 8 pixels off, with no warning,
  and every macaron had two rims.
- **Berries that rolled show twice.** Move the ticket's last two to (330, 260) and (260, 210) in one
  of two shots. Both are accepted, and the plate has seven berries.
- **If no two shots match, the merge succeeds.** Three different dishes gave one of them back. Only
  the verdicts say that nothing was merged, and bug 7 can end this way with good shots.
- **A little more exposure can cost the sharp shot of white icing.** With swirls of 225 to 245 and
  pink sprinkles, a sharp shot that's a third of a stop brighter is excluded, and one that's blurred
  by 4 is returned. At a quarter of a stop, both are kept.
- **Steam can cost good shots.** With other wisps in each, two of three shots of a dark cake on a
  dark table were excluded. Twelve other dishes kept all three.
- **The tool spoils a picture that's sent to /dev/stdout,** and exits with 0. Its report goes there
  too. In a file, that overwrites the header, and from a pipe, the tool won't read its own picture.
