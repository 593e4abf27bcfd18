# Reviews

## 2027-01-09, at 1ce68ab
I called the library from Rust on made-up photographs with known answers: about 600 stacks of 16
dishes, from a tripod, by hand and drifting, and 240 of them reversed too. I also tried 2,500 small
odd stacks, 150 shots, 24 megapixels, sides of 65,535, two dishes in one stack and wild indexes. I
gave the tool misplaced options, a shot twice, short files and links. Nothing panicked or was slow,
reversing changed no byte, and I found no fault in naming a shot.

Below, shots are made as in TICKET.md: turned clockwise about the center and then moved, with 2 by 2
points to a pixel, averaged and blurred in light. They're 600 by 400 and sharp unless it says
otherwise. g(i, j) is ((7i² + 13j³ + 5ij) mod 101) / 100, with i and j rounded down.

### Bugs
**1. A turned bowl of soup is merged crooked, with its peas doubled and no warning.**
- Input: the table is (90, 90, 95). At (300, 200) there's a bowl of radius 165 and color
  (235, 235, 230), with soup of radius 140 and color (225, 120, 40). On it are 20 peas of radius 8
  and color (50, 110, 40), at (200 + 7k² mod 201, 100 + k³ mod 201) for k from 1 to 20. One shot is
  unmoved, and the other is turned by 1, 2, 3, 5, 10, 20, 45 or 90 degrees.
- Right: up to 3 degrees is straightened, and the rest are straightened or excluded (NOTES.md's rules
  7 and 9). The peas are matte, 4% of the short side across and far darker than the soup. README.md
  says that with one dish, turns of over 0.6 degrees are seldom in doubt.
- Got: all eight are accepted with a turn of exactly 0. At 3 degrees the peas are doubled. It's the
  same if each shot has one half blurred by 3, and at 20 degrees there are then about twice as many
  peas. The ticket's case 1 on this scene gives three turns of 0.
- It also happens on wood, where README.md says that turns are corrected from 0.15 degrees. Make the
  table (140, 100, 65) times 0.85 + 0.3 g(x/16, y/2). Turns of 1.5, 2, 2.5 and 10 degrees are accepted
  as 0, which puts the corners 9 to 63 pixels off.

**2. At full size, food on a checked cloth comes from a blurred shot.**
- Input: frames of 6000 by 4000, all unmoved and exposed alike. At (3000, 2000) there's a plate of
  radius 1500 and color (235, 235, 230), with a tart of radius 1300. That's (214, 170, 110), plus
  12 sin(0.13x) sin(0.13y) in each color. The cloth has squares of 100, in (235, 235, 230) at the top
  left and (30, 30, 60) by turns. Three shots are blurred all over, by 0, 40 and 50.
- Right: the tart comes from the first shot, which is the sharpest everywhere (rule 5). It does at
  600 by 400, and with only the first two shots.
- Got: the map names the first shot for 6% of the tart, and the crumb is wiped out. Red runs from 202
  to 226 at the middle of that shot, and from 214 to 215 in the picture.
- An ordinary stack gives 9%: blur the tart by 0, 40 and 60, and the rest by 60, 20 and 0.

**3. A good shot that's turned by 1.5 to 3 degrees is excluded.**
- Input: the soup of bug 1, with peas of radius 5, on a table of (140, 100, 65) times
  0.85 + 0.3 g(x/32, y/4). The second shot is turned by 1.5, 2, 2.5 or 3 degrees.
- Right: it's straightened. NOTES.md says that a turn of up to 3 degrees is corrected.
- Got: one shot is excluded each time. At 1.5 it "doesn't match", and at 2.5 and 3 "the camera was
  rotated". A turn of 1 is placed. Bug 1's own wood loses a shot at 3 degrees too.

**4. A close-up of a layer cake is misplaced, or loses a good shot.**
- Input: let v be y + 3 sin(x/23) + 2 sin(x/37). Where v/50 rounds down to an even number, there's
  sponge of (110, 65, 40) times 0.8 + 0.4 g(x/4, y/4). Elsewhere there's cream of (250, 240, 220). The
  second shot is moved 10 down. Name index 0.
- Right: a scale of 1 and shifts of 0 and 10 (rule 7). These aren't bare stripes, since the layers
  are wavy and have crumb, and the true shift is also the shortest.
- Got: it's accepted with a scale of 0.991 and shifts of 7.7 and 12.4. A corner is 8 pixels off, and
  the layers' edges come out ragged. If it's turned by 2 degrees and moved 10 right and 10 down, it's
  excluded. Most other moves are placed.

**5. The tool writes the map over the picture, through a link to a file that isn't there yet.**
- Input: `ln -s new.ppm latest.ppm`, with no new.ppm. Then merge with `-o new.ppm latest.ppm`, or
  with those two swapped.
- Right: it refuses, as it does once new.ppm exists. NOTES.md says that it follows symbolic links.
- Got: it succeeds, new.ppm holds the map, and the picture is nowhere.

### For the owner to decide
README.md or NOTES.md names each of these gaps. I tried them, and they could hurt.
- **An output that's a hard link to a shot destroys that shot,** and the tool succeeds.
- **A dark shot that frames the picture darkens its edges, even if you didn't name it.** README.md
  warns of this only for a named one. With one that's two stops under and magnified by 1%, and two
  more that are moved about 20 right, a backdrop of 160 falls to 138 inside the rectangle and 110 at
  the edge.
- **Food of another color but the same brightness passes.** The ticket's scene, and the same with
  berries of (40, 95, 30), merge into a plate with some of each.
- **White food on a white plate and table hides a turn.** In 10 of 12 stacks by hand, a corner was 3
  to 17 pixels off, with no warning.
- **If the named shot is excluded, the merge succeeds with another framing.** The tool says so but
  exits with 0, so a script wouldn't notice. That's NOTES.md's open question.
