# Reviews

## 2027-01-07, at cea328b

### What I tried
- 47,000 generated scenes of three frames each, against the plain drawing, with and without AVX-512. Their corners were on a lattice, for many ties and planes through the eye, and some had thousands of triangles in a tile. They had every kind of size, lens, tile and worker count. All matched.
- 6 million pixels against a floating-point ray tracer that has its own trigonometry, with turned, sized and one-sided triangles. The two pixels that showed another surface were within 1/256 of a pixel of an edge.
- 30,000 closed see-through rooms, at sizes up to 65,536, were each tinted exactly once. Haze kept to README.md's bounds at 200,000 distances.
- README.md's three examples from another program, both flights' checksums, numbers just outside their ranges, and `stet release`. All were as described.
- Times for 50,000 objects, for fans of slivers, and for 100,000 triangles of ground at sizes from 256 to 65,536 (4 to 17 ms a frame).

I found nothing wrong with sizes. I didn't try arm64 or WebAssembly, or run slow/largest.sh.

### Bugs
Both use `Renderer(64, 64)`, a black sky with no haze, and a camera at the origin that faces north. "The card" is two triangles with x and z from -1,000 to 1,000 and y at 0. Its `u` goes up to the east, and its `v` goes from 0 at the top to 65,536 at the bottom.

**1. A distant cut-out fence vanishes, or turns solid.**
- Input: `Texture.see_through(64, 1, …)`, whose even texels are 0xffffffff and odd ones 0. It's on the card, with `u` from 0 to 65,536. The focal length is 64. Place the card at (16, 8000, 0), and then at (47, 8000, 0).
- Right answer: its 16 by 16 pixels are about 0x808080 both times. Each pixel covers two palings and two gaps, and rule 12 in NOTES.md says that a distant cut-out keeps its average cover. The same picture as a 64 by 64 texture does give 0x808080.
- What it did: all 256 pixels are 0x030303 at the first place, and 0xfefefe at the second, a quarter of a pixel away. It's the same at 16,000 north. At 5,000, 7,000 and 11,000 there are false stripes, of about 63 and 192, which change places.
- The 64 by 64 texture does this too if `v` is 0 at every corner, and then even at 32,000 north.
- NOTES.md allows ground at a low angle to "shimmer a little". This card faces the camera squarely.

**2. A texture that's 65,536 wide loses its finest detail, however close it is.** This is minor, as it needs the largest side that's allowed.
- Input: `Texture(65_536, 1, …)`, whose even texels are black and odd ones white. It's on the card, with `u` from 0 to 4, placed 1,000 north. The focal length is 32, so each texel is 16 pixels wide.
- Right answer: four stripes, which shade from nearly black to nearly white. README.md allows that side, and says that textures are filtered bilinearly. A texture that's 256 wide, with `u` from 0 to 1,024, gives values from 8 to 247.
- What it did: every pixel is 0x808080.
- Narrower textures show their stripes in coarse steps: 3 shades at 32,768 wide, and 5 at 16,384.

### For the owner to decide
README.md or NOTES.md allows each of these, but a pilot could notice them. The units are millimetres, the image is 1280 by 800, and the focal length is 640.

- **See-through ground sparkles at the horizon.** Take a level sheet that's 20 km wide, in 224 by 224 cells, white at opacity 128, under a black sky. From 1 m above its middle, with a pitch of -2° and a roll of -9°, 19 pixels are tinted three or five times (0xdfdfdf or 0xf7f7f7, and not 0x808080). Each of 200 such frames had some, 21 on average. From 50 m up there were none. Rule 2 in NOTES.md excepts these slivers, but SPEC.md's rule on joins has no exception.
- **Markings near the horizon can lose their tie.** I drew a level sheet that's 2 km wide, and then a wider one in the same plane. From 1 m up, as on a runway, the second showed through in 104 of 200 frames, at 308 pixels in all. From 10 m up it never did. NOTES.md excepts ten pixels around the horizon, but SPEC.md's rule on ties has no exception.
- **Two units aren't enough to raise a distant marking.** README.md and NOTES.md give that advice with no limit on the distance. I raised a marking by 2 on a turned wall that's 60 m wide, towards a corner of the image. At 1 km ahead it was always whole. At 3 km the wall hid some of it in 83 of 200 frames (22% of its pixels over all of them), and at 10 km in 128 (51%). That's within the stated precision of depth, so the advice may be all that needs to change.
- **An object that has faded right out still takes time.** A hundred sheets that fill the view at opacity 0 draw nothing, and take 0.7 seconds a frame on four cores. README.md says that clear layers are textured, but a caller who fades clouds away may not think to leave them out.

## 2027-01-07, at 28c7d2c

The code is the same as in the review above, so its two bugs are still open. I looked elsewhere.

### What I tried
- **Recorded flights.** 78,000 generated frames had the same pixels as before see-through things came (804a372) and before sizes did (d46a633). 60,000 with see-through things matched the second. They had positions, angles, lenses and haze up to their limits. The plain flight's time and memory, and the soaring flight's time, hadn't changed by more than the noise.
- **Other builds.** WebAssembly gave both flights' checksums, and matched on 3,000 generated frames. JavaScript matched on ten small frames of each flight, and was too slow for the generated ones. 12,000 frames with sizes matched in `--no-avx512`, `--min` and `--dev` builds.
- **Changes that should change nothing,** in 57,500 scenes: moving the whole world, adding whole turns or whole repeats of a texture, making each triangle an object, adding clear or hidden objects, recolouring clear texels, and making a solid texture a see-through one. No pixel changed.
- **Textures on clipped ground,** from 2 km wide to beyond an i32, and from as low as 10 units. Each channel was within 2 of what a floating-point ray gives.
- **From another program:** 16 renderers that share a mesh and textures, in tasks and on threads, copies of a renderer, and drawing after a frame was stopped part way. All matched.
- **Times** for units from a metre to two micrometres, shuffled triangles, tile sizes, worker counts, 100,000 objects, thin triangles and woods. Also the demo's options at their limits, and slow/largest.sh, which passed.

I saw no wrong pixel that README.md and NOTES.md don't allow. I had no way to run arm64.

Below, the units are millimetres, the image is 1280 by 800, and times are on four cores with AVX-512.

### Bugs
**1. A hundred frames of a cut-out wood take over a minute.** The images aren't at fault, only the time.
- Input: a tree is two upright cards that cross at right angles, each 12,000 wide and 20,000 high. Each shows the whole of a see-through texture of 128 by 128, which is 0xff306020 within 60 texels of its middle, and 0 elsewhere. For `i` and `j` in `0..158`, place one at (8,000 × (`i` - 79), 8,000 × `j`, 0), with a heading of 37° × (158 × `i` + `j`). That's a wood 1.3 km square, of 99,856 triangles, and there's nothing else. The focal length is 960. In frame `n` of 100, the camera is at (0, 1,000 × `n` - 100,000, 10,000), level and facing north, as if landing towards the wood.
- Right answer: a few seconds. Rule 7 in NOTES.md says that a hundred frames of 100,000 triangles and a million pixels take seconds, "even with cumulus, cut-out trees and a canopy". The same trees with an ordinary texture take 1.8 seconds.
- What it did: 68 seconds, or 121 with one worker. From 30 m up, which clears the trees, it took 51 seconds, and from 300 m it took 12.
- README.md does warn that hidden layers are textured, and the ticket only asked for the sample flight to be quick. So the owner could narrow rule 7 instead.

### For the owner to decide
README.md or NOTES.md allows each of these, but a pilot could notice them. The focal length is 640, unless it says otherwise.

- **A clear border doesn't keep a distant cut-out clean.** NOTES.md says that a cut-out needs one, but not how wide. Take a hedge on a card that's 10 m square, under a white sky. Its texture is 256 by 256, with the lower half solid black, inside a clear border of one texel. At (0, 100,000, 78), a grey line (159 of 255) floats in the sky along the card's top, about 32 pixels above the hedge. At (0, 100,000, 0) it's gone, so it flickers in flight. It shows from 50 m, or from 200 m with a border of four texels.
- **Ground shimmers more than "a little" on a runway.** I laid black and white stripes, each 1 m deep, across level ground, in a texture of 64 by 64. From 1 m up, the rows that are 30 to 50 m ahead each cover more than a whole stripe, and up to four. Most are pure black or pure white all the same, and they swap when the camera moves a metre. The ground only turns grey at 85 m.
- **Things in the cockpit shake.** A panel that's 100 wide and 600 ahead has the same pose as the camera, so it should stand still. In a turn with 20° of bank and a focal length of 960, 100 frames gave 94 different images, and each side wandered over three columns. NOTES.md says that placed vertices are rounded to whole units, but not that close things need a finer unit.
- **Thin see-through triangles slow down in a bank.** 50,000 streaks of rain, each 3 m long and 3 mm wide and within 15 m ahead, take 36 ms a frame when level, and 220 ms with 45° of roll. At the extreme, 50,000 see-through strips that are each 5 km by 10 cm, and cover the image just once, take 9 seconds a frame when seen diagonally from above.
- **Sizes make it easy to build ground with cracks.** I put level tiles of 16 by 16 cells beside the same mesh at size 512, as a caller might for less detail. From 600 m up, the sky showed through in 51 of 200 frames, at up to 3 pixels. The owner has already settled that such corners aren't joins, but README.md's section on sizes doesn't mention it.
