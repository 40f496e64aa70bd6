# Reviews

## 2027-01-07, at cea328b

### What I tried
- 47,000 generated scenes of three frames each, against the plain drawing, with and without AVX-512. Their corners were on a lattice, for many ties and planes through the eye, and some had thousands of triangles in a tile. They had every kind of size, lens, tile and worker count. All matched.
- 6 million pixels against a floating-point ray tracer that has its own trigonometry, with turned, sized and one-sided triangles. The two pixels that showed another surface were within 1/256 of a pixel of an edge.
- 30,000 closed see-through rooms, at sizes up to 65,536, were each tinted exactly once. Haze kept to README.md's bounds at 200,000 distances.
- README.md's three examples from another program, both flights' checksums, numbers just outside their ranges, and `stet release`. All were as described.
- Times for 50,000 objects, for fans of slivers, and for 100,000 triangles of ground at sizes from 256 to 65,536 (4 to 17 ms a frame).

I found nothing wrong with sizes. I didn't try arm64 or WebAssembly, or run slow/largest.sh.

### Bugs
Both use `Renderer(64, 64)`, a black sky with no haze, and a camera at the origin that faces north. "The card" is two triangles with x and z from -1,000 to 1,000 and y at 0. Its `u` goes up to the east, and its `v` goes from 0 at the top to 65,536 at the bottom.

**1. A distant cut-out fence vanishes, or turns solid.**
- Input: `Texture.see_through(64, 1, …)`, whose even texels are 0xffffffff and odd ones 0. It's on the card, with `u` from 0 to 65,536. The focal length is 64. Place the card at (16, 8000, 0), and then at (47, 8000, 0).
- Right answer: its 16 by 16 pixels are about 0x808080 both times. Each pixel covers two palings and two gaps, and rule 12 in NOTES.md says that a distant cut-out keeps its average cover. The same picture as a 64 by 64 texture does give 0x808080.
- What it did: all 256 pixels are 0x030303 at the first place, and 0xfefefe at the second, a quarter of a pixel away. It's the same at 16,000 north. At 5,000, 7,000 and 11,000 there are false stripes, of about 63 and 192, which change places.
- The 64 by 64 texture does this too if `v` is 0 at every corner, and then even at 32,000 north.
- NOTES.md allows ground at a low angle to "shimmer a little". This card faces the camera squarely.

**2. A texture that's 65,536 wide loses its finest detail, however close it is.** This is minor, as it needs the largest side that's allowed.
- Input: `Texture(65_536, 1, …)`, whose even texels are black and odd ones white. It's on the card, with `u` from 0 to 4, placed 1,000 north. The focal length is 32, so each texel is 16 pixels wide.
- Right answer: four stripes, which shade from nearly black to nearly white. README.md allows that side, and says that textures are filtered bilinearly. A texture that's 256 wide, with `u` from 0 to 1,024, gives values from 8 to 247.
- What it did: every pixel is 0x808080.
- Narrower textures show their stripes in coarse steps: 3 shades at 32,768 wide, and 5 at 16,384.

### For the owner to decide
README.md or NOTES.md allows each of these, but a pilot could notice them. The units are millimetres, the image is 1280 by 800, and the focal length is 640.

- **See-through ground sparkles at the horizon.** Take a level sheet that's 20 km wide, in 224 by 224 cells, white at opacity 128, under a black sky. From 1 m above its middle, with a pitch of -2° and a roll of -9°, 19 pixels are tinted three or five times (0xdfdfdf or 0xf7f7f7, and not 0x808080). Each of 200 such frames had some, 21 on average. From 50 m up there were none. Rule 2 in NOTES.md excepts these slivers, but SPEC.md's rule on joins has no exception.
- **Markings near the horizon can lose their tie.** I drew a level sheet that's 2 km wide, and then a wider one in the same plane. From 1 m up, as on a runway, the second showed through in 104 of 200 frames, at 308 pixels in all. From 10 m up it never did. NOTES.md excepts ten pixels around the horizon, but SPEC.md's rule on ties has no exception.
- **Two units aren't enough to raise a distant marking.** README.md and NOTES.md give that advice with no limit on the distance. I raised a marking by 2 on a turned wall that's 60 m wide, towards a corner of the image. At 1 km ahead it was always whole. At 3 km the wall hid some of it in 83 of 200 frames (22% of its pixels over all of them), and at 10 km in 128 (51%). That's within the stated precision of depth, so the advice may be all that needs to change.
- **An object that has faded right out still takes time.** A hundred sheets that fill the view at opacity 0 draw nothing, and take 0.7 seconds a frame on four cores. README.md says that clear layers are textured, but a caller who fades clouds away may not think to leave them out.
