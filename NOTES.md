# Notes

## Open questions
- **Who wins a depth tie?** SPEC.md says that submission order settles it, but not which way. The triangle that was submitted first wins, so a runway's markings go before the runway.
- **What is a join, where the surface folds over?** Snapping can turn over a triangle that's less than 1/256 of a pixel thick. Its neighbours then overlap by that much, as they do at any silhouette, and the depth buffer picks one of them. No gap opens. It happens even on level ground, just under the horizon: with the eye a few centimetres up, 57 pixels in 1.8 million were in more than one triangle. Only an unsnapped test of each edge would end that.
- **Should a corner in the middle of another triangle's edge count as a join?** It doesn't, and one such seam across a 1280 by 800 image showed a pixel of sky about every other frame. Ground whose detail changes with distance has such corners, so its maker has to stitch them. The alternative is for `Mesh` to split those edges, which wouldn't help between two meshes.
- **Should markings on a turned object tie with it?** Its vertices are rounded to whole units once it's placed, which takes them out of one plane. On a panel that was pitched by 2°, 44% of a marking was hidden. Level ground that only has a heading is safe, and README.md says how to avoid it. Taking depth from the unrounded corners would change recorded flights.
- **Should ties hold right up to the horizon?** A pixel that snapping adds to a triangle is held to the depths of its corners, so that a sliver can't show through nearer things. Near the horizon, that can break a tie. From 1 m above a marked runway, about 20 pixels a frame went to the wrong surface, and from 10 m none did. The alternative is exact ties, and stray pixels from slivers.
- **Is depth precise enough?** SPEC.md leaves that to the builder, and README.md gives the figure. From 1 km up, ground that's 1 mm under other ground showed through in 6% of the pixels, 1 cm under in 0.005%, and 10 cm under in none. Finer slopes would change recorded flights.
- **Should haze hide exactly half at its distance?** SPEC.md doesn't mention haze. It hides from 128 to 150 parts in 256 there, and 128 at a power of two. Making it exact would change the pixels of every recorded flight, so it stays as it is.

## Rules that must always hold
1. A replayed flight looks the same everywhere, pixel for pixel. Only integers go into an image, and nothing of an earlier frame does.
2. The ground has no cracks. Where two triangles meet along an edge, each pixel on the join belongs to exactly one of them, even after clipping.
3. The tile size and the thread count never change the image. It's the one that a plain, untiled, single-threaded drawing gives.
4. The nearest thing is the one that's seen, to the precision in README.md, and at equal depth it's the one that was submitted first.
5. No camera and no mesh overflows the arithmetic, not even ground that skims the camera.
6. Textures stay put on the ground, with true perspective, however their triangles are clipped.
7. A hundred frames of 100,000 triangles and a million pixels take seconds, and a flight's memory depends on its busiest frame, and not on its length or the ground that it covers.
8. Haze is never thinner than the curve in README.md, apart from rounding, and never thicker than README.md allows.

## Other rules
- A pixel is sampled at its centre. One that's exactly on an edge belongs to the triangle on its right, or below it if the edge is level.
- Triangles join without a crack only where they have the same two corners in the world. They needn't be in the same mesh. A corner in the middle of another triangle's edge can leave a crack.
- An object's vertices are rounded to whole units once it's placed. That's exact if it's turned only by right angles.
- Triangles in exactly the same plane tie, whatever their shapes and distance, except within ten pixels of that plane's horizon. Over 45° from the middle of the view, multiply the ten by the tangent of the angle.
- A triangle can't appear more than 0.1% and one unit nearer or farther than its own corners. Far away, that grows to the image's width plus its height, in README.md's steps of depth.
- A triangle is edge-on if the gap between its plane and the eye would be under 1/128 of a pixel wide at one unit ahead. If it covers a pixel all the same, it may count as being as far away as its farthest corner.
- An object shows both sides of its triangles unless it asks otherwise.
- A mipmap is chosen by the area that a pixel covers. So ground at a low angle stays sharp, and may shimmer a little.
- Haze goes by the distance ahead of the camera, and not by the length of the line of sight.
- There's no transparency or antialiasing. A colour's top byte is ignored, and is 0 in the image.
- Tiles of only a few pixels are much slower, since each sets up its own triangles.
- A job takes whole rows of tiles, so an image that's only a few pixels high is coloured by one thread.
- A renderer keeps its image and its lists of patches between frames. It frees the lists once they have over twice the room that its busiest frame has needed. A job's buffers for one tile are made and freed in each frame.
