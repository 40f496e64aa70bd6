# Notes

## Rules that must always hold
1. A replayed flight looks the same everywhere, pixel for pixel, whatever the tile size and the thread count. Each image is the one that a plain, untiled, single-threaded drawing gives, with see-through things too. Only integers go into it, and nothing of an earlier frame does.
2. The ground has no cracks. Where two triangles have the same two corners in the world, each pixel on the join belongs to exactly one of them, even after clipping. So it's tinted once if they're see-through. The one exception is a triangle that's less than 1/256 of a pixel thick, which snapping can turn over. Its neighbours may then overlap, and each tint such a pixel, but no gap opens.
3. The nearest solid surface is the one that's seen, to the precision in README.md, and nothing behind it shows. Every surface in front of it tints the pixel exactly once, in order of depth, however many there are. The order of submission only matters at equal depth, where the first is on top.
4. No camera, no mesh and no size overflows the arithmetic, not even ground that skims the camera.
5. Textures stay put on the ground, with true perspective, however their triangles are clipped.
6. A hundred frames of 100,000 triangles and a million pixels take seconds, even with cumulus, cut-out trees and a canopy, and on a low approach to a cut-out wood, in any order of submission. A flight's memory depends on its busiest frame, and not on its length or the ground that it covers.
7. Haze is never thinner than the curve in README.md, apart from rounding, and never thicker than README.md allows. Neither haze nor light ever changes an opacity.
8. Where a surface is clear, the pixel is what it would be without it, and a clear texel's colour never affects an image. Solid texels hide what's behind them, and a see-through texture that has only those gives just the ordinary one's pixels.
9. A distant cut-out keeps its colour. It keeps its average cover too, if it's one texel high or wide, or its texels look about square.
10. Rounding doesn't build up. Through a thousand layers, however faint, mixing adds at most 2 to a channel's error.
11. An object with a size gives exactly the pixels that a mesh made at that size would give.

## Other rules
- A pixel is sampled at its centre, with no antialiasing. One that's exactly on an edge belongs to the triangle on its right, or below it if the edge is level.
- Triangles that join needn't be in the same mesh. Meshes that share corners still join if they have the same size and pose. A corner in the middle of another triangle's edge isn't a join, and can leave a crack or be tinted twice.
- Placing an object rounds nothing if it's turned only by right angles. Level ground that only has a heading stays in one plane too.
- Triangles in exactly the same plane tie, whatever their shapes and distance, except within ten pixels of that plane's horizon. Over 45° from the middle of the view, multiply the ten by the tangent of the angle.
- A triangle can't appear more than 0.1% and one unit nearer or farther than its own corners. Far away, that grows to the image's width plus its height, in README.md's steps of depth.
- A triangle is edge-on if the gap between its plane and the eye would be under 1/128 of a pixel wide at one unit ahead. If it covers a pixel all the same, it may count as being as far away as its farthest corner.
- An opacity is filtered like a colour, so a cut-out's edge fades over the width of a texel. It's kept to one part in 2^22, even in mipmaps.
- A layer's own colour is rounded to whole numbers, as a solid surface's is, and the pixel is only rounded once all its layers are mixed.
- Tiles of only a few pixels are much slower, since each sets up its own triangles.
- A job takes whole rows of tiles, so an image that's only a few pixels high is coloured by one thread.
- A renderer keeps its image and its lists of patches between frames. It frees the lists once they have over twice the room that its busiest frame has needed. A job's buffers for one tile, and its lists of see-through triangles and layers, are made and freed in each frame.
