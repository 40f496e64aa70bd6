# Notes

## Open questions
None.

## Rules that must always hold
1. A replayed flight looks the same everywhere, pixel for pixel. Only integers go into an image, and nothing of an earlier frame does.
2. The ground has no cracks. Where two triangles meet along an edge, each pixel on the join belongs to exactly one of them, even after clipping. So it's tinted once if they're see-through. The one exception is a sliver that snapping turns over, below.
3. The tile size and the thread count never change the image. It's the one that a plain, untiled, single-threaded drawing gives, with see-through things too.
4. The nearest solid surface is the one that's seen, to the precision in README.md. Every surface in front of it tints the pixel exactly once, in order of depth, however many there are. The order of submission only matters at equal depth, where the first is on top.
5. No camera, no mesh and no size overflows the arithmetic, not even ground that skims the camera.
6. Textures stay put on the ground, with true perspective, however their triangles are clipped.
7. A hundred frames of 100,000 triangles and a million pixels take seconds, even with cumulus, cut-out trees and a canopy, and on a low approach to a cut-out wood, in any order of submission. A flight's memory depends on its busiest frame, and not on its length or the ground that it covers.
8. Haze is never thinner than the curve in README.md, apart from rounding, and never thicker than README.md allows.
9. Flights already recorded keep every pixel, and their speed and memory. The two exceptions are in README.md: textures that are one texel high or wide, and those with a side over 4,096.
10. Where a surface is clear, the pixel is what it would be without it. Where it's solid, nothing behind it shows. A see-through texture whose texels are all solid gives just the ordinary one's pixels.
11. Rounding doesn't build up. Through a thousand layers, however faint, mixing adds at most 2 to a channel's error.
12. A clear texel's colour never affects an image, and a distant cut-out keeps its colour. It keeps its average cover too, if it's one texel high or wide, or its texels look about square. Light and haze never change an opacity.
13. An object with a size gives exactly the pixels that a mesh made at that size would give.

## Other rules
- A pixel is sampled at its centre. One that's exactly on an edge belongs to the triangle on its right, or below it if the edge is level.
- Triangles join without a crack only where they have the same two corners in the world. They needn't be in the same mesh. A corner in the middle of another triangle's edge isn't a join, and can leave a crack or be tinted twice. So ground whose detail changes with distance has to be stitched.
- Snapping can turn over a triangle that's less than 1/256 of a pixel thick. Its neighbours may then overlap, and such a pixel may be tinted by each, but no gap opens.
- A size may take a vertex beyond an i32, where no mesh could be made. It's drawn all the same, where the size puts it.
- A size rounds each vertex before the object is turned. So unless it's a multiple of 256, it can take a slanting face out of one plane, and can move a half differently on the two sides of the origin. Meshes that share corners still join if they have the same size and pose.
- An object's vertices are rounded to whole units once it's placed. That's exact if it's turned only by right angles. Any other turn can take them out of one plane, so markings on a turned object have to be raised by two units. Level ground that only has a heading is safe.
- Triangles in exactly the same plane tie, whatever their shapes and distance, except within ten pixels of that plane's horizon. Over 45° from the middle of the view, multiply the ten by the tangent of the angle.
- A triangle can't appear more than 0.1% and one unit nearer or farther than its own corners. Far away, that grows to the image's width plus its height, in README.md's steps of depth.
- A triangle is edge-on if the gap between its plane and the eye would be under 1/128 of a pixel wide at one unit ahead. If it covers a pixel all the same, it may count as being as far away as its farthest corner.
- An object shows both sides of its triangles unless it asks otherwise. So a closed see-through mesh tints a pixel twice.
- Haze goes by the distance ahead of the camera, and not by the length of the line of sight. That's the pixel's depth, with its rounding, which is coarse for something that a size has taken far beyond an i32.
- There's no antialiasing. A colour's top byte is ignored, except in a see-through texture, and is 0 in the image.
- An opacity is filtered like a colour, so a cut-out's edge fades over the width of a texel.
- Opacities are kept to one part in 2^22, even in mipmaps. A layer's own colour is rounded to whole numbers, as a solid surface's is, and the pixel is only rounded once all its layers are mixed.
- Tiles of only a few pixels are much slower, since each sets up its own triangles.
- A job takes whole rows of tiles, so an image that's only a few pixels high is coloured by one thread.
- A renderer keeps its image and its lists of patches between frames. It frees the lists once they have over twice the room that its busiest frame has needed. A job's buffers for one tile, and its lists of see-through triangles and layers, are made and freed in each frame.
