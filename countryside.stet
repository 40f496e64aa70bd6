// A tiled, threaded software rasteriser that draws the same pixels on every machine.

pub module
