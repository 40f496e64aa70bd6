// Flies over the sample countryside, prints a checksum of every pixel, and says how long it took.

import cli
import countryside { Colour, Renderer, Side, WorkerCount }
import io
import ./landscape { Landscape, camera_at, flight_time, sky }

type FrameCount = Int where it > 0

// Draws a flight over made-up countryside.
data Options {
  frames: FrameCount = 100,  // how many frames to divide the flight into
  width: Side = 1280,
  height: Side = 800,
  tile: Side = 64,            // the longest side of a tile, in pixels
  workers: WorkerCount = 32,  // how many jobs each stage is divided into
  save: cli.File?,            // a folder to write the frames to, as PPM pictures
}

Options is cli.Cli { save as "--save FOLDER" }

fn main() -> u8 {
  options = cli.read<Options>("flight") catch e { return cli.report(e) }
  land = Landscape()
  var renderer = Renderer(options.width, options.height, options.tile, options.workers)
  var checksum: u64 = 0, drawing = 0s

  for frame in 0..options.frames {
    time = frame * flight_time / options.frames
    objects = land.objects(time)
    start = Clock.monotonic()
    renderer.draw(camera_at(time, options.width), sky, objects)
    drawing += Clock.monotonic() - start

    for pixel in renderer.pixels {
      checksum = (checksum.rotate_left(5) ^ pixel) *% 0x100_0000_01b3
    }

    if options.save is some(folder) {
      io.make_folders(folder.path())
      picture = to_ppm(renderer.pixels, options.width, options.height)
      io.save("{folder.path()}/{frame.zero_pad(3)}.ppm", picture, durable: false)
    }
  }

  triangles = land.objects(0).sum(object => object.mesh.triangles.size)
  Log.line("drew {options.frames} frames of {triangles} triangles in {drawing.ms()} ms")
  Console.print(checksum.hex(16))
  0
}

fn to_ppm(pixels: [Colour], width: Side, height: Side) -> List<u8> {
  var bytes = concat(["P6\n{width} {height}\n255\n"])
  for pixel in pixels { bytes.extend(pixel.be_bytes()[1..]) }
  bytes
}
