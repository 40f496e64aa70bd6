// Flies over the sample countryside, prints a checksum of every pixel, and says how long it took.

import cli
import countryside { Colour, Object, Renderer, Side, WorkerCount }
import io
import ./landscape { Landscape, Time, camera_at, flight_time, sky }
import ./soaring { Soaring }

type FrameCount = Int where it > 0

// Draws a flight over made-up countryside.
data Options {
  frames: FrameCount = 100,  // how many frames to divide the flight into
  width: Side = 1280,
  height: Side = 800,
  tile: Side = 64,            // the longest side of a tile, in pixels
  workers: WorkerCount = 32,  // how many jobs each stage is divided into
  soaring: Bool = false,      // add cumulus, cut-out trees, shadows and a tinted canopy
  save: cli.File?,            // a folder to write the frames to, as PPM pictures
}

Options is cli.Cli { save as "--save FOLDER" }

fn main() -> u8 {
  options = cli.read<Options>("flight") catch e { return cli.report(e) }
  land = Landscape()
  extras: Soaring? = if options.soaring { Soaring() } else { none }
  var renderer = Renderer(options.width, options.height, options.tile, options.workers)
  var checksum: u64 = 0, drawing = 0s

  for frame in 0..options.frames {
    time = frame * flight_time / options.frames
    objects = objects_at(time, land, extras)
    start = Clock.monotonic()
    renderer.draw(camera_at(time, options.width), sky, objects)
    drawing += Clock.monotonic() - start

    for pixel in renderer.pixels {
      checksum = (checksum.rotate_left(5) ^ pixel) *% 0x100_0000_01b3
    }

    if options.save is some(folder) {
      io.make_folders(folder.path())
      picture = to_ppm(renderer.pixels, options.width, options.height)
      io.save("{folder.path()}/{frame.zero_pad(3)}.ppm", picture, durable: false)
    }
  }

  triangles = objects_at(0, land, extras).sum(object => object.mesh.triangles.size)
  Log.line("drew {options.frames} frames of {triangles} triangles in {drawing.ms()} ms")
  Console.print(checksum.hex(16))
  0
}

fn objects_at(time: Time, land: Landscape, extras: Soaring?) -> List<Object> {
  from land, extras

  if extras is some(day) { day.objects(time) + land.objects(time) } else { land.objects(time) }
}

fn to_ppm(pixels: [Colour], width: Side, height: Side) -> List<u8> {
  var bytes = concat(["P6\n{width} {height}\n255\n"])
  for pixel in pixels { bytes.extend(pixel.be_bytes()[1..]) }
  bytes
}
