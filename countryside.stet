// A tiled, threaded software rasteriser that draws the same pixels on every machine.
//
//     var renderer = Renderer(1280, 800)
//     renderer.draw(camera, Sky { colour: 0xc8_dc_f0 }, [Object { mesh, texture }])
//     show(renderer.pixels)

pub module

import ./raster/batch { Batch }
import ./raster/colour
import ./raster/grid { Grid, is_whole_bands, share_is_whole_bands }
import ./raster/mesh
import ./raster/numbering { Numbering }
import ./raster/outline
import ./raster/pose
import ./raster/sizing
import ./raster/sky
import ./raster/texture
import ./raster/tile { Canvas, Frame }
import ./raster/view { View }

pub type Camera = view.Camera
pub type Colour = colour.Colour
pub type FocalLength = view.FocalLength
pub type HazeDistance = sky.HazeDistance
pub type Mesh = mesh.Mesh
pub type MissingVertex = mesh.MissingVertex
pub type NearDistance = view.NearDistance
pub type Object = mesh.Object
pub type ObjectSize = sizing.ObjectSize
pub type Pose = pose.Pose
pub type Position = pose.Position
pub type Share = colour.Share
pub type Side = view.Side
pub type Sides = outline.Sides
pub type Sky = sky.Sky
pub type Texture = texture.Texture
pub type TextureError = texture.TextureError
pub type Triangle = mesh.Triangle
pub type Vertex = mesh.Vertex

// Angles are in thousandths of a degree.
pub const degree = pose.degree

// A texture coordinate goes up by this much from one side of a texture to the other.
pub const texture_span = texture.texture_span

pub type WorkerCount = Int where it > 0

// Each job costs some memory and some time in every frame, and this many keep any machine busy.
const max_jobs = 1024

// Draws frames of one size, and keeps its memory from each to the next.
pub type Renderer {
  // The last frame, row by row from the top left. It's black until one has been drawn.
  pub readonly pixels: List<Colour>,
  grid: Grid,
  patches: Numbering,
  batches: List<Batch>,
  busiest: i128 where 0 <= it <= 1 << 112 = 0,  // The most pieces that any frame has had.
} where pixels.size == grid.width * grid.height and batches.size > 0

// Each stage of a frame is divided among `workers` jobs, up to 1,024, which the machine's cores
// take in turn. So it's also the most threads that are used. A tile is at most `tile_size` pixels
// each way, and never more than 64 by 32. Neither setting changes the image.
pub fn Renderer.new(
  width: Side,
  height: Side,
  tile_size: Side = 64,
  workers: WorkerCount = 32,
) -> Renderer {
  claim never panics

  jobs = min(workers, max_jobs)
  Renderer {
    pixels: List.filled(width * height, 0),
    grid: Grid(width, height, tile_size, jobs),
    patches: Numbering(),
    batches: List.filled_by(jobs, _ => Batch()),
  }
}

pub fn Renderer.width(self) -> Side { @grid.width }
pub fn Renderer.height(self) -> Side { @grid.height }

// Replaces `pixels` with what the camera sees. See-through objects may come in any order. Of
// triangles at the same depth, the earliest object's is on top, and within an object the earliest
// in its mesh.
pub fn Renderer.draw(edit self, camera: Camera, background: Sky, objects: [Object]) {
  claim never panics except [numbering.too_many_patches]
  claim terminates

  grid = @grid
  seen = View(camera, grid.width, grid.height)
  @patches.reset(objects)
  set_up_batches(edit @batches, objects, @patches, seen)

  frame = Frame { view: seen, haze: sky.Haze(background), grid, objects, batches: @batches }
  fill_bands(frame, edit @pixels)
  @limit_memory()
}

// As the camera moves, each batch in turn may have most of what's seen, and then keeps that room.
// So they all start again once they have over twice the room that any frame has needed.
fn Renderer.limit_memory(edit self) {
  var used: i128 = 0, room: i128 = 0
  for batch in @batches {
    used += batch.pieces.size
    room += batch.room
  }

  @busiest = max(@busiest, used)
  if room > 2 * @busiest { @batches.fill(Batch()) }
}

fn set_up_batches(edit batches: [Batch], objects: [Object], patches: Numbering, seen: View) {
  require batches.size > 0
  proved require patches.is_for(objects)
  claim every batch in batches { batch.suits(objects, seen) }

  share = patches.total.ceil_div(batches.size)
  batches.parallel_each((k, edit batch) => {
    batch.set_up(k * share, min((k + 1) * share, patches.total), objects, patches, seen)
  })
}

// Threads can't share a row of the image, so each job takes whole bands, which are rows of tiles.
fn fill_bands(frame: Frame, edit pixels: [Colour]) {
  require frame.batches.size > 0, pixels.size == frame.grid.width * frame.grid.height
  proved require frame.is_valid()

  grid = frame.grid
  (bands, band_size) = (grid.rows.ceil_div(frame.batches.size), grid.tile_height * grid.width)
  pixels.parallel_chunks(bands * band_size, (start, edit share) => {
    proof share_is_whole_bands(grid, bands, start, share.size)
    fill_share(start / band_size, frame, edit share)
  })
}

fn fill_share(first_band: Size, frame: Frame, edit share: [Colour]) {
  proved require frame.is_valid(), is_whole_bands(frame.grid, first_band, share.size)

  band_size = frame.grid.tile_height * frame.grid.width
  var canvas = Canvas()
  for k in 0..share.size.ceil_div(band_size) {
    invariant canvas.suits(frame)

    canvas.fill_band(first_band + k, frame, edit share.chunk_up_to(k, band_size))
  }
}
