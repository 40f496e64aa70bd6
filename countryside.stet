// A tiled, threaded software rasteriser that draws the same pixels on every machine.
//
//     var renderer = Renderer(1280, 800)
//     renderer.draw(camera, Sky { colour: 0xc8_dc_f0 }, [Object { mesh, texture }])
//     show(renderer.pixels)

pub module

import ./raster/batch { Batch }
import ./raster/colour
import ./raster/geometry { Geometry }
import ./raster/grid { Grid }
import ./raster/mesh
import ./raster/outline
import ./raster/pose
import ./raster/sky
import ./raster/texture
import ./raster/tile { Canvas, Frame }
import ./raster/view { View }

pub type Camera = view.Camera
pub type Colour = colour.Colour
pub type FocalLength = view.FocalLength
pub type HazeDistance = sky.HazeDistance
pub type Mesh = mesh.Mesh
pub type MissingVertex = mesh.MissingVertex
pub type NearDistance = view.NearDistance
pub type Object = mesh.Object
pub type Pose = pose.Pose
pub type Position = pose.Position
pub type Share = colour.Share
pub type Side = view.Side
pub type Sides = outline.Sides
pub type Sky = sky.Sky
pub type Texture = texture.Texture
pub type TextureError = texture.TextureError
pub type Triangle = mesh.Triangle
pub type Vertex = mesh.Vertex

// Angles are in thousandths of a degree.
pub const degree = pose.degree

// A texture coordinate goes up by this much from one side of a texture to the other.
pub const texture_span = texture.texture_span

pub type WorkerCount = Int where it > 0

// Worker k of n fills tiles k, k + n and so on, and keeps their pixels one after another.
type Worker { canvas: Canvas, pixels: List<Colour> }

// Draws frames of one size, and keeps its memory from each to the next.
pub type Renderer {
  // The last frame, row by row from the top left. It's black until one has been drawn.
  pub readonly pixels: List<Colour>,
  grid: Grid,
  geometry: Geometry,
  batches: List<Batch>,
  workers: List<Worker>,
}

// Each stage of a frame is divided among `workers` jobs, which the machine's cores take in turn. So
// it's also the most threads that are used. Neither that nor the tile size changes the image.
pub fn Renderer.new(
  width: Side,
  height: Side,
  tile_size: Side = 64,
  workers: WorkerCount = 32,
) -> Renderer {
  grid = Grid(width, height, tile_size)
  fillers = min(workers, grid.tile_count())
  share = grid.tile_count().ceil_div(fillers) * grid.tile_width * grid.tile_height
  Renderer {
    pixels: List.filled(width * height, 0),
    grid,
    geometry: Geometry(),
    batches: List.filled_by(workers, _ => Batch()),
    workers: List.filled_by(fillers, _ => Worker {
      canvas: Canvas(grid),
      pixels: List.filled(share, 0),
    }),
  }
}

pub fn Renderer.width(self) -> Side { @grid.width }
pub fn Renderer.height(self) -> Side { @grid.height }

// Replaces `pixels` with what the camera sees. Of triangles at the same depth, the earliest
// object's is seen, and within an object the earliest in its mesh.
pub fn Renderer.draw(edit self, camera: Camera, background: Sky, objects: [Object]) {
  grid = @grid
  seen = View(camera, grid.width, grid.height)
  @geometry.transform(objects, seen, @batches.size)

  geometry = @geometry
  total = geometry.triangle_count()
  share = total.ceil_div(@batches.size)
  @batches.parallel_each((k, edit batch) => {
    batch.set_up(k * share, min((k + 1) * share, total), objects, geometry, seen, grid)
  })

  frame = Frame {
    view: seen,
    haze: sky.Haze(background),
    grid,
    objects,
    geometry,
    batches: @batches,
  }

  fill_tiles(frame, edit @workers)
  gather_tiles(@workers, grid, edit @pixels)
}

fn fill_tiles(frame: Frame, edit workers: [Worker]) {
  count = workers.size
  size = frame.grid.tile_width * frame.grid.tile_height
  workers.parallel_each((k, edit worker) => {
    for turn in 0..(frame.grid.tile_count() - k).ceil_div(count) {
      worker.canvas.fill(
        k + turn * count,
        frame,
        edit worker.pixels[turn * size..(turn + 1) * size],
      )
    }
  })
}

// Threads can't share the rows of one list, so the tiles are copied into the image afterward.
fn gather_tiles(workers: [Worker], grid: Grid, edit pixels: [Colour]) {
  size = grid.tile_width * grid.tile_height
  pixels.parallel_chunks(grid.height.ceil_div(workers.size) * grid.width, (start, edit band) => {
    for row in 0..band.size / grid.width {
      y = start / grid.width + row
      for column in 0..grid.columns {
        tile = y / grid.tile_height * grid.columns + column
        from = tile / workers.size * size + y % grid.tile_height * grid.tile_width
        left = column * grid.tile_width
        count = min(grid.tile_width, grid.width - left)
        to = row * grid.width + left
        band[to..to + count].copy_from(workers[tile % workers.size].pixels[from..from + count])
      }
    }
  })
}
