// What the tests of whole images share.

import countryside { Camera, Colour, Object, Pose, Position, Renderer, Sky }
import ./shapes { Span }

pub const red: Colour = 0xff_00_00
pub const green: Colour = 0x00_ff_00
pub const blue: Colour = 0x00_00_ff
pub const white: Colour = 0xff_ff_ff

pub const level_camera = Camera { pose: Pose {}, focal_length: 32 }
pub const night = Sky { colour: 0 }

// From here, the default card just fills the level camera's view.
pub const ahead = Pose { position: Position { y: 1000 } }

// It's 64 by 64.
pub fn image_of(
  objects: [Object],
  camera: Camera = level_camera,
  sky: Sky = night,
) -> List<Colour> {
  var renderer = Renderer(64, 64)
  renderer.draw(camera, sky, objects)
  renderer.pixels
}

pub fn filled(colour: Colour) -> List<Colour> { List.filled(64 * 64, colour) }

// An image with a rectangle of one colour on it.
pub fn painted(
  columns: Span,
  rows: Span,
  colour: Colour = white,
  under: [Colour] = filled(0),
) -> List<Colour> {
  List.filled_by(64 * 64, at => {
    is_inside = columns.0 <= at % 64 <= columns.1 and rows.0 <= at / 64 <= rows.1
    if is_inside { colour } else { under[at] }
  })
}

pub fn greys(shades: [Int]) -> List<Colour> { shades.map(shade => u32(shade * 0x01_01_01)) }
