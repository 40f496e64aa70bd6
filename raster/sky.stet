// The background, and the haze that fades distant things into it.

must not panic

import ./colour { Colour, Share }
import ./depth { nearness_bits }
import ./logarithm { log2, octave }

pub type HazeDistance = Int where it > 0

pub data Sky {
  colour: Colour,
  haze_distance: HazeDistance? = none,  // Something this far ahead is half hidden.
}

// The haze is too thin to see at 1/32 of its distance, and hides everything at 32 times.
const octaves = 5
const last_step = 2 * octaves * octave

const thickness: List<Share> = List.filled_by(last_step + 1, step => thickness_at(step))

// This is d² / (1 + d²), where d is the distance as a multiple of the haze's.
fn thickness_at(step: Int) -> Share {
  require 0 <= step <= last_step

  distance = (octave + step % octave) << (step / octave)
  unit = octave << octaves
  whole = unit * unit + distance * distance
  u32((256 * distance * distance + whole / 2) / whole)
}

// A sky that's ready to draw.
pub type Haze { pub readonly colour: Colour, step_at_log_zero: i32 }

pub fn Haze.new(sky: Sky) -> Haze {
  step = match sky.haze_distance {
    some(distance) => (nearness_bits + octaves) * octave - log2(distance)
    none => 0
  }

  Haze { colour: sky.colour & 0xff_ffff, step_at_log_zero: i32(step) }
}

pub inline fn Haze.thickness_at(self, log_nearness: u16) -> Share {
  thickness[(Int(@step_at_log_zero) - log_nearness).clamp(0, last_step)]
}
