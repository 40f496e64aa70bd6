// The background, and the haze that fades distant things into it.

must not panic

import ./colour { Colour, Share }
import ./depth { nearness_bits }
import ./filter { fraction_of }
import ./logarithm { log2, octave }
import ./rows { Block, block }

pub type HazeDistance = Int where it > 0

pub data Sky {
  colour: Colour,
  haze_distance: HazeDistance? = none,  // Something this far ahead is 50% to 59% hidden.
}

// The haze is too thin to see at 1/32 of its distance, and hides everything at 32 times.
const octaves = 5
const last_step = 2 * octaves * octave

const thickness: List<Share> = List.filled_by(last_step + 1, step => thickness_at(step))

// This is d² / (1 + d²), where d is the distance as a multiple of the haze's.
fn thickness_at(step: Int) -> Share {
  require 0 <= step <= last_step

  distance = (octave + step % octave) << (step / octave)
  unit = octave << octaves
  whole = unit * unit + distance * distance
  u32((256 * distance * distance + whole / 2) / whole)
}

// A sky that's ready to draw.
pub type Haze { pub readonly colour: Colour, step_at_log_zero: i16 }

pub fn Haze.new(sky: Sky) -> Haze {
  step = match sky.haze_distance {
    some(distance) => (nearness_bits + octaves) * octave - log2(distance)
    none => 0
  }

  // The log of any triangle's nearness is over `last_step`, so this raises no haze on one. It does
  // hide a pixel that has no triangle, whose log is negative.
  Haze { colour: sky.colour & 0xff_ffff, step_at_log_zero: i16(max(step, last_step)) }
}

pub inline fn Haze.thickness_at(self, log_nearness: u16) -> Share {
  thickness[(Int(@step_at_log_zero) - log_nearness).clamp(0, last_step)]
}

const first_opaque_step = i16(thickness.find(256) else last_step)

// Nothing shows through the haze if the log of its nearness is this or less.
pub fn Haze.hides_up_to(self) -> i32 { i32(@step_at_log_zero) - first_opaque_step }

// How many logs one part of the table serves.
pub const window = 32

// The thicknesses as the filter takes them, thickest first, with a window's worth more at each end.
const fractions: [u32; last_step + 2 * window] = padded_fractions()

fn padded_fractions() -> [u32; last_step + 2 * window] {
  var all = [u32(0); last_step + 2 * window]
  for at, edit fraction in all {
    fraction = fraction_of(thickness[(last_step + window - at).clamp(0, last_step)]) * 0x1_0001
  }

  all
}

pub type WindowStart = Int where 0 <= it <= last_step + window

pub inline fn Haze.window_from(self, log: i32) -> WindowStart {
  (Int(log) + (last_step + window - Int(@step_at_log_zero))).clamp(0, last_step + window)
}

// Each of `above` is how far a lane's log is above the window's first.
pub inline fn fractions_in(start: WindowStart, above: Block<u32>) -> Block<u32> {
  var part = [u32(0); window]
  for k in 0..window { part[k] = fractions[start + k] }
  block(k => part[above[k] % window])
}

// A block's depths are usually close, and then one window serves all its lanes.
pub inline fn Haze.fractions_at(self, logs: Block<i32>) -> Block<u32> {
  least = logs[0] -% window / 2
  above = block(k => u32.wrap(logs[k] -% least))
  if rows.any(k => above[k] >= window) { return block(k => fractions[@window_from(logs[k])]) }
  fractions_in(@window_from(least), above)
}
