// Positions and attitudes, in fixed point.

must not panic

// A sine of 1, or the length of an axis.
pub const one = 1 << 30

// Angles are in thousandths of a degree.
pub const degree = 1000

const right_angle = 90 * degree
const half_pi = 1_686_629_713  // In units of 1 / one.

pub type Fraction = Int where -one <= it <= one

// x is east, y is north and z is up. The unit is the caller's choice, and a millimetre suits.
pub data Position { x: i32 = 0, y: i32 = 0, z: i32 = 0 }

// Where something is, and how it's turned. With no angles it faces north, and is level.
pub data Pose {
  position: Position = Position {},
  heading: Int = 0,  // Clockwise from north.
  pitch: Int = 0,    // Nose up.
  roll: Int = 0,     // Right wing down.
}

pub data Axis { x: Fraction, y: Fraction, z: Fraction }

// A pose's own directions, in the world.
pub data Axes { right: Axis, forward: Axis, up: Axis }

pub fn axes_of(pose: Pose) -> Axes {
  (sin_heading, cos_heading) = sine_and_cosine(pose.heading)
  (sin_pitch, cos_pitch) = sine_and_cosine(pose.pitch)
  (sin_roll, cos_roll) = sine_and_cosine(pose.roll)

  level_right = Axis { x: cos_heading, y: -sin_heading, z: 0 }
  level_up = Axis {
    x: times(-sin_pitch, sin_heading),
    y: times(-sin_pitch, cos_heading),
    z: cos_pitch,
  }

  Axes {
    right: blend(level_right, cos_roll, level_up, -sin_roll),
    forward: Axis {
      x: times(cos_pitch, sin_heading),
      y: times(cos_pitch, cos_heading),
      z: sin_pitch,
    },
    up: blend(level_right, sin_roll, level_up, cos_roll),
  }
}

// Both are scaled by `one`, and are exact at every right angle.
pub fn sine_and_cosine(angle: Int) -> (Fraction, Fraction) {
  if angle == 0 { return (0, one) }  // Most objects stand level.

  turned = angle.floor_mod(4 * right_angle)
  rest = turned % right_angle
  sine = acute_sine(rest)
  cosine = acute_sine(right_angle - rest)

  match turned / right_angle {
    0 => (sine, cosine)
    1 => (cosine, -sine)
    2 => (-sine, -cosine)
    else => (-cosine, sine)
  }
}

// Above 45 degrees this takes the cosine of what's left, so that 90 gives exactly `one`.
fn acute_sine(angle: Int) -> Fraction {
  require 0 <= angle <= right_angle

  if 2 * angle <= right_angle {
    radians = to_radians(angle)
    times(radians, series(radians, [110, 72, 42, 20, 6]))
  } else {
    series(to_radians(right_angle - angle), [90, 56, 30, 12, 2])
  }
}

fn to_radians(angle: Int) -> Fraction {
  require 0 <= angle <= right_angle / 2

  angle * half_pi / right_angle
}

type Divisor = Int where it >= 2

// Sums Taylor's series for cos x or (sin x) / x, from the inside out: 1 - x²/2 (1 - x²/12 (…)).
inline fn series(x: Fraction, divisors: [Divisor; 5]) -> Fraction {
  square = x * x / one
  var sum = one
  for divisor in divisors { sum = one - square * sum / one / divisor }

  sum
}

fn times(a: Fraction, b: Fraction) -> Fraction { a * b / one }

// Turns within the plane of two perpendicular axes. Rounding can leave a part just longer than a
// whole axis, so it's trimmed.
fn blend(a: Axis, of_a: Fraction, b: Axis, of_b: Fraction) -> Axis {
  Axis {
    x: (times(a.x, of_a) + times(b.x, of_b)).clamp(-one, one),
    y: (times(a.y, of_a) + times(b.y, of_b)).clamp(-one, one),
    z: (times(a.z, of_a) + times(b.z, of_b)).clamp(-one, one),
  }
}
