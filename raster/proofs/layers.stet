// What a pixel's layers come to. Each list of them here runs from the top one down.

part of layers

spec fn mixture_of(layers: [Layer], behind: Colour) -> Mixture {
  if layers.size == 0 { return Mixture(behind) }
  mixture_of(layers[1..], behind).under(layers[0].tint)
}

// The nearer is on top, and the first is on top at equal depth.
spec fn are_in_order(layers: [Layer]) -> Bool {
  every i in 1..layers.size {
    (upper, lower) = (layers[i - 1], layers[i])
    upper.nearness > lower.nearness
      or (upper.nearness == lower.nearness and upper.order <= lower.order)
  }
}

spec fn are_opaque(layers: [Layer]) -> Bool {
  mixture_of(layers, 0).rounded() == mixture_of(layers, 0xff_ff_ff).rounded()
}

// Leaving out what's behind such layers changes no pixel, however many more there are.
pub proof fn hidden_layers_change_nothing(front: [Layer], rest: [Layer], behind: Colour) {
  require are_opaque(front)
  claim mixture_of(front + rest, behind).rounded() == mixture_of(front, 0).rounded()

  is_between_black_and_white(front, rest, behind)
}

spec fn Mixture.is_at_most(self, other: Mixture) -> Bool {
  @red <= other.red and @green <= other.green and @blue <= other.blue
}

proof fn is_between_black_and_white(front: [Layer], rest: [Layer], behind: Colour) {
  spec found = mixture_of(front + rest, behind)
  claim mixture_of(front, 0).is_at_most(found) and found.is_at_most(mixture_of(front, 0xff_ff_ff))

  if front.size > 0 {
    is_between_black_and_white(front[1..], rest, behind)

    // The top layer keeps both bounds.
    under = mixture_of(front[1..] + rest, behind)
    lighter_stays_lighter(mixture_of(front[1..], 0), under, front[0].tint)
    lighter_stays_lighter(under, mixture_of(front[1..], 0xff_ff_ff), front[0].tint)
  }
}

proof fn lighter_stays_lighter(dark: Mixture, light: Mixture, tint: Tint) {
  require dark.is_at_most(light)
  claim dark.under(tint).is_at_most(light.under(tint))
}

// A clear layer changes nothing, and nothing shows through a solid one.
pub proof fn ends_are_exact(layers: [Layer], behind: Colour) {
  require layers.size > 0

  spec (top, mixture) = (layers[0].tint, mixture_of(layers, behind))
  claim if top.opacity == 0 { mixture == mixture_of(layers[1..], behind) }
  claim if top.opacity == solid { mixture == Mixture(top.colour) }
  claim Mixture(behind).rounded() == behind & 0xff_ffff
}

type Primary = red | green | blue

spec fn Primary.of_colour(self, colour: Colour) -> Int {
  match self {
    :red => Int(colour) / 65_536 % 256
    :green => Int(colour) / 256 % 256
    :blue => Int(colour) % 256
  }
}

spec fn Primary.of_mixture(self, mixture: Mixture) -> Int {
  match self {
    :red => mixture.red
    :green => mixture.green
    :blue => mixture.blue
  }
}

// With no rounding at all, a channel is this over `denominator`.
spec fn numerator(layers: [Layer], behind: Colour, primary: Primary) -> Int {
  if layers.size == 0 { return primary.of_colour(behind) }
  Tint { colour, opacity } = layers[0].tint
  primary.of_colour(colour) * opacity * denominator(layers.size - 1)
    + numerator(layers[1..], behind, primary) * (solid - opacity)
}

spec fn denominator(count: Int) -> Int {
  claim result > 0

  if count <= 0 { 1 } else { solid * denominator(count - 1) }
}

// Through up to 2^22 layers, however faint, a channel is within 1 of the true mixture's.
pub proof fn rounding_does_not_build_up(layers: [Layer], behind: Colour, primary: Primary) {
  require layers.size <= 1 << 22

  spec found = primary.of_colour(mixture_of(layers, behind).rounded())
  spec whole = denominator(layers.size)
  claim (found * whole - numerator(layers, behind, primary)).abs() <= whole

  drift_is_small(layers, behind, primary)
  last_rounding(mixture_of(layers, behind), primary)
}

proof fn last_rounding(mixture: Mixture, primary: Primary) {
  claim 2 * (primary.of_colour(mixture.rounded()) * solid - primary.of_mixture(mixture)).abs()
    <= solid
}

// Each layer adds at most half of a channel's last bit.
proof fn drift_is_small(layers: [Layer], behind: Colour, primary: Primary) {
  spec kept = primary.of_mixture(mixture_of(layers, behind))
  spec whole = denominator(layers.size)
  claim 2 * (kept * whole - numerator(layers, behind, primary) * solid).abs() <= layers.size * whole

  if layers.size > 0 {
    (rest, tint) = (layers[1..], layers[0].tint)
    drift_is_small(rest, behind, primary)
    drift_grows_slowly(
      kept,
      primary.of_mixture(mixture_of(rest, behind)),
      primary.of_colour(tint.colour),
      tint.opacity,
      numerator(rest, behind, primary),
      denominator(rest.size),
      rest.size,
    )
  }
}

proof fn drift_grows_slowly(
  now: Int,
  was: Int,
  own: Int,
  opacity: Int,
  exact: Int,
  whole: Int,
  count: Int,
) {
  require whole > 0, count >= 0, 0 <= opacity <= solid

  spec step = now * solid - own * solid * opacity - was * (solid - opacity)
  spec drift = was * whole - exact * solid

  require 2 * step.abs() <= solid, 2 * drift.abs() <= count * whole

  spec next = own * opacity * whole + exact * (solid - opacity)
  claim 2 * (now * (solid * whole) - next * solid).abs() <= (count + 1) * (solid * whole)

  // The new drift is this layer's rounding, plus as much of the old drift as shows through.
  prove now * (solid * whole) - next * solid == step * whole + drift * (solid - opacity)
  prove 2 * (step * whole).abs() <= solid * whole
}
