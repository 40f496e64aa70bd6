// Mixes the see-through layers at one pixel.

must not panic

part proofs/layers

import ./colour { Colour }
import ./depth { Nearness }
import ./opacity { Opacity, Tint, opacity_bits, solid }

// `order` goes up with the order of submission.
pub data Layer { nearness: Nearness, order: Size, tint: Tint }

// Takes the layers in any order, and leaves them from the top one down.
pub inline fn mix_layers(edit layers: [Layer], behind: Colour) -> Colour {
  // None is dropped or repeated, the nearer is on top, and the first is on top at equal depth.
  claim is_permutation(layers, old layers)
  claim are_in_order(layers)

  claim result == mixture_of(layers, behind).rounded() and result >> 24 == 0

  sort_layers(edit layers)
  mixture_over(layers, behind).rounded()
}

// Whether the layers that are nearer than `limit` settle a pixel's colour, whatever is behind them.
// They do if they give the same over black as over white.
pub fn hide_the_rest(edit layers: [Layer], limit: Nearness) -> Bool {
  claim is_permutation(layers, old layers) and are_in_order(layers)
  claim if result {
    any n in 1..=layers.size { layers[n - 1].nearness > limit and are_opaque(layers[..n]) }
  }

  sort_layers(edit layers)

  count = layers.partition_point(layer => layer.nearness > limit)
  front = layers[..count]
  is_opaque = mixture_over(front, 0).rounded() == mixture_over(front, 0xff_ff_ff).rounded()
  prove if is_opaque {
    count > 0 and layers[count - 1].nearness > limit and are_opaque(layers[..count])
  }

  is_opaque
}

// They've usually come in the right order.
inline fn sort_layers(edit layers: [Layer]) {
  claim is_permutation(layers, old layers) and are_in_order(layers)

  for i in 1..layers.size {
    if is_above(layers[i], layers[i - 1]) { return layers.sort_with(is_above) }
  }
}

inline fn is_above(a: Layer, b: Layer) -> Bool {
  a.nearness > b.nearness or (a.nearness == b.nearness and a.order < b.order)
}

// The layers go from the top one down.
inline fn mixture_over(layers: [Layer], behind: Colour) -> Mixture {
  claim result == mixture_of(layers, behind)

  var mixture = Mixture(behind)
  for at, layer in reverse layers {
    invariant mixture == mixture_of(layers[at..], behind)

    mixture = mixture.under(layer.tint)
  }

  mixture
}

// A channel keeps this many bits of fraction until the last layer, so rounding doesn't build up.
const fraction_bits = opacity_bits

type Channel = Int where 0 <= it <= 255 << fraction_bits

data Mixture { red: Channel, green: Channel, blue: Channel }

inline fn Mixture.new(colour: Colour) -> Mixture {
  Mixture { red: widened(colour >> 16), green: widened(colour >> 8), blue: widened(colour) }
}

inline fn widened(byte: u32) -> Channel { Int(byte & 255) << fraction_bits }

inline fn Mixture.under(self, tint: Tint) -> Mixture {
  over = Mixture(tint.colour)
  Mixture {
    red: mix_channel(@red, over.red, tint.opacity),
    green: mix_channel(@green, over.green, tint.opacity),
    blue: mix_channel(@blue, over.blue, tint.opacity),
  }
}

inline fn mix_channel(behind: Channel, over: Channel, opacity: Opacity) -> Channel {
  claim 2 * (result * solid - over * opacity - behind * (solid - opacity)).abs() <= solid

  behind + (((over - behind) * opacity + solid / 2) >> opacity_bits)
}

inline fn Mixture.rounded(self) -> Colour {
  (narrowed(@red) << 16) | (narrowed(@green) << 8) | narrowed(@blue)
}

inline fn narrowed(channel: Channel) -> u32 {
  u32((channel + (1 << (fraction_bits - 1))) >> fraction_bits)
}
