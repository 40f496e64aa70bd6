// Why a block's weights are the plain ones.

part of weight_block

// Unless `divide` says otherwise, each pixel gets the plain weights. Nothing calls this.
pub fn weights_are_plain(upper: Planes, lower: Planes) -> ProofOnly<Bool> {
  claim result

  var found = WeightBlock()
  found.begin(upper, lower)
  spec begun = found
  if not found.divide() { return proof_only(true) }

  prove every k in 0..lanes {
    found.upper.is_plain(k, upper) and found.lower.is_plain(k, lower)
  } by {
    lane_is_plain(begun.upper, found.upper, k, begun.sums[2 * k], upper)
  }

  proof_only(
    every k in 0..lanes {
      found.upper.is_plain(k, upper) and found.lower.is_plain(k, lower)
    }
  )
}

spec fn WeightRow.is_plain(self, k: Lane, planes: Planes) -> Bool {
  plain = weights_of(max(planes[0][k], 0), max(planes[1][k], 0), max(planes[2][k], 0))
  @second[k] == plain.second and @third[k] == plain.third and @is_whole(k)
}

// The two shares come to no more than a whole.
spec fn WeightRow.is_whole(self, k: Lane) -> Bool {
  @second[k] >= 0 and @third[k] >= 0 and @second[k] + @third[k] <= 1 << 29
}

spec fn WeightRow.sum(self, k: Lane, second: Int, third: Int) -> Int {
  @second[k] * second + @third[k] * third
}

spec fn WeightRow.is_begun(self, k: Lane, top: Int, planes: Planes) -> Bool {
  (second, third) = (max(planes[1][k], 0), max(planes[2][k], 0))
  sum = max(planes[0][k], 0) + second + third
  shift = shift_for(sum)
  @second[k] == second >> shift and @third[k] == third >> shift and top == sum >> shift
}

spec fn WeightRow.is_divided(self, k: Lane, begun: WeightRow, top: u32) -> Bool {
  reciprocal = (1 << 61) / (Int(top) + 1)
  if top < 1 << 31 {
    @second[k] == (u32.wrap(begun.second[k]) * reciprocal) >> 32
      and @third[k] == (u32.wrap(begun.third[k]) * reciprocal) >> 32
  }
}

proof fn lane_is_plain(begun: WeightRow, found: WeightRow, k: Lane, top: u32, planes: Planes) {
  require begun.is_begun(k, top, planes), found.is_divided(k, begun, top)
  claim found.is_plain(k, planes)
}
