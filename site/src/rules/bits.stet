// A block of 256 bits. It serves both as a tile's pixels and as a set of tiles, since blending is
// an exclusive-or of either.

pub type BitIndex = Int where 0 <= it < 256

pub data Bits { words: [u32; 8] }

pub const zero = Bits { words: [0; 8] }

// The block in which just this bit is set.
pub fn only(index: BitIndex) -> Bits {
  claim every other in 0..256 { result.has(other) == (other == index) }

  var words: [u32; 8] = [0; 8]
  words[index / 32] = u32(1) << (index % 32)
  Bits { words }
}

pub fn Bits.has(self, index: BitIndex) -> Bool { ((@words[index / 32] >> (index % 32)) & 1) == 1 }

pub fn Bits.xor(self, other: Bits) -> Bits {
  (a, b) = (@words, other.words)
  Bits {
    words: [
      a[0] ^ b[0],
      a[1] ^ b[1],
      a[2] ^ b[2],
      a[3] ^ b[3],
      a[4] ^ b[4],
      a[5] ^ b[5],
      a[6] ^ b[6],
      a[7] ^ b[7],
    ],
  }
}

// The bits that are set here and not in `other`.
pub fn Bits.without(self, other: Bits) -> Bits {
  var words = @words
  for at, edit word in words { word &= ~other.words[at] }
  Bits { words }
}

pub fn Bits.count(self) -> Int { @words.sum(word => Int(word.count_ones())) }

// The lowest bit that is set.
pub fn Bits.first(self) -> BitIndex? {
  claim (result is none) == (self == zero)
  claim if result is some(index) { @has(index) }

  for at, word in @words {
    if word != 0 { return at * 32 + word.trailing_zeros() }
  }

  none
}

pub proof fn xor_flips(a: Bits, b: Bits, index: BitIndex) {
  claim a.xor(b).has(index) == (a.has(index) != b.has(index))
}

// The ways in which an exclusive-or with `c` can move about, or cancel out.
pub proof fn xor_regroups(a: Bits, b: Bits, c: Bits) {
  claim a.xor(c).xor(b) == a.xor(b).xor(c)
  claim a.xor(b.xor(c)) == a.xor(b).xor(c)
  claim a.xor(c).xor(b.xor(c)) == a.xor(b)
}

pub proof fn xor_pairs_up(a: Bits, b: Bits, c: Bits, d: Bits) {
  claim a.xor(b).xor(c.xor(d)) == a.xor(c).xor(b.xor(d))
}
