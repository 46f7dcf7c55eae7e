part of bit_tree

spec fn words_of(summary: Box<BitTree>?) -> [u64] {
  if summary is some(tree) { tree.words } else { [] }
}

proof fn shifts_in(mask: u64, is_one: Bool) {
  claim every k in 0..64 {
    has_bit((mask <<% 1) | u64(Int(is_one)), k)
      == if k == 0 { is_one } else { has_bit(mask, k - 1) }
  }
}

proof fn changes_one_bit(word: u64, bit: Int) {
  require 0 <= bit < 64

  claim word | (u64(1) <<% bit) != 0
  claim every k in 0..64 {
    has_bit(word | (u64(1) <<% bit), k) == (k == bit or has_bit(word, k))
  }

  claim every k in 0..64 {
    has_bit(word & ~(u64(1) <<% bit), k) == (k != bit and has_bit(word, k))
  }
}

proof fn splits_word(word: u64, bit: Int) {
  require 0 <= bit < 64

  claim every k in 0..64 {
    has_bit(word & ((u64(1) <<% bit) -% 1), k) == (k < bit and has_bit(word, k))
  }

  claim every k in 0..64 {
    has_bit(word & (~u64(1) <<% bit), k) == (k > bit and has_bit(word, k))
  }
}

proof fn finds_outer_bits(word: u64) {
  require word != 0

  claim has_bit(word, word.trailing_zeros()) and has_bit(word, 63 - word.leading_zeros())
  claim every k in 0..64 {
    if has_bit(word, k) { word.trailing_zeros() <= k <= 63 - word.leading_zeros() }
  }
}
