part of bit_tree

spec fn words_of(summary: Box<BitTree>?) -> [u64] {
  if summary is some(tree) { tree.words } else { [] }
}

proof fn splits_word(word: u64, bit: Int) {
  require 0 <= bit < 64

  claim every k in 0..64 {
    has_bit(word & ((u64(1) <<% bit) -% 1), k) == (k < bit and has_bit(word, k))
  }

  claim every k in 0..64 {
    has_bit(word & (~u64(1) <<% bit), k) == (k > bit and has_bit(word, k))
  }
}

proof fn finds_outer_bits(word: u64) {
  require word != 0

  claim has_bit(word, word.trailing_zeros()) and has_bit(word, 63 - word.leading_zeros())
  claim every k in 0..64 {
    if has_bit(word, k) { word.trailing_zeros() <= k <= 63 - word.leading_zeros() }
  }
}
