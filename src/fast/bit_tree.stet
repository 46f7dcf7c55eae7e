// A set of numbers below a fixed size, which finds a member's neighbors in a few steps however far
// away they are. It's a tree of 64-bit words, at most five deep for any program.

part proofs/bit_tree

import ./blocks { is_set }

pub type BitTree {
  pub readonly words: List<u64>,
  summary: Box<BitTree>?,  // The words that aren't zero, unless there are few enough to search.
}
  claim if @summary is some(summary) {
    @words.size > max_searched_words and summarizes(summary.words, @words)
  }

spec fn summarizes(summary: [u64], words: [u64]) -> Bool {
  summary.size == (words.size + 63) / 64 and every word in 0..64 * summary.size {
    is_set(summary, word) == (word < words.size and words[word] != 0)
  }
}

const max_searched_words = 64

pub fn BitTree.new(take words: List<u64>) -> BitTree {
  decreases words.size

  claim result.words == old words

  if words.size <= max_searched_words { return BitTree { words, summary: none } }

  summary = List.filled_by(words.size.ceil_div(64), i => nonzero_words(words.chunk_up_to(i, 64)))
  BitTree { words, summary: Box.of(BitTree(summary)) }
}

fn nonzero_words(words: [u64]) -> u64 {
  require words.size <= 64

  claim every k in 0..64 { has_bit(result, k) == (k < words.size and words[k] != 0) }

  var mask: u64 = 0
  for at, word in reverse words {
    invariant every k in 0..64 {
      has_bit(mask, k) == (at + k < words.size and words[at + k] != 0)
    }

    mask = (mask <<% 1) | u64(Int(word != 0))
  }

  mask
}

inline fn bit_for(number: Size) -> u64 { u64(1) << (number % 64) }

pub inline fn BitTree.has(self, number: Size) -> Bool {
  claim result == is_set(@words, number)

  @words[number / 64] & bit_for(number) != 0
}

pub inline fn BitTree.add(edit self, number: Size) {
  require number / 64 < @words.size
  decreases (@words.size, 0)

  claim @words.size == old @words.size
  claim every other in 0..64 * @words.size {
    is_set(@words, other) == (other == number or is_set(old @words, other))
  }

  if @summary is not none and @words[number / 64] == 0 { add_word(edit @summary, number / 64) }
  @words[number / 64] |= bit_for(number)
}

fn add_word(edit summary: Box<BitTree>?, word: Size) {
  proved require word < 64 * words_of(summary).size
  decreases (words_of(summary).size, 1)

  claim words_of(summary).size == words_of(old summary).size
  claim every other in 0..64 * words_of(summary).size {
    is_set(words_of(summary), other) == (other == word or is_set(words_of(old summary), other))
  }

  if edit summary is some(tree) { tree.add(word) }
}

pub inline fn BitTree.remove(edit self, number: Size) {
  require number / 64 < @words.size
  decreases (@words.size, 0)

  claim @words.size == old @words.size
  claim every other in 0..64 * @words.size {
    is_set(@words, other) == (other != number and is_set(old @words, other))
  }

  @words[number / 64] &= ~bit_for(number)
  if @summary is not none and @words[number / 64] == 0 { remove_word(edit @summary, number / 64) }
}

fn remove_word(edit summary: Box<BitTree>?, word: Size) {
  proved require word < 64 * words_of(summary).size
  decreases (words_of(summary).size, 1)

  claim words_of(summary).size == words_of(old summary).size
  claim every other in 0..64 * words_of(summary).size {
    is_set(words_of(summary), other) == (other != word and is_set(words_of(old summary), other))
  }

  if edit summary is some(tree) { tree.remove(word) }
}

// Returns the largest member that's smaller than a number.
pub inline fn BitTree.before(self, number: Size) -> Size? {
  require number / 64 < @words.size
  decreases (@words.size, 1)

  claim if result is some(found) { found < number and is_set(@words, found) }
  claim every other in (result else -1) + 1..number { not is_set(@words, other) }

  var word = number / 64, bits = @words[word] & (bit_for(number) - 1)
  if bits == 0 {
    word = try @word_before(word)
    bits = @words[word]
  }

  proof finds_outer_bits(bits)
  64 * word + 63 - bits.leading_zeros()
}

fn BitTree.word_before(self, word: Size) -> Size? {
  proved require word < @words.size
  decreases (@words.size, 0)

  claim if result is some(found) { found < word and @words[found] != 0 }
  claim every other in (result else -1) + 1..word { @words[other] == 0 }

  if @summary is some(summary) { return summary.before(word) }
  try @words[..word].find_last_where(bits => bits != 0)
}

// Returns the smallest member that's larger than a number.
pub inline fn BitTree.after(self, number: Size) -> Size? {
  require number / 64 < @words.size
  decreases (@words.size, 1)

  claim if result is some(found) { found > number and is_set(@words, found) }
  claim every other in number + 1..(result else (64 * @words.size)) { not is_set(@words, other) }

  proof splits_word(@words[number / 64], number % 64)
  var word = number / 64, bits = @words[word] & (~u64(1) <<% (number % 64))
  if bits == 0 {
    word = try @word_after(word)
    bits = @words[word]
  }

  64 * word + bits.trailing_zeros()
}

fn BitTree.word_after(self, word: Size) -> Size? {
  proved require word < @words.size
  decreases (@words.size, 0)

  claim if result is some(found) { word < found < @words.size and @words[found] != 0 }
  claim every other in word + 1..(result else @words.size) { @words[other] == 0 }

  if @summary is some(summary) { return summary.after(word) }
  word + 1 + (try @words[word + 1..].find_where(bits => bits != 0))
}
