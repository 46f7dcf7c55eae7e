// A set of numbers below a fixed size, which finds a member's neighbors in a few steps however far
// away they are. It's a tree of 64-bit words, at most five deep for any program.

pub type BitTree {
  pub readonly words: List<u64>,
  summary: Box<BitTree>?,  // The words that aren't zero, unless there are few enough to search.
}

const max_searched_words = 64

pub fn BitTree.new(take words: List<u64>) -> BitTree {
  if words.size <= max_searched_words { return BitTree { words, summary: none } }

  summary = List.filled_by(words.size.ceil_div(64), i => nonzero_words(words.chunk_up_to(i, 64)))
  BitTree { words, summary: Box.of(BitTree(summary)) }
}

fn nonzero_words(words: [u64]) -> u64 {
  var mask: u64 = 0
  for word in reverse words { mask = (mask << 1) | u64(Int(word != 0)) }
  mask
}

inline fn bit_for(number: Size) -> u64 { u64(1) << (number % 64) }

pub inline fn BitTree.has(self, number: Size) -> Bool { @words[number / 64] & bit_for(number) != 0 }

pub inline fn BitTree.add(edit self, number: Size) {
  if @summary is not none and @words[number / 64] == 0 { @add_word(number / 64) }
  @words[number / 64] |= bit_for(number)
}

fn BitTree.add_word(edit self, word: Size) {
  if edit @summary is some(summary) { summary.add(word) }
}

pub inline fn BitTree.remove(edit self, number: Size) {
  @words[number / 64] &= ~bit_for(number)
  if @summary is not none and @words[number / 64] == 0 { @remove_word(number / 64) }
}

fn BitTree.remove_word(edit self, word: Size) {
  if edit @summary is some(summary) { summary.remove(word) }
}

// Returns the largest member that's smaller than a number.
pub inline fn BitTree.before(self, number: Size) -> Size? {
  var word = number / 64, bits = @words[word] & (bit_for(number) - 1)
  if bits == 0 {
    word = try @word_before(word)
    bits = @words[word]
  }

  64 * word + 63 - bits.leading_zeros()
}

fn BitTree.word_before(self, word: Size) -> Size? {
  if @summary is some(summary) { return summary.before(word) }
  try @words[..word].find_last_where(bits => bits != 0)
}

// Returns the smallest member that's larger than a number.
pub inline fn BitTree.after(self, number: Size) -> Size? {
  var word = number / 64, bits = @words[word] & (~u64(1) <<% (number % 64))
  if bits == 0 {
    word = try @word_after(word)
    bits = @words[word]
  }

  64 * word + bits.trailing_zeros()
}

fn BitTree.word_after(self, word: Size) -> Size? {
  if @summary is some(summary) { return summary.after(word) }
  word + 1 + (try @words[word + 1..].find_where(bits => bits != 0))
}
