// A set of numbers below a fixed size, which gives them up smallest first. It's a tree of 64-bit
// words, at most six deep for any program, so a call costs about the same whatever the set holds.

// Level 0 has a bit for each number. Each later level has a bit for each word of the one before,
// which is set if that word isn't zero. The last level is one word.
pub type Worklist {
  levels: List<List<u64>>,
  first_word: Size = 0,  // In level 0, every word before this one is zero.
}

// Returns the set of all numbers below a size.
pub fn Worklist.full(size: Size) -> Worklist {
  var levels = [ones(size)] + List<List<u64>>()
  while levels[levels.size - 1].size > 1 { levels.push(ones(levels[levels.size - 1].size)) }
  Worklist { levels }
}

// Returns words that have their first `count` bits set. There's always at least one word.
fn ones(count: Size) -> List<u64> {
  var words = List.filled(count / 64, ~u64(0))
  if count % 64 != 0 or count == 0 { words.push((u64(1) << (count % 64)) - 1) }
  words
}

pub fn Worklist.add(edit self, number: Size) {
  @first_word = min(@first_word, number / 64)
  var bit = number
  for edit level in @levels {
    was_empty = level[bit / 64] == 0
    level[bit / 64] |= u64(1) << (bit % 64)
    if not was_empty { return }
    bit /= 64
  }
}

pub fn Worklist.pop_first(edit self) -> Size? {
  if @levels[0][@first_word] == 0 { @first_word = try @find_first_word() }
  number = 64 * @first_word + @levels[0][@first_word].trailing_zeros()
  var bit = number
  for edit level in @levels {
    level[bit / 64] &= ~(u64(1) << (bit % 64))
    if level[bit / 64] != 0 { break }
    bit /= 64
  }

  number
}

fn Worklist.find_first_word(self) -> Size? {
  if @levels[@levels.size - 1][0] == 0 { return none }
  var word: Size = 0
  for level in reverse @levels[1..] { word = 64 * word + level[word].trailing_zeros() }
  word
}
