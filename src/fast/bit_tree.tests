import random

test "a bit tree agrees with a Set, at each depth" {
  word_count = each(1, 16, 17, 64, 65, 1024, 1025, 4096, 4097, 64 * 1024 + 1)
  var tree = BitTree(List.filled(word_count, u64(0))), model = Set<Size>()
  var rng = random.new(word_count)
  for _ in 0..1000 {
    number = rng.below(64 * word_count)
    after = model.keys().filter(member => member > number).min()
    expect tree.after(number) == after
    expect tree.before(number) == model.keys().filter(member => member < number).max()
    expect tree.has(number) == model.has(number)
    if after is some(member) and rng.chance(0.6) {
      tree.remove(member)
      _ = model.swap_remove(member)
    } else {
      tree.add(number)
      model.add(number)
    }

    if rng.chance(0.01) { tree = BitTree(tree.words) }
  }
}
