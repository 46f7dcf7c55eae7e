import random

test "a worklist agrees with a Set, at each depth of its tree" {
  size = each(0, 1, 63, 64, 65, 4096, 4097, 64 * 4096 + 1)
  var worklist = Worklist.full(size), rng = random.new(size)
  for number in 0..size { expect worklist.pop_first() == number }
  expect worklist.pop_first() is none
  if size == 0 { return }

  var model = Set<Size>()
  for _ in 0..2000 {
    if rng.chance(0.5) {
      number = rng.below(size)
      worklist.add(number)
      model.add(number)
    } else {
      first = model.keys().min()
      expect worklist.pop_first() == first
      if first is some(number) { _ = model.swap_remove(number) }
    }
  }
}
