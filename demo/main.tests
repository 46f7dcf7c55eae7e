test "the flower is tidied, and draws the same 108 lines" {
  naive = tidier.assemble(flower)
  tidied = tidier.tidy(naive)
  lines = tidier.run(tidied, 10_000).lines
  expect lines.size == 108 and lines == tidier.run(naive, 10_000).lines
  expect naive.size == 84 and tidied.size == 43
}
