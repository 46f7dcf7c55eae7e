test "the flower is tidied, and draws the same 108 lines" {
  naive = tidier.assemble(flower)
  tidied = tidier.tidy(naive)
  lines = tidier.run(tidied, 10_000).lines
  expect lines.size == 108 and lines == tidier.run(naive, 10_000).lines
  expect naive.size == 84 and tidied.size == 43
}

test "the listing shows each instruction's origin" {
  lines = listing(tidier.tidy_with_origins(tidier.assemble(flower)))
  expect lines[..4] == [
    "   0 push(18)             from 4",
    "0:",
    "   2 dup                  from 5",
    "   3 jump_if_zero(3)      from 9",
  ]

  expect lines.last() == "  42 drop                 from 83"
}
