// Tries the largest program that there can be, 2 GiB less a byte, and one that's a byte longer. It
// takes about 2.5 GB of memory.

import tidier

const max_size = (1 << 31) - 1

// push 258, drop, 62 times over. Then push 20, push 30, add, swap, swap, forward.
const phrase: List<u8> =
  [u8(0x02), 2, 1, 0x11].repeat(62) + [0x01, 20, 0x01, 30, 0x20, 0x12, 0x12, 0x30]

const tidied_phrase: List<u8> = [0x01, 50, 0x30]
const pen_up: u8 = 0x32

fn main() -> u8 {
  (count, spare) = (max_size / phrase.size, max_size % phrase.size)
  var bytes = phrase.repeat(count + 1)
  bytes[count * phrase.size..].fill(pen_up)
  refusals = [
    refusal_of(() => _ = tidier.tidy(bytes)),
    refusal_of(() => _ = tidier.tidy_with_origins(bytes)),
    refusal_of(() => _ = tidier.run(bytes, 0)),
    refusal_of(() => _ = tidier.run_traced(bytes, 0)),
    refusal_of(() => _ = tidier.disassemble(bytes)),
  ]

  if refusals.any(refusal => refusal != :too_large) {
    Log.line("a program of 2 GiB should be refused as too large")
    return 1
  }

  tidied = tidier.tidy(bytes[..max_size])
  if tidied == tidied_phrase.repeat(count) + List.filled(spare, pen_up) { return 0 }
  Log.line("the largest program was tidied wrongly")
  1
}

fn refusal_of(call: fn() fails tidier.Invalid) -> tidier.Invalid? {
  call() catch refusal { return refusal }
  none
}
