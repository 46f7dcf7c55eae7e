// A program that's two programs in a row may be tidied a half at a time, whatever the rules are.

part proofs/joins

import ../bytecode/instruction { Instruction }
import ../definitions/format {
  is_boundary, is_program, is_start, is_whole, lands_well, lies_at, reads_alike,
}
import ../definitions/meaning {
  Outcome, Spot, State, Steps, act_alike, is_followed, is_led_to, leads_to, listing_of,
  operands_read_alike, shows, shows_after, step, step_keeps_outcomes,
}
import ./moves { is_closed }

pub proof fn joining_is_safe(first: [u8], second: [u8], new_first: [u8], new_second: [u8]) {
  require is_program(first), is_program(second), first.size + second.size < 1 << 31
  require is_program(new_first), is_program(new_second), new_first.size + new_second.size < 1 << 31
  require act_alike(listing_of(first), listing_of(new_first))
  require act_alike(listing_of(second), listing_of(new_second))

  claim act_alike(listing_of(first + second), listing_of(new_first + new_second))

  listings_join(first, second)
  listings_join(new_first, new_second)  // Both wholes are their halves in a row.
  joined_is_followed(Joined.of(first, second), Joined.of(new_first, new_second))
  joined_is_followed(Joined.of(new_first, new_second), Joined.of(first, second))
}
