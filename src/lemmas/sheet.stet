// What claims see of a tape: when it's sound, and which program it holds.

part proofs/sheet

import ../bytecode/instruction { Instruction }
import ../definitions/format { is_opcode, size_for, target_at }
import ../definitions/meaning { byte_at, gap, instruction_for, value_at }
import ../fast/blocks { is_set }
import ../fast/labels { Landings }
import ../fast/opcodes { forward, labeled, nothing }
import ../fast/tape { program_start }

// `live` says which positions have an instruction that hasn't been removed.
pub spec data Sheet { code: List<u8>, live: List<Bool>, landings: Landings }

pub spec fn Sheet.of(code: [u8], starts: [u64], landings: Landings) -> Sheet {
  Sheet { code, live: bits_of(starts), landings }
}

pub spec fn bits_of(masks: [u64]) -> [Bool] {
  opaque

  claim result.size == 64 * masks.size
    and every at in 0..result.size { result[at] == is_set(masks, at) }

  range_list(0, 64 * masks.size).map(at => is_set(masks, at))
}

pub spec fn Sheet.end(self) -> Int { @landings.roots.size - 1 }

pub spec fn Sheet.is_live(self, at: Int) -> Bool { 0 <= at < @live.size and @live[at] }

// Whether there's an instruction of the program here, and not of the padding.
pub spec fn Sheet.has(self, at: Int) -> Bool { program_start <= at < @end() and @is_live(at) }

pub spec fn Sheet.byte(self, at: Int) -> u8 { byte_at(@code, at) }

pub spec fn Sheet.opcode(self, at: Int) -> u8 {
  if @byte(at) >= labeled { u8(@byte(at) - labeled) } else { @byte(at) }
}

pub spec fn Sheet.is_branch(self, at: Int) -> Bool { 0x40 <= @opcode(at) <= 0x42 }

pub spec fn Sheet.is_label(self, at: Int) -> Bool { @is_live(at) and @byte(at) >= labeled }

// Where the instruction at a position ends.
pub spec fn Sheet.past(self, at: Int) -> Int { at + size_for(@opcode(at)) }

pub spec fn Sheet.is_hole(self, from: Int, to: Int) -> Bool {
  every at in from..to { not @is_live(at) }
}

// The instruction before a position, or -1 if there's none.
pub spec fn Sheet.previous(self, at: Int) -> Int {
  claim -1 <= result < max(at, 0)
    and (result == -1 or @is_live(result))
    and @is_hole(result + 1, at)

  if at <= 0 { -1 } else if @is_live(at - 1) { at - 1 } else { @previous(at - 1) }
}

pub spec fn Sheet.item(self, at: Int) -> Instruction {
  if not @has(at) { return gap }
  instruction_for(@opcode(at), @byte(at + 1), value_at(@code, at, @opcode(at)), @target(at))
}

pub spec fn Sheet.target(self, branch: Int) -> u32 {
  @landings.roots.get(target_at(@code, branch)) else 0
}

pub spec fn Sheet.listing(self) -> [Instruction] {
  opaque

  claim result.size == max(@end(), 0) and every at in 0..result.size { result[at] == @item(at) }

  range_list(0, max(@end(), 0)).map(at => @item(at))
}

pub spec fn Sheet.is_sound(self) -> Bool {
  @is_padded() and @landings.is_sound() and @has_whole_instructions() and @has_true_labels()
}

pub spec fn Sheet.is_padded(self) -> Bool {
  @code.size == @live.size
    and program_start <= @end() < program_start + (1 << 31)
    and @end() + 64 < @code.size <= @end() + 128
    and every at in 0..@code.size {
      program_start <= at < @end()
        or (@live[at] and @code[at] == if at == @end() { labeled + forward } else { forward })
    }
}

pub spec fn Sheet.has_whole_instructions(self) -> Bool {
  opaque

  every at in program_start..@end() {
    if @is_live(at) { @is_whole(at) }
  }
}

// An instruction overlaps no other, and one that has been removed only stays for its label.
pub spec fn Sheet.is_whole(self, at: Int) -> Bool {
  (is_opcode(@opcode(at)) or @byte(at) == labeled + nothing)
    and @past(at) <= @end()
    and @is_hole(at + 1, @past(at))
    and (not @is_branch(at) or program_start <= target_at(@code, at) <= @end())
}

// Every branch is counted at its target, and each spot that has a count is labeled.
pub spec fn Sheet.has_true_labels(self) -> Bool {
  opaque

  every at in 0..@landings.counts.size {
    (@landings.counts[at] > 0) == @is_label(at) and @spare_count(at) >= 0
  }
}

// How many of the branches that a label counts have gone.
pub spec fn Sheet.spare_count(self, label: Int) -> Int {
  opaque

  (@landings.counts.get(label) else 0) - branches_to(@listing(), label) - Int(label == @end())
}

pub spec fn branches_to(listing: [Instruction], label: Int) -> Int {
  listing.count(item => goes_to(item, label))
}

pub spec fn goes_to(item: Instruction, label: Int) -> Bool {
  item.target() is some(target) and target == label
}

// Whether nothing has been removed from a position on.
pub spec fn Sheet.is_intact_from(self, from: Int) -> Bool {
  every at in from..@end() {
    if @has(at) { is_opcode(@opcode(at)) and @is_live(@past(at)) }
  }
}

pub spec fn Sheet.is_unmerged(self) -> Bool {
  every at, root in @landings.roots { root == at }
}
