part of tape

spec fn is_padded(bytes: [u8], code: [u8]) -> Bool {
  code.size % 64 == 0
    and bytes.size + 128 < code.size <= bytes.size + 192
    and lies_at(bytes, code, origin)
    and every at in 0..code.size { origin <= at < origin + bytes.size or code[at] == padding }
}

spec fn are_whole(bytes: [u8]) -> Bool {
  every at in 0..bytes.size {
    if is_boundary(bytes, at) { is_whole(bytes, at) }
  }
}

proof fn padding_is_boundaries(code: [u8], from: Int, to: Int) {
  require is_boundary(code, from),
    from <= to <= code.size,
    every at in from..to { code[at] == padding }

  claim every at in from..to + 1 { is_boundary(code, at) }
}

proof fn padding_hides_no_fault(bytes: [u8], code: [u8]) {
  require is_padded(bytes, code)

  claim are_whole(bytes) == (are_known(code, code.size) and is_start(code, origin + bytes.size))

  end = origin + bytes.size
  padding_is_boundaries(code, 0, origin)
  reads_alike(bytes, code, origin, bytes.size)
  if are_whole(bytes) {
    prove owner_of(bytes, bytes.size) == bytes.size
    prove every at in origin..end {
      if is_start(code, at) { is_opcode(code[at]) }
    } by {
      reads_alike(bytes, code, origin, at - origin)
    }
  } else if are_known(code, code.size) and is_start(code, end) {
    prove every at in 0..bytes.size {
      if is_boundary(bytes, at) { is_whole(bytes, at) }
    } by {
      reads_alike(bytes, code, origin, at)
      steps_over(code, origin + at)
    }
  }
}

spec fn are_apart(branches: [Position], starts: [u64], end: Int) -> Bool {
  (every branch in branches {
    origin <= branch <= end - 5 and every at in branch + 1..branch + 5 { not is_set(starts, at) }
  })
    and every j in 0..branches.size {
      every i in 0..j { branches[i] + 5 <= branches[j] }
    }
}

spec fn lands_on_tape(code: [u8], starts: [u64], end: Int, branch: Int) -> Bool {
  origin <= target_at(code, branch) <= end and is_set(starts, target_at(code, branch))
}

proof fn branches_are_found(
  bytes: [u8],
  code: [u8],
  starts: [u64],
  masks: [u64],
  branches: [Position],
) {
  require is_padded(bytes, code), are_whole(bytes), bytes.size < 1 << 31
  require is_scanned(code, starts, masks, code.size), lists_bits(branches, masks, code.size)

  claim are_apart(branches, starts, origin + bytes.size)
  claim is_program(bytes)
    == every branch in branches { lands_on_tape(code, starts, origin + bytes.size, branch) }

  end = origin + bytes.size
  padding_is_boundaries(code, 0, origin)
  prove every branch in branches {
    is_start(code, branch)
      and is_start(bytes, branch - origin)
      and is_branch_at(bytes, branch - origin)
      and size_for(code[branch]) == 5
  } by {
    prove origin <= branch < end
    reads_alike(bytes, code, origin, branch - origin)
  }

  prove every branch in branches {
    every at in branch + 1..branch + 5 { not is_set(starts, at) }
  } by {
    steps_over(code, branch)
  }

  prove every j in 0..branches.size {
    every i in 0..j { branches[i] + 5 <= branches[j] }
  } by {
    prove is_set(starts, branches[j])
  }

  prove every at in 0..bytes.size {
    if is_branch_at(bytes, at) {
      lands_well(bytes, at) == lands_on_tape(code, starts, end, origin + at)
    }
  } by {
    reads_alike(bytes, code, origin, at)
    if 0 <= target_at(bytes, at) <= bytes.size {
      reads_alike(bytes, code, origin, target_at(bytes, at))
    }
  }

  if is_program(bytes) {
    prove every branch in branches { lands_on_tape(code, starts, end, branch) } by {
      prove lands_well(bytes, branch - origin)
    }
  } else if every branch in branches { lands_on_tape(code, starts, end, branch) } {
    prove every at in 0..bytes.size {
      if is_boundary(bytes, at) { lands_well(bytes, at) }
    } by {
      reads_alike(bytes, code, origin, at)
      prove is_set(masks, origin + at)
    }
  }
}
