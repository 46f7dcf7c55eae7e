// Counts the branches that go to each label of a tape, and threads jumps by merging labels.

import ../bytecode/instruction { branch_size }
import ../definitions/format { target_at }

// Returns where a branch's offset points, whether or not that label has been merged.
pub inline fn written_target(code: [u8], branch: Size) -> Int {
  claim result == target_at(code, branch)

  branch + branch_size + i32.wrap(code.load_le32(branch + 1))
}

// What claims see of the labels. For each position, it has the label that has taken its place, if
// any has, and the number of branches that go there.
pub spec data Landings { roots: List<u32>, counts: List<Int>, unmerged: Int }

pub spec fn Landings.is_sound(self) -> Bool {
  @roots.size == @counts.size and every at in 0..@roots.size {
    @roots[at] < @roots.size and @counts[at] >= 0 and (@counts[at] == 0 or @roots[at] == at)
  }
}

// A label is named by its position, and its cell holds the number of branches that go to it. Once
// it's merged into another, the cell holds `merged` plus that one's position, and the branches that
// still name it count as that one's. The merged labels form a union-find forest.
pub type Labels {
  pub readonly cells: List<u32>,
  pub readonly landings: ProofOnly<Landings>,
  ranks: ProofOnly<List<Int>>,  // These fall along each path, so no path is a loop.
}
  claim @cells.size <= 3 << 30
    and @ranks.size == @cells.size
    and @landings.roots.size == @cells.size
  claim @landings.is_sound() and @landings.counts.sum() < merged
  claim @landings.unmerged == @ranks.count(rank => rank == 0)
  claim every at in 0..@cells.size { is_in_forest(@cells, @landings, @ranks, at) }

// No program has room for this many branches.
const merged: u32 = 1 << 30

spec fn is_in_forest(cells: [u32], landings: Landings, ranks: [Int], at: Int) -> Bool {
  require 0 <= at < cells.size, ranks.size == cells.size
  require landings.roots.size == cells.size, landings.counts.size == cells.size

  if cells[at] < merged {
    return landings.roots[at] == at and landings.counts[at] == cells[at] and ranks[at] == 0
  }

  parent = cells[at] - merged
  parent < cells.size
    and landings.roots[at] == landings.roots[parent]
    and landings.counts[at] == 0
    and ranks[at] > ranks[parent]
    and ranks[at] > landings.unmerged
}

pub inline fn Labels.new(take counts: List<u32>) -> Labels {
  proved require counts.size <= 3 << 30 and counts.sum() < 1 << 30

  claim result.landings.roots.size == (old counts).size
  claim every at, count in old counts {
    result.landings.roots[at] == at and result.landings.counts[at] == count
  }

  spec size = counts.size
  spec landings = Landings {
    roots: range_list(0, size).map(at => u32.wrap(at)),
    counts: counts.map(count => Int(count)),
    unmerged: size,
  }

  Labels {
    cells: counts,
    landings: proof_only(landings),
    ranks: proof_only(range_list(0, size).map(_ => 0)),
  }
}

// Returns the label that a branch goes to now. It halves the path as it goes, so that a long chain
// of jumps isn't walked again for each branch into it.
pub inline fn Labels.target_of(edit self, code: [u8], branch: Size) -> Size {
  claim @landings == old @landings
    and @landings.roots.get(target_at(code, branch)) is some(root)
    and root == result
  claim terminates

  var label = written_target(code, branch)
  spec root = @landings.roots.get(label)
  while @cells[label] >= merged {
    invariant @cells.size == @ranks.size and @landings.roots.get(label) == root
    invariant every at in 0..@cells.size { is_in_forest(@cells, @landings, @ranks, at) }
    decreases @ranks.get(label) else 0

    parent = @cells[label] - merged
    if @cells[parent] < merged { return parent }
    @cells[label] = @cells[parent]
    label = @cells[parent] - merged
  }

  label
}

// Hands all of a label's branches to another.
pub inline fn Labels.merge(edit self, label: Size, other: Size) {
  require label != other, @cells[label] < merged, @cells[other] < merged

  claim @landings == (old @landings).merging(label, other)

  @cells[other] += @cells[label]
  @cells[label] = merged + u32(other)
  @ranks = proof_only(@ranks.with_item_at(label, @landings.unmerged))
  @landings = proof_only(@landings.merging(label, other))
}

pub spec fn Landings.merging(self, label: Int, other: Int) -> Landings {
  require 0 <= label < @counts.size, 0 <= other < @counts.size

  Landings {
    roots: @roots.map(root => if root == label { u32.wrap(other) } else { root }),
    counts: @counts.with_item_at(other, @counts[other] + @counts[label]).with_item_at(label, 0),
    unmerged: @unmerged - 1,
  }
}

// Returns whether that was the label's last branch.
pub inline fn Labels.forget_branch_to(edit self, label: Size) -> Bool {
  require 0 < @cells[label] < merged

  claim @landings == (old @landings).forgetting(label) and result == (@landings.counts[label] == 0)

  @cells[label] -= 1
  @landings = proof_only(@landings.forgetting(label))
  @cells[label] == 0
}

pub spec fn Landings.forgetting(self, label: Int) -> Landings {
  require 0 <= label < @counts.size

  Landings { ..self, counts: @counts.with_item_at(label, @counts[label] - 1) }
}
