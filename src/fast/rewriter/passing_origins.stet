// A rewrite leaves an instruction where it lies, so only three of them change an origin: a fold, an
// exchange of two pushes or loads, and a branch over a jump.

part of rewriter

// An instruction keeps the origin of its spot, unless a rule gives it that of another.
inline fn Rewriter.pass_origin(edit self, from: Size, to: Size) {
  claim is_passed(old @origins, @origins, from, to)

  if not @origins.is_empty() { @origins[to] = @origins[from] }
}

// The second instruction has taken the first one's spot, and that one has gone to `moved`.
inline fn Rewriter.exchange_origins(edit self, first: Size, second: Size, moved: Size) {
  claim are_exchanged(old @origins, @origins, first, second, moved)

  if not @origins.is_empty() {
    (@origins[first], @origins[moved]) = (@origins[second], @origins[first])
  }
}
