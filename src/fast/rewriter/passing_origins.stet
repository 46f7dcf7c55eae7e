// A rewrite leaves an instruction where it lies, so only three of them change an origin: a fold, an
// exchange of two pushes or loads, and a branch over a jump.

part of rewriter

// An instruction keeps the origin of its spot, unless a rule gives it that of another.
inline fn Rewriter.pass_origin(edit self, from: Size, to: Size) {
  claim is_passed(old @origins, @origins, from, to)

  if not @origins.is_empty() { @origins[to] = @origins[from] }
}
