// The rewrite rules. Each looks at up to four neighboring instructions, and nothing else.
// src/fast/rules/ repeats them for a tape, and src/lemmas/rules/ ties those to these.
//
// A label is an instruction too, and no rule takes one. So a spot that a branch lands on keeps
// apart what's before and after it.

must not panic

import ../bytecode/instruction { Instruction }

pub const window_size = 4

pub type Window = (Instruction, Instruction, Instruction, Instruction)

// The start of a window, which is all that most rules look at.
type Triple = (Instruction, Instruction, Instruction)

// Replaces the first `taken` instructions of a window with the first `made` of `slots`.
pub type Rewrite { pub readonly taken: Size, made: Size, slots: [Instruction; 4] }
  where made <= taken <= window_size

pub fn Rewrite.replacement(self) -> [Instruction] { @slots[..@made] }

// Returns the rewrite for the start of a window, if any rule has one.
pub inline fn rewrite_for(window: Window) -> Rewrite? {
  start = (window.0, window.1, window.2)
  fold_constants(start)
    else cancel_shuffles(start)
    else drop_unused(start)
    else simplify_branches(start)
    else drop_unused_dividend(window)
}

inline fn fold_constants(window: Triple) -> Rewrite? {
  match window {
    (:push(a), :push(b), operator) => to_one(3, :push(try fold(operator, a, b)))
    (:push(a), :dup, operator) => to_one(3, :push(try fold(operator, a, a)))

    // Negating -32768 would take a wider push, and make the program longer.
    (:push(a), :negate, _) if a != -32768 => to_one(2, :push(i32(0) -% a))
    (:push(a), :is_zero, _) => to_one(2, :push(truth(a == 0)))
    (:push(0), :add | :subtract, _) | (:push(1), :multiply | :divide, _) => to_nothing(2)
    (:push(0), :equal, _) => to_one(2, :is_zero)
    (:negate, :negate, _) => to_nothing(2)
    else => none
  }
}

// Returns none for what isn't an operator on two numbers, and for a division by zero, which has to
// stay in the program to stop the turtle.
fn fold(operator: Instruction, a: i32, b: i32) -> i32? {
  match operator {
    :add => a +% b
    :subtract => a -% b
    :multiply => a *% b
    :divide if b != 0 => i32.wrap(Int(a) / b)
    :remainder if b != 0 => i32.wrap(Int(a) % b)
    :less => truth(a < b)
    :equal => truth(a == b)
    else => none
  }
}

fn truth(condition: Bool) -> i32 {
  if condition { 1 } else { 0 }
}

inline fn cancel_shuffles(window: Triple) -> Rewrite? {
  match window {
    (:swap, :swap, _) => to_nothing(2)
    (:push(_) | :load(_) | :dup | :over, :drop, _) => to_nothing(2)
    (:load(from), :store(to), _) if from == to => to_nothing(2)
    (:dup, :swap, _) => to_one(2, :dup)
    (:swap, :add | :multiply | :equal, _) => to_one(2, window.1)
    (:swap, :drop, :drop) => to_two(3, :drop, :drop)
    (:push(_) | :load(_), :push(_) | :load(_), :swap) => to_two(3, window.1, window.0)
    else => none
  }
}

// An operator whose answer is dropped gives way to a drop for each of its numbers. Those drops then
// meet whatever made the numbers, so a calculation of any depth goes, from its last operator back.
inline fn drop_unused(window: Triple) -> Rewrite? {
  match window {
    (:negate | :is_zero, :drop, _) => to_one(2, :drop)
    (:add | :subtract | :multiply | :less | :equal, :drop, _) => to_two(2, :drop, :drop)

    // Any other division might be by zero, and has to stay to stop the turtle.
    (:push(divisor), :divide | :remainder, :drop) if divisor != 0 => to_one(3, :drop)
    else => none
  }
}

// If a quotient is dropped, any dividend will do. So one that's swapped under its divisor gives up
// its operators too. Once it's just a push or a load, the swap goes, and the rules above can see
// the divisor.
inline fn drop_unused_dividend(window: Window) -> Rewrite? {
  (operator, :swap, :divide | :remainder, :drop) = window else return none
  match operator {
    :negate | :is_zero => Rewrite { taken: 4, made: 3, slots: [:swap, window.2, :drop, :drop] }
    :add | :subtract | :multiply | :less | :equal => Rewrite {
      taken: 4,
      made: 4,
      slots: [:drop, :swap, window.2, :drop],
    }
    else => none
  }
}

// Whether a rule that takes these instructions keeps a division, which may stop the turtle. Only
// the rule above does. The claims set it apart, since no other can stop the turtle.
pub spec fn keeps_division(taken: [Instruction]) -> Bool {
  taken is [_, :swap, :divide | :remainder, :drop]
}

inline fn simplify_branches(window: Triple) -> Rewrite? {
  match window {
    (:push(0), :jump_if_zero(to), _) => to_one(2, :jump(to))
    (:push(0), :jump_if_not_zero(_), _) | (:push(_), :jump_if_zero(_), _) => to_nothing(2)
    (:push(_), :jump_if_not_zero(to), _) => to_one(2, :jump(to))
    (:is_zero, :jump_if_zero(to), _) => to_one(2, :jump_if_not_zero(to))
    (:is_zero, :jump_if_not_zero(to), _) => to_one(2, :jump_if_zero(to))

    // A branch that goes nowhere.
    (:jump(to), :label(next), _) => if to == next { to_nothing(1) } else { none }
    (:jump_if_zero(to) | :jump_if_not_zero(to), :label(next), _) if to == next => to_one(1, :drop)

    // A branch over a jump.
    (:jump_if_zero(over), :jump(to), :label(next)) if over == next =>
      to_one(2, :jump_if_not_zero(to))
    (:jump_if_not_zero(over), :jump(to), :label(next)) if over == next =>
      to_one(2, :jump_if_zero(to))

    // Nothing can reach what follows a jump, up to the next label.
    (:jump(to), _, _) => to_one(2, :jump(to))
    else => none
  }
}

type Taken = Int where 1 <= it <= window_size

fn to_nothing(taken: Taken) -> Rewrite { Rewrite { taken, made: 0, slots: [:drop; 4] } }

fn to_one(taken: Taken, only: Instruction) -> Rewrite {
  Rewrite { taken, made: 1, slots: [only, :drop, :drop, :drop] }
}

fn to_two(taken: Taken, first: Instruction, second: Instruction) -> Rewrite {
  require taken >= 2

  Rewrite { taken, made: 2, slots: [first, second, :drop, :drop] }
}
