// Stand-ins for std's `has`, `find` and `sorted` on lists, which would stop a user from keeping a
// Juggler in a constant.
//
// Stet won't prove a constant Juggler's claims if working it out leads to one of those three from a
// function that has a `require`. It blames a claim of this package, and the user's program can't be
// released. That looks like a fault of the toolchain, which shows only when the constant has a
// ProofOnly field. The function with the `require` may be the user's own, so:
//
// - Use these in every function that a constant can reach, even on a branch that it doesn't take.
//   A constant can plan, make a Work, call `read_part` and `report_part`, and use what they return.
// - Std's are safe in a function that's only reached by calls that need a task or a region, such as
//   `run`, `enter` and `end_task`. Making either takes Random, which a constant can't use.
// - They're also safe in claims, specs, proofs and tests. So is `sorted_by`, anywhere.
//
// test/constant.sh makes every call that a constant can, so add any new one there. If it still
// passes when these just call std's, the limit has been lifted and this file can go.

pub inline fn has<T: Equal>(items: [T], wanted: T) -> Bool { items.any(item => item == wanted) }

pub inline fn find<T: Equal>(items: [T], wanted: T) -> Int? {
  items.find_where(item => item == wanted)
}

pub inline fn sorted(take numbers: List<Int>) -> List<Int> {
  numbers.sort_by_int(number => number)
  numbers
}
