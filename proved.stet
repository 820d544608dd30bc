// This file is only here for its proofs, and the package's users can't import it.
//
// A function that takes a closure is proved for the closures that it's given. The ones here call a
// port that nothing provides, so a proof knows nothing about them, and has to hold for any
// function.
import ./allbut { Omissions, Results }

pub port Unknown {
  step(state: Int, item: Int) pure -> Int
  convert(value: Int) pure -> Int
}

pub fn each_group(items: [Int]) -> Omissions<Int, Int> { allbut.each_group(items, Unknown.convert) }

pub fn combine(omissions: Omissions<Int, Int>, empty: Int) -> Results<Int, Int> {
  omissions.combine(empty, Unknown.step)
}

pub fn combine_by(omissions: Omissions<Int, Int>, empty: Int) -> Results<Int, Int> {
  omissions.combine_by(Unknown.convert, empty, Unknown.step)
}

fn add(edit state: Int, item: Int) { state = Unknown.step(state, item) }

pub fn fold_in_order(omissions: Omissions<Int, Int>, empty: Int) -> Results<Int, Int> {
  omissions.fold_in_order(empty, add, Unknown.convert)
}

pub fn fold_any_order(omissions: Omissions<Int, Int>, empty: Int) -> Results<Int, Int> {
  omissions.fold_any_order(empty, add, Unknown.convert)
}
