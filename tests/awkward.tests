// Items that would defeat subtraction, or a careless use of the other items.
import allbut { Omissions }
import ./helpers { Kind, TooLarge }

// Omissions of each kind in which the label `at` leaves out at least the NaN at that position.
fn around_nan(items: [F64], at: Int, kind: Kind) -> Omissions<F64, Int> {
  match kind {
    :item => allbut.each_item(items)
    :neighborhood => allbut.each_neighborhood(items, 2)
    :group => allbut.each_group(items, x => if x.is_nan() { at } else { -1 })
    :set => allbut.each_set(items, List.filled_by(items.size, set => [set, set / 2].list()))
  }
}

// Float sums obey neither law, so the proofs don't cover this.
test "a NaN never reaches the result that leaves it out" {
  at = each(0..13)
  var items = List.filled(13, 0.1)
  items[at] = 0.0 / 0.0
  omissions = around_nan(items, at, each(Kind.all))
  for results in [
    omissions.combine(0.0, (a, b) => a + b),
    omissions.fold_in_order(0.0, (edit sum, x) => sum += x),
    omissions.fold_any_order(0.0, (edit sum, x) => sum += x),
  ] {
    expect results.overall.is_nan() and results.by_label()[at].is_finite()
  }
}

test "a huge item costs its own result no precision" {
  expect allbut.each_item([1.0, 1e300, 2.0]).combine(0.0, (a, b) => a + b).without[1] == 3.0
}

unique type Voucher { cents: Int }

test "the items needn't be copyable" {
  vouchers = [Voucher { cents: 5 }, Voucher { cents: 20 }]
  omissions = allbut.each_group(vouchers, voucher => voucher.cents)
  expect omissions.combine_by(voucher => voucher.cents, 0, max).without == [20, 5]
  expect omissions.fold_any_order(0, (edit sum, voucher) => sum += voucher.cents).without == [20, 5]
}

fn multiply(a: Int, b: Int) -> Int { a.checked_mul(b) else fail TooLarge {} }

test "zeros keep a plain product from overflowing, but not the runs that are shared" {
  factors = [0, 0].list() + List.filled(30, 10)
  omissions = allbut.each_item(factors)
  expect omissions.fold_in_order(1, (edit product, n) => product = multiply(product, n)).without
    == List.filled(32, 0)
  expect omissions.combine(1, multiply) fails TooLarge {}
  expect omissions.combine(1, (a, b) => a *% b).without == List.filled(32, 0)
}

test "a search takes items that can't be copied, and a state that borrows" {
  vouchers = [Voucher { cents: 5 }, Voucher { cents: 20 }, Voucher { cents: 21 }]
  omissions = allbut.each_item(vouchers)
  expect omissions.search_combine_by(
    voucher => voucher.cents,
    0,
    max,
    (_, most) => most < 9,
  )?.labels == [1, 2].list()
  found = omissions.search_fold_any_order(
    ("cents", 0),
    (edit state, voucher) => state.1 += voucher.cents,
    (_, sum) => sum < 9,
    state => state.1,
  )

  expect found?.labels == [1, 2].list()
}

test "an omitted NaN never reaches a search's answer" {
  nan = 0.0 / 0.0
  omissions = allbut.each_item([1.0, nan, 2.0, nan, 4.0])
  for outcome in [
    omissions.search_combine(0.0, (a, b) => a + b, (_, sum) => sum.is_finite()),
    omissions.search_fold_in_order(0.0, (edit sum, x) => sum += x, (_, sum) => sum.is_finite()),
    omissions.search_fold_any_order(0.0, (edit sum, x) => sum += x, (_, sum) => sum.is_finite()),
  ] {
    expect outcome is some(found) and found.labels == [1, 3] and found.without == 7.0
  }
}
