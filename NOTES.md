# Notes

## Open questions
- SPEC.md doesn't say what a neighborhood is. Here it's an item and those within a given number of
  places of it in the list. For any other kind, such as a graph's, the caller lists the positions.
- SPEC.md doesn't say what a group is. Here it's all the items with one key, wherever they stand.
- The items "whose absence changes the overall answer" are listed by position, since two items may
  be equal. Groups are listed by key.
- Is an answer that stays NaN "changed"? `influential` compares with `==`, so for the sum of
  [1, NaN, 2] it lists all three items. It could skip an answer when neither it nor the overall one
  equals itself, and would then list just the NaN. But for a record of a NaN sum and a count, that
  would hide real changes in the count. So it lists too many, and README.md has a test for floats.
- SPEC.md says that each result equals the plain fold. Does that cover a function that can overflow
  or fail? Here shared runs may overflow when no result does, as in a product of two zeros and
  thirty tens. A failure could be retried by plain folds, in quadratic time, but a panic couldn't.
- Should a state that grows, such as a Set, be fast? Copying it for each omission takes quadratic
  time. The alternative is for the caller to give a way to undo an add, which SPEC.md doesn't ask.
- Should code under `must not panic` be able to call the package? Today it can't. The guards that
  remain would have to be proved without claims, by reworking the code for groups and sets.

## Rules that must always hold
1. Each result is what I'd get by folding the remaining items in their original order.
2. My items are only taken in another order if I've said that order doesn't matter.
3. An item that's left out never influences its own result.
4. Leaving out the only item, or all of them, gives my empty value.
5. I get one result for each omission, under the right label.
6. An omission is listed as influential exactly when its result differs from the overall answer.
7. The work is shared, and doesn't start over for each omission. Calls of my functions and copies of
   my state stay within README.md's bounds.

## Other rules
- The empty value starts each fold and is counted once, so it needn't be neutral.
- With no items there are no omissions, and the overall answer is the empty value's.
- A neighborhood doesn't wrap around the ends of the list. A negative radius is the caller's
  mistake, and panics.
- Sets may overlap or be empty, and the order and repeats within one don't matter.
- If one of the caller's functions fails for any omission, the whole call fails with that failure.
  If several calls would fail, it may be any one of them.
- The caller's functions are called one at a time, but different omissions' calls may be mixed.
