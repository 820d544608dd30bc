# Notes

## Open questions
None.

## Rules that must always hold
1. Each result is what I'd get by folding the remaining items in their original order.
2. My items are only taken in another order if I've said that order doesn't matter.
3. An item that's left out never influences its own result.
4. Leaving out the only item, or all of them, gives my empty value.
5. I get one result for each omission, under the right label.
6. An omission is listed as influential exactly when its result differs from the overall answer.
7. The work is shared, and doesn't start over for each omission. Calls of my functions and copies of
   my state stay within README.md's bounds.
8. Leaving out the omissions that a search names meets my goal, and putting any one back doesn't.
9. Every answer that a search gives equals folding the remaining items in their original order, or
   in any order only if I've said that order doesn't matter.
10. A search ends, and shares its work within README.md's bounds.
11. An omission that I've said has to stay is never named.
12. If I say that none has to stay, I get just what I get by saying nothing.
13. The items of an omission that I've said has to stay count in every answer that a search tries or
    gives.
14. When joining, only a few copies of my empty value are held at once, whatever the items and
    omissions, apart from answers for which no item remains.
15. A search names none only if the overall answer meets my goal, and then it gives that very
    answer.

## Other rules
- The empty value starts each fold and is counted once, so it needn't be neutral.
- With no items there are no omissions, and the overall answer is the empty value's.
- A neighborhood doesn't wrap around the ends of the list. A negative radius is the caller's
  mistake, and panics.
- Sets may overlap or be empty, and the order and repeats within one don't matter.
- If one of the caller's functions fails for any omission, the whole call fails with that failure.
  If several calls would fail, it may be any one of them.
- The caller's functions are called one at a time, but different omissions' calls may be mixed.
- A search's goal is shown its answers in the order of the steps, and may see the same one again.
- `must_stay` asks its test about every omission, in the labels' order, before any search begins.
