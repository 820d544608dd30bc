# Notes

## Rules that must always hold
1. Each result, and each answer that a search gives, is what I'd get by folding the remaining items
   in their original order. They're only taken in another if I've said that order doesn't matter.
2. An item that's left out never influences its own result.
3. Leaving out the only item, or all of them, gives my empty value.
4. I get one result for each omission, under the right label.
5. An omission is listed as influential exactly when its result differs from the overall answer.
6. Every call ends, including a search, and shares its work between the omissions. Calls of my
   functions and copies of my state stay within README.md's bounds.
7. When joining, only a few copies of my empty value are held at once, whatever the items and
   omissions, apart from answers for which no item remains.
8. Leaving out the omissions that a search names meets my goal, and putting any one back doesn't. It
   names none only if the overall answer meets my goal, and then it gives that very answer.
9. An omission that I've said has to stay is never named, and its items count in every answer that a
   search tries or gives.

## Other rules
- The empty value starts each fold and is counted once, so it needn't be neutral.
- With no items, the overall answer is the empty value's, and the only omissions are empty sets.
- A neighborhood doesn't wrap around the ends of the list.
- The order and repeats of the positions within a set don't matter.
- If one of the caller's functions fails for any omission, the whole call fails with that failure.
  If several calls would fail, it may be any one of them.
- Calls of the caller's functions for different omissions may be mixed.
- A search's goal is shown its answers in the order of the steps, and may see the same one again. If
  there are no omissions, step 4 shows it the overall answer again. If there are some and none may
  go, it doesn't.
- `must_stay` asks its test in the labels' order, before any search begins.
