// What several of the test files share.
import allbut { Omissions }
import tasks

pub type Kind = item | neighborhood | group | set
pub type Method = combine | combine_by | fold_in_order | fold_any_order

// Omissions of one kind, for items that are the numbers `0..items.size` in some order. There are
// `count` groups or sets.
pub fn omissions_of(items: [Int], kind: Kind, radius: Size, count: Size) -> Omissions<Int, Int> {
  match kind {
    :item => allbut.each_item(items)
    :neighborhood => allbut.each_neighborhood(items, radius)
    :group => allbut.each_group(items, n => n % count)
    :set => allbut.each_set(items, items[..count].map(n => [n, n / 2].list()))
  }
}

// Whether some work can run in this much memory, on the heap and the stack together.
pub fn runs_in(bytes: Int, work: concurrent fn()) -> Bool {
  limits = tasks.Limits { memory: bytes }
  tasks.isolated(limits, work) catch tasks.StopReport { reason: :memory, .. } { return false }
  true
}

// A goal that counts the numbers that it's shown, and the zeros among them.
pub data UpperLimit { most: Int, shown: Int = 0, zeros: Int = 0 }

pub fn UpperLimit.is_met(edit self, number: Int) -> Bool {
  @shown += 1
  if number == 0 { @zeros += 1 }
  number <= @most
}

pub data Overdrawn {}

// A balance can't be overdrawn, so whether a fold fails depends on the items and their order.
pub fn post(edit balance: Int, amount: Int) {
  if balance + amount < 0 { fail Overdrawn {} }
  balance += amount
}

pub data TooLarge {}

pub data Batch { supplier: Text, score: Int }

// Alder and Dale tie for the worst score.
pub fn tied_batches() -> List<Batch> {
  [("Birch", 90), ("Alder", 40), ("Cedar", 75), ("Alder", 55), ("Dale", 40)].map(
    ((supplier, score)) => Batch { supplier, score }
  )
}

// The hours from and to which a guest is free.
pub type Hours = (Int, Int)
