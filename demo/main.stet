// Four questions that leave something out. None of their computations can be undone by subtraction.
import allbut

data Batch { supplier: Text, score: Int }

// A product is only as good as its worst batch. Which supplier drags that down?
fn show_suppliers() {
  batches = [
    Batch { supplier: "Birch", score: 90 },
    Batch { supplier: "Alder", score: 40 },
    Batch { supplier: "Cedar", score: 75 },
    Batch { supplier: "Alder", score: 55 },
  ]

  suppliers = allbut.each_group(batches, batch => batch.supplier)
  worst = suppliers.combine_by(batch => batch.score, 100, min)
  Console.print("The worst score is {worst.overall}.")
  for supplier, score in worst.by_label() { Console.print("  Without {supplier}: {score}") }
}

data Hours { from: Int, to: Int }
data Guest { name: Text, free: Hours }

fn overlap(a: Hours, b: Hours) -> Hours { Hours { from: max(a.from, b.from), to: min(a.to, b.to) } }

// Whose calendar alone narrows the time for a meeting?
fn show_meeting() {
  guests = [
    Guest { name: "Ann", free: Hours { from: 9, to: 17 } },
    Guest { name: "Bo", free: Hours { from: 13, to: 18 } },
    Guest { name: "Cy", free: Hours { from: 8, to: 17 } },
  ]

  all_day = Hours { from: 0, to: 24 }
  free = allbut.each_item(guests).combine_by(guest => guest.free, all_day, overlap)
  Console.print("Everyone is free from {free.overall.from} to {free.overall.to}.")
  for at in free.influential() {
    hours = free.without[at]
    Console.print("  Without {guests[at].name}: {hours.from} to {hours.to}")
  }
}

// Which readings stand far above the rest? A spike spills into the readings beside it, so those are
// left out too.
fn show_spikes() {
  readings = [3, 4, 30, 41, 28, 5, 2]
  highest = allbut.each_neighborhood(readings, 1).combine(0, max)
  for at, elsewhere in highest.without {
    if readings[at] > 2 * elsewhere {
      Console.print("{readings[at]} is a spike: away from it, nothing is above {elsewhere}.")
    }
  }
}

fn add_coin(edit amounts: Set<Int>, coin: Int) { amounts.extend(amounts.map(paid => paid + coin)) }

// Which coins are needed to pay an exact price? It's easy to add a coin to the amounts that can be
// paid, but costly to join two such sets, so this uses a fold.
fn show_coins() {
  coins = [1, 2, 5, 5, 10, 20]
  price = 17
  can_pay = allbut.each_item(coins).fold_any_order(Set.of([0]), add_coin, paid => paid.has(price))
  Console.print("Paying {price} needs these coins: {can_pay.influential().map(at => coins[at])}")
}

fn main() {
  show_suppliers()
  show_meeting()
  show_spikes()
  show_coins()
}
