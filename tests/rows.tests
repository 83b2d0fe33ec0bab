// Builds the items for the tests of runs.stet, cover.stet and triage.stet.

import ../knapsack { Amount }
import ../runs { Item, Tally, Volume }

// A bag holds this much in these tests.
const bag = 10

// Takes each row as its items' volumes and values. Nothing lies between the items.
pub fn items_of(rows: [List<(Size, Amount)>]) -> List<Item> {
  var items = List<Item>()
  for row, pairs in rows {
    var total = 0, start = Tally { volume: Volume { bags: 0, rest: 0 }, value: 0 }
    for (more, value) in pairs {
      total += more
      volume = Volume { bags: total / bag, rest: total % bag }
      end = Tally { volume, value: start.value + value }
      items.push(Item { row, start, end })
      start = end
    }
  }

  items
}

// The bags that a run takes. The slow searches use this, and not the code's `bags_between`.
pub fn bags_for(first: Item, last: Item) -> Int {
  (start, end) = (first.start.volume, last.end.volume)
  ((end.bags - start.bags) * bag + end.rest - start.rest).ceil_div(bag)
}
