// The harvester gives each log to whichever grid pays most. A product is known here by the position
// of its grid.
import ./grid { Grid }
import ./losses { Offer, best_offer }
import ./past_logs { Batch, PastLog }
import ./rivals { Contested }

// `buyer` is none if the log fetches nothing. `runner_up` is the most that any other grid pays.
pub data Sale { buyer: Size? = none, offer: Offer = Offer {}, runner_up: i128 = 0 }

// Returns the most that the log fetches in any grid but this product's.
pub fn Sale.elsewhere(self, product: Size) -> i128 {
  if @buyer == product { @runner_up } else { @offer.value }
}

// Each is a product, and none comes twice.
pub spec fn are_takers(takers: [Size], grids: [Grid]) -> Bool {
  every i, at in takers {
    at < grids.size and every earlier in takers[..i] { earlier < at }
  }
}

// Returns the products that take this species and grade.
pub fn takers_of(grids: [Grid], batch: Batch) -> List<Size> {
  claim are_takers(result, grids)

  var takers = List<Size>()
  for at, grid in grids {
    if batch.suits(grid.order) { takers.push(at) }
  }

  takers
}

// A tie goes to the first of `takers`.
pub fn sell(grids: [Grid], takers: [Size], log: PastLog) -> Sale {
  claim every at in takers { best_offer(grids[at], log).value <= result.offer.value }
  claim if result.buyer is some(at) {
    takers.has(at) and result.offer == best_offer(grids[at], log) and result.offer.value > 0
  } else {
    result.offer.value == 0
  }

  claim every at in takers {
    result.offer.value == max(best_offer(grids[at], log).value, result.elsewhere(at))
  }

  var sale = Sale {}
  for at in takers {
    offer = best_offer(grids[at], log)
    if offer.value > sale.offer.value {
      sale = Sale { buyer: at, offer, runner_up: sale.offer.value }
    } else {
      sale.runner_up = max(sale.runner_up, offer.value)
    }
  }

  sale
}

// Returns what the sample fetches, with each log counted once.
pub fn total(grids: [Grid], sample: [Batch]) -> i128 {
  claim terminates

  var value: i128 = 0
  for batch in sample {
    takers = takers_of(grids, batch)
    for log in batch.logs { value += sell(grids, takers, log).offer.value }
  }

  value
}

// Returns each product's past logs, with what the other grids pay for them.
pub fn contested_logs(grids: [Grid], sample: [Batch]) -> List<List<Contested>> {
  claim terminates

  var logs = List.filled(grids.size, List<Contested>())
  for batch in sample {
    takers = takers_of(grids, batch)
    for log in batch.logs {
      sale = sell(grids, takers, log)
      for at in takers {
        logs[at].push(Contested { log, elsewhere: sale.elsewhere(at) })
      }
    }
  }

  logs
}

// The logs that go to a product. `volume` is in trillionths of a cubic metre.
pub data Delivery { logs: Int = 0, volume: i128 = 0, value: i128 = 0 }

pub fn Delivery.add(edit self, other: Delivery) {
  @logs += other.logs
  @volume += other.volume
  @value += other.value
}

pub fn deliver(edit deliveries: [Delivery], log: PastLog, sale: Sale) {
  // The log goes to one product at most.
  claim deliveries.sum(each => each.logs)
    == (old deliveries).sum(each => each.logs) + if sale.buyer is none { 0 } else { 1 }
  claim deliveries.sum(each => each.value)
    == (old deliveries).sum(each => each.value)
      + if sale.buyer is none { 0 } else { sale.offer.value }

  buyer = sale.buyer else return
  Offer { ordered, value } = sale.offer
  deliveries[buyer].add(Delivery { logs: 1, volume: log.volume(ordered), value })
}
