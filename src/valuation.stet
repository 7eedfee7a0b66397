// Values the whole sample. Mills' specifications overlap, so in the totals each log is counted
// once, for whichever product pays most for it.
import ./choice { Choice }
import ./grid { Grid }
import ./losses { Account, Values, best_offer }
import ./market { Delivery, Sale, are_takers }
import ./past_logs { Batch, PastLog }

pub data Valuation {
  accounts: List<Account>,     // Each product has one.
  together: Together? = none,  // This is none if the grids were chosen separately.
  totals: Values = Values {},
  bought: Int = 0,
  contested: Int = 0,  // More than one product takes these logs.
  wrong_size: Int = 0,
  unwanted: List<Unwanted> = [],
}

// What came of choosing the grids together. The lists have an item for each product.
pub data Together { is_changed: List<Bool>, deliveries: List<Delivery>, total_at_start: i128 }

// The logs of a species and grade that no product takes.
pub data Unwanted { species: Text, grade: Text, logs: Int }

// The deliveries add up to the total, and no preference costs more than the whole sample loses.
spec fn Valuation.is_balanced(self, grids: [Grid]) -> Bool {
  are_for(@accounts, grids)
    and if @together is some(together) {
      together.deliveries.sum(each => each.value) == @totals.in_grid
        and together.deliveries.sum(each => each.logs) <= @bought
        and every account in @accounts {
          account.preference_cost <= @totals.at_mill - @totals.in_grid
        }
    }
}

spec fn are_for(accounts: [Account], grids: [Grid]) -> Bool {
  accounts.size == grids.size
    and every at, account in accounts { identical(account.grid, grids[at]) }
}

pub fn Valuation.of(choice: Choice, sample: [Batch]) -> Valuation {
  claim result.is_balanced(choice.plans.map(plan => plan.grid))

  grids = choice.grids()
  var valuation = Valuation {
    accounts: choice.plans.map(plan => Account(plan.grid, plan.without_preferences)),
  }

  if choice.method is :together(start) {
    valuation.together = Together {
      is_changed: List.filled_by(grids.size, at => grids[at] != start[at]),
      deliveries: List.filled(grids.size, Delivery {}),
      total_at_start: market.total(start, sample),
    }
  }

  for batch in sample { valuation.add(batch, grids) }
  valuation
}

fn Valuation.add(edit self, batch: Batch, grids: [Grid]) {
  proved require @is_balanced(grids)
  claim @is_balanced(grids)

  takers = market.takers_of(grids, batch)
  if takers.is_empty() {
    @unwanted.push(Unwanted { species: batch.species, grade: batch.grade, logs: batch.logs.size })
    return
  }

  for log in batch.logs { @add_log(log, grids, takers) }
}

fn Valuation.add_log(edit self, log: PastLog, grids: [Grid], takers: [Size]) {
  proved require @is_balanced(grids) and are_takers(takers, grids)
  claim @is_balanced(grids)

  // With no sale, each grid is judged as if no other would take the log.
  var sale: Sale? = none
  if edit @together is some(together) {
    made = market.sell(grids, takers, log)
    market.deliver(edit together.deliveries, log, made)
    sale = made
  }

  edit accounts = @accounts
  var best = Values {}, buyers = 0
  for i, at in takers {
    invariant 0 <= best.in_grid <= best.at_mill
      and (buyers > 0 or best.in_grid == 0)
      and buyers >= 0
    invariant every done in takers[..i] { best_offer(grids[done], log).value <= best.in_grid }
    invariant every k in 0..accounts.size {
      takers[..i].has(k) or accounts[k].preference_cost == (old @accounts)[k].preference_cost
    }

    invariant if sale is some(made) {
      best.in_grid <= made.offer.value and every k in 0..accounts.size {
        accounts[k].preference_cost - (old @accounts)[k].preference_cost
          <= max(best.at_mill - made.offer.value, 0)
      }
    }

    values = accounts[at].add(log, sale?.elsewhere(at) else 0) else continue
    best.at_mill = max(best.at_mill, values.at_mill)
    best.in_grid = max(best.in_grid, values.in_grid)
    buyers += 1
  }

  @totals.at_mill += best.at_mill
  @totals.in_grid += best.in_grid
  if buyers == 0 { @wrong_size += 1 } else { @bought += 1 }
  if buyers > 1 { @contested += 1 }
}
