// Chooses the products' grids together, so that none spends its classes on logs that another gets.
import ./choice { Choice }
import ./grid { Grid, is_for }
import ./losses { best_offer }
import ./machine { Machine }
import ./market
import ./order { Order }
import ./past_logs { Batch }
import ./rivals { Contested }
import ./search { Plan, Proposal, choose_grid, default_effort, without_preferences }

// A product's latest proposal, and what the total would gain by it. The proposal counts as
// exhaustive only if the earlier ones were too.
data Change { proposal: Proposal, gain: i128 = 0 }

pub fn choose(
  orders: [Order],
  machine: Machine,
  sample: [Batch],
  effort: Int = default_effort,
) -> Choice {
  claim result.plans.size == orders.size
  claim every at, plan in result.plans { is_for(plan.grid, orders[at], machine) }

  // It never lowers the total, or any product's number of preferred lengths.
  claim result.method is :together(start)
    and market.total(result.plans.map(plan => plan.grid), sample) >= market.total(start, sample)
  claim result.method is :together(start)
    and start.size == orders.size
    and every at, plan in result.plans {
      preferred_lengths(plan.grid) >= preferred_lengths(start[at])
    }

  var changes = orders.map(order => Change {
    proposal: search.propose(order, machine, past_logs.logs_for(sample, order), effort),
  })

  start = changes.map(change => change.proposal.grid)
  var grids = copy start, total = market.total(grids, sample)
  spec var rounds = 0
  loop {
    // It always finishes, since the rounds are limited and each function that's called terminates.
    // One `claim terminates` here couldn't cover a parallel loop that has guards.
    invariant rounds <= total - market.total(start, sample)
    invariant every at, grid in grids { is_for(grid, orders[at], machine) }
    invariant every at, change in changes { is_for(change.proposal.grid, orders[at], machine) }
    invariant total == market.total(grids, sample) and total >= market.total(start, sample)
    invariant every at, grid in grids { preferred_lengths(grid) >= preferred_lengths(start[at]) }

    spec rounds += 1
    logs = market.contested_logs(grids, sample)
    changes.parallel_each((at, edit change) => change.renew(grids[at], logs[at], effort))

    // Of equal gains, this finds the first.
    best = changes.find_min_by(change => -change.gain) else break
    prove preferred_lengths(changes[best].proposal.grid) >= preferred_lengths(grids[best])
    var changed = copy grids
    changed[best] = changes[best].proposal.grid
    changed_total = market.total(changed, sample)
    if changed_total <= total { break }
    (grids, total) = (changed, changed_total)
  }

  // The last round changed nothing, so its rivals are the final ones.
  plans = List.filled_by(grids.size, at => {
    Proposal { strips, is_exhaustive, .. } = changes[at].proposal
    freed = without_preferences(orders[at], machine, strips, effort)
    Plan { grid: grids[at], is_exhaustive, without_preferences: freed }
  })

  Choice { plans, method: :together(start) }
}

// Finds the product's best grid with the others as they now stand.
fn Change.renew(edit self, present: Grid, logs: [Contested], effort: Int) {
  claim terminates
  claim identical(@proposal.grid, old @proposal.grid)
    or is_for(@proposal.grid, present.order, present.machine)
  claim preferred_lengths(@proposal.grid) >= preferred_lengths(present)

  edit proposal = @proposal
  rivals = proposal.strips.rivals_for(logs)

  // Against the same offers, the search would find the same grid.
  if proposal.strips.rivals != rivals {
    proposal.strips.rivals = rivals
    found = choose_grid(present.order, present.machine, proposal.strips, effort)
    if not found.is_exhaustive { proposal.is_exhaustive = false }
    proposal.grid = found.grid
  }

  // A search that's cut short may lose a preferred length.
  if preferred_lengths(proposal.grid) < preferred_lengths(present) { proposal.grid = present }
  @gain = value_with(proposal.grid, logs) - value_with(present, logs)
}

fn preferred_lengths(grid: Grid) -> Int {
  grid.rows.count(row => grid.order.preferred.has(row.class.ordered))
}

// Returns what the logs fetch, in this grid or elsewhere.
fn value_with(grid: Grid, logs: [Contested]) -> i128 {
  logs.sum(each => max(best_offer(grid, each.log).value, each.elsewhere))
}
