// Chooses the diameter classes when those that earn most would leave a preferred length with no
// enabled cell. It's slower than the search in the diameters module, since at each edge it has to
// remember the best classes for each set of lengths that's still waiting for a cell.
import ./diameters { Score, Strips }

// `boundaries` are indexes of the edges between the classes. `is_exhaustive` is false if there were
// too many ways to share the classes among the wanted lengths to try them all.
pub data Division { score: Score, boundaries: List<Size>, is_exhaustive: Bool }

// Some classes in a row. The last one runs from edge `start`, and follows the chain with the
// index `previous` among those that end there.
data Chain {
  score: Score = Score {},
  served: Int = 0,           // This many wanted lengths have an enabled cell so far.
  waiting: List<Size> = [],  // These have none, but could get one from a thicker class.
  start: Size = 0,
  previous: Size = 0,
}

// Whatever classes follow, this ends up serving more lengths than `other`, or as many with no
// lower a score.
fn Chain.outdoes(self, other: Chain) -> Bool {
  lead = @served - other.served - other.waiting.count(i => not @waiting.has(i))
  lead > 0 or (lead == 0 and not other.score.beats(@score))
}

fn Chain.beats(self, other: Chain) -> Bool {
  if @served != other.served { @served > other.served } else { @score.beats(other.score) }
}

// Without a limit, the number of chains that are kept could double with each wanted length.
const max_chains = 16

// Keeps the chains that no other outdoes. Returns false if one of those had to be dropped.
fn add_chain(edit kept: List<Chain>, take chain: Chain) -> Bool {
  if kept.any(other => other.outdoes(chain)) { return true }
  kept.retain(other => not chain.outdoes(other))
  kept.push(chain)
  if kept.size <= max_chains { return true }
  kept.sort_with((a, b) => b.beats(a))
  _ = kept.remove(0)
  false
}

// Returns the classes that give an enabled cell to most of `wanted`, which are positions in
// `chosen`. Of those it gives the ones with the best score, and then the fewest.
pub fn best_division(strips: Strips, chosen: [Size], wanted: [Size]) -> Division {
  last_bought =
    chosen.map(at => strips.candidates[at].prices.find_last_where(price => price is not none))

  // best[count][end] is for `count` classes that end at edge `end`. They may begin anywhere.
  var best = List.filled(strips.max_classes + 1, List.filled(strips.edges.size, List<Chain>()))
  for edit kept in best[0] { kept.push(Chain { waiting: copy wanted }) }

  var is_exhaustive = true
  strips.each_class(chosen, (start, end, prices, added) => {
    for count in 0..strips.max_classes {
      for previous in 0..best[count][start].size {
        before = best[count][start][previous]
        var chain = Chain {
          score: before.score.plus(added),
          served: before.served,
          start,
          previous,
        }

        for i in before.waiting {
          if prices[i] is not none {
            chain.served += 1
          } else if last_bought[i] is some(strip) and strip >= end {
            chain.waiting.push(i)
          }
        }

        if not add_chain(edit best[count + 1][end], chain) { is_exhaustive = false }
      }
    }
  })

  (score, boundaries) = trace_best_chain(best)
  Division { score, boundaries, is_exhaustive }
}

// Finds the chain that beats the others, and follows it back to its first edge.
fn trace_best_chain(best: [List<List<Chain>>]) -> (Score, List<Size>) {
  var top = Chain {}, top_count = 0, top_end: Size = 0
  for count, row in best {
    for end, kept in row {
      for chain in kept {
        if chain.beats(top) { (top, top_count, top_end) = (chain, count, end) }
      }
    }
  }

  var boundaries: List<Size> = [top_end], chain = top
  for count in reverse 0..top_count {
    boundaries.insert(0, chain.start)
    chain = best[count][chain.start][chain.previous]
  }

  (top.score, boundaries)
}
