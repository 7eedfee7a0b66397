// Chooses which of a mill's lengths get a class, and builds the grid.
import ./diameters { Score, Strips }
import ./grid { DiameterClass, Grid, is_for }
import ./machine { Machine }
import ./order { Order }
import ./past_logs { PastLog }
import ./preferences

// `is_exhaustive` is false if there were too many sets of lengths to try them all for `grid`.
// `without_preferences` is the grid that the order would get with no `prefer` lines, if it has any.
pub data Plan { grid: Grid, is_exhaustive: Bool, without_preferences: Grid? = none }

// About a second's work, in pairs of edges times classes.
pub const default_effort = 200_000_000
const max_selections = 100_000

// A set of lengths with its best diameter classes. `lengths` are indexes of candidates, and
// `boundaries` of edges. Each length has at least one enabled cell.
data Layout {
  lengths: List<Size> = [],
  boundaries: List<Size> = [],
  preferred: Int = 0,
  score: Score = Score {},
}

fn Layout.beats(self, other: Layout) -> Bool {
  if @preferred != other.preferred {
    @preferred > other.preferred
  } else {
    @score.beats(other.score)
  }
}

data Search { order: read Order, strips: read Strips, max_lengths: Int, is_exhaustive: Bool = true }

pub fn plan(order: Order, machine: Machine, logs: [PastLog], effort: Int = default_effort) -> Plan {
  claim identical(result.grid.order, order) and result.grid.machine == machine

  Proposal { strips, grid, is_exhaustive } = propose(order, machine, logs, effort)
  Plan {
    grid,
    is_exhaustive,
    without_preferences: without_preferences(order, machine, strips, effort),
  }
}

// The grid that a search found, with the strips that another search for that product can use.
pub data Proposal { strips: Strips, grid: Grid, is_exhaustive: Bool }

// Finds the product's best grid, as if no other took its logs.
pub fn propose(order: Order, machine: Machine, logs: [PastLog], effort: Int) -> Proposal {
  claim terminates
  claim is_for(result.grid, order, machine)

  strips = Strips.of(order, machine, logs)
  found = choose_grid(order, machine, strips, effort)
  Proposal { strips, grid: found.grid, is_exhaustive: found.is_exhaustive }
}

// Returns none if the order has no preferences.
pub fn without_preferences(order: Order, machine: Machine, strips: Strips, effort: Int) -> Grid? {
  claim terminates

  if order.preferred.is_empty() { return none }
  choose_grid(Order { ..order, preferred: [] }, machine, strips, effort).grid
}

pub fn choose_grid(order: Order, machine: Machine, strips: Strips, effort: Int) -> Plan {
  claim identical(result.grid.order, order) and result.grid.machine == machine

  var search = Search { order, strips, max_lengths: machine.length_classes }
  edges = search.strips.edges
  cost = edges.size * edges.size * (machine.length_classes + machine.diameter_classes)
  var selections = List<List<Size>>()
  has_all = search.list_selections([], 0, min(effort / cost, max_selections), edit selections)
  best = if has_all { search.best_of(selections) } else { search.best_by_swapping() }

  lengths = best.lengths.map(at => search.strips.candidates[at].class.ordered)
  var columns = List<DiameterClass>()
  for i in 1..best.boundaries.size {
    columns.push(DiameterClass {
      from: edges[best.boundaries[i - 1]],
      under: edges[best.boundaries[i]],
    })
  }

  grid = Grid.of(order, machine, lengths, columns)
    else panic("the search keeps to the harvester's limits")
  Plan { grid, is_exhaustive: has_all and search.is_exhaustive }
}

// Returns the best layout for these lengths, or a lesser one if even that wouldn't beat `so_far`.
fn Search.layout(edit self, chosen: [Size], so_far: Layout) -> Layout {
  var wanted = List<Size>()
  for i, at in chosen {
    if @is_preferred(at) { wanted.push(i) }
  }

  // Most sets of lengths can be ruled out without choosing their classes.
  ceiling = Layout { preferred: wanted.size, score: @strips.ceiling(chosen) }
  if not ceiling.beats(so_far) { return Layout {} }

  // The classes that earn most are quicker to find, and usually suit the preferred lengths too.
  (score, boundaries) = @strips.best_boundaries(chosen)
  richest = @layout_of(chosen, score, boundaries)
  at_best = Layout { preferred: wanted.size, score }
  if richest.preferred == wanted.size or not at_best.beats(so_far) { return richest }

  division = preferences.best_division(@strips, chosen, wanted)
  if not division.is_exhaustive { @is_exhaustive = false }
  @layout_of(chosen, division.score, division.boundaries)
}

fn Search.layout_of(self, chosen: [Size], score: Score, take boundaries: List<Size>) -> Layout {
  lengths = chosen.filter(at => has_enabled_cell(@strips.candidates[at].prices, boundaries))
  Layout { lengths, boundaries, preferred: lengths.count(at => @is_preferred(at)), score }
}

fn Search.is_preferred(self, at: Size) -> Bool {
  @order.preferred.has(@strips.candidates[at].class.ordered)
}

fn has_enabled_cell(prices: [Int?], boundaries: [Size]) -> Bool {
  for i in 1..boundaries.size {
    if prices[boundaries[i - 1]..boundaries[i]].all(price => price is not none) { return true }
  }

  false
}

fn Search.clash(self, a: Size, b: Size) -> Bool {
  @strips.candidates[min(a, b)].class.under > @strips.candidates[max(a, b)].class.cut
}

// Lists the ways to fill up `chosen` with candidates from `next` on. Returns false if that comes to
// more than `limit` selections.
fn Search.list_selections(
  self,
  chosen: [Size],
  next: Size,
  limit: Int,
  edit selections: List<List<Size>>,
) -> Bool {
  count = @strips.candidates.size
  room = @max_lengths - chosen.size
  var is_full = true
  for at in next..if room > 0 { count } else { next } {
    if chosen.last() is some(last) and @clash(last, at) { continue }
    is_full = false
    if not @list_selections(chosen + [at], at + 1, limit, edit selections) { return false }

    // Another length never lowers the value, so this one isn't left out if it's in nothing's way.
    if count - at <= room and (at + 1 == count or not @clash(at, at + 1)) { break }
  }

  if is_full { selections.push(copy chosen) }
  selections.size <= limit
}

fn Search.best_of(edit self, selections: [List<Size>], take so_far: Layout = Layout {}) -> Layout {
  var best = so_far
  for chosen in selections {
    layout = @layout(chosen, best)
    if layout.beats(best) { best = layout }
  }

  best
}

// Brings in one length at a time, in place of another if need be, until that no longer helps.
fn Search.best_by_swapping(edit self) -> Layout {
  var best = Layout {}, has_improved = true
  while has_improved {
    decreases (
      Int.max_value() - best.preferred,
      i128.max_value() - best.score.gain,
      i128.max_value() - best.score.value,
      i128.max_value() - best.score.coverage,
      if has_improved { 1 } else { 0 },
    )

    has_improved = false
    for at in 0..@strips.candidates.size {
      if best.lengths.has(at) { continue }
      layout = @best_of(@selections_with(best.lengths, at), best)
      if layout.beats(best) { (best, has_improved) = (layout, true) }
    }
  }

  best
}

fn Search.selections_with(self, chosen: [Size], added: Size) -> List<List<Size>> {
  joined = (chosen.filter(at => not @clash(at, added)) + [added]).sorted()
  if joined.size <= @max_lengths { return [joined] }
  chosen.map(dropped => joined.filter(at => at != dropped))
}
