// Chooses the diameter classes for a given set of lengths. This only proposes: the prices that
// reach the harvester are worked out again by the grid module.
import ./grid { DiameterClass, LengthClass }
import ./machine { Machine }
import ./order { Order, Terms }
import ./past_logs { PastLog, worth }
import ./units { Distance, round_down }

// The places where a class may begin or end split the diameters into strips. This has what the
// search needs to know about each strip, for each length that could have a class.
pub data Strips { edges: List<Distance>, candidates: List<Candidate>, max_classes: Int }

pub data Candidate {
  class: LengthClass,
  prices: List<Int?>,     // There's one for each strip.
  area_below: List<Int>,  // For each edge, this adds up the thinner logs that are long enough.
}

// `value` is what the past logs are worth. `coverage` breaks ties in favour of wide, well paid
// cells, which puts spare classes to use on sizes that the sample doesn't have.
pub data Score { value: i128 = 0, coverage: i128 = 0 }

pub fn Score.beats(self, other: Score) -> Bool {
  (@value, @coverage) > (other.value, other.coverage)
}

pub fn Score.plus(self, other: Score) -> Score {
  Score { value: @value + other.value, coverage: @coverage + other.coverage }
}

pub fn Strips.of(order: Order, machine: Machine, logs: [PastLog]) -> Strips {
  var classes = List<LengthClass>()
  for ordered in order.terms.lengths {
    // The report explains each length that can't be cut.
    classes.push(grid.length_class(order.terms, machine, ordered) catch _ { continue })
  }

  edges = possible_edges(order.terms, machine, classes)
  var candidates = List<Candidate>()
  for class in classes {
    prices = List.filled_by(edges.size - 1, i => {
      strip = DiameterClass { from: edges[i], under: edges[i + 1] }
      grid.cell_price(order.terms, machine, class, strip)
    })

    if prices.all(price => price is none) { continue }
    candidates.push(Candidate { class, prices, area_below: area_below(edges, class, logs) })
  }

  Strips { edges, candidates, max_classes: machine.diameter_classes }
}

// Returns the harvester's steps on either side of each of the mill's limits. A boundary anywhere
// else would separate logs that the mill treats alike, and only fit the sample's accidents.
fn possible_edges(terms: Terms, machine: Machine, classes: [LengthClass]) -> List<Distance> {
  step = machine.diameter_step
  widest = round_down(machine.max_diameter, step)
  var edges: List<Int> = [0, widest]
  for rule in terms.prices + terms.adjustments {
    for limit in [rule.from, rule.under] {
      edges.extend([round_down(limit, step), limit.round_up(step)])
    }
  }

  for class in classes {
    edges.push(round_down(terms.top_limit(class.under - 1), step))
  }

  edges.sort()
  edges.dedup()
  edges.filter(edge => 0 <= edge <= widest).map(edge => Distance(edge))
}

fn area_below(edges: [Distance], class: LengthClass, logs: [PastLog]) -> List<Int> {
  var areas = List.filled(edges.size, 0)
  for log in logs {
    above = edges.partition_point(edge => edge <= log.top)
    if log.length >= class.cut and above < edges.size { areas[above] += log.area() }
  }

  for i in 1..areas.size { areas[i] += areas[i - 1] }
  areas
}

// Returns the score with a class for every strip, which no other classes can beat.
pub fn Strips.ceiling(self, chosen: [Size]) -> Score {
  var score = Score {}
  for strip in 0..@edges.size - 1 {
    prices = chosen.map(at => @candidates[at].prices[strip])
    score = score.plus(@class_score(chosen, prices, strip, strip + 1))
  }

  score
}

// The best that some number of classes can do if the last one runs from edge `start`.
data Partial { score: Score, start: Size }

// Returns the best classes for these candidates, which go from short to long, as indexes of the
// edges between them. Of equally good answers, it gives one with the fewest classes.
pub fn Strips.best_boundaries(self, chosen: [Size]) -> (Score, List<Size>) {
  size = @edges.size

  // best[count][end] is for `count` classes that end at edge `end`. They may begin anywhere.
  var best = List.filled(@max_classes + 1, List<Partial?>.filled(size, none))
  best[0] = List<Partial?>.filled(size, Partial { score: Score {}, start: 0 })
  @each_class(chosen, (start, end, _, added) => {
    for count in 0..@max_classes {
      before = best[count][start] else continue
      score = before.score.plus(added)
      if best[count + 1][end] is some(known) and not score.beats(known.score) { continue }
      best[count + 1][end] = Partial { score, start }
    }
  })

  trace_back(best)
}

// Visits each class that there could be, in order of its first edge. `visit` gets the indexes of
// its two edges, its price for each of these candidates, and its score.
pub fn Strips.each_class(self, chosen: [Size], visit: fn(Size, Size, [Int?], Score)) {
  for start in 0..@edges.size - 1 {
    var prices = chosen.map(at => @candidates[at].prices[start])
    for end in start + 1..@edges.size {
      for i, at in chosen {
        prices[i] = lower(prices[i], @candidates[at].prices[end - 1])
      }

      visit(start, end, prices, @class_score(chosen, prices, start, end))
    }
  }
}

fn lower(a: Int?, b: Int?) -> Int? { min(try a, try b) }

// Each log is cut back to whichever enabled length pays most for it. So a longer length adds only
// what it pays above the shorter ones, and only for the logs that reach it.
fn Strips.class_score(self, chosen: [Size], prices: [Int?], start: Size, end: Size) -> Score {
  var score = Score {}, best_worth: i128 = 0
  for i, at in chosen {
    price = prices[i] else continue
    candidate = @candidates[at]
    score.coverage += i128(price) * (@edges[end] - @edges[start])
    gain = worth(candidate.class.ordered, price) - best_worth
    if gain > 0 {
      score.value += gain * (candidate.area_below[end] - candidate.area_below[start])
      best_worth += gain
    }
  }

  score
}

fn trace_back(best: [List<Partial?>]) -> (Score, List<Size>) {
  var top = Score {}, top_count = 0, top_end: Size = 0
  for count, row in best {
    for end, partial in row {
      if partial is some(found) and found.score.beats(top) {
        (top, top_count, top_end) = (found.score, count, end)
      }
    }
  }

  var boundaries: List<Size> = [top_end]
  for count in reverse 1..=top_count {
    partial = best[count][boundaries[0]] else panic("each class follows one that was recorded")
    boundaries.insert(0, partial.start)
  }

  (top, boundaries)
}
