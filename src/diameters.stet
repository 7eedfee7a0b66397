// Chooses the diameter classes for a given set of lengths. This only proposes: the prices that
// reach the harvester are worked out again by the grid module.
import ./grid { DiameterClass, LengthClass }
import ./machine { Machine }
import ./order { Order, Terms }
import ./past_logs { PastLog, worth }
import ./rivals { Contested, Rivals }
import ./units { Distance, round_down }

// The places where a class may begin or end split the diameters into strips. This has what the
// search needs to know about each strip, for each length that could have a class.
pub data Strips {
  edges: List<Distance>,
  candidates: List<Candidate>,
  max_classes: Int,
  rivals: Rivals? = none,  // This is none if the grid is chosen alone.
}

pub data Candidate {
  class: LengthClass,
  prices: List<Int?>,     // There's one for each strip.
  area_below: List<Int>,  // For each edge, this adds up the thinner logs that are long enough.
}

// `gain` is what the past logs fetch above the rivals' offers, or 0 if the grid is chosen alone.
// `value` is what the past logs are worth. `coverage` breaks ties in favour of wide, well paid
// cells, which puts spare classes to use on sizes that the sample doesn't have.
pub data Score { gain: i128 = 0, value: i128 = 0, coverage: i128 = 0 }

// `Score is Ordered` would give the same order, but it makes the search slower.
pub fn Score.beats(self, other: Score) -> Bool {
  if @gain != other.gain { return @gain > other.gain }
  if @value != other.value { @value > other.value } else { @coverage > other.coverage }
}

pub fn Score.plus(self, other: Score) -> Score {
  Score {
    gain: @gain + other.gain,
    value: @value + other.value,
    coverage: @coverage + other.coverage,
  }
}

pub fn Strips.of(order: Order, machine: Machine, logs: [PastLog]) -> Strips {
  var classes = List<LengthClass>()
  for ordered in order.terms.lengths {
    // The report explains each length that can't be cut.
    classes.push(grid.length_class(order.terms, machine, ordered) catch _ { continue })
  }

  edges = possible_edges(order.terms, machine, classes)
  var candidates = List<Candidate>()
  for class in classes {
    prices = List.filled_by(edges.size - 1, i => {
      strip = DiameterClass { from: edges[i], under: edges[i + 1] }
      grid.cell_price(order.terms, machine, class, strip)
    })

    if prices.all(price => price is none) { continue }
    candidates.push(Candidate { class, prices, area_below: area_below(edges, class, logs) })
  }

  Strips { edges, candidates, max_classes: machine.diameter_classes }
}

pub fn Strips.rivals_for(self, logs: [Contested]) -> Rivals {
  Rivals.of(@edges, @candidates.map(candidate => candidate.class.cut), logs)
}

// Returns the harvester's steps on either side of each of the mill's limits. A boundary anywhere
// else would separate logs that the mill treats alike, and only fit the sample's accidents.
fn possible_edges(terms: Terms, machine: Machine, classes: [LengthClass]) -> List<Distance> {
  step = machine.diameter_step
  widest = round_down(machine.max_diameter, step)
  var edges: List<Int> = [0, widest]
  for rule in terms.prices + terms.adjustments {
    for limit in [rule.from, rule.under] {
      edges.extend([round_down(limit, step), limit.round_up(step)])
    }
  }

  for class in classes {
    edges.push(round_down(terms.top_limit(class.under - 1), step))
  }

  edges.sort()
  edges.dedup()
  edges.filter(edge => 0 <= edge <= widest).map(edge => Distance(edge))
}

fn area_below(edges: [Distance], class: LengthClass, logs: [PastLog]) -> List<Int> {
  var areas = List.filled(edges.size, 0)
  for log in logs {
    if log.length < class.cut { continue }
    above = edges.partition_point(edge => edge <= log.top)
    if above < edges.size { areas[above] += log.area() }
  }

  for i in 1..areas.size { areas[i] += areas[i - 1] }
  areas
}

// Returns the score with a class for every strip, which no other classes can beat.
pub fn Strips.ceiling(self, chosen: [Size]) -> Score {
  var score = Score {}, prices = List<Int?>.filled(chosen.size, none)
  var known = List.filled(chosen.size, LengthGain {})
  for strip in 0..@edges.size - 1 {
    for i, at in chosen { prices[i] = @candidates[at].prices[strip] }
    score = score.plus(@class_score(chosen, prices, strip, strip + 1))
    score.gain += @class_gain(chosen, prices, strip, strip + 1, edit known)
  }

  score
}

// The best that some number of classes can do if the last one runs from edge `start`.
data LastClass { score: Score, start: Size }

// Returns the best classes for these candidates, which go from short to long, as indexes of the
// edges between them. Of equally good answers, it gives one with the fewest classes.
pub fn Strips.best_boundaries(self, chosen: [Size]) -> (Score, List<Size>) {
  // best[end][count] is for `count` classes that end at edge `end`. They may begin anywhere.
  var best = List<List<LastClass>>.filled(@edges.size, [LastClass { score: Score {}, start: 0 }])
  @each_class(chosen, (start, end, _, added) => {
    best.edit_two(start, end, (earlier, known) => {
      for count, before in earlier.first_items(@max_classes) {
        last = LastClass { score: before.score.plus(added), start }
        if count + 1 == known.size {
          known.push(last)
        } else if last.score.beats(known[count + 1].score) {
          known[count + 1] = last
        }
      }
    })
  })

  trace_boundaries(best)
}

// Visits each class that there could be, in order of its first edge. `visit` gets the indexes of
// its two edges, its price for each of these candidates, and its score.
pub fn Strips.each_class(self, chosen: [Size], visit: fn(Size, Size, [Int?], Score)) {
  var known = List.filled(chosen.size, LengthGain {})
  for start in 0..@edges.size - 1 {
    var prices = chosen.map(at => @candidates[at].prices[start])
    for end in start + 1..@edges.size {
      for i, at in chosen {
        prices[i] = lower(prices[i], @candidates[at].prices[end - 1])
      }

      gain = @class_gain(chosen, prices, start, end, edit known)
      visit(start, end, prices, Score { ..@class_score(chosen, prices, start, end), gain })
    }
  }
}

fn lower(a: Int?, b: Int?) -> Int? { min(try a, try b) }

// Each log is cut back to whichever enabled length pays most for it. So a longer length adds only
// what it pays above the shorter ones, and only for the logs that reach it.
fn Strips.class_score(self, chosen: [Size], prices: [Int?], start: Size, end: Size) -> Score {
  var score = Score {}, best_worth: i128 = 0
  for i, at in chosen {
    price = prices[i] else continue
    candidate = @candidates[at]
    score.coverage += price
    extra = worth(candidate.class.ordered, price) - best_worth
    if extra > 0 {
      score.value += extra * (candidate.area_below[end] - candidate.area_below[start])
      best_worth += extra
    }
  }

  score.coverage *= @edges[end] - @edges[start]
  score
}

// What a length gains between two edges, if it's worth `offered` and the shorter ones `shorter`.
data LengthGain {
  shorter: i128 = 0,
  offered: i128 = 0,
  start: Size = 0,
  end: Size = 0,
  gain: i128 = 0,
}

// The gain over the rivals adds up in the same way, but a strip at a time. So `known` keeps each
// length's latest, to carry on from. For each `start`, ask about the narrower classes first.
fn Strips.class_gain(
  self,
  chosen: [Size],
  prices: [Int?],
  start: Size,
  end: Size,
  edit known: [LengthGain],
) -> i128 {
  others = @rivals else return 0
  var gain: i128 = 0, shorter: i128 = 0
  for i, at in chosen {
    offered = worth(@candidates[at].class.ordered, prices[i] else continue)
    if offered <= shorter { continue }
    edit part = known[i]
    if (part.shorter, part.offered, part.start) != (shorter, offered, start) {
      part = LengthGain { shorter, offered, start, end: start }
    }

    for strip in part.end..end {
      part.gain += others.gain(at, strip, offered) - others.gain(at, strip, shorter)
    }

    part.end = end
    gain += part.gain
    shorter = offered
  }

  gain
}

// Finds the best score in the table, and follows its classes back to their first edge.
fn trace_boundaries(best: [List<LastClass>]) -> (Score, List<Size>) {
  var top = Score {}, top_count = 0, top_end: Size = 0
  for count in 0..best[best.size - 1].size {
    for end, by_count in best {
      if by_count.get(count) is some(found) and found.score.beats(top) {
        (top, top_count, top_end) = (found.score, count, end)
      }
    }
  }

  var boundaries: List<Size> = [top_end]
  for count in reverse 1..=top_count { boundaries.insert(0, best[boundaries[0]][count].start) }
  (top, boundaries)
}
