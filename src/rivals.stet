// What the other products' grids pay for one product's past logs, arranged so that the search can
// ask about a strip of diameters without visiting its logs.
import ./past_logs { PastLog }
import ./units { Distance }

// `elsewhere` is the most that another grid pays for the log.
pub data Contested { log: PastLog, elsewhere: i128 }

// For each cutting length and strip, these are the tiers of the logs that are long enough.
pub type Rivals { tiers: List<List<List<Tier>>> }

// Tiers go from cheap to dear. Each adds up the logs for which the others pay at most `worth` for
// each unit of area.
data Tier { worth: i128 = 0, area: Int = 0, value: i128 = 0 }

// `edges` are those of the strips, from 0 up, and `cuts` go from short to long.
pub fn Rivals.of(edges: [Distance], cuts: [Distance], logs: [Contested]) -> Rivals {
  // A log is first counted at the longest cut that it holds.
  var areas = List.filled(cuts.size, List.filled(edges.size - 1, Map<i128, Int>()))
  for Contested { log, elsewhere } in logs {
    held = cuts.partition_point(cut => cut <= log.length)
    above = edges.partition_point(edge => edge <= log.top)
    area = log.area()
    if held == 0 or above == edges.size or area == 0 { continue }
    areas[held - 1][above - 1].get_or_insert(elsewhere / area, 0) += area
  }

  var tiers = List<List<List<Tier>>>(), long_enough = List.filled(edges.size - 1, Map<i128, Int>())
  for strips in reverse areas {
    for strip, added in strips {
      for worth, area in added { long_enough[strip].get_or_insert(worth, 0) += area }
    }

    tiers.push(long_enough.map(tiers_of))
  }

  tiers.reverse()
  Rivals { tiers }
}

fn tiers_of(areas: Map<i128, Int>) -> List<Tier> {
  var tiers = List<Tier>(), below = Tier {}
  for (worth, area) in areas.map((key, value) => (key, value)).sorted() {
    below = Tier { worth, area: below.area + area, value: below.value + worth * area }
    tiers.push(below)
  }

  tiers
}

// Returns what the total gains if this cut is offered at `worth` in one strip. That wins the logs
// for which the others pay less.
pub fn Rivals.gain(self, cut: Size, strip: Size, worth: i128) -> i128 {
  tiers = @tiers[cut][strip]
  beaten = tiers.partition_point(tier => tier.worth < worth)
  if beaten == 0 { return 0 }
  worth * tiers[beaten - 1].area - tiers[beaten - 1].value
}
