import ./diameters { Candidate }
import ./grid { LengthClass }
import ./model
import ./samples { cm }
import ./units { Distance }

type Amount = Int where 0 <= it <= 3
type Classes = Int where 1 <= it <= 4

// Each of five lengths is bought in any of seven strips, so they often compete for the classes.
data Patchwork { prices: [[Amount?; 7]; 5], is_wanted: [Bool; 5], classes: Classes }

// The wanted lengths that have an enabled cell, and then the cells' prices times their widths.
fn Patchwork.merit(self, boundaries: [Size]) -> (Int, Int) {
  var served = Set<Int>(), coverage = 0
  for length, prices in @prices {
    for i in 1..boundaries.size {
      bought = prices[boundaries[i - 1]..boundaries[i]].filter_map(price => price)
      if bought.size < boundaries[i] - boundaries[i - 1] { continue }
      if @is_wanted[length] { served.add(length) }
      coverage += bought.size * (bought.min() else panic("a class isn't empty"))
    }
  }

  (served.size, coverage)
}

test "no other boundaries serve more of the wanted lengths, or as many and better" (
  patchwork: Patchwork,
) {
  class = LengthClass { ordered: cm(430), cut: cm(440), under: cm(444) }
  strips = Strips {
    edges: List.filled_by(8, i => Distance(i)),
    candidates: patchwork.prices.map(prices => Candidate {
      class,
      prices: prices.map(price => price.map(amount => Int(amount))),
      area_below: List.filled(8, 0),
    }),
    max_classes: patchwork.classes,
  }

  all = model.subsets(List.filled_by(8, i => Size(i)), patchwork.classes + 1)
  found = best_division(
    strips,
    [0, 1, 2, 3, 4],
    List.filled_by(5, i => Size(i)).filter(i => patchwork.is_wanted[i]),
  )
  expect found.is_exhaustive and all.has(found.boundaries)
  expect patchwork.merit(found.boundaries) == all.map(other => patchwork.merit(other)).max()
}
