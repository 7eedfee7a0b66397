import ./model { World }
import ./samples { cm, harvester, log, order_of, sawlogs }

// Returns the boundaries in centimetres, when both lengths have a class.
fn boundaries(machine: Machine, logs: [PastLog]) -> List<Int> {
  strips = Strips.of(order_of(sawlogs()), machine, logs)
  strips.best_boundaries([0, 1]).1.map(at => strips.edges[at] / cm(1))
}

test "with classes to spare, there's a boundary at each change of price and nowhere else" {
  expect boundaries(Machine { ..harvester(), diameter_classes: 9 }, []) == [16, 30, 40, 45, 50]
}

test "limits that are between the harvester's steps move inwards" {
  machine = Machine { ..harvester(), diameter_classes: 1, diameter_step: cm(3) }
  expect boundaries(machine, []) == [18, 48]
}

test "the sample decides which boundaries are kept" {
  machine = Machine { ..harvester(), diameter_classes: 2 }
  expect boundaries(machine, [log(500, 20), log(500, 35)]) == [16, 30, 40]
  expect boundaries(machine, [log(500, 20), log(500, 47)]) == [16, 45, 50]
}

test "a log that's too short for a premium's length doesn't keep its boundary" {
  machine = Machine { ..harvester(), diameter_classes: 2 }
  expect boundaries(machine, [log(500, 20), log(499, 35)]) == [16, 45, 50]
}

test "no classes beat the ceiling, and enough of them reach it" (world: World) {
  strips = Strips.of(world.order(), world.machine(), world.logs())
  roomy = Strips { ..strips, max_classes: strips.edges.size }
  for chosen in model.subsets(List.filled_by(strips.candidates.size, at => Size(at)), 3) {
    expect not strips.best_boundaries(chosen).0.beats(strips.ceiling(chosen))
    expect roomy.best_boundaries(chosen).0 == strips.ceiling(chosen)
  }
}
