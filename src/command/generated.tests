// Generated mills and logs, whose grids and report have to be the slow models'.
import server/scenarios { read_file }
import ../main { Inputs, in_empty_folder }
import ../model { World }
import ../outputs
import ../region { Region }

test "each of several mills' products gets the model's grid and report, from its own logs" (
  drawn: [World; 3],
) with scenarios {
  worlds = drawn.map(world => world.with_machine_of(drawn[0]))
  names: List<List<Text>> = [["Holm", "Fir", "A"], ["Holm", "Fir", "B"], ["Berg", "Pine", "A"]]
  var sample = "species,grade,length_mm,top_mm\n", products = List<Text>()
  for at, world in worlds {
    (species, grade) = (names[at][1], names[at][2])
    products.push("product {species}, {grade}\n{world.product_text()}")
    for stem in world.stems {
      sample += "{species},{grade},{stem.real_length()},{stem.real_top()}\n"
    }
  }

  inputs = Inputs {
    harvester: worlds[0].machine_text(),
    lists: ["mill Holm\n{products[0]}{products[1]}", "mill Berg\n{products[2]}"],
    logs: sample,
  }

  in_empty_folder(() => {
    result = inputs.run()
    expect result.exit_code == 0 and result.stderr == ""

    grids = read_file("grids") else panic("they were saved")

    // What the preferences cost is found as the crew would, by deleting them and running again.
    lists = inputs.lists.map(
      list => list.lines().filter(line => not line.starts_with("prefer ")).join("\n")
    )
    again = Inputs { ..inputs, lists }.run()
    expect again.exit_code == 0 and not again.stdout.contains("preferred")
    freed_grids = read_file("grids") else panic("they were saved")

    for at, world in worlds {
      saved = outputs.check(world, names[at], grids, result.stdout)
      expect world.merit(saved.cuts, saved.edges) >= world.best_merit()

      indifferent = world.without_preferences()
      freed = outputs.check(indifferent, names[at], freed_grids, again.stdout)
      outputs.check_preference_cost(world, names[at], saved, freed, result.stdout)
    }
  })
}

test "grids that are chosen together get the model's cells, losses and logs" (region: Region)
    with scenarios {
  inputs = Inputs {
    harvester: region.drawn[0].machine_text(),
    lists: List.filled_by(3, at => region.list_text(at)),
    logs: region.sample_text(),
  }

  in_empty_folder(() => {
    runs = ["", "--together"].map(option => {
      result = inputs.run(option)
      expect result.exit_code == 0 and result.stderr == ""
      saved = read_file("grids") else panic("they were saved")
      (region.check_products(saved, result.stdout), result.stdout)
    })

    (grids, report) = runs[1]
    region.check_together(runs[0].0, grids, report)
  })
}
