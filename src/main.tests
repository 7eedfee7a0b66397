// The tests in command/ use these helpers to run the real main on a simulated machine.
import server/scenarios { CommandResult, read_file, run_command, write_file }
import ./command/northfork { old_grids }
import ./model { World }
import ./outputs
import ./region { Region }

pub fn in_empty_folder(scene: fn()) { scenarios.run(main, autostart: false, scene) }

// What the command's input files hold. They're called harvester, logs, mill0, mill1 and so on.
pub data Inputs { harvester: Text, lists: List<Text>, logs: Text }

// Returns the arguments that name the files.
pub fn Inputs.write(self) -> Text {
  write_file("harvester", @harvester)
  write_file("logs", @logs)
  var arguments = "--machine harvester --logs logs"
  for at, list in @lists {
    write_file("mill{at}", list)
    arguments += " mill{at}"
  }

  arguments
}

pub fn Inputs.run(self, options: Str = "", out: Str = "grids") -> CommandResult {
  run_command("{@write()} --out {out} {options}")
}

pub fn harvester_file(
  length_classes: Int = 2,
  diameter_classes: Int = 2,
  length_step: Str = "1 cm",
  diameter_step: Str = "1 cm",
  max_length: Str = "6.2 m",
  more_lines: Str = "",
) -> Text {
  """
    length classes {length_classes}
    diameter classes {diameter_classes}
    length step {length_step}
    diameter step {diameter_step}
    cutting window 4 cm
    max length {max_length}
    max diameter 60 cm
    {more_lines}
    """
}

fn with_tool(scene: fn()) {
  in_empty_folder(() => {
    _ = northfork.inputs().write()
    write_file("grids", old_grids)
    scene()
  })
}

const inputs = "--machine harvester --logs logs mill0"

pub fn refusal(exit_code: u8, message: Str) -> CommandResult {
  CommandResult { exit_code, stderr: "cutting-tables: {message}\n" }
}

test "each of several mills' products gets the model's grid and report, from its own logs" (
  drawn: [World; 3],
) with scenarios {
  worlds = drawn.map(world => world.with_machine_of(drawn[0]))
  names: List<List<Text>> = [["Holm", "Fir", "A"], ["Holm", "Fir", "B"], ["Berg", "Pine", "A"]]
  var sample = "species,grade,length_mm,top_mm\n", products = List<Text>()
  for at, world in worlds {
    (species, grade) = (names[at][1], names[at][2])
    products.push("product {species}, {grade}\n{world.product_text()}")
    for stem in world.stems {
      sample += "{species},{grade},{stem.real_length()},{stem.real_top()}\n"
    }
  }

  with_tool(() => {
    write_file("harvester", worlds[0].machine_text())
    write_file("holm", "mill Holm\n{products[0]}{products[1]}")
    write_file("berg", "mill Berg\n{products[2]}")
    write_file("logs", sample)
    result = run_command("--machine harvester --logs logs --out grids holm berg")
    expect result.exit_code == 0 and result.stderr == ""

    grids = read_file("grids") else panic("they were saved")

    // What the preferences cost is found as the crew would, by deleting them and running again.
    for mill in ["holm", "berg"] {
      list = read_file(mill) else panic("it was written")
      write_file(mill, list.lines().filter(line => not line.starts_with("prefer ")).join("\n"))
    }

    again = run_command("--machine harvester --logs logs --out grids holm berg")
    expect again.exit_code == 0 and not again.stdout.contains("preferred")
    freed_grids = read_file("grids") else panic("they were saved")

    for at, world in worlds {
      saved = outputs.check(world, names[at], grids, result.stdout)
      expect world.merit(saved.cuts, saved.edges) >= world.best_merit()

      indifferent = World { ..world, prefers: [false; 5] }
      freed = outputs.check(indifferent, names[at], freed_grids, again.stdout)
      outputs.check_preference_cost(world, names[at], saved, freed, result.stdout)
    }
  })
}

test "a mistake in any input is located, and the old grids stay" with scenarios {
  with_tool(() => {
    expect run_command("{inputs} mill0 --out grids")
      == refusal(1, "mill0: the product 'Northfork: Fir, #2 Saw' is listed twice")
    expect run_command("{inputs} other --out grids") == refusal(2, "other: no such file or folder")
    write_file("logs", "{northfork.inputs().logs}\n,,4,200")
    expect run_command("{inputs} --out grids") == refusal(1, "logs:6: the species is blank")
    write_file("mill0", "{northfork.inputs().lists[0]}\nbonus 5")
    expect run_command("{inputs} --out grids")
      == refusal(1, "mill0:13: 'bonus 5' isn't a line that a price list can have")
    write_file("harvester", "")
    expect run_command("{inputs} --out grids")
      == refusal(1, "harvester: a line such as 'length classes 6' is missing")
    expect read_file("grids") == old_grids
  })
}

test "a wrong command line is refused, and --help shows the right one" with scenarios {
  with_tool(() => {
    expect run_command("--machine harvester --logs logs --out grids").exit_code == 2
    expect run_command("--help").stdout.contains("PRICE_LIST")
  })
}

fn write_harvester(length_classes: Int, diameter_classes: Int) {
  limits = """
    length classes {length_classes}
    diameter classes {diameter_classes}
    length step 1 cm
    diameter step 1 cm
    cutting window 4 cm
    max length 6.2 m
    max diameter 60 cm
    """
  write_file("harvester", limits)
}

test "grids that are chosen together get the model's cells, losses and logs" (region: Region)
    with scenarios {
  with_tool(() => {
    write_file("harvester", region.drawn[0].machine_text())
    write_file("logs", region.sample_text())
    for at in 0..3 { write_file("mill{at}", region.list_text(at)) }
    runs = ["", "--together "].map(option => {
      result = run_command("{option}--machine harvester --logs logs --out grids mill0 mill1 mill2")
      expect result.exit_code == 0 and result.stderr == ""
      saved = read_file("grids") else panic("they were saved")
      (region.check_products(saved, result.stdout), result.stdout)
    })

    (grids, report) = runs[1]
    region.check_together(runs[0].0, grids, report)
  })
}

// The whole reports that the tests expect.
const reports = embed "reports/"

pub fn success(report_name: Str) -> CommandResult {
  report = reports.first_where(file => file.0 == "{report_name}.txt") else panic("it's in reports/")
  CommandResult { exit_code: 0, stdout: report.1.utf8_lossy() }
}

pub fn spruce_list(mill: Str, lengths: Str, trim: Str = "10 cm", price: Int = 60) -> Text {
  """
    mill {mill}
    prices per m3
    product Spruce, Saw
    lengths {lengths}
    trim {trim}
    price {price} top from 20 cm under 40 cm
    """
}

// Each log has a length in centimetres, and a top in millimetres.
pub fn spruce_logs(sizes: [(Int, Int)]) -> Text {
  "species,length_cm,top_mm\n" + sizes.map(((length, top)) => "Spruce,{length},{top}\n").join("")
}

test "ditto marks don't swallow the logs between them" with scenarios {
  sample = """
    species,length_cm,top_mm,notes
    Spruce,412,200,sweep
    Spruce,412,210,"
    Spruce,412,220,
    Spruce,412,230,rot
    Spruce,412,240,"

    """
  with_tool(() => {
    write_file("logs", sample)
    expect run_command("{inputs} --out grids")
      == refusal(1, "logs:3: a quoted cell has to end on the line where it starts")
    expect read_file("grids") == old_grids
  })
}

test "a second --logs, --machine or --out is refused, however it's written" with scenarios {
  (option, again) = each(
    ("--logs", "--logs more"),
    ("--logs", "--logs=logs"),
    ("--machine", "--machine harvester"),
    ("--out", "--out other"),
    ("--out", "-o other"),
  )
  with_tool(() => {
    write_file("more", northfork.inputs().logs)
    result = run_command("{inputs} --out grids {again}")
    expect result.exit_code == 2 and result.stdout == ""
    expect result.stderr.contains("{option} was given twice")
    expect read_file("grids") == old_grids and read_file("other") is none
  })
}

test "a second --together changes nothing" with scenarios {
  with_tool(() => {
    once = run_command("{inputs} --out grids --together")
    expect once.exit_code == 0
    expect run_command("--together {inputs} --out grids --together") == once
  })
}

fn cut_four_metres(sample: Str, more_lines: Str = "", diameter_classes: Int = 2) -> CommandResult {
  write_harvester(2, diameter_classes)
  write_file("ash", "{spruce_list("Ash", "4 m")}\n{more_lines}")
  write_file("logs", sample)
  run_command("--machine harvester --logs logs --out grids ash")
}

test "a no-break space in the header doesn't hide the grades" with scenarios {
  sample = "species,grade\u{a0},length_cm,top_mm\nSpruce,Saw,412,200\nSpruce,Pulp,412,300\n"
  with_tool(() => { expect cut_four_metres(sample) == success("spaced_header") })
}

test "a no-break space doesn't let a product be listed twice" with scenarios {
  list = spruce_list("Ash", "4 m")
  with_tool(() => {
    write_file("ash", list)
    write_file("copy", list.replace("Ash", "Ash\u{a0}").replace("Spruce", "Spruce\u{a0}"))
    expect run_command("--machine harvester --logs logs --out grids ash copy")
      == refusal(1, "copy: the product 'Ash: Spruce, Saw' is listed twice")
  })
}

test "commas in a column's name don't hide the semicolons" with scenarios {
  sample = """
    species;length_m;top_cm;notes (rot, sweep, crook, stain, etc.)
    Spruce;4,12;23,3;
    Spruce;4,15;30;"rot; 2"" deep"

    """
  with_tool(() => {
    expect cut_four_metres(sample) == success("commas_in_header")
  })
}

test "a premium that the cell carries isn't blamed for a deduction" with scenarios {
  sample = "species,length_cm,top_mm\nSpruce,412,200\nSpruce,412,300\nSpruce,412,350\n"
  with_tool(() => {
    lines = "premium 9 top from 25 cm\ndeduct 20 top from 32 cm"
    expect cut_four_metres(sample, lines, diameter_classes: 1) == success("carried_premium")
  })
}
