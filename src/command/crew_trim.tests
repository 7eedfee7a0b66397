// What the harvester's `crew trim` line does to the grids and the report.
import server/scenarios { read_file, write_file }
import ../main {
  Inputs, harvester_file, in_empty_folder, refusal, spruce_list, spruce_logs, success,
}
import ./northfork { header, old_grids }

test "the crew's trim is in the CSV's cutting lengths and the report's" with scenarios {
  inputs = Inputs {
    harvester: harvester_file(more_lines: "crew trim 15 cm"),
    lists: [spruce_list("Ash", "4 5 m", trim: "10 to 25 cm")],
    logs: spruce_logs([(420, 200), (515, 300)]),
  }

  in_empty_folder(() => {
    expect inputs.run() == success("crew_trim")
    expect read_file("grids") == """
      {header}
      Ash,Spruce,Saw,400,415,419,200,400,yes,60.00
      Ash,Spruce,Saw,500,515,519,200,400,yes,60.00

      """
  })
}

test "logs that hold the mill's trim but not the crew's are lost to rounding" with scenarios {
  inputs = Inputs {
    harvester: harvester_file(more_lines: "crew trim 150 mm"),
    lists: [spruce_list("Ash", "3 4 m")],
    logs: spruce_logs([(415, 200), (414, 200), (310, 300), (309, 300)]),
  }

  in_empty_folder(() => { expect inputs.run() == success("crew_short_logs") })
}

test "every product gets the crew's trim, rounded up to the step" with scenarios {
  inputs = Inputs {
    harvester: harvester_file(length_step: "5 cm", more_lines: "crew trim 6 in"),
    lists: [spruce_list("Ash", "4 5 m"), spruce_list("Birk", "3 m", trim: "0 cm", price: 40)],
    logs: spruce_logs([(420, 200), (519, 300), (320, 300)]),
  }

  in_empty_folder(() => { expect inputs.run() == success("crew_rounded") })
}

test "lengths are chosen for the logs that hold the crew's trim" with scenarios {
  inputs = Inputs {
    harvester: harvester_file(length_classes: 1, more_lines: "crew trim 15 cm"),
    lists: [spruce_list("Ash", "3 4 m")],
    logs: spruce_logs([(412, 300), (420, 200)]),
  }

  in_empty_folder(() => { expect inputs.run() == success("crew_shorter_length") })
}

test "a length that the crew's trim makes too long for the harvester is left out" with scenarios {
  inputs = Inputs {
    harvester: harvester_file(more_lines: "crew trim 21 cm"),
    lists: [spruce_list("Ash", "5 6 m")],
    logs: spruce_logs([(630, 300), (521, 200)]),
  }

  in_empty_folder(() => { expect inputs.run() == success("crew_too_long") })
}

test "grids that are chosen together go by the crew's trim" with scenarios {
  inputs = Inputs {
    harvester: harvester_file(length_classes: 1, more_lines: "crew trim 0.15 m"),
    lists: [spruce_list("Ash", "3 5 m", trim: "5 cm"), spruce_list("Birk", "5 m", price: 80)],
    logs: spruce_logs([(515, 380), (512, 200), (315, 200)]),
  }

  in_empty_folder(() => { expect inputs.run("--together") == success("crew_together") })
}

test "a second crew trim, or a range, is refused with its line" with scenarios {
  (lines, message) = each(
    ("crew trim 15 cm\ncrew trim 20 cm", "harvester:9: this was already set on an earlier line"),
    ("crew trim 15 to 20 cm", "harvester:8: expected a unit (mm, cm, m, in or ft), but found 'to'"),
  )
  inputs = Inputs {
    harvester: harvester_file(more_lines: lines),
    lists: [spruce_list("Ash", "4 5 m")],
    logs: spruce_logs([(420, 200)]),
  }

  in_empty_folder(() => {
    write_file("grids", old_grids)
    expect inputs.run() == refusal(1, message)
    expect read_file("grids") == old_grids
  })
}

test "only a mill that needs more than the crew's trim is cut with its own" with scenarios {
  inputs = Inputs {
    harvester: harvester_file(more_lines: "crew trim 15 cm"),
    lists: [spruce_list("Ash", "4 m"), spruce_list("Birk", "4 m", trim: "20 cm")],
    logs: spruce_logs([(417, 200)]),
  }

  in_empty_folder(() => {
    expect inputs.run(each("", "--together")).exit_code == 0
    expect read_file("grids") == """
      {header}
      Ash,Spruce,Saw,400,415,419,200,400,yes,60.00
      Birk,Spruce,Saw,400,420,424,200,400,yes,60.00

      """
  })
}

test "a crew trim that holds the next ordered length takes no length away" with scenarios {
  inputs = Inputs {
    harvester: harvester_file(length_classes: 26, more_lines: "crew trim 15 cm"),
    lists: [spruce_list("Ash", "3 to 5.5 m by 10 cm", trim: "5 cm")],
    logs: spruce_logs([(315, 200)]),
  }

  in_empty_folder(() => {
    result = inputs.run(each("", "--together"))
    expect result.exit_code == 0 and not result.stdout.contains("left out")
    rows = List
      .filled_by(26, i => 300 + 10 * i)
      .map(length => "Ash,Spruce,Saw,{length},{length + 15},{length + 19},200,400,yes,60.00\n")
    expect read_file("grids") == "{header}\n{rows.join("")}"
  })
}

const close_lengths = """
  mill Ash
  prices per m3
  product Spruce, Saw
  lengths 4 4.1 4.2 m
  trim 5 cm
  price 60 top from 20 cm under 40 cm lengths 4 m
  price 50 top from 20 cm under 30 cm lengths 4.1 m
  price 70 top from 20 cm under 40 cm lengths 4.2 m
  """

test "a cell suits every length that the mill may scale its logs as" with scenarios {
  inputs = Inputs {
    harvester: harvester_file(length_classes: 3, more_lines: "crew trim 15 cm"),
    lists: [close_lengths],
    logs: spruce_logs([(435, 250), (425, 200), (415, 200), (415, 300)]),
  }

  in_empty_folder(() => { expect inputs.run() == success("crew_longer_lengths") })
}

test "rounding takes a length only if a longer one has the same cut" with scenarios {
  inputs = Inputs {
    harvester: harvester_file(
      length_classes: 3,
      length_step: "10 cm",
      more_lines: "crew trim 15 cm",
    ),
    lists: [spruce_list("Ash", "4 4.05 4.1 m", trim: "5 cm")],
    logs: spruce_logs([(430, 300), (420, 200)]),
  }

  in_empty_folder(() => { expect inputs.run() == success("crew_same_cut") })
}
