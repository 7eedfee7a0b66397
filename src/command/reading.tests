// Inputs that have mistakes in them, or are written in an unusual way.
import server/scenarios { read_file, run_command, write_file }
import ../main { Inputs, harvester_file, in_empty_folder, refusal, spruce_list, success }
import ./northfork { old_grids }

test "a mistake in any input is located, and the old grids stay" with scenarios {
  var inputs = northfork.inputs()
  in_empty_folder(() => {
    write_file("grids", old_grids)
    expect run_command("{inputs.write()} mill0 --out grids")
      == refusal(1, "mill0: the product 'Northfork: Fir, #2 Saw' is listed twice")
    expect run_command("{inputs.write()} other --out grids")
      == refusal(2, "other: no such file or folder")
    inputs.logs += "\n,,4,200"
    expect inputs.run() == refusal(1, "logs:6: the species is blank")
    inputs.lists[0] += "\nbonus 5"
    expect inputs.run() == refusal(1, "mill0:13: 'bonus 5' isn't a line that a price list can have")
    inputs.harvester = ""
    expect inputs.run() == refusal(1, "harvester: a line such as 'length classes 6' is missing")
    expect read_file("grids") == old_grids
  })
}

test "a no-break space doesn't let a product be listed twice" with scenarios {
  list = spruce_list("Ash", "4 m")
  spaced = list.replace("Ash", "Ash\u{a0}").replace("Spruce", "Spruce\u{a0}")
  in_empty_folder(() => {
    expect Inputs { ..northfork.inputs(), lists: [list, spaced] }.run()
      == refusal(1, "mill1: the product 'Ash: Spruce, Saw' is listed twice")
  })
}

fn one_mill_with(logs: Str) -> Inputs {
  Inputs { harvester: harvester_file(), lists: [spruce_list("Ash", "4 m")], logs }
}

test "ditto marks don't swallow the logs between them" with scenarios {
  logs = """
    species,length_cm,top_mm,notes
    Spruce,412,200,sweep
    Spruce,412,210,"
    Spruce,412,220,
    Spruce,412,230,rot
    Spruce,412,240,"

    """
  in_empty_folder(() => {
    write_file("grids", old_grids)
    expect one_mill_with(logs).run()
      == refusal(1, "logs:3: a quoted cell has to end on the line where it starts")
    expect read_file("grids") == old_grids
  })
}

test "a no-break space in the header doesn't hide the grades" with scenarios {
  logs = "species,grade\u{a0},length_cm,top_mm\nSpruce,Saw,412,200\nSpruce,Pulp,412,300\n"
  in_empty_folder(() => { expect one_mill_with(logs).run() == success("spaced_header") })
}

test "commas in a column's name don't hide the semicolons" with scenarios {
  logs = """
    species;length_m;top_cm;notes (rot, sweep, crook, stain, etc.)
    Spruce;4,12;23,3;
    Spruce;4,15;30;"rot; 2"" deep"

    """
  in_empty_folder(() => {
    expect one_mill_with(logs).run() == success("commas_in_header")
  })
}

test "a sample with tabs can't have decimal commas, and its blank lines are counted"
    with scenarios {
  logs = "\nspecies\tlength_cm\ttop_mm\tnote\tnote\r\nSpruce\t412\t200\ta, b\t\r\n"
    + "\r\nSpruce\t412,5\t200\t\t\r\n"
  rule = "has to be a size above 0 and up to 100 m, with at most 4 decimal places"
  in_empty_folder(() => {
    expect one_mill_with(logs).run() == refusal(1, "logs:5: length_cm {rule}, not '412,5'")
  })
}

test "a second column of grades is refused, whatever its case" with scenarios {
  logs = "species;grade;length_m;top_cm;Grade\nSpruce;Saw;4,12;20;Pulp\n"
  in_empty_folder(() => {
    expect one_mill_with(logs).run() == refusal(1, "logs:1: two columns have the same name")
  })
}
