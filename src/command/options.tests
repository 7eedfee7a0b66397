// Command lines that are wrong, or that repeat an option.
import server/scenarios { read_file, run_command, write_file }
import ../main { Inputs, in_empty_folder }
import ./northfork { old_grids }

test "a command line needs a price list, as --help says" with scenarios {
  in_empty_folder(() => {
    expect Inputs { ..northfork.inputs(), lists: [] }.run().exit_code == 2
    expect run_command("--help").stdout.contains("PRICE_LIST")
  })
}

test "a second --logs, --machine or --out is refused, however it's written" with scenarios {
  (option, again) = each(
    ("--logs", "--logs more"),
    ("--logs", "--logs=logs"),
    ("--machine", "--machine harvester"),
    ("--out", "--out other"),
    ("--out", "-o other"),
  )
  in_empty_folder(() => {
    write_file("grids", old_grids)
    write_file("more", northfork.logs)
    result = northfork.inputs().run(again)
    expect result.exit_code == 2 and result.stdout == ""
    expect result.stderr.contains("{option} was given twice")
    expect read_file("grids") == old_grids and read_file("other") is none
  })
}

test "a second --together changes nothing" with scenarios {
  in_empty_folder(() => {
    once = northfork.inputs().run("--together")
    expect once.exit_code == 0
    expect run_command("--together {northfork.inputs().write()} --out grids --together") == once
  })
}
