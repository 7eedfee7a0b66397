// What may be replaced at --out, and what happens if the save fails.
import file_details
import server/scenarios {
  CommandResult, check_all_or_nothing, main_host, read_file, read_file_bytes, run_command,
  write_file,
}
import ../main { Inputs, in_empty_folder, refusal }
import ./northfork { expected_grids, header, old_grids }

fn not_grids(name: Str) -> CommandResult {
  refusal(2, "--out would overwrite {name}, which isn't a file of grids")
}

test "an input is never overwritten" with scenarios {
  name = each("harvester", "logs", "mill0")
  in_empty_folder(() => {
    command = "{northfork.inputs().write()} --out ./{name}"
    before = read_file(name)
    expect run_command(command) == refusal(2, "--out would overwrite {name}")
    expect read_file(name) == before

    for contents in ["", old_grids[..]] {
      write_file(name, contents)
      expect run_command(command) == refusal(2, "--out would overwrite {name}")
      expect read_file(name) == contents
    }
  })
}

test "a price list isn't lost when the name after --out is forgotten" with scenarios {
  lists: List<Text> = [northfork.price_list, northfork.price_list.replace("Northfork", "Birk")]
  in_empty_folder(() => {
    _ = Inputs { ..northfork.inputs(), lists }.write()
    result = run_command("--machine harvester --logs logs --out mill0 mill1")
    expect read_file("mill0") == northfork.price_list
    expect result == not_grids("mill0")
  })
}

fn check_saving_over(contents: [u8]) {
  first_line = contents.replace("\r\n", "\n").utf8_lossy().cut('\n').0
  in_empty_folder(() => {
    write_file("grids", contents)
    result = northfork.inputs().run()
    if contents.is_empty() or first_line == header or first_line == "\u{feff}{header}" {
      expect result.exit_code == 0 and read_file("grids") == expected_grids
    } else {
      expect result == not_grids("grids") and read_file_bytes("grids") == contents
    }
  })
}

test "a file is replaced only if it's empty or its first line is the header" with scenarios {
  before = each("", "\u{feff}", "\u{feff}\u{feff}", " ", "\n")
  line: Text = each(header, header[..header.size - 1], header.upper_ascii(), "")
  after = each("", "\n", "\r\n", "\r", "\r\r\n", "\rold", " \n", ",note\n")
  check_saving_over("{before}{line}{after}")
}

test "another CSV is refused, and grids that a spreadsheet has saved aren't" with scenarios {
  contents: Text = each(
    "mill,species,grade,m3\nAsh,Spruce,Saw,41\n",
    "\u{feff}{header}\r\nAsh,Spruce,Saw,430,440,444,200,400,yes,70\r\n",
  )
  check_saving_over(contents)
}

test "any bytes may follow the header's line, and none may break into it" (
  is_marked: Bool,
  kept: u8,
  rest: List<u8>,
) with scenarios {
  line: Text = if is_marked { "\u{feff}{header}\r\n" } else { "{header}\n" }
  check_saving_over(concat([line.bytes.first_items(kept), rest]))
}

test "another file is refused before an input's mistake is" with scenarios {
  in_empty_folder(() => {
    arguments = northfork.inputs().write()
    write_file("notes", "Ring the mill")
    write_file(each("harvester", "logs", "mill0"), "nonsense")
    expect run_command("{arguments} --out notes") == not_grids("notes")
  })
}

test "a file that can't be read is refused" with scenarios {
  in_empty_folder(() => {
    write_file("grids", old_grids)
    main_host()
      .run_function(() => file_details.chmod("grids", 0o200) catch _ { panic("it exists") })
    expect northfork.inputs().run() == not_grids("grids")
    expect read_file("grids") == old_grids
  })
}

test "a missing folder is reported" with scenarios {
  in_empty_folder(() => {
    expect northfork.inputs().run(out: "nowhere/grids")
      == refusal(3, "the grids weren't saved: nowhere/grids: no such file or folder")
  })
}

test "whatever fails, the grids are the old ones or the new ones" with scenarios {
  in_empty_folder(() => {
    write_file("grids", old_grids)
    check_all_or_nothing("{northfork.inputs().write()} --out grids")
  })
}
