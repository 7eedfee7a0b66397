// The tests in command/ use these helpers to run the real main on a simulated machine.
import server/scenarios { CommandResult, run_command, write_file }

pub fn in_empty_folder(scene: fn()) { scenarios.run(main, autostart: false, scene) }

// What the command's input files hold. They're called harvester, logs, mill0, mill1 and so on.
pub data Inputs { harvester: Text, lists: List<Text>, logs: Text }

// Returns the arguments that name the files.
pub fn Inputs.write(self) -> Text {
  write_file("harvester", @harvester)
  write_file("logs", @logs)
  var arguments = "--machine harvester --logs logs"
  for at, list in @lists {
    write_file("mill{at}", list)
    arguments += " mill{at}"
  }

  arguments
}

pub fn Inputs.run(self, options: Str = "", out: Str = "grids") -> CommandResult {
  run_command("{@write()} --out {out} {options}")
}

pub fn harvester_file(
  length_classes: Int = 2,
  diameter_classes: Int = 2,
  length_step: Str = "1 cm",
  diameter_step: Str = "1 cm",
  max_length: Str = "6.2 m",
  more_lines: Str = "",
) -> Text {
  """
    length classes {length_classes}
    diameter classes {diameter_classes}
    length step {length_step}
    diameter step {diameter_step}
    cutting window 4 cm
    max length {max_length}
    max diameter 60 cm
    {more_lines}
    """
}

pub fn spruce_list(mill: Str, lengths: Str, trim: Str = "10 cm", price: Int = 60) -> Text {
  """
    mill {mill}
    prices per m3
    product Spruce, Saw
    lengths {lengths}
    trim {trim}
    price {price} top from 20 cm under 40 cm
    """
}

// Each log has a length in centimetres, and a top in millimetres.
pub fn spruce_logs(sizes: [(Int, Int)]) -> Text {
  "species,length_cm,top_mm\n" + sizes.map(((length, top)) => "Spruce,{length},{top}\n").join("")
}

pub fn refusal(exit_code: u8, message: Str) -> CommandResult {
  CommandResult { exit_code, stderr: "cutting-tables: {message}\n" }
}

// The whole reports that the tests expect.
const reports = embed "reports/"

pub fn success(report_name: Str) -> CommandResult {
  report = reports.first_where(file => file.0 == "{report_name}.txt") else panic("it's in reports/")
  CommandResult { exit_code: 0, stdout: report.1.utf8_lossy() }
}
