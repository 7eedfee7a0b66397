// One mill that orders in feet and inches. Other tests use its files when any good inputs will do.
import server/scenarios { read_file, write_file }
import ../main { Inputs, harvester_file, in_empty_folder }

pub const price_list = """
  mill Northfork
  product Fir, #2 Saw
  prices per MBF of 4.5 m3
  lengths 12 to 20 ft by 4 ft
  prefer 16 ft
  trim 6 to 12 in
  max butt 30 in
  price 500 top from 8 in under 20 in lengths 16 20 ft
  price 450 top from 6 in under 20 in lengths 12 ft
  premium 40 top from 14 in lengths 16 ft
  premium 60 if no live knots
  check No metal
  """

pub const logs = """
  species,grade,length_m,top_mm
  Fir,,3.85,170
  Fir,#2 Saw,5.05,250
  Fir,,5.05,380
  Larch,,4.0,200
  """

pub fn inputs() -> Inputs {
  harvester =
    harvester_file(diameter_step: "5 mm", max_length: "6 m", more_lines: "taper 1 in per 8 ft")
  Inputs { harvester, lists: [price_list], logs }
}

// 8 in is 203.2 mm, and 20 in is 508 mm. 500 an MBF is 111.11 a cubic metre.
pub const expected_grids = """
  mill,species,grade,ordered_cm,cut_cm,cut_under_cm,top_from_mm,top_under_mm,enabled,price_per_m3
  Northfork,Fir,#2 Saw,365.76,381,385,155,205,yes,100.00
  Northfork,Fir,#2 Saw,365.76,381,385,205,505,yes,100.00
  Northfork,Fir,#2 Saw,487.68,503,507,155,205,no,
  Northfork,Fir,#2 Saw,487.68,503,507,205,505,yes,111.11

  """

pub const header: Text = expected_grids.cut('\n').0
pub const old_grids: Text = "{header}\nold\n"

test "a price list in feet and inches becomes a metric grid" with scenarios {
  in_empty_folder(() => {
    write_file("grids", old_grids)
    result = inputs().run()
    expect result.exit_code == 0 and result.stderr == ""
    expect read_file("grids") == expected_grids
    for line in [
      "120.00  111.11  premium 40 top from 14 in lengths 16 ft",
      "longer than the harvester cuts",
      "- premium 60 if no live knots (no cell counts on it)",
      "- No metal",
      "- No product takes Larch (1 log).",
    ] {
      expect result.stdout.contains(line)
    }
  })
}

test "a size is reported even if a deduction by eye would take its whole price" with scenarios {
  hollow = Inputs { ..inputs(), lists: ["{price_list}\ndeduct 540 top from 14 in if hollow"] }
  in_empty_folder(() => {
    report = hollow.run().stdout
    expect report.lines().any(line => line.contains("355.6-508") and line.contains("pay nothing"))
    expect not report.contains("No product takes the size")
  })
}
