import ./samples { cm, mistake_in, spaces }
import ./units { millimetre }

test "columns are found by name, and give their own units" {
  expect parse("stem, Top_in ,species,length_ft\n7,10,Fir,16.5\n") == [
    Batch {
      species: "Fir",
      grade: "",
      logs: [PastLog { length: 5_029_200_000, top: 254 * millimetre }],
    },
  ]
}

test "a file with semicolons may have decimal commas" {
  expect parse("species;length_m;top_cm\nGran;4,95;21\n")[0].logs
    == [PastLog { length: cm(495), top: cm(21) }]
}

test "every separator gives the same logs" {
  text =
    "species,length_cm,top_mm\nGran,495,210\nGran,495,210\n".replace(",", each(",", ";", "\t", "|"))
  expect parse(text)[0].logs == [PastLog { length: cm(495), top: cm(21) }; 2]
}

table Piece  | text: Str {
  commas     | ", a, b, c, d"
  semicolons | "; a; b; c; d"
  tabs       | "\ta\tb\tc\td"
  bars       | "|a|b|c|d"
  inches     | `2"`
  word       | "top_rot"
}

type Place = Int where 0 <= it <= 4
data OtherColumn { place: Place, name: [Piece?; 2], is_quoted: Bool }

test "the other columns never change what's read, whatever they're called" (
  others: List<OtherColumn>,
) {
  for separator in [",", ";", "\t", "|"] {
    var header: List<Text> = ["species", "grade", "length_cm", "top_mm"]
    var row: List<Text> = ["Fir", "A", "400", "210"]
    for other in others {
      var cell = other.name.filter_map(piece => piece?.text).join("")
      if other.is_quoted or cell.contains(separator) or cell.has('"') {
        cell = "\"{cell.replace(`"`, `""`)}\""
      }

      header.insert(other.place, cell)
      row.insert(other.place, cell)
    }

    expect parse("{header.join(separator)}\n{row.join(separator)}\n")
      == [Batch { species: "Fir", grade: "A", logs: [PastLog { length: cm(400), top: cm(21) }] }]
  }
}

test "of two separators that give the required columns, the first in the list counts" {
  (first, later) = each((",", ";"), (";", "\t"), ("\t", "|"))
  text = "species~length_m~top_cm~x^species^length_m^top_cm\nPine~5~30~x^Fir^4^20"
  expect parse(text.replace("^", first).replace("~", later))[0].species == "Fir"
}

test "a header's mistake is the same with any separator" {
  separator = each(",", ";", "\t", "|")
  (header, mistake) = each(
    ("species~length_m~notes (a, b, c; d; e)", "0: there has to be one column called top_mm"),
    (`"kind"~"length"~"top"`, "0: there's no column called species"),
    (`species~length_m~top_cm~"notes`, "1: a quoted cell has to end on the line where it starts"),
    ("species~length_m~top_cm~Species", "1: two columns have the same name"),
    ("grade~species~length_m~top_cm~grade\u{a0}", "1: two columns have the same name"),
    ("species~length_m~top_cm~length_m", "1: two columns have the same name"),
    ("species~length_m~top_cm~top_cm", "1: two columns have the same name"),
  )
  expect mistake_in(header.replace("~", separator), parse).starts_with(mistake)
}

test "no kind of space around any name changes a sample" {
  text = "~species~,~grade~,~length_cm~,~top_mm~\n~Fir~,~Saw~,400,210\n~Fir~,~,400,220"
  plain = parse(text.replace("~", ""))
  for space in spaces() {
    for gap in ["{space}", " {space} {space} "] {
      expect parse(text.replace("~", gap)) == plain
      expect mistake_in("species,length_m,top_cm\n{gap},4,20", parse) == "2: the species is blank"
    }
  }
}

test "a mistake is reported with its line" {
  header = "species,length_m,top_cm\nfir,4,20\n"
  for size in ["", "0", "-4", "four", "101"] {
    expect mistake_in("{header}fir,{size},20", parse).starts_with("3: length_m has to be a size")
  }

  expect mistake_in("{header}fir,4,1001", parse) == "3: a top can't be over 10 m across"
  expect mistake_in("{header},4,20", parse) == "3: the species is blank"
  expect mistake_in("{header}fir,4", parse).starts_with("3: ")
  expect mistake_in("", parse) == "0: there's no column called species"
  expect mistake_in("species,length,top_cm", parse).contains("one column called length_mm")
  expect mistake_in("species,length_m,top_cm,top_in", parse).contains("one column called top_mm")
}

table Note | text: Str            | is_valid: Bool {
  empty    | ""                   | true
  word     | "rot"                | true
  quoted   | `"rot, sweep"`       | true
  inches   | `"2"" deep"`         | true
  nothing  | `""`                 | true
  ditto    | `"`                  | false
  opened   | `"rot`               | false
  closed   | `deep"`              | false
  broken   | "\"rot\nand sweep\"" | false
  lone_cr  | "\"rot\rand sweep\"" | false
}

data Noted { note: Note, follows_blank_line: Bool }

test "each line gives a log, or the sample is refused at the first that doesn't" (
  heading: Note?,
  rows: List<Noted>,
  is_note_first: Bool,
  has_crs: Bool,
  is_ended: Bool,
) {
  var written = List<Text>(), logs = List<PastLog>(), bad_lines = List<Int>()
  for at, row in [Noted { note: heading else :word, follows_blank_line: false }] + rows {
    if row.follows_blank_line { written.push("") }
    cells: Text = if at == 0 { "species,length_cm,top_mm" } else { "Fir,400,{at}" }
    note = row.note.text
    written.push(if is_note_first { "{note},{cells}" } else { "{cells},{note}" })
    if at > 0 { logs.push(PastLog { length: cm(400), top: at * millimetre }) }
    if not row.note.is_valid { bad_lines.push(written.size) }
  }

  if is_ended { written.push("") }
  text = written.join(if has_crs { "\r\n" } else { "\n" })
  if bad_lines.first() is some(line) {
    expect mistake_in(text, parse).starts_with("{line}: ")
  } else {
    expect parse(text).flat_map(batch => batch.logs) == logs
  }
}
