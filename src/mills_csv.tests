import ./helpers { header }

fn summary(text: Str) -> Text {
  mills = parse(text) catch e { return e.message }
  lines = mills.map(each => {
    "{each.name}: {each.outcomes.map(outcome => "{outcome.bid} x{outcome.weight}").join(", ")}"
  })

  lines.join("; ")
}

test "a mill's rows are gathered, however its name is capitalized" {
  expect summary(header + "Alder,1/2,10,25%\nBirch,1,7.50,1\n alder ,50%,20,75%\n")
    == "Alder: -1 x4, 1000 x1, 2000 x3; Birch: 750 x1"
}

test "names match beyond ASCII, and the mills stay in the order that they first appear" {
  rows = "Öhman,1,10,1/2\nOhman,1,30,1\no\u{308}HMAN,,20,1/2\n"
  expect summary(header + rows) == "Öhman: 1000 x1, 2000 x1; Ohman: 3000 x1"
}

test "a mill that's listed twice is refused, even with a space that can't be seen in its name" {
  twin = each("Alder Creek", "Alder\u{a0}Creek", "Alder Creek\u{200b}")
  expect summary(header + "Alder Creek,0.5,60000,1\n{twin},0.5,60000,1\nBirch,0.5,46000,1\n")
    == "line 2: the chances for Alder Creek total 2, and not 1"
}

test "only a mill's first row needs its attendance" {
  expect summary(header + "Alder,1,10,1/2\nAlder,,20,1/2\n") == "Alder: 1000 x1, 2000 x1"
  expect summary(header + "Alder,,10,1/2\nAlder,1,20,1/2\n")
    == `line 2: the attendance has to be from 0 to 1, written like 0.75, 75% or 3/4, but it's ""`
  expect summary(header + "Alder,0.5,10,1/2\nAlder,0.6,20,1/2\n")
    == "line 3: the attendance for Alder isn't the same as on line 2"
}

test "a spreadsheet's file is read, with its columns in any order and others beside them" {
  text = "\u{feff}Chance, Mill,Note,Valuation,Attendance\r\n,,,,\r\n1,\"Fir, Inc.\",new,5,1\r\n"
  expect summary(text) == "Fir, Inc.: 500 x1"
}

test "other columns are ignored, even if two have one name or a row has nothing else" {
  expect summary("mill,Note,attendance,note,valuation,chance\nFir,a,1,b,5,1\n") == "Fir: 500 x1"
  expect summary("mill,attendance,valuation,chance,note\nFir,1,5,1,\n,,,,as of May\n")
    == "Fir: 500 x1"
}

test "an empty row is ignored, whatever its length, and even above the header" {
  empty = each(",,,\n", ",,\n", "  \n")
  expect summary(empty + header + "Fir,1,5,1\n") == "Fir: 500 x1"
  expect summary(header + "Fir,1,5,1\n" + empty) == "Fir: 500 x1"
}

test "a no-break space is ignored around a column's name, as it is around a cell" {
  expect summary("mill\u{a0},attendance,valuation,chance\nFir\u{a0},1,5,1\n") == "Fir: 500 x1"
}

test "a mistake is reported with its line" {
  expect summary(header + "Alder,1,10,1\n\n,1,10,1\n") == "line 4: the mill has no name"
  expect summary(header + "Alder,1,-10,1\n")
    == `line 2: the valuation has to be an amount such as 52000 or 52000.50, but it's "-10"`
  expect summary(header + "Alder,1,10,100\n")
    == `line 2: the chance has to be from 0 to 1, written like 0.75, 75% or 3/4, but it's "100"`
  expect summary(header + "Alder,1,10,1\nBirch,1,10,0.5\nBirch,1,20,0.4\n")
    == "line 3: the chances for Birch total 9/10, and not 1"
  expect summary(header + "Alder,1,52,000,1\n").starts_with("line 2: ")
  expect summary(header + "Alder,1,10,1\n" + each("Birch,1,10\n", ",,,,Birch\n"))
    == "line 3: a row has a different number of cells than the header"
}

test "a row that's only partly filled in is refused, and never skipped" {
  cells = ["Birch", "1", "20", "1"].map(filled => if each(false, true) { filled } else { "" })
  outcome = summary(header + "Alder,1,10,1\n" + cells.join(","))
  match cells.count(cell => cell != "") {
    0 => expect outcome == "Alder: 1000 x1"
    4 => expect outcome == "Alder: 1000 x1; Birch: 2000 x1"
    else => expect outcome.starts_with("line 3: ")
  }
}

test "a mistake's line counts the line breaks inside cells" {
  expect summary("note," + header + "\"a\nb\",Alder,1,10,1\n,,1,10,1\n")
    == "line 4: the mill has no name"
}

fn hidden_row_at(line: Int) -> Text {
  "line {line}: a stray quote may be hiding a row, "
    + "since a cell has a line break and a row's worth of commas"
}

test "ditto marks that would hide a row are refused, at the line where the first one is" {
  expect summary("""
    mill,attendance,valuation,chance,notes
    Alder,0.9,40000,1,phoned
    Birch,0.5,46000,1,"
    Cedar,0.5,75000,1,"

    """)
    == hidden_row_at(3)

  rows = "Alder,phoned,0.9,40000,1\r\nBirch,\",0.5,46000,1\r\nCedar,\",0.5,75000,1\r\n"
  expect summary("mill,notes,attendance,valuation,chance\r\n" + rows) == hidden_row_at(3)
}

test "a note may have several lines, or many commas, or be a ditto mark that's properly quoted" {
  rows = "Alder,1,40000,1,\"phoned, keen,\nwants fir, not pine\"\n"
    + "Birch,1,46000,1,\"fir, pine, larch, oak, ash\"\n"
    + "Cedar,1,75000,1,\"\"\"\"\n"
  expect summary("mill,attendance,valuation,chance,notes\n" + rows)
    == "Alder: 4000000 x1; Birch: 4600000 x1; Cedar: 7500000 x1"
}

test "a name that can't be seen is no name" {
  expect summary(header + each("\u{200b}", "\u{feff}", " \u{2060}") + ",1,10,1\n")
    == "line 2: the mill has no name"
}

test "a name of only soft hyphens or marks of direction is a name, and all such are one mill's" {
  name = each("\u{ad}", "\u{200e}", "\u{200f}")
  expect summary(header + "{name},1,10,1/2\n\u{200f}\u{ad},,20,1/2\n") == "{name}: 1000 x1, 2000 x1"
}

test "a table needs its header and a mill" {
  expect summary(each("", "Alder,0.5,10,1\n", "mill,valuation,chance\n"))
    == "the first row has to name the columns mill,attendance,valuation,chance"
  expect summary(header) == "no mills are listed"
  expect summary("mill,attendance,valuation,chance, Chance\nFir,1,5,1,0\n")
    == "line 1: two columns have the same name"
}

test "a damaged table is read or refused, and never crashes" (position: u8, new_byte: u8?) {
  var input = (header + "Alder,1/2,10.5,25%\n\"Birch\",1,7,1\nAlder,,20,0.75\n").into_bytes()
  index = Int(position) % input.size
  if new_byte is some(byte) { input[index] = byte } else { input.truncate(index) }
  expect summary(input.utf8_lossy()) != ""
}

// What another column may hold, or be named.
table Note | text: Str {
  empty    | ""
  spaces   | " \u{a0}"
  word     | "note"
  capitals | "Note"
  number   | "1"
  quoted   | "\"a,\nb\""
}

table Padding | text: Str {
  bare        | ""
  space       | " "
  no_break    | "\u{a0}"
}

// What a spreadsheet or an editor may add to a table.
type Clutter =
  | column(at: u8, heading: Note, filling: Note)
  | empty_row(at: u8, commas: Commas, Padding)
  | remark(at: u8, Note)
  | swap_columns(u8, u8)
  | pad_column(at: u8, Padding)

type Commas = Int where 0 <= it <= 8

// Changes the columns first, so that a remark has a cell for each.
fn cluttered(plain: Str, clutter: [Clutter]) -> Text {
  var rows = plain.lines().map(line => line.split(',').map(each => "{each}"))
  for change in clutter {
    width = rows[0].size
    match change {
      :column(at, heading, filling) => for index, edit row in rows {
        row.insert(Int(at) % (width + 1), if index == 0 { heading.text } else { filling.text })
      }
      :swap_columns(a, b) => for edit row in rows { row.swap(Int(a) % width, Int(b) % width) }
      :pad_column(at, padding) => for edit row in rows {
        edit padded = row[Int(at) % width]
        if not padded.has('"') { padded = "{padding.text}{padded}{padding.text}" }
      }
      else => {}
    }
  }

  var lines = rows.map(row => row.join(","))
  for change in clutter {
    if change is :remark(at, note) {
      cells = rows[0].map(name => if columns.has(unicode.trim(name)) { "" } else { note.text })
      lines.insert(1 + Int(at) % lines.size, cells.join(","))
    }
  }

  for change in clutter {
    if change is :empty_row(at, commas, padding) {
      lines.insert(Int(at) % (lines.size + 1), padding.text + ",".repeat(commas))
    }
  }

  lines.join("\n")
}

test "only the cells of the four columns matter" (clutter: List<Clutter>) {
  plain = header + "Alder,1/2,10,25%\nBirch,1,7.50,1\nAlder,,20,75%\n"
  expect summary(cluttered(plain, clutter)) == "Alder: -1 x4, 1000 x1, 2000 x3; Birch: 750 x1"
}

type MillCount = Int where 1 <= it <= 4
type NoteColumns = List<Size> where 1 <= it.size <= 3

// The header and a row for each mill, with a column of notes at each of these places.
fn noted_rows(mill_count: MillCount, note_columns: NoteColumns) -> List<List<Text>> {
  var rows: List<List<Text>> = [columns]
  for number in 1..=mill_count { rows.push(["Mill {number}", "1", "10", "1"]) }
  for edit row in rows {
    for at in note_columns { row.insert(at % (row.size + 1), "note") }
  }

  rows
}

// What may be typed in a cell by hand.
table StrayQuote | text: Str {
  ditto          | "\""
  opening        | "\"as above"
  closing        | "over 12\""
}

data Slip { row: u8, column: u8, quote: StrayQuote }

// The first two quotes share a column, since a row then keeps the right number of cells.
test "wherever stray quotes are typed, the table is refused or has every mill" (
  mill_count: MillCount,
  note_columns: NoteColumns,
  first: Slip,
  second: Slip,
  others: List<Slip>,
) {
  var rows = noted_rows(mill_count, note_columns)
  slips = [first, Slip { ..second, column: first.column }] + others.first_items(each(0..4))
  for slip in slips {
    edit row = rows[Int(slip.row) % rows.size]
    row[Int(slip.column) % row.size] = slip.quote.text
  }

  line_break = each("\n", "\r\n")
  text = rows.map(row => row.join(",")).join(line_break)
  lost_without_warning = (mill_count - parse(text).size) catch _ { 0 }
  expect lost_without_warning == 0
}

test "a cell is refused exactly if it has a line break and as many commas as the header" {
  var rows = noted_rows(2, List.filled(each(1..=3), Size(2)))
  rows.push(rows[0].map(_ => ""))
  width = rows[0].size
  row = each(0..rows.size)
  commas = width - each(0, 1, 2)
  line_break = each("", "\n", "\r\n", "\r")
  rows[row][each(0..width)] = "\"{",".repeat(commas)}{line_break}\""

  outcome = summary(rows.map(cells => cells.join(",")).join("\n"))
  expect (outcome == hidden_row_at(row + 1)) == (line_break != "" and commas >= width - 1)
}

// The last two only look like an a and like nothing, so they tell mills apart.
table Letter | text: Str  | plain: Str {
  small      | "a"        | "a"
  capital    | "A"        | "a"
  accented   | "Ö"        | "ö"
  in_two     | "o\u{308}" | "ö"
  cyrillic   | "\u{430}"  | "\u{430}"
  separator  | "\u{2063}" | "\u{2063}"
}

const spaces =
  " \t\n\r\u{b}\u{c}\u{85}\u{a0}\u{1680}\u{2000}\u{2009}\u{2028}\u{202f}\u{205f}\u{3000}"

const unseen = "\u{ad}\u{200b}\u{200c}\u{200d}\u{200e}\u{200f}\u{2060}\u{feff}"

type Keystroke = letter(Letter) | space(u8) | unseen(u8)

fn one_of(choices: Str, choice: u8) -> Text {
  chars = choices.char_list()
  "{chars[Int(choice) % chars.size]}"
}

// Returns the name as it's typed, and in lower case with one space between words.
fn spellings(keystrokes: [Keystroke]) -> (Text, Text) {
  var typed = "", plain = ""
  for keystroke in keystrokes {
    match keystroke {
      :letter(letter) => {
        typed += letter.text
        plain += letter.plain
      }
      :space(choice) => {
        typed += one_of(spaces, choice)
        plain += " "
      }
      :unseen(choice) => typed += one_of(unseen, choice)
    }
  }

  (typed, plain.words().list().join(" "))
}

// The second name is the plain form of the first, or of the first with a keystroke left out.
test "two names are one mill's exactly if they have the same plain form" (
  keystrokes: List<Keystroke>,
) {
  (typed, plain) = spellings(keystrokes)
  left_out = each(0..=keystrokes.size)
  (_, other) = spellings(keystrokes[..left_out] + keystrokes[min(left_out + 1, keystrokes.size)..])
  if plain == "" or other == "" { return }

  rows = "\"{typed}\",1,10,1\n{other},1,20,1\n"
  first = unicode.trim(typed)
  expect summary(header + rows)
    == if other == plain {
      "line 2: the chances for {first} total 2, and not 1"
    } else {
      "{first}: 1000 x1; {other}: 2000 x1"
    }
}
