// Reads the sales officer's table of mills, which has a row for each valuation.
import csv
import unicode
import ./fraction { Fraction }
import ./mill { Mill, Valuation }
import ./money
import ./ratio

const columns: List<Text> = ["mill", "attendance", "valuation", "chance"]

pub data BadTable { message: Text }

// A row's cells in the four columns, without the spaces around them.
data Row { line: Int, name: Text, attendance: Text, valuation: Text, chance: Text }

// The rows so far for one mill.
data Listing { name: Text, line: Int, attendance: Fraction, valuations: List<Valuation> = [] }

spec fn Listing.describes(self, bidder: Mill) -> Bool {
  bidder.name == @name and bidder.has_chances(@attendance, @valuations)
}

// Returns the mills in the order that they first appear.
pub fn parse(text: Str) -> List<Mill> {
  claim if read_listings(text) returns listings {
    succeeds
        == (listings.size > 0 and every listing in listings { mill.totals_one(listing.valuations) })
      and if succeeds {
        result.size == listings.size
          and every at in 0..listings.size { listings[at].describes(result[at]) }
      }
  }

  listings = read_listings(text) catch csv.ParseError(e) {
    fail at_line(e.line, e.kind.message().text())
  }

  if listings.is_empty() { fail BadTable { message: "no mills are listed" } }

  var mills = List<Mill>()
  for at, listing in listings {
    invariant mills.size == at and every done in 0..at {
      mill.totals_one(listings[done].valuations) and listings[done].describes(mills[done])
    }

    mills.push(Mill(listing.name, listing.attendance, listing.valuations) catch e {
      total = e.total.exact_text()
      fail at_line(listing.line, "the chances for {listing.name} total {total}, and not 1")
    })
  }

  mills
}

fn read_listings(text: Str) -> List<Listing> {
  var by_name = Map<Text, Listing>()
  for row in read_rows(text) { add_row(edit by_name, row) }
  by_name.values()
}

// Returns the rows below the header that have something in one of the four columns.
fn read_rows(text: Str) -> List<Row> {
  var reader = csv.reader(text, ',')
  if not next_filled(edit reader) { fail no_header() }

  width = reader.row.size
  refuse_hidden_row(reader, width)
  places = columns.map(column => find_column(reader, column))
  var rows = List<Row>()
  while next_filled(edit reader) {
    refuse_hidden_row(reader, width)
    if reader.row.size != width {
      fail at_line(reader.line, "a row has a different number of cells than the header")
    }

    cells = places.map(place => unicode.trim(reader.row[place]))
    if cells.all(each => each.is_blank()) { continue }

    [name, attendance, valuation, chance] = cells else panic("there are four columns")
    rows.push(Row { line: reader.line, name, attendance, valuation, chance })
  }

  rows
}

// Moves to the next row that isn't empty. A spreadsheet saves an empty row as a line of commas.
fn next_filled(edit reader: csv.Reader) -> Bool {
  while reader.next() {
    if not reader.row.all(each => each.is_blank()) { return true }
  }

  false
}

// Two stray quotes, such as ditto marks, make one cell of all that's between them. If they're in
// the same column, the row still has `width` cells, so only that cell's commas give it away.
fn refuse_hidden_row(reader: csv.Reader, width: Size) {
  if reader.row.any(cell => (cell.has('\n') or cell.has('\r')) and cell.count(",") >= width - 1) {
    fail at_line(
      reader.line,
      "a stray quote may be hiding a row, since a cell has a line break and a row's worth of commas",
    )
  }
}

fn find_column(header: csv.Reader, column: Str) -> Size {
  names = header.row.map(name => unicode.trim(name).lower_ascii())
  if names.count(name => name == column) > 1 {
    fail at_line(header.line, "two columns have the same name")
  }

  names.find(column) else fail no_header()
}

// This is the earlier listing, if there was one, with the row's valuation added. Its attendance is
// the one on its first row, and on any later row that gives one.
spec fn Listing.adds(self, row: Row, earlier: read Listing?) -> Bool {
  added = @valuations.last() else return false
  kept = @valuations[..@valuations.size - 1]
  has_attendance =
    ratio.written_as(row.attendance) is some(written) and written.equals(@attendance.ratio())
  money.parse(row.valuation) == some(added.price)
    and ratio.written_as(row.chance) == some(added.chance.ratio())
    and if earlier is some(before) {
      @name == before.name
        and @attendance == before.attendance
        and kept == before.valuations
        and (has_attendance or row.attendance == "")
    } else {
      @name == row.name and has_attendance and kept.size == 0
    }
}

// The row has a name, an amount and a chance. It has an attendance if it's its mill's first row,
// and otherwise has none or the same.
spec fn Row.is_right(self, earlier: read Listing?) -> Bool {
  has_attendance = if earlier is some(before) {
    @attendance == ""
      or (ratio.is_chance(@attendance)
        and ratio.written_as(@attendance) is some(written)
        and written.equals(before.attendance.ratio()))
  } else {
    ratio.is_chance(@attendance)
  }

  not @name.is_blank()
    and has_attendance
    and money.parse(@valuation) is not none
    and ratio.is_chance(@chance)
}

fn add_row(edit by_name: Map<Text, Listing>, row: Row) {
  spec mill_key = key_of(row.name)
  claim succeeds == row.is_right((old by_name).get(mill_key))
  claim if succeeds {
    by_name.get(mill_key) is some(after) and after.adds(row, (old by_name).get(mill_key))
  }

  // The other mills are left alone.
  claim every other: Text {
    if other != mill_key { by_name.get(other) == (old by_name).get(other) }
  }

  name = row.name
  if name.is_blank() { fail at_line(row.line, "the mill has no name") }

  key = key_of(name)
  edit listing = by_name.get_or_insert_by(key, () => {
    Listing { name, line: row.line, attendance: row.read_chance(row.attendance, "attendance") }
  })

  // Only a mill's first row has to give its attendance.
  if row.attendance != ""
      and row.read_chance(row.attendance, "attendance").compare(listing.attendance) != 0 {
    fail at_line(row.line, "the attendance for {name} isn't the same as on line {listing.line}")
  }

  price = money.parse(row.valuation)
    else fail row.bad_cell(row.valuation, "valuation", "an amount such as 52000 or 52000.50")
  listing.valuations.push(Valuation { price, chance: row.read_chance(row.chance, "chance") })
}

// Two names are one mill's if they have the same key. It leaves out soft hyphens, zero-width
// characters and marks of direction, and then has one space for each run of white space.
fn key_of(name: Str) -> Text {
  var seen = ""
  for char in name.chars {
    if char is '\u{ad}' | '\u{200b}'..='\u{200f}' | '\u{2060}' | '\u{feff}' { continue }

    if not char.is_space() {
      seen.push_char(char)
    } else if not seen.ends_with(" ") {
      seen.push(' ')
    }
  }

  unicode.name_key(seen)
}

fn Row.read_chance(self, cell: Str, column: Str) -> Fraction {
  fraction.parse_chance(cell)
    else fail @bad_cell(cell, column, "from 0 to 1, written like 0.75, 75% or 3/4")
}

fn Row.bad_cell(self, cell: Str, column: Str, expected: Str) -> BadTable {
  at_line(@line, "the {column} has to be {expected}, but it's \"{cell}\"")
}

fn no_header() -> BadTable {
  BadTable { message: "the first row has to name the columns {columns.join(",")}" }
}

fn at_line(line: Int, problem: Str) -> BadTable { BadTable { message: "line {line}: {problem}" } }
