// Reads the sales officer's table of mills, which has a row for each valuation.
import csv
import unicode
import ./fraction { Fraction }
import ./mill { Mill, Valuation }
import ./money

const columns: List<Text> = ["mill", "attendance", "valuation", "chance"]

pub data BadTable { message: Text }

// The rows so far for one mill.
data Listing { name: Text, line: Int, attendance: Fraction, valuations: List<Valuation> = [] }

// Returns the mills in the order that they first appear.
pub fn parse(text: Str) -> List<Mill> {
  listings = read_listings(text) catch csv.ParseError(e) {
    fail at_line(e.line, e.kind.message().text())
  }

  if listings.is_empty() { fail BadTable { message: "no mills are listed" } }

  var mills = List<Mill>()
  for listing in listings {
    mills.push(Mill(listing.name, listing.attendance, listing.valuations) catch e {
      total = e.total.exact_text()
      fail at_line(listing.line, "the chances for {listing.name} total {total}, and not 1")
    })
  }

  mills
}

fn read_listings(text: Str) -> List<Listing> {
  var reader = csv.named_reader(text, ',')
  reader.rename_columns(name => name.trim().lower_ascii())
  for column in columns {
    if not reader.names.has(column) {
      fail BadTable { message: "the first row has to name the columns {columns.join(",")}" }
    }
  }

  var by_name = Map<Text, Listing>()
  while reader.next() {
    // A spreadsheet saves an empty row as a line of commas.
    if not reader.row.all(each => each.is_blank()) { add_row(edit by_name, reader) }
  }

  by_name.values()
}

fn add_row(edit by_name: Map<Text, Listing>, row: csv.Reader) {
  name = cell(row, "mill")
  if name.is_empty() { fail at_line(row.line, "the mill has no name") }

  key = unicode.name_key(name)
  edit listing = by_name.get_or_insert_by(key, () => {
    Listing { name, line: row.line, attendance: chance_in(row, "attendance") }
  })

  // Only a mill's first row has to give its attendance.
  if cell(row, "attendance") != ""
      and chance_in(row, "attendance").compare(listing.attendance) != 0 {
    fail at_line(row.line, "the attendance for {name} isn't the same as on line {listing.line}")
  }

  price = money.parse(cell(row, "valuation"))
    else fail bad_cell(row, "valuation", "an amount such as 52000 or 52000.50")
  listing.valuations.push(Valuation { price, chance: chance_in(row, "chance") })
}

fn chance_in(row: csv.Reader, column: Str) -> Fraction {
  fraction.parse_chance(cell(row, column))
    else fail bad_cell(row, column, "from 0 to 1, written like 0.75, 75% or 3/4")
}

fn cell(row: csv.Reader, column: Str) -> Str {
  unicode.trim(row.get(column) else panic("the header has every column"))
}

fn bad_cell(row: csv.Reader, column: Str, expected: Str) -> BadTable {
  at_line(row.line, "the {column} has to be {expected}, but it's \"{cell(row, column)}\"")
}

fn at_line(line: Int, problem: Str) -> BadTable { BadTable { message: "line {line}: {problem}" } }
