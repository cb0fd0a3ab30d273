// Reads the sales officer's table of mills, which has a row for each valuation.
import csv
import unicode
import ./fraction { Fraction }
import ./mill { Mill, Valuation }
import ./money
import ./ratio

const columns: List<Text> = ["mill", "attendance", "valuation", "chance"]

pub data BadTable { message: Text }

// The rows so far for one mill.
data Listing { name: Text, line: Int, attendance: Fraction, valuations: List<Valuation> = [] }

spec fn Listing.describes(self, bidder: Mill) -> Bool {
  bidder.name == @name and bidder.has_chances(@attendance, @valuations)
}

// Returns the mills in the order that they first appear.
pub fn parse(text: Str) -> List<Mill> {
  claim if read_listings(text) returns listings {
    succeeds
        == (listings.size > 0 and every listing in listings { mill.totals_one(listing.valuations) })
      and if succeeds {
        result.size == listings.size
          and every at in 0..listings.size { listings[at].describes(result[at]) }
      }
  }

  listings = read_listings(text) catch csv.ParseError(e) {
    fail at_line(e.line, e.kind.message().text())
  }

  if listings.is_empty() { fail BadTable { message: "no mills are listed" } }

  var mills = List<Mill>()
  for at, listing in listings {
    invariant mills.size == at and every done in 0..at {
      mill.totals_one(listings[done].valuations) and listings[done].describes(mills[done])
    }

    mills.push(Mill(listing.name, listing.attendance, listing.valuations) catch e {
      total = e.total.exact_text()
      fail at_line(listing.line, "the chances for {listing.name} total {total}, and not 1")
    })
  }

  mills
}

fn read_listings(text: Str) -> List<Listing> {
  var reader = csv.named_reader(text, ',')
  reader.rename_columns(name => name.trim().lower_ascii())
  for column in columns {
    if not reader.names.has(column) {
      fail BadTable { message: "the first row has to name the columns {columns.join(",")}" }
    }
  }

  var by_name = Map<Text, Listing>()
  while reader.next() {
    // A spreadsheet saves an empty row as a line of commas.
    if not reader.row.all(each => each.is_blank()) { add_row(edit by_name, reader) }
  }

  by_name.values()
}

// This is the earlier listing, if there was one, with the row's valuation added. Its attendance is
// the one on its first row, and on any later row that gives one.
spec fn Listing.adds(self, row: csv.Reader, earlier: read Listing?) -> Bool {
  added = @valuations.last() else return false
  kept = @valuations[..@valuations.size - 1]
  has_attendance = ratio.written_as(cell(row, "attendance")) is some(written)
    and written.equals(@attendance.ratio())
  money.parse(cell(row, "valuation")) == some(added.price)
    and ratio.written_as(cell(row, "chance")) == some(added.chance.ratio())
    and if earlier is some(before) {
      @name == before.name
        and @attendance == before.attendance
        and kept == before.valuations
        and (has_attendance or cell(row, "attendance") == "")
    } else {
      @name == cell(row, "mill") and has_attendance and kept.size == 0
    }
}

fn add_row(edit by_name: Map<Text, Listing>, row: csv.Reader) {
  spec mill_key = unicode.name_key(cell(row, "mill"))
  claim if succeeds {
    by_name.get(mill_key) is some(after) and after.adds(row, (old by_name).get(mill_key))
  }

  // The other mills are left alone.
  claim every other: Text {
    if other != mill_key { by_name.get(other) == (old by_name).get(other) }
  }

  name = cell(row, "mill")
  if name.is_empty() { fail at_line(row.line, "the mill has no name") }

  key = unicode.name_key(name)
  edit listing = by_name.get_or_insert_by(key, () => {
    Listing { name, line: row.line, attendance: chance_in(row, "attendance") }
  })

  // Only a mill's first row has to give its attendance.
  if cell(row, "attendance") != ""
      and chance_in(row, "attendance").compare(listing.attendance) != 0 {
    fail at_line(row.line, "the attendance for {name} isn't the same as on line {listing.line}")
  }

  price = money.parse(cell(row, "valuation"))
    else fail bad_cell(row, "valuation", "an amount such as 52000 or 52000.50")
  listing.valuations.push(Valuation { price, chance: chance_in(row, "chance") })
}

fn chance_in(row: csv.Reader, column: Str) -> Fraction {
  fraction.parse_chance(cell(row, column))
    else fail bad_cell(row, column, "from 0 to 1, written like 0.75, 75% or 3/4")
}

fn cell(row: csv.Reader, column: Str) -> Str {
  unicode.trim(row.get(column) else panic("the header has every column"))
}

fn bad_cell(row: csv.Reader, column: Str, expected: Str) -> BadTable {
  at_line(row.line, "the {column} has to be {expected}, but it's \"{cell(row, column)}\"")
}

fn at_line(line: Int, problem: Str) -> BadTable { BadTable { message: "line {line}: {problem}" } }
