// timber [FILE] --waiting-cost AMOUNT [--attempts N] [--minimum PRICES] [--keep-valuations]
//   [--unsold-value AMOUNT]
//
// Reads a table of mills, and prints the best minimum price for each attempt to sell a lot.
import cli
import io
import system
import ./kept
import ./mill { Mill }
import ./mills_csv
import ./money { Amount, Prices }
import ./report
import ./sale { Sale }
import ./terms { AttemptCount, Terms }

// Picks the minimum price for each attempt to auction a lot of timber, and prints the exact odds.
// FILE, or else standard input, is a CSV table with the columns mill,attendance,valuation,chance
// and a row for each valuation that a mill may have, such as Alder,80%,52000,1/4.
data Options {
  file: cli.FileOrDash?,
  waiting_cost: Amount,  // what it costs to wait another season
  attempts: AttemptCount = 3,  // the most times that the lot can be offered
  minimum: Prices?,  // use your own minimums, as in 52000/46000; the last is repeated
  keep_valuations: Bool,  // mills keep their valuations, so a failed sale is bad news
  unsold_value: Amount = Amount { cents: 0 },  // what the lot is worth if it's never sold
}
  where (minimum?.cents.size else 0) <= attempts,
    "--minimum has more prices than there are attempts"

Options is cli.Cli {
  file as "FILE"
  waiting_cost as "-w --waiting-cost AMOUNT"
  attempts as "-n --attempts N"
  minimum as "-m --minimum PRICES"
  keep_valuations as "-k --keep-valuations"
  unsold_value as "-u --unsold-value AMOUNT"
}

fn read_mills(file: cli.FileOrDash?) -> List<Mill> {
  bytes = io.reader_or_stdin(file?.path()).read_all()
  mills_csv.parse(bytes.utf8() else fail mills_csv.BadTable { message: "the table isn't UTF-8" })
}

fn main() -> u8 {
  options = cli.read<Options>("timber", prints_help: false) catch e {
    if e.reason is :help { return print(e.help.map(line => "{line}\n").join("")) }
    return cli.report(e)
  }

  mills = read_mills(options.file) catch e {
    return match e {
      mills_csv.BadTable(bad) => io.report(1, "timber: {system.unquoted_line(bad.message)}")
      io.Error(reason) => io.report(2, "timber: {reason}")
    }
  }

  text = report_on(mills, options) catch kept.TooLarge { valuations, fitting } {
    return cli.report(
      cli.invalid(
        "timber",
        "--attempts is too high for -k: with {valuations} valuations, at most {fitting} would fit",
      )
    )
  }

  print(text)
}

fn report_on(take mills: List<Mill>, options: Options) -> Text {
  terms = Terms {
    attempts: options.attempts,
    waiting_cost: options.waiting_cost.cents,
    unsold_value: options.unsold_value.cents,
  }

  sale = Sale.of(mills, options.keep_valuations)
  attempts = if options.minimum is some(prices) {
    sale.with_minimums(terms, prices.cents)
  } else {
    sale.best(terms)
  }

  report.write(sale, attempts, terms)
}

// Returns the exit code.
fn print(text: Str) -> u8 {
  io.with_stdout(add => add(text)) catch e { return io.report(3, "timber: output was lost: {e}") }

  0
}
