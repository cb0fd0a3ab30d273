// Runs the real main on a simulated machine, for main.tests and for the tests in this folder, which
// have a file for each thing that the command does.
import server/scenarios { CommandResult, run_command }
import ../helpers { header }
import ../main

// Half the time Alder is alone, and otherwise Birch ties with its 100 and beats its 60.
pub const two_mills = "{header}Alder,1,60,50%\nAlder,,100,50%\nBirch,1/2,100,1\n"

// These are the mills in README.md.
pub const three_mills = """
  mill,attendance,valuation,chance
  Alder Creek,9/10,40000,1/2
  Alder Creek,,52000,3/10
  Alder Creek,,60000,1/5
  Birch Brothers,2/3,46000,1/2
  Birch Brothers,,52000,1/2
  Cedar Veneer,0.25,52000,0.6
  Cedar Veneer,,75000,0.4
  """

// The scene starts with the table in mills.csv.
pub fn with_tool(table_text: Str = two_mills, scene: fn()) {
  scenarios.run(main.main, autostart: false, files: [("mills.csv", table_text)], scene)
}

pub fn expect_report(table_text: Str, options: Str, expected: Str) {
  with_tool(table_text, () => {
    expect run_command("mills.csv {options}") == CommandResult { stdout: expected }
  })
}

pub fn minimums_in(report_text: Str) -> List<Text> {
  report_text.lines().filter_map(line => line.cut_text(", at a minimum of ").1.map(at => "{at}"))
}

// Returns the lines that aren't blank, with one space between words.
pub fn plain_lines(text: Str) -> List<Text> {
  text.lines().map(line => line.words().list().join(" ")).filter(line => line != "")
}
