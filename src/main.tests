// The command's input, options and exit codes. The tests of what it reports are in command/.
import server/scenarios { CommandResult, run_command, start_command, write_file }
import ./command/tool { expect_report, three_mills, two_mills, with_tool }
import ./helpers { header }

test "a table is read from a file or from standard input" with scenarios {
  expected = """
    Attempt  Minimum  If unsold
          1   100.00  no attempts are left

    The whole plan
      Sale                      75.00%  exactly 3/4
        to Alder                37.50%  exactly 3/8
        to Birch                37.50%  exactly 3/8
      No sale                   25.00%  exactly 1/4
      Expected proceeds          75.00  exactly 75
      Expected cost of waiting    0.00  exactly 0
      Expected net value         75.00  exactly 75

    Attempt 1, at a minimum of 100.00
      Sale                   75.00%  exactly 3/4
        to Alder             37.50%  exactly 3/8
        to Birch             37.50%  exactly 3/8
      No sale                25.00%  exactly 1/4
      Expected proceeds       75.00  exactly 75
      Value of trying again    0.00  exactly 0
      Expected net value      75.00  exactly 75

    """

  with_tool(() => {
    expect run_command("mills.csv -w 5 -n 1") == CommandResult { stdout: expected }
    expect run_command("-w 5 -n 1", input: two_mills) == CommandResult { stdout: expected }
    expect run_command("- -w 5 -n 1", input: two_mills) == CommandResult { stdout: expected }
  })
}

test "there are three attempts by default, and the waiting cost counts to the cent" with scenarios {
  with_tool(() => {
    text = run_command("mills.csv --waiting-cost 74.99").stdout
    expect text.contains("3   100.00  no attempts are left\n")
    expect text.contains("Value of trying again    0.01  exactly 1/100\n")
  })
}

test "an empty price, or more prices than attempts, is a wrong option" with scenarios {
  with_tool(() => {
    expect run_command("mills.csv -w 6000 -n 2 -m 52000/46000/40000") == CommandResult {
      exit_code: 2,
      stderr: "timber: --minimum has more prices than there are attempts (see --help)\n",
    }

    for prices in ["4/3/2/1", "60/", "/60", "60//50", "60/5,000", "60/5e1"] {
      refused = run_command("mills.csv -w 5 -m {prices}")
      expect refused.exit_code == 2 and refused.stdout == ""
      expect refused.stderr.starts_with("timber: --minimum has ")
    }
  })
}

test "a mistake in the table exits with 1" with scenarios {
  with_tool(() => {
    expect run_command("-w 5", input: "{header}Alder,1,60,50%\n") == CommandResult {
      exit_code: 1,
      stderr: "timber: line 2: the chances for Alder total 1/2, and not 1\n",
    }

    write_file("latin.csv", concat([header, [0xe9], ",1,60,1\n"]))
    expect run_command("latin.csv -w 5")
      == CommandResult { exit_code: 1, stderr: "timber: the table isn't UTF-8\n" }
  })
}

test "if an option is given twice, the last counts and the first isn't read" with scenarios {
  expected = """
    Attempt    Minimum  If unsold
          1  60,000.00  offer it again next season
          2  46,000.00  no attempts are left

    The whole plan
      Sale                         89.85%  exactly 35941/40000
        to Alder Creek             41.94%  exactly 167751/400000
        to Birch Brothers          24.13%  exactly 120663/500000
        to Cedar Veneer            23.78%  exactly 475643/2000000
      No sale                      10.15%  exactly 4059/40000
      Expected proceeds         46,305.67  exactly 5788209/125
      Expected cost of waiting   3,690.00  exactly 3690
      Expected net value        42,615.67  exactly 5326959/125

    Attempt 1, at a minimum of 60,000.00
      Sale                      26.20%  exactly 131/500
        to Alder Creek          16.20%  exactly 81/500
        to Birch Brothers        0.00%  exactly 0
        to Cedar Veneer         10.00%  exactly 1/10
      No sale                   73.80%  exactly 369/500
      Expected proceeds      15,720.00  exactly 15720
      Value of trying again  36,444.00  exactly 36444
      Expected net value     42,615.67  exactly 5326959/125

    Attempt 2, at a minimum of 46,000.00
      Sale                      86.25%  exactly 69/80
        to Alder Creek          34.88%  exactly 279/800
        to Birch Brothers       32.70%  exactly 327/1000
        to Cedar Veneer         18.68%  exactly 747/4000
      No sale                   13.75%  exactly 11/80
      Expected proceeds      41,444.00  exactly 41444
      Value of trying again       0.00  exactly 0
      Expected net value     41,444.00  exactly 41444

    """

  expect_report(three_mills, "-w 6e3 -n 3 -m 75000 -w 5000 -n 2 -m 60000/46000", expected)
}

test "a missing file or a wrong option exits with 2" with scenarios {
  with_tool(() => {
    expect run_command("x -w 5")
      == CommandResult { exit_code: 2, stderr: "timber: \"x\": no such file or folder\n" }

    for options in ["", "-w -1", "-w 0.001", "-w much", "-w 5 -n 0", "-w 5 -m -1"] {
      refused = run_command("mills.csv {options}")
      expect refused.exit_code == 2 and refused.stdout == ""
    }
  })
}

test "52.000 is refused, and not read as 52" with scenarios {
  with_tool(() => {
    expect run_command("-w 5", input: "{header}Alder,1,52.000,1\n").exit_code == 1
    expect run_command("mills.csv -w 5 -m 52.000").exit_code == 2
    expect run_command("mills.csv -w 52.000") == CommandResult {
      exit_code: 2,
      stderr: "timber: --waiting-cost has to be an amount such as 6000 or 6000.50 (see --help)\n",
    }
  })
}

test "an amount with an exponent is a wrong option" with scenarios {
  misfit = "has to be an amount such as 6000 or 6000.50"
  with_tool(() => {
    expect run_command("mills.csv -w 6e3")
      == CommandResult { exit_code: 2, stderr: "timber: --waiting-cost {misfit} (see --help)\n" }
    expect run_command("mills.csv -w 6000 -m 5.2E+04") == CommandResult {
      exit_code: 2,
      stderr: "timber: --minimum {misfit}, or several with slashes between (see --help)\n",
    }
  })
}

test "the unsold value is read as the waiting cost is" with scenarios {
  with_tool(() => {
    for amount in ["4.5E+04", "-1", "0.001", "52.000", "45,000", "45/40", "much"] {
      expect run_command("mills.csv -w 6000 -u {amount}") == CommandResult {
        exit_code: 2,
        stderr: "timber: --unsold-value has to be an amount such as 6000 or 6000.50 (see --help)\n",
      }
    }

    expect run_command("--help").stdout.contains("-u, --unsold-value AMOUNT")
  })
}

// The waiting cost is so high that these would be quick to run, if they weren't refused.
test "a price that's given to -n in place of -m is refused" with scenarios {
  with_tool(() => {
    for attempts in [1001, 5200] {
      refused = run_command("mills.csv -w 500 -n {attempts}")
      expect refused.exit_code == 2 and refused.stdout == ""
    }
  })
}

test "a reader that goes away ends the tool with 141" with scenarios {
  with_tool(() => {
    process = start_command("mills.csv -w 5")
    process.close_output()
    expect process.wait_for_exit(1m) == 141
  })
}
