// How the table of mills is read, and what's refused in it.
import server/scenarios { CommandResult, run_command }
import ../helpers { header }
import ./tool { expect_report, with_tool }

test "a spreadsheet's table is read from standard input, whatever else it has" with scenarios {
  mills = "\u{feff}Chance,Valuation,Note,Mill,Attendance\r\n"
    + ",,,,\r\n"
    + "25%,48000,new saw,\"Fir, Inc.\",80%\r\n"
    + "1,45000.50,,Larch,1/2\r\n"
    + "75%,41000,,\"fir, inc.\",\r\n"
    + ",,as of May,,\r\n"
  expected = """
    Attempt    Minimum  If unsold
          1  45,000.50  offer it again next season
          2  41,000.00  no attempts are left

    The whole plan
      Sale                         96.00%  exactly 24/25
        to Fir, Inc.               40.00%  exactly 2/5
        to Larch                   56.00%  exactly 14/25
      No sale                       4.00%  exactly 1/25
      Expected proceeds         41,920.32  exactly 1048008/25
      Expected cost of waiting   1,000.00  exactly 1000
      Expected net value        40,920.32  exactly 1023008/25

    Attempt 1, at a minimum of 45,000.50
      Sale                      60.00%  exactly 3/5
        to Fir, Inc.            20.00%  exactly 1/5
        to Larch                40.00%  exactly 2/5
      No sale                   40.00%  exactly 2/5
      Expected proceeds      27,000.30  exactly 270003/10
      Value of trying again  34,800.05  exactly 696001/20
      Expected net value     40,920.32  exactly 1023008/25

    Attempt 2, at a minimum of 41,000.00
      Sale                      90.00%  exactly 9/10
        to Fir, Inc.            50.00%  exactly 1/2
        to Larch                40.00%  exactly 2/5
      No sale                   10.00%  exactly 1/10
      Expected proceeds      37,300.05  exactly 746001/20
      Value of trying again       0.00  exactly 0
      Expected net value     37,300.05  exactly 746001/20

    """

  with_tool(() => {
    expect run_command("--waiting-cost 2500 --attempts 2", input: mills)
      == CommandResult { stdout: expected }
  })
}

test "a valuation that's listed twice adds up, and one that can't happen doesn't count"
    with scenarios {
  mills = header
    + "Alder,3/4,50000,1/4\nAlder,,30000,1/2\nAlder,0.75,50000,1/4\nAlder,,90000,0\n"
    + "Birch,0,80000,1\n"
    + "Cedar,1/2,30000,1\n"
  expected = """
    Attempt    Minimum  If unsold
          1  50,000.00  offer it again next season
          2  30,000.00  no attempts are left

    The whole plan
      Sale                         92.19%  exactly 59/64
        to Alder                   78.52%  exactly 201/256
        to Birch                    0.00%  exactly 0
        to Cedar                   13.67%  exactly 35/256
      No sale                       7.81%  exactly 5/64
      Expected proceeds         35,156.25  exactly 140625/4
      Expected cost of waiting   2,500.00  exactly 2500
      Expected net value        32,656.25  exactly 130625/4

    Attempt 1, at a minimum of 50,000.00
      Sale                      37.50%  exactly 3/8
        to Alder                37.50%  exactly 3/8
        to Birch                 0.00%  exactly 0
        to Cedar                 0.00%  exactly 0
      No sale                   62.50%  exactly 5/8
      Expected proceeds      18,750.00  exactly 18750
      Value of trying again  22,250.00  exactly 22250
      Expected net value     32,656.25  exactly 130625/4

    Attempt 2, at a minimum of 30,000.00
      Sale                      87.50%  exactly 7/8
        to Alder                65.63%  exactly 21/32
        to Birch                 0.00%  exactly 0
        to Cedar                21.88%  exactly 7/32
      No sale                   12.50%  exactly 1/8
      Expected proceeds      26,250.00  exactly 26250
      Value of trying again       0.00  exactly 0
      Expected net value     26,250.00  exactly 26250

    """

  expect_report(mills, "-w 4000 -n 2", expected)
}

test "names that differ only in spaces and unseen characters are one mill's" with scenarios {
  mills = header
    + "Alder Creek,0.5,60000,1/4\n"
    + "alder\u{a0} creek,,52000,1/4\n"
    + "Alder Creek \u{200b},0.5,48000,1/4\n"
    + "\u{feff}Al\u{ad}der \u{2060} Creek\u{200e},,40000,1/4\n"
    + "AlderCreek,0.5,46000,1\n"
  expected = """
    Attempt    Minimum  If unsold
          1  46,000.00  offer it again next season
          2  46,000.00  no attempts are left

    The whole plan
      Sale                         90.23%  exactly 231/256
        to Alder Creek             49.22%  exactly 63/128
        to AlderCreek              41.02%  exactly 105/256
      No sale                       9.77%  exactly 25/256
      Expected proceeds         41,507.81  exactly 664125/16
      Expected cost of waiting   1,875.00  exactly 1875
      Expected net value        39,632.81  exactly 634125/16

    Attempt 1, at a minimum of 46,000.00
      Sale                      68.75%  exactly 11/16
        to Alder Creek          37.50%  exactly 3/8
        to AlderCreek           31.25%  exactly 5/16
      No sale                   31.25%  exactly 5/16
      Expected proceeds      31,625.00  exactly 31625
      Value of trying again  25,625.00  exactly 25625
      Expected net value     39,632.81  exactly 634125/16

    Attempt 2, at a minimum of 46,000.00
      Sale                      68.75%  exactly 11/16
        to Alder Creek          37.50%  exactly 3/8
        to AlderCreek           31.25%  exactly 5/16
      No sale                   31.25%  exactly 5/16
      Expected proceeds      31,625.00  exactly 31625
      Value of trying again       0.00  exactly 0
      Expected net value     31,625.00  exactly 31625

    """

  expect_report(mills, "-w 6000 -n 2", expected)
}

test "an exponent in another column is ignored" with scenarios {
  with_tool(() => {
    noted = "mill,attendance,valuation,chance,note\nAlder,1,123456.50,1,1.23E+05\n"
    ran = run_command("-w 6000 -n 1", input: noted)
    expect ran.stdout.contains("1  123,456.50  no attempts are left\n")
    expect ran == run_command("-w 6000 -n 1", input: "{header}Alder,1,123456.50,1\n")
  })
}

test "a valuation with an exponent is a mistake in the table" with scenarios {
  with_tool(() => {
    expect run_command("-w 6000", input: "{header}Alder,1,50000,1\nBirch,1,1.23E+05,1\n")
      == CommandResult {
        exit_code: 1,
        stderr: "timber: line 3: the valuation has to be an amount such as 52000 or 52000.50, "
          + "but it's \"1.23E+05\"\n",
      }
  })
}

test "a later row with another attendance is a mistake at its own line" with scenarios {
  mills = "{header}Alder,0.5,40000,1/2\nBirch,1,46000,1\nAlder,60%,52000,1/2\n"
  with_tool(mills, () => {
    expect run_command("mills.csv -w 6000") == CommandResult {
      exit_code: 1,
      stderr: "timber: line 4: the attendance for Alder isn't the same as on line 2\n",
    }
  })
}
