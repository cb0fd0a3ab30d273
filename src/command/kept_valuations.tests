// What comes of the mills' keeping their valuations, with -k.
import server/scenarios { CommandResult, run_command }
import ../helpers { header }
import ./tool { expect_report, three_mills, with_tool }

test "with -k, the best minimums fall" with scenarios {
  expected = """
    Mills keep their valuations from season to season.

    Attempt    Minimum  If unsold
          1  52,000.00  offer it again next season
          2  46,000.00  offer it again next season
          3  40,000.00  no attempts are left

    The whole plan
      Sale                         99.84%  exactly 63899/64000
        to Alder Creek             38.16%  exactly 1221147/3200000
        to Birch Brothers          35.19%  exactly 1126239/3200000
        to Cedar Veneer            26.49%  exactly 211891/800000
      No sale                       0.16%  exactly 101/64000
      Expected proceeds         50,255.26  exactly 10051051/200
      Expected cost of waiting   2,028.75  exactly 8115/4
      Expected net value        48,226.51  exactly 9645301/200

    Attempt 1, at a minimum of 52,000.00
      Sale                      72.50%  exactly 29/40
        to Alder Creek          34.88%  exactly 279/800
        to Birch Brothers       18.95%  exactly 379/2000
        to Cedar Veneer         18.68%  exactly 747/4000
      No sale                   27.50%  exactly 11/40
      Expected proceeds      37,844.00  exactly 37844
      Value of trying again  37,754.56  exactly 2076501/55
      Expected net value     48,226.51  exactly 9645301/200

    Attempt 2, at a minimum of 46,000.00
      Sale                      77.05%  exactly 339/440
        to Alder Creek           6.67%  exactly 1467/22000
        to Birch Brothers       47.40%  exactly 10429/22000
        to Cedar Veneer         22.97%  exactly 2527/11000
      No sale                   22.95%  exactly 101/440
      Expected proceeds      35,880.73  exactly 394688/11
      Value of trying again  34,301.86  exactly 3464488/101
      Expected net value     43,754.56  exactly 2406501/55

    Attempt 3, at a minimum of 40,000.00
      Sale                      97.50%  exactly 39/40
        to Alder Creek          23.00%  exactly 46467/202000
        to Birch Brothers       50.83%  exactly 102679/202000
        to Cedar Veneer         23.67%  exactly 11951/50500
      No sale                    2.50%  exactly 1/40
      Expected proceeds      40,301.86  exactly 4070488/101
      Value of trying again       0.00  exactly 0
      Expected net value     40,301.86  exactly 4070488/101

    """

  expect_report(three_mills, "-w 6000 -n 3 --keep-valuations", expected)
}

test "with -k, the plan for fresh valuations clears less than it promised" with scenarios {
  expected = """
    Mills keep their valuations from season to season.

    Attempt    Minimum  If unsold
          1  52,000.00  offer it again next season
          2  52,000.00  offer it again next season
          3  40,000.00  no attempts are left

    The whole plan
      Sale                         99.61%  exactly 25499/25600
        to Alder Creek             40.34%  exactly 2581911/6400000
        to Birch Brothers          30.42%  exactly 973389/3200000
        to Cedar Veneer            28.84%  exactly 1846061/6400000
      No sale                       0.39%  exactly 101/25600
      Expected proceeds         50,280.99  exactly 8044959/160
      Expected cost of waiting   2,596.88  exactly 20775/8
      Expected net value        47,684.12  exactly 7629459/160

    Attempt 1, at a minimum of 52,000.00
      Sale                      72.50%  exactly 29/40
        to Alder Creek          34.88%  exactly 279/800
        to Birch Brothers       18.95%  exactly 379/2000
        to Cedar Veneer         18.68%  exactly 747/4000
      No sale                   27.50%  exactly 11/40
      Expected proceeds      37,844.00  exactly 37844
      Value of trying again  35,782.25  exactly 143129/4
      Expected net value     47,684.12  exactly 7629459/160

    Attempt 2, at a minimum of 52,000.00
      Sale                      42.61%  exactly 75/176
        to Alder Creek           6.67%  exactly 1467/22000
        to Birch Brothers       12.97%  exactly 1427/11000
        to Cedar Veneer         22.97%  exactly 2527/11000
      No sale                   57.39%  exactly 101/176
      Expected proceeds      22,185.27  exactly 244038/11
      Value of trying again  34,149.19  exactly 3449068/101
      Expected net value     41,782.25  exactly 167129/4

    Attempt 3, at a minimum of 40,000.00
      Sale                      97.50%  exactly 39/40
        to Alder Creek          23.02%  exactly 232551/1010000
        to Birch Brothers       50.07%  exactly 252829/505000
        to Cedar Veneer         24.41%  exactly 2441/10000
      No sale                    2.50%  exactly 1/40
      Expected proceeds      40,149.19  exactly 4055068/101
      Value of trying again       0.00  exactly 0
      Expected net value     40,149.19  exactly 4055068/101

    """

  expect_report(three_mills, "-w 6000 -n 3 -m 52000/52000/40000 -k", expected)
}

test "with -k, each failure rules out a valuation of a mill that always comes" with scenarios {
  mills = "{header}Alder,1,60000,1/3\nAlder,,50000,1/3\nAlder,,30000,1/3\n"
  expected = """
    Mills keep their valuations from season to season.

    Attempt    Minimum  If unsold
          1  60,000.00  offer it again next season
          2  50,000.00  offer it again next season
          3  30,000.00  no attempts are left

    The whole plan
      Sale                        100.00%  exactly 1
        to Alder                  100.00%  exactly 1
      No sale                       0.00%  exactly 0
      Expected proceeds         46,666.67  exactly 140000/3
      Expected cost of waiting   2,000.00  exactly 2000
      Expected net value        44,666.67  exactly 134000/3

    Attempt 1, at a minimum of 60,000.00
      Sale                      33.33%  exactly 1/3
        to Alder                33.33%  exactly 1/3
      No sale                   66.67%  exactly 2/3
      Expected proceeds      20,000.00  exactly 20000
      Value of trying again  37,000.00  exactly 37000
      Expected net value     44,666.67  exactly 134000/3

    Attempt 2, at a minimum of 50,000.00
      Sale                      50.00%  exactly 1/2
        to Alder                50.00%  exactly 1/2
      No sale                   50.00%  exactly 1/2
      Expected proceeds      25,000.00  exactly 25000
      Value of trying again  28,000.00  exactly 28000
      Expected net value     39,000.00  exactly 39000

    Attempt 3, at a minimum of 30,000.00
      Sale                     100.00%  exactly 1
        to Alder               100.00%  exactly 1
      No sale                    0.00%  exactly 0
      Expected proceeds      30,000.00  exactly 30000
      Value of trying again       0.00  exactly 0
      Expected net value     30,000.00  exactly 30000

    """

  expect_report(mills, "-w 2000 -n 3 -k", expected)
}

test "with -k, an attempt that's sure to sell teaches nothing" with scenarios {
  mills = "{header}Alder,1,50000,1\nBirch,1,50000,1\nCedar,1/2,10000,1\n"
  expected = """
    Mills keep their valuations from season to season.

    Attempt    Minimum  If unsold
          1  50,000.00  offer it again next season
          2  50,000.00  offer it again next season
          3  10,000.00  no attempts are left

    The whole plan
      Sale                        100.00%  exactly 1
        to Alder                   50.00%  exactly 1/2
        to Birch                   50.00%  exactly 1/2
        to Cedar                    0.00%  exactly 0
      No sale                       0.00%  exactly 0
      Expected proceeds         50,000.00  exactly 50000
      Expected cost of waiting       0.00  exactly 0
      Expected net value        50,000.00  exactly 50000

    Attempt 1, at a minimum of 50,000.00
      Sale                     100.00%  exactly 1
        to Alder                50.00%  exactly 1/2
        to Birch                50.00%  exactly 1/2
        to Cedar                 0.00%  exactly 0
      No sale                    0.00%  exactly 0
      Expected proceeds      50,000.00  exactly 50000
      Value of trying again  44,000.00  exactly 44000
      Expected net value     50,000.00  exactly 50000

    Attempt 2, at a minimum of 50,000.00
      Sale                     100.00%  exactly 1
        to Alder                50.00%  exactly 1/2
        to Birch                50.00%  exactly 1/2
        to Cedar                 0.00%  exactly 0
      No sale                    0.00%  exactly 0
      Expected proceeds      50,000.00  exactly 50000
      Value of trying again  44,000.00  exactly 44000
      Expected net value     50,000.00  exactly 50000

    Attempt 3, at a minimum of 10,000.00
      Sale                     100.00%  exactly 1
        to Alder                50.00%  exactly 1/2
        to Birch                50.00%  exactly 1/2
        to Cedar                 0.00%  exactly 0
      No sale                    0.00%  exactly 0
      Expected proceeds      50,000.00  exactly 50000
      Value of trying again       0.00  exactly 0
      Expected net value     50,000.00  exactly 50000

    """

  expect_report(mills, "-w 6000 -n 3 -k", expected)
}

test "with -k, an attempt after the plan gives up is still given the failure" with scenarios {
  mills = "{header}Alder,4/5,60000,1/2\nAlder,,5000,1/2\n"
  expected = """
    Mills keep their valuations from season to season.

    Attempt    Minimum  If unsold
          1  60,000.00  give up, since waiting doesn't pay
          2  60,000.00  no attempts are left

    The whole plan
      Sale                         40.00%  exactly 2/5
        to Alder                   40.00%  exactly 2/5
      No sale                      60.00%  exactly 3/5
      Expected proceeds         24,000.00  exactly 24000
      Expected cost of waiting       0.00  exactly 0
      Expected net value        24,000.00  exactly 24000

    Attempt 1, at a minimum of 60,000.00
      Sale                      40.00%  exactly 2/5
        to Alder                40.00%  exactly 2/5
      No sale                   60.00%  exactly 3/5
      Expected proceeds      24,000.00  exactly 24000
      Value of trying again       0.00  exactly 0
      Expected net value     24,000.00  exactly 24000

    Attempt 2, at a minimum of 60,000.00, if the lot is offered again anyway
      Sale                     13.33%  exactly 2/15
        to Alder               13.33%  exactly 2/15
      No sale                  86.67%  exactly 13/15
      Expected proceeds      8,000.00  exactly 8000
      Value of trying again      0.00  exactly 0
      Expected net value     8,000.00  exactly 8000

    """

  expect_report(mills, "-w 10000 -n 2 -k", expected)
}

test "with -k, the only best minimum may be below its value of trying again" with scenarios {
  hundreds = [400, 402, 405, 408, 410, 414, 419, 424, 430, 437, 446, 457, 471, 490, 518, 569, 693]
  var mills: Text = header
  for number in 1..=5 {
    for at, price in hundreds {
      mills += "Mill {number},1,{price * 100},{if at == 0 { "0.2" } else { "0.05" }}\n"
    }
  }

  expected = """
    Mills keep their valuations from season to season.

    Attempt    Minimum  If unsold
          1  40,000.00  offer it again next season
          2  40,000.00  offer it again next season
          3  40,000.00  no attempts are left

    The whole plan
      Sale                        100.00%  exactly 1
        to Mill 1                  20.00%  exactly 1/5
        to Mill 2                  20.00%  exactly 1/5
        to Mill 3                  20.00%  exactly 1/5
        to Mill 4                  20.00%  exactly 1/5
        to Mill 5                  20.00%  exactly 1/5
      No sale                       0.00%  exactly 0
      Expected proceeds         46,293.77  exactly 92587543/2000
      Expected cost of waiting       0.00  exactly 0
      Expected net value        46,293.77  exactly 92587543/2000

    Attempt 1, at a minimum of 40,000.00
      Sale                     100.00%  exactly 1
        to Mill 1               20.00%  exactly 1/5
        to Mill 2               20.00%  exactly 1/5
        to Mill 3               20.00%  exactly 1/5
        to Mill 4               20.00%  exactly 1/5
        to Mill 5               20.00%  exactly 1/5
      No sale                    0.00%  exactly 0
      Expected proceeds      46,293.77  exactly 92587543/2000
      Value of trying again  40,293.77  exactly 80587543/2000
      Expected net value     46,293.77  exactly 92587543/2000

    Attempt 2, at a minimum of 40,000.00
      Sale                     100.00%  exactly 1
        to Mill 1               20.00%  exactly 1/5
        to Mill 2               20.00%  exactly 1/5
        to Mill 3               20.00%  exactly 1/5
        to Mill 4               20.00%  exactly 1/5
        to Mill 5               20.00%  exactly 1/5
      No sale                    0.00%  exactly 0
      Expected proceeds      46,293.77  exactly 92587543/2000
      Value of trying again  40,293.77  exactly 80587543/2000
      Expected net value     46,293.77  exactly 92587543/2000

    Attempt 3, at a minimum of 40,000.00
      Sale                     100.00%  exactly 1
        to Mill 1               20.00%  exactly 1/5
        to Mill 2               20.00%  exactly 1/5
        to Mill 3               20.00%  exactly 1/5
        to Mill 4               20.00%  exactly 1/5
        to Mill 5               20.00%  exactly 1/5
      No sale                    0.00%  exactly 0
      Expected proceeds      46,293.77  exactly 92587543/2000
      Value of trying again       0.00  exactly 0
      Expected net value     46,293.77  exactly 92587543/2000

    """

  expect_report(mills, "-w 6000 -n 3 -k", expected)
}

test "with -k, a search that's too large is refused" with scenarios {
  // Neither a valuation with no chance nor one of a mill that never comes is counted.
  mills = "{three_mills}\nCedar Veneer,,80000,0\nDogwood,0,90000,1\n"
  with_tool(() => {
    expect run_command("-w 6000 -n 9 -k", input: each(three_mills, mills)) == CommandResult {
      exit_code: 2,
      stderr: "timber: --attempts is too high for -k: with 5 valuations, at most 8 would fit "
        + "(see --help)\n",
    }

    for options in ["-n 8 -k", "-n 9 -k -m 52000", "-n 9"] {
      expect run_command("-w 6000 {options}", input: mills).exit_code == 0
    }
  })
}
