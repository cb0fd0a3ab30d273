// Whole reports that the owner worked out, for the real main on a simulated machine.
import server/scenarios { CommandResult, run_command }
import ./command/tool { expect_report, three_mills, with_tool }
import ./helpers { header }

test "the officer's last price is repeated" with scenarios {
  expected = """
    Attempt    Minimum  If unsold
          1  55,000.00  offer it again next season
          2  45,000.50  offer it again next season
          3  45,000.50  no attempts are left

    The whole plan
      Sale                         98.60%  exactly 3155351/3200000
        to Alder Creek             45.48%  exactly 14552541/32000000
        to Birch Brothers          27.45%  exactly 10980333/40000000
        to Cedar Veneer            25.68%  exactly 41083513/160000000
      No sale                       1.40%  exactly 44649/3200000
      Expected proceeds         48,927.61  exactly 39142089029/800000
      Expected cost of waiting   5,036.85  exactly 100737/20
      Expected net value        43,890.76  exactly 35112609029/800000

    Attempt 1, at a minimum of 55,000.00
      Sale                      26.20%  exactly 131/500
        to Alder Creek          16.20%  exactly 81/500
        to Birch Brothers        0.00%  exactly 0
        to Cedar Veneer         10.00%  exactly 1/10
      No sale                   73.80%  exactly 369/500
      Expected proceeds      14,500.00  exactly 14500
      Value of trying again  39,824.88  exactly 191159423/4800
      Expected net value     43,890.76  exactly 35112609029/800000

    Attempt 2, at a minimum of 45,000.50
      Sale                      86.25%  exactly 69/80
        to Alder Creek          34.88%  exactly 279/800
        to Birch Brothers       32.70%  exactly 327/1000
        to Cedar Veneer         18.68%  exactly 747/4000
      No sale                   13.75%  exactly 11/80
      Expected proceeds      41,010.88  exactly 2460653/60
      Value of trying again  35,010.88  exactly 2100653/60
      Expected net value     45,824.88  exactly 219959423/4800

    Attempt 3, at a minimum of 45,000.50
      Sale                      86.25%  exactly 69/80
        to Alder Creek          34.88%  exactly 279/800
        to Birch Brothers       32.70%  exactly 327/1000
        to Cedar Veneer         18.68%  exactly 747/4000
      No sale                   13.75%  exactly 11/80
      Expected proceeds      41,010.88  exactly 2460653/60
      Value of trying again       0.00  exactly 0
      Expected net value     41,010.88  exactly 2460653/60

    """

  expect_report(three_mills, "-w 6000 -n 3 -m 55000/45000.50", expected)
}

test "with -k, the best minimums fall" with scenarios {
  expected = """
    Mills keep their valuations from season to season.

    Attempt    Minimum  If unsold
          1  52,000.00  offer it again next season
          2  46,000.00  offer it again next season
          3  40,000.00  no attempts are left

    The whole plan
      Sale                         99.84%  exactly 63899/64000
        to Alder Creek             38.16%  exactly 1221147/3200000
        to Birch Brothers          35.19%  exactly 1126239/3200000
        to Cedar Veneer            26.49%  exactly 211891/800000
      No sale                       0.16%  exactly 101/64000
      Expected proceeds         50,255.26  exactly 10051051/200
      Expected cost of waiting   2,028.75  exactly 8115/4
      Expected net value        48,226.51  exactly 9645301/200

    Attempt 1, at a minimum of 52,000.00
      Sale                      72.50%  exactly 29/40
        to Alder Creek          34.88%  exactly 279/800
        to Birch Brothers       18.95%  exactly 379/2000
        to Cedar Veneer         18.68%  exactly 747/4000
      No sale                   27.50%  exactly 11/40
      Expected proceeds      37,844.00  exactly 37844
      Value of trying again  37,754.56  exactly 2076501/55
      Expected net value     48,226.51  exactly 9645301/200

    Attempt 2, at a minimum of 46,000.00
      Sale                      77.05%  exactly 339/440
        to Alder Creek           6.67%  exactly 1467/22000
        to Birch Brothers       47.40%  exactly 10429/22000
        to Cedar Veneer         22.97%  exactly 2527/11000
      No sale                   22.95%  exactly 101/440
      Expected proceeds      35,880.73  exactly 394688/11
      Value of trying again  34,301.86  exactly 3464488/101
      Expected net value     43,754.56  exactly 2406501/55

    Attempt 3, at a minimum of 40,000.00
      Sale                      97.50%  exactly 39/40
        to Alder Creek          23.00%  exactly 46467/202000
        to Birch Brothers       50.83%  exactly 102679/202000
        to Cedar Veneer         23.67%  exactly 11951/50500
      No sale                    2.50%  exactly 1/40
      Expected proceeds      40,301.86  exactly 4070488/101
      Value of trying again       0.00  exactly 0
      Expected net value     40,301.86  exactly 4070488/101

    """

  expect_report(three_mills, "-w 6000 -n 3 --keep-valuations", expected)
}

test "with -k, the plan for fresh valuations clears less than it promised" with scenarios {
  expected = """
    Mills keep their valuations from season to season.

    Attempt    Minimum  If unsold
          1  52,000.00  offer it again next season
          2  52,000.00  offer it again next season
          3  40,000.00  no attempts are left

    The whole plan
      Sale                         99.61%  exactly 25499/25600
        to Alder Creek             40.34%  exactly 2581911/6400000
        to Birch Brothers          30.42%  exactly 973389/3200000
        to Cedar Veneer            28.84%  exactly 1846061/6400000
      No sale                       0.39%  exactly 101/25600
      Expected proceeds         50,280.99  exactly 8044959/160
      Expected cost of waiting   2,596.88  exactly 20775/8
      Expected net value        47,684.12  exactly 7629459/160

    Attempt 1, at a minimum of 52,000.00
      Sale                      72.50%  exactly 29/40
        to Alder Creek          34.88%  exactly 279/800
        to Birch Brothers       18.95%  exactly 379/2000
        to Cedar Veneer         18.68%  exactly 747/4000
      No sale                   27.50%  exactly 11/40
      Expected proceeds      37,844.00  exactly 37844
      Value of trying again  35,782.25  exactly 143129/4
      Expected net value     47,684.12  exactly 7629459/160

    Attempt 2, at a minimum of 52,000.00
      Sale                      42.61%  exactly 75/176
        to Alder Creek           6.67%  exactly 1467/22000
        to Birch Brothers       12.97%  exactly 1427/11000
        to Cedar Veneer         22.97%  exactly 2527/11000
      No sale                   57.39%  exactly 101/176
      Expected proceeds      22,185.27  exactly 244038/11
      Value of trying again  34,149.19  exactly 3449068/101
      Expected net value     41,782.25  exactly 167129/4

    Attempt 3, at a minimum of 40,000.00
      Sale                      97.50%  exactly 39/40
        to Alder Creek          23.02%  exactly 232551/1010000
        to Birch Brothers       50.07%  exactly 252829/505000
        to Cedar Veneer         24.41%  exactly 2441/10000
      No sale                    2.50%  exactly 1/40
      Expected proceeds      40,149.19  exactly 4055068/101
      Value of trying again       0.00  exactly 0
      Expected net value     40,149.19  exactly 4055068/101

    """

  expect_report(three_mills, "-w 6000 -n 3 -m 52000/52000/40000 -k", expected)
}

test "with -k, each failure rules out a valuation of a mill that always comes" with scenarios {
  mills = "{header}Alder,1,60000,1/3\nAlder,,50000,1/3\nAlder,,30000,1/3\n"
  expected = """
    Mills keep their valuations from season to season.

    Attempt    Minimum  If unsold
          1  60,000.00  offer it again next season
          2  50,000.00  offer it again next season
          3  30,000.00  no attempts are left

    The whole plan
      Sale                        100.00%  exactly 1
        to Alder                  100.00%  exactly 1
      No sale                       0.00%  exactly 0
      Expected proceeds         46,666.67  exactly 140000/3
      Expected cost of waiting   2,000.00  exactly 2000
      Expected net value        44,666.67  exactly 134000/3

    Attempt 1, at a minimum of 60,000.00
      Sale                      33.33%  exactly 1/3
        to Alder                33.33%  exactly 1/3
      No sale                   66.67%  exactly 2/3
      Expected proceeds      20,000.00  exactly 20000
      Value of trying again  37,000.00  exactly 37000
      Expected net value     44,666.67  exactly 134000/3

    Attempt 2, at a minimum of 50,000.00
      Sale                      50.00%  exactly 1/2
        to Alder                50.00%  exactly 1/2
      No sale                   50.00%  exactly 1/2
      Expected proceeds      25,000.00  exactly 25000
      Value of trying again  28,000.00  exactly 28000
      Expected net value     39,000.00  exactly 39000

    Attempt 3, at a minimum of 30,000.00
      Sale                     100.00%  exactly 1
        to Alder               100.00%  exactly 1
      No sale                    0.00%  exactly 0
      Expected proceeds      30,000.00  exactly 30000
      Value of trying again       0.00  exactly 0
      Expected net value     30,000.00  exactly 30000

    """

  expect_report(mills, "-w 2000 -n 3 -k", expected)
}

test "with -k, an attempt that's sure to sell teaches nothing" with scenarios {
  mills = "{header}Alder,1,50000,1\nBirch,1,50000,1\nCedar,1/2,10000,1\n"
  expected = """
    Mills keep their valuations from season to season.

    Attempt    Minimum  If unsold
          1  50,000.00  offer it again next season
          2  50,000.00  offer it again next season
          3  10,000.00  no attempts are left

    The whole plan
      Sale                        100.00%  exactly 1
        to Alder                   50.00%  exactly 1/2
        to Birch                   50.00%  exactly 1/2
        to Cedar                    0.00%  exactly 0
      No sale                       0.00%  exactly 0
      Expected proceeds         50,000.00  exactly 50000
      Expected cost of waiting       0.00  exactly 0
      Expected net value        50,000.00  exactly 50000

    Attempt 1, at a minimum of 50,000.00
      Sale                     100.00%  exactly 1
        to Alder                50.00%  exactly 1/2
        to Birch                50.00%  exactly 1/2
        to Cedar                 0.00%  exactly 0
      No sale                    0.00%  exactly 0
      Expected proceeds      50,000.00  exactly 50000
      Value of trying again  44,000.00  exactly 44000
      Expected net value     50,000.00  exactly 50000

    Attempt 2, at a minimum of 50,000.00
      Sale                     100.00%  exactly 1
        to Alder                50.00%  exactly 1/2
        to Birch                50.00%  exactly 1/2
        to Cedar                 0.00%  exactly 0
      No sale                    0.00%  exactly 0
      Expected proceeds      50,000.00  exactly 50000
      Value of trying again  44,000.00  exactly 44000
      Expected net value     50,000.00  exactly 50000

    Attempt 3, at a minimum of 10,000.00
      Sale                     100.00%  exactly 1
        to Alder                50.00%  exactly 1/2
        to Birch                50.00%  exactly 1/2
        to Cedar                 0.00%  exactly 0
      No sale                    0.00%  exactly 0
      Expected proceeds      50,000.00  exactly 50000
      Value of trying again       0.00  exactly 0
      Expected net value     50,000.00  exactly 50000

    """

  expect_report(mills, "-w 6000 -n 3 -k", expected)
}

test "with -k, an attempt after the plan gives up is still given the failure" with scenarios {
  mills = "{header}Alder,4/5,60000,1/2\nAlder,,5000,1/2\n"
  expected = """
    Mills keep their valuations from season to season.

    Attempt    Minimum  If unsold
          1  60,000.00  give up, since waiting doesn't pay
          2  60,000.00  no attempts are left

    The whole plan
      Sale                         40.00%  exactly 2/5
        to Alder                   40.00%  exactly 2/5
      No sale                      60.00%  exactly 3/5
      Expected proceeds         24,000.00  exactly 24000
      Expected cost of waiting       0.00  exactly 0
      Expected net value        24,000.00  exactly 24000

    Attempt 1, at a minimum of 60,000.00
      Sale                      40.00%  exactly 2/5
        to Alder                40.00%  exactly 2/5
      No sale                   60.00%  exactly 3/5
      Expected proceeds      24,000.00  exactly 24000
      Value of trying again       0.00  exactly 0
      Expected net value     24,000.00  exactly 24000

    Attempt 2, at a minimum of 60,000.00, if the lot is offered again anyway
      Sale                     13.33%  exactly 2/15
        to Alder               13.33%  exactly 2/15
      No sale                  86.67%  exactly 13/15
      Expected proceeds      8,000.00  exactly 8000
      Value of trying again      0.00  exactly 0
      Expected net value     8,000.00  exactly 8000

    """

  expect_report(mills, "-w 10000 -n 2 -k", expected)
}

test "with -k, a search that's too large is refused" with scenarios {
  // Neither a valuation with no chance nor one of a mill that never comes is counted.
  mills = "{three_mills}\nCedar Veneer,,80000,0\nDogwood,0,90000,1\n"
  with_tool(() => {
    expect run_command("-w 6000 -n 9 -k", input: each(three_mills, mills)) == CommandResult {
      exit_code: 2,
      stderr: "timber: --attempts is too high for -k: with 5 valuations, at most 8 would fit "
        + "(see --help)\n",
    }

    for options in ["-n 8 -k", "-n 9 -k -m 52000", "-n 9"] {
      expect run_command("-w 6000 {options}", input: mills).exit_code == 0
    }
  })
}

test "a lot that's worth 45,000 unsold has a minimum of 52,000" with scenarios {
  expected = """
    Attempt    Minimum  If unsold
          1  52,000.00  no attempts are left

    The whole plan
      Sale                         72.50%  exactly 29/40
        to Alder Creek             34.88%  exactly 279/800
        to Birch Brothers          18.95%  exactly 379/2000
        to Cedar Veneer            18.68%  exactly 747/4000
      No sale                      27.50%  exactly 11/40
      Expected proceeds         37,844.00  exactly 37844
      Expected cost of waiting       0.00  exactly 0
      Expected unsold value     12,375.00  exactly 12375
      Expected net value        50,219.00  exactly 50219

    Attempt 1, at a minimum of 52,000.00
      Sale                    72.50%  exactly 29/40
        to Alder Creek        34.88%  exactly 279/800
        to Birch Brothers     18.95%  exactly 379/2000
        to Cedar Veneer       18.68%  exactly 747/4000
      No sale                 27.50%  exactly 11/40
      Expected proceeds    37,844.00  exactly 37844
      Value if unsold      45,000.00  exactly 45000
      Expected net value   50,219.00  exactly 50219

    """

  expect_report(three_mills, "-w 6000 -n 1 -u 45000", expected)
}

test "the unsold value counts once, after the last attempt" with scenarios {
  expected = """
    Attempt    Minimum  If unsold
          1  52,000.00  offer it again next season
          2  52,000.00  offer it again next season
          3  52,000.00  no attempts are left

    The whole plan
      Sale                         97.92%  exactly 62669/64000
        to Alder Creek             47.10%  exactly 602919/1280000
        to Birch Brothers          25.59%  exactly 819019/3200000
        to Cedar Veneer            25.22%  exactly 1614267/6400000
      No sale                       2.08%  exactly 1331/64000
      Expected proceeds         51,113.05  exactly 20445221/400
      Expected cost of waiting   2,103.75  exactly 8415/4
      Expected unsold value        894.28  exactly 114467331/128000
      Expected net value        49,903.58  exactly 6387658051/128000

    Attempt 1, at a minimum of 52,000.00
      Sale                    72.50%  exactly 29/40
        to Alder Creek        34.88%  exactly 279/800
        to Birch Brothers     18.95%  exactly 379/2000
        to Cedar Veneer       18.68%  exactly 747/4000
      No sale                 27.50%  exactly 11/40
      Expected proceeds    37,844.00  exactly 37844
      Value if unsold      43,853.01  exactly 140329641/3200
      Expected net value   49,903.58  exactly 6387658051/128000

    Attempt 2, at a minimum of 52,000.00
      Sale                    72.50%  exactly 29/40
        to Alder Creek        34.88%  exactly 279/800
        to Birch Brothers     18.95%  exactly 379/2000
        to Cedar Veneer       18.68%  exactly 747/4000
      No sale                 27.50%  exactly 11/40
      Expected proceeds    37,844.00  exactly 37844
      Value if unsold      43,669.14  exactly 3493531/80
      Expected net value   49,853.01  exactly 159529641/3200

    Attempt 3, at a minimum of 52,000.00
      Sale                    72.50%  exactly 29/40
        to Alder Creek        34.88%  exactly 279/800
        to Birch Brothers     18.95%  exactly 379/2000
        to Cedar Veneer       18.68%  exactly 747/4000
      No sale                 27.50%  exactly 11/40
      Expected proceeds    37,844.00  exactly 37844
      Value if unsold      43,000.50  exactly 86001/2
      Expected net value   49,669.14  exactly 3973531/80

    """

  expect_report(three_mills, "-w 6000 -n 3 --unsold-value 43000.50", expected)
}

test "with -k, the unsold value counts only if every attempt fails" with scenarios {
  expected = """
    Mills keep their valuations from season to season.

    Attempt    Minimum  If unsold
          1  75,000.00  offer it again next season
          2  60,000.00  offer it again next season
          3  52,000.00  no attempts are left

    The whole plan
      Sale                         78.06%  exactly 15611/20000
        to Alder Creek             31.96%  exactly 51129/160000
        to Birch Brothers          15.54%  exactly 24859/160000
        to Cedar Veneer            30.56%  exactly 489/1600
      No sale                      21.95%  exactly 4389/20000
      Expected proceeds         44,684.70  exactly 446847/10
      Expected cost of waiting   1,576.50  exactly 3153/2
      Expected unsold value      9,436.35  exactly 188727/20
      Expected net value        52,544.55  exactly 1050891/20

    Attempt 1, at a minimum of 75,000.00
      Sale                    10.00%  exactly 1/10
        to Alder Creek         0.00%  exactly 0
        to Birch Brothers      0.00%  exactly 0
        to Cedar Veneer       10.00%  exactly 1/10
      No sale                 90.00%  exactly 9/10
      Expected proceeds     7,500.00  exactly 7500
      Value if unsold      50,049.50  exactly 100099/2
      Expected net value   52,544.55  exactly 1050891/20

    Attempt 2, at a minimum of 60,000.00
      Sale                    24.83%  exactly 149/600
        to Alder Creek        16.50%  exactly 33/200
        to Birch Brothers      0.00%  exactly 0
        to Cedar Veneer        8.33%  exactly 1/12
      No sale                 75.17%  exactly 451/600
      Expected proceeds    14,900.00  exactly 14900
      Value if unsold      48,092.46  exactly 21689700/451
      Expected net value   51,049.50  exactly 102099/2

    Attempt 3, at a minimum of 52,000.00
      Sale                    67.56%  exactly 277/410
        to Alder Creek        25.29%  exactly 9123/36080
        to Birch Brothers     22.97%  exactly 24859/108240
        to Cedar Veneer       19.31%  exactly 95/492
      No sale                 32.44%  exactly 133/410
      Expected proceeds    35,143.68  exactly 15849800/451
      Value if unsold      43,000.00  exactly 43000
      Expected net value   49,092.46  exactly 22140700/451

    """

  expect_report(three_mills, "-w 1000 -n 3 -k -u 43000", expected)
}

test "the plan gives up if waiting would only equal the unsold value" with scenarios {
  mills = "{header}Alder,1/2,50000,1\n"
  expected = """
    Attempt    Minimum  If unsold
          1  50,000.00  give up, since waiting doesn't pay
          2  50,000.00  no attempts are left

    The whole plan
      Sale                         50.00%  exactly 1/2
        to Alder                   50.00%  exactly 1/2
      No sale                      50.00%  exactly 1/2
      Expected proceeds         25,000.00  exactly 25000
      Expected cost of waiting       0.00  exactly 0
      Expected unsold value     15,000.00  exactly 15000
      Expected net value        40,000.00  exactly 40000

    Attempt 1, at a minimum of 50,000.00
      Sale                   50.00%  exactly 1/2
        to Alder             50.00%  exactly 1/2
      No sale                50.00%  exactly 1/2
      Expected proceeds   25,000.00  exactly 25000
      Value if unsold     30,000.00  exactly 30000
      Expected net value  40,000.00  exactly 40000

    Attempt 2, at a minimum of 50,000.00, if the lot is offered again anyway
      Sale                   50.00%  exactly 1/2
        to Alder             50.00%  exactly 1/2
      No sale                50.00%  exactly 1/2
      Expected proceeds   25,000.00  exactly 25000
      Value if unsold     30,000.00  exactly 30000
      Expected net value  40,000.00  exactly 40000

    """

  expect_report(mills, "-w 10000 -n 2 -u 30000", expected)
}

test "the officer's prices are used even below the unsold value" with scenarios {
  expected = """
    Attempt    Minimum  If unsold
          1  60,000.00  give up, since waiting doesn't pay
          2  40,000.00  no attempts are left

    The whole plan
      Sale                         26.20%  exactly 131/500
        to Alder Creek             16.20%  exactly 81/500
        to Birch Brothers           0.00%  exactly 0
        to Cedar Veneer            10.00%  exactly 1/10
      No sale                      73.80%  exactly 369/500
      Expected proceeds         15,720.00  exactly 15720
      Expected cost of waiting       0.00  exactly 0
      Expected unsold value     33,210.00  exactly 33210
      Expected net value        48,930.00  exactly 48930

    Attempt 1, at a minimum of 60,000.00
      Sale                    26.20%  exactly 131/500
        to Alder Creek        16.20%  exactly 81/500
        to Birch Brothers      0.00%  exactly 0
        to Cedar Veneer       10.00%  exactly 1/10
      No sale                 73.80%  exactly 369/500
      Expected proceeds    15,720.00  exactly 15720
      Value if unsold      45,000.00  exactly 45000
      Expected net value   48,930.00  exactly 48930

    Attempt 2, at a minimum of 40,000.00, if the lot is offered again anyway
      Sale                    97.50%  exactly 39/40
        to Alder Creek        46.13%  exactly 369/800
        to Birch Brothers     32.70%  exactly 327/1000
        to Cedar Veneer       18.68%  exactly 747/4000
      No sale                  2.50%  exactly 1/40
      Expected proceeds    43,344.00  exactly 43344
      Value if unsold      45,000.00  exactly 45000
      Expected net value   44,469.00  exactly 44469

    """

  expect_report(three_mills, "-w 1000 -n 2 -m 60000/40000 -u 45000", expected)
}

test "the unsold value has its row even if the lot is sure to sell" with scenarios {
  mills = "{header}Alder,1,50000,1\nBirch,1,50000,1\nCedar,1/2,20000,1/2\nCedar,,30000,1/2\n"
  expected = """
    Attempt    Minimum  If unsold
          1  30,000.00  no attempts are left

    The whole plan
      Sale                        100.00%  exactly 1
        to Alder                   50.00%  exactly 1/2
        to Birch                   50.00%  exactly 1/2
        to Cedar                    0.00%  exactly 0
      No sale                       0.00%  exactly 0
      Expected proceeds         50,000.00  exactly 50000
      Expected cost of waiting       0.00  exactly 0
      Expected unsold value          0.00  exactly 0
      Expected net value        50,000.00  exactly 50000

    Attempt 1, at a minimum of 30,000.00
      Sale                  100.00%  exactly 1
        to Alder             50.00%  exactly 1/2
        to Birch             50.00%  exactly 1/2
        to Cedar              0.00%  exactly 0
      No sale                 0.00%  exactly 0
      Expected proceeds   50,000.00  exactly 50000
      Value if unsold     30,000.00  exactly 30000
      Expected net value  50,000.00  exactly 50000

    """

  expect_report(mills, "-w 6000 -n 1 -u 30000", expected)
}

test "an unsold value of 0 leaves the report as it is" with scenarios {
  expected = """
    Mills keep their valuations from season to season.

    Attempt    Minimum  If unsold
          1  52,000.00  offer it again next season
          2  40,000.00  no attempts are left

    The whole plan
      Sale                         99.31%  exactly 1589/1600
        to Alder Creek             42.33%  exactly 33867/80000
        to Birch Brothers          31.99%  exactly 25589/80000
        to Cedar Veneer            24.99%  exactly 9997/40000
      No sale                       0.69%  exactly 11/1600
      Expected proceeds         49,043.70  exactly 490437/10
      Expected cost of waiting   1,650.00  exactly 1650
      Expected net value        47,393.70  exactly 473937/10

    Attempt 1, at a minimum of 52,000.00
      Sale                      72.50%  exactly 29/40
        to Alder Creek          34.88%  exactly 279/800
        to Birch Brothers       18.95%  exactly 379/2000
        to Cedar Veneer         18.68%  exactly 747/4000
      No sale                   27.50%  exactly 11/40
      Expected proceeds      37,844.00  exactly 37844
      Value of trying again  34,726.18  exactly 381988/11
      Expected net value     47,393.70  exactly 473937/10

    Attempt 2, at a minimum of 40,000.00
      Sale                      97.50%  exactly 39/40
        to Alder Creek          27.12%  exactly 5967/22000
        to Birch Brothers       47.40%  exactly 10429/22000
        to Cedar Veneer         22.97%  exactly 2527/11000
      No sale                    2.50%  exactly 1/40
      Expected proceeds      40,726.18  exactly 447988/11
      Value of trying again       0.00  exactly 0
      Expected net value     40,726.18  exactly 447988/11

    """

  expect_report(three_mills, each("-w 6000 -n 2 -k -u 0", "-w 6000 -n 2 -k"), expected)
}

test "names that differ only in spaces and unseen characters are one mill's" with scenarios {
  mills = header
    + "Alder Creek,0.5,60000,1/4\n"
    + "alder\u{a0} creek,,52000,1/4\n"
    + "Alder Creek \u{200b},0.5,48000,1/4\n"
    + "\u{feff}Al\u{ad}der \u{2060} Creek\u{200e},,40000,1/4\n"
    + "AlderCreek,0.5,46000,1\n"
  expected = """
    Attempt    Minimum  If unsold
          1  46,000.00  offer it again next season
          2  46,000.00  no attempts are left

    The whole plan
      Sale                         90.23%  exactly 231/256
        to Alder Creek             49.22%  exactly 63/128
        to AlderCreek              41.02%  exactly 105/256
      No sale                       9.77%  exactly 25/256
      Expected proceeds         41,507.81  exactly 664125/16
      Expected cost of waiting   1,875.00  exactly 1875
      Expected net value        39,632.81  exactly 634125/16

    Attempt 1, at a minimum of 46,000.00
      Sale                      68.75%  exactly 11/16
        to Alder Creek          37.50%  exactly 3/8
        to AlderCreek           31.25%  exactly 5/16
      No sale                   31.25%  exactly 5/16
      Expected proceeds      31,625.00  exactly 31625
      Value of trying again  25,625.00  exactly 25625
      Expected net value     39,632.81  exactly 634125/16

    Attempt 2, at a minimum of 46,000.00
      Sale                      68.75%  exactly 11/16
        to Alder Creek          37.50%  exactly 3/8
        to AlderCreek           31.25%  exactly 5/16
      No sale                   31.25%  exactly 5/16
      Expected proceeds      31,625.00  exactly 31625
      Value of trying again       0.00  exactly 0
      Expected net value     31,625.00  exactly 31625

    """

  expect_report(mills, "-w 6000 -n 2", expected)
}

test "every attempt after the plan first gives up is titled as one offered anyway" with scenarios {
  expected = """
    Attempt    Minimum  If unsold
          1  52,000.00  give up, since waiting doesn't pay
          2  80,000.00  offer it again next season
          3  52,000.00  no attempts are left

    The whole plan
      Sale                         72.50%  exactly 29/40
        to Alder Creek             34.88%  exactly 279/800
        to Birch Brothers          18.95%  exactly 379/2000
        to Cedar Veneer            18.68%  exactly 747/4000
      No sale                      27.50%  exactly 11/40
      Expected proceeds         37,844.00  exactly 37844
      Expected cost of waiting       0.00  exactly 0
      Expected unsold value     11,000.00  exactly 11000
      Expected net value        48,844.00  exactly 48844

    Attempt 1, at a minimum of 52,000.00
      Sale                    72.50%  exactly 29/40
        to Alder Creek        34.88%  exactly 279/800
        to Birch Brothers     18.95%  exactly 379/2000
        to Cedar Veneer       18.68%  exactly 747/4000
      No sale                 27.50%  exactly 11/40
      Expected proceeds    37,844.00  exactly 37844
      Value if unsold      40,000.00  exactly 40000
      Expected net value   48,844.00  exactly 48844

    Attempt 2, at a minimum of 80,000.00, if the lot is offered again anyway
      Sale                     0.00%  exactly 0
        to Alder Creek         0.00%  exactly 0
        to Birch Brothers      0.00%  exactly 0
        to Cedar Veneer        0.00%  exactly 0
      No sale                100.00%  exactly 1
      Expected proceeds         0.00  exactly 0
      Value if unsold      42,844.00  exactly 42844
      Expected net value   42,844.00  exactly 42844

    Attempt 3, at a minimum of 52,000.00, if the lot is offered again anyway
      Sale                    72.50%  exactly 29/40
        to Alder Creek        34.88%  exactly 279/800
        to Birch Brothers     18.95%  exactly 379/2000
        to Cedar Veneer       18.68%  exactly 747/4000
      No sale                 27.50%  exactly 11/40
      Expected proceeds    37,844.00  exactly 37844
      Value if unsold      40,000.00  exactly 40000
      Expected net value   48,844.00  exactly 48844

    """

  expect_report(three_mills, "-w 6000 -n 3 -m 52000/80000/52000 -u 40000", expected)
}

test "with -k too, a title shows that the plan gave up two attempts before" with scenarios {
  with_tool(() => {
    text = run_command("-w 3000 -m 52000/80000/52000 -u 40000 -k", input: three_mills).stdout
    expect text.contains("1  52,000.00  give up, since waiting doesn't pay\n")
    expect text.contains("2  80,000.00  offer it again next season\n")
    expect text.lines().filter(line => line.contains(", at a minimum of ")) == [
      "Attempt 1, at a minimum of 52,000.00",
      "Attempt 2, at a minimum of 80,000.00, if the lot is offered again anyway",
      "Attempt 3, at a minimum of 52,000.00, if the lot is offered again anyway",
    ]
  })
}

test "with -k, the only best minimum may be below its value of trying again" with scenarios {
  hundreds = [400, 402, 405, 408, 410, 414, 419, 424, 430, 437, 446, 457, 471, 490, 518, 569, 693]
  var mills: Text = header
  for number in 1..=5 {
    for at, price in hundreds {
      mills += "Mill {number},1,{price * 100},{if at == 0 { "0.2" } else { "0.05" }}\n"
    }
  }

  expected = """
    Mills keep their valuations from season to season.

    Attempt    Minimum  If unsold
          1  40,000.00  offer it again next season
          2  40,000.00  offer it again next season
          3  40,000.00  no attempts are left

    The whole plan
      Sale                        100.00%  exactly 1
        to Mill 1                  20.00%  exactly 1/5
        to Mill 2                  20.00%  exactly 1/5
        to Mill 3                  20.00%  exactly 1/5
        to Mill 4                  20.00%  exactly 1/5
        to Mill 5                  20.00%  exactly 1/5
      No sale                       0.00%  exactly 0
      Expected proceeds         46,293.77  exactly 92587543/2000
      Expected cost of waiting       0.00  exactly 0
      Expected net value        46,293.77  exactly 92587543/2000

    Attempt 1, at a minimum of 40,000.00
      Sale                     100.00%  exactly 1
        to Mill 1               20.00%  exactly 1/5
        to Mill 2               20.00%  exactly 1/5
        to Mill 3               20.00%  exactly 1/5
        to Mill 4               20.00%  exactly 1/5
        to Mill 5               20.00%  exactly 1/5
      No sale                    0.00%  exactly 0
      Expected proceeds      46,293.77  exactly 92587543/2000
      Value of trying again  40,293.77  exactly 80587543/2000
      Expected net value     46,293.77  exactly 92587543/2000

    Attempt 2, at a minimum of 40,000.00
      Sale                     100.00%  exactly 1
        to Mill 1               20.00%  exactly 1/5
        to Mill 2               20.00%  exactly 1/5
        to Mill 3               20.00%  exactly 1/5
        to Mill 4               20.00%  exactly 1/5
        to Mill 5               20.00%  exactly 1/5
      No sale                    0.00%  exactly 0
      Expected proceeds      46,293.77  exactly 92587543/2000
      Value of trying again  40,293.77  exactly 80587543/2000
      Expected net value     46,293.77  exactly 92587543/2000

    Attempt 3, at a minimum of 40,000.00
      Sale                     100.00%  exactly 1
        to Mill 1               20.00%  exactly 1/5
        to Mill 2               20.00%  exactly 1/5
        to Mill 3               20.00%  exactly 1/5
        to Mill 4               20.00%  exactly 1/5
        to Mill 5               20.00%  exactly 1/5
      No sale                    0.00%  exactly 0
      Expected proceeds      46,293.77  exactly 92587543/2000
      Value of trying again       0.00  exactly 0
      Expected net value     46,293.77  exactly 92587543/2000

    """

  expect_report(mills, "-w 6000 -n 3 -k", expected)
}

test "a spreadsheet's table is read from standard input, whatever else it has" with scenarios {
  mills = "\u{feff}Chance,Valuation,Note,Mill,Attendance\r\n"
    + ",,,,\r\n"
    + "25%,48000,new saw,\"Fir, Inc.\",80%\r\n"
    + "1,45000.50,,Larch,1/2\r\n"
    + "75%,41000,,\"fir, inc.\",\r\n"
    + ",,as of May,,\r\n"
  expected = """
    Attempt    Minimum  If unsold
          1  45,000.50  offer it again next season
          2  41,000.00  no attempts are left

    The whole plan
      Sale                         96.00%  exactly 24/25
        to Fir, Inc.               40.00%  exactly 2/5
        to Larch                   56.00%  exactly 14/25
      No sale                       4.00%  exactly 1/25
      Expected proceeds         41,920.32  exactly 1048008/25
      Expected cost of waiting   1,000.00  exactly 1000
      Expected net value        40,920.32  exactly 1023008/25

    Attempt 1, at a minimum of 45,000.50
      Sale                      60.00%  exactly 3/5
        to Fir, Inc.            20.00%  exactly 1/5
        to Larch                40.00%  exactly 2/5
      No sale                   40.00%  exactly 2/5
      Expected proceeds      27,000.30  exactly 270003/10
      Value of trying again  34,800.05  exactly 696001/20
      Expected net value     40,920.32  exactly 1023008/25

    Attempt 2, at a minimum of 41,000.00
      Sale                      90.00%  exactly 9/10
        to Fir, Inc.            50.00%  exactly 1/2
        to Larch                40.00%  exactly 2/5
      No sale                   10.00%  exactly 1/10
      Expected proceeds      37,300.05  exactly 746001/20
      Value of trying again       0.00  exactly 0
      Expected net value     37,300.05  exactly 746001/20

    """

  with_tool(() => {
    expect run_command("--waiting-cost 2500 --attempts 2", input: mills)
      == CommandResult { stdout: expected }
  })
}

test "a valuation that's listed twice adds up, and one that can't happen doesn't count"
    with scenarios {
  mills = header
    + "Alder,3/4,50000,1/4\nAlder,,30000,1/2\nAlder,0.75,50000,1/4\nAlder,,90000,0\n"
    + "Birch,0,80000,1\n"
    + "Cedar,1/2,30000,1\n"
  expected = """
    Attempt    Minimum  If unsold
          1  50,000.00  offer it again next season
          2  30,000.00  no attempts are left

    The whole plan
      Sale                         92.19%  exactly 59/64
        to Alder                   78.52%  exactly 201/256
        to Birch                    0.00%  exactly 0
        to Cedar                   13.67%  exactly 35/256
      No sale                       7.81%  exactly 5/64
      Expected proceeds         35,156.25  exactly 140625/4
      Expected cost of waiting   2,500.00  exactly 2500
      Expected net value        32,656.25  exactly 130625/4

    Attempt 1, at a minimum of 50,000.00
      Sale                      37.50%  exactly 3/8
        to Alder                37.50%  exactly 3/8
        to Birch                 0.00%  exactly 0
        to Cedar                 0.00%  exactly 0
      No sale                   62.50%  exactly 5/8
      Expected proceeds      18,750.00  exactly 18750
      Value of trying again  22,250.00  exactly 22250
      Expected net value     32,656.25  exactly 130625/4

    Attempt 2, at a minimum of 30,000.00
      Sale                      87.50%  exactly 7/8
        to Alder                65.63%  exactly 21/32
        to Birch                 0.00%  exactly 0
        to Cedar                21.88%  exactly 7/32
      No sale                   12.50%  exactly 1/8
      Expected proceeds      26,250.00  exactly 26250
      Value of trying again       0.00  exactly 0
      Expected net value     26,250.00  exactly 26250

    """

  expect_report(mills, "-w 4000 -n 2", expected)
}

test "a chance that's nearly impossible or nearly certain isn't rounded to look so" with scenarios {
  mills = "{header}Alder,0.99999,50000,1\nBirch,0.00001,50000,1\n"
  expected = """
    Attempt    Minimum  If unsold
          1  50,000.00  no attempts are left

    The whole plan
      Sale                        >99.99%  exactly 9999900001/10000000000
        to Alder                  >99.99%  exactly 19999700001/20000000000
        to Birch                   <0.01%  exactly 100001/20000000000
      No sale                      <0.01%  exactly 99999/10000000000
      Expected proceeds         49,999.50  exactly 9999900001/200000
      Expected cost of waiting       0.00  exactly 0
      Expected net value        49,999.50  exactly 9999900001/200000

    Attempt 1, at a minimum of 50,000.00
      Sale                     >99.99%  exactly 9999900001/10000000000
        to Alder               >99.99%  exactly 19999700001/20000000000
        to Birch                <0.01%  exactly 100001/20000000000
      No sale                   <0.01%  exactly 99999/10000000000
      Expected proceeds      49,999.50  exactly 9999900001/200000
      Value of trying again       0.00  exactly 0
      Expected net value     49,999.50  exactly 9999900001/200000

    """

  expect_report(mills, "-w 0 -n 1", expected)
}

test "half a cent, or half a hundredth of a percent, is rounded up" with scenarios {
  mills = "{header}Alder,1/32,40000.16,1\n"
  expected = """
    Attempt    Minimum  If unsold
          1  40,000.16  no attempts are left

    The whole plan
      Sale                         3.13%  exactly 1/32
        to Alder                   3.13%  exactly 1/32
      No sale                     96.88%  exactly 31/32
      Expected proceeds         1,250.01  exactly 250001/200
      Expected cost of waiting      0.00  exactly 0
      Expected net value        1,250.01  exactly 250001/200

    Attempt 1, at a minimum of 40,000.16
      Sale                      3.13%  exactly 1/32
        to Alder                3.13%  exactly 1/32
      No sale                  96.88%  exactly 31/32
      Expected proceeds      1,250.01  exactly 250001/200
      Value of trying again      0.00  exactly 0
      Expected net value     1,250.01  exactly 250001/200

    """

  expect_report(mills, "-w 1000 -n 1", expected)
}

test "the unsold value is the minimum if it's a cent above every valuation" with scenarios {
  expected = """
    Attempt    Minimum  If unsold
          1  75,000.01  give up, since waiting doesn't pay
          2  75,000.01  no attempts are left

    The whole plan
      Sale                          0.00%  exactly 0
        to Alder Creek              0.00%  exactly 0
        to Birch Brothers           0.00%  exactly 0
        to Cedar Veneer             0.00%  exactly 0
      No sale                     100.00%  exactly 1
      Expected proceeds              0.00  exactly 0
      Expected cost of waiting       0.00  exactly 0
      Expected unsold value     75,000.01  exactly 7500001/100
      Expected net value        75,000.01  exactly 7500001/100

    Attempt 1, at a minimum of 75,000.01
      Sale                     0.00%  exactly 0
        to Alder Creek         0.00%  exactly 0
        to Birch Brothers      0.00%  exactly 0
        to Cedar Veneer        0.00%  exactly 0
      No sale                100.00%  exactly 1
      Expected proceeds         0.00  exactly 0
      Value if unsold      75,000.01  exactly 7500001/100
      Expected net value   75,000.01  exactly 7500001/100

    Attempt 2, at a minimum of 75,000.01, if the lot is offered again anyway
      Sale                     0.00%  exactly 0
        to Alder Creek         0.00%  exactly 0
        to Birch Brothers      0.00%  exactly 0
        to Cedar Veneer        0.00%  exactly 0
      No sale                100.00%  exactly 1
      Expected proceeds         0.00  exactly 0
      Value if unsold      75,000.01  exactly 7500001/100
      Expected net value   75,000.01  exactly 7500001/100

    """

  expect_report(three_mills, "-w 6000 -n 2 -u 75000.01", expected)
}

test "with -k, the unsold value is the minimum once the higher ones are ruled out" with scenarios {
  mills = "{header}Alder,1,60000,1/3\nAlder,,50000,1/3\nAlder,,30000,1/3\n"
  expected = """
    Mills keep their valuations from season to season.

    Attempt    Minimum  If unsold
          1  60,000.00  offer it again next season
          2  50,000.00  give up, since waiting doesn't pay
          3  40,000.00  no attempts are left

    The whole plan
      Sale                         66.67%  exactly 2/3
        to Alder                   66.67%  exactly 2/3
      No sale                      33.33%  exactly 1/3
      Expected proceeds         36,666.67  exactly 110000/3
      Expected cost of waiting   1,333.33  exactly 4000/3
      Expected unsold value     13,333.33  exactly 40000/3
      Expected net value        48,666.67  exactly 146000/3

    Attempt 1, at a minimum of 60,000.00
      Sale                   33.33%  exactly 1/3
        to Alder             33.33%  exactly 1/3
      No sale                66.67%  exactly 2/3
      Expected proceeds   20,000.00  exactly 20000
      Value if unsold     43,000.00  exactly 43000
      Expected net value  48,666.67  exactly 146000/3

    Attempt 2, at a minimum of 50,000.00
      Sale                   50.00%  exactly 1/2
        to Alder             50.00%  exactly 1/2
      No sale                50.00%  exactly 1/2
      Expected proceeds   25,000.00  exactly 25000
      Value if unsold     40,000.00  exactly 40000
      Expected net value  45,000.00  exactly 45000

    Attempt 3, at a minimum of 40,000.00, if the lot is offered again anyway
      Sale                    0.00%  exactly 0
        to Alder              0.00%  exactly 0
      No sale               100.00%  exactly 1
      Expected proceeds        0.00  exactly 0
      Value if unsold     40,000.00  exactly 40000
      Expected net value  40,000.00  exactly 40000

    """

  expect_report(mills, "-w 2000 -k -u 40000", expected)
}

test "if an option is given twice, the last counts and the first isn't read" with scenarios {
  expected = """
    Attempt    Minimum  If unsold
          1  60,000.00  offer it again next season
          2  46,000.00  no attempts are left

    The whole plan
      Sale                         89.85%  exactly 35941/40000
        to Alder Creek             41.94%  exactly 167751/400000
        to Birch Brothers          24.13%  exactly 120663/500000
        to Cedar Veneer            23.78%  exactly 475643/2000000
      No sale                      10.15%  exactly 4059/40000
      Expected proceeds         46,305.67  exactly 5788209/125
      Expected cost of waiting   3,690.00  exactly 3690
      Expected net value        42,615.67  exactly 5326959/125

    Attempt 1, at a minimum of 60,000.00
      Sale                      26.20%  exactly 131/500
        to Alder Creek          16.20%  exactly 81/500
        to Birch Brothers        0.00%  exactly 0
        to Cedar Veneer         10.00%  exactly 1/10
      No sale                   73.80%  exactly 369/500
      Expected proceeds      15,720.00  exactly 15720
      Value of trying again  36,444.00  exactly 36444
      Expected net value     42,615.67  exactly 5326959/125

    Attempt 2, at a minimum of 46,000.00
      Sale                      86.25%  exactly 69/80
        to Alder Creek          34.88%  exactly 279/800
        to Birch Brothers       32.70%  exactly 327/1000
        to Cedar Veneer         18.68%  exactly 747/4000
      No sale                   13.75%  exactly 11/80
      Expected proceeds      41,444.00  exactly 41444
      Value of trying again       0.00  exactly 0
      Expected net value     41,444.00  exactly 41444

    """

  expect_report(three_mills, "-w 6e3 -n 3 -m 75000 -w 5000 -n 2 -m 60000/46000", expected)
}

test "a later row with another attendance is a mistake at its own line" with scenarios {
  mills = "{header}Alder,0.5,40000,1/2\nBirch,1,46000,1\nAlder,60%,52000,1/2\n"
  with_tool(mills, () => {
    expect run_command("mills.csv -w 6000") == CommandResult {
      exit_code: 1,
      stderr: "timber: line 4: the attendance for Alder isn't the same as on line 2\n",
    }
  })
}
