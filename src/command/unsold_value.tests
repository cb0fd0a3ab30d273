// What comes of a lot's being worth something unsold.
import server/scenarios { run_command }
import ../helpers { header }
import ./tool { expect_report, minimums_in, plain_lines, three_mills, with_tool }

test "a lot that's worth 45,000 unsold has a minimum of 52,000" with scenarios {
  expected = """
    Attempt    Minimum  If unsold
          1  52,000.00  no attempts are left

    The whole plan
      Sale                         72.50%  exactly 29/40
        to Alder Creek             34.88%  exactly 279/800
        to Birch Brothers          18.95%  exactly 379/2000
        to Cedar Veneer            18.68%  exactly 747/4000
      No sale                      27.50%  exactly 11/40
      Expected proceeds         37,844.00  exactly 37844
      Expected cost of waiting       0.00  exactly 0
      Expected unsold value     12,375.00  exactly 12375
      Expected net value        50,219.00  exactly 50219

    Attempt 1, at a minimum of 52,000.00
      Sale                    72.50%  exactly 29/40
        to Alder Creek        34.88%  exactly 279/800
        to Birch Brothers     18.95%  exactly 379/2000
        to Cedar Veneer       18.68%  exactly 747/4000
      No sale                 27.50%  exactly 11/40
      Expected proceeds    37,844.00  exactly 37844
      Value if unsold      45,000.00  exactly 45000
      Expected net value   50,219.00  exactly 50219

    """

  expect_report(three_mills, "-w 6000 -n 1 -u 45000", expected)
}

test "the unsold value counts once, after the last attempt" with scenarios {
  expected = """
    Attempt    Minimum  If unsold
          1  52,000.00  offer it again next season
          2  52,000.00  offer it again next season
          3  52,000.00  no attempts are left

    The whole plan
      Sale                         97.92%  exactly 62669/64000
        to Alder Creek             47.10%  exactly 602919/1280000
        to Birch Brothers          25.59%  exactly 819019/3200000
        to Cedar Veneer            25.22%  exactly 1614267/6400000
      No sale                       2.08%  exactly 1331/64000
      Expected proceeds         51,113.05  exactly 20445221/400
      Expected cost of waiting   2,103.75  exactly 8415/4
      Expected unsold value        894.28  exactly 114467331/128000
      Expected net value        49,903.58  exactly 6387658051/128000

    Attempt 1, at a minimum of 52,000.00
      Sale                    72.50%  exactly 29/40
        to Alder Creek        34.88%  exactly 279/800
        to Birch Brothers     18.95%  exactly 379/2000
        to Cedar Veneer       18.68%  exactly 747/4000
      No sale                 27.50%  exactly 11/40
      Expected proceeds    37,844.00  exactly 37844
      Value if unsold      43,853.01  exactly 140329641/3200
      Expected net value   49,903.58  exactly 6387658051/128000

    Attempt 2, at a minimum of 52,000.00
      Sale                    72.50%  exactly 29/40
        to Alder Creek        34.88%  exactly 279/800
        to Birch Brothers     18.95%  exactly 379/2000
        to Cedar Veneer       18.68%  exactly 747/4000
      No sale                 27.50%  exactly 11/40
      Expected proceeds    37,844.00  exactly 37844
      Value if unsold      43,669.14  exactly 3493531/80
      Expected net value   49,853.01  exactly 159529641/3200

    Attempt 3, at a minimum of 52,000.00
      Sale                    72.50%  exactly 29/40
        to Alder Creek        34.88%  exactly 279/800
        to Birch Brothers     18.95%  exactly 379/2000
        to Cedar Veneer       18.68%  exactly 747/4000
      No sale                 27.50%  exactly 11/40
      Expected proceeds    37,844.00  exactly 37844
      Value if unsold      43,000.50  exactly 86001/2
      Expected net value   49,669.14  exactly 3973531/80

    """

  expect_report(three_mills, "-w 6000 -n 3 --unsold-value 43000.50", expected)
}

test "the plan gives up if waiting would only equal the unsold value" with scenarios {
  mills = "{header}Alder,1/2,50000,1\n"
  expected = """
    Attempt    Minimum  If unsold
          1  50,000.00  give up, since waiting doesn't pay
          2  50,000.00  no attempts are left

    The whole plan
      Sale                         50.00%  exactly 1/2
        to Alder                   50.00%  exactly 1/2
      No sale                      50.00%  exactly 1/2
      Expected proceeds         25,000.00  exactly 25000
      Expected cost of waiting       0.00  exactly 0
      Expected unsold value     15,000.00  exactly 15000
      Expected net value        40,000.00  exactly 40000

    Attempt 1, at a minimum of 50,000.00
      Sale                   50.00%  exactly 1/2
        to Alder             50.00%  exactly 1/2
      No sale                50.00%  exactly 1/2
      Expected proceeds   25,000.00  exactly 25000
      Value if unsold     30,000.00  exactly 30000
      Expected net value  40,000.00  exactly 40000

    Attempt 2, at a minimum of 50,000.00, if the lot is offered again anyway
      Sale                   50.00%  exactly 1/2
        to Alder             50.00%  exactly 1/2
      No sale                50.00%  exactly 1/2
      Expected proceeds   25,000.00  exactly 25000
      Value if unsold     30,000.00  exactly 30000
      Expected net value  40,000.00  exactly 40000

    """

  expect_report(mills, "-w 10000 -n 2 -u 30000", expected)
}

test "the unsold value has its row even if the lot is sure to sell" with scenarios {
  mills = "{header}Alder,1,50000,1\nBirch,1,50000,1\nCedar,1/2,20000,1/2\nCedar,,30000,1/2\n"
  expected = """
    Attempt    Minimum  If unsold
          1  30,000.00  no attempts are left

    The whole plan
      Sale                        100.00%  exactly 1
        to Alder                   50.00%  exactly 1/2
        to Birch                   50.00%  exactly 1/2
        to Cedar                    0.00%  exactly 0
      No sale                       0.00%  exactly 0
      Expected proceeds         50,000.00  exactly 50000
      Expected cost of waiting       0.00  exactly 0
      Expected unsold value          0.00  exactly 0
      Expected net value        50,000.00  exactly 50000

    Attempt 1, at a minimum of 30,000.00
      Sale                  100.00%  exactly 1
        to Alder             50.00%  exactly 1/2
        to Birch             50.00%  exactly 1/2
        to Cedar              0.00%  exactly 0
      No sale                 0.00%  exactly 0
      Expected proceeds   50,000.00  exactly 50000
      Value if unsold     30,000.00  exactly 30000
      Expected net value  50,000.00  exactly 50000

    """

  expect_report(mills, "-w 6000 -n 1 -u 30000", expected)
}

test "the unsold value is the minimum if it's a cent above every valuation" with scenarios {
  expected = """
    Attempt    Minimum  If unsold
          1  75,000.01  give up, since waiting doesn't pay
          2  75,000.01  no attempts are left

    The whole plan
      Sale                          0.00%  exactly 0
        to Alder Creek              0.00%  exactly 0
        to Birch Brothers           0.00%  exactly 0
        to Cedar Veneer             0.00%  exactly 0
      No sale                     100.00%  exactly 1
      Expected proceeds              0.00  exactly 0
      Expected cost of waiting       0.00  exactly 0
      Expected unsold value     75,000.01  exactly 7500001/100
      Expected net value        75,000.01  exactly 7500001/100

    Attempt 1, at a minimum of 75,000.01
      Sale                     0.00%  exactly 0
        to Alder Creek         0.00%  exactly 0
        to Birch Brothers      0.00%  exactly 0
        to Cedar Veneer        0.00%  exactly 0
      No sale                100.00%  exactly 1
      Expected proceeds         0.00  exactly 0
      Value if unsold      75,000.01  exactly 7500001/100
      Expected net value   75,000.01  exactly 7500001/100

    Attempt 2, at a minimum of 75,000.01, if the lot is offered again anyway
      Sale                     0.00%  exactly 0
        to Alder Creek         0.00%  exactly 0
        to Birch Brothers      0.00%  exactly 0
        to Cedar Veneer        0.00%  exactly 0
      No sale                100.00%  exactly 1
      Expected proceeds         0.00  exactly 0
      Value if unsold      75,000.01  exactly 7500001/100
      Expected net value   75,000.01  exactly 7500001/100

    """

  expect_report(three_mills, "-w 6000 -n 2 -u 75000.01", expected)
}

test "no mill gets a lot that's worth more unsold than it would pay" with scenarios {
  with_tool(() => {
    text = run_command("mills.csv -w 0 -n 2 -u 100.01 {each("", "-k")}").stdout
    expect text.contains("1   100.01  give up, since waiting doesn't pay\n")
    expect minimums_in(text) == ["100.01", "100.01, if the lot is offered again anyway"]
    expect plain_lines(text).count(line => line == "No sale 100.00% exactly 1") == 3
    expect plain_lines(text).has("Expected unsold value 100.01 exactly 10001/100")
  })
}

test "an unsold value of 0 leaves the report as it is" with scenarios {
  expected = """
    Mills keep their valuations from season to season.

    Attempt    Minimum  If unsold
          1  52,000.00  offer it again next season
          2  40,000.00  no attempts are left

    The whole plan
      Sale                         99.31%  exactly 1589/1600
        to Alder Creek             42.33%  exactly 33867/80000
        to Birch Brothers          31.99%  exactly 25589/80000
        to Cedar Veneer            24.99%  exactly 9997/40000
      No sale                       0.69%  exactly 11/1600
      Expected proceeds         49,043.70  exactly 490437/10
      Expected cost of waiting   1,650.00  exactly 1650
      Expected net value        47,393.70  exactly 473937/10

    Attempt 1, at a minimum of 52,000.00
      Sale                      72.50%  exactly 29/40
        to Alder Creek          34.88%  exactly 279/800
        to Birch Brothers       18.95%  exactly 379/2000
        to Cedar Veneer         18.68%  exactly 747/4000
      No sale                   27.50%  exactly 11/40
      Expected proceeds      37,844.00  exactly 37844
      Value of trying again  34,726.18  exactly 381988/11
      Expected net value     47,393.70  exactly 473937/10

    Attempt 2, at a minimum of 40,000.00
      Sale                      97.50%  exactly 39/40
        to Alder Creek          27.12%  exactly 5967/22000
        to Birch Brothers       47.40%  exactly 10429/22000
        to Cedar Veneer         22.97%  exactly 2527/11000
      No sale                    2.50%  exactly 1/40
      Expected proceeds      40,726.18  exactly 447988/11
      Value of trying again       0.00  exactly 0
      Expected net value     40,726.18  exactly 447988/11

    """

  expect_report(three_mills, each("-w 6000 -n 2 -k -u 0", "-w 6000 -n 2 -k"), expected)
}

test "with -k, the unsold value counts only if every attempt fails" with scenarios {
  expected = """
    Mills keep their valuations from season to season.

    Attempt    Minimum  If unsold
          1  75,000.00  offer it again next season
          2  60,000.00  offer it again next season
          3  52,000.00  no attempts are left

    The whole plan
      Sale                         78.06%  exactly 15611/20000
        to Alder Creek             31.96%  exactly 51129/160000
        to Birch Brothers          15.54%  exactly 24859/160000
        to Cedar Veneer            30.56%  exactly 489/1600
      No sale                      21.95%  exactly 4389/20000
      Expected proceeds         44,684.70  exactly 446847/10
      Expected cost of waiting   1,576.50  exactly 3153/2
      Expected unsold value      9,436.35  exactly 188727/20
      Expected net value        52,544.55  exactly 1050891/20

    Attempt 1, at a minimum of 75,000.00
      Sale                    10.00%  exactly 1/10
        to Alder Creek         0.00%  exactly 0
        to Birch Brothers      0.00%  exactly 0
        to Cedar Veneer       10.00%  exactly 1/10
      No sale                 90.00%  exactly 9/10
      Expected proceeds     7,500.00  exactly 7500
      Value if unsold      50,049.50  exactly 100099/2
      Expected net value   52,544.55  exactly 1050891/20

    Attempt 2, at a minimum of 60,000.00
      Sale                    24.83%  exactly 149/600
        to Alder Creek        16.50%  exactly 33/200
        to Birch Brothers      0.00%  exactly 0
        to Cedar Veneer        8.33%  exactly 1/12
      No sale                 75.17%  exactly 451/600
      Expected proceeds    14,900.00  exactly 14900
      Value if unsold      48,092.46  exactly 21689700/451
      Expected net value   51,049.50  exactly 102099/2

    Attempt 3, at a minimum of 52,000.00
      Sale                    67.56%  exactly 277/410
        to Alder Creek        25.29%  exactly 9123/36080
        to Birch Brothers     22.97%  exactly 24859/108240
        to Cedar Veneer       19.31%  exactly 95/492
      No sale                 32.44%  exactly 133/410
      Expected proceeds    35,143.68  exactly 15849800/451
      Value if unsold      43,000.00  exactly 43000
      Expected net value   49,092.46  exactly 22140700/451

    """

  expect_report(three_mills, "-w 1000 -n 3 -k -u 43000", expected)
}

test "with -k, the unsold value is the minimum once the higher ones are ruled out" with scenarios {
  mills = "{header}Alder,1,60000,1/3\nAlder,,50000,1/3\nAlder,,30000,1/3\n"
  expected = """
    Mills keep their valuations from season to season.

    Attempt    Minimum  If unsold
          1  60,000.00  offer it again next season
          2  50,000.00  give up, since waiting doesn't pay
          3  40,000.00  no attempts are left

    The whole plan
      Sale                         66.67%  exactly 2/3
        to Alder                   66.67%  exactly 2/3
      No sale                      33.33%  exactly 1/3
      Expected proceeds         36,666.67  exactly 110000/3
      Expected cost of waiting   1,333.33  exactly 4000/3
      Expected unsold value     13,333.33  exactly 40000/3
      Expected net value        48,666.67  exactly 146000/3

    Attempt 1, at a minimum of 60,000.00
      Sale                   33.33%  exactly 1/3
        to Alder             33.33%  exactly 1/3
      No sale                66.67%  exactly 2/3
      Expected proceeds   20,000.00  exactly 20000
      Value if unsold     43,000.00  exactly 43000
      Expected net value  48,666.67  exactly 146000/3

    Attempt 2, at a minimum of 50,000.00
      Sale                   50.00%  exactly 1/2
        to Alder             50.00%  exactly 1/2
      No sale                50.00%  exactly 1/2
      Expected proceeds   25,000.00  exactly 25000
      Value if unsold     40,000.00  exactly 40000
      Expected net value  45,000.00  exactly 45000

    Attempt 3, at a minimum of 40,000.00, if the lot is offered again anyway
      Sale                    0.00%  exactly 0
        to Alder              0.00%  exactly 0
      No sale               100.00%  exactly 1
      Expected proceeds        0.00  exactly 0
      Value if unsold     40,000.00  exactly 40000
      Expected net value  40,000.00  exactly 40000

    """

  expect_report(mills, "-w 2000 -k -u 40000", expected)
}
