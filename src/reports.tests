// Whole reports that the owner worked out, for the real main on a simulated machine.
import server/scenarios { CommandResult, run_command }
import ./main

const three_mills = """
  mill,attendance,valuation,chance
  Alder Creek,9/10,40000,1/2
  Alder Creek,,52000,3/10
  Alder Creek,,60000,1/5
  Birch Brothers,2/3,46000,1/2
  Birch Brothers,,52000,1/2
  Cedar Veneer,0.25,52000,0.6
  Cedar Veneer,,75000,0.4
  """

fn expect_report(table_text: Str, options: Str, expected: Str) {
  scenarios.run(main.main, autostart: false, files: [("mills.csv", table_text)], () => {
    expect run_command("mills.csv {options}") == CommandResult { stdout: expected }
  })
}

test "the officer's last price is repeated" with scenarios {
  expected = """
    Attempt    Minimum  If unsold
          1  55,000.00  offer it again next season
          2  45,000.50  offer it again next season
          3  45,000.50  no attempts are left

    The whole plan
      Sale                         98.60%  exactly 3155351/3200000
        to Alder Creek             45.48%  exactly 14552541/32000000
        to Birch Brothers          27.45%  exactly 10980333/40000000
        to Cedar Veneer            25.68%  exactly 41083513/160000000
      No sale                       1.40%  exactly 44649/3200000
      Expected proceeds         48,927.61  exactly 39142089029/800000
      Expected cost of waiting   5,036.85  exactly 100737/20
      Expected net value        43,890.76  exactly 35112609029/800000

    Attempt 1, at a minimum of 55,000.00
      Sale                      26.20%  exactly 131/500
        to Alder Creek          16.20%  exactly 81/500
        to Birch Brothers        0.00%  exactly 0
        to Cedar Veneer         10.00%  exactly 1/10
      No sale                   73.80%  exactly 369/500
      Expected proceeds      14,500.00  exactly 14500
      Value of trying again  39,824.88  exactly 191159423/4800
      Expected net value     43,890.76  exactly 35112609029/800000

    Attempt 2, at a minimum of 45,000.50
      Sale                      86.25%  exactly 69/80
        to Alder Creek          34.88%  exactly 279/800
        to Birch Brothers       32.70%  exactly 327/1000
        to Cedar Veneer         18.68%  exactly 747/4000
      No sale                   13.75%  exactly 11/80
      Expected proceeds      41,010.88  exactly 2460653/60
      Value of trying again  35,010.88  exactly 2100653/60
      Expected net value     45,824.88  exactly 219959423/4800

    Attempt 3, at a minimum of 45,000.50
      Sale                      86.25%  exactly 69/80
        to Alder Creek          34.88%  exactly 279/800
        to Birch Brothers       32.70%  exactly 327/1000
        to Cedar Veneer         18.68%  exactly 747/4000
      No sale                   13.75%  exactly 11/80
      Expected proceeds      41,010.88  exactly 2460653/60
      Value of trying again       0.00  exactly 0
      Expected net value     41,010.88  exactly 2460653/60

    """

  expect_report(three_mills, "-w 6000 -n 3 -m 55000/45000.50", expected)
}
