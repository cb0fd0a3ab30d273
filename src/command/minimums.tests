// The recommended minimums, and the officer's own.
import server/scenarios { run_command }
import ../helpers { header }
import ./tool { expect_report, minimums_in, three_mills, with_tool }

// Alder and Birch always come, so any minimum up to 50,000 does equally well.
const sure_pair = "{header}Alder,1,50000,1\nBirch,1,50000,1\n"

const wavering_pair =
  "{header}Alder,1,50000,1/2\nAlder,,50000.01,1/2\nBirch,1,50000,1/2\nBirch,,50000.01,1/2\n"

const low_cedar = "Cedar,1/2,10000,1\n"
const varied_cedar = "Cedar,1/2,10000,1/2\nCedar,,44000,1/4\nCedar,,47000,1/4\n"

test "no recommended minimum is below the value of trying again" with scenarios {
  with_tool(() => {
    text = run_command("-w 6000 -n 3", input: sure_pair + low_cedar).stdout
    expect minimums_in(text) == ["50,000.00", "50,000.00", "10,000.00"]
    expect text.count("Value of trying again  44,000.00  exactly 44000\n") == 2
  })
}

test "a minimum may equal the exact value of trying again, but not the rounded one" with scenarios {
  with_tool(() => {
    equal = run_command("-w 6000 -n 2", input: sure_pair + varied_cedar).stdout
    expect equal.contains("Value of trying again  44,000.00  exactly 44000\n")
    expect minimums_in(equal) == ["44,000.00", "10,000.00"]

    above = run_command("-w 6000 -n 2", input: wavering_pair + varied_cedar).stdout
    expect above.contains("Value of trying again  44,000.00  exactly 17600001/400\n")
    expect minimums_in(above) == ["47,000.00", "10,000.00"]
  })
}

test "--minimum shows what comes of the officer's own price" with scenarios {
  with_tool(() => {
    text = run_command("mills.csv -w 5 -n 1 --minimum 50.50").stdout
    expect text.contains("Attempt 1, at a minimum of 50.50\n")
    expect text.contains("Expected proceeds        65.25  exactly 261/4\n")
  })
}

test "--minimum is used even if it's below the value of trying again" with scenarios {
  with_tool(() => {
    text = run_command("-w 6000 -n 2 -m 10000", input: sure_pair + low_cedar).stdout
    expect text.contains("Value of trying again  44,000.00  exactly 44000\n")
    expect minimums_in(text) == ["10,000.00", "10,000.00"]
  })
}

test "the officer's last price is repeated" with scenarios {
  expected = """
    Attempt    Minimum  If unsold
          1  55,000.00  offer it again next season
          2  45,000.50  offer it again next season
          3  45,000.50  no attempts are left

    The whole plan
      Sale                         98.60%  exactly 3155351/3200000
        to Alder Creek             45.48%  exactly 14552541/32000000
        to Birch Brothers          27.45%  exactly 10980333/40000000
        to Cedar Veneer            25.68%  exactly 41083513/160000000
      No sale                       1.40%  exactly 44649/3200000
      Expected proceeds         48,927.61  exactly 39142089029/800000
      Expected cost of waiting   5,036.85  exactly 100737/20
      Expected net value        43,890.76  exactly 35112609029/800000

    Attempt 1, at a minimum of 55,000.00
      Sale                      26.20%  exactly 131/500
        to Alder Creek          16.20%  exactly 81/500
        to Birch Brothers        0.00%  exactly 0
        to Cedar Veneer         10.00%  exactly 1/10
      No sale                   73.80%  exactly 369/500
      Expected proceeds      14,500.00  exactly 14500
      Value of trying again  39,824.88  exactly 191159423/4800
      Expected net value     43,890.76  exactly 35112609029/800000

    Attempt 2, at a minimum of 45,000.50
      Sale                      86.25%  exactly 69/80
        to Alder Creek          34.88%  exactly 279/800
        to Birch Brothers       32.70%  exactly 327/1000
        to Cedar Veneer         18.68%  exactly 747/4000
      No sale                   13.75%  exactly 11/80
      Expected proceeds      41,010.88  exactly 2460653/60
      Value of trying again  35,010.88  exactly 2100653/60
      Expected net value     45,824.88  exactly 219959423/4800

    Attempt 3, at a minimum of 45,000.50
      Sale                      86.25%  exactly 69/80
        to Alder Creek          34.88%  exactly 279/800
        to Birch Brothers       32.70%  exactly 327/1000
        to Cedar Veneer         18.68%  exactly 747/4000
      No sale                   13.75%  exactly 11/80
      Expected proceeds      41,010.88  exactly 2460653/60
      Value of trying again       0.00  exactly 0
      Expected net value     41,010.88  exactly 2460653/60

    """

  expect_report(three_mills, "-w 6000 -n 3 -m 55000/45000.50", expected)
}

test "the officer's prices are used even below the unsold value" with scenarios {
  expected = """
    Attempt    Minimum  If unsold
          1  60,000.00  give up, since waiting doesn't pay
          2  40,000.00  no attempts are left

    The whole plan
      Sale                         26.20%  exactly 131/500
        to Alder Creek             16.20%  exactly 81/500
        to Birch Brothers           0.00%  exactly 0
        to Cedar Veneer            10.00%  exactly 1/10
      No sale                      73.80%  exactly 369/500
      Expected proceeds         15,720.00  exactly 15720
      Expected cost of waiting       0.00  exactly 0
      Expected unsold value     33,210.00  exactly 33210
      Expected net value        48,930.00  exactly 48930

    Attempt 1, at a minimum of 60,000.00
      Sale                    26.20%  exactly 131/500
        to Alder Creek        16.20%  exactly 81/500
        to Birch Brothers      0.00%  exactly 0
        to Cedar Veneer       10.00%  exactly 1/10
      No sale                 73.80%  exactly 369/500
      Expected proceeds    15,720.00  exactly 15720
      Value if unsold      45,000.00  exactly 45000
      Expected net value   48,930.00  exactly 48930

    Attempt 2, at a minimum of 40,000.00, if the lot is offered again anyway
      Sale                    97.50%  exactly 39/40
        to Alder Creek        46.13%  exactly 369/800
        to Birch Brothers     32.70%  exactly 327/1000
        to Cedar Veneer       18.68%  exactly 747/4000
      No sale                  2.50%  exactly 1/40
      Expected proceeds    43,344.00  exactly 43344
      Value if unsold      45,000.00  exactly 45000
      Expected net value   44,469.00  exactly 44469

    """

  expect_report(three_mills, "-w 1000 -n 2 -m 60000/40000 -u 45000", expected)
}
