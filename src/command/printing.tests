// How the report rounds its figures, and titles its attempts.
import server/scenarios { run_command }
import ../helpers { header }
import ./tool { expect_report, three_mills, with_tool }

test "half a cent, or half a hundredth of a percent, is rounded up" with scenarios {
  mills = "{header}Alder,1/32,40000.16,1\n"
  expected = """
    Attempt    Minimum  If unsold
          1  40,000.16  no attempts are left

    The whole plan
      Sale                         3.13%  exactly 1/32
        to Alder                   3.13%  exactly 1/32
      No sale                     96.88%  exactly 31/32
      Expected proceeds         1,250.01  exactly 250001/200
      Expected cost of waiting      0.00  exactly 0
      Expected net value        1,250.01  exactly 250001/200

    Attempt 1, at a minimum of 40,000.16
      Sale                      3.13%  exactly 1/32
        to Alder                3.13%  exactly 1/32
      No sale                  96.88%  exactly 31/32
      Expected proceeds      1,250.01  exactly 250001/200
      Value of trying again      0.00  exactly 0
      Expected net value     1,250.01  exactly 250001/200

    """

  expect_report(mills, "-w 1000 -n 1", expected)
}

test "a chance that's nearly impossible or nearly certain isn't rounded to look so" with scenarios {
  mills = "{header}Alder,0.99999,50000,1\nBirch,0.00001,50000,1\n"
  expected = """
    Attempt    Minimum  If unsold
          1  50,000.00  no attempts are left

    The whole plan
      Sale                        >99.99%  exactly 9999900001/10000000000
        to Alder                  >99.99%  exactly 19999700001/20000000000
        to Birch                   <0.01%  exactly 100001/20000000000
      No sale                      <0.01%  exactly 99999/10000000000
      Expected proceeds         49,999.50  exactly 9999900001/200000
      Expected cost of waiting       0.00  exactly 0
      Expected net value        49,999.50  exactly 9999900001/200000

    Attempt 1, at a minimum of 50,000.00
      Sale                     >99.99%  exactly 9999900001/10000000000
        to Alder               >99.99%  exactly 19999700001/20000000000
        to Birch                <0.01%  exactly 100001/20000000000
      No sale                   <0.01%  exactly 99999/10000000000
      Expected proceeds      49,999.50  exactly 9999900001/200000
      Value of trying again       0.00  exactly 0
      Expected net value     49,999.50  exactly 9999900001/200000

    """

  expect_report(mills, "-w 0 -n 1", expected)
}

test "every attempt after the plan first gives up is titled as one offered anyway" with scenarios {
  expected = """
    Attempt    Minimum  If unsold
          1  52,000.00  give up, since waiting doesn't pay
          2  80,000.00  offer it again next season
          3  52,000.00  no attempts are left

    The whole plan
      Sale                         72.50%  exactly 29/40
        to Alder Creek             34.88%  exactly 279/800
        to Birch Brothers          18.95%  exactly 379/2000
        to Cedar Veneer            18.68%  exactly 747/4000
      No sale                      27.50%  exactly 11/40
      Expected proceeds         37,844.00  exactly 37844
      Expected cost of waiting       0.00  exactly 0
      Expected unsold value     11,000.00  exactly 11000
      Expected net value        48,844.00  exactly 48844

    Attempt 1, at a minimum of 52,000.00
      Sale                    72.50%  exactly 29/40
        to Alder Creek        34.88%  exactly 279/800
        to Birch Brothers     18.95%  exactly 379/2000
        to Cedar Veneer       18.68%  exactly 747/4000
      No sale                 27.50%  exactly 11/40
      Expected proceeds    37,844.00  exactly 37844
      Value if unsold      40,000.00  exactly 40000
      Expected net value   48,844.00  exactly 48844

    Attempt 2, at a minimum of 80,000.00, if the lot is offered again anyway
      Sale                     0.00%  exactly 0
        to Alder Creek         0.00%  exactly 0
        to Birch Brothers      0.00%  exactly 0
        to Cedar Veneer        0.00%  exactly 0
      No sale                100.00%  exactly 1
      Expected proceeds         0.00  exactly 0
      Value if unsold      42,844.00  exactly 42844
      Expected net value   42,844.00  exactly 42844

    Attempt 3, at a minimum of 52,000.00, if the lot is offered again anyway
      Sale                    72.50%  exactly 29/40
        to Alder Creek        34.88%  exactly 279/800
        to Birch Brothers     18.95%  exactly 379/2000
        to Cedar Veneer       18.68%  exactly 747/4000
      No sale                 27.50%  exactly 11/40
      Expected proceeds    37,844.00  exactly 37844
      Value if unsold      40,000.00  exactly 40000
      Expected net value   48,844.00  exactly 48844

    """

  expect_report(three_mills, "-w 6000 -n 3 -m 52000/80000/52000 -u 40000", expected)
}

test "with -k too, a title shows that the plan gave up two attempts before" with scenarios {
  with_tool(() => {
    text = run_command("-w 3000 -m 52000/80000/52000 -u 40000 -k", input: three_mills).stdout
    expect text.contains("1  52,000.00  give up, since waiting doesn't pay\n")
    expect text.contains("2  80,000.00  offer it again next season\n")
    expect text.lines().filter(line => line.contains(", at a minimum of ")) == [
      "Attempt 1, at a minimum of 52,000.00",
      "Attempt 2, at a minimum of 80,000.00, if the lot is offered again anyway",
      "Attempt 3, at a minimum of 52,000.00, if the lot is offered again anyway",
    ]
  })
}
