// Adding and subtracting percentages, in statements and in questions.
import server/scenarios
import ./helpers { Sample, output_of, with_budget }

const rises = Sample {
  csv: """
    line,item,dept,rate,days,allowance,fringe:4,total
    2101,Operator,Camera,770,30,60,0.2,0
    2102,Focus puller,Camera,545.50,30,60,0.2,0
    2501,Key grip,Grip,620.05,20,50,0.2,0
    2901,Mixer,Sound,850,20,40,0.2,0
    9001,Rebilled sound,Sum,0,0,0,0,0
    """,
  summary: "5 lines: item (text), dept (text), rate, days, allowance, fringe, total",
  log: """
    statement  lines  text
            1      2  keep total = rate * days - 2.5% where dept = 'Camera'
            2      2  set rate = rate + 5% where dept = 'Camera'
            3      1  set rate = rate + 10% + 10%, allowance = allowance + 10% + 25, total = rate + allowance + 10% where line = 2501
            4      1  set total = rate + (allowance + 10%), days = days + -5% where rate + 10% > 900
            5      1  set total = sum(total where rate - 10% > 750) + 15% where line = 9001
    """,
}

test "adding 5% raises a rate by five percent, and is logged as it was typed" with scenarios {
  with_budget(rises, () => {
    expect output_of("show film --csv") == """
      line,item,dept,rate,days,allowance,fringe,total
      2101,Operator,Camera,808.50,30.00,60.00,0.2000,23648.63
      2102,Focus puller,Camera,572.78,30.00,60.00,0.2000,16753.82
      2501,Key grip,Grip,750.26,20.00,80.00,0.2000,737.06
      2901,Mixer,Sound,850.00,19.00,40.00,0.2000,894.00
      9001,Rebilled sound,Sum,0.00,0.00,0.00,0.0000,1028.10

      """

    plain = "set rate = rate + 5% * days, days = 5% + days, allowance = 770 + 5%, "
      + "fringe = fringe + (2%), total = rate * (1 + 20% + 2.5%) where line = 2901"
    expect output_of("apply film '{plain}'")
      == "statement  lines  text\n        6      1  {plain}\n"
    expect output_of("show film --csv") == """
      line,item,dept,rate,days,allowance,fringe,total
      2101,Operator,Camera,808.50,30.00,60.00,0.2000,23648.63
      2102,Focus puller,Camera,572.78,30.00,60.00,0.2000,16753.82
      2501,Key grip,Grip,750.26,20.00,80.00,0.2000,737.06
      2901,Mixer,Sound,850.95,19.05,770.05,0.2200,1041.25
      9001,Rebilled sound,Sum,0.00,0.00,0.00,0.0000,1028.10

      """
    expect output_of("log film --standing") == """
      statement  lines  text
              1      2  keep total = rate * days - 2.5% where dept = 'Camera'

      """
  })
}

test "a question can imagine another percentage" with scenarios {
  with_budget(rises, () => {
    smaller = `what-if film 2 --was "set rate = rate + 3% where dept = 'Camera'"`
    expect output_of(smaller) == """
      Statement 2
        real:    set rate = rate + 5% where dept = 'Camera'  [2 lines]
        what if: set rate = rate + 3% where dept = 'Camera'  [2 lines]

      line  item          column      real   what if   change  carried by
      2101  Operator      rate      808.50    793.10   -15.40  2
      2101  Operator      total   23648.63  23198.18  -450.45  2 1
      2102  Focus puller  rate      572.78    561.87   -10.91  2
      2102  Focus puller  total   16753.82  16434.70  -319.12  2 1

      carrier  text
            2  set rate = rate + 5% where dept = 'Camera'
            1  keep total = rate * days - 2.5% where dept = 'Camera'

      4 cells would be different today.
      Net change in rate: -26.31
      Net change in total: -769.57
      Replayed 4 of 5 statements.

      """

    longhand = `what-if film 2 --was "set rate = rate * 105% where dept = 'Camera'"`
    expect output_of("{longhand} --csv --verify")
      == "line,item,column,real,what if,change,carried by\n"
  })
}

test "a statement means the same after --was as it did in apply" with scenarios {
  with_budget(rises, () => {
    for index, source in rises.statements() {
      expect output_of("what-if film {index + 1} --verify --was \"{source}\"")
        .contains("\n0 cells would be different today.\n")
    }
  })
}
