// Budgets that earlier versions wrote.
//
// The log holds each statement's text, and is parsed again whenever it's opened. So its surveys and
// checkpoints only make sense if the parser numbers texts, conditions and sums as it did then. If
// one of these tests fails, existing budgets would be misread: never write test/kept/film again.
import server/scenarios
import ../main { play }
import ../report { texts_in }
import ./helpers { as_file, bytes_of, output_of }

const kept = embed "../../test/kept/"

// `film` is the kept budget, and `fresh` is what this version makes of the same input.
fn with_kept_film(scene: fn()) {
  play(kept, () => {
    _ = output_of("init fresh budget.csv --checkpoint-every 2")
    _ = output_of("apply fresh --file updates.txt")
    scene()
  })
}

test "a kept budget still shows its texts and figures" with scenarios {
  with_kept_film(() => {
    expect output_of("show film") == """
      line  item         dept               rate  days      fx     total
        10  Steadicam    Second unit      817.59    30  1.2734  31233.57
        20  Diver        Director's unit  661.77    22  0.8125  11829.14
        30  Pilot        Aerial           899.82    30  1.0000  26994.60
        90  Contingency                     0.00     0  1.0000   7005.73

      """
    expect output_of("log film") == output_of("log fresh")
    for number in 0..=7 {
      expect output_of("show film --after {number}") == output_of("show fresh --after {number}")
    }
  })
}

test "a kept budget answers questions as a new one does, and takes more updates" with scenarios {
  with_kept_film(() => {
    for folder in ["film", "fresh"] {
      _ = output_of("apply {folder} \"set dept = 'Post' where item = 'Diver' or total > 30000\"")
    }

    changes = ["--dropped", `--was "set dept = 'Stunts', rate = 640 where line = 10"`]
    for number in 1..=8 {
      for change in changes {
        question = "{number} {change} --explain --verify"
        expect output_of("what-if film {question}") == output_of("what-if fresh {question}")
      }
    }
  })
}

// `percentages` was written when `rate + 5%` added 0.05, so never write that again either. `fresh`
// has the same statements, but with each percentage in parentheses.
fn with_kept_percentages(scene: fn()) {
  play(kept, () => {
    typed = scenarios.read_file("percentages.txt") else panic("it's one of the kept files")
    bracketed = typed.lines().map(line => {
      line.words().map(word => if word.ends_with("%") { "({word})" } else { copy word }).join(" ")
    })

    _ = output_of("init fresh budget.csv --checkpoint-every 2")
    _ = output_of("apply fresh --file -", as_file(bracketed))
    scene()
  })
}

test "an earlier version's percentages are still plain numbers" with scenarios {
  with_kept_percentages(() => {
    expect output_of("show percentages") == """
      line  item         dept        rate  days      fx     total
        10  Operator     Camera    770.60    31  1.2484  23888.10
        20  Key grip     Grip      620.00    23  0.7875  14259.50
        30  Mixer        Sound     850.00    31  0.9750  26349.50
        90  Contingency  Reserve  1620.75     0  0.9750      0.00

      """
    for number in 0..=5 {
      expect output_of("show percentages --after {number}")
        == output_of("show fresh --after {number}")
    }
  })
}

test "they stay so in both pasts, and after more updates" with scenarios {
  with_kept_percentages(() => {
    for folder in ["percentages", "fresh"] {
      _ = output_of("apply {folder} 'set rate = rate + 5%' 'set days = days - 10%'")
    }

    expect output_of("show percentages") == output_of("show fresh")
    for number in 1..=7 {
      for change in ["--dropped", "--was 'set rate = rate + 3%, fx = 0.81'"] {
        question = "{number} {change} --csv --verify"
        expect output_of("what-if percentages {question}") == output_of("what-if fresh {question}")
      }
    }
  })
}

test "what's typed now has today's meaning, even in place of the same text" with scenarios {
  with_kept_percentages(() => {
    rise = `"set rate = rate + 5% where dept = 'Camera'"`
    expect output_of("what-if percentages 2 --csv --verify --was {rise}").lines()[1]
      == `"10","Operator","rate","770.60","809.08","+38.48","2"`

    // The older formula still takes 0.50 off the total.
    _ = output_of("apply percentages {rise}")
    expect output_of("show percentages --csv").lines()[1]
      == "10,Operator,Camera,809.13,31,1.2484,25082.53"
  })
}

test "repair makes the checkpoints that the earlier version made of them" with scenarios {
  with_kept_percentages(() => {
    names = ["percentages/checkpoint-2", "percentages/checkpoint-4"]
    saved = names.map(name => bytes_of(name))
    for name in names { scenarios.write_file(name, "damaged") }
    expect output_of("repair percentages") == "Rebuilt 2 checkpoints.\n"
    expect names.map(name => bytes_of(name)) == saved
  })
}

test "an older formula keeps its meaning when it's carried into a new budget" with scenarios {
  with_kept_percentages(() => {
    standing = texts_in(output_of("log percentages --standing"))
    scenarios.write_file("next.csv", output_of("show percentages --export"))
    _ = output_of("init next next.csv")
    _ = output_of("apply next --file -", as_file(standing))
    expect output_of("show next") == output_of("show percentages")
    expect standing == ["keep total = rate * days - (50%) where line < 90"]
  })
}

test "wherever an older statement is shown, it's as it would be typed today" with scenarios {
  with_kept_percentages(() => {
    stored = bytes_of("percentages/log")
    for arguments in ["log F", "log F --standing"]
        + List.filled_by(5, index => "what-if F {index + 1} --dropped") {
      expect output_of(arguments.replace("F", "percentages"))
        == output_of(arguments.replace("F", "fresh"))
    }

    for index, text in texts_in(output_of("log percentages")) {
      expect output_of("what-if percentages {index + 1} --verify --was \"{text}\"")
        .contains("\n0 cells would be different today.\n")
    }

    expect bytes_of("percentages/log") == stored
  })
}

// `pasted` was written when a comment could hide a statement and a quoted text could have U+FFFD.
test "a budget opens with the same figures, even if its statements couldn't be typed now"
    with scenarios {
  play(kept, () => {
    expect output_of("show pasted --csv") == """
      line,item,dept,rate,days,fx,total
      10,Operator,Camera,809.08,31,1.2734,25081.48
      20,R\u{fffd}gie,Grip,620.00,23,0.8125,0.00
      30,Mixer,Sound,850.00,31,1.0000,26350.00
      90,Contingency,Reserve,0.00,0,1.0000,0.00

      """
    expect output_of("what-if pasted 1 --dropped --csv --verify").lines()[1..] == [
      `"10","Operator","rate","809.08","770.55","-38.53","1"`,
      `"10","Operator","days","31","30","-1","1 4"`,
      `"10","Operator","total","25081.48","23116.50","-1964.98","1 3 4"`,
    ]

    _ = output_of("apply pasted 'set days = 1'")
    expect output_of("show pasted --csv").lines()[1..3].map(row => copy row.cut_last(',').1)
      == ["809.08", "0.00"]
  })
}
