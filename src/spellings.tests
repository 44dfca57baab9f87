// Drawn expressions with percentages, each written in several ways.
import random { Rng }

pub data Spellings {
  typed: Text,
  longhand: Text,   // with the rule for percentages spelled out
  bracketed: Text,  // with each percentage in parentheses
  restated: Text,   // with just those in parentheses that the rule applies to
}

fn spelled(text: Str) -> Spellings {
  Spellings { typed: text, longhand: text, bracketed: text, restated: text }
}

fn Spellings.then(self, between: Str, next: Spellings, ending: Str = "") -> Spellings {
  Spellings {
    typed: "{@typed}{between}{next.typed}{ending}",
    longhand: "{@longhand}{between}{next.longhand}{ending}",
    bracketed: "{@bracketed}{between}{next.bracketed}{ending}",
    restated: "{@restated}{between}{next.restated}{ending}",
  }
}

fn pick(edit rng: Rng, choices: [Str]) -> Text { choices[rng.below(choices.size)] }

fn random_percentage(edit rng: Rng) -> Spellings {
  text =
    pick(edit rng, ["", "", "-"]) + pick(edit rng, ["0%", "5%", "2.5%", ".125%", "100%", "250%"])
  Spellings { ..spelled(text), bracketed: "({text})" }
}

// It's never a lone percentage.
fn random_product(edit rng: Rng, depth: Size) -> Spellings {
  symbol = pick(edit rng, [" * ", " / "])
  match rng.below(if depth == 0 { 3 } else { 7 }) {
    0 => spelled(pick(edit rng, ["rate", "-rate", "sum(rate)"]))
    1 => spelled(pick(edit rng, ["770", "-1.5"]))
    2 => spelled("").then("(", random_percentage(edit rng), ")")
    3 => random_percentage(edit rng).then(symbol, random_product(edit rng, depth - 1))
    4 => random_product(edit rng, depth - 1).then(symbol, random_percentage(edit rng))
    5 => spelled(pick(edit rng, ["", "-"])).then("(", random_run(edit rng, depth - 1), ")")
    else => spelled("max").then("(1, ", random_run(edit rng, depth - 1), ")")
  }
}

pub fn random_run(edit rng: Rng, depth: Size) -> Spellings {
  var run = if rng.below(4) == 0 {
    random_percentage(edit rng)
  } else {
    random_product(edit rng, depth)
  }

  for _ in 0..rng.below(5) {
    symbol = pick(edit rng, [" + ", " - ", "+", "-"])
    is_lone = rng.below(2) == 0
    next = if is_lone { random_percentage(edit rng) } else { random_product(edit rng, depth) }
    var longer = run.then(symbol, next)
    if is_lone and run.typed.contains("rate") {
      longer.longhand = "({run.longhand}) * (100%{symbol}{next.typed})"
      longer.restated = "{run.restated}{symbol}({next.typed})"
    }

    run = longer
  }

  run
}
