import sim
import ./contestants { Guest }
import ./lineup { Party }

fn written(rule: Rule) -> Text {
  act: Text = if rule.wish is :ask(topic) {
    "ask {topic}"
  } else if rule.wish is :pull {
    "pull"
  } else {
    "rest"
  }

  tests = rule.conditions.map(each => "{each.measure.word} {each.relation.symbol} {each.number}")
  if tests.is_empty() { act } else { "{act} when {tests.join(" and ")}" }
}

// The complaint about a file, or none if it's good.
fn complaint(file: [u8]) -> Text? {
  _ = parse(file) catch e { return "{e.number}: {e.problem}" }
  none
}

test "any lineup reads back from the file that spells it out" (party: Party) {
  lineup = party.lineup()
  lines = lineup.guests.flat_map(guest => {
    var own = guest.rules.map(written)
    for topic in Topic.all {
      answer = guest.answers[Int(topic)] else continue
      own.insert(
        Sim.below(own.size + 1),
        "answer {topic}: {answer.gist} | {answer.parts.join(" | ")}",
      )
    }

    ["guest {guest.name}, who {guest.habit}"] + own
  })

  expect parse(lines.join(each("\n", "\r\n", " \n\n  # A comment\n\t"))).guests == lineup.guests
}

test "a name and a habit are kept as written, and a rule may have more spaces" {
  expect parse("\u{feff}guest #1, who waits,  who knows # why\nask  roof when\tlead < -50").guests
    == [
      Guest {
        seat: :first,
        name: "#1",
        habit: "waits,  who knows # why",
        rules: [
          Rule {
            wish: :ask(:roof),
            conditions: [Condition { measure: :lead, relation: :below, number: -50 }],
          },
        ],
      },
    ]
}

test "the spaces around a part are ignored, and all else in it is kept" {
  line = each(
    "answer roof:It: left.|#1  roof|answer roof: x|<&>",
    " answer \t roof :  It: left. |\t#1  roof  | answer roof: x\t| <&> \r",
  )

  expect parse("guest A, who pulls\n{line}\n").guests[0].answers
    == [none, Answer { gist: "It: left.", parts: ["#1  roof", "answer roof: x", "<&>"] }, none]
}

test "a file may have no guests" {
  expect parse(each("", "\n \n", "# Nobody yet\n")).guests == []
}

test "a number may have a sign, and any number of digits" {
  huge = "9".repeat(30)
  expect ["+7", "007", "-0", huge, "-{huge}"].map(word => whole_number(word))
    == [7, 7, 0, Int.max_value(), Int.min_value()]
  expect whole_number(each("", "-", "1.5", "1e3", "1_000", "0x10", "--1", "{huge}x")) is none
}

test "a bad line is named, with what's wrong" {
  measures = "expected beat, jaw, rival-jaw, owed, to-go, lead or current"
  (line, problem) = each(
    ("shove", "expected guest, answer, pull, rest or ask, but found \"shove\""),
    ("Pull", "expected guest, answer, pull, rest or ask, but found \"Pull\""),
    ("ask", "expected weather, roof or mother, but the line ends"),
    ("ask salary", "expected weather, roof or mother, but found \"salary\""),
    ("pull # hard", "expected \"when\" or the end of the line, but found \"#\""),
    ("pull and jaw > 1", "expected \"when\" or the end of the line, but found \"and\""),
    ("pull when", "{measures}, but the line ends"),
    ("pull when jaw>1", "{measures}, but found \"jaw>1\""),
    ("pull when to_go > 1", "{measures}, but found \"to_go\""),
    ("pull when jaw", "expected <, = or >, but the line ends"),
    ("pull when jaw >= 1", "expected <, = or >, but found \">=\""),
    ("pull when jaw >", "expected a whole number, but the line ends"),
    ("pull when jaw > owed", "expected a whole number, but found \"owed\""),
    ("pull when jaw > 1 and", "{measures}, but the line ends"),
    ("pull when jaw > 1 or jaw < 1", "expected \"and\" or the end of the line, but found \"or\""),
    ("guest", "expected \"guest NAME, who HABIT\""),
    ("guest Efua who pulls", "expected \"guest NAME, who HABIT\""),
    ("guest Efua, who ", "expected \"guest NAME, who HABIT\""),
    ("guest Efua Ama, who pulls", "{Refusal.bad_name.message}"),
    ("guest Adjoa, who is back", "{Refusal.name_taken.message}"),
    ("answer", "expected a colon after the topic"),
    ("answer weather Rain. | It will. | Soon.", "expected a colon after the topic"),
    (
      "answer father: He is well. | Yes. | Very.",
      "expected weather, roof or mother, but found \"father\"",
    ),
    ("answer : Rain. | It will. | Soon.", "expected weather, roof or mother, but found \"\""),
    ("answer weather:", "{Refusal.bad_part.message}"),
    ("answer weather: | It will. | Soon.", "{Refusal.bad_part.message}"),
    ("answer weather: Rain. | It will. | Soon. |", "{Refusal.bad_part.message}"),
    ("answer weather: Rain.", "{Refusal.wrong_length.message}"),
    ("answer weather: Rain. | It will.", "{Refusal.wrong_length.message}"),
    ("answer weather: Rain. | It will. | Soon. | Or later.", "{Refusal.wrong_length.message}"),
  )

  expect complaint("# A slip\nguest Adjoa, who pries\n\n{line}\nshove\n") == "4: {problem}"
}

test "a rule before the first guest is a bad line, and so is a fifth guest" {
  expect complaint("\npull\nguest A, who pulls") == "2: a rule can't come before the first guest"
  five = ["A", "B", "C", "D", "E"].map(name => "guest {name}, who rests\nrest\n")
  expect complaint(five.join("")) == "9: there is room for only four guests"
}

test "bytes that aren't UTF-8 make a bad line, except in a comment" {
  latin_1: List<u8> = [0xe9]
  expect complaint(concat(["# caf", latin_1, "\nguest Ad", latin_1, ", who pulls"]))
    == "2: it isn't UTF-8 text"
}

test "any bytes are either read or refused at one of their lines" (bytes: [u8]) {
  file = concat([
    each(
      "",
      "guest ",
      "guest A, who pulls\npull when ",
      "guest A, who pulls\nanswer ",
      "guest A, who pulls\nanswer roof:",
    ),
    bytes,
  ])
  _ = parse(file) catch e {
    expect 1 <= e.number <= file.split('\n').count()
    return
  }
}
