// Reads the file that `--guests` names.
import unicode
import ./lineup { Lineup, Refusal }
import ./manners { Topic, Wish }
import ./small_talk { Answer }
import ./tactics { Condition, Measure, Relation, Rule }

// `number` counts every line, from 1.
pub data BadLine { number: Int, problem: Text }

data Mistake { problem: Text }

pub fn parse(file: [u8]) -> Lineup {
  var lineup = Lineup()
  for at, line in (file.strip_prefix("\u{feff}") else file).split('\n').list() {
    read_line(edit lineup, line.trim()) catch e {
      problem: Text = match e {
        Mistake(mistake) => mistake.problem
        Refusal(refusal) => refusal.message
      }

      fail BadLine { number: at + 1, problem }
    }
  }

  lineup
}

fn read_line(edit lineup: Lineup, bytes: [u8]) {
  if bytes.is_empty() or bytes.starts_with("#") { return }

  line = bytes.utf8() else fail Mistake { problem: "it isn't UTF-8 text" }
  words = line.words().list()
  if words[0] == "answer" { return read_answer(edit lineup, line.trim_prefix("answer")) }
  if words[0] != "guest" { return lineup.add_rule(rule(words)) }

  (name, some(habit)) = (line.strip_prefix("guest ") else "").cut_text(", who ")
    else fail Mistake { problem: "expected \"guest NAME, who HABIT\"" }
  lineup.enter(name, habit)
}

// Reads the rest of the line, such as " weather: Rain is due. | At four. | It has been told."
fn read_answer(edit lineup: Lineup, rest: Str) {
  (word, some(said)) = rest.cut(':')
    else fail Mistake { problem: "expected a colon after the topic" }
  parts: List<Text> = said.split('|').map(part => part.trim())
  lineup.add_answer(topic(word.trim()), Answer { gist: parts[0], parts: parts[1..] })
}

fn topic(word: Str?) -> Topic {
  Topic.from_name(word else "") else fail expected("weather, roof or mother", word)
}

fn rule(words: [Str]) -> Rule {
  wish: Wish = match words[0] {
    "pull" => :pull
    "rest" => :rest
    "ask" => :ask(topic(words.get(1)))
    else => fail expected("guest, answer, pull, rest or ask", words[0])
  }

  // Each test takes three words, and comes after a "when" or an "and".
  var conditions = List<Condition>()
  for clause in words[if wish is :ask(_) { 2 } else { 1 }..].chunks(4) {
    link = if conditions.is_empty() { "when" } else { "and" }
    if clause[0] != link {
      fail expected("\"{link}\" or the end of the line", clause[0])
    }

    conditions.push(condition(clause[1..]))
  }

  Rule { wish, conditions }
}

fn condition(words: [Str]) -> Condition {
  measure = Measure.all.first_where(measure => words.get(0) == measure.word)
    else fail expected("beat, jaw, rival-jaw, owed, to-go, lead or current", words.get(0))
  relation = Relation.all.first_where(relation => words.get(1) == relation.symbol)
    else fail expected("<, = or >", words.get(1))
  number = whole_number(words.get(2) else "") else fail expected("a whole number", words.get(2))
  Condition { measure, relation, number }
}

// No measure comes near either end of an Int, so a number beyond one compares just as that end
// does.
fn whole_number(word: Str) -> Int? {
  word.parse_int() catch e {
    if e is :malformed { return none }
    if word.starts_with("-") { Int.min_value() } else { Int.max_value() }
  }
}

fn expected(wanted: Str, found: Str?) -> Mistake {
  word = found else return Mistake { problem: "expected {wanted}, but the line ends" }
  Mistake { problem: "expected {wanted}, but found \"{unicode.truncate(word, 40)}\"" }
}
