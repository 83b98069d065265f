// How a guest chooses. She has the same view as any woman, and like them she only makes a wish.
import ./contestants { View }
import ./manners { Wish }

pub table Measure | word: Str {
  beat            | "beat"
  jaw             | "jaw"
  rival_jaw       | "rival-jaw"
  owed            | "owed"
  to_go           | "to-go"
  lead            | "lead"
  current         | "current"
}

pub table Relation | symbol: Str {
  below            | "<"
  equal            | "="
  above            | ">"
}

pub data Condition { measure: Measure, relation: Relation, number: Int }

// One line of a guest's habit.
pub data Rule { wish: Wish, conditions: List<Condition> = [] }

// She follows the first rule that applies, and pulls if none does.
pub fn wish(rules: [Rule], view: View) -> Wish {
  rules.first_where(rule => rule.applies(view))?.wish else :pull
}

fn Rule.applies(self, view: View) -> Bool {
  if @wish is :ask(topic) and not view.me.may_ask(topic, view.rival) { return false }
  @conditions.all(condition => condition.holds(view))
}

fn Condition.holds(self, view: View) -> Bool {
  value = @measure.value_in(view)
  match @relation {
    :below => value < @number
    :equal => value == @number
    :above => value > @number
  }
}

fn Measure.value_in(self, view: View) -> Int {
  match self {
    :beat => view.beat
    :jaw => view.me.jaw
    :rival_jaw => view.rival.jaw
    :owed => if view.rival.owes is some(line) { line.topic.answer_beats - line.index } else { 0 }
    :to_go => view.to_dock
    :lead => view.lead
    :current => view.cross_current
  }
}
