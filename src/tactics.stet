// How a guest chooses. She has the same view as any woman, and like them she only makes a wish.
import ./contestants { View }
import ./manners { Wish }

pub table Measure | word: Str {
  beat            | "beat"
  jaw             | "jaw"
  rival_jaw       | "rival-jaw"
  owed            | "owed"
  to_go           | "to-go"
  lead            | "lead"
  current         | "current"
}

pub table Relation | symbol: Str {
  below            | "<"
  equal            | "="
  above            | ">"
}

pub data Condition { measure: Measure, relation: Relation, number: Int }

// A guest's rule, which takes one line of the guests' file.
pub data Rule { wish: Wish, conditions: List<Condition> = [] }

// She follows the first rule that applies, and pulls if none does.
pub fn wish(rules: [Rule], view: View) -> Wish {
  claim every at, rule in rules {
    if is_due(rule, view) and every earlier in 0..at { not is_due(rules[earlier], view) } {
      result == rule.wish
    }
  }

  claim if every rule in rules { not is_due(rule, view) } { result is :pull }

  // She never loses a beat to a question that manners would turn into a rest.
  claim if result is :ask(topic) { view.me.may_ask(topic, view.rival) }

  rules.first_where(rule => rule.applies(view))?.wish else :pull
}

// Says that all of a rule's tests hold, and that it's no repeated question and no interruption.
spec fn is_due(rule: Rule, view: View) -> Bool {
  is_rude = rule.wish is :ask(topic)
    and (view.me.asked.has(topic) or view.me.owes is not none or view.rival.owes is not none)
  not is_rude and every condition in rule.conditions { is_met(condition, view) }
}

spec fn is_met(condition: Condition, view: View) -> Bool {
  excess = reading(condition.measure, view) - condition.number
  (condition.relation is :below and excess < 0)
    or (condition.relation is :equal and excess == 0)
    or (condition.relation is :above and excess > 0)
}

spec fn reading(measure: Measure, view: View) -> Int {
  match (measure, view.rival.owes) {
    (:beat, _) => view.beat
    (:jaw, _) => view.me.jaw
    (:rival_jaw, _) => view.rival.jaw
    (:owed, none) => 0
    (:owed, some(next)) => next.topic.answer_beats - next.index
    (:to_go, _) => view.to_dock
    (:lead, _) => view.lead
    (:current, _) => view.cross_current
  }
}

fn Rule.applies(self, view: View) -> Bool {
  claim result == is_due(self, view)

  if @wish is :ask(topic) and not view.me.may_ask(topic, view.rival) { return false }
  @conditions.all(condition => condition.holds(view))
}

fn Condition.holds(self, view: View) -> Bool {
  value = @measure.value_in(view)
  match @relation {
    :below => value < @number
    :equal => value == @number
    :above => value > @number
  }
}

fn Measure.value_in(self, view: View) -> Int {
  match self {
    :beat => view.beat
    :jaw => view.me.jaw
    :rival_jaw => view.rival.jaw
    :owed => if view.rival.owes is some(part) { part.topic.answer_beats - part.index } else { 0 }
    :to_go => view.to_dock
    :lead => view.lead
    :current => view.cross_current
  }
}
