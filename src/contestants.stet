// The eight strongwomen, each with one simple habit.
import ./manners { Topic, Wish, Woman, fresh_jaw }

pub table Contestant | title: Str  | habit: Str {
  akosua             | "Akosua"    | "never speaks"
  comfort            | "Comfort"   | "asks after your mother at the dock"
  bisi               | "Bisi"      | "asks everything at once"
  ngozi              | "Ngozi"     | "returns every question"
  fatou              | "Fatou"     | "does everything on schedule"
  zainab             | "Zainab"    | "turns sociable when losing"
  philomena          | "Philomena" | "saves herself for later"
  yaa                | "Yaa"       | "asks when the current is hers"
}

// What a contestant can see. It's the same from either bank: a positive number is in her favor.
pub data View { beat: Size, me: Woman, rival: Woman, to_dock: Int, lead: Int, cross_current: Int }

pub fn Contestant.wish(self, view: View) -> Wish {
  claim if self is :akosua { result is not :ask(_) }

  // Comfort asks only after your mother, at her first chance in the last 15 m.
  claim if self is :comfort {
    if view.to_dock <= 1500 and view.me.may_ask(:mother, view.rival) {
      result == :ask(:mother)
    } else {
      result is not :ask(_)
    }
  }

  question = @question(view)
  if question is some(topic) { return :ask(topic) }
  if @wants_rest(view) { :rest } else { :pull }
}

const shortest_first: [Topic; 3] = [:weather, :roof, :mother]
const longest_first: [Topic; 3] = [:mother, :roof, :weather]

fn Contestant.question(self, view: View) -> Topic? {
  match self {
    :comfort if view.to_dock <= 1500 => view.first_allowed([:mother])
    :bisi => view.first_allowed(shortest_first)
    :ngozi => view.first_allowed(view.rival.asked)
    :fatou if view.beat % 12 == 11 => view.first_allowed(shortest_first)
    :zainab if view.lead < -120 => view.first_allowed(shortest_first)
    :philomena if view.to_dock <= 3000 => view.first_allowed([:roof, :weather])
    :yaa if view.to_dock < 6000 and view.cross_current > 40 => view.first_allowed(longest_first)
    :akosua | :comfort | :fatou | :zainab | :philomena | :yaa => none
  }
}

fn Contestant.wants_rest(self, view: View) -> Bool {
  is_final_haul = view.to_dock <= 900
  match self {
    :fatou => view.beat % 3 == 2
    :philomena => view.to_dock > 3000 and view.me.jaw < fresh_jaw - 1
    :akosua => view.me.jaw <= 7 and not is_final_haul
    :comfort | :bisi | :ngozi | :zainab | :yaa => view.me.jaw <= 5 and not is_final_haul
  }
}

fn View.first_allowed(self, topics: [Topic]) -> Topic? {
  topics.first_where(topic => @me.may_ask(topic, @rival))
}
