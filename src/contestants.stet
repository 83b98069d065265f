// The eight strongwomen and their guests, each with one simple habit.
import ./manners { Topic, Wish, Woman, fresh_jaw }
import ./small_talk { Answer }
import ./tactics { Condition, Rule }

// A guest's place in the order of entry, which gives her a cloth, a face and her stock answers.
pub table Seat | id: Literal {
  first        | "first-guest"
  second       | "second-guest"
  third        | "third-guest"
  fourth       | "fourth-guest"
}

pub data Guest {
  seat: Seat,
  name: Text,
  habit: Text,
  rules: List<Rule> = [],
  answers: [Answer?; 3] = [none, none, none],  // those that her author wrote, by topic
}

pub type Contestant =
  | akosua
  | comfort
  | bisi
  | ngozi
  | fatou
  | zainab
  | philomena
  | yaa
  | guest(Frozen<Guest>)  // Every match of hers shares her rules, which may be many.

pub const the_eight: List<Contestant> = [
  :akosua,
  :comfort,
  :bisi,
  :ngozi,
  :fatou,
  :zainab,
  :philomena,
  :yaa,
]

// How a woman is announced: "Akosua, who never speaks".
data Billing { id: Literal, name: Str, habit: Str }

fn Contestant.billing(self) -> Billing {
  match self {
    :akosua => Billing { id: "akosua", name: "Akosua", habit: "never speaks" }
    :comfort => Billing {
      id: "comfort",
      name: "Comfort",
      habit: "asks after your mother at the dock",
    }
    :bisi => Billing { id: "bisi", name: "Bisi", habit: "asks everything at once" }
    :ngozi => Billing { id: "ngozi", name: "Ngozi", habit: "returns every question" }
    :fatou => Billing { id: "fatou", name: "Fatou", habit: "does everything on schedule" }
    :zainab => Billing { id: "zainab", name: "Zainab", habit: "turns sociable when losing" }
    :philomena => Billing { id: "philomena", name: "Philomena", habit: "saves herself for later" }
    :yaa => Billing { id: "yaa", name: "Yaa", habit: "asks when the current is hers" }
    :guest(guest) => Billing { id: guest.seat.id, name: guest.name, habit: guest.habit }
  }
}

// What the picture's markup calls her. A guest's name could be anything, so it has no part in this.
pub fn Contestant.id(self) -> Literal { @billing().id }

pub fn Contestant.name(self) -> Str { @billing().name }

pub fn Contestant.habit(self) -> Str { @billing().habit }

// What a contestant can see. It's the same from either bank: a positive number is in her favor.
pub data View { beat: Size, me: Woman, rival: Woman, to_dock: Int, lead: Int, cross_current: Int }

pub fn Contestant.wish(self, view: View) -> Wish {
  claim if self is :akosua { result is not :ask(_) }

  // Comfort asks only after your mother, at her first chance in the last 15 m.
  claim if self is :comfort {
    if view.to_dock <= 1500 and view.me.may_ask(:mother, view.rival) {
      result == :ask(:mother)
    } else {
      result is not :ask(_)
    }
  }

  // A guest's name, seat and answers make no difference to her play.
  claim if self is :guest(guest) { result == tactics.wish(guest.rules, view) }

  match self {
    :akosua => view.pull_unless_tired(jaw: 7)
    :comfort => view.ask_if(view.to_dock <= 1500, [:mother]) else view.pull_unless_tired()
    :bisi => view.ask(shortest_first) else view.pull_unless_tired()
    :ngozi => view.ask(view.rival.asked) else view.pull_unless_tired()
    :fatou => view.ask_if(view.beat % 12 == 11, shortest_first) else rest_if(view.beat % 3 == 2)
    :zainab => view.ask_if(view.lead < -120, shortest_first) else view.pull_unless_tired()
    :philomena => {
      is_late = view.to_dock <= 3000
      view.ask_if(is_late, [:roof, :weather])
        else rest_if(not is_late and view.me.jaw < fresh_jaw - 1)
    }
    :yaa => {
      is_her_moment = view.to_dock < 6000 and view.cross_current > 40
      view.ask_if(is_her_moment, longest_first) else view.pull_unless_tired()
    }
    :guest(guest) => tactics.wish(guest.rules, view)
  }
}

const shortest_first: [Topic; 3] = [:weather, :roof, :mother]
const longest_first: [Topic; 3] = [:mother, :roof, :weather]

// The first of these questions that manners allow, if any.
fn View.ask(self, topics: [Topic]) -> Wish? {
  Wish.ask(try topics.first_where(topic => @me.may_ask(topic, @rival)))
}

fn View.ask_if(self, is_time: Bool, topics: [Topic]) -> Wish? {
  if is_time { @ask(topics) } else { none }
}

// She rests once she's down to this `jaw`, except on the final haul.
fn View.pull_unless_tired(self, jaw: Int = 5) -> Wish {
  is_final_haul = @to_dock <= 900
  rest_if(@me.jaw <= jaw and not is_final_haul)
}

fn rest_if(wants_rest: Bool) -> Wish {
  if wants_rest { :rest } else { :pull }
}

// A guest with these lines always wishes what Comfort would:
//     ask mother when to-go < 1501
//     rest when jaw < 6 and to-go > 900
pub proof fn comfort_can_be_spelled_out(guest: Contestant, view: View) {
  require guest is :guest(entered)
    and entered.rules == [
      Rule {
        wish: :ask(:mother),
        conditions: [Condition { measure: :to_go, relation: :below, number: 1501 }],
      },
      Rule {
        wish: :rest,
        conditions: [
          Condition { measure: :jaw, relation: :below, number: 6 },
          Condition { measure: :to_go, relation: :above, number: 900 },
        ],
      },
    ]
  claim guest.wish(view) == Contestant.comfort.wish(view)
}
