// Why an edit, or the text that was typed for it, is refused.

// The most that one event's arrows may name, in the whole diagram.
pub const max_facts = 8

// A refused edit changes nothing.
pub type Refusal =
  | bad_name
  | bad_condition(Mistake)
  | state_exists(Text)
  | event_exists(Text)
  | label_as_event
  | arrow_exists
  | too_many_facts(event: Text)
  | inside_itself

pub fn Refusal.message(self) -> Text {
  match self {
    :bad_name => "A name has to be visible text on one line."
    :bad_condition(mistake) => mistake.message()
    :state_exists(name) => "There's already a state named {name}."
    :event_exists(name) => "There's already an event named {name}."
    :label_as_event =>
      `Conditions and actions have their own fields. An event's name can't have [, ] or " / ".`
    :arrow_exists => "That arrow is already there."
    :too_many_facts(event) => "The arrows for {event} can name at most {max_facts} different facts."
    :inside_itself => "A box can't go inside itself."
  }
}

// Why a text isn't a condition.
pub type Mistake = missing_fact | bracket | grouping | reserved_word(Text) | repeated_fact(Text)

pub fn Mistake.message(self) -> Text {
  match self {
    :missing_fact => "A fact is missing beside \"and\" or after \"not\"."
    :bracket => "A fact can't have square brackets."
    :grouping => "Brackets can't group facts. A fact's round brackets have to pair up."
    :reserved_word(word) =>
      "A fact can't have the word \"{word}\". Write a condition like: x and not y"
    :repeated_fact(fact) => "The condition names {fact} twice."
  }
}
