// What one event does in one state.
import ./diagram { Target }

// What one arrow does. Its Target names an innermost state.
pub data Outcome { target: Target, action: Text? = none }

// `source` is the box whose arrows decide it.
pub type Answer =
  | unanswered
  | answered(source: Text, Outcome)
  | competing(source: Text, List<Outcome>)

pub fn Answer.source(self) -> Str? {
  match self {
    :unanswered => none
    :answered(source, _) | :competing(source, _) => source
  }
}
