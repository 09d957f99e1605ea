// Why a request was refused. A refused request changes nothing.
import ./units { Name }

pub type Rejection = unknown | usage(Text) | invalid(Text) | exists(Name) | missing(Name)

// The first word is for programs, and the rest is for people.
pub fn Rejection.reply(self) -> Text {
  match self {
    :unknown => "ERR unknown there's no such command"
    :usage(form) => "ERR usage {form}"
    :invalid(why) => "ERR invalid {why}"
    :exists(name) => "ERR exists the name {name} has been used"
    :missing(name) => "ERR missing nothing is on record as {name}"
  }
}
