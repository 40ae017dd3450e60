// Why a command was refused. A refused command changes nothing.
import ./names { Name, the_family }

pub type Refusal =
  | unknown_command
  | usage(form: Text)
  | bad_name
  | bad_number(most: Int)
  | family_exists(Name)
  | world_full
  | founding_too_fast
  | no_such_jar(Name)

pub fn Refusal.explain(self) -> Text {
  match self {
    :unknown_command => "That isn't a command here. Try: help"
    :usage(form) => "It goes like this: {form}"
    :bad_number(most) => "That needs a number from 1 to {most}."
    :bad_name => "A name is up to 16 letters, digits and hyphens, and begins with a letter."
    :family_exists(name) => "There's already a household of {the_family(name)}."
    :world_full => "The ports have no room for another household."
    :founding_too_fast => "Many households have come from your address lately. Try again later."
    :no_such_jar(name) => "You have no jar called {name}."
  }
}
