// Why a command was refused. A refused command changes nothing.
import ./almanac { Port, Strain }
import ./jar { Condition }
import ./names { Name, capitalized, the_family }

pub type Refusal =
  | unknown_command
  | usage(form: Text)
  | bad_name
  | bad_number(most: Int)
  | family_exists(Name)
  | world_full
  | founding_too_fast
  | no_such_jar(Name)
  | jar_exists(Name)
  | shelf_full(size: Int)
  | too_little(jar: Name)
  | same_jar
  | not_lively(jar: Name, condition: Condition)
  | would_overflow(jar: Name)
  | last_heirloom(jar: Name, heirloom: Strain)
  | no_such_port
  | already_there(Port)

pub fn Refusal.explain(self) -> Text {
  match self {
    :unknown_command => "That isn't a command here. Try: help"
    :usage(form) => "It goes like this: {form}"
    :bad_number(most) => "That needs a number from 1 to {most}."
    :bad_name => "A name is up to 16 letters, digits and hyphens, and begins with a letter."
    :family_exists(name) => "There's already a household of {the_family(name)}."
    :world_full => "The ports have no room for another household."
    :founding_too_fast => "Many households have come from your address lately. Try again later."
    :no_such_jar(name) => "You have no jar called {name}."
    :jar_exists(name) => "You already have a jar called {name}."
    :shelf_full(size) => "Your shelf holds only {size} jars."
    :too_little(jar) => "There's too little in {jar} to spoon that out. Feed it first."
    :not_lively(jar, condition) => "{jar} is {condition.name}. First: revive {jar}"
    :same_jar => "A jar can't be poured into itself."
    :would_overflow(jar) => "That would make {jar} overflow."
    :last_heirloom(jar, heirloom) => "{jar} has the last of your {heirloom.name}. Divide it first."
    :no_such_port => "No ship goes there. Try: ports"
    :already_there(port) => "You're already in {capitalized(port.name)}."
  }
}
