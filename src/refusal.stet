// Why a command was refused. A refused command changes nothing.
import ./almanac { Port, Strain }
import ./feast
import ./jar { Condition }
import ./names { Name, capitalized, the_family }

pub type Refusal =
  | unknown_command
  | usage(form: Text)
  | bad_name
  | bad_number(most: Int)
  | family_exists(Name)
  | world_full
  | founding_too_fast
  | too_many_connections(most: Int)
  | no_such_jar(Name)
  | jar_exists(Name)
  | shelf_full(size: Int)
  | too_little(jar: Name)
  | same_jar
  | not_lively(jar: Name, condition: Condition)
  | would_overflow(jar: Name)
  | single_strain(jar: Name, strain: Strain)
  | last_heirloom(jar: Name, heirloom: Strain)
  | last_cell(jar: Name, heirloom: Strain)
  | no_such_port
  | already_there(Port)
  | bad_note
  | note_is_an_address
  | bad_gift_number
  | gift_to_self
  | no_such_family(Name)
  | too_many_parcels(most: Int)
  | too_many_ancestors(most: Int)
  | no_such_parcel(number: Int)
  | parcel_elsewhere(Port)
  | too_many_gifts(most: Int)
  | no_such_gift(number: Int)
  | no_homecoming
  | has_ribbon(Port)
  | short_of_heirlooms(Port)
  | no_such_strain

pub fn Refusal.explain(self) -> Text {
  match self {
    :unknown_command => "That isn't a command here. Try: help"
    :usage(form) => "It goes like this: {form}"
    :bad_number(most) => "That needs a number from 1 to {most}."
    :bad_name => "A name is up to 16 letters, digits and hyphens, and begins with a letter."
    :family_exists(name) => "There's already a household of {the_family(name)}."
    :world_full => "The ports have no room for another household."
    :founding_too_fast => "Many households have come from your address lately. Try again later."
    :too_many_connections(most) =>
      "Your family already has {most} connections. Close one, and try again."
    :no_such_jar(name) => "You have no jar called {name}."
    :jar_exists(name) => "You already have a jar called {name}."
    :shelf_full(size) => "Your shelf holds only {size} jars."
    :too_little(jar) => "There's too little in {jar} to spoon that out. Feed it first."
    :not_lively(jar, condition) => "{jar} is {condition.name}. First: revive {jar}"
    :same_jar => "A jar can't be poured into itself."
    :would_overflow(jar) => "That would make {jar} overflow."
    :single_strain(jar, strain) => "{jar} is all {strain.name}, so there'd be nothing left."
    :last_heirloom(jar, heirloom) => "{jar} has the last of your {heirloom.name}. Divide it first."
    :last_cell(jar, heirloom) => {
      advice = "To grow more: divide {jar} NEW 99, then feed {jar}"
      "{jar} has the last cell of your {heirloom.name}. {advice}"
    }
    :bad_note => "A note is up to 100 printable characters."
    :note_is_an_address =>
      `A note for anyone can't begin with "for" or "to". Try: give JAR to FAMILY`
    :gift_to_self => "That's your own family."
    :no_such_family(name) => "Nobody has heard of {the_family(name)}."
    :too_many_parcels(most) => "You already have {most} gifts waiting to be collected."
    :too_many_ancestors(most) =>
      "The trees of your gifts have room for only {most.with_commas()} ancestors in all."
    :no_such_parcel(number) => "There's no gift {number} waiting for you."
    :parcel_elsewhere(port) => "That gift is waiting in {capitalized(port.name)}."
    :too_many_gifts(most) => "Your family tree has room for only {most.with_commas()} gifts."
    :no_such_gift(number) => "No gift {number} has changed hands."
    :bad_gift_number => "That needs a gift's number."
    :no_such_port => "No ship goes there. Try: ports"
    :already_there(port) => "You're already in {capitalized(port.name)}."
    :no_such_strain => "There's no such strain. Try: strains"
    :no_homecoming => "First bake your own loaf from home."
    :has_ribbon(port) => "You already have {capitalized(port.name)}'s ribbon."
    :short_of_heirlooms(port) => {
      dish = feast.of(port)
      shares = "a fifth {dish.first.name} and a fifth {dish.second.name}"
      "{capitalized(port.name)}'s feast needs a jar that's at least {shares}."
    }
  }
}
