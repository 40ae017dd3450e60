// Parses a line into a request. Extra spaces don't matter, and case only does in a gift's note.
import ./almanac { Port, Strain }
import ./culture { Portion }
import ./guide
import ./names { Name, Note }
import ./quay { GiftNumber }
import ./refusal { Refusal }

// What a visitor can ask before they have a household.
pub type Arrival = found(family: Name) | come_back(family: Name, key: Text) | help | quit

pub fn parse_arrival(line: Str) -> Arrival {
  match line.lower_ascii().words().list() {
    ["new", family] => :found(parse_name(family))
    ["return", family, key] => :come_back(parse_name(family), key)
    [] | ["help"] => :help
    ["quit"] => :quit
    else => fail Refusal.unknown_command
  }
}

// What a player can ask once they have a household.
pub type Request = query(Query) | command(Command) | quit

pub type Query =
  | help
  | ports
  | strains
  | home
  | look
  | look_at(jar: Name)
  | quay(before: GiftNumber?)
  | letters
  | who
  | homecomings
  | feasts
  | honors
  | wishes
  | tree_of_jar(jar: Name)
  | tree_of_gift(number: GiftNumber)

pub type Command =
  | feed(jar: Name, days: FeedingDays)
  | divide(jar: Name, new_jar: Name, portion: Portion)
  | blend(jar: Name, poured: Name)
  | spoon(jar: Name, source: Name, portion: Portion)
  | rename(jar: Name, new_name: Name)
  | toss(jar: Name)
  | skim(jar: Name)
  | dry(jar: Name)
  | revive(jar: Name)
  | revive_dormant
  | sail(to: Port)
  | bake(jar: Name)
  | serve(jar: Name)
  | give(jar: Name, receiver: Name?, note: Note)
  | collect(number: GiftNumber, jar: Name?)
  | wish(Strain)
  | withdraw_wish

const max_feeding_days = 14

pub type FeedingDays = Int where 1 <= it <= max_feeding_days

pub fn parse(line: Str) -> Request {
  match line.lower_ascii().words().list() {
    // These stop too soon. The short forms below would take the last word for a name.
    ["give", _, "to"] => fail usage_of("give")
    ["blend", _, "into"] => fail usage_of("blend")

    [] | ["look"] => :query(:look)
    ["look", jar] => :query(:look_at(parse_name(jar)))
    ["help"] => :query(:help)
    ["home"] => :query(:home)
    ["quay"] => :query(:quay(none))
    ["quay", "before", number] => :query(:quay(parse_gift_number(number)))
    ["quay", "before", ..] => fail usage_of("quay before")
    ["tree", number] if number[0].is_digit() => :query(:tree_of_gift(parse_gift_number(number)))
    ["tree", jar] => :query(:tree_of_jar(parse_name(jar)))
    ["letters"] => :query(:letters)
    ["who"] => :query(:who)
    ["homecomings"] => :query(:homecomings)
    ["feasts"] => :query(:feasts)
    ["honors"] => :query(:honors)
    ["wishes"] => :query(:wishes)
    ["ports"] => :query(:ports)
    ["strains"] => :query(:strains)
    ["feed", jar] => :command(:feed(parse_name(jar), 1))
    ["feed", jar, days] => :command(:feed(parse_name(jar), parse_number(days, max_feeding_days)))
    ["divide", jar, new_jar] => :command(:divide(parse_name(jar), parse_name(new_jar), 50))
    ["divide", jar, new_jar, percent] =>
      :command(:divide(parse_name(jar), parse_name(new_jar), parse_portion(percent)))
    ["blend", poured, jar] | ["blend", poured, "into", jar] =>
      :command(:blend(parse_name(jar), parse_name(poured)))
    ["spoon", portion, "of", source, "into", jar] | ["spoon", portion, source, "into", jar] =>
      :command(:spoon(parse_name(jar), parse_name(source), parse_portion(portion)))
    ["rename", jar, new_name] => :command(:rename(parse_name(jar), parse_name(new_name)))
    ["skim", jar] => :command(:skim(parse_name(jar)))
    ["dry", jar] => :command(:dry(parse_name(jar)))
    ["revive", jar] => :command(:revive(parse_name(jar)))
    ["revive"] => :command(:revive_dormant)
    ["sail", port] | ["sail", "to", port] =>
      :command(:sail(Port.from_name(port) else fail Refusal.no_such_port))
    ["bake", jar] => :command(:bake(parse_name(jar)))
    ["serve", jar] => :command(:serve(parse_name(jar)))
    ["give", jar, "to", "the", family, "family", ..] =>
      :command(:give(parse_name(jar), parse_name(family), parse_note(line, 6)))
    ["give", _, "to", "the", ..] | ["give", _, "the" | "for", ..] => fail usage_of("give")
    ["give", jar, "to", family, ..] =>
      :command(:give(parse_name(jar), parse_name(family), parse_note(line, 4)))
    ["give", jar, family, ..] =>
      :command(:give(parse_name(jar), parse_name(family), parse_note(line, 3)))
    ["leave", _, "for" | "to", ..] => fail Refusal.note_is_an_address
    ["leave", jar, ..] => :command(:give(parse_name(jar), none, parse_note(line, 2)))
    ["take", number] => :command(:collect(parse_gift_number(number), none))
    ["take", number, jar] => :command(:collect(parse_gift_number(number), parse_name(jar)))
    ["toss", jar] => :command(:toss(parse_name(jar)))
    ["wish", "nothing"] => :command(:withdraw_wish)
    ["wish", strain] => :command(:wish(Strain.from_name(strain) else fail Refusal.no_such_strain))
    ["quit"] => :quit
    [word, ..] => fail usage_of(word)
  }
}

fn usage_of(words: Str) -> Refusal { :usage(guide.usage(words) else return :unknown_command) }

fn parse_name(word: Str) -> Name { Name.of(word) else fail Refusal.bad_name }

// The note is all that follows the command's own words.
fn parse_note(line: Str, command_words: Size) -> Note {
  Note.of(line.words().list()[command_words..].join(" ")) else fail Refusal.bad_note
}

fn parse_gift_number(word: Str) -> GiftNumber {
  number = word.parse_digits(10) else fail Refusal.bad_gift_number
  GiftNumber.of(number) else fail Refusal.bad_gift_number
}

fn parse_portion(word: Str) -> Portion { parse_number(word.trim_suffix("%"), 99) }

fn parse_number(word: Str, most: Int) -> Int {
  claim if succeeds { 1 <= result <= most }

  if word.parse_digits(10) is some(number) and 1 <= number <= most { return number }
  fail Refusal.bad_number(most)
}
