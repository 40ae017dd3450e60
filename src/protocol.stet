// Parses a line into a request. Case and extra spaces don't matter.
import ./names { Name }
import ./refusal { Refusal }

// What a visitor can ask before they have a household.
pub type Arrival = found(family: Name) | come_back(family: Name, key: Text) | help | quit

pub fn parse_arrival(line: Str) -> Arrival {
  match line.lower_ascii().words().list() {
    ["new", family] => :found(parse_name(family))
    ["return", family, key] => :come_back(parse_name(family), key)
    [] | ["help"] => :help
    ["quit"] => :quit
    else => fail Refusal.unknown_command
  }
}

// What a player can ask once they have a household.
pub type Request = query(Query) | quit

pub type Query = help | ports | strains

pub fn parse(line: Str) -> Request {
  match line.lower_ascii().words().list() {
    ["help"] => :query(:help)
    ["ports"] => :query(:ports)
    ["strains"] => :query(:strains)
    ["quit"] => :quit
    else => fail Refusal.unknown_command
  }
}

fn parse_name(word: Str) -> Name { Name.of(word) else fail Refusal.bad_name }
