// Signs a visitor in, as a new household or with the key of an old one.
import codec
import error
import sha256
import server/listener
import server/rate
import server/rules
import ./guide
import ./home
import ./household { Household }
import ./kitchen
import ./names { Name, the_family }
import ./protocol
import ./refusal { Refusal }
import ./tasting
import ./trouble
import ./wire
import ./world { World, database }

const foundings = rate.Rate { name: "foundings", n: 100, per: 1h, burst: 100 }

const welcome = """
  THE TRAVELING STARTER
  You left home with one jar of flour and water, and the memory of a loaf.
    new FAMILY           step ashore as a new household
    return FAMILY KEY    come back to your kitchen
    quit
  """

// Returns the visitor's family and the greeting to send, or none if the connection should end.
pub fn sign_in(edit connection: listener.Connection) -> (Name, Text)? {
  wire.reply(edit connection, welcome)
  loop {
    connection.mark_idle()
    line = connection.read_line(wire.max_line_size).utf8_lossy()
    (text, door) = answer_visitor(line, connection.source()) catch refusal {
      (trouble.refused(refusal), Door.shut)
    }

    if door is :open(family) { return (family, text) }
    wire.reply(edit connection, text)
    if door is :turned_away { return none }
  }
}

type Door = open(family: Name) | shut | turned_away

fn answer_visitor(line: Str, address: u64) -> (Text, Door) {
  match protocol.parse_arrival(line) {
    :help => (welcome, :shut)
    :quit => (guide.farewell, :turned_away)
    :found(family) => {
      if not rate.spend(foundings, "{address}", 1) { fail Refusal.founding_too_fast }
      key = codec.hex(Random.bytes(16))
      greeting = found(family, key) catch error.Error(failure) {
        advice = "Try again, and if the name is taken, use:\n  return {family} {key}"
        return (trouble.unsaved(failure, advice), :shut)
      }

      (greeting, :open(family))
    }
    :come_back(family, key) if database.state().is_key_of(family, key) =>
      (welcome_back(family), :open(family))
    :come_back(..) => (trouble.wrong_key, :turned_away)
  }
}

pub fn found(family: Name, key: Str) -> Text {
  claim if succeeds { World.found(_, family, _) returned _ }

  key_hash = sha256.sha256(key)
  recipe = home.recipes[Random.below(home.recipes.size)]
  memory = database.change(rules.no_caller(), (world, tx) => {
    household = Household(family, key_hash, recipe, tx.now)
    world.found(family, household)
    tasting.memory(household)
  })

  """
    You step ashore in Bellhaven with one jar, which is labeled mother.
    {memory}
    Keep this line. It's the only way back to your kitchen:
      return {family} {key}
    To begin, try: bake mother, then strains, ports and help
    """
}

fn welcome_back(family: Name) -> Text {
  household = database.state().household(family, Clock.now())
  "Welcome back to the kitchen of {the_family(family)}.\n{kitchen.look(household)}"
}
