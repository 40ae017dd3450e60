// A passage between two ports, and what it does to a jar.
import ./almanac { Percent, Port, Strain }

// `warming` is in degrees, and `delay` is in days.
pub table Weather | warming: Int | delay: Size | story: Str {
  fair            | 0            | 0           | "The wind holds fair the whole way."
  fog             | -3           | 1           | "A cold fog closes in, and the ship creeps along by its bell."
  gale            | -6           | 0           | "A north gale drives icy water through the deck seams."
  doldrums        | 5            | 1           | "The wind dies, and the tar goes soft in the heat."
}

pub data Voyage { from: Port, to: Port, weather: Weather }

// The days that a passage takes in fair weather.
pub fn distance(from: Port, to: Port) -> Size { 2 * (Int(from) - Int(to)).abs() }

pub fn Voyage.days(self) -> Size { distance(@from, @to) + @weather.delay }

// The warmth in the hold, in degrees.
pub fn Voyage.warmth(self) -> Int { (@from.warmth + @to.warmth) / 2 + @weather.warming }

// There's no flour to spare at sea. A strain loses 1% for each day and each degree that the hold is
// away from its favorite warmth, but a tenth of it always pulls through.
pub fn Voyage.survival(self, strain: Strain) -> Percent {
  max(100 - @days() * (strain.warmth - @warmth()).abs(), 10)
}

const ships = ["Patience", "Marigold", "Second Chance", "Petrel", "Widow's Mite", "Good Intent"]

pub fn Voyage.ship(self) -> Str { ships[(Int(@from) + Int(@to)) % ships.size] }

test "a long, hot passage spares the strains that like heat" {
  voyage = Voyage { from: :bellhaven, to: :marabel, weather: :doldrums }
  expect voyage.days() == 7 and voyage.warmth() == 30
  expect [Strain.vixen, :bellows, :embermoss].map(it => voyage.survival(it)) == [93, 23, 10]
}
