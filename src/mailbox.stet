// Letters, which tell a household what others have done: all that they can say, which of them
// replace earlier ones, and the mailbox that keeps them.
import ./almanac { Port }
import ./home { Homeland }
import ./names { Name, Note, capitalized, quoted, the_family }
import ./quay { GiftNumber }

// ## What a letter says

pub type News =
  | gift_left(giver: Name, number: GiftNumber, port: Port, note: Note)
  | gift_taken_back(giver: Name, number: GiftNumber)
  | gift_collected(receiver: Name, number: GiftNumber)
  | homecoming(baker: Name, homeland: Homeland)
  | ribbon_won(baker: Name, port: Port)

fn News.text(self) -> Text {
  match self {
    :gift_left(giver, number, port, note) =>
      "{left_gift(giver, number)} in {capitalized(port.name)}.{quoted(note)}"
    :gift_taken_back(giver, number) => "{took_back(giver)} {number}. To see what's waiting: quay"
    :gift_collected(receiver, number) => "{subject(receiver)} collected your gift {number}."
    :homecoming(baker, homeland) =>
      "{subject(baker)} baked their {homeland.loaf} at last, and your gift was in it."
    :ribbon_won(baker, port) =>
      "{subject(baker)} won {capitalized(port.name)}'s ribbon, and your gift was in it."
  }
}

// Returns the opening words of the letters that this news replaces. A gift that's taken back is no
// longer announced, and a giver has only one such letter in a mailbox, so it can't bury the others.
fn News.replaces(self) -> List<Text> {
  :gift_taken_back(giver, number) = self else return []
  [left_gift(giver, number), took_back(giver)]
}

// A letter is saved only as text, so it's found again by these two openings, and they mustn't
// change. A note never comes first, so it can't be mistaken for one.
fn left_gift(giver: Name, number: GiftNumber) -> Text {
  "{subject(giver)} left gift {number} for you"
}

fn took_back(giver: Name) -> Text { "{subject(giver)} took back gift" }

fn subject(family: Name) -> Text { capitalized(the_family(family)) }

// ## The mailbox

const max_kept = 20

// A mailbox numbers its letters from 1. One that was saved without a number has 0, which puts it
// before any that a connection could be waiting for.
pub data Letter { text: Text, sent: Moment, number: Int = 0 }

// `received` counts every letter, including those that are no longer kept.
pub data Mailbox { received: Int = 0, latest: List<Letter> = [] }

pub fn Mailbox.receive(edit self, news: News, sent: Moment) {
  for opening in news.replaces() { @withdraw(opening) }
  @add(news.text(), sent)
}

fn Mailbox.add(edit self, text: Str, sent: Moment) {
  @received += 1
  @latest.push(Letter { text, sent, number: @received })
  if @latest.size > max_kept { _ = @latest.remove(0) }
}

fn Mailbox.withdraw(edit self, opening: Str) {
  @latest.retain(letter => not letter.text.starts_with(opening))
}

// Returns the letters that came after the first `seen`, as far as they're kept.
pub fn Mailbox.after(self, seen: Int) -> List<Letter> {
  @latest.filter(letter => letter.number > seen)
}

pub fn Mailbox.since(self, time: Moment) -> List<Letter> {
  @latest.filter(letter => letter.sent >= time)
}

pub fn show(letters: [Letter]) -> Text { letters.map(letter => "* {letter.text}").join("\n") }

test "a reader who falls behind skips to the letters that are kept" {
  var mailbox = Mailbox {}
  for i in 1..=25 { mailbox.add("{i}", Moment.from_seconds(i)) }

  expect show(mailbox.after(23)) == "* 24\n* 25"
  expect mailbox.after(0).size == 20 and mailbox.after(25).is_empty()
  expect mailbox.since(Moment.from_seconds(24)) == mailbox.after(23)
}

test "however far behind a reader is, a withdrawn letter makes them miss or repeat no other" {
  (seen, withdrawn) = (each(0..=5), each(1..=5))
  var mailbox = Mailbox {}
  for i in 1..=5 { mailbox.add("{i}", Moment.epoch()) }
  mailbox.withdraw("{withdrawn}")
  mailbox.add("6", Moment.epoch())
  expect mailbox.after(seen).map(letter => letter.text)
    == [1, 2, 3, 4, 5, 6].filter(i => i > seen and i != withdrawn).map(i => "{i}")
}
