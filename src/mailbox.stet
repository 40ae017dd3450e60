// A household's letters, which tell it what other households have done.

const max_kept = 20

// A mailbox numbers its letters from 1. Those that earlier builds saved have 0, which puts them
// before any that a connection could be waiting for.
pub data Letter { text: Text, sent: Moment, number: Int = 0 }

// `received` counts every letter, including those that are no longer kept.
pub data Mailbox { received: Int = 0, latest: List<Letter> = [] }

pub fn Mailbox.add(edit self, text: Str, sent: Moment) {
  @received += 1
  @latest.push(Letter { text, sent, number: @received })
  if @latest.size > max_kept { _ = @latest.remove(0) }
}

// Removes the letters that begin with these words. A note never comes first, so it can't match.
pub fn Mailbox.withdraw(edit self, opening: Str) {
  @latest.retain(letter => not letter.text.starts_with(opening))
}

// Returns the letters that came after the first `seen`, as far as they're kept.
pub fn Mailbox.after(self, seen: Int) -> List<Letter> {
  @latest.filter(letter => letter.number > seen)
}

pub fn Mailbox.since(self, time: Moment) -> List<Letter> {
  @latest.filter(letter => letter.sent >= time)
}

pub fn show(letters: [Letter]) -> Text { letters.map(letter => "* {letter.text}").join("\n") }

test "a reader who falls behind skips to the letters that are kept" {
  var mailbox = Mailbox {}
  for i in 1..=25 { mailbox.add("{i}", Moment.from_seconds(i)) }

  expect show(mailbox.after(23)) == "* 24\n* 25"
  expect mailbox.after(0).size == 20 and mailbox.after(25).is_empty()
  expect mailbox.since(Moment.from_seconds(24)) == mailbox.after(23)
}

test "however far behind a reader is, a withdrawn letter makes them miss or repeat no other" {
  (seen, withdrawn) = (each(0..=5), each(1..=5))
  var mailbox = Mailbox {}
  for i in 1..=5 { mailbox.add("{i}", Moment.epoch()) }
  mailbox.withdraw("{withdrawn}")
  mailbox.add("6", Moment.epoch())
  expect mailbox.after(seen).map(letter => letter.text)
    == [1, 2, 3, 4, 5, 6].filter(i => i > seen and i != withdrawn).map(i => "{i}")
}
