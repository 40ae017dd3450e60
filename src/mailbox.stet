// A household's letters, which tell it what other households have done.

const max_kept = 20

pub data Letter { text: Text, sent: Moment }

// `received` counts every letter, including those that are no longer kept.
pub data Mailbox { received: Int = 0, latest: List<Letter> = [] }

pub fn Mailbox.add(edit self, take letter: Letter) {
  @received += 1
  @latest.push(letter)
  if @latest.size > max_kept { _ = @latest.remove(0) }
}

// Returns the letters that came after the first `seen`, as far as they're kept.
pub fn Mailbox.after(self, seen: Int) -> [Letter] { @latest.last_items(@received - seen) }

// Returns how many letters had come before a time, counting all those that are no longer kept.
pub fn Mailbox.received_before(self, time: Moment) -> Int {
  @received - @latest.count(letter => letter.sent >= time)
}

pub fn show(letters: [Letter]) -> Text { letters.map(letter => "* {letter.text}").join("\n") }

test "a reader who falls behind skips to the letters that are kept" {
  var mailbox = Mailbox {}
  for i in 1..=25 {
    mailbox.add(Letter { text: "{i}", sent: Moment.from_seconds(i) })
  }

  expect show(mailbox.after(23)) == "* 24\n* 25"
  expect mailbox.after(0).size == 20 and mailbox.after(25).is_empty()
  expect mailbox.received_before(Moment.from_seconds(24)) == 23
}
