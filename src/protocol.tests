test "a command that stops partway is told how it goes" {
  forms = guide.help().lines()[1..].map(line => "{line.trim().cut_text("  ").0}")
  for form in forms {
    // The words that have to be there, with a sample in place of each blank.
    words = form.words().filter(word => not word.starts_with("[")).map(word => {
      match word {
        "N%" | "NUMBER" => "5"
        "PORT" => "zafira"
        "STRAIN" => "saltlark"
        else => word.lower_ascii()
      }
    })

    expect parse(words.join(" ")) succeeds
    for size in 1..words.size {
      start = words[..size].join(" ")
      usage = if start == "tree" { "tree JAR" } else { form }  // It has two forms.
      if not forms.has(start) { expect parse(start) fails :usage(usage) }
    }
  }
}

// ## Whom a gift is for

// Families are called after these words, and notes are made of them.
const vocabulary: List<Name> = ["bo", "the", "to", "for", "family", "forty", "anyone"]

type Word = Int where 0 <= it < 7
type Words = List<Word> where it.size <= 3

fn spelled(words: Words) -> Text { words.map(word => vocabulary[word]).join(" ") }

fn in_case(text: Str, is_upper: Bool) -> Text {
  if is_upper { text.upper_ascii() } else { text }
}

test "any family is reached by the name that the game prints, and its note is as it was typed" (
  family: Word,
  words: Words,
  is_upper: Bool,
) {
  note = in_case(spelled(words), is_upper)
  line = "give spare {in_case("to {names.the_family(vocabulary[family])}", is_upper)} {note}"
  expect parse(line) == :command(:give("spare", vocabulary[family], Note(note)))
}

test "however a line says that a jar is for Bo, it goes to him or is refused" (
  words: Words,
  is_upper: Bool,
) {
  start = each("give spare", "give spare to", "give spare for", "leave spare to", "leave spare for")
  name = each("bo", "the bo", "bo family", "the bo family")
  line = in_case("{start} {name} {spelled(words)}", is_upper)
  request = parse(line) catch _ { return }
  expect request is :command(:give("spare", some("bo"), _))
}
