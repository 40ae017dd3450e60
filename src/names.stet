// The words that players make up. Other players see them, so they can't hold control characters.

// The name of a family or a jar. It begins with a letter, so it's never mistaken for a number.
pub type Name = Text where is_name(it)

fn is_name(text: Str) -> Bool {
  1 <= text.size <= 16
    and text[0] is 'a'..='z'
    and text.bytes.all(c => c is 'a'..='z' | '0'..='9' | '-')
}

// A few words that go with a gift. It may be empty.
pub type Note = Text where is_note(it)

fn is_note(text: Str) -> Bool {
  text.char_count() <= 100 and not text.char_list().any(c => c.is_unsafe_to_print())
}

pub fn capitalized(text: Str) -> Text {
  first = text.first_bytes(1)
  "{first.upper_ascii()}{text[first.size..]}"
}

// Returns "the Okafor family" for "okafor".
pub fn the_family(name: Name) -> Text { "the {capitalized(name)} family" }

// Returns the note in quotes after a space, or nothing if it's empty. Don't wrap it, or its giver
// could begin a line that passes for a letter or a refusal.
pub fn quoted(note: Note) -> Text {
  if note.is_empty() { "" } else { " \"{note}\"" }
}

expect Name.of("o-neil2") is not none
expect ["", "2nd", "Ann", "a b", "é", "a\rb", "seventeen-letters"].all(it => Name.of(it) is none)
expect the_family("okafor") == "the Okafor family"
