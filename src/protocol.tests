test "a command that stops partway is told how it goes" {
  for line in guide.help().lines()[1..] {
    form = line.trim().cut_text("  ").0

    // The words that have to be there, with a sample in place of each blank.
    words = form.words().filter(word => not word.starts_with("[")).map(word => {
      match word {
        "N%" | "NUMBER" => "5"
        "PORT" => "zafira"
        else => word.lower_ascii()
      }
    })

    expect parse(words.join(" ")) succeeds
    for size in 1..words.size { expect parse(words[..size].join(" ")) fails :usage(form) }
  }
}
