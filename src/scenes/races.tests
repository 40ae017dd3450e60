// Several players, or several connections of one, act at the same time.
import tasks
import server/scenarios { set_disk_fault, wait, write_bytes }
import ./server { cell_counts, come_back, connect, found, receive, send, with_game, with_server }

with scenarios

test "when several visitors want the same name at once, one gets it" {
  with_server(() => {
    for i in 0..3 { connect("visitor-{i}") }
    replies = simulate(only: [], () => tasks.map_index(3, i => send("visitor-{i}", "NEW Ann")))
    expect replies.count(reply => reply.contains("return ann ")) == 1
    expect replies.count(reply => reply == "! There's already a household of the Ann family.") == 2
  })
}

test "when several players reach for a gift at once, and its giver too, one gets it" {
  with_server(() => {
    families = ["ann", "bo", "cy"]
    for family in families { _ = found(family) }
    _ = send("ann", "divide mother spare")
    _ = send("ann", "leave spare")
    replies = simulate(only: [], () => tasks.map(families, family => send(family, "take 1")))

    // The giver may get a letter too, before or after the reply.
    refusal = "! There's no gift 1 waiting for you."
    expect replies.count(reply => reply.lines().has(refusal)) == 2
    expect families.count(family => send(family, "look").contains("gift-1")) == 1
  })
}

test "when two families each serve two jars at once, each wins once, and no thanks is lost" {
  with_game(:before_a_feast, () => {
    for at in 0..4 {
      come_back("baker-{at}", "return {["ann", "bo"][at / 2]} key")
    }

    replies = simulate(only: [], () => {
      tasks.map_index(4, at => send("baker-{at}", ["serve fair", "serve twin"][at % 2]))
    })

    for pair in replies.chunks(2) {
      expect pair.count(reply => reply.contains("keeps your jar")) == 1
      expect pair.count(reply => reply == "! You already have Bellhaven's ribbon.") == 1
    }

    come_back("cy", "return cy key")
    expect send("cy", "honors").ends_with("You have 0 ribbons and 2 thanks.")
  })
}

test "while a slow disk saves many families' commands, another's queries don't wait" {
  with_server(() => {
    for i in 0..=40 { _ = found("family-{i}") }
    set_disk_fault(:slow(2s))
    for i in 0..40 { _ = write_bytes("family-{i}", "feed mother\n", 1ms) }
    expect write_bytes("family-40", "look\n", 100ms).bytes().starts_with("Day 1, Bellhaven.")

    wait(1m)
    for i in 0..40 { expect receive("family-{i}").starts_with("You feed mother") }
  })
}

// ## Several connections to one household

// Founds Ann's household with two jars of 3,000 cells, and sends it each line from a connection of
// its own, all at once. Returns the replies.
fn race_for_ann(lines: [Str]) -> List<Text> {
  way_back = found("ann")
  _ = send("ann", "divide mother spare")
  for at in 0..lines.size { come_back("ann-{at}", way_back) }
  simulate(only: [], () => tasks.map_index(lines.size, at => send("ann-{at}", lines[at])))
}

test "when several connections change one shelf at once, none of the changes is lost" {
  with_server(() => {
    replies = race_for_ann(["divide mother a", "divide mother b", "feed spare", "dry spare"])
    expect replies[..2].all(reply => reply.starts_with("You spoon 50% of mother"))
    expect replies[3].starts_with("You spread spare")

    shelf = send("ann", "look")
    is_fed = replies[2].starts_with("You feed spare")
    expect is_fed or replies[2] == "! spare is dried. First: revive spare"
    expect shelf.starts_with(if is_fed { "Day 3," } else { "Day 2," })

    [mother, spare, first, second] = cell_counts(shelf) else panic("{shelf}")
    expect (mother, first, second) == (751, 1_500, 749) and (spare > 3_000) == is_fed
  })
}

test "two connections can't each part with one of the last two jars that have the heirloom" {
  with_server(() => {
    replies = race_for_ann(["toss mother", each("toss spare", "leave spare")])
    expect replies.count(reply => reply.starts_with("You ")) == 1
    expect replies.count(reply => reply.contains(" has the last of your ")) == 1
    expect cell_counts(send("ann", "look")) == [3_000]
  })
}

test "a jar that several connections blend and give at once goes to just one place" {
  with_server(() => {
    replies = race_for_ann(["blend spare into mother", "leave spare", "leave spare"])
    expect replies.count(reply => reply == "! You have no jar called spare.") == 2
    (shelf, quay) = (cell_counts(send("ann", "look")), cell_counts(send("ann", "quay")))
    if replies[0].starts_with("You stir") {
      expect shelf == [6_000] and quay.is_empty()
    } else {
      // The quay lists the parcel as free to anyone, and again as left by Ann.
      expect shelf == [3_000] and quay == [3_000, 3_000]
    }
  })
}

test "two connections can't each skim the heirloom off one of the last two jars that have it" {
  with_server(() => {
    replies = race_for_ann(["skim mother", "skim spare"])
    expect replies.count(reply => reply.starts_with("You skim ")) == 1
    expect replies.count(reply => reply.contains(" has the last of your ")) == 1
    shelf = send("ann", "look")
    expect shelf.starts_with("Day 2,") and cell_counts(shelf).sorted() == [1_500, 3_000]
  })
}
