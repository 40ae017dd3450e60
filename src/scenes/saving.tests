// What the server has confirmed survives crashes and bad disks, and no change is half saved.
import server/scenarios { close, day, move_clock, power_loss, set_disk_fault, start, write_bytes }
import ./server { cell_counts, come_back, connect, found, receive, send, with_game, with_server }

with scenarios

// ## Restarts

test "a starter goes dormant while the server is down, and revives" {
  with_server(() => {
    way_back = found("ann")
    _ = send("ann", "feed mother 3")
    left = send("ann", "look")
    power_loss()
    move_clock(day * 400)
    start([])

    connect("later")
    expect send("later", way_back).contains("mother  dormant")
    expect send("later", "revive").ends_with("mother wakes, just as you left it.")
    expect send("later", "look") == left
  })
}

test "the server starts on a full disk, and shows a kitchen" {
  with_server(() => {
    way_back = found("ann")
    power_loss()
    move_clock(day * 2)
    set_disk_fault(:full)
    start([])
    come_back("later", way_back)
    expect send("later", "look").contains("mother  dormant")
  })
}

test "a gift's number isn't used again, even if it was taken back before a crash" {
  with_server(() => {
    way_back = found("ann")
    for line in ["divide mother spare", "leave spare", "take 1 spare"] { _ = send("ann", line) }
    power_loss()
    start([])
    come_back("later", way_back)
    expect send("later", "leave spare").ends_with("as gift 2.")
  })
}

test "ribbons, thanks and wishes survive a power failure" {
  with_game(:before_a_feast, () => {
    come_back("ann", "return ann key")
    for line in ["serve fair", "wish vixen"] { _ = send("ann", line) }
    queries = ["feasts", "honors", "wishes"]
    replies = queries.map(line => send("ann", line))
    expect replies[1].contains("Cy            0       1") and replies[2].contains("for vixen.")
    power_loss()
    start([])
    come_back("later", "return ann key")
    expect queries.map(line => send("later", line)) == replies
  })
}

test "a skimmed jar and its day survive a power failure" {
  with_game(:with_whey, () => {
    come_back("ann", "return ann key")
    reply = send("ann", "skim whey")
    power_loss()
    start([])
    come_back("later", "return ann key")
    expect reply == "You skim the dewbell off whey.\n{send("later", "look whey")}"
    shelf = send("later", "look")
    expect shelf.starts_with("Day 21,") and cell_counts(shelf) == [6_000, 2_002]
  })
}

// ## Faults partway through a change

// A change whose connection was lost may still be on its way to the disk. Changes are saved in
// order, so once this one is confirmed, the world holds still from one reply to the next.
fn wait_for_earlier_changes(connection: Str) {
  expect send(connection, "revive").starts_with("No jar is dormant.")
}

// `leave` sends the line that leaves Ann's spare jar, and returns the reply.
fn expect_jar_in_one_place(leave: fn() -> Text) {
  way_back = found("ann")
  _ = send("ann", "divide mother spare")
  reply = leave()

  come_back("later", way_back)
  wait_for_earlier_changes("later")
  is_on_shelf = send("later", "look").contains("spare  ")
  is_on_quay = send("later", "quay").contains("spare, lively, 3,000 cells")
  expect is_on_shelf != is_on_quay
  expect is_on_quay or not reply.starts_with("You leave")
}

// This runs many times, with a crash, a power loss or a bad disk at each step of saving.
test "whatever fails, a gift is on the shelf or on the quay, and a confirmed one stays given" {
  with_server(() => expect_jar_in_one_place(() => simulate(() => send("ann", "leave spare"))))
}

test "a gift is in one place if its connection is lost while a slow disk saves it" {
  with_server(() => expect_jar_in_one_place(() => {
    set_disk_fault(:slow(700ms))
    reply = write_bytes("ann", "leave spare\n", 100ms).bytes().utf8_lossy()
    close("ann")
    set_disk_fault(:ok)
    reply
  }))
}

// Taking changes a shelf, the quay, the gift records and the giver's mailbox.
test "whatever fails, a gift is collected entirely or not at all, and a confirmed one stays" {
  with_server(() => {
    (anns_key, bos_key) = (found("ann"), found("bo"))
    _ = send("ann", "divide mother spare")
    _ = send("ann", "give spare to bo Hello")
    _ = receive("bo")
    reply = simulate(() => send("bo", "take 1 anns"))
    was_announced = receive("ann").contains("collected your gift 1")

    come_back("ann-later", anns_key)
    come_back("bo-later", bos_key)
    wait_for_earlier_changes("bo-later")
    is_collected = send("bo-later", "look").contains("anns  ")
    expect is_collected or not (reply.starts_with("You unwrap") or was_announced)
    expect not (is_collected and reply.contains("it didn't happen"))
    expect send("bo-later", "quay").contains("spare, lively, 3,000 cells") != is_collected
    expect send("bo-later", "tree 1").starts_with("Gift 1, from the Ann family") == is_collected
    expect send("ann-later", "letters").contains("collected your gift 1") == is_collected

    // Trying again never brings a second jar or a second letter, and the outcome is on disk.
    expect send("bo-later", "take 1 anns").starts_with("You unwrap") != is_collected
    power_loss()
    start([])
    come_back("ann-last", anns_key)
    come_back("bo-last", bos_key)
    expect send("bo-last", "look anns").starts_with("anns: lively, 3,000 cells")
    expect send("bo-last", "quay") == "There's nothing on the quay but rope and gulls."
    expect send("ann-last", "letters").count("collected your gift 1") == 1
  })
}

test "whatever fails, a win takes the jar and gives the ribbon and the thanks, or does nothing" {
  with_game(:before_a_feast, () => {
    come_back("ann", "return ann key")
    reply = simulate(() => send("ann", "serve fair"))

    come_back("later", "return ann key")
    wait_for_earlier_changes("later")
    has_won = send("later", "feasts").contains("day 3")
    expect has_won or not reply.contains("keeps your jar")
    expect not (has_won and reply.contains("it didn't happen"))
    expect send("later", "look").contains("fair  ") != has_won
    expect send("later", "honors").contains("Cy") == has_won

    // Trying again never brings a second ribbon, thanks or letter.
    expect send("later", "serve twin").contains("keeps your jar") != has_won
    come_back("cy", "return cy key")
    expect send("cy", "honors").ends_with("You have 0 ribbons and 1 thanks.")
    expect send("cy", "letters").count("won Bellhaven's ribbon") == 1
  })
}
