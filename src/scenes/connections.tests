// How a connection's lines are read, how many a household may have, and what ends one.
import server/scenarios { close, set_disk_fault, start, wait, write_bytes }
import ./server { come_back, connect, found, receive, send, with_server }

with scenarios

test "a player reads the almanac, survives a typo, and leaves" {
  with_server(() => {
    _ = found("ann")
    expect send("ann", "prots") == "! That isn't a command here. Try: help"
    expect send("ann", "  Ports ").starts_with("The ports, from north to south:")
    last = write_bytes("ann", "quit\nports\n", 1s)
    expect last.bytes() == "Fair winds.\n\n" and last.is_closed()
  })
}

test "lines are answered alike wherever the network splits them" {
  with_server(() => {
    _ = found("ann")
    expected = "{send("ann", "look")}\n\n{send("ann", "home")}\n\n{send("ann", "")}\n\n"
    lines = "{"look".pad_end(1_024)}\r\nhome\n\n"
    split = each(1, 1_024, 1_025, 1_026, 1_028, 1_031)
    replies = [lines[..split], lines[split..]].map(part => write_bytes("ann", part, 1s).bytes())
    expect concat([replies[0], replies[1]]) == expected
  })
}

test "a line may have 1,024 bytes, and a longer one closes the connection" {
  with_server(() => {
    if each(false, true) { _ = found("ann") } else { connect("ann") }
    expect not send("ann", "help".pad_end(1_024)).starts_with("!")
    last = write_bytes("ann", "{"help".pad_end(1_025)}\n", 5s)
    expect last.bytes() == "! That line was too long.\n\n" and last.is_closed()
  })
}

test "a player is told when the server shuts down" {
  with_server(() => {
    _ = found("ann")
    scenarios.send_sigterm()
    expect receive("ann") == "! The harbor is closing for now. Your jars will keep."
  })
}

// ## A household's eight places

fn expect_no_place(connection: Str, way_back: Str) {
  connect(connection)
  refused = write_bytes(connection, "{way_back}\nlook\n", 1s)
  expect refused.bytes() == "! Your family already has 8 connections. Close one, and try again.\n\n"
  expect refused.is_closed()
}

test "a household has eight connections at once, and a ninth is refused" {
  with_server(() => {
    (anns_key, bos_key) = (found("ann"), found("bo"))
    for at in 1..8 { come_back("bo-{at}", bos_key) }
    expect_no_place("ninth", bos_key)
    connect("guess")
    expect send("guess", "return bo guess") == "! That key doesn't fit that family's door."
    expect send("bo", "look").starts_with("Day 1,")
    for at in 1..8 { expect send("bo-{at}", "look").starts_with("Day 1,") }
    come_back("ann-too", anns_key)

    expect send("bo", "quit") == "Fair winds."
    close("bo-1")
    for at in 8..10 { come_back("bo-{at}", bos_key) }
    expect_no_place("third", bos_key)

    scenarios.kill()
    start([])
    for at in 0..8 { come_back("later-{at}", bos_key) }
    expect_no_place("ninth-later", bos_key)
  })
}

type Ending = quit | hang_up | hang_up_while_saving | half_line | long_line | silence | not_reading

fn end_connection(connection: Str, ending: Ending) {
  match ending {
    :quit => _ = send(connection, "quit")
    :hang_up => close(connection)
    :hang_up_while_saving => {
      set_disk_fault(:slow(700ms))
      _ = write_bytes(connection, "feed mother\n", 100ms)
      close(connection)
      set_disk_fault(:ok)
    }
    :half_line => _ = write_bytes(connection, "loo", 1s)
    :long_line => _ = send(connection, "x".repeat(2_000))
    :silence => {}
    :not_reading => _ = write_bytes(connection, "help\n".repeat(1_000), 0s)
  }
}

test "however a connection ends, it frees its own place and no other" {
  with_server(() => {
    way_back = found("ann")
    end_connection("ann", each(Ending.all))
    wait(30m, jumps: 30)
    for at in 0..7 { come_back("ann-{at}", way_back) }
    wait(31m, jumps: 30)
    come_back("last", way_back)
    expect_no_place("ninth", way_back)
  })
}

// ## Silence

// Expects the server to stay silent for nearly this long, and then to say goodbye and hang up.
fn expect_goodbye_after(connection: Str, silence: Duration) {
  wait(silence - 10s)
  early = write_bytes(connection, "", 1s)
  expect early.bytes().is_empty() and not early.is_closed()

  last = write_bytes(connection, "", 20s)
  expect last.bytes() == "! You've been quiet for a while, so goodbye. Your jars will keep.\n\n"
  expect last.is_closed()
}

test "a visitor may be silent for five minutes, counted from their last line" {
  with_server(() => {
    connect("visitor")
    if each(false, true) {
      wait(4m)
      expect send("visitor", "help").starts_with("THE TRAVELING STARTER")
    }

    expect_goodbye_after("visitor", 5m)
  })
}

test "a player may be silent for an hour, counted from their last line, and can then come back" {
  with_server(() => {
    way_back = found("ann")
    shelf = send("ann", "look")
    if each(false, true) {
      wait(59m)
      expect send("ann", "look") == shelf
    }

    expect_goodbye_after("ann", 1h)
    come_back("later", way_back)
    expect send("later", "look") == shelf
    expect_goodbye_after("later", 1h)
  })
}

test "a letter doesn't put off a silent player's goodbye" {
  with_server(() => {
    _ = (found("bo"), found("ann"))
    wait(40m)
    for line in ["divide mother spare", "give spare to ann"] { _ = send("bo", line) }
    expect receive("ann").starts_with("* The Bo family left gift 1")
    expect_goodbye_after("ann", 20m)
  })
}

test "a player has five minutes to finish a line that they've begun" {
  with_server(() => {
    _ = found("ann")
    _ = write_bytes("ann", "loo", 1s)
    expect_goodbye_after("ann", 5m)
  })
}

test "a line's five minutes begin with its first byte, whatever comes or is sent meanwhile" {
  with_server(() => {
    _ = (found("bo"), found("ann"))
    wait(58m)
    _ = (send("bo", "divide mother spare"), write_bytes("ann", "l", 100ms))
    wait(3m)
    _ = (write_bytes("ann", "oo", 100ms), send("bo", "give spare to ann"))
    expect receive("ann").starts_with("* The Bo family left gift 1")
    expect_goodbye_after("ann", 2m)
  })
}
