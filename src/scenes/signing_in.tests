// Founding a household, and coming back to it with its key.
import codec
import sha256
import server/scenarios { close, power_loss, set_disk_fault, start, wait, write_bytes }
import ./server { come_back, connect, found, send, way_back_in, with_server }

with scenarios

test "a household survives a power failure, and only its own key opens it" {
  with_server(() => {
    (anns_key, bos_key) = (found("ann"), found("bo"))
    power_loss()
    start([])

    for line in [bos_key.replace(" bo ", " ann "), anns_key.replace(" ann ", " cy ")] {
      connect(line)
      refused = write_bytes(line, "{line}\n{anns_key}\n", 1s)
      expect refused.bytes() == "! That key doesn't fit that family's door.\n\n"
      expect refused.is_closed()
    }

    connect("again")
    expect send("again", anns_key).starts_with("Welcome back to the kitchen of the Ann family.")
  })
}

test "a visitor can read the welcome again or leave, but can't play before signing in" {
  with_server(() => {
    _ = found("ann")
    connect("visitor")
    for line in ["look", "toss mother", "return ann"] {
      expect send("visitor", line) == "! That isn't a command here. Try: help"
    }

    expect send("visitor", "new ann") == "! There's already a household of the Ann family."
    expect send("visitor", "help").starts_with("THE TRAVELING STARTER")
    last = write_bytes("visitor", "quit\nlook\n", 1s)
    expect last.bytes() == "Fair winds.\n\n" and last.is_closed()
  })
}

test "nothing that's merely like a key opens the door, not even the hash that's saved" {
  with_server(() => {
    key = found("ann").last_bytes(32)
    for guess in [key[..31], key[1..], "{key}0", codec.hex(sha256.sha256(key))] {
      connect(guess)
      expect send(guess, "return ann {guess}") == "! That key doesn't fit that family's door."
    }

    connect("again")
    expect send("again", "return ann {key}").starts_with("Welcome back")
  })
}

test "a visitor is told about a typo or a full disk, and can try again" {
  with_server(() => {
    connect("visitor")
    expect send("visitor", "nwe ann") == "! That isn't a command here. Try: help"
    expect send("visitor", "new 9lives").starts_with("! A name is")
    set_disk_fault(:full)
    expect send("visitor", "new ann") == "! That couldn't be saved, so it didn't happen."
    set_disk_fault(:ok)
    expect send("visitor", "new ann\r").contains("return ann ")
  })
}

test "a new family's key isn't held back behind the commands that were sent with it" {
  with_server(() => {
    connect("ann")
    set_disk_fault(:slow(2s))
    reply = write_bytes("ann", "new ann\n{"feed mother\n".repeat(20)}", 20s).bytes().utf8_lossy()
    power_loss()
    set_disk_fault(:ok)
    start([])

    expect reply.contains("  return ann ")
    come_back("later", way_back_in(reply) else panic("no key in {reply}"))
  })
}

test "a visitor whose household may have been saved is given its key" {
  with_server(() => {
    connect("ann")
    set_disk_fault(:error)
    reply = send("ann", "new ann")
    expect reply.starts_with("! That may not have been saved.")
    expect way_back_in(reply) is not none
  })
}

test "one address can found a hundred households, and a hundred more in an hour" {
  with_server(() => {
    for hour in 0..2 {
      for i in 0..100 {
        _ = found("family-{hour}-{i}")
        close("family-{hour}-{i}")
      }

      connect("late")
      expect send("late", "new late").starts_with("! Many households have come from your address")
      close("late")
      wait(1h)
    }
  })
}
