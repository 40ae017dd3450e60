// These tests answer lines over a real store, on a fake disk that can run out of room.
import system { FakeDisk }
import server/saved_state

with Fs, Disk, FileInfo, FileControl = FakeDisk.new()

const unsaved = "! That couldn't be saved, so it didn't happen."

fn send(family: Name, line: Str) -> Text {
  answer = answer_player(family, line) catch e {
    match e {
      Refusal(refusal) => report_refusal(refusal)
      error.Error(failure) => report_unsaved(failure)
    }
  }

  answer else farewell
}

test "a dormant starter can be revived when the disk has no room left" {
  with saved_state.Store = database.open_in("data") {
    _ = found("ann")
    _ = tasks.sleep(24h)
    Disk.free_bytes = 0
    expect send("ann", "divide mother spare") == unsaved
    expect send("ann", "revive").ends_with("mother wakes, just as you left it.")
    expect send("ann", "look mother").starts_with("mother: lively")
  }
}
