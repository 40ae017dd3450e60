import system { FakeDisk, FakeEnv }
import server/saved_state
import server/saved_state_disk

with Fs, Disk, FileInfo, FileControl = FakeDisk.new(), Env = FakeEnv {}

type Count = Int where 0 <= it <= 4

// A lucky sync reports a failure, though its data did reach the disk.
test "however the disk fails, a visitor whose household is saved has been told its key" (
  failing_syncs: Count,
  lucky_syncs: Count,
  changes_before_power_loss: Count,
  seed: u8,
) {
  var reply = ""
  with saved_state.Store = saved_state_disk.open_in(database, "data") {
    _ = found("bo", "key") catch _ { panic("bo wasn't founded") }
    (Disk.failing_syncs, Disk.false_sync_failures) = (failing_syncs, lucky_syncs)
    Disk.power_loss_after = changes_before_power_loss
    reply = answer_visitor("new ann", 1).0 catch _ { "" }
  }

  (Disk.failing_syncs, Disk.false_sync_failures, Disk.power_loss_after) = (0, 0, -1)
  Disk.restart(Int(seed))
  with saved_state.Store = saved_state_disk.open_in(database, "data") {
    world = database.state()
    expect world.households.has("ann") == reply.words().any(word => world.is_key_of("ann", word))
  }
}
