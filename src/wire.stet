// Reads a player's lines from their connection, and writes replies to it.
import server/listener
import server/saved_state

pub const max_line_size = 1_024
pub const time_to_finish_line = 5m

// Sends a reply, or some whole lines of one. An empty line marks its end. It's flushed, since the
// next line may already be here and wait for the disk.
pub fn reply(edit connection: listener.Connection, take text: Text, is_last: Bool = true) {
  text.add(if is_last { "\n\n" } else { "\n" })
  connection.send(text)
  connection.flush()
}

// Reads one line. What has arrived is kept here, as the listener hangs up on the unfinished lines
// in its own buffers when a crowd has filled them.
pub type LineReader { arrived: List<u8> = [], deadline: MonotonicTime }

pub fn LineReader.new(time_to_begin: Duration) -> LineReader {
  LineReader { deadline: Clock.monotonic() + time_to_begin }
}

// Waits for more input, or until `interruption` is due. Returns the line if it's now complete.
pub fn LineReader.read_until(
  edit self,
  edit connection: listener.Connection,
  interruption: saved_state.Watch,
) -> Text? {
  connection.mark_idle()
  time_left = @deadline - Clock.monotonic()
  match connection.wait_for_input_or(interruption.key, time_left, () => interruption.is_due()) {
    :condition_met => none
    :timed_out => fail listener.EndReason.idle
    :input => @take_input(edit connection)
  }
}

// Takes the input that's waiting, as far as the end of the line.
fn LineReader.take_input(edit self, edit connection: listener.Connection) -> Text? {
  if @arrived.is_empty() { @deadline = Clock.monotonic() + time_to_finish_line }
  if connection.buffered_size() == 0 { connection.fill_buffer() }
  @arrived.append(connection.read_some(connection.buffered().find_or_end('\n') + 1))
  (before_end, after_end) = @arrived.cut('\n')
  line = before_end.strip_suffix("\r") else before_end
  if line.size > max_line_size { fail listener.EndReason.too_long }
  if after_end is none { none } else { line.utf8_lossy() }
}
