// The lines that a signed-in client has yet to be sent. Adding to them never waits, so the server
// goes on saving a client's replies however slowly that client reads.
import net
import runtime

// Room for 1 KiB of callback and receipt for each of 2,000 samples, in each of 256 calls.
const max_size = 512 << 20

// Short lines are joined into chunks of about this size, so that they take fewer writes.
const chunk_size = 64 << 10

// How long a client that has lines waiting may go without reading or sending.
pub const patience = 1h

pub type Outbox {
  socket: net.ConnId,
  chunks: Deque<List<u8>> = Deque(),
  sent: Int = 0,  // how much of the first chunk has gone
  size: Int = 0,
  last_active: MonotonicTime,
  // Why the client will be sent nothing more. Its connection then has to end.
  pub readonly loss: Loss? = none,
}

pub type Loss = broken | too_large | inactive

pub Loss is Shown {
  fn text(self) -> LogLine {
    match self {
      :broken => "its connection broke"
      :too_large => "it left too much unread"
      :inactive => "it neither read nor sent anything for an hour"
    }
  }
}

pub fn Outbox.new(socket: net.ConnId) -> Outbox {
  Outbox { socket, last_active: Clock.monotonic() }
}

pub fn Outbox.is_empty(self) -> Bool { @chunks.is_empty() }

pub fn Outbox.send(edit self, lines: Str) {
  if @loss is not none or lines.is_empty() { return }

  if @is_empty() { @note_activity() }
  if @is_empty() or @chunks[@chunks.size - 1].size >= chunk_size { @chunks.push_back([]) }
  @chunks[@chunks.size - 1].extend(lines)
  @size += lines.size

  @write()
  if @is_too_large() { @give_up(:too_large) }
}

// It stays well clear of the process's memory limit, where the runtime would stop the connection's
// task before that had saved its replies.
fn Outbox.is_too_large(self) -> Bool {
  @size > max_size or (@size > chunk_size and runtime.reserve(2 * @size, is_lasting: false) is none)
}

pub fn Outbox.note_activity(edit self) { @last_active = Clock.monotonic() }

// Sends as much as the socket has room for.
pub fn Outbox.write(edit self) {
  while @chunks.first() is some(chunk) {
    :sent(count) = Net.write_some(@socket, chunk[@sent..]) else return @give_up(:broken)
    if count == 0 { return }

    is_whole = @sent + count == chunk.size
    @note_activity()
    @size -= count
    @sent = if is_whole { 0 } else { @sent + count }
    if is_whole { _ = @chunks.pop_front() }
  }
}

pub fn Outbox.give_up_if_inactive(edit self) {
  if not @is_empty() and Clock.monotonic() - @last_active >= patience { @give_up(:inactive) }
}

pub fn Outbox.give_up(edit self, loss: Loss) {
  self = Outbox { socket: @socket, last_active: @last_active, loss: @loss else loss }
}

// Removes the oldest bytes that haven't been sent, for a caller that can wait to send them.
pub fn Outbox.take_chunk(edit self) -> List<u8>? {
  var chunk = try @chunks.pop_front()
  chunk.remove_range(0, replace(edit @sent, 0))
  @size -= chunk.size
  chunk
}
