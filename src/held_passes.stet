// Moves a conversation's calls along, under the rule that a pass counts the replies that were
// already waiting on its connection. So a call that would pass is held back, those replies are
// saved, and the call is then judged again. Nothing else that a call sends has to wait.
part of conversation

// No pass is still held once this returns.
fn Conversation.send_what_is_due(edit self, edit connection: listener.Connection) {
  loop {
    @send_all_but_passes()
    if @held_passes.is_empty() { return }

    // A call that comes to pass while the replies are being saved is left for the next round, since
    // more may have arrived by then.
    round = @session.batches().filter(id => @held_passes.has(id))
    @save_waiting_replies(edit connection)
    for id in round {
      // Only a withdrawal could have ended it meanwhile, and a batch with results has none.
      @held_passes.swap_remove(id)
      @advance_call(id, Clock.monotonic(), may_pass: true)
    }
  }
}

fn Conversation.send_all_but_passes(edit self) {
  now = Clock.monotonic()
  due = @session.due(database.state(), now, set_aside: @held_passes)
  for id in due {
    @advance_call(id, now, may_pass: false)
    _ = tasks.yield_now()  // Hundreds of large reports would hold up other connections' replies.
  }
}

fn Conversation.advance_call(edit self, id: BatchId, now: MonotonicTime, may_pass: Bool) {
  match @session.advance(id, database.state(), now, may_pass) {
    :send(lines) => @outbox.send(lines)
    :would_pass => @held_passes.add(id)
  }
}

// Saves the replies that have already arrived. It stops at the first line that isn't one, which is
// left to be carried out or refused in its turn.
fn Conversation.save_waiting_replies(edit self, edit connection: listener.Connection) {
  var has_taken_in = false
  loop {
    match framing.next_line(connection.buffered()) {
      :whole(line) => {
        :response(response) = (rpc.parse(line) catch _ { return }) else return
        _ = framing.read_line(edit connection)
        @outbox.send(replies.handle(@session.client, response))
        @send_all_but_passes()
      }
      :too_long => return
      :unfinished => {
        // Input is taken in only once, so a client that keeps sending can't put the pass off.
        if has_taken_in or @outbox.loss is not none { return }
        waiting.take_in(edit connection, edit @outbox)
        has_taken_in = true
      }
    }
  }
}
