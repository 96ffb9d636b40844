// Moves bytes between one peer's socket and the relay.
import shared_state
import sockets
import tasks
import server/listener { Connection, EndReason }
import ./messages { AttemptNumber, Farewell, Frame, Message, Problem, first_number }
import ./pipe { Chunk }
import ./relay { Hub, Peer, Relay }
import ./wire { max_line_size }

const max_chunk_size = 64 << 10
const farewell_wait = 10s  // How long a peer that has stopped reading may hold up its farewell.
const reset_check_interval = 1s
const longest_keepalive_delay = 9h  // Linux allows little more.

// Serves a peer until the relay has a farewell for it, and returns that.
//
// Reading and writing need a task each. A peer may not read until its own write has gone through,
// and if the relay did the same, each would wait for the other forever.
pub fn exchange(edit connection: Connection, peer: Peer) -> Farewell {
  claim if succeeds { farewell_of(peer) returned some(result) }
  claim before read_frames(_, writer) { writer == peer }
  claim before write_messages(_, reader) { reader == peer }
  claim before listener.wrap_outgoing(target, _) { target == old connection.socket }

  socket = connection.socket
  patience = connection.idle_timeout
  connection.flush()

  (_, farewell) = tasks.all(
    () => read_frames(edit connection, peer) catch reason {
      dismiss(peer, problem_for(reason) else fail reason)
    },
    () => {
      var output = listener.wrap_outgoing(socket, patience)
      tasks.cancel_when(() => write_messages(edit output, peer), () => wait_out_farewell(peer))
    },
  )
  farewell
}

// Returns none if there's no point in telling the peer anything.
pub fn problem_for(reason: EndReason) -> Problem? {
  match reason {
    :full => :full
    :idle => :silent
    :draining => :stopping
    :too_long => :bad_line
    :stopped(_) | :closed | :aborted => none
  }
}

fn write_messages(edit output: Connection, peer: Peer) -> Farewell {
  claim if succeeds { farewell_of(peer) returned some(result) }

  // Only this peer's messages are sent to it, and each is sent before the next is taken.
  claim before Connection.send(_, bytes) {
    last next_message_for(peer) returned some(message) and bytes == wire.encode(message)
  }

  claim before next_message_for(reader) { reader == peer and has_sent_each_message() }
  claim if succeeds { has_sent_each_message() }

  while peer.notify()
      .wait_until(forever, () => shared_state.read(Hub, relay => relay.has_news(peer))) {
    if next_message_for(peer) is some(message) {
      output.send(wire.encode(message))
    } else if farewell_of(peer) is some(farewell) {
      return farewell
    }
  }

  fail EndReason.aborted
}

spec fn has_sent_each_message() -> Bool {
  Connection.send.calls.size == next_message_for.calls.count(call => call.result is some(some(_)))
}

fn wait_out_farewell(peer: Peer) {
  if peer.notify().wait_until(forever, () => farewell_of(peer) is not none) {
    _ = tasks.sleep(farewell_wait)
  }
}

fn read_frames(edit connection: Connection, peer: Peer) {
  // A peer speaks only for itself, and its document ends only if it has sent an `end` line.
  claim before read_data(_, writer, named, size) {
    writer == peer and has_just_sent(peer, named, :data(size))
  }

  claim before Relay.finish(_, _, writer, named, size) {
    writer == peer and has_just_sent(peer, named, :end(size))
  }

  claim before Relay.report_loss(_, _, reporter, given, features) {
    reporter == peer
      and last wire.parse_converter_frame returned some((named, :lost(listed)))
      and named == given
      and listed == features
  }

  claim before Relay.retire(_, _, id) { peer == :worker(id) and last wire.is_retire returned true }

  // Each frame's bytes are read before the next line is, so they can't be taken for one.
  claim before Connection.read_line_or(_, _, _, _) {
    read_data.calls.size
      == wire.parse_frame.calls.count(call => call.result is some(some(:data(_))))
  }

  while wait_for_input(edit connection, peer) {
    line = read_line(edit connection, peer) else return
    if peer is :worker(id) and wire.is_retire(line) {
      shared_state.change(Hub, (relay, tx) => relay.retire(edit tx, id))
      continue
    }

    parsed = match peer {
      :caller(id) => wire.parse_frame(line).map(frame => (first_number(id), frame))
      :worker(_) => wire.parse_converter_frame(line)
    }

    (number, frame) = parsed else return dismiss(peer, :bad_line)
    match frame {
      :data(size) => read_data(edit connection, peer, number, size)
      :give_up(reason) =>
        shared_state.change(Hub, (relay, tx) => relay.give_up(edit tx, peer, number, reason))
      :lost(features) =>
        shared_state.change(Hub, (relay, tx) => relay.report_loss(edit tx, peer, number, features))
      :end(size) => {
        pause_reading(edit connection, peer, () => not is_waiting(peer))
        shared_state.change(Hub, (relay, tx) => relay.finish(edit tx, peer, number, size))
        if peer is :caller(_) {
          return pause_reading(edit connection, peer, () => farewell_of(peer) is not none)
        }
      }
    }
  }
}

// Returns none if the relay has finished with the peer.
fn read_line(edit connection: Connection, peer: Peer) -> List<u8>? {
  began = Clock.monotonic()
  loop {
    line = connection.read_line_or(
      max_line_size,
      peer.notify(),
      () => is_waiting(peer) or farewell_of(peer) is not none,
    )
    connection.read_timeout = none
    if line is not none or farewell_of(peer) is not none { return line }

    // Part of a line is timed from its last byte, which may have come long before the next attempt.
    pause_reading(edit connection, peer, () => not is_waiting(peer))
    connection.read_timeout = Clock.monotonic() - began + connection.idle_timeout
  }
}

// The line that was last parsed was this frame, for this attempt.
spec fn has_just_sent(peer: Peer, number: AttemptNumber, frame: Frame) -> Bool {
  last wire.parse_frame returned some(frame) and match peer {
    :caller(own) => number == first_number(own)
    :worker(_) => last wire.parse_converter_frame returned some((number, frame))
  }
}

// Passes a frame's bytes on as they arrive, so a frame may be any size.
fn read_data(edit connection: Connection, peer: Peer, number: AttemptNumber, size: Size) {
  // Each chunk that's read is passed on once, unchanged, before the next is read.
  claim before pass_on(writer, named, chunk) {
    writer == peer
      and named == number
      and pass_on.calls.size + 1 == Connection.read_some.calls.size
      and last Connection.read_some returned bytes
      and chunk.value == bytes
  }

  claim if succeeds { pass_on.calls.size == Connection.read_some.calls.size }

  // It reads the whole frame and no more, unless the relay has finished with the peer.
  claim if succeeds {
    connection.consumed.size == (old connection.consumed).size + size
      or wait_for_input returned false
  }

  var left = size
  while left > 0 and wait_for_input(edit connection, peer) {
    invariant connection.consumed.size + left == (old connection.consumed).size + size

    chunk = Frozen.of(connection.read_some(min(left, max_chunk_size)))
    left -= chunk.size
    pause_reading(edit connection, peer, () => not must_wait(peer, number))
    pass_on(peer, number, chunk)
  }
}

// Returns false if the relay has finished with the peer. A caller's silence isn't timed while its
// job waits for another attempt.
fn wait_for_input(edit connection: Connection, peer: Peer) -> Bool {
  loop {
    was_waiting = is_waiting(peer)
    event = connection.wait_for_input_or(
      peer.notify(),
      if was_waiting { forever } else { connection.idle_timeout },
      () => is_waiting(peer) != was_waiting or farewell_of(peer) is not none,
    )
    if event is :timed_out { fail EndReason.idle }
    if farewell_of(peer) is not none { return false }
    if event is :input { return true }
  }
}

// Reads nothing from the peer until `is_over`. A close doesn't end the wait, since the peer may
// have sent its whole document first.
fn pause_reading(
  edit connection: Connection,
  peer: Peer,
  is_over: concurrent nonblocking fn() -> Bool,
) {
  while not is_over() {
    event = wait_unless_reset(edit connection, peer, is_over)
    if event is :peer_closed and peer is :worker(_) { put_off_keepalive(connection) }
  }
}

// Like `Connection.wait_for`, which takes a reset for a close once it has 64 KB of input waiting,
// and isn't woken by one that follows a close. So this times out each second, to look for one.
pub fn wait_unless_reset(
  edit connection: Connection,
  peer: Peer,
  is_over: concurrent nonblocking fn() -> Bool,
) -> listener.WaitResult {
  // No session waits for two seconds without a look at its socket, or goes on after a reset.
  claim before Connection.wait_for(_, _, limit, _) { limit < 2s }
  claim if succeeds { last Net.peek returned state and state is not :broken }

  event = connection.wait_for(peer.notify(), reset_check_interval, is_over)
  if Net.peek(connection.socket) is :broken { fail EndReason.aborted }
  event
}

// A converter may have left after an `end` that's still unread. Its machine would answer a
// keepalive probe with a reset, which would look like a dropout.
fn put_off_keepalive(connection: Connection) {
  _ = Sockets.set_option(connection.socket, :keepalive_idle, :time(longest_keepalive_delay))
}

fn is_waiting(peer: Peer) -> Bool {
  peer is :caller(_) and shared_state.read(Hub, relay => relay.is_waiting(peer))
}

fn must_wait(peer: Peer, number: AttemptNumber) -> Bool {
  shared_state.read(Hub, relay => relay.must_wait_to_write(peer, number))
}

fn pass_on(peer: Peer, number: AttemptNumber, chunk: Chunk) {
  claim before Relay.write(_, _, writer, named, bytes) {
    writer == peer and named == number and bytes == chunk
  }

  claim Relay.write called and shared_state.change.calls.size == 1

  shared_state.change(Hub, (relay, tx) => {
    claim Relay.write.calls.size == 1  // A change may be tried again, but only one try is kept.

    relay.write(edit tx, peer, number, chunk)
  })
}

fn next_message_for(peer: Peer) -> Message? {
  claim any Relay.next_message(_, _, reader) returned message {
    reader == peer and identical(message, result)
  }

  shared_state.change(Hub, (relay, tx) => relay.next_message(edit tx, peer))
}

fn farewell_of(peer: Peer) -> Farewell? {
  claim Relay.farewell(_, peer) returned result

  shared_state.read(Hub, relay => relay.farewell(peer))
}

fn dismiss(peer: Peer, problem: Problem) {
  shared_state.change(Hub, (relay, tx) => relay.dismiss(edit tx, peer, problem))
}
