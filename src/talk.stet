// A connection's session: it signs in, and then is served as a converter or as a caller.
import cores
import net
import shared_state
import tasks
import server/auth_throttle
import server/config
import server/listener { Connection, EndReason }
import ./chain
import ./messages { Farewell, JobId, Problem }
import ./relay { Hub, Peer, Relay, Standing }
import ./room { Door }
import ./shutdown
import ./stream
import ./terms { Request }
import ./wire { max_line_size }

const max_wait_in_line = 60s

pub const options: listener.Options = listener.Options {
  shutdown_timeout: 30s,
  files_per_connection: 0,
  memory_per_connection: 512 << 10,
  limits: tasks.Limits { cpu: :per_slice(10s), memory: 16 << 20 },
}

pub data Tokens { callers: config.Tokens, converters: config.Tokens }

// However a session ends, even in a panic, dropping this takes it out of the relay.
unique type Presence { peer: Peer, name: Text } cleanup leave(peer, name)

fn leave(peer: Peer, name: Str) {
  shared_state.change(Hub, (relay, tx) => relay.leave(edit tx, peer))
  if peer is :worker(_) { Log.line("converter {name} left") }
}

pub fn handle_connection(edit connection: Connection, tokens: Tokens) {
  // A `done` line is only written from the farewell that the relay has for this connection's peer.
  claim before wire.farewell_line(farewell) {
    farewell is :error(_) or stream.exchange returned farewell
  }

  (role, token) = wire.parse_greeting(read_opening_line(edit connection))
    else return refuse(edit connection, :bad_line)
  known = match role {
    :caller => tokens.callers
    :converter => tokens.converters
  }

  :valid(name) = auth_throttle.verify_token_text(connection.socket, token, known)
    else return refuse(edit connection, :denied)
  _seat = Door.enter(role) else return refuse(edit connection, :full)
  connection.send("welcome\n")

  // A list of losses can be over 1 MB, so only its line is kept while the peer reads it.
  last_line = wire.farewell_line(match role {
    :caller => serve_caller(edit connection, name)
    :converter => serve_converter(edit connection, name)
  })

  connection.send(last_line)
}

fn serve_converter(edit connection: Connection, name: Str) -> Farewell {
  // The worker that's served is the one that was made for this converter's offer.
  claim before Relay.add_worker(_, _, converter) {
    any wire.parse_offer returned some(offer) { identical(offer, converter) }
  }

  claim before stream.exchange(_, peer) {
    peer is :worker(id) and Relay.add_worker returned some(id)
  }

  converter =
    wire.parse_offer(name, read_opening_line(edit connection)) else return :error(:bad_line)
  id = shared_state.change(Hub, (relay, tx) => relay.add_worker(edit tx, converter))
    else return :error(:full)
  presence = Presence { peer: :worker(id), name }
  Log.line("converter {name} joined")

  connection.send("ready\n")
  connection.idle_timeout = forever  // It may be silent between jobs, and while it works on one.
  stream.exchange(edit connection, presence.peer)
}

fn serve_caller(edit connection: Connection, name: Str) -> Farewell {
  // The job that's planned and served is the one that was made for this caller's request.
  claim before Relay.add_caller(_, request) { wire.parse_request returned some(request) }
  claim before plan(job, request, _) {
    wire.parse_request returned some(request) and Relay.add_caller returned job
  }

  claim before stream.exchange(_, peer) { peer is :caller(job) and Relay.add_caller returned job }

  // No refusal gets past `amend`, so in a shutdown a request isn't turned away for another reason.
  claim if succeeds and result is :error(:no_chain | :busy | :full) {
    last shutdown.amend returned result
  }

  request = wire.parse_request(read_opening_line(edit connection)) else return :error(:bad_line)
  job = shared_state.change(Hub, (relay, _) => relay.add_caller(request))
  presence = Presence { peer: :caller(job), name }

  outcome = tasks.cancel_when(
    () => {
      wait_for_turn(edit connection, job)
      stream.exchange(edit connection, presence.peer)
    },
    () => plan_attempts(job, request),
  )

  farewell = shutdown.amend(outcome)
  Log.line("job {Int(job)} for {name}: {summary(farewell)}")
  farewell
}

// The log leaves out a converter's reason for failing, which may quote the document.
fn summary(farewell: Farewell) -> Text {
  if farewell is :error(:letdown(:failed(converter, _))) { return "error failed {converter}" }
  wire.farewell_line(farewell).trim()
}

// Returns once the job has started, or its caller has been turned away. Its first attempt may have
// failed by the time that this task wakes.
fn wait_for_turn(edit connection: Connection, job: JobId) {
  var has_hung_up = false
  while not has_had_turn(job) {
    // A caller that hangs up with no document is still told its chain, unless it would have to
    // wait.
    if has_hung_up and standing(job) is :waiting { fail EndReason.closed }
    event = stream.wait_unless_reset(
      edit connection,
      :caller(job),
      () => has_had_turn(job) or (has_hung_up and standing(job) is :waiting),
    )

    // A caller that has sent its document ahead may have closed only its sending side.
    if event is :peer_closed and connection.buffered_size() == 0 { has_hung_up = true }
  }
}

fn has_had_turn(job: JobId) -> Bool {
  shared_state.read(
    Hub,
    relay => not relay.is_waiting(:caller(job)) or relay.retried_at(job) is not none,
  )
}

// Chooses a chain whenever the job needs one, and times its waits, until it's canceled. It has a
// task of its own, so that a long search doesn't keep the session from its connection.
fn plan_attempts(job: JobId, request: Request) {
  arrived_at = Clock.monotonic()
  notify = Peer.caller(job).notify()
  while notify.wait_until(forever, () => standing(job) is not :served) and not tasks.is_canceled() {
    deadline = (retried_at(job) else arrived_at) + max_wait_in_line
    if shutdown.forbids_retry(job) {
      turn_away(job, :stopping)
    } else if Clock.monotonic() >= deadline {
      turn_away(job, :busy)
    } else if standing(job) is :needs_plan {
      plan(job, request, deadline)
    } else {
      _ = notify.wait_until(deadline - Clock.monotonic(), () => standing(job) is not :waiting)
    }
  }
}

// The search runs on a helper thread, so that a long one doesn't hold up other documents.
fn plan(job: JobId, request: Request, deadline: MonotonicTime) {
  claim before Relay.submit(_, _, id, chosen, _) { id == job and chosen.request == request }

  // A caller is told that there's no chain only after a search of its whole roster has found none.
  claim before turn_away(_, problem) { problem is not :no_chain or chain.choose returned none }
  claim before chain.choose(converters, asked) {
    asked == request
      and any Relay.roster_for(_, id) returned whole {
        id == job and identical(converters, whole.converters[..])
      }
  }

  roster = shared_state.read(Hub, relay => relay.roster_for(job))
  found = tasks.limit_waits(
    deadline - Clock.monotonic(),
    () => cores.compute(() => chain.choose(roster.converters, request)),
  ) else return turn_away(job, :busy)
  chosen = Frozen.of(found else return turn_away(job, :no_chain))
  shared_state.change(Hub, (relay, tx) => relay.submit(edit tx, job, chosen, roster.version))
}

fn standing(job: JobId) -> Standing { shared_state.read(Hub, relay => relay.standing(job)) }

fn retried_at(job: JobId) -> MonotonicTime? {
  shared_state.read(Hub, relay => relay.retried_at(job))
}

fn turn_away(job: JobId, problem: Problem) {
  shared_state.change(Hub, (relay, tx) => relay.turn_away(edit tx, job, problem))
}

// A shutdown doesn't wait for a session that hasn't yet said what it wants.
fn read_opening_line(edit connection: Connection) -> List<u8> {
  connection.mark_idle()
  connection.read_line(max_line_size)
}

fn refuse(edit connection: Connection, problem: Problem) {
  connection.send(wire.farewell_line(:error(problem)))
}

// The listener calls this whenever a connection ends, unless handle_connection returned normally.
pub fn send_goodbye(socket: net.Conn, reason: EndReason) {
  problem = stream.problem_for(reason) else return
  _ = Net.write(socket, wire.farewell_line(:error(problem)))
}
