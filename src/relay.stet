// The state that all connections share, and the rules for changing it. Nothing here waits.
part attempts, dispatch, line, retries, rules

import shared_state { SharedState, Table, Tx, Visitor }
import tasks
import ./chain { Chain, can_stand_in, follows_plan }
import ./messages { AttemptNumber, Farewell, JobId, Letdown, Message, Problem, first_number }
import ./original { Original, Originals }
import ./pipe { Chunk, Piece, joined }
import ./reach
import ./terms { Converter, Feature, Request }
import ./transfer { Position, Transfer, is_close, is_read, is_write }

const max_workers = 256
const changed = tasks.Notify.new()

pub shared port Hub = SharedState<Relay>

// A worker is one connection from a converter, and does one job at a time.
pub type WorkerId = distinct Int
pub type Peer = caller(JobId) | worker(WorkerId)

// Is woken whenever this peer may have something new to do.
pub fn Peer.notify(self) -> tasks.Notify {
  match self {
    :caller(id) => changed.derive(Int(id))
    :worker(id) => changed.derive(Int(id))
  }
}

data Worker { converter: Frozen<Converter>, duty: Duty? = none, is_retiring: Bool = false }

// An attempt that a worker has yet to answer. If it's canceled, the worker still has to answer it
// before it gets another.
data Duty { job: JobId, number: AttemptNumber, at: Position, deadline: MonotonicTime }

// What a peer has yet to be told, apart from the document itself.
type Notice = Message where it is :chosen(_) | :retry(_) | :convert(_, _) | :cancel(_)
data Outbox { notices: Deque<Notice> = Deque(), farewell: Farewell? = none }

pub type Relay {
  time_limit: Duration,  // How long an attempt may run.
  workers: Table<WorkerId, Worker> = Table(),
  requests: Table<JobId, Frozen<Request>> = Table(),
  line: Table<JobId, Plan> = Table(),
  held: Table<JobId, Ready> = Table(),  // The jobs in line that have their workers, but must wait.
  attempts: Table<JobId, Attempt> = Table(),
  originals: Originals = Originals(),
  setbacks: Table<JobId, Setbacks> = Table(),
  outboxes: Table<Peer, Outbox> = Table(),
  last_id: Int = 0,
  roster_version: Int = 0,  // Goes up when a worker joins, leaves or retires, and at each retry.
}
  // The next id is never one that's in use.
  claim every peer: Peer {
    if @outboxes.has(peer) { peer.number() <= @last_id }
  }

  // A job waits in line or runs only while its caller has no farewell, and only with a chain for
  // that caller's own request.
  claim every id: JobId {
    if @line.get(id) is some(plan) { @phase(id) is :waiting and @has_asked_for(id, plan.chain) }
  }
  claim every id: JobId {
    if @attempts.get(id) is some(attempt) {
      @phase(id) is :running and @has_asked_for(id, attempt.transfer.chain)
    }
  }

  // A worker is only ever a candidate for a step that it could take, in a job that it isn't barred
  // from.
  claim every id: JobId {
    if @line.get(id) is some(plan) {
      @has_fit_candidates(plan) and identical(plan.barred, @barred_from(id))
    }
  }

  // A worker that has been dismissed can't be given a job.
  claim every id: WorkerId {
    if @workers.has(id) {
      @outboxes.get(:worker(id)) is some(outbox) and outbox.farewell is none
    }
  }

  // A worker that's on duty for a running job is the converter that the job's chain names there.
  claim every id: WorkerId {
    if @workers.get(id)?.duty is some(duty) {
      @has_started(duty.job)
        and Int(duty.number) <= @last_id
        and if @is_running(duty) { @plays(:worker(id), duty.job, duty.at) } else { true }
    }
  }

  // A worker that's retiring stays only to answer the job that it has, and never gets another.
  claim every id: WorkerId {
    if @workers.get(id) is some(worker) and worker.is_retiring { worker.duty is not none }
  }
  claim every method { honors_retirements(old self, self) }

  // A copy is kept only until its job ends, and has just what the caller has sent.
  claim every id: JobId {
    if @originals.rows.get(id) is some(original) {
      @phase(id) is :waiting
        or (@attempts.get(id) is some(attempt) and attempt.transfer.matches(original))
    }
  }

  // A job is retried no more often than its caller allowed.
  claim every id: JobId {
    if @setbacks.get(id) is some(setbacks) {
      @outboxes.has(:caller(id))
        and @requests.get(id) is some(request)
        and setbacks.count <= request.retries
    }
  }

  // A job never runs on a converter that's barred from it.
  claim every id: JobId {
    if @attempts.get(id) is some(attempt) { avoids(attempt.transfer.chain, @barred_from(id)) }
  }

  // A job runs again only after a setback, which isn't forgotten. A caller's farewell is final.
  claim every method { only_advances(old self, self) }

  // Only these four touch a document or its losses, and each has claims that say how.
  claim every method except [write, finish, report_loss, next_message] {
    leaves_documents_alone(old self, self)
  }

  // Only next_message calls a document finished. end_job stores whatever farewell it's given.
  claim every method except [next_message, end_job] { finishes_nothing(old self, self) }

  // A converter's offer and a caller's request stay as they were made.
  claim every method { keeps_terms(old self, self) }

fn Relay.visit_tables(edit self, edit visitor: Visitor) {
  @workers.visit(edit visitor)
  @requests.visit(edit visitor)
  @line.visit(edit visitor)
  @held.visit(edit visitor)
  @attempts.visit(edit visitor)
  @originals.visit(edit visitor)
  @setbacks.visit(edit visitor)
  @outboxes.visit(edit visitor)
}

pub fn new(time_limit: Duration, memory_limit: Int?) -> SharedState<Relay> {
  shared_state.new(Relay { time_limit, originals: Originals(memory_limit) }, Relay.visit_tables)
}

// Returns none if there's no room for another.
pub fn Relay.add_worker(edit self, edit tx: Tx, converter: Converter) -> WorkerId? {
  claim if result is some(id) {
    Int(id) > old @last_id
      and @workers.get(id) is some(worker)
      and identical(worker.converter.value, converter)
  }

  if @workers.size() >= max_workers { return none }
  @last_id += 1
  id = WorkerId(@last_id)
  @workers.put(id, Worker { converter: Frozen.of(converter) })
  @outboxes.put(:worker(id), Outbox {})
  @announce_change(edit tx, id, converter)
  for job in @line.keys() { @refresh_candidates(job, id) }
  @dispatch(edit tx)
  id
}

pub fn Relay.add_caller(edit self, request: Request) -> JobId {
  claim (old self).phase(result) is :unborn and @phase(result) is :waiting
  claim @requests.get(result) is some(saved) and saved.value == request

  @last_id += 1
  id = JobId(@last_id)
  @requests.put(id, Frozen.of(request))
  @outboxes.put(:caller(id), Outbox {})
  if request.retries > 0 { @originals.begin(id) }
  id
}

// What each worker has offered, whether it's busy or not, in the order that they joined. One that's
// retiring counts as having left.
pub data Roster { converters: List<Frozen<Converter>>, version: Int }

fn Relay.roster(self, except: WorkerId? = none) -> Roster {
  converters = @workers
    .keys_where((id, worker) => not worker.is_retiring and except != id)
    .sorted()
    .map(id => @workers.at(id).converter)
  Roster { converters, version: @roster_version }
}

pub fn Relay.farewell(self, peer: Peer) -> Farewell? {
  claim if peer is :caller(id) { result == @farewell_to(id) }

  @outboxes.at(peer).farewell
}

// Ends a peer's part in everything, and has it told why. Only its first farewell counts.
pub fn Relay.dismiss(edit self, edit tx: Tx, peer: Peer, problem: Problem) {
  claim if peer is :caller(id) { @has_reached(id, :ended) }
  claim drops_out(old self, self, peer)

  if @farewell(peer) is not none { return }
  match peer {
    :caller(id) => @end_job(edit tx, id, :error(problem))
    :worker(id) => @dismiss_worker(edit tx, id, problem)
  }

  @dispatch(edit tx)
}

// The worker wants no more jobs. It's let go as soon as it has none to answer.
pub fn Relay.retire(edit self, edit tx: Tx, id: WorkerId) {
  claim if (old self).is_free(id) { @has_retired(id) }
  claim if (old @workers).get(id) is some(was) and was.duty is not none {
    identical(@workers.get(id), some(Worker { ..was, is_retiring: true }))
  }

  claim touches_only(old self, self, id)

  if not @workers.has(id) or @workers.at(id).is_retiring { return }
  converter = copy @workers.at(id).converter
  if @workers.at(id).duty is none {
    @let_go(edit tx, id, :retired)
  } else {
    @workers.at_to_edit(id).is_retiring = true
  }

  @announce_change(edit tx, id, converter)
}

// Forgets a peer whose connection has ended. It's safe to repeat.
pub fn Relay.leave(edit self, edit tx: Tx, peer: Peer) {
  claim if peer is :caller(id) { not @attempts.has(id) and not @line.has(id) }
  claim drops_out(old self, self, peer)

  if not @outboxes.has(peer) { return }
  @dismiss(edit tx, peer, :silent)  // Nobody is left to read the reason.
  @outboxes.remove(peer)
  if peer is :caller(id) {
    @requests.remove(id)
    @setbacks.remove(id)
  }
}

// Dismisses each peer that has no part in a running job. shutdown.stet says when, and why.
pub fn Relay.wind_down(edit self, edit tx: Tx) {
  @line = Table()  // Otherwise dismissing one caller could start the next.
  for peer in @outboxes.keys() {
    invariant honors_retirements(old self, self)
    invariant only_advances(old self, self)
    invariant leaves_documents_alone(old self, self)

    if @place(peer) is none { @dismiss(edit tx, peer, :stopping) }
  }
}

fn Relay.dismiss_worker(edit self, edit tx: Tx, id: WorkerId, problem: Problem) {
  claim drops_out(old self, self, :worker(id))

  worker = copy @workers.at(id)
  @let_go(edit tx, id, :error(problem))
  @announce_change(edit tx, id, worker.converter)
  if worker.duty is some(duty) and @is_running(duty) {
    @fail_attempt(edit tx, duty.job, :dropped(worker.converter.name))
  }
}

// Every worker gets its farewell here.
fn Relay.let_go(edit self, edit tx: Tx, id: WorkerId, farewell: Farewell) {
  @workers.remove(id)
  @outboxes.at_to_edit(:worker(id)).farewell = farewell
  tx.wake_all(Peer.worker(id).notify())
}

fn Relay.tell(edit self, edit tx: Tx, peer: Peer, notice: Notice) {
  claim changes_only_notices(old self, self)

  @outboxes.at_to_edit(peer).notices.push_back(notice)
  tx.wake_all(peer.notify())
}
