// An attempt is one run of a job through a chain. This is how it starts, moves its bytes, and ends.
part of relay

const answer_grace = 30s  // How long after an attempt's deadline its workers have to answer it.

// `parties` has the caller and then the workers, by their positions in the transfer.
// `declarers` has the roster that each of the job's attempts started under.
// `reported` has the features that the chain's offers preserve, but that this attempt has lost.
type Attempt {
  number: AttemptNumber,
  transfer: Transfer,
  parties: List<Peer>,
  declarers: Frozen<List<Frozen<Converter>>>,
  reported: Frozen<Set<Feature>> = Frozen.of(Set()),
  deadline: MonotonicTime,
}
  claim @parties.size == @transfer.pipes.size

  // No attempt goes on, and so none finishes, once it's known to have lost an essential feature.
  claim every feature in @transfer.chain.request.essential {
    not @transfer.chain.loses(feature, @reported)
  }

// `crew` has a free worker for each of the plan's steps. The attempt's chain names their
// converters, which may be standing in for the ones in the plan.
fn Relay.start(edit self, edit tx: Tx, id: JobId, crew: [WorkerId]) {
  proved require @could_start(id, crew)
  claim ends_no_job(old self, self)
  claim every worker: WorkerId { @has_retired(worker) == (old self).has_retired(worker) }
  claim every worker: WorkerId { @workers.has(worker) == (old @workers).has(worker) }
  claim every worker: WorkerId {
    crew.has(worker) or @is_free(worker) == (old self).is_free(worker)
  }

  claim every other: JobId {
    other == id or identical(@line.get(other), (old @line).get(other))
  }

  claim @attempts.get(id) is some(started)
    and follows_plan(started.transfer.chain, (old @line).at(id).chain)
    and identical(started.declarers.value, (old self).declarers_for(id))

  // The caller is told the chain that really runs, and each worker its own step of it.
  claim before Relay.tell(relay, _, peer, notice) {
    relay.attempts.get(id) is some(started) and match notice {
      :chosen(told) => peer == :caller(id) and identical(told, started.transfer.chain)
      :convert(told, step) => told == started.number
        and relay.place(peer) is some((own, at))
        and own == id
        and identical(started.transfer.chain.steps.get(at - 1), some(step))
      else => false
    }
  }

  chain = Frozen.of(@staffed(@line.at(id), crew))
  original = copy @originals.rows.get(id) else Original()
  declarers = Frozen.of(@declarers_for(id))
  deadline = Clock.monotonic() + @time_limit
  parties = [Peer.caller(id)] + crew.map(worker => Peer.worker(worker))
  number = @next_number(id)
  @line.remove(id)
  @attempts.put(id, Attempt {
    number,
    transfer: Transfer(chain, original),
    parties,
    declarers,
    deadline,
  })

  spec attempt = @attempts.at(id)
  @tell(edit tx, :caller(id), :chosen(chain))

  for index, worker in crew {
    invariant identical(@attempts.get(id), some(attempt)) and Int(number) <= @last_id
    invariant every at, member in crew {
      @workers.get(member) is some(row) and identical(row.converter, chain.steps[at].converter)
    }

    @workers.at_to_edit(worker).duty = Duty { job: id, number, at: index + 1, deadline }
    @tell(edit tx, :worker(worker), :convert(number, chain.steps[index]))
  }
}

// Each worker in `crew` can take the step that has its index.
spec fn Relay.can_serve(self, crew: [WorkerId], plan: Plan) -> Bool {
  every index, id in crew {
    @workers.get(id) is some(worker)
      and can_stand_in(plan.chain, index, worker.converter)
      and not plan.barred.has(worker.converter.name)
  }
}

// Puts each worker's own converter in its step.
fn Relay.staffed(self, plan: Plan, crew: [WorkerId]) -> Chain {
  proved require crew.size == plan.chain.steps.size and @can_serve(crew, plan)
  claim follows_plan(result, plan.chain) and avoids(result, plan.barred)
  claim every index, id in crew {
    identical(result.steps[index].converter, @workers.at(id).converter)
  }

  var chain = plan.chain.value
  for index, id in crew { chain.assign(index, @workers.at(id).converter) }

  chain
}

// Whether the attempt that the duty belongs to is still going on.
fn Relay.is_running(self, duty: Duty) -> Bool { @attempts.get(duty.job)?.number == duty.number }

// Returns none unless the peer has a part in a running job.
fn Relay.place(self, peer: Peer) -> (JobId, Position)? {
  claim every id: JobId {
    every at: Position { (result == (id, at)) == @plays(peer, id, at) }
  }

  match peer {
    :caller(id) => if @attempts.has(id) { (id, transfer.caller) } else { none }
    :worker(id) => {
      duty = try @workers.get(id)?.duty
      if @is_running(duty) { (duty.job, duty.at) } else { none }
    }
  }
}

// The peer's place, if its frames with this number belong there. Every write goes through this, so
// a converter's late frame can't reach the next attempt. A caller's frames are for whichever runs.
fn Relay.place_for(self, peer: Peer, number: AttemptNumber) -> (JobId, Position)? {
  (id, at) = try @place(peer)
  if peer is :caller(_) or number == @attempts.at(id).number { (id, at) } else { none }
}

pub fn Relay.must_wait_to_write(self, peer: Peer, number: AttemptNumber) -> Bool {
  if @is_waiting(peer) { return true }
  @place_for(peer, number) is some((id, at)) and not @attempts.at(id).transfer.has_room(at)
}

pub fn Relay.write(edit self, edit tx: Tx, peer: Peer, number: AttemptNumber, chunk: Chunk) {
  require not @is_waiting(peer)
  claim match (old self).place_for(peer, number) {
    some((id, at)) => moves_one_document(old self, self, id)
      and is_write((old @attempts).at(id).transfer, @attempts.at(id).transfer, at, chunk)
    none => identical(self, old self)
  }

  (id, at) = @place_for(peer, number) else return
  if peer is :caller(_) { @originals.add(id, chunk) }
  edit attempt = @attempts.at_to_edit(id)
  attempt.transfer.write(at, chunk)
  tx.wake_all(attempt.parties[attempt.transfer.downstream(at)].notify())
}

// The peer says that its document is whole, and has `size` bytes.
pub fn Relay.finish(edit self, edit tx: Tx, peer: Peer, number: AttemptNumber, size: Int) {
  require not @is_waiting(peer)
  claim if (old self).place_for(peer, number) is some((id, at))
      and (old @attempts).at(id).transfer.may_close(at, size) {
    moves_one_document(old self, self, id)
      and is_close((old @attempts).at(id).transfer, @attempts.at(id).transfer, at)
  } else {
    leaves_documents_alone(old self, self)
  }

  claim retires_on_answer(old self, self, peer, number)
    or ((old self).place_for(peer, number) is some((id, at))
      and not (old @attempts).at(id).transfer.may_close(at, size))

  if @place_for(peer, number) is some((id, at)) {
    @attempts.at_to_edit(id).transfer.close(at, size) catch fault {
      return @dismiss(edit tx, peer, :bad_end(fault))
    }

    if peer is :caller(_) { @originals.finish(id) }
    attempt = @attempts.at(id)
    tx.wake_all(attempt.parties[attempt.transfer.downstream(at)].notify())
  }

  if @worker_on_duty(peer, number) is some(worker) {
    spec closed = self
    prove if (old self).place_for(peer, number) is some((id, _)) {
      moves_one_document(old self, closed, id)
    }

    @release(edit tx, worker)
    @dispatch(edit tx)
    proof starting_jobs_moves_nothing(old self, closed, self)
  }
}

// The worker says that it can't convert the document, or has stopped as it was asked to.
pub fn Relay.give_up(edit self, edit tx: Tx, peer: Peer, number: AttemptNumber, reason: Str) {
  claim if peer is :worker(own) and (old self).place_for(peer, number) is some((id, _)) {
    lets_down(old self, self, id, :failed((old @workers).at(own).converter.name, reason))
  } else {
    ends_no_job(old self, self)
  }

  claim retires_on_answer(old self, self, peer, number)

  worker = @worker_on_duty(peer, number) else return
  letdown = Letdown.failed(@workers.at(worker).converter.name, reason)
  place = @place(peer)
  @release(edit tx, worker)
  if place is some((id, _)) { @fail_attempt(edit tx, id, letdown) }
  @dispatch(edit tx)
}

// The worker says that it has lost these features from the document. If one is essential, the chain
// may no longer be used, so the attempt fails. A report isn't an answer, so the worker stays on
// duty.
pub fn Relay.report_loss(
  edit self,
  edit tx: Tx,
  peer: Peer,
  number: AttemptNumber,
  features: [Feature],
) {
  claim if peer is :worker(own) and (old self).place_for(peer, number) is some((id, _)) {
    if (old @requests).at(id).essential.any(feature => features.has(feature)) {
      not @attempts.has(id)
        and leaves_documents_alone(old self, self)
        and any reason_for_losing returned reason {
          lets_down(old self, self, id, :failed((old @workers).at(own).converter.name, reason))
        }
    } else {
      adds_losses(old self, self, id, features)
    }
  } else {
    identical(self, old self)
  }

  worker = @worker_on_duty(peer, number) else return
  (id, _) = @place(peer) else return
  essential = @requests.at(id).essential.filter(feature => features.has(feature))
  if not essential.is_empty() {
    letdown = Letdown.failed(@workers.at(worker).converter.name, reason_for_losing(essential))
    return @fail_attempt(edit tx, id, letdown)
  }

  @attempts.at_to_edit(id).add_losses(features)
}

fn Attempt.add_losses(edit self, features: [Feature]) {
  proved require every feature in @transfer.chain.request.essential { not features.has(feature) }
  claim every feature: Feature {
    @transfer.chain.loses(feature, @reported)
      == (@transfer.chain.loses(feature, old @reported) or features.has(feature))
  }

  // The others are lost already. Leaving them out keeps the set within the size of one offer.
  losses = features.filter(feature => @transfer.chain.preserves(feature))
  @reported.edit_value(reported => reported.extend(losses))
}

fn reason_for_losing(features: [Feature]) -> Text { "lost {features.join(",")}" }

// Returns the peer's id if it's a worker that has yet to answer the attempt with this number.
fn Relay.worker_on_duty(self, peer: Peer, number: AttemptNumber) -> WorkerId? {
  :worker(worker) = peer else return none
  if @workers.get(worker)?.duty?.number == number { worker } else { none }
}

// Frees a worker that has answered its job, or lets it go if it's retiring.
fn Relay.release(edit self, edit tx: Tx, worker: WorkerId) {
  claim ends_no_job(old self, self)
  claim if (old @workers).at(worker).is_retiring { @has_retired(worker) }

  if @workers.at(worker).is_retiring { return @let_go(edit tx, worker, :retired) }
  @workers.at_to_edit(worker).duty = none
}

// Ends the jobs whose attempts ran out of time, and dismisses the workers that seem to have hung.
pub fn Relay.expire(edit self, edit tx: Tx, now: MonotonicTime) {
  for id in @attempts.keys() {
    if @attempts.get(id) is some(attempt) and now >= attempt.deadline {
      @end_job(edit tx, id, :error(:too_slow))
    }
  }

  hung = @workers.keys_where(
    (_, worker) => worker.duty is some(duty) and now >= duty.deadline + answer_grace
  )
  for id in hung {
    invariant keeps_terms(old self, self)
    invariant honors_retirements(old self, self)
    invariant only_advances(old self, self)
    invariant leaves_documents_alone(old self, self)
    invariant finishes_nothing(old self, self)

    @dismiss(edit tx, :worker(id), :too_slow)
  }
}

// Every caller gets its farewell here. Whatever is still in the job's pipes is discarded.
fn Relay.end_job(edit self, edit tx: Tx, id: JobId, farewell: Farewell) {
  proved require @phase(id) is :waiting | :running
  claim @phase(id) is :ended and @farewell_to(id) == farewell
  claim every other: JobId {
    other == id or @farewell_to(other) == (old self).farewell_to(other)
  }

  claim every worker: WorkerId { @has_retired(worker) == (old self).has_retired(worker) }

  @cancel(edit tx, id)
  @line.remove(id)
  @attempts.remove(id)
  @originals.discard(id)
  @outboxes.at_to_edit(:caller(id)).farewell = farewell
  tx.wake_all(Peer.caller(id).notify())
}

// Tells the workers that are still on the job's attempt to stop.
fn Relay.cancel(edit self, edit tx: Tx, id: JobId) {
  claim changes_only_notices(old self, self)

  number = @attempts.get(id)?.number else return
  for peer in copy @attempts.at(id).parties {
    if @worker_on_duty(peer, number) is not none { @tell(edit tx, peer, :cancel(number)) }
  }
}

// Whether the peer has a message or a farewell waiting.
pub fn Relay.has_news(self, peer: Peer) -> Bool {
  outbox = @outboxes.at(peer)
  if not outbox.notices.is_empty() or outbox.farewell is not none { return true }
  (id, at) = @place(peer) else return false
  @attempts.at(id).transfer.has_piece(at)
}

// Takes the peer's next message. The end of a caller's document becomes its farewell instead.
pub fn Relay.next_message(edit self, edit tx: Tx, peer: Peer) -> Message? {
  claim match result {
    some(:input(number, piece)) =>
      peer is :worker(_) and hands_over(old self, self, peer, number, piece)
    some(:output(chunk)) =>
      peer is :caller(id) and hands_over(old self, self, peer, first_number(id), :chunk(chunk))
    else => leaves_documents_alone(old self, self)
  }

  // `done` is only for this caller's own running job, once the whole chain has finished. It has the
  // true size, and the losses of the chain that the job ran on.
  claim every id: JobId {
    if @farewell_to(id) is some(:done(size, lost)) and (old self).farewell_to(id) is none {
      peer == :caller(id)
        and (old @attempts).get(id) is some(attempt)
        and attempt.transfer.is_finished(size)
        and attempt.transfer.chain.loses_exactly(lost, attempt.declarers.value, attempt.reported)
    }
  }

  // Notices come first, so no output of a new attempt can overtake a `retry`.
  claim if result is some(:output(_)) { (old @outboxes).at(peer).notices.is_empty() }

  // Nothing is held back from a party: it gets a message, or its `done`.
  claim if (old self).place(peer) is some((id, at))
      and (old @attempts).at(id).transfer.is_readable(at) {
    result is not none or @farewell_to(id) is some(:done(_, _))
  }

  if @outboxes.at_to_edit(peer).notices.pop_front() is some(notice) { return notice }

  (id, at) = try @place(peer)
  edit attempt = @attempts.at_to_edit(id)
  piece = try attempt.transfer.next_piece(at)
  tx.wake_all(attempt.parties[attempt.transfer.upstream(at)].notify())
  if at != transfer.caller { return :input(attempt.number, piece) }

  match piece {
    :chunk(chunk) => :output(chunk)
    :end(size) => {
      lost = Frozen.of(attempt.transfer.chain.lost(attempt.declarers.value, attempt.reported))
      @end_job(edit tx, id, :done(size, lost))
      none
    }
  }
}
