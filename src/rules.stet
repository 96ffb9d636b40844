// The words that the relay's claims are written in. None of this runs.
part of relay

spec fn Peer.number(self) -> Int {
  match self {
    :caller(id) => Int(id)
    :worker(id) => Int(id)
  }
}

// A job's life, in order, but for a retry. It's `:ended` once its caller has a farewell.
type Phase = unborn | waiting | running | ended | forgotten

spec fn Relay.phase(self, id: JobId) -> Phase {
  if Int(id) > @last_id { return :unborn }
  outbox = @outboxes.get(:caller(id)) else return :forgotten
  if outbox.farewell is not none { :ended } else if @attempts.has(id) { :running } else { :waiting }
}

spec fn Relay.has_reached(self, id: JobId, phase: Phase) -> Bool { Int(@phase(id)) >= Int(phase) }

spec fn Relay.has_started(self, id: JobId) -> Bool {
  @has_reached(id, :running) or @setbacks.has(id)
}

spec fn was_retried(before: Relay, after: Relay, id: JobId) -> Bool {
  after.retries_used(id) > before.retries_used(id)
}

// The job's setbacks change only when it's retried, and no bar is lifted.
spec fn keeps_setbacks(before: Relay, after: Relay, id: JobId) -> Bool {
  if not was_retried(before, after, id) {
    return identical(after.setbacks.get(id), before.setbacks.get(id))
  }

  every name in before.barred_from(id) { after.barred_from(id).has(name) }
}

spec fn Relay.farewell_to(self, id: JobId) -> Farewell? { @outboxes.get(:caller(id))?.farewell }

// No job goes back to an earlier phase unless it's retried, and no farewell is replaced.
spec fn only_advances(before: Relay, after: Relay) -> Bool {
  before.last_id <= after.last_id and every id: JobId {
    (after.has_reached(id, before.phase(id))
        or (before.phase(id) is :running
          and after.phase(id) is :waiting
          and was_retried(before, after, id)))
      and (after.phase(id) is :forgotten or keeps_setbacks(before, after, id))
      and (before.phase(id) is not :ended
        or after.phase(id) is :forgotten
        or after.farewell_to(id) == before.farewell_to(id))
  }
}

spec fn changes_only_notices(before: Relay, after: Relay) -> Bool {
  after.last_id == before.last_id
    and identical(after.workers, before.workers)
    and identical(after.requests, before.requests)
    and identical(after.line, before.line)
    and identical(after.attempts, before.attempts)
    and identical(after.originals, before.originals)
    and identical(after.setbacks, before.setbacks)
    and every peer: Peer {
      after.outboxes.has(peer) == before.outboxes.has(peer)
        and after.outboxes.get(peer)?.farewell == before.outboxes.get(peer)?.farewell
    }
}

spec fn Relay.has_asked_for(self, id: JobId, chain: Chain) -> Bool {
  @requests.get(id) is some(request) and request.value == chain.request
}

// The worker is connected, and has answered its last job.
spec fn Relay.is_free(self, id: WorkerId) -> Bool {
  @workers.get(id) is some(worker) and worker.duty is none
}

spec fn are_distinct(crew: [WorkerId]) -> Bool {
  every later in 0..crew.size {
    every earlier in 0..later { crew[earlier] != crew[later] }
  }
}

// The job is in line, and `crew` has a different free worker for each step of its plan.
spec fn Relay.could_start(self, id: JobId, crew: [WorkerId]) -> Bool {
  @line.get(id) is some(plan)
    and crew.size == plan.chain.steps.size
    and @can_serve(crew, plan)
    and are_distinct(crew)
    and every worker in crew { @is_free(worker) }
}

// Each job could start on its crew, and no two share a worker.
spec fn Relay.could_all_start(self, jobs: Map<JobId, Ready>) -> Bool {
  every id, ready in jobs {
    @could_start(id, ready.crew) and every other, rival in jobs {
      other == id or every worker in ready.crew { not rival.crew.has(worker) }
    }
  }
}

// Each candidate could take its step and isn't barred from the job, unless it has left for good.
spec fn Relay.has_fit_candidates(self, plan: Plan) -> Bool {
  plan.candidates.size == plan.chain.steps.size and every index, able in plan.candidates {
    every id in able {
      match @workers.get(id) {
        some(worker) => can_stand_in(plan.chain, index, worker.converter)
          and not plan.barred.has(worker.converter.name)
        none => Int(id) <= @last_id
      }
    }
  }
}

// The peer has position `at` in a running job. It's either the job's own caller, or a connected
// worker that has yet to answer, and whose converter is the one in that step of the chain.
spec fn Relay.plays(self, peer: Peer, id: JobId, at: Int) -> Bool {
  attempt = @attempts.get(id) else return false
  match peer {
    :caller(own) => own == id and at == 0
    :worker(worker) => attempt.parties.get(at) == peer
      and @workers.get(worker) is some(row)
      and row.duty is some(duty)
      and duty.job == id
      and duty.number == attempt.number
      and duty.at == at
      and attempt.transfer.chain.steps.get(at - 1) is some(step)
      and identical(step.converter, row.converter)
  }
}

// All that the relay has of what the job's caller has sent. Between attempts, that's the copy.
spec fn Relay.upload(self, id: JobId) -> [u8] {
  if @attempts.get(id) is some(attempt) { return attempt.transfer.pipes[0].written }
  if @originals.rows.get(id) is some(original) { joined(original.blocks) } else { [] }
}

spec fn Relay.has_whole_upload(self, id: JobId) -> Bool {
  if @attempts.get(id) is some(attempt) { return attempt.transfer.pipes[0].stage is not :open }
  @originals.rows.get(id) is some(original) and original.is_whole
}

spec fn Attempt.is_fresh(self) -> Bool { @transfer.is_unused() and @reported.is_empty() }

// Unless the job has ended, it has the same upload, even if it was retried. If it's running, it's
// either just as it was, or in an attempt that has only now started.
spec fn is_untouched(before: Relay, after: Relay, id: JobId) -> Bool {
  if after.has_reached(id, :ended) { return true }
  if after.upload(id) != before.upload(id) { return false }
  if after.has_whole_upload(id) != before.has_whole_upload(id) { return false }
  attempt = after.attempts.get(id) else return true
  if was_retried(before, after, id) { return attempt.is_fresh() }
  match before.attempts.get(id) {
    some(was) => identical(attempt, was)
    none => not before.has_reached(id, :running) and attempt.is_fresh()
  }
}

spec fn leaves_documents_alone(before: Relay, after: Relay) -> Bool {
  every id: JobId { is_untouched(before, after, id) }
}

// Jobs may have started, but none has stopped, and no caller has a new setback or farewell.
spec fn ends_no_job(before: Relay, after: Relay) -> Bool {
  identical(after.setbacks, before.setbacks) and every id: JobId {
    after.farewell_to(id) == before.farewell_to(id)
      and (not before.attempts.has(id)
        or identical(after.attempts.get(id), before.attempts.get(id)))
  }
}

// The job goes on with the same parties and reports, and no other job is touched.
spec fn moves_one_document(before: Relay, after: Relay, id: JobId) -> Bool {
  before.attempts.get(id) is some(was)
    and after.attempts.get(id) is some(attempt)
    and attempt.parties == was.parties
    and identical(attempt.reported, was.reported)
    and every other: JobId { other == id or is_untouched(before, after, other) }
}

// The job's attempt goes on as it was, but has lost these features too. No other job is touched.
spec fn adds_losses(before: Relay, after: Relay, id: JobId, features: [Feature]) -> Bool {
  before.attempts.get(id) is some(was)
    and after.attempts.get(id) is some(attempt)
    and identical(attempt.transfer, was.transfer)
    and identical(attempt.declarers, was.declarers)
    and (attempt.number, attempt.parties, attempt.deadline)
      == (was.number, was.parties, was.deadline)
    and (every feature: Feature {
      attempt.transfer.chain.loses(feature, attempt.reported)
        == (was.transfer.chain.loses(feature, was.reported) or features.has(feature))
    })
    and every other: JobId { other == id or is_untouched(before, after, other) }
}

// The peer has a part in the job, and the piece comes from the party before it.
spec fn hands_over(
  before: Relay,
  after: Relay,
  peer: Peer,
  number: AttemptNumber,
  piece: Piece,
) -> Bool {
  before.place_for(peer, number) is some((id, at))
    and moves_one_document(before, after, id)
    and is_read(before.attempts.at(id).transfer, after.attempts.at(id).transfer, at, piece)
}

spec fn finishes_nothing(before: Relay, after: Relay) -> Bool {
  every id: JobId {
    if after.farewell_to(id) is some(:done(_, _)) { before.farewell_to(id) is some(:done(_, _)) }
  }
}

// If the peer is a worker, it's gone. If it had yet to answer a running job, it has let that job
// down.
spec fn drops_out(before: Relay, after: Relay, peer: Peer) -> Bool {
  :worker(id) = peer else return true
  if after.workers.has(id) { return false }
  worker = before.workers.get(id) else return true
  duty = worker.duty else return true
  not before.is_running(duty) or lets_down(before, after, duty.job, :dropped(worker.converter.name))
}

// The running job has one more setback if it had a retry left and its copy, or else has an error.
spec fn lets_down(before: Relay, after: Relay, id: JobId, letdown: Letdown) -> Bool {
  attempt = before.attempts.get(id) else return false
  used = before.retries_used(id)
  if used >= attempt.transfer.chain.request.retries or not before.originals.rows.has(id) {
    return after.farewell_to(id) == :error(:letdown(letdown))
  }

  after.farewell_to(id) is none
    and after.setbacks.get(id) is some(setbacks)
    and setbacks.count == used + 1
    and setbacks.latest == letdown
    and identical(setbacks.declarers, attempt.declarers)
    and every name: Text {
      setbacks.barred.has(name)
        == (before.barred_from(id).has(name)
          or (letdown is :failed(culprit, _) and culprit == name))
    }
}

// A worker that was retiring has either gone, or is still retiring with the same duty.
spec fn honors_retirements(before: Relay, after: Relay) -> Bool {
  every id: WorkerId {
    if before.workers.get(id) is some(was) and was.is_retiring and after.workers.has(id) {
      identical(after.workers.get(id), some(was))
    }
  }
}

spec fn Relay.has_retired(self, id: WorkerId) -> Bool {
  not @workers.has(id) and @outboxes.get(:worker(id))?.farewell is some(:retired)
}

// If the peer was a retiring worker that had yet to answer this job, it has now retired.
spec fn retires_on_answer(before: Relay, after: Relay, peer: Peer, number: AttemptNumber) -> Bool {
  :worker(id) = peer else return true
  worker = before.workers.get(id) else return true
  not worker.is_retiring or worker.duty?.number != number or after.has_retired(id)
}

// Every job, and every peer but this worker, is just as it was.
spec fn touches_only(before: Relay, after: Relay, id: WorkerId) -> Bool {
  identical(after.attempts, before.attempts)
    and (every other: WorkerId {
      other == id or identical(after.workers.get(other), before.workers.get(other))
    })
    and every peer: Peer {
      peer == :worker(id) or identical(after.outboxes.get(peer), before.outboxes.get(peer))
    }
}

// The workers and callers that had already joined have the same offers and requests.
spec fn keeps_terms(before: Relay, after: Relay) -> Bool {
  (every id: WorkerId {
    if Int(id) <= before.last_id and after.workers.get(id) is some(worker) {
      before.workers.get(id) is some(was) and identical(worker.converter, was.converter)
    }
  })
    and every id: JobId {
      if Int(id) <= before.last_id and after.requests.has(id) {
        after.requests.get(id) == before.requests.get(id)
      }
    }
}

spec fn avoids(chain: Chain, barred: [Text]) -> Bool {
  every step in chain.steps { not barred.has(step.converter.name) }
}

spec fn declares(converters: [Frozen<Converter>], feature: Text) -> Bool {
  any converter in converters { converter.preserves.has(feature) }
}

proof fn starting_jobs_moves_nothing(before: Relay, moved: Relay, after: Relay) {
  require identical(moved.setbacks, before.setbacks) and only_advances(before, moved)
  require ends_no_job(moved, after)
  require only_advances(moved, after)
  require leaves_documents_alone(moved, after)
  claim every id: JobId {
    if moves_one_document(before, moved, id) { moves_one_document(before, after, id) }
  }
}
