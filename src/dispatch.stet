// Decides which of the jobs in line start, and on which workers.
part of relay

// A waiting job is ready once it has a worker set aside for each step. `since` is the roster's
// version when it got this crew.
data Ready { crew: List<WorkerId>, since: Int }

fn Relay.dispatch(edit self, edit tx: Tx) {
  claim ends_no_job(old self, self)
  claim every worker: WorkerId { @has_retired(worker) == (old self).has_retired(worker) }
  claim every worker: WorkerId { @workers.has(worker) == (old @workers).has(worker) }

  @start_or_hold(edit tx, @set_workers_aside())
}

// Starts each ready job that's cleared to, and holds the others.
fn Relay.start_or_hold(
  edit self,
  edit tx: Tx,
  ready_jobs: Map<JobId, Ready>,
  just_planned: JobId? = none,
) {
  proved require @could_all_start(ready_jobs)
  claim ends_no_job(old self, self)
  claim every worker: WorkerId { @has_retired(worker) == (old self).has_retired(worker) }
  claim every worker: WorkerId { @workers.has(worker) == (old @workers).has(worker) }

  cleared = @cleared_to_start(ready_jobs, just_planned)
  @held = Table()
  for id, ready in ready_jobs {
    invariant every later, own in ready_jobs {
      if _rest.has(later) { @could_start(later, own.crew) }
    }

    invariant ends_no_job(old self, self)
    invariant only_advances(old self, self)
    invariant leaves_documents_alone(old self, self)
    invariant honors_retirements(old self, self)
    invariant keeps_terms(old self, self)

    if cleared.has(id) { @start(edit tx, id, ready.crew) } else { @held.put(id, ready) }
  }

  @wake_next_to_plan(edit tx)
}

// Shares out the free workers, oldest job first, and returns the jobs that get all they need. One
// that doesn't still sets aside what it can, or a stream of short chains could starve a long one.
fn Relay.set_workers_aside(self) -> Map<JobId, Ready> {
  claim @could_all_start(result)

  var free = Set.of(@workers.keys().filter(id => @workers.at(id).duty is none))
  var ready_jobs = Map<JobId, Ready>()
  for id in @line.keys().sorted() {
    invariant @could_all_start(ready_jobs)
    invariant every worker in free { @is_free(worker) }
    invariant every _, ready in ready_jobs {
      every worker in ready.crew { not free.has(worker) }
    }

    plan = @line.at(id)
    crew = plan.set_aside(edit free)
    if crew.size == plan.chain.steps.size {
      ready_jobs[id] = Ready { crew, since: @ready_since(id, crew) }
    }
  }

  ready_jobs
}

// Takes a worker out of `free` for each step that one of them can do.
fn Plan.set_aside(self, edit free: Set<WorkerId>) -> List<WorkerId> {
  claim every id in free { (old free).has(id) }
  claim are_distinct(result) and every id in result { (old free).has(id) and not free.has(id) }
  claim if result.size == @candidates.size {
    every index, id in result { @candidates[index].has(id) }
  }

  var crew = List<WorkerId>()
  for able in @candidates {
    id = able.intersection(free).keys().min() else continue
    free.swap_remove(id)
    crew.push(id)
  }

  crew
}

fn Relay.ready_since(self, id: JobId, crew: [WorkerId]) -> Int {
  if @held.get(id) is some(was) and was.crew == crew { was.since } else { @roster_version }
}

// A ready job may start if its plan is good, and it needn't wait for an earlier caller.
fn Relay.cleared_to_start(self, ready_jobs: Map<JobId, Ready>, just_planned: JobId?) -> Set<JobId> {
  var precedence = Precedence { choosers: @choosers() }
  var cleared = Set<JobId>()
  for id, ready in ready_jobs {
    if @has_good_plan(id, just_planned) and not precedence.holds_back(self, id, ready) {
      cleared.add(id)
      precedence.forget(id)
    }
  }

  cleared
}

// A plan that's out of date waits for its caller to choose again, since there may be a better chain
// by now. One that has only just been made is good anyway, or a converter that reconnects faster
// than a search takes would hold everyone up.
fn Relay.has_good_plan(self, id: JobId, just_planned: JobId?) -> Bool {
  @line.at(id).good_until is none or just_planned == id
}

// Keeps later jobs off the workers that callers who have yet to choose again might want. Those
// workers are `contested`, and are only worked out if they're needed.
data Precedence { choosers: List<Chooser>, contested: Set<WorkerId>? = none }

// An earlier caller gets one chance. Once it has chosen from the roster under which the job became
// ready, later changes don't prolong the job's wait.
fn Precedence.holds_back(edit self, relay: Relay, id: JobId, ready: Ready) -> Bool {
  is_behind = @choosers.any(chooser => chooser.job < id and chooser.good_until < ready.since)
  if not is_behind { return false }
  if @contested is none { @contested = relay.workers_of_use_to(@choosers) }
  @contested is some(workers) and ready.crew.any(worker => workers.has(worker))
}

// A job that starts won't choose again, even if its plan was out of date.
fn Precedence.forget(edit self, id: JobId) { @choosers.retain(chooser => chooser.job != id) }

// The workers that might be in these callers' next chains.
fn Relay.workers_of_use_to(self, choosers: [Chooser]) -> Set<WorkerId> {
  requests = choosers.map(chooser => @requests.at(chooser.job))
  converters = @roster().converters
  inputs = reach.made_from(Set.of(requests.map(request => request.from)), converters)
  outputs = reach.made_into(Set.of(requests.map(request => request.to)), converters)
  Set.of(
    @workers.keys_where(
      (_, worker) => worker.converter.accepts.has_any(inputs)
        and worker.converter.produces.has_any(outputs)
    )
  )
}
