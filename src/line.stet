// The line of callers who are waiting for workers, and how their plans are kept up to date.
// dispatch.stet starts their jobs.
part of relay

const max_callers_in_line = 1000

// `candidates` has the workers that could take each step, whether they're free or not. It's kept
// because the whole line is gone through whenever a caller comes or goes, or a worker is freed.
data Plan {
  chain: Frozen<Chain>,
  good_until: Int?,  // If it's out of date, the last version of the roster that it was good for.
  barred: List<Text>,
  candidates: List<Set<WorkerId>>,
}

// Makes the worker a candidate for each step that it could take, unless it's barred.
fn Plan.consider(edit self, id: WorkerId, converter: Converter) {
  claim identical(@chain, old @chain) and identical(@barred, old @barred)
  claim @candidates.size == old @candidates.size
  claim every index, able in @candidates {
    every other in able {
      (old @candidates)[index].has(other)
        or (other == id
          and can_stand_in(@chain, index, converter)
          and not @barred.has(converter.name))
    }
  }

  if @barred.has(converter.name) { return }
  for index in 0..@candidates.size {
    if @chain.allows(index, converter) { @candidates[index].add(id) }
  }
}

// Brings the job's candidates up to date, now that this worker has joined. Those that have left are
// dropped here, or they'd pile up while converters come and go.
fn Relay.refresh_candidates(edit self, job: JobId, newcomer: WorkerId) {
  claim identical(@workers, old @workers)

  converter = copy @workers.at(newcomer).converter
  edit plan = @line.at_to_edit(job)
  for edit able in plan.candidates { able.retain(id => @workers.has(id)) }
  plan.consider(newcomer, converter)
}

// A caller needs a plan at first, and again, in its turn, if a change to the roster may affect it.
// It's `:served` while its job runs, and once it has a farewell.
pub type Standing = needs_plan | waiting | served

pub fn Relay.standing(self, id: JobId) -> Standing {
  if not @is_waiting(:caller(id)) { return :served }
  plan = @line.get(id) else return :needs_plan
  if plan.good_until is not none and @next_to_plan().has(id) { :needs_plan } else { :waiting }
}

// Whether the peer is a caller whose next attempt has yet to start. Its frames have to wait too.
pub fn Relay.is_waiting(self, peer: Peer) -> Bool {
  peer is :caller(id) and not @attempts.has(id) and @farewell(peer) is none
}

// A waiting caller whose plan is out of date, so that it has yet to choose again.
data Chooser { job: JobId, good_until: Int }

fn Relay.choosers(self) -> List<Chooser> {
  var choosers = List<Chooser>()
  @line.each((job, plan) => {
    if plan.good_until is some(good_until) { choosers.push(Chooser { job, good_until }) }
  })

  choosers
}

// Only two waiting callers are asked to choose again, which leaves helper threads for new callers.
// One is the earliest, so that the line keeps moving. The other has the oldest plan, so that
// frequent changes can't starve the line's end.
fn Relay.next_to_plan(self) -> List<JobId> {
  choosers = @choosers()
  earliest = choosers.min_by(chooser => chooser.job)
  oldest_plan = choosers.min_by(chooser => (chooser.good_until, chooser.job))
  [earliest?.job, oldest_plan?.job].filter_map(id => id)
}

fn Relay.wake_next_to_plan(self, edit tx: Tx) {
  for id in @next_to_plan() { tx.wake_all(Peer.caller(id).notify()) }
}

// Puts a caller in line with the chain that it chose from that version of the roster. A caller that
// was in line already keeps its place, even if retried jobs have made the line too long.
pub fn Relay.submit(edit self, edit tx: Tx, id: JobId, chain: Frozen<Chain>, roster_version: Int) {
  require @requests.at(id).value == chain.request

  if @standing(id) is :served { return }
  is_newcomer = not @line.has(id)
  @line.put(id, @new_plan(id, chain, roster_version))
  @share_plan(id, roster_version)
  tx.wake_all(Peer.caller(id).notify())
  ready_jobs = @set_workers_aside()
  @start_or_hold(edit tx, ready_jobs, just_planned: id)
  if is_newcomer and not ready_jobs.has(id) and @line.size() > max_callers_in_line {
    @turn_away(edit tx, id, :full)
  }
}

// One search serves all the callers who would make the same one, if their own plans are older than
// the version of the roster that it was given.
fn Relay.share_plan(edit self, id: JobId, roster_version: Int) {
  plan = copy @line.at(id)
  for chooser in @choosers() {
    own = @line.at(chooser.job)
    is_alike = own.chain.request == plan.chain.request and own.barred == plan.barred
    if is_alike and chooser.good_until < roster_version { @line.put(chooser.job, plan) }
  }
}

// Puts a job back in its place after an attempt on this chain. Its plan counts as out of date, so
// it joins the callers who have yet to choose again.
fn Relay.return_to_line(edit self, edit tx: Tx, id: JobId, chain: Frozen<Chain>) {
  proved require @phase(id) is :waiting and @has_asked_for(id, chain)

  // A search of its own may still be running, from before a bar, and has to go out of date too.
  @roster_version += 1
  @line.put(id, @new_plan(id, chain, @roster_version - 1))
  @wake_next_to_plan(edit tx)
}

fn Relay.new_plan(self, job: JobId, chain: Frozen<Chain>, roster_version: Int) -> Plan {
  claim identical(result.chain, chain) and @has_fit_candidates(result)
  claim identical(result.barred, @barred_from(job))

  var plan = Plan {
    chain,
    good_until: if roster_version == @roster_version { none } else { roster_version },
    barred: @barred_from(job),
    candidates: List.filled(chain.steps.size, Set<WorkerId>()),
  }

  for id in @workers.keys() {
    invariant @has_fit_candidates(plan)

    plan.consider(id, @workers.at(id).converter)
  }

  plan
}

// Does nothing if the caller's job has started in the meantime. If a retried job has no chain left,
// its caller is told what ended the last attempt.
pub fn Relay.turn_away(edit self, edit tx: Tx, id: JobId, problem: Problem) {
  if @standing(id) is :served { return }
  told = if problem is :no_chain and @setbacks.get(id) is some(setbacks) {
    Problem.letdown(setbacks.latest)
  } else {
    problem
  }

  @dismiss(edit tx, :caller(id), told)
}

// The worker joins the roster or leaves it, which may put plans out of date. It makes no difference
// to a caller if another is just like it, or if it isn't on any way between the caller's formats.
fn Relay.announce_change(edit self, edit tx: Tx, worker: WorkerId, converter: Converter) {
  others = @roster(except: worker).converters
  if not @line.is_empty() and not others.any(other => other.value == converter) {
    sources = reach.made_into(converter.accepts, others)
    targets = reach.made_from(converter.produces, others)
    affected = @line.keys_where(
      (_, plan) => plan.good_until is none
        and sources.has(plan.chain.request.from)
        and targets.has(plan.chain.request.to)
    )
    for id in affected { @outdate(id) }
  }

  @roster_version += 1
  @wake_next_to_plan(edit tx)
}

fn Relay.outdate(edit self, id: JobId) { @line.at_to_edit(id).good_until = @roster_version }
