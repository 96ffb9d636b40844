// The line of callers who are waiting for workers.
part of relay

const max_callers_in_line = 1000

data Plan { chain: Frozen<Chain>, roster_version: Int }

// A caller needs a plan at first, and again if the roster changes while it waits. It's `:served`
// once its job has started or it has been turned away.
pub type Standing = needs_plan | waiting | served

pub fn Relay.standing(self, id: JobId) -> Standing {
  if @jobs.has(id) or @farewell(:caller(id)) is not none { return :served }
  if @line.get(id)?.roster_version == @roster_version { :waiting } else { :needs_plan }
}

// Puts a caller in line with the chain that it chose from that version of the roster. A caller that
// was in line already keeps its place.
pub fn Relay.submit(edit self, edit tx: Tx, id: JobId, chain: Frozen<Chain>, roster_version: Int) {
  require @requests.at(id).value == chain.request

  if @standing(id) is :served { return }
  @line.put(id, Plan { chain, roster_version })
  @dispatch(edit tx, just_planned: id)
  if @line.size() > max_callers_in_line { @turn_away(edit tx, id, :full) }
}

// Does nothing if the caller's job has started in the meantime.
pub fn Relay.turn_away(edit self, edit tx: Tx, id: JobId, problem: Problem) {
  if @standing(id) is not :served { @dismiss(edit tx, :caller(id), problem) }
}

fn Relay.announce_new_roster(edit self, edit tx: Tx) {
  @roster_version += 1
  for id in @line.keys() { tx.wake_all(Peer.caller(id).notify()) }
}

// Starts every job that can have all its workers at once, oldest first. A job that can't still sets
// aside the free ones that it needs, or a stream of short chains could starve a long one.
//
// A plan from an older roster waits for its caller to choose again, since there may be a better
// chain by now. One that has only just been made may start anyway, or a converter that reconnects
// faster than a search takes would hold everyone up.
fn Relay.dispatch(edit self, edit tx: Tx, just_planned: JobId? = none) {
  claim ends_no_job(old self, self)

  var free = @workers.keys_where((_, worker) => worker.duty is none).sorted()
  for id in @line.keys().sorted() {
    chain = copy @line.at(id).chain
    crew = @set_aside(chain, edit free)
    is_current = @standing(id) is :waiting or just_planned == id
    if is_current and crew.size == chain.steps.size { @start(edit tx, id, crew) }
  }
}

// Takes a worker out of `free` for each step that one of them can do.
fn Relay.set_aside(self, chain: Chain, edit free: List<WorkerId>) -> List<WorkerId> {
  claim if result.size == chain.steps.size { @can_serve(result, chain) }

  var crew = List<WorkerId>()
  for index in 0..chain.steps.size {
    invariant crew.size <= index
    invariant if crew.size == index { @can_serve(crew, chain) }

    found = free.find_where(worker => chain.allows(index, @workers.at(worker).converter))
    if found is some(at) { crew.push(free.remove(at)) }
  }

  crew
}
