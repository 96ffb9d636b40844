// Trying a job again after a converter has let it down.
part of relay

// An attempt that ended in a `retry` line. `roster` is the one that it started under.
data Setback { letdown: Letdown, roster: Frozen<Roster>, ended_at: MonotonicTime }

// The job's failed attempts, oldest first.
fn Relay.setbacks_of(self, id: JobId) -> [Setback] {
  if @setbacks.get(id) is some(setbacks) { setbacks[..] } else { [] }
}

pub fn Relay.retried_at(self, id: JobId) -> MonotonicTime? { @setbacks_of(id).last()?.ended_at }

// A converter whose `fail` ended an attempt is barred from the rest of that job, by its name.
fn Relay.is_barred(self, id: JobId, name: Str) -> Bool {
  @setbacks_of(id).any(setback => setback.letdown is :failed(culprit, _) and culprit == name)
}

// The converters from which the job's chain may be chosen.
pub fn Relay.roster_for(self, id: JobId) -> Roster {
  var roster = @roster()
  roster.converters.retain(converter => not @is_barred(id, converter.name))
  roster
}

// The converters that were there at the start of any of a running job's attempts. Their features
// count as declared.
fn Relay.declarers(self, id: JobId) -> List<Frozen<Converter>> {
  @setbacks_of(id).flat_map(setback => setback.roster.converters) + @jobs.at(id).roster.converters
}

// Ends a running attempt that a converter has dropped out of or given up on. Its job goes back in
// line if it may.
fn Relay.fail_attempt(edit self, edit tx: Tx, id: JobId, letdown: Letdown) {
  may_retry = @originals.rows.has(id) and @setbacks_of(id).size < @requests.at(id).retries
  if not may_retry { return @end_job(edit tx, id, :error(:letdown(letdown))) }

  chain = copy @jobs.at(id).transfer.chain
  setback = Setback { letdown, roster: @jobs.at(id).roster, ended_at: Clock.monotonic() }
  @cancel(edit tx, id)
  @jobs.remove(id)
  @setbacks.get_or_insert(id, []).push(setback)
  @return_to_line(edit tx, id, chain)
  @tell(edit tx, :caller(id), :retry(letdown))
  tx.log_after_commit(match letdown {
    :dropped(name) => "job {Int(id)}: retry dropped {name}"
    :failed(name, _) => "job {Int(id)}: retry failed {name}"  // A reason may quote the document.
  })
}

// Each attempt has a number of its own.
fn Relay.next_number(edit self, id: JobId) -> JobNumber {
  if @setbacks_of(id).is_empty() { return first_number(id) }
  @last_id += 1
  JobNumber(@last_id)
}
