// Trying a job again after a converter has let it down.
part of relay

// What's remembered of a job's attempts that ended in a `retry` line.
data Setbacks {
  count: Size,
  barred: List<Text>,  // The name of each converter that such a line said had failed.
  declarers: Frozen<List<Frozen<Converter>>>,
  latest: Letdown,
  latest_at: MonotonicTime,
}

fn Relay.retries_used(self, id: JobId) -> Size { @setbacks.get(id)?.count else 0 }

fn Relay.barred_from(self, id: JobId) -> List<Text> { @setbacks.get(id)?.barred else [] }

pub fn Relay.retried_at(self, id: JobId) -> MonotonicTime? { @setbacks.get(id)?.latest_at }

// The converters from which the job's chain may be chosen.
pub fn Relay.roster_for(self, id: JobId) -> Roster {
  claim identical(
    result.converters,
    @roster().converters.filter(converter => not @barred_from(id).has(converter.name)),
  )

  barred = @barred_from(id)
  var roster = @roster()
  roster.converters.retain(converter => not barred.has(converter.name))
  roster
}

// The converters whose features count as declared, for an attempt that starts now.
fn Relay.declarers_for(self, id: JobId) -> List<Frozen<Converter>> {
  claim every feature: Text {
    declares(result, feature)
      == (declares(@roster().converters, feature)
        or (@setbacks.get(id) is some(earlier) and declares(earlier.declarers.value, feature)))
  }

  present = @roster().converters
  if @setbacks.get(id) is some(earlier) { earlier.declarers.value + present } else { present }
}

// Ends a running attempt in which a converter has dropped out, given up or lost an essential
// feature. Its job goes back in line if it may.
fn Relay.fail_attempt(edit self, edit tx: Tx, id: JobId, letdown: Letdown) {
  proved require @attempts.has(id)
  claim lets_down(old self, self, id, letdown) and not @attempts.has(id)
  claim every worker: WorkerId { @has_retired(worker) == (old self).has_retired(worker) }
  claim if was_retried(old self, self, id) {
    Relay.tell(_, _, Peer.caller(id), Message.retry(letdown)) called
  }

  count = @retries_used(id) + 1
  may_retry = @originals.rows.has(id) and count <= @requests.at(id).retries
  if not may_retry { return @end_job(edit tx, id, :error(:letdown(letdown))) }

  var barred = @barred_from(id)
  if letdown is :failed(name, _) { barred.push(name) }
  chain = copy @attempts.at(id).transfer.chain
  declarers = copy @attempts.at(id).declarers
  @cancel(edit tx, id)
  @attempts.remove(id)
  @setbacks.put(id, Setbacks {
    count,
    barred,
    declarers,
    latest: letdown,
    latest_at: Clock.monotonic(),
  })

  @return_to_line(edit tx, id, chain)
  @tell(edit tx, :caller(id), :retry(letdown))
  tx.log_after_commit(match letdown {
    :dropped(name) => "job {Int(id)}: retry dropped {name}"
    :failed(name, _) => "job {Int(id)}: retry failed {name}"  // A reason may quote the document.
  })
}

// Each attempt has a number of its own.
fn Relay.next_number(edit self, id: JobId) -> AttemptNumber {
  claim if @setbacks.has(id) {
    old @last_id < Int(result) <= @last_id
  } else {
    result == first_number(id)
  }

  if not @setbacks.has(id) { return first_number(id) }
  @last_id += 1
  AttemptNumber(@last_id)
}
