// The state that all connections share, and the rules for changing it. Nothing here waits.
import shared_state { SharedState, Table, Visitor }
import ./terms { Converter }

const max_workers = 256

pub shared port Hub = SharedState<Relay>

pub type WorkerId = distinct Int

// One connection from a converter.
data Worker { converter: Frozen<Converter> }

pub type Relay { workers: Table<WorkerId, Worker> = Table(), workers_joined: Int = 0 }

fn Relay.visit_tables(edit self, edit visitor: Visitor) { @workers.visit(edit visitor) }

pub fn new() -> SharedState<Relay> { shared_state.new(Relay {}, Relay.visit_tables) }

// Returns none if there's no room for another.
pub fn Relay.add_worker(edit self, converter: Converter) -> WorkerId? {
  if @workers.size() >= max_workers { return none }
  @workers_joined += 1
  id = WorkerId(@workers_joined)
  @workers.put(id, Worker { converter: Frozen.of(converter) })
  id
}

pub fn Relay.leave(edit self, id: WorkerId) { @workers.remove(id) }
