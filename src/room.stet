// Counts the connections that have signed in, and keeps the last of the room for converters.
import ./wire { Role }

const max_kept_for_converters = 16

pub shared port Door = Room { enter, vacate }

// However a session ends, dropping this frees its place.
pub unique type Seat { number: Int } cleanup Door.vacate(number)

// `size` is the most connections that the listener takes.
pub type Room { size: Size, taken: Set<Int> = Set(), last_number: Int = 0 }
  claim every number in @taken { number <= @last_number }

pub fn Room.new(size: Size) -> Room { Room { size } }

// Returns none if the peer has to be told that the relay is full.
fn Room.enter(edit self, role: Role) -> Seat? {
  spec left = (old @size) - (old @taken.size) - 1
  claim (result is not none) == (role is :converter or left >= 16 or left >= @size / 4)
  claim @taken.size == old @taken.size + Int(result is not none)

  kept = min(max_kept_for_converters, @size / 4)
  if role is :caller and @taken.size >= @size - kept { return none }
  @last_number += 1
  @taken.add(@last_number)
  Seat { number: @last_number }
}

// It's safe to repeat.
fn Room.vacate(edit self, number: Int) { @taken.swap_remove(number) }
