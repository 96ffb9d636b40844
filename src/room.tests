test "callers get all of the room but its last 16 seats, or its last quarter if that's fewer" {
  (size, for_callers) =
    each((1, 1), (3, 3), (4, 3), (7, 6), (63, 48), (64, 48), (68, 52), (512, 496))
  with Door = Room(size) {
    var seats =
      List.filled_by(for_callers, _ => Door.enter(:caller) else panic("it's full too soon"))
    expect Door.enter(:caller) is none
    expect Door.enter(:converter) is not none

    _ = seats.pop()
    expect Door.enter(:caller) is not none
  }
}
