// Tells which converters could have a part in which conversions, going by their formats alone.
// That's far quicker than a search for each caller.
import ./terms { Converter, Format }

// These formats, and all that can be made from them.
pub fn made_from(formats: Set<Format>, converters: [Frozen<Converter>]) -> Set<Format> {
  spread(formats, converters, :forward)
}

// These formats, and all that can be made into them.
pub fn made_into(formats: Set<Format>, converters: [Frozen<Converter>]) -> Set<Format> {
  spread(formats, converters, :backward)
}

type Direction = forward | backward

fn spread(
  take reached: Set<Format>,
  converters: [Frozen<Converter>],
  direction: Direction,
) -> Set<Format> {
  var used = Set<Int>()
  loop {
    size = reached.size
    for index, converter in converters {
      near = if direction is :forward { converter.accepts } else { converter.produces }
      far = if direction is :forward { converter.produces } else { converter.accepts }
      if not used.has(index) and reached.has_any(near) {
        used.add(index)
        reached.add_all(far)
      }
    }

    if reached.size == size { return reached }
  }
}
