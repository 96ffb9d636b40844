import random
import ./model { best_score }
import ./samples { draw_converter, draw_request }
import ./terms { Request }

test "a format is within reach just when trying every route finds one" (seed: u64) {
  var rng = random.new(seed)
  converters = List.filled_by(rng.below(6), i => draw_converter(edit rng, "c{i}"))
  for _ in 0..10 {
    request = Request { ..draw_request(edit rng), essential: [] }
    has_route = best_score(converters, request) is not none
    expect made_from(Set.of([request.from]), converters).has(request.to) == has_route
    expect made_into(Set.of([request.to]), converters).has(request.from) == has_route
  }
}
