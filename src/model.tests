// Finds the best chain slowly, by trying every route. It shares no code with the real search.
import ./terms { Converter, Feature, Request }

// Whether each optional feature is lost, and then the number of steps. A lower score is better.
pub type Score = (List<Bool>, Int)

pub fn score(route: [Frozen<Converter>], request: Request) -> Score {
  (losses(route, request.optional), route.size)
}

// Returns none if every route loses an essential feature.
pub fn best_score(converters: [Frozen<Converter>], request: Request) -> Score? {
  all_routes(converters, [request.from], request.to)
    .filter(route => not losses(route, request.essential).has(true))
    .map(route => score(route, request))
    .min()
}

// The features whose loss the caller has to be told of, in the order that it's told.
pub fn watched(converters: [Frozen<Converter>], request: Request) -> List<Feature> {
  if not request.optional.is_empty() { return request.optional }
  var features = converters.flat_map(offered => offered.preserves.keys()).sorted()
  features.dedup()
  features
}

// Lists every route that visits no format twice, as the converters along it.
fn all_routes(
  converters: [Frozen<Converter>],
  visited: [Text],
  to: Str,
) -> List<List<Frozen<Converter>>> {
  from = visited[visited.size - 1]
  if from == to { return [[]] }

  var routes = List<List<Frozen<Converter>>>()
  for first in converters.filter(candidate => candidate.accepts.has(from)) {
    for next in first.produces.filter(format => not visited.has(format)) {
      for rest in all_routes(converters, visited + [next], to) { routes.push([first] + rest) }
    }
  }

  routes
}

fn losses(route: [Frozen<Converter>], features: [Feature]) -> List<Bool> {
  features.map(feature => route.any(step => not step.preserves.has(feature)))
}
