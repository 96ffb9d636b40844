import random
import ./samples { converter, names }

// Returns the converters from docx to pdf, and the features that they lose.
fn to_pdf(essential: Str, optional: Str) -> (Text, Text)? {
  converters = [
    converter("quick", "docx", "pdf", "links fonts"),
    converter("word", "docx", "odt", "changes clauses"),
    converter("print", "odt", "pdf", "changes links"),
  ]
  request = Request {
    from: "docx",
    to: "pdf",
    essential: names(essential),
    optional: names(optional),
  }

  chain = try choose(converters, request)
  (chain.steps.map(step => step.converter.name).join(" "), chain.lost().join(" "))
}

test "an essential feature outweighs every optional one" {
  expect to_pdf("changes", "links fonts") == ("word print", "links fonts")
}

test "an earlier optional feature outweighs all the later ones" {
  expect to_pdf("", "changes links fonts") == ("word print", "links fonts")
  expect to_pdf("", "links changes fonts") == ("quick", "changes")
}

test "an optional feature that no chain keeps doesn't affect the choice" {
  expect to_pdf("", "clauses") == ("quick", "clauses")
  expect to_pdf("", "clauses changes") == ("word print", "clauses")
}

test "a feature that's listed as both is essential" { expect to_pdf("clauses", "clauses") is none }

test "essential features have to be kept by the same chain" {
  expect to_pdf("changes links", "") is none
}

// Lists every route that visits no format twice, as the converters along it.
fn all_routes(
  converters: [Frozen<Converter>],
  visited: [Text],
  to: Str,
) -> List<List<Frozen<Converter>>> {
  from = visited[visited.size - 1]
  if from == to { return [[]] }

  var routes = List<List<Frozen<Converter>>>()
  for first in converters.filter(candidate => candidate.accepts.has(from)) {
    for next in first.produces.filter(format => not visited.has(format)) {
      for rest in all_routes(converters, visited + [next], to) { routes.push([first] + rest) }
    }
  }

  routes
}

fn losses(route: [Frozen<Converter>], features: [Feature]) -> List<Bool> {
  features.map(feature => route.any(step => not step.preserves.has(feature)))
}

test "the choice is as good as the best found by trying every route" (seed: u64) {
  var rng = random.new(seed)
  converters = List.filled_by(9, i => {
    accepts = "f{rng.below(6)} f{rng.below(6)}"
    produces = "f{rng.below(6)}"
    converter("c{i}", accepts, produces, names("a b c d").filter(_ => rng.below(4) > 0).join(" "))
  })

  request = Request { from: "f0", to: "f5", essential: ["a"], optional: ["b", "c", "d"] }
  best = all_routes(converters, ["f0"], "f5")
    .filter(route => not losses(route, request.essential).has(true))
    .map(route => (losses(route, request.optional), route.size))
    .min()

  chosen = choose(converters, request).map(chain => chain.steps.map(step => step.converter))
  expect chosen.map(route => (losses(route, request.optional), route.size)) == best
}
