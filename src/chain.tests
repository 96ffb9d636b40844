import random
import ./model { best_score, score, watched }
import ./samples { converter, draw_converter, draw_request, names }

// Returns the converters from docx to pdf, and the features that they lose.
fn to_pdf(essential: Str, optional: Str, reported: Str = "") -> (Text, Text)? {
  converters = [
    converter("quick", "docx", "pdf", "links fonts"),
    converter("word", "docx", "odt", "changes clauses"),
    converter("print", "odt", "pdf", "changes links"),
  ]
  request = Request {
    from: "docx",
    to: "pdf",
    essential: names(essential),
    optional: names(optional),
  }

  chain = try choose(converters, request)
  lost = chain.lost(converters, Set.of(names(reported)))
  (chain.steps.map(step => step.converter.name).join(" "), lost.join(" "))
}

test "an essential feature outweighs every optional one" {
  expect to_pdf("changes", "links fonts") == ("word print", "links fonts")
}

test "an earlier optional feature outweighs all the later ones" {
  expect to_pdf("", "changes links fonts") == ("word print", "links fonts")
  expect to_pdf("", "links changes fonts") == ("quick", "changes")
}

test "an optional feature that no chain keeps doesn't affect the choice" {
  expect to_pdf("", "clauses") == ("quick", "clauses")
  expect to_pdf("", "clauses changes") == ("word print", "clauses")
}

test "a reported loss is listed like any other" {
  expect to_pdf("", "links changes fonts", reported: "fonts links")
    == ("quick", "links changes fonts")
  expect to_pdf("", "links changes", reported: "fonts changes") == ("quick", "changes")
  expect to_pdf("", "", reported: "macros fonts") == ("quick", "changes clauses fonts")
}

test "unnamed losses are listed once each, in byte order" {
  converters = [
    converter("quick", "docx", "pdf", "links"),
    converter("word", "docx", "odt", "h2 h_1 links h10 ha"),
    converter("scan", "tiff", "txt", "h/1 h2 h h.1 h-1 h+1"),
  ]
  request = Request { from: "docx", to: "pdf", essential: [], optional: [] }
  expect choose(converters, request).map(chain => chain.lost(converters, Set()))
    == names("h h+1 h-1 h.1 h/1 h10 h2 h_1 ha")
}

test "a feature that's listed as both is essential" { expect to_pdf("clauses", "clauses") is none }

test "essential features have to be kept by the same chain" {
  expect to_pdf("changes links", "") is none
}

test "the choice is as good as the best found by trying every route" (seed: u64) {
  var rng = random.new(seed)
  converters = List.filled_by(9, i => {
    accepts = "f{rng.below(6)} f{rng.below(6)}"
    produces = "f{rng.below(6)}"
    converter("c{i}", accepts, produces, names("a b c d").filter(_ => rng.below(4) > 0).join(" "))
  })

  request = Request { from: "f0", to: "f5", essential: ["a"], optional: ["b", "c", "d"] }
  chosen = choose(converters, request).map(chain => chain.steps.map(step => step.converter))
  expect chosen.map(route => score(route, request)) == best_score(converters, request)
}

test "for any request, the choice is as good as the best found by trying every route" (seed: u64) {
  var rng = random.new(seed)
  converters = List.filled_by(rng.below(9), i => draw_converter(edit rng, "c{i}"))
  for _ in 0..10 {
    request = draw_request(edit rng)
    chosen = choose(converters, request)
    route = chosen.map(chain => chain.steps.map(step => step.converter))
    expect route.map(steps => score(steps, request)) == best_score(converters, request)
    if chosen is some(chain) {
      expect chain.lost(converters, Set()) == watched(converters, request)
        .filter(feature => chain.steps.any(step => not step.converter.preserves.has(feature)))
    }
  }
}
