import ./samples { converter, names }

fn route(from: Str, to: Str, features: Str = "") -> Text? {
  converters = [
    converter("word", "docx odt rtf", "docx odt", "changes clauses"),
    converter("print", "odt", "pdf", "changes"),
    converter("quick", "docx", "pdf"),
  ]
  steps = try shortest(converters, Goal { from, to, features: names(features) })
  steps.map(step => "{step.from} {step.converter.name} {step.to}").join(", ")
}

test "the route with the fewest steps is taken" { expect route("docx", "pdf") == "docx quick pdf" }

test "a route goes around a converter that would lose a feature" {
  expect route("docx", "pdf", "changes") == "docx word odt, odt print pdf"
}

test "there's no route if each one loses a feature, or a format can't be reached" {
  expect route("docx", "pdf", "clauses") is none
  expect route("pdf", "docx") is none
  expect route("docx", "epub") is none
}

test "a format needs no steps to reach itself" { expect route("tex", "tex", "clauses") == "" }
