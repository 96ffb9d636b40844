test "an offer lists what a converter accepts, produces and preserves" {
  expect parse_offer("word", "offer produces=odt accepts=docx,rtf preserves=comments")
    == Converter {
      name: "word",
      accepts: Set.of(["docx", "rtf"]),
      produces: Set.of(["odt"]),
      preserves: Set.of(["comments"]),
    }
}

test "a converter may preserve nothing" {
  line = "offer accepts=docx produces=txt{each("", " preserves=")}"
  expect parse_offer("strip", line) is some(converter) and converter.preserves.is_empty()
}

test "a malformed offer is refused" {
  line = each(
    "",
    "offer accepts=docx",
    "offer accepts= produces=odt",
    "offer accepts=docx, produces=odt",
    "offer accepts=DOCX produces=odt",
    "offer accepts=docx produces=odt preserves",
    "offer accepts=docx produces=odt loses=comments",
    "offer accepts=docx produces=odt produces=pdf",
  )
  expect parse_offer("word", line) is none
}

test "a list has up to 64 names of up to 64 bytes" {
  names = List.filled_by(65, i => i.zero_pad(64))
  expect parse_names(names[..64].join(",")) == names[..64]
  expect parse_names(names.join(",")) is none
  expect parse_names("a".repeat(65)) is none
}
