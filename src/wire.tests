import random
import ./samples { draw_converter, draw_request }

test "an offer lists what a converter accepts, produces and preserves" {
  expect parse_offer("word", "offer produces=odt accepts=docx,rtf preserves=comments")
    == Converter {
      name: "word",
      accepts: Set.of(["docx", "rtf"]),
      produces: Set.of(["odt"]),
      preserves: Set.of(["comments"]),
    }
}

test "a converter may preserve nothing" {
  line = "offer accepts=docx produces=txt{each("", " preserves=")}"
  expect parse_offer("strip", line) is some(converter) and converter.preserves.is_empty()
}

test "a converter's name is always one word" {
  expect parse_offer("word-2 east", "offer accepts=docx produces=odt")?.name == "word-2%20east"
}

test "a malformed offer is refused" {
  line = each(
    "",
    "offer accepts=docx",
    "offer accepts= produces=odt",
    "offer accepts=docx, produces=odt",
    "offer accepts=DOCX produces=odt",
    "offer accepts=docx produces=odt preserves",
    "offer accepts=docx produces=odt loses=comments",
    "offer accepts=docx produces=odt produces=pdf",
  )
  expect parse_offer("word", line) is none
}

test "a list has up to 64 names of up to 64 bytes" {
  names = List.filled_by(65, i => i.zero_pad(64))
  expect parse_names(names[..64].join(",")) == names[..64]
  expect parse_names(names.join(",")) is none
  expect parse_names("a".repeat(65)) is none
}

test "a request keeps its optional features in order, each once" {
  request = parse_request("convert from=docx to=pdf essential=changes optional=links,fonts,links")
  expect request
    == Request { from: "docx", to: "pdf", essential: ["changes"], optional: ["links", "fonts"] }
}

test "any request or offer reads back whole, with its fields in any order" (seed: u64) {
  var rng = random.new(seed)
  request = draw_request(edit rng)
  var fields: List<Text> = [
    "from={request.from}",
    "to={request.to}",
    "essential={request.essential.join(",")}",
    "optional={request.optional.join(",")}",
  ]
  rng.shuffle(edit fields)
  expect parse_request("convert {fields.join(" ")}") == request

  offer = draw_converter(edit rng, "word").value
  fields = [
    "accepts={offer.accepts.keys().join(",")}",
    "produces={offer.produces.keys().join(",")}",
    "preserves={offer.preserves.keys().join(",")}",
  ]
  rng.shuffle(edit fields)
  expect parse_offer("word", "offer {fields.join(" ")}") == offer
}

test "the longest lists of features are read and written whole" {
  features = List.filled_by(64, i => i.zero_pad(64))
  list = features.join(",")
  expect parse_request("convert from=a to=b essential={list} optional={list}")
    == Request { from: "a", to: "b", essential: features, optional: features }
  expect farewell_line(:done(5, Frozen.of(features))) == "done 5 lost={list}\n"
}

test "a slip in a request is refused, so that it can't drop an essential feature" {
  slip = each(
    "esential=changes",
    "essential=changes clauses",
    "essential=changes essential=clauses",
    "essential=Changes",
  )
  expect parse_request("convert from=docx to=pdf {slip}") is none
}

test "a request may allow up to three retries, in one digit" {
  (field, retries) = each(("", 0), ("retries=0", 0), ("retries=1", 1), ("retries=3", 3))
  expect parse_request("convert from=docx to=pdf {field}")?.retries == retries
}

test "any other number of retries is refused" {
  value = each("", "4", "01", "+1", "-0", "1.", "1,1", "x", "1 retries=1")
  expect parse_request("convert from=docx to=pdf retries={value}") is none
}

test "a request names one format at each end" {
  expect parse_request("convert from=docx {each("", "to=", "to=pdf,odt")}") is none
}

test "a frame's size is a plain number" {
  expect parse_frame("data 5") == :data(5)
  expect parse_frame("end 0") == :end(0)
  expect parse_frame("data {each("", "-1", "+1", "1 1", "99999999999999999999")}") is none
}

test "a converter's frames name their job" {
  expect parse_converter_frame("7 end 5") == (AttemptNumber(7), :end(5))
  expect parse_converter_frame("7 fail bad zip") == (AttemptNumber(7), :give_up("bad zip"))
  expect parse_converter_frame(each("end 5", "7", "fail bad zip")) is none
}

test "a report has one list of features, written as in an offer" {
  expect parse_converter_frame("7 lost links,h-1,links")
    == (AttemptNumber(7), :lost(["links", "h-1"]))

  too_many = List.filled_by(65, i => "h{i}").join(",")
  list = each("", " ", " ,", " links,", " Links", " links fonts", "=links", " {too_many}")
  expect parse_converter_frame("7 lost{list}") is none
}

test "a converter's reason can't pass for another line" {
  expect printable("oops{each("\r", "\x0b", "\u{85}", "\u{2028}")}done 0") == "oops done 0"
}

test "no line makes a parser panic" (rest: List<u8>) {
  line =
    concat([each("", "offer accepts=", "convert from=", "7 data ", "7 fail ", "7 lost "), rest])
  _ = (parse_greeting(line), parse_offer("word", line), parse_request(line))
  _ = (parse_frame(line), parse_converter_frame(line))
}
