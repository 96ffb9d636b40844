// Values that several modules' tests share.
import random { Rng }
import ./pipe { Chunk }
import ./terms { Converter, Request }

// Each list is written as words, as in `converter("word", "docx rtf", "odt", "comments")`.
pub fn converter(name: Str, accepts: Str, produces: Str, preserves: Str = "") -> Frozen<Converter> {
  Frozen.of(Converter {
    name,
    accepts: Set.of(names(accepts)),
    produces: Set.of(names(produces)),
    preserves: Set.of(names(preserves)),
  })
}

pub fn names(words: Str) -> List<Text> { words.words().map(word => "{word}") }

pub fn chunk(text: Str) -> Chunk { Frozen.of(copy text.bytes) }

// There are few of each, so that drawn converters and requests often fit together.
const formats: List<Text> = ["docx", "odt", "rtf", "html", "pdf"]
const features: List<Text> = ["changes", "clauses", "links", "fonts"]

// Draws from `low` to `high` different names, in any order.
fn draw(edit rng: Rng, choices: [Text], low: Int, high: Int) -> List<Text> {
  var drawn = copy choices
  rng.shuffle(edit drawn)
  drawn.truncate(low + rng.below(high - low + 1))
  drawn
}

// It also preserves a feature of its own, so a list of losses shows who was counted as connected.
pub fn draw_converter(edit rng: Rng, name: Str) -> Frozen<Converter> {
  Frozen.of(Converter {
    name,
    accepts: Set.of(draw(edit rng, formats, 1, 2)),
    produces: Set.of(draw(edit rng, formats, 1, 3)),
    preserves: Set.of(draw(edit rng, features, 1, 4) + ["{name}-marks"]),
  })
}

// The two formats may be the same, and a feature may be both essential and optional.
pub fn draw_request(edit rng: Rng) -> Request {
  Request {
    from: formats[rng.below(formats.size)],
    to: formats[rng.below(formats.size)],
    essential: draw(edit rng, features, 0, 2),
    optional: draw(edit rng, features, 0, 4),
  }
}

// It may have a feature that no converter declares.
pub fn draw_report(edit rng: Rng) -> List<Text> { draw(edit rng, features + ["macros"], 1, 2) }
