// Values that several modules' tests share.
import ./pipe { Chunk }
import ./terms { Converter }

// Each list is written as words, as in `converter("word", "docx rtf", "odt", "comments")`.
pub fn converter(name: Str, accepts: Str, produces: Str, preserves: Str = "") -> Frozen<Converter> {
  Frozen.of(Converter {
    name,
    accepts: Set.of(names(accepts)),
    produces: Set.of(names(produces)),
    preserves: Set.of(names(preserves)),
  })
}

pub fn names(words: Str) -> List<Text> { words.words().map(word => "{word}") }

pub fn chunk(text: Str) -> Chunk { Frozen.of(copy text.bytes) }
