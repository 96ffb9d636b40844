// What a converter offers, and what a caller asks for.

pub type Format = Text
pub type Feature = Text

// A converter turns any format that it accepts into any that it produces. It loses every feature
// that isn't in `preserves`.
pub data Converter {
  name: Text,
  accepts: Set<Format>,
  produces: Set<Format>,
  preserves: Set<Feature>,
}

pub fn Converter.preserves_all(self, features: [Feature]) -> Bool {
  features.all(feature => @preserves.has(feature))
}

pub type Retries = Int where 0 <= it <= 3

// `optional` is a ranking, with the feature that the caller would miss most first.
pub data Request {
  from: Format,
  to: Format,
  essential: List<Feature>,
  optional: List<Feature>,
  retries: Retries = 0,
}
