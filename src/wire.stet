// The text of the protocol, which README.md describes.
import ./terms { Converter }

pub const max_line_size = 16 << 10
const max_name_size = 64
const max_names_in_list = 64

// Why a connection ends without a finished document.
pub type Problem = denied | bad_line | full | silent | stopping

pub fn error_line(problem: Problem) -> Text {
  explanation: Text = match problem {
    :denied => "denied that token wasn't accepted"
    :bad_line => "bad-line that line doesn't follow the protocol"
    :full => "full the relay has no room, so try later"
    :silent => "silent nothing arrived from you for too long"
    :stopping => "stopping the relay is shutting down"
  }

  "error {explanation}\n"
}

pub type Role = caller | converter

// Reads a connection's first line, such as `caller TOKEN`.
pub fn parse_greeting(line: [u8]) -> (Role, Text)? {
  [role, token] = (try line.utf8()).words().list() else return none
  (try Role.from_name(role), token)
}

// Reads a line such as `offer accepts=docx,rtf produces=odt preserves=comments`.
pub fn parse_offer(name: Str, line: [u8]) -> Converter? {
  fields = try parse_fields(line, "offer", ["accepts", "produces", "preserves"])
  accepts = Set.of(try fields.get("accepts"))
  produces = Set.of(try fields.get("produces"))
  if accepts.is_empty() or produces.is_empty() { return none }
  Converter { name, accepts, produces, preserves: Set.of(fields.get("preserves") else []) }
}

// Reads `VERB KEY=NAME,NAME KEY=NAME`. An unknown or repeated key is refused, since ignoring it
// could drop a feature that its sender relies on.
fn parse_fields(line: [u8], verb: Str, keys: [Str]) -> Map<Text, List<Text>>? {
  words = (try line.utf8()).words().list()
  if words.first() != verb { return none }

  var fields = Map<Text, List<Text>>()
  for word in words[1..] {
    (key, names) = word.cut('=')
    if not keys.has(key) or fields.has(key) { return none }
    fields[key] = try parse_names(try names)
  }

  fields
}

fn parse_names(text: Str) -> List<Text>? {
  var names = List<Text>()
  if text.is_empty() { return names }

  for name in text.split(',') {
    if not is_name(name) { return none }
    names.push_unique(name)
    if names.size > max_names_in_list { return none }
  }

  names
}

// There are no capitals, so that a name has only one spelling.
fn is_name(text: Str) -> Bool {
  1 <= text.size <= max_name_size
    and text.bytes.all(byte => byte is 'a'..='z' | '0'..='9' | '-' | '_' | '.' | '+' | '/')
}
