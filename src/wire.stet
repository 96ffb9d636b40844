// The text of the protocol, which README.md describes.
import ./messages { AttemptNumber, Farewell, Frame, Message, Problem }
import ./terms { Converter, Request, Retries }

pub const max_line_size = 16 << 10
const max_name_size = 64
const max_names_in_list = 64
const max_reason_size = 256

pub type Role = caller | converter

// Reads a connection's first line, such as `caller TOKEN`.
pub fn parse_greeting(line: [u8]) -> (Role, Text)? {
  [role, token] = (try line.utf8()).words().list() else return none
  (try Role.from_name(role), token)
}

// Reads a line such as `offer accepts=docx,rtf produces=odt preserves=comments`.
pub fn parse_offer(name: Str, line: [u8]) -> Converter? {
  fields = try parse_fields(line, "offer", ["accepts", "produces", "preserves"])
  accepts = Set.of(try parse_names(try fields.get("accepts")))
  produces = Set.of(try parse_names(try fields.get("produces")))
  if accepts.is_empty() or produces.is_empty() { return none }
  preserves = Set.of(try parse_names(fields.get("preserves") else ""))

  // The operator may have put a space in the name, and callers read it as one word.
  Converter { name: name.percent_encode(), accepts, produces, preserves }
}

// Reads a line such as `convert from=docx to=pdf essential=changes optional=links,fonts retries=1`.
pub fn parse_request(line: [u8]) -> Request? {
  fields = try parse_fields(line, "convert", ["from", "to", "essential", "optional", "retries"])
  [from] = (try parse_names(try fields.get("from"))) else return none
  [to] = (try parse_names(try fields.get("to"))) else return none
  Request {
    from,
    to,
    essential: try parse_names(fields.get("essential") else ""),
    optional: try parse_names(fields.get("optional") else ""),
    retries: try parse_retries(fields.get("retries") else "0"),
  }
}

fn parse_retries(text: Str) -> Retries? {
  if text.size == 1 { Retries.of(try text.to_int()) } else { none }
}

// Reads `VERB KEY=VALUE KEY=VALUE`. An unknown or repeated key is refused, since ignoring it
// could drop a feature that its sender relies on.
fn parse_fields(line: [u8], verb: Str, keys: [Str]) -> Map<Text, Text>? {
  words = (try line.utf8()).words().list()
  if words.first() != verb { return none }

  var fields = Map<Text, Text>()
  for word in words[1..] {
    (key, value) = word.cut('=')
    if not keys.has(key) or fields.has(key) { return none }
    fields[key] = try value
  }

  fields
}

fn parse_names(text: Str) -> List<Text>? {
  var names = List<Text>()
  if text.is_empty() { return names }

  for name in text.split(',') {
    if not is_name(name) { return none }
    names.push_unique(name)
    if names.size > max_names_in_list { return none }
  }

  names
}

// There are no capitals, so that a name has only one spelling.
fn is_name(text: Str) -> Bool {
  1 <= text.size <= max_name_size
    and text.bytes.all(byte => byte is 'a'..='z' | '0'..='9' | '-' | '_' | '.' | '+' | '/')
}

// Reads `data SIZE` or `end SIZE`.
pub fn parse_frame(line: [u8]) -> Frame? {
  match (try line.utf8()).words().list() {
    ["data", size] => :data(try parse_number(size))
    ["end", size] => :end(try parse_number(size))
    else => none
  }
}

// A converter begins each frame with its job's number, and may also send `JOB fail REASON` or
// `JOB lost FEATURES`.
pub fn parse_converter_frame(line: [u8]) -> (AttemptNumber, Frame)? {
  (id, rest) = line.cut(' ')
  number = AttemptNumber(try parse_number(id))
  frame = try rest
  (verb, reason) = frame.cut(' ')
  if verb == "fail" {
    return (number, :give_up(printable(reason else "no reason given".bytes)))
  }

  (number, try (parse_frame(frame) else parse_report(frame)))
}

fn parse_report(line: [u8]) -> Frame? {
  ["lost", features] = (try line.utf8()).words().list() else return none
  :lost(try parse_names(features))
}

// This is the one line from a converter that names no job.
pub fn is_retire(line: [u8]) -> Bool { line.trim() == "retire" }

fn parse_number(digits: [u8]) -> Size? { Size.of(try digits.parse_digits(10)) }

// A reason is shown to the caller, where a control character could pass for the start of a line.
fn printable(reason: [u8]) -> Text {
  var text = ""
  for char in reason.utf8_lossy().first_bytes(max_reason_size).chars {
    text.push_char(if char.is_unsafe_to_print() or char.is_space() { ' ' } else { char })
  }

  text
}

pub fn encode(message: Message) -> List<u8> {
  match message {
    :chosen(chain) => {
      steps = chain.steps.map(step => " {step.converter.name} {step.to}")
      "chain {chain.request.from}{steps.join("")}\n".into_bytes()
    }
    :output(chunk) => concat(["data {chunk.size}\n", chunk.value])
    :retry(letdown) => "retry {explain(:letdown(letdown))}\n".into_bytes()
    :convert(number, step) => "{Int(number)} convert {step.from} {step.to}\n".into_bytes()
    :input(number, :chunk(chunk)) => concat(["{Int(number)} data {chunk.size}\n", chunk.value])
    :input(number, :end(size)) => "{Int(number)} end {size}\n".into_bytes()
    :cancel(number) => "{Int(number)} cancel\n".into_bytes()
  }
}

pub fn farewell_line(farewell: Farewell) -> Text {
  claim match farewell {
    :done(size, _) => result.starts_with("done {size} lost=")
    :retired => result == "retired\n"
    :error(_) => result.starts_with("error ")
  }

  match farewell {
    :done(size, lost) => "done {size} lost={lost.join(",")}\n"
    :retired => "retired\n"
    :error(problem) => "error {explain(problem)}\n"
  }
}

// The first word is a code for programs.
fn explain(problem: Problem) -> Text {
  match problem {
    :denied => "denied that token wasn't accepted"
    :bad_line => "bad-line that line doesn't follow the protocol"
    :full => "full the relay has no room, so try later"
    :silent => "silent nothing arrived from you for too long"
    :stopping => "stopping the relay is shutting down"
    :no_chain => "no-chain no converters reach that format with every essential feature"
    :busy => "busy the converters are in use, so try later"
    :too_slow => "too-slow the job ran out of time"
    :bad_end(:wrong_size) => "wrong-size your end line doesn't match the bytes that you sent"
    :bad_end(:early_end) => "early-end your output ended before your input did"
    :letdown(:dropped(converter)) => "dropped {converter} left before it had finished"
    :letdown(:failed(converter, reason)) => "failed {converter} {reason}"
  }
}
