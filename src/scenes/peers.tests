// Plays the callers and converters in a scene. A connection named "word" or "word#2" signs in with
// word's token.
import server/scenarios { write_bytes, write_bytes_until }
import ./replies { office_chain }

pub fn token(connection: Str) -> Text {
  "a-long-test-token-of-{connection.cut('#').0.replace(" ", "-")}"
}

// Sends text on the named connection, and returns what arrives. "<closed>" marks the stream's end.
pub fn send(connection: Str, text: Str) -> Text {
  reply = write_bytes(connection, text, 200ms)
  "{reply.bytes().utf8_lossy()}{if reply.is_closed() { "<closed>" } else { "" }}"
}

pub fn receive(connection: Str) -> Text { send(connection, "") }

// Returns the bytes of the data frames that `received` begins with, and the text after them.
pub fn unframe(received: Str, prefix: Str) -> (Text, Text) {
  var document = "", rest = received
  while rest.strip_prefix("{prefix}data ") is some(frame) {
    (digits, body) = frame.cut('\n')
    size = digits.to_int() else panic("a frame has no size")
    bytes = body else panic("a frame's line has no end")
    document.add(bytes[..size])
    rest = bytes[size..]
  }

  (document, rest)
}

pub fn offer(connection: Str, fields: Str) {
  expect send(connection, "converter {token(connection)}\noffer {fields}\n") == "welcome\nready\n"
}

pub fn usual_offer(connection: Str) -> Text {
  match connection.cut('#').0 {
    "word" | "twin" | "word east" => "accepts=docx produces=odt preserves=changes,clauses,links"
    "plain" => "accepts=docx produces=odt preserves=changes"
    "print" => "accepts=odt produces=pdf preserves=changes,clauses,links"
    "press" => "accepts=odt produces=pdf preserves=changes,links"
    else => panic("{connection} has no usual offer")
  }
}

// Connects these converters in order.
pub fn join(connections: [Str]) {
  for connection in connections { offer(connection, usual_offer(connection)) }
}

// Connects two converters that take a docx to a pdf with its tracked changes, but lose its clauses.
pub fn open_office() { join(["word", "press"]) }

pub const one_retry = "from=docx to=odt essential=changes retries=1"
pub const hello = "data 5\nhelloend 5"

// More than a simulated socket holds for a peer that isn't reading.
pub fn flood() -> Text { "data 100000\n{"x".repeat(100_000)}" }

// Signs in and sends a request. Returns what follows the welcome.
pub fn ask(
  caller: Str,
  fields: Str = "from=docx to=pdf essential=changes optional=clauses,links",
) -> Text {
  reply = send(caller, "caller {token(caller)}\nconvert {fields}\n")
  reply.strip_prefix("welcome\n") else panic("the caller wasn't welcomed")
}

// Starts a job in an idle office, and returns its id.
pub fn begin_job(caller: Str) -> Text {
  expect ask(caller) == office_chain
  expect_new_job("press")
}

// Expects word and then this converter to be starting a job, and returns its number.
pub fn expect_new_job(second: Str) -> Text {
  job = copy receive("word").strip_suffix(" convert docx odt\n") else panic("word has no new job")
  expect receive(second) == "{job} convert odt pdf\n"
  job
}

// Takes a job that has just begun through the office, and checks every byte along the way.
pub fn complete_job(caller: Str, job: Str) {
  expect send(caller, "data 4\ndocxend 4\n") == ""
  expect receive("word") == "{job} data 4\ndocx{job} end 4\n"
  expect send("word", "{job} data 3\nodt{job} end 3\n") == ""
  expect receive("press") == "{job} data 3\nodt{job} end 3\n"
  expect send("press", "{job} data 5\na pdf{job} end 5\n") == ""
  expect receive(caller) == "data 5\na pdfdone 5 lost=clauses\n<closed>"
}

// Takes an empty document through a job that has just begun, and returns what its caller is told.
pub fn complete_empty_job(caller: Str, converters: [Str]) -> Text {
  expect send(caller, "end 0\n") == ""
  for name in converters {
    job = copy receive(name).cut(' ').0
    expect send(name, "{job} end 0\n") == ""
  }

  receive(caller)
}

// Expects the converter to have been given the whole of "hello", and returns the job's number.
pub fn expect_hello(connection: Str) -> Text {
  received = receive(connection)
  job = copy received.cut(' ').0
  expect unframe(received.cut('\n').1 else "", "{job} ") == ("hello", "{job} end 5\n")
  job
}

pub fn echo_hello(connection: Str) {
  job = expect_hello(connection)
  expect send(connection, "{job} data 5\nhello{job} end 5\n") == ""
}

pub fn fail_hello(connection: Str, reason: Str = "no") {
  expect send(connection, "{expect_hello(connection)} fail {reason}\n") == ""
}

// Plays a caller whose document is its name's first letter, and returns all that it's told.
pub fn convert_initial(name: Str, fields: Str = "from=docx to=odt") -> Text {
  request = "caller {token(name)}\nconvert {fields}\ndata 1\n{name[..1]}end 1\n"
  write_bytes_until(name, request, 30s, _ => false).bytes().utf8_lossy()
}

// Plays a converter from docx to odt for callers like that, once it has sent `opening`. `answer` is
// given each job's number and frames. Returns how many jobs came, and what followed them.
pub fn serve_until_quiet(
  connection: Str,
  answer: fn(Str, Str) -> Text,
  opening: Str = "",
) -> (Int, Text) {
  var to_send: Text = opening, jobs = 0
  loop {
    reply = write_bytes_until(connection, to_send, 10s, job => job.bytes().ends_with(" end 1\n"))
    text = reply.bytes().utf8_lossy()
    (job, some(frames)) = text.cut_text(" convert docx odt\n") else return (jobs, text)
    to_send = answer(job, frames)
    jobs += 1
  }
}

pub fn echo(_job: Str, frames: Str) -> Text { frames }
