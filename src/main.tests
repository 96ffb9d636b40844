// These tests run the real main on a simulated network and clock, and play its callers and
// converters. A connection named "word" or "word#2" signs in with word's token.
import server/scenarios { checkpoint, close, send_sigterm, write_bytes }

with scenarios

fn token(connection: Str) -> Text { "a-long-test-token-of-{connection.cut('#').0}" }

fn token_list(names: [Str]) -> Text { names.map(name => "{name}:{token(name)}").join(",") }

fn with_server(scenario: fn()) {
  callers = "CALLER_TOKENS={token_list(["ann", "bo", "cy"])}"
  converters = "CONVERTER_TOKENS={token_list(["word", "print", "quick"])}"
  scenarios.run(main, settings: ["--listen", "127.0.0.1:8090", callers, converters], scenario)
}

// Sends text on the named connection, and returns what arrives. "<closed>" marks the stream's end.
fn send(connection: Str, text: Str) -> Text {
  reply = write_bytes(connection, text, 200ms)
  "{reply.bytes().utf8_lossy()}{if reply.is_closed() { "<closed>" } else { "" }}"
}

fn receive(connection: Str) -> Text { send(connection, "") }

fn offer(connection: Str, fields: Str) {
  expect send(connection, "converter {token(connection)}\noffer {fields}\n") == "welcome\nready\n"
}

const bad_line = "error bad-line that line doesn't follow the protocol\n<closed>"
const full = "error full the relay has no room, so try later\n<closed>"
const stopping = "error stopping the relay is shutting down\n<closed>"

test "a token only signs in to the role that it was issued for" {
  with_server(() => {
    greeting = each("converter guess", "converter {token("ann")}", "caller {token("word")}")
    expect send("stranger", "{greeting}\n") == "error denied that token wasn't accepted\n<closed>"
  })
}

test "a connection has to begin by signing in" {
  with_server(() => {
    line = each("", "offer accepts=docx produces=pdf", "x".repeat(20_000))
    expect send("stranger", "{line}\n") == bad_line
  })
}

test "a converter with a malformed offer is turned away" {
  with_server(() => {
    expect send("word", "converter {token("word")}\n") == "welcome\n"
    expect send("word", "offer accepts=docx\n") == bad_line
  })
}

test "there's room for 256 converters, and one that leaves makes room" {
  with_server(() => {
    for i in 0..256 { offer("word#{i}", "accepts=docx produces=odt") }
    _ = send("print", "converter {token("print")}\n")
    expect send("print", "offer accepts=odt produces=pdf\n") == full

    close("word#0")
    offer("print#2", "accepts=odt produces=pdf")
  })
}

test "a shutdown doesn't wait for an idle converter" {
  with_server(() => {
    offer("word", "accepts=docx produces=odt")
    since = checkpoint()
    send_sigterm()
    expect since.exit_codes() == [0]
    expect checkpoint().at - since.at < 2000
    expect receive("word") == stopping
  })
}
