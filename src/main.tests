// A scene runs the real main on a simulated network and clock. Those here are about signing in and
// the log, and scenes/ has a file for each other subject.
import server/scenarios { checkpoint, close, wait }
import ./scenes/peers { ask, begin_job, offer, open_office, send, token }
import ./scenes/replies { bad_line, full }

with scenarios

fn token_list(names: [Str]) -> Text { names.map(name => "{name}:{token(name)}").join(",") }

pub fn with_server(scenario: fn()) {
  callers = "CALLER_TOKENS={token_list(["ann", "bo", "cy"])}"
  names = ["word", "word east", "twin", "plain", "print", "press", "quick", "scan"]
  converters = "CONVERTER_TOKENS={token_list(names)}"
  scenarios.run(
    main,
    settings: ["--listen", "127.0.0.1:8090", "--time-limit", "2m", callers, converters],
    scenario,
  )
}

test "a token only signs in to the role that it was issued for" {
  with_server(() => {
    greeting = each("converter guess", "converter {token("ann")}", "caller {token("word")}")
    expect send("stranger", "{greeting}\n") == "error denied that token wasn't accepted\n<closed>"
  })
}

test "a connection has to begin by signing in" {
  with_server(() => {
    line = each("", "offer accepts=docx produces=pdf", "x".repeat(20_000))
    expect send("stranger", "{line}\n") == bad_line
  })
}

test "a converter with a malformed offer is turned away" {
  with_server(() => {
    expect send("word", "converter {token("word")}\n") == "welcome\n"
    expect send("word", "offer accepts=docx\n") == bad_line
  })
}

test "a caller with a malformed request is turned away" {
  with_server(() => {
    expect ask("ann", "from=pdf to=pdf esential=changes") == bad_line
  })
}

test "there's room for 256 converters, and one that leaves makes room" {
  with_server(() => {
    for i in 0..256 { offer("word#{i}", "accepts=docx produces=odt") }
    _ = send("print", "converter {token("print")}\n")
    expect send("print", "offer accepts=odt produces=pdf\n") == full

    close("word#0")
    offer("print#2", "accepts=odt produces=pdf")
  })
}

test "the log says what happened, and has no token or text from a document" {
  with_server(() => {
    since = checkpoint()
    open_office()
    job = begin_job("ann")
    _ = send("ann", "data 6\nmerger")
    _ = send("word", "{job} fail can't read merger\n")
    close("word")
    wait(1s)
    for text in ["converter word joined", "error failed word", "converter word left"] {
      expect since.was_logged(text)
    }

    expect not since.was_logged("merger") and not since.was_logged(token(""))
  })
}
