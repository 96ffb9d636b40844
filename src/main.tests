// A scene runs the real main on a simulated network and clock. Those here are about signing in and
// the log, and scenes/ has a file for each other subject.
import server/scenarios { checkpoint, close, wait, write_bytes }
import ./scenes/peers {
  ask, begin_job, convert_initial, echo, echo_hello, expect_hello, expect_new_job, fail_hello,
  flood, hello, join, offer, one_retry, open_office, receive, send, serve_until_quiet, token,
  unframe,
}
import ./scenes/replies {
  bad_line, busy, dropped, full, hello_back, hello_without, lossless_chain, retired, retry_dropped,
  silent, through, too_slow, wrong_size,
}

with scenarios

fn token_list(names: [Str]) -> Text { names.map(name => "{name}:{token(name)}").join(",") }

pub fn with_server(scenario: fn()) {
  callers = "CALLER_TOKENS={token_list(["ann", "bo", "cy"])}"
  names = ["word", "twin", "plain", "print", "press", "quick", "scan"]
  converters = "CONVERTER_TOKENS={token_list(names)}"
  scenarios.run(
    main,
    settings: ["--listen", "127.0.0.1:8090", "--time-limit", "2m", callers, converters],
    scenario,
  )
}

test "a token only signs in to the role that it was issued for" {
  with_server(() => {
    greeting = each("converter guess", "converter {token("ann")}", "caller {token("word")}")
    expect send("stranger", "{greeting}\n") == "error denied that token wasn't accepted\n<closed>"
  })
}

test "a connection has to begin by signing in" {
  with_server(() => {
    line = each("", "offer accepts=docx produces=pdf", "x".repeat(20_000))
    expect send("stranger", "{line}\n") == bad_line
  })
}

test "a converter with a malformed offer is turned away" {
  with_server(() => {
    expect send("word", "converter {token("word")}\n") == "welcome\n"
    expect send("word", "offer accepts=docx\n") == bad_line
  })
}

test "a caller with a malformed request is turned away" {
  with_server(() => {
    expect ask("ann", "from=pdf to=pdf esential=changes") == bad_line
  })
}

test "there's room for 256 converters, and one that leaves makes room" {
  with_server(() => {
    for i in 0..256 { offer("word#{i}", "accepts=docx produces=odt") }
    _ = send("print", "converter {token("print")}\n")
    expect send("print", "offer accepts=odt produces=pdf\n") == full

    close("word#0")
    offer("print#2", "accepts=odt produces=pdf")
  })
}

test "the log says what happened, and has no token or text from a document" {
  with_server(() => {
    since = checkpoint()
    open_office()
    job = begin_job("ann")
    _ = send("ann", "data 6\nmerger")
    _ = send("word", "{job} fail can't read merger\n")
    close("word")
    wait(1s)
    for text in ["converter word joined", "error failed word", "converter word left"] {
      expect since.was_logged(text)
    }

    expect not since.was_logged("merger") and not since.was_logged(token(""))
  })
}

test "after a dropout, a job starts again from its first byte, and its upload carries on" {
  with_server(() => {
    join(["word", "twin", "print"])
    expect ask("ann", "from=docx to=pdf essential=changes retries=1") == lossless_chain
    first = expect_new_job("print")
    _ = send("ann", "data 3\nhel")
    for name in ["word", "print"] { _ = send(name, "{first} data 2\nXX") }
    expect receive("ann") == "data 2\nXX"

    close("word")
    expect receive("ann") == retry_dropped("word")
    expect send("print", "{first} data 2\nYY") == "{first} cancel\n"
    expect send("print", "{first} fail canceled\n") == "5 convert odt pdf\n" and first != "5"
    expect send("ann", "data 2\nloend 5\n") == "chain docx twin odt print pdf\n"
    echo_hello("twin")
    expect send("print", "{first} data 2\nZZ{first} fail\n") == "5 data 5\nhello5 end 5\n"
    expect send("print", "5 data 5\nhello5 end 5\n") == ""
    expect receive("ann") == hello_back
  })
}

test "wherever an upload has got to at a retry, the next attempt is given all of it" {
  with_server(() => {
    upload = "data 3\nheldata 2\nloend 5\n"
    (split, has_to_wait) = (each(0..=upload.size), each(true, false))
    join(["word", "twin"])
    expect ask("ann", one_retry) == through("word")
    if has_to_wait { expect ask("bo", "from=docx to=odt") == through("twin") }

    expect send("ann", upload[..split]) == ""
    close("word")
    expect receive("ann") == retry_dropped("word") + if has_to_wait { "" } else { through("twin") }
    expect send("ann", upload[split..]) == ""
    if has_to_wait {
      _ = write_bytes("twin", "4 fail\n", 0s)
      expect receive("ann") == through("twin")
    }

    echo_hello("twin")
    expect receive("ann") == hello_back
  })
}

test "a retry comes between frames, even if the caller's output is held up" {
  with_server(() => {
    join(["word", "twin", "print"])
    expect ask("ann", "from=docx to=pdf retries=1\n{hello}") == lossless_chain
    job = expect_hello("word")
    _ = send("print", "{job} {flood()}")
    close("word")
    expect receive("print") == "{job} cancel\n"
    _ = write_bytes("print", "{job} fail\n", 0s)
    for name in ["twin", "print"] { echo_hello(name) }

    (discarded, rest) = unframe(receive("ann"), "")
    expect 0 < discarded.size < 100_000 and discarded == "x".repeat(discarded.size)
    expect rest == "{retry_dropped("word")}chain docx twin odt print pdf\n{hello_back}"
  })
}

test "a dropout bars nobody, and is an error once the retries are used up" {
  with_server(() => {
    retries = each(0..=3)
    words = List.filled_by(5, i => "word#{i}")
    for name in words { join([name]) }
    expect ask("ann", "from=docx to=odt retries={retries}") == through("word")
    for name in words[..retries] {
      close(name)
      expect receive("ann") == retry_dropped("word") + through("word")
    }

    close(words[retries])
    expect receive("ann") == dropped("word")
  })
}

test "with no safe chain left, the caller gets its retry line again as an error" {
  with_server(() => {
    join(["word", "plain"])
    expect ask("ann", "from=docx to=odt essential=clauses retries=1") == through("word")
    close("word")
    expect receive("ann") == retry_dropped("word") + dropped("word")
    expect receive("plain") == ""
  })
}

test "no other error is retried" {
  with_server(() => {
    (frames, answer) = each(("end 1\n", wrong_size), ("", silent), ("end 0\n", too_slow))
    join(["word", "twin"])
    expect ask("ann", one_retry) == through("word")
    at_once = send("ann", frames)
    wait(121s)
    expect (if at_once.is_empty() { receive("ann") } else { at_once }) == answer
    expect receive("twin") == ""
  })
}

test "a converter that fails is barred from that job alone, on all of its connections" {
  with_server(() => {
    since = checkpoint()
    join(["word", "word#2", "twin"])
    expect ask("ann", "{one_retry}\n{hello}") == through("word")
    fail_hello("word", "bad table")
    expect receive("ann") == "retry failed word bad table\n{through("twin")}"
    echo_hello("twin")
    expect receive("ann") == hello_back and receive("word#2") == ""
    expect since.was_logged("job 4: retry failed word") and not since.was_logged("bad table")

    expect ask("bo", one_retry) == through("word")
    close("word")
    expect receive("bo") == retry_dropped("word") + through("word")
    expect since.was_logged("job 6: retry dropped word")
  })
}

test "a barred converter can't come back as a stand-in, and doesn't count as a chain" {
  with_server(() => {
    join(["word", "twin"])
    expect ask("ann", "{one_retry}\n{hello}") == through("word")
    expect ask("bo", "from=docx to=odt") == through("twin")
    fail_hello("word")
    close("word")
    join(["word#2"])
    expect receive("ann") == "retry failed word no\n"

    if each(true, false) { close("twin") } else { _ = send("twin", "retire\n") }
    expect receive("ann") == "error failed word no\n<closed>" and receive("word#2") == ""
  })
}

test "each failure uses up one retry, and a later chain may lose more" {
  with_server(() => {
    retries = each(0..=3)
    join(["word", "twin", "plain"])
    fields = "from=docx to=odt essential=changes optional=clauses"
    for value in ["4", "01", ""] {
      expect ask("bo#{value}", "{fields} retries={value}") == bad_line
    }

    expect ask("ann", "{fields} retries={retries}\n{hello}") == through("word")
    for used, (name, next) in [("word", "twin"), ("twin", "plain")] {
      fail_hello(name)
      if used == retries {
        expect receive("ann") == "error failed {name} no\n<closed>"
        return
      }

      expect receive("ann") == "retry failed {name} no\n{through(next)}"
    }

    echo_hello("plain")
    expect receive("ann") == "data 5\nhellodone 5 lost=clauses\n<closed>"
  })
}

test "a converter that goes wrong after its attempt has ended doesn't affect the next" {
  with_server(() => {
    join(["word", "twin", "print", "print#2"])
    expect ask("ann", "from=docx to=pdf retries=2\n{hello}") == lossless_chain
    fail_hello("word")
    second_chain = "chain docx twin odt print pdf\n"
    expect receive("ann") == "retry failed word no\n{second_chain}"

    expect receive("print") == "5 convert odt pdf\n5 cancel\n"
    if each("5 fail late", "5 end 9", "6 fail not mine", "6 data 1\nX6 end 1", "bye", none)
        is some(frames) {
      _ = send("print", "{frames}\n")
    } else {
      close("print")
    }

    // One retry is left, and print isn't barred.
    join(["twin#2"])
    expect receive("ann") == ""
    close("twin")
    expect receive("print#2") == "6 convert odt pdf\n6 cancel\n"
    _ = send("print#2", "6 fail\n")
    expect receive("ann") == retry_dropped("twin") + second_chain
  })
}

test "a retried job waits in its original order of arrival" {
  with_server(() => {
    join(["word", "twin"])
    for (caller, reply) in [("ann", through("word")), ("bo", through("twin")), ("cy", "")] {
      expect ask(caller, "{one_retry}\n{hello}") == reply
    }

    close("word")
    expect receive("ann") == retry_dropped("word")
    job = expect_hello("twin")
    _ = write_bytes("twin", "{job} data 5\nhello{job} end 5\n", 0s)
    expect (receive("bo"), receive("ann"), receive("cy")) == (hello_back, through("twin"), "")

    retried = expect_hello("twin")
    _ = send("twin", "{retried} data 5\nhello{retried} end 5\n")
    expect (receive("ann"), receive("cy")) == (hello_back, through("twin"))
  })
}

test "wherever its caller pauses, a retried job has a fresh minute before it's told busy" {
  with_server(() => {
    join(["word", "twin"])
    _ = (ask("ann", one_retry), ask("bo", "{one_retry}\n{hello}"))
    expect send("ann", "{hello}\n"[..each(0..hello.size + 2)]) == ""
    wait(40s)
    close("word")
    wait(58s)
    expect receive("ann") == retry_dropped("word")
    wait(2s)
    expect receive("ann") == busy
  })
}

test "a caller that pauses until its next attempt starts has a minute from then" {
  with_server(() => {
    upload = "{hello}\n"
    (split, carries_on) = (each(0..upload.size), each(true, false))
    join(["word", "twin"])
    _ = (ask("ann", one_retry), ask("bo", "{one_retry}\n{hello}"))
    expect send("ann", upload[..split]) == ""
    wait(40s)
    close("word")
    wait(40s)
    _ = write_bytes("twin", "{expect_hello("twin")} end 0\n", 0s)
    wait(58s)
    expect receive("ann") == retry_dropped("word") + through("twin")

    if carries_on {
      expect send("ann", upload[split..]) == ""
      echo_hello("twin")
    }

    wait(2s)
    expect receive("ann") == if carries_on { hello_back } else { silent }
  })
}

test "each attempt has the whole time limit, whatever an earlier one's converters do" {
  with_server(() => {
    join(["word", "print"])
    expect ask("ann", "from=docx to=pdf retries=3\n{hello}") == lossless_chain
    offer("quick", "accepts=docx produces=pdf")
    wait(100s)
    close("word")
    wait(118s)
    expect receive("print").ends_with(too_slow)
    expect receive("ann") == "{retry_dropped("word")}chain docx quick pdf\n"
    wait(3s)
    expect receive("ann") == too_slow
  })
}

test "a caller that hangs up between attempts gives up its place" {
  with_server(() => {
    join(["word", "twin"])
    for caller in ["ann", "bo", "cy"] { _ = ask(caller, one_retry) }
    close("word")
    if each(true, false) { _ = receive("ann") }
    close("ann")
    close("bo")
    _ = send("twin", "4 fail canceled\n")
    expect receive("cy") == through("twin")
  })
}

test "callers that arrive at once all get past a broken converter" {
  with_server(() => {
    join(["word", "twin"])
    (replies, _, _) = simulate(
      only: [],
      () => tasks.all(
        () => tasks.map(["ann", "bo", "cy"], name => convert_initial(name, one_retry)),
        () => serve_until_quiet("word", (job, _) => "{job} fail no\n"),
        () => serve_until_quiet("twin", echo),
      ),
    )
    setback = "welcome\n{through("word")}retry failed word no\n"
    expect replies.any(reply => reply.starts_with(setback))
    for index, document in ["a", "b", "c"] {
      expect replies[index].trim_prefix(setback).trim_prefix("welcome\n")
        == "{through("twin")}data 1\n{document}done 1 lost=\n"
    }
  })
}

test "a caller whose first attempt ends as soon as it starts is told, and has a fresh minute" {
  with_server(() => {
    join(["word", "twin"])
    for caller in ["ann", "bo", "cy"] { _ = ask(caller, "{one_retry}\n{hello}") }
    wait(40s)
    _ = simulate(only: [], () => send("word", "3 end 0\n5 fail no\n"))
    expect receive("cy") == "{through("word")}retry failed word no\n"
    wait(50s)
    expect receive("cy") == ""
  })
}

const contract_to_odt = "from=docx to=odt essential=changes optional=links,clauses"
const contract_to_pdf = "from=docx to=pdf essential=changes optional=links,clauses"

// Like echo_hello, with a report of each list first.
fn report_and_echo(connection: Str, lists: [Str]) {
  job = expect_hello(connection)
  for list in lists { expect send(connection, "{job} lost {list}\n") == "" }
  expect send(connection, "{job} data 5\nhello{job} end 5\n") == ""
}

test "wherever a converter reports a loss, it's listed for that job alone" {
  with_server(() => {
    at = each(0..3)
    join(["word"])
    expect ask("ann", "{contract_to_odt}\n{hello}") == through("word")
    job = expect_hello("word")
    for index, frame in ["data 3\nhel", "data 2\nlo", "end 5\n"] {
      if index == at { expect send("word", "{job} lost clauses\n") == "" }
      expect send("word", "{job} {frame}") == ""
    }

    expect receive("ann") == "data 3\nheldata 2\nlodone 5 lost=clauses\n<closed>"
    for (caller, fields) in [
      ("bo", contract_to_odt),
      ("cy", "from=docx to=odt essential=clauses"),
    ] {
      expect ask(caller, "{fields}\n{hello}") == through("word")
      echo_hello("word")
      expect receive(caller) == hello_back
    }
  })
}

test "reports add up, and are listed by the same rules as other losses" {
  with_server(() => {
    (optional, lost) = each(
      ("optional=links,clauses", "links,clauses"),
      ("optional=links", "links"),
      ("", "clauses,links"),
    )
    join(["word", "print"])
    expect ask("ann", "from=docx to=pdf essential=changes {optional}\n{hello}") == lossless_chain
    report_and_echo("word", ["clauses", "clauses"])
    report_and_echo("print", [each("clauses,links", "links")])
    expect receive("ann") == hello_without(lost)
  })
}

test "a caller who names no features hears of a reported one only if some offer has it" {
  with_server(() => {
    join(["word"])
    expect ask("ann", "from=docx to=odt essential=changes\n{hello}") == through("word")
    report_and_echo("word", ["macros,links"])
    expect receive("ann") == hello_without("links")
  })
}

test "a job isn't retried to win back an optional feature" {
  with_server(() => {
    join(["word", "twin"])
    expect ask("ann", "{contract_to_odt} retries=1\n{hello}") == through("word")
    report_and_echo("word", ["clauses"])
    expect receive("ann") == hello_without("clauses") and receive("twin") == ""
  })
}

test "a failed attempt's reports are forgotten" {
  with_server(() => {
    join(["word", "twin"])
    expect ask("ann", "{contract_to_odt} retries=1\n{hello}") == through("word")
    job = expect_hello("word")
    expect send("word", "{job} lost clauses\n{job} fail bad table\n") == ""
    expect receive("ann") == "retry failed word bad table\n{through("twin")}"
    report_and_echo("twin", ["links"])
    expect receive("ann") == hello_without("links")
  })
}

test "a report under another number, or after the converter's answer, is ignored" {
  with_server(() => {
    (stray, late) = each(("links", "clauses"), ("changes", "changes"))
    join(["word", "print"])
    expect ask("ann", "{contract_to_pdf}\n{hello}") == lossless_chain
    job = expect_hello("word")
    expect send("word", "99 lost {stray}\n{job} data 5\nhello{job} end 5\n") == ""
    expect send("word", "{job} lost {late}\n") == ""
    echo_hello("print")
    expect receive("ann") == hello_back
    expect ask("bo", contract_to_odt) == through("word")
  })
}

test "a converter with a malformed report is dropped" {
  with_server(() => {
    join(["word"])
    expect ask("ann", "{contract_to_odt}\n{hello}") == through("word")
    job = expect_hello("word")
    line = each(
      "{job} lost",
      "{job} lost Clauses",
      "{job} lost clauses links",
      "99 lost",
      "lost clauses",
    )
    expect send("word", "{line}\n") == bad_line
    expect receive("ann") == dropped("word")
  })
}

test "a caller can't report a loss" {
  with_server(() => {
    join(["word"])
    expect ask("ann", contract_to_odt) == through("word")
    expect send("ann", "data 3\nhel{each("", "2 ")}lost clauses\n") == bad_line
  })
}

test "a retiring converter's report counts, even once it has gone" {
  with_server(() => {
    goes_on = each(false, true)
    join(["word"])
    if goes_on { join(["print"]) }
    _ = ask("ann", "{if goes_on { contract_to_pdf } else { contract_to_odt }}\n{hello}")
    job = expect_hello("word")
    expect send("word", "retire\n{job} lost clauses\n") == ""
    expect send("word", "{job} data 5\nhello{job} end 5\n") == retired
    if goes_on { echo_hello("print") }
    expect receive("ann") == hello_without("clauses")
  })
}

test "a document that's reported to have lost an essential feature is never finished" {
  with_server(() => {
    optional = each("", "links", "changes,links")
    join(["word"])
    fields = "from=docx to=odt essential=clauses,changes optional={optional}\n{hello}"
    expect ask("ann", fields) == through("word")
    job = expect_hello("word")
    _ = send("word", "{job} data 5\nhello")
    expect send("word", "{job} lost changes,links,clauses\n{job} end 5\n") == "{job} cancel\n"
    expect receive("ann") == "data 5\nhelloerror failed word lost clauses,changes\n<closed>"

    expect ask("bo", fields) == through("word")
    echo_hello("word")
    expect receive("bo") == hello_back
  })
}

test "a converter that loses an essential feature passes nothing more on, and still has to answer" {
  with_server(() => {
    join(["word", "print"])
    expect ask("ann", "{contract_to_pdf}\n{hello}") == lossless_chain
    job = expect_hello("word")
    expect send("word", "retire\n{job} lost changes\n{job} data 5\nhello") == "{job} cancel\n"
    expect receive("print") == "{job} convert odt pdf\n{job} cancel\n"
    expect receive("ann") == "error failed word lost changes\n<closed>"
    expect send("word", "{job} {each("end 5", "fail canceled")}\n") == retired
  })
}

test "a job is retried around a converter that loses an essential feature" {
  with_server(() => {
    join(["word", "word#2", "twin"])
    expect ask("ann", "{contract_to_odt} retries=1\n{hello}") == through("word")
    job = expect_hello("word")
    expect send("word", "{job} lost links,changes\n") == "{job} cancel\n"
    expect receive("ann") == "retry failed word lost changes\n{through("twin")}"
    expect send("word", "{job} lost changes\n{job} fail canceled\n") == ""
    echo_hello("twin")
    expect receive("ann") == hello_back and receive("word#2") == ""
  })
}

test "a converter's reports about one attempt don't count when it's in the next one too" {
  with_server(() => {
    join(["word", "twin", "print"])
    expect ask("ann", "{contract_to_pdf} retries=2\n{hello}") == lossless_chain
    first = expect_hello("word")
    _ = send("print", "{first} lost clauses\n")
    _ = send("word", "{first} fail no\n")

    late = "{first} lost {each("links", "changes")}\n"
    expect send("print", late) == "{first} cancel\n"
    expect send("print", "{first} fail canceled\n") == "5 convert odt pdf\n"
    echo_hello("twin")
    expect send("print", "{late}5 data 5\nhello5 end 5\n") == "5 data 5\nhello5 end 5\n"
    expect receive("ann") == "retry failed word no\nchain docx twin odt print pdf\n{hello_back}"
  })
}

test "callers whose jobs run at once each hear only of their own document's losses" {
  with_server(() => {
    workers = ["word", "word#2"]
    for name in workers { offer(name, "accepts=docx produces=odt preserves=a,b,c") }
    (replies, _) = simulate(
      only: [],
      () => tasks.all(
        () => tasks.map(["ann", "bo", "cy"], name => convert_initial(name)),
        () => tasks.map(workers, name => serve_until_quiet(name, lose_named_feature)),
      ),
    )
    expect replies == ["a", "b", "c"].map(
      document => "welcome\n{through("word")}data 1\n{document}done 1 lost={document}\n"
    )
  })
}

// Answers as a converter that loses the feature that its document names. It also reports every
// feature lost under the other jobs' numbers.
fn lose_named_feature(job: Str, frames: Str) -> Text {
  document = unframe(frames, "{job} ").0
  reports = ["3", "4", "5"].map(
    number => "{number} lost {if number == job { document } else { "a,b,c" }}\n"
  )
  reports.join("") + frames
}
