// Converters that report a loss from one document.
import tasks
import server/scenarios
import ../main { with_server }
import ./peers {
  ask, convert_initial, echo_hello, expect_hello, hello, join, offer, receive, send,
  serve_until_quiet, unframe,
}
import ./replies { bad_line, dropped, hello_back, hello_without, lossless_chain, retired, through }

with scenarios

const contract_to_odt = "from=docx to=odt essential=changes optional=links,clauses"
const contract_to_pdf = "from=docx to=pdf essential=changes optional=links,clauses"

// Like echo_hello, with a report of each list first.
fn report_and_echo(connection: Str, lists: [Str]) {
  job = expect_hello(connection)
  for list in lists { expect send(connection, "{job} lost {list}\n") == "" }
  expect send(connection, "{job} data 5\nhello{job} end 5\n") == ""
}

// Answers as a converter that loses the feature that its document names. It also reports every
// feature lost under the other jobs' numbers.
fn lose_named_feature(job: Str, frames: Str) -> Text {
  document = unframe(frames, "{job} ").0
  reports = ["3", "4", "5"].map(
    number => "{number} lost {if number == job { document } else { "a,b,c" }}\n"
  )
  reports.join("") + frames
}

test "wherever a converter reports a loss, it's listed for that job alone" {
  with_server(() => {
    at = each(0..3)
    join(["word"])
    expect ask("ann", "{contract_to_odt}\n{hello}") == through("word")
    job = expect_hello("word")
    for index, frame in ["data 3\nhel", "data 2\nlo", "end 5\n"] {
      if index == at { expect send("word", "{job} lost clauses\n") == "" }
      expect send("word", "{job} {frame}") == ""
    }

    expect receive("ann") == "data 3\nheldata 2\nlodone 5 lost=clauses\n<closed>"
    for (caller, fields) in [
      ("bo", contract_to_odt),
      ("cy", "from=docx to=odt essential=clauses"),
    ] {
      expect ask(caller, "{fields}\n{hello}") == through("word")
      echo_hello("word")
      expect receive(caller) == hello_back
    }
  })
}

test "reports add up, and are listed by the same rules as other losses" {
  with_server(() => {
    (optional, lost) = each(
      ("optional=links,clauses", "links,clauses"),
      ("optional=links", "links"),
      ("", "clauses,links"),
    )
    join(["word", "print"])
    expect ask("ann", "from=docx to=pdf essential=changes {optional}\n{hello}") == lossless_chain
    report_and_echo("word", ["clauses", "clauses"])
    report_and_echo("print", [each("clauses,links", "links")])
    expect receive("ann") == hello_without(lost)
  })
}

test "a caller who names no features hears of a reported one only if some offer has it" {
  with_server(() => {
    join(["word"])
    expect ask("ann", "from=docx to=odt essential=changes\n{hello}") == through("word")
    report_and_echo("word", ["macros,links"])
    expect receive("ann") == hello_without("links")
  })
}

test "a job isn't retried to win back an optional feature" {
  with_server(() => {
    join(["word", "twin"])
    expect ask("ann", "{contract_to_odt} retries=1\n{hello}") == through("word")
    report_and_echo("word", ["clauses"])
    expect receive("ann") == hello_without("clauses") and receive("twin") == ""
  })
}

test "a failed attempt's reports are forgotten" {
  with_server(() => {
    join(["word", "twin"])
    expect ask("ann", "{contract_to_odt} retries=1\n{hello}") == through("word")
    job = expect_hello("word")
    expect send("word", "{job} lost clauses\n{job} fail bad table\n") == ""
    expect receive("ann") == "retry failed word bad table\n{through("twin")}"
    report_and_echo("twin", ["links"])
    expect receive("ann") == hello_without("links")
  })
}

test "a report under another number, or after the converter's answer, is ignored" {
  with_server(() => {
    (stray, late) = each(("links", "clauses"), ("changes", "changes"))
    join(["word", "print"])
    expect ask("ann", "{contract_to_pdf}\n{hello}") == lossless_chain
    job = expect_hello("word")
    expect send("word", "99 lost {stray}\n{job} data 5\nhello{job} end 5\n") == ""
    expect send("word", "{job} lost {late}\n") == ""
    echo_hello("print")
    expect receive("ann") == hello_back
    expect ask("bo", contract_to_odt) == through("word")
  })
}

test "a converter with a malformed report is dropped" {
  with_server(() => {
    join(["word"])
    expect ask("ann", "{contract_to_odt}\n{hello}") == through("word")
    job = expect_hello("word")
    line = each(
      "{job} lost",
      "{job} lost Clauses",
      "{job} lost clauses links",
      "99 lost",
      "lost clauses",
    )
    expect send("word", "{line}\n") == bad_line
    expect receive("ann") == dropped("word")
  })
}

test "a caller can't report a loss" {
  with_server(() => {
    join(["word"])
    expect ask("ann", contract_to_odt) == through("word")
    expect send("ann", "data 3\nhel{each("", "2 ")}lost clauses\n") == bad_line
  })
}

test "a retiring converter's report counts, even once it has gone" {
  with_server(() => {
    goes_on = each(false, true)
    join(["word"])
    if goes_on { join(["print"]) }
    _ = ask("ann", "{if goes_on { contract_to_pdf } else { contract_to_odt }}\n{hello}")
    job = expect_hello("word")
    expect send("word", "retire\n{job} lost clauses\n") == ""
    expect send("word", "{job} data 5\nhello{job} end 5\n") == retired
    if goes_on { echo_hello("print") }
    expect receive("ann") == hello_without("clauses")
  })
}

test "a document that's reported to have lost an essential feature is never finished" {
  with_server(() => {
    optional = each("", "links", "changes,links")
    join(["word"])
    fields = "from=docx to=odt essential=clauses,changes optional={optional}\n{hello}"
    expect ask("ann", fields) == through("word")
    job = expect_hello("word")
    _ = send("word", "{job} data 5\nhello")
    expect send("word", "{job} lost changes,links,clauses\n{job} end 5\n") == "{job} cancel\n"
    expect receive("ann") == "data 5\nhelloerror failed word lost clauses,changes\n<closed>"

    expect ask("bo", fields) == through("word")
    echo_hello("word")
    expect receive("bo") == hello_back
  })
}

test "a converter that loses an essential feature passes nothing more on, and still has to answer" {
  with_server(() => {
    join(["word", "print"])
    expect ask("ann", "{contract_to_pdf}\n{hello}") == lossless_chain
    job = expect_hello("word")
    expect send("word", "retire\n{job} lost changes\n{job} data 5\nhello") == "{job} cancel\n"
    expect receive("print") == "{job} convert odt pdf\n{job} cancel\n"
    expect receive("ann") == "error failed word lost changes\n<closed>"
    expect send("word", "{job} {each("end 5", "fail canceled")}\n") == retired
  })
}

test "a job is retried around a converter that loses an essential feature" {
  with_server(() => {
    join(["word", "word#2", "twin"])
    expect ask("ann", "{contract_to_odt} retries=1\n{hello}") == through("word")
    job = expect_hello("word")
    expect send("word", "{job} lost links,changes\n") == "{job} cancel\n"
    expect receive("ann") == "retry failed word lost changes\n{through("twin")}"
    expect send("word", "{job} lost changes\n{job} fail canceled\n") == ""
    echo_hello("twin")
    expect receive("ann") == hello_back and receive("word#2") == ""
  })
}

test "a converter's reports about one attempt don't count when it's in the next one too" {
  with_server(() => {
    join(["word", "twin", "print"])
    expect ask("ann", "{contract_to_pdf} retries=2\n{hello}") == lossless_chain
    first = expect_hello("word")
    _ = send("print", "{first} lost clauses\n")
    _ = send("word", "{first} fail no\n")

    late = "{first} lost {each("links", "changes")}\n"
    expect send("print", late) == "{first} cancel\n"
    expect send("print", "{first} fail canceled\n") == "5 convert odt pdf\n"
    echo_hello("twin")
    expect send("print", "{late}5 data 5\nhello5 end 5\n") == "5 data 5\nhello5 end 5\n"
    expect receive("ann") == "retry failed word no\nchain docx twin odt print pdf\n{hello_back}"
  })
}

test "callers whose jobs run at once each hear only of their own document's losses" {
  with_server(() => {
    workers = ["word", "word#2"]
    for name in workers { offer(name, "accepts=docx produces=odt preserves=a,b,c") }
    (replies, _) = simulate(
      only: [],
      () => tasks.all(
        () => tasks.map(["ann", "bo", "cy"], name => convert_initial(name)),
        () => tasks.map(workers, name => serve_until_quiet(name, lose_named_feature)),
      ),
    )
    expect replies == ["a", "b", "c"].map(
      document => "welcome\n{through("word")}data 1\n{document}done 1 lost={document}\n"
    )
  })
}
