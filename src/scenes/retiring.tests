// Converters that send `retire`.
import tasks
import server/scenarios { close, wait }
import ../main { with_server }
import ./peers {
  ask, begin_job, complete_empty_job, convert_initial, echo, offer, open_office, receive, send,
  serve_until_quiet, token,
}
import ./replies { bad_line, dropped, no_chain, retired, too_slow }

with scenarios

test "an idle converter retires at once, and others with its token stay" {
  with_server(() => {
    for name in ["word", "word#2"] { offer(name, "accepts=docx produces=odt") }
    expect send("word", "retire\n") == retired
    expect ask("ann", "from=docx to=odt") == "chain docx word odt\n"
    expect complete_empty_job("ann", ["word#2"]) == "done 0 lost=\n<closed>"

    expect send("word#2", "retire\nretire\n") == retired
    expect ask("bo", "from=docx to=odt") == no_chain
  })
}

test "a retiring converter finishes its job, and the next caller waits for another" {
  with_server(() => {
    for name in ["word", "twin"] { offer(name, "accepts=docx produces=odt") }
    expect ask("ann", "from=docx to=odt\nend 0") == "chain docx word odt\n"
    expect ask("bo", "from=docx to=odt") == "chain docx twin odt\n"
    expect ask("cy", "from=docx to=odt") == ""

    expect receive("word") == "3 convert docx odt\n3 end 0\n"
    expect send("word", "3 data 3\nan retire\nretire\n") == ""
    expect send("word", "3 data 3\nodt3 end 6\n") == retired
    expect receive("ann") == "data 3\nan data 3\nodtdone 6 lost=\n<closed>"
    expect receive("cy") == ""

    expect send("twin", "4 fail\n") == "4 convert docx odt\n5 convert docx odt\n"
    expect receive("cy") == "chain docx twin odt\n"
  })
}

test "a retiring converter that leaves before its end has dropped out" {
  with_server(() => {
    open_office()
    job = begin_job("ann")
    expect send("word", "retire\n") == ""
    close("word")
    expect receive("ann") == dropped("word")
    expect receive("press") == "{job} cancel\n"
  })
}

test "a retiring converter may give up, and has to answer even a canceled job" {
  with_server(() => {
    open_office()
    job = begin_job("ann")
    expect send("word", "retire\n{job} fail bad zip\n") == retired
    expect receive("ann") == "error failed word bad zip\n<closed>"
    expect send("press", "retire\n") == "{job} cancel\n"
    expect send("press", "1 fail\n") == ""
    expect send("press", "{job} {each("fail", "end 0")}\n") == retired
  })
}

test "a retiring converter that never answers is dismissed like any other" {
  with_server(() => {
    open_office()
    job = begin_job("ann")
    expect send("word", "retire\n") == ""
    wait(151s)
    expect receive("word") == "{job} cancel\n{too_slow}"
  })
}

test "only a converter that's ready may retire, and with no other word on the line" {
  with_server(() => {
    open_office()
    job = begin_job("ann")
    _ = send("twin", "converter {token("twin")}\n")
    (name, line) =
      each(("ann", "retire"), ("twin", "retire"), ("word", "{job} retire"), ("word", "retire now"))
    expect send(name, "{line}\n") == bad_line
  })
}

test "wherever a converter retires in a job, that job is finished and no other counts on it" {
  with_server(() => {
    (leaver, at, has_other_way) = (each("word", "press"), each(0..3), each(true, false))
    open_office()
    if has_other_way {
      offer("quick", "accepts=docx produces=pdf preserves=changes")
    }

    job = begin_job("ann")
    expect ask("bo") == ""

    _ = send("ann", "end 0\n")
    for name in ["word", "press"] {
      _ = receive(name)
      for index, frame in ["data 7\nretire\n", "data 1\n.", "end 8\n"] {
        if name == leaver and index == at {
          expect send(name, "retire\n") == ""
          expect receive("bo") == if has_other_way { "chain docx quick pdf\n" } else { no_chain }
        }

        expect send(name, "{job} {frame}")
          == if name == leaver and index == 2 { retired } else { "" }
      }
    }

    expect receive("ann") == "data 7\nretire\ndata 1\n.done 8 lost=clauses\n<closed>"
  })
}

test "callers that arrive just as a converter retires all get their documents" {
  with_server(() => {
    for name in ["word", "twin"] { offer(name, "accepts=docx produces=odt") }
    delay = each(0s, 1ms, 20ms)
    (replies, jobs, _) = simulate(
      only: [],
      () => tasks.all(
        () => tasks.map(["ann", "bo", "cy"], name => convert_initial(name)),
        () => {
          wait(delay)
          serve_until_quiet("word", echo, opening: "retire\n")
        },
        () => serve_until_quiet("twin", echo),
      ),
    )
    for index, document in ["a", "b", "c"] {
      expect replies[index].ends_with(" odt\ndata 1\n{document}done 1 lost=\n")
    }

    expect jobs is (0 | 1, "retired\n")
  })
}
