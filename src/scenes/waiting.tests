// Callers who wait in line, while converters are busy, join and leave.
import tasks
import server/scenarios { close, wait }
import ../main { with_server }
import ./peers {
  ask, begin_job, convert_initial, echo, echo_hello, hello, join, offer, open_office, receive, send,
  serve_until_quiet, token, usual_offer,
}
import ./replies { hello_back, lossless_chain, no_chain, office_chain, through }

with scenarios

test "a caller waits for the best chain, even though a lossier one is free" {
  with_server(() => {
    open_office()
    offer("quick", "accepts=docx produces=odt,pdf preserves=changes")
    job = begin_job("ann")
    expect ask("bo") == ""

    _ = send("word", "{job} fail\n")
    expect receive("bo") == ""
    _ = send("press", "{job} fail\n")
    expect receive("bo") == office_chain
    expect receive("quick") == ""
  })
}

test "a free converter that's as good stands in for a busy one" {
  with_server(() => {
    open_office()
    offer("word#2", "accepts=docx produces=odt preserves=links")
    offer("quick", "accepts=docx,rtf produces=odt preserves=changes,links")
    join(["press#2"])
    _ = begin_job("ann")
    expect ask("bo") == "chain docx quick odt press pdf\n"
  })
}

test "a later caller can't take a converter that an earlier one is waiting to use" {
  with_server(() => {
    open_office()
    expect ask("ann", "from=docx to=odt") == "chain docx word odt\n"
    expect ask("bo") == ""
    expect ask("cy", "from=odt to=pdf") == ""
    close("bo")
    expect receive("cy") == "chain odt press pdf\n"
  })
}

test "a waiting caller's chain is chosen again when a converter leaves" {
  with_server(() => {
    has_other_way = each(true, false)
    open_office()
    if has_other_way {
      offer("quick", "accepts=docx produces=pdf preserves=changes")
    }

    _ = begin_job("ann")
    expect ask("bo") == ""
    close("press")
    expect receive("bo") == if has_other_way { "chain docx quick pdf\n" } else { no_chain }
  })
}

test "every waiting caller chooses again, even if one hangs up as the converter leaves" {
  with_server(() => {
    open_office()
    _ = begin_job("ann")
    callers = List.filled_by(4, i => "bo#{i}")
    for caller in callers { expect ask(caller) == "" }

    leaver = callers[each(0..3)]
    _ = simulate(only: [], () => tasks.all(() => close("press"), () => close(leaver)))
    wait(2s)
    for caller in callers.filter(name => name != leaver) { expect receive(caller) == no_chain }
  })
}

test "a waiting caller's chain is chosen again when a converter joins" {
  with_server(() => {
    open_office()
    _ = begin_job("ann")
    expect ask("bo") == ""
    _ = send(
      "quick",
      "converter {token("quick")}\noffer accepts=docx produces=pdf preserves=changes,links\n",
    )
    expect receive("bo") == "chain docx quick pdf\n"
  })
}

test "a converter that joins with a better chain goes to the caller who has waited longest" {
  with_server(() => {
    open_office()
    _ = begin_job("ann")
    for caller in ["ann#2", "bo", "cy"] { expect ask(caller) == "" }
    close("ann#2")

    fields = "accepts=docx produces=pdf preserves=changes,links"
    _ = send("quick", "converter {token("quick")}\noffer {fields}\n")
    expect (receive("bo"), receive("cy")) == ("chain docx quick pdf\n", "")
  })
}

test "a converter that joins with a better chain isn't used to start the old one" {
  with_server(() => {
    offer("word", "accepts=docx produces=odt preserves=changes,clauses")
    offer("print", "accepts=odt produces=pdf preserves=changes")
    expect ask("ann", "from=docx to=odt") == "chain docx word odt\n"
    expect ask("bo", "from=docx to=pdf optional=clauses") == ""

    // It could stand in for word, but print would then lose the clauses.
    fields = "accepts=docx produces=odt,pdf preserves=clauses"
    _ = send("quick", "converter {token("quick")}\noffer {fields}\n")
    expect receive("bo") == "chain docx quick pdf\n"
    expect receive("print") == ""
  })
}

test "a waiting caller takes up a better chain once the last of its converters has joined" {
  with_server(() => {
    offer("quick", "accepts=docx produces=pdf")
    expect ask("ann", "from=docx to=pdf\n{hello}") == "chain docx quick pdf\n"
    expect ask("bo", "from=docx to=pdf optional=clauses\n{hello}") == ""
    join(["word"])
    expect receive("word") == "" and receive("bo") == ""

    _ = send("print", "converter {token("print")}\noffer {usual_offer("print")}\n")
    echo_hello("word")
    expect send("print", "3 data 5\nhello3 end 5\n") == "3 data 5\nhello3 end 5\n"
    expect receive("bo") == lossless_chain + hello_back
    expect receive("ann") == ""
  })
}

test "while their converter is busy, waiting callers take up a better one, or hear that it retired" {
  with_server(() => {
    offer("twin", "accepts=docx produces=odt preserves=changes")
    expect ask("ann", "from=docx to=odt\n{hello}") == through("twin")
    callers = ["ann#2", "bo", "cy"]
    for caller in callers {
      expect ask(caller, "from=docx to=odt optional=clauses\n{hello}") == ""
    }

    if each(true, false) {
      _ = send("twin", "retire\n")
      for caller in callers { expect receive(caller) == no_chain }
      return
    }

    _ = send("word", "converter {token("word")}\noffer {usual_offer("word")}\n")
    for index, caller in callers {
      _ = send("word", "{index + 3} data 5\nhello{index + 3} end 5\n")
      expect receive(caller) == through("word") + hello_back
    }
  })
}

test "callers that arrive at once take turns, and each gets its own document back" {
  with_server(() => {
    offer("word", "accepts=docx produces=odt")
    (replies, jobs) = simulate(
      only: [],
      () => tasks.all(
        () => tasks.map(["ann", "bo", "cy"], name => convert_initial(name)),
        () => serve_until_quiet("word", echo),
      ),
    )
    expect jobs == (3, "")
    expect replies == ["a", "b", "c"].map(
      document => "welcome\nchain docx word odt\ndata 1\n{document}done 1 lost=\n"
    )
  })
}
