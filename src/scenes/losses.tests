// The list of losses, going by the converters' offers.
import server/scenarios { close }
import ../main { with_server }
import ./peers {
  ask, complete_empty_job, echo_hello, hello, join, offer, one_retry, open_office, receive, send,
}
import ./replies { no_chain, office_chain, retry_dropped, through }

with scenarios

test "every essential feature counts, and every loss is listed" {
  with_server(() => {
    open_office()
    expect ask("bo", "from=docx to=pdf essential=changes,links,clauses") == no_chain
    expect ask("ann", "from=docx to=pdf optional=fonts,links,clauses\nend 0") == office_chain
    for name in ["word", "press"] {
      job = copy receive(name).cut(' ').0
      _ = send(name, "{job} end 0\n")
    }

    expect receive("ann") == "done 0 lost=fonts,clauses\n<closed>"
  })
}

test "a caller who names no optional features is told of every declared one that's lost" {
  with_server(() => {
    (optional, lost) =
      each(("", "clauses,links"), ("optional=", "clauses,links"), ("optional=links", "links"))
    join(["word"])
    offer("print", "accepts=odt produces=pdf preserves=changes")
    expect ask("ann", "from=docx to=pdf essential=changes {optional}")
      == "chain docx word odt print pdf\n"
    expect complete_empty_job("ann", ["word", "print"]) == "done 0 lost={lost}\n<closed>"
    expect ask("bo", "from=docx to=docx\nend 0") == "chain docx\ndone 0 lost=\n<closed>"
  })
}

test "a converter outside the chain declares features too, if it's there as the job starts" {
  with_server(() => {
    (is_there_at_start, is_there_at_end) = each((true, true), (true, false), (false, true))
    scan = "accepts=tiff produces=txt preserves=stamps,annotations"
    open_office()
    if is_there_at_start { offer("scan", scan) }
    expect ask("ann", "from=docx to=odt") == "chain docx word odt\n"
    if not is_there_at_start { offer("scan", scan) }
    if not is_there_at_end { close("scan") }

    lost = if is_there_at_start { "annotations,stamps" } else { "" }
    expect complete_empty_job("ann", ["word"]) == "done 0 lost={lost}\n<closed>"
  })
}

test "the losses are a stand-in's, and not those of the converter that it stood in for" {
  with_server(() => {
    open_office()
    join(["plain"])
    expect ask("ann", "from=docx to=odt") == "chain docx word odt\n"
    expect ask("bo", "from=docx to=odt essential=changes") == "chain docx plain odt\n"
    expect complete_empty_job("bo", ["plain"]) == "done 0 lost=clauses,links\n<closed>"
  })
}

test "a caller hears of a loss even if the only converter that declared the feature has crashed" {
  with_server(() => {
    join(["word", "plain"])
    expect ask("ann", "{one_retry}\n{hello}") == through("word")
    close("word")
    expect receive("ann") == retry_dropped("word") + through("plain")
    echo_hello("plain")
    expect receive("ann") == "data 5\nhellodone 5 lost=clauses,links\n<closed>"
  })
}

test "the losses are the finished attempt's, of what was declared as any attempt started" {
  with_server(() => {
    (optional, lost) = each(("", "first,second"), ("third,second", "second"))
    offer("word", "accepts=docx produces=odt preserves=first")
    expect ask("ann", "from=docx to=odt optional={optional} retries=2\n{hello}") == through("word")
    offer("scan", "accepts=tiff produces=txt preserves=between")
    close("scan")
    for (name, next, feature) in [("word", "twin", "second"), ("twin", "plain", "third")] {
      offer(next, "accepts=docx produces=odt preserves={feature}")
      close(name)
      expect receive("ann") == retry_dropped(name) + through(next)
    }

    echo_hello("plain")
    expect receive("ann") == "data 5\nhellodone 5 lost={lost}\n<closed>"
  })
}
