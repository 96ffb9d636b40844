// Peers that are slow, silent or not reading.
import server/scenarios { wait }
import ../main { with_server }
import ./peers { ask, begin_job, flood, offer, open_office, receive, send }
import ./replies { busy, no_chain, too_slow }

with scenarios

test "a caller waits in line for a minute at most" {
  with_server(() => {
    open_office()
    _ = begin_job("ann")
    _ = send("ann", "end 0\n")
    expect ask("bo") == ""
    wait(59s)
    expect receive("bo") == ""
    wait(1s)
    expect receive("bo") == busy
  })
}

test "a converter may be idle for a day, and then think for most of the time limit" {
  with_server(() => {
    open_office()
    wait(24h)
    job = begin_job("ann")
    _ = send("ann", "end 0\n")
    wait(110s)
    for name in ["word", "press"] { expect send(name, "{job} end 0\n") == "{job} end 0\n" }
    expect receive("ann") == "done 0 lost=clauses\n<closed>"
  })
}

test "a job ends at the time limit, and only a converter that never answers is dismissed" {
  with_server(() => {
    open_office()
    job = begin_job("ann")
    _ = send("ann", "end 0\n")
    wait(121s)
    expect receive("ann") == too_slow
    expect send("press", "{job} fail canceled\n") == "{job} cancel\n"
    expect receive("word") == "{job} end 0\n{job} cancel\n"

    wait(30s)
    expect receive("word") == too_slow
    expect receive("press") == ""
  })
}

test "a converter that hangs partway through a line is dismissed too" {
  with_server(() => {
    open_office()
    job = begin_job("ann")
    _ = send("ann", "end 0\n")
    _ = send("word", "{job} da")
    wait(151s)
    expect receive("word") == "{job} cancel\n{too_slow}"
  })
}

test "a converter that has stopped reading is disconnected too" {
  with_server(() => {
    offer("word", "accepts=docx produces=odt")
    _ = ask("ann", "from=docx to=odt\n{flood()}end 100000")
    wait(165s)
    expect receive("ann") == too_slow
    expect receive("word").ends_with("<closed>")
    expect ask("bo", "from=docx to=odt") == no_chain
  })
}

test "a caller that has stopped reading loses its job after a minute" {
  with_server(() => {
    open_office()
    job = begin_job("ann")
    _ = send("ann", "end 0\n")
    _ = send("press", "{job} {flood()}")
    wait(62s)
    expect receive("press") == "{job} cancel\n"
  })
}
