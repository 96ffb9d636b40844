// What each peer is told after SIGTERM.
import tasks
import server/scenarios { checkpoint, close, send_sigterm, wait, write_bytes, write_bytes_until }
import ../main { with_server }
import ./peers {
  ask, begin_job, echo_hello, expect_hello, hello, join, offer, one_retry, open_office, receive,
  send, token,
}
import ./replies { hello_back, retry_dropped, stopping, through }

with scenarios

test "a shutdown doesn't wait for an idle converter" {
  with_server(() => {
    offer("word", "accepts=docx produces=odt")
    since = checkpoint()
    send_sigterm()
    expect since.exit_codes() == [0]
    expect checkpoint().at - since.at < 2000
    expect receive("word") == stopping
  })
}

test "wherever a converter pauses in a canceled job, it doesn't hold up a shutdown" {
  with_server(() => {
    offer("word", "accepts=docx produces=odt")
    _ = ask("ann", "from=docx to=odt")
    close("ann")
    answer = "2 data 2\nab2 end 2\n"
    _ = send("word", answer[..each(0..=answer.size)])

    since = checkpoint()
    send_sigterm()
    expect checkpoint().at - since.at < 2000
    expect receive("word") == stopping
  })
}

test "a shutdown lets a running job finish, and dismisses each converter after its step" {
  with_server(() => {
    open_office()
    job = begin_job("ann")
    _ = tasks.all(
      () => send_sigterm(),
      () => {
        wait(5s)
        expect send("ann", "end 0\n") == ""
        for name in ["word", "press"] {
          expect receive(name) == "{job} end 0\n"
          reply = write_bytes_until(name, "{job} end 0\n", 2s, _ => false)
          expect reply.bytes() == stopping.trim_suffix("<closed>")
        }

        expect receive("ann") == "done 0 lost=clauses\n<closed>"
      },
    )
  })
}

test "a job that a shutdown cuts off is never called finished" {
  with_server(() => {
    open_office()
    job = begin_job("ann")
    _ = send("press", "{job} data 4\npart")
    expect receive("ann") == "data 4\npart"
    send_sigterm()
    expect receive("ann") == "<closed>"
  })
}

test "a request that comes during a shutdown is told stopping, and the running job finishes" {
  with_server(() => {
    join(["word", "print"])
    expect ask("ann", "from=docx to=odt\n{hello}") == through("word")
    expect send("bo", "caller {token("bo")}\n") == "welcome\n"
    _ = tasks.all(
      () => send_sigterm(),
      () => {
        wait(2s)
        expect send("bo", "convert from=odt to=pdf\n{hello}\n") == stopping
        wait(3s)
        echo_hello("word")
        expect receive("ann") == hello_back
      },
    )
  })
}

test "a caller that never sends a request is told stopping, and the running job finishes" {
  with_server(() => {
    join(["word"])
    expect ask("ann", "from=docx to=odt\n{hello}") == through("word")
    job = expect_hello("word")
    expect send("bo", "caller {token("bo")}\n") == "welcome\n"
    since = checkpoint()
    _ = tasks.all(
      () => send_sigterm(),
      () => {
        wait(3s)
        _ = send("word", "{job} data 5\nhello{job} end 5\n")
        expect receive("ann") == hello_back
      },
    )
    expect receive("bo") == stopping and since.exit_codes() == [0]
  })
}

test "whenever a request comes in a shutdown, and whatever keeps it from starting, it's told stopping" {
  with_server(() => {
    delay = each(10ms, 500ms, 1s, 20s)
    fields = each("to=odt", "to=pdf", "to=tiff", "to=odt essential=fonts")
    request = "convert from=docx {fields} retries={each(0, 1)}\n"
    open_office()
    expect ask("ann", "from=docx to=odt\n{hello}") == through("word")
    expect send("bo", "caller {token("bo")}\n") == "welcome\n"
    _ = tasks.all(
      () => send_sigterm(),
      () => {
        wait(delay)
        expect write_bytes("bo", request, 1100ms).bytes() == stopping.trim_suffix("<closed>")
      },
    )
  })
}

test "however a caller's wait ends once a shutdown has begun, it's told stopping" {
  with_server(() => {
    ending = each("leave", "retire", "time out")
    open_office()
    expect ask("ann", "from=docx to=odt\n{hello}") == through("word")
    wait(each(0s, 300ms, 600ms))  // The relay looks for a shutdown once a second.
    expect ask("bo") == ""
    if ending == "time out" { wait(59700ms) }
    _ = tasks.all(
      () => send_sigterm(),
      () => {
        wait(10ms)
        if ending == "leave" { close("press") }
        if ending == "retire" { _ = write_bytes("press", "retire\n", 0s) }
        wait(1s)
        expect receive("bo") == stopping
      },
    )
  })
}

test "in a shutdown, a retried job is told stopping, whenever its attempt ended" {
  with_server(() => {
    delay = each(none, 100ms, 5s)
    join(["word", "twin"])
    expect ask("ann", one_retry) == through("word")
    if delay is none {
      expect ask("bo", one_retry) == through("twin")
      close("word")
    }

    _ = tasks.all(
      () => send_sigterm(),
      () => {
        if delay is some(time) {
          wait(time)
          close("word")
        }

        wait(1s)
        expect receive("ann") == retry_dropped("word") + stopping
      },
    )
  })
}
