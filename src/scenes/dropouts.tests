// Peers that fail, break the protocol, close or reset in the middle of a job.
import server/scenarios { close, wait, write_bytes }
import ../main { with_server }
import ./peers {
  ask, begin_job, complete_job, expect_hello, flood, hello, join, offer, open_office, receive, send,
  token, unframe,
}
import ./replies { bad_line, dropped, no_chain, silent, through, wrong_size }

with scenarios

// What a peer may have sent of an unfinished document, up to more than the relay will take in.
fn each_beginning(prefix: Str) -> Text {
  match each(0..6) {
    0 => "{prefix}da"
    1 => "{prefix}data 2\na"
    floods => "{prefix}{flood()}".repeat(floods - 2)
  }
}

test "when a converter drops out, the caller gets an error after the partial output" {
  with_server(() => {
    (leaver, other) = each(("word", "press"), ("press", "word"))
    open_office()
    job = begin_job("ann")
    _ = send("press", "{job} data 9\npart")
    close(leaver)
    expect receive("ann") == "data 4\npart{dropped(leaver)}"
    expect receive(other) == "{job} cancel\n"
    expect ask("bo") == no_chain
  })
}

test "wherever the last converter's answer is cut off, the document isn't finished" {
  with_server(() => {
    offer("word", "accepts=docx produces=odt")
    _ = ask("ann", "from=docx to=odt\nend 0")
    expect receive("word") == "2 convert docx odt\n2 end 0\n"

    answer = "2 data 3\nodt2 end 3\n"
    _ = send("word", answer[..each(0..answer.size)])
    _ = receive("ann")
    close("word")
    expect receive("ann") == dropped("word")
  })
}

test "wherever a caller pauses, it hears of a dropout at once" {
  with_server(() => {
    open_office()
    _ = begin_job("ann")
    upload = "data 2\nabend 2\n"
    expect send("ann", upload[..each(0..=upload.size)]) == ""
    close("press")
    expect receive("ann") == dropped("press")
  })
}

test "a converter may leave once it has finished its step" {
  with_server(() => {
    open_office()
    job = begin_job("ann")
    _ = send("ann", "end 0\n")
    _ = send("word", "{job} data 3\nodt{job} end 3\n")
    close("word")
    expect send("press", "{job} end 0\n") == "{job} data 3\nodt{job} end 3\n"
    expect receive("ann") == "done 0 lost=clauses\n<closed>"
  })
}

test "a converter may close after its end, even while its output is held up" {
  with_server(() => {
    offer("word", "accepts=docx produces=odt")
    _ = ask("ann", "from=docx to=odt\nend 0")
    _ = send("word", "2 {flood()}2 {flood()}2 end 200000\n")
    close("word")
    wait(5s)
    expect unframe(receive("ann"), "") == ("x".repeat(200_000), "done 200000 lost=\n<closed>")
  })
}

test "a converter that crashes while its output is held up has dropped out" {
  with_server(() => {
    open_office()
    job = begin_job("ann")
    _ = send("word", "{job} {flood()}".repeat(3))
    _ = send("ann", "data 1\na")
    close("word")  // It has unread input, so this resets the connection.
    expect receive("ann") == dropped("word")
    expect ask("bo") == no_chain
  })
}

test "a converter that breaks the protocol is dropped, and its output isn't finished" {
  with_server(() => {
    (frame, answer) = each(("end 9", wrong_size), ("end", bad_line), ("x".repeat(20_000), bad_line))
    open_office()
    job = begin_job("ann")
    _ = send("ann", "end 0\n")
    expect send("word", "{job} data 4\npart") == "{job} end 0\n"
    expect send("word", "{job} {frame}\n") == answer
    expect receive("press") == "{job} data 4\npart{job} cancel\n"
    expect receive("ann") == dropped("word")
  })
}

test "the last converter can't finish a document that an earlier one is still producing" {
  with_server(() => {
    open_office()
    job = begin_job("ann")
    expect send("press", "{job} end 0\n")
      == "error early-end your output ended before your input did\n<closed>"
    expect receive("ann") == dropped("press")
  })
}

test "a converter's failure reaches the caller, and the converters stay for the next job" {
  with_server(() => {
    open_office()
    job = begin_job("ann")
    expect send("word", "{job} fail not a zip file\n") == ""
    expect receive("ann") == "error failed word not a zip file\n<closed>"
    expect send("press", "{job} fail canceled\n") == "{job} cancel\n"
    complete_job("bo", begin_job("bo"))
  })
}

test "a converter's reason may be left out, and is cut to the whole characters in 256 bytes" {
  with_server(() => {
    join(["word"])
    for (caller, line, reason) in [
      ("ann", "fail", "no reason given"),
      ("bo", "fail {"x".repeat(300)}", "x".repeat(256)),
      ("cy", "fail {"x".repeat(255)}é", "x".repeat(255)),
    ] {
      expect ask(caller, "from=docx to=odt\n{hello}") == through("word")
      expect send("word", "{expect_hello("word")} {line}\n") == ""
      expect receive(caller) == "error failed word {reason}\n<closed>"
    }
  })
}

test "late frames for a canceled job don't reach the next document" {
  with_server(() => {
    open_office()
    canceled = begin_job("ann")
    close("ann")
    for name in ["word", "press"] {
      expect send(name, "{canceled} fail\n") == "{canceled} cancel\n"
    }

    job = begin_job("bo")
    for name in ["word", "press"] {
      expect send(name, "{canceled} data 5\nann's{canceled} end 5\n{canceled} fail\n") == ""
    }

    complete_job("bo", job)
  })
}

test "a caller's broken upload is canceled, and never ended" {
  with_server(() => {
    (frames, answer) = each(
      ("end 5\n", wrong_size),
      ("fail\n", bad_line),
      ("", silent),
      ("data 5\n", silent),
      ("end 0", silent),
    )
    open_office()
    job = begin_job("ann")
    at_once = send("ann", frames)
    wait(61s)
    expect (if at_once.is_empty() { receive("ann") } else { at_once }) == answer
    expect receive("word") == "{job} cancel\n"
  })
}

test "however much a converter has sent, a reset takes it out of the relay at once" {
  with_server(() => {
    open_office()
    job = begin_job("ann")
    _ = send("word", each_beginning("{job} "))
    _ = send("ann", "end 0\n")
    close("word")
    expect receive("ann") == dropped("word")
  })
}

test "however much a caller has sent, a reset cancels its job at once" {
  with_server(() => {
    open_office()
    job = begin_job("ann")
    _ = send("ann", if each(true, false) { "end 0\n" } else { each_beginning("") })
    _ = send("press", "{job} data 6\nunread")
    close("ann")
    expect receive("press") == "{job} cancel\n"
  })
}

test "however much a waiting caller has sent, a reset gives up its place at once" {
  with_server(() => {
    open_office()
    _ = ask("ann", "from=docx to=odt\nend 0")
    ahead = if each(true, false) { "end 0\n" } else { each_beginning("") }
    _ = write_bytes("bo", "caller {token("bo")}\nconvert from=docx to=pdf\n{ahead}", 0s)
    expect ask("cy", "from=odt to=pdf") == ""
    close("bo")  // It hasn't read its welcome.
    expect receive("cy") == "chain odt press pdf\n"
  })
}
