// Jobs that are tried again after a converter has let them down.
import tasks
import server/scenarios { checkpoint, close, wait, write_bytes }
import ../main { with_server }
import ./peers {
  ask, convert_initial, echo, echo_hello, expect_hello, expect_new_job, fail_hello, flood, hello,
  join, offer, one_retry, receive, send, serve_until_quiet, unframe,
}
import ./replies {
  bad_line, busy, dropped, hello_back, lossless_chain, retry_dropped, silent, through, too_slow,
  wrong_size,
}

with scenarios

test "after a dropout, a job starts again from its first byte, and its upload carries on" {
  with_server(() => {
    join(["word", "twin", "print"])
    expect ask("ann", "from=docx to=pdf essential=changes retries=1") == lossless_chain
    first = expect_new_job("print")
    _ = send("ann", "data 3\nhel")
    for name in ["word", "print"] { _ = send(name, "{first} data 2\nXX") }
    expect receive("ann") == "data 2\nXX"

    close("word")
    expect receive("ann") == retry_dropped("word")
    expect send("print", "{first} data 2\nYY") == "{first} cancel\n"
    expect send("print", "{first} fail canceled\n") == "5 convert odt pdf\n" and first != "5"
    expect send("ann", "data 2\nloend 5\n") == "chain docx twin odt print pdf\n"
    echo_hello("twin")
    expect send("print", "{first} data 2\nZZ{first} fail\n") == "5 data 5\nhello5 end 5\n"
    expect send("print", "5 data 5\nhello5 end 5\n") == ""
    expect receive("ann") == hello_back
  })
}

test "wherever an upload has got to at a retry, the next attempt is given all of it" {
  with_server(() => {
    upload = "data 3\nheldata 2\nloend 5\n"
    (split, has_to_wait) = (each(0..=upload.size), each(true, false))
    join(["word", "twin"])
    expect ask("ann", one_retry) == through("word")
    if has_to_wait { expect ask("bo", "from=docx to=odt") == through("twin") }

    expect send("ann", upload[..split]) == ""
    close("word")
    expect receive("ann") == retry_dropped("word") + if has_to_wait { "" } else { through("twin") }
    expect send("ann", upload[split..]) == ""
    if has_to_wait {
      _ = write_bytes("twin", "4 fail\n", 0s)
      expect receive("ann") == through("twin")
    }

    echo_hello("twin")
    expect receive("ann") == hello_back
  })
}

test "a retry comes between frames, even if the caller's output is held up" {
  with_server(() => {
    join(["word", "twin", "print"])
    expect ask("ann", "from=docx to=pdf retries=1\n{hello}") == lossless_chain
    job = expect_hello("word")
    _ = send("print", "{job} {flood()}")
    close("word")
    expect receive("print") == "{job} cancel\n"
    _ = write_bytes("print", "{job} fail\n", 0s)
    for name in ["twin", "print"] { echo_hello(name) }

    (discarded, rest) = unframe(receive("ann"), "")
    expect 0 < discarded.size < 100_000 and discarded == "x".repeat(discarded.size)
    expect rest == "{retry_dropped("word")}chain docx twin odt print pdf\n{hello_back}"
  })
}

test "a dropout bars nobody, and is an error once the retries are used up" {
  with_server(() => {
    retries = each(0..=3)
    words = List.filled_by(5, i => "word#{i}")
    for name in words { join([name]) }
    expect ask("ann", "from=docx to=odt retries={retries}") == through("word")
    for name in words[..retries] {
      close(name)
      expect receive("ann") == retry_dropped("word") + through("word")
    }

    close(words[retries])
    expect receive("ann") == dropped("word")
  })
}

test "with no safe chain left, the caller gets its retry line again as an error" {
  with_server(() => {
    join(["word", "plain"])
    expect ask("ann", "from=docx to=odt essential=clauses retries=1") == through("word")
    close("word")
    expect receive("ann") == retry_dropped("word") + dropped("word")
    expect receive("plain") == ""
  })
}

test "a name with a space is one word in the chain, retry and error lines" {
  with_server(() => {
    join(["word east"])
    expect ask("ann", "from=docx to=odt retries=1\n{hello}") == "chain docx word%20east odt\n"
    fail_hello("word east")
    expect receive("ann") == "retry failed word%20east no\nerror failed word%20east no\n<closed>"
  })
}

test "no other error is retried" {
  with_server(() => {
    (frames, answer) = each(("end 1\n", wrong_size), ("", silent), ("end 0\n", too_slow))
    join(["word", "twin"])
    expect ask("ann", one_retry) == through("word")
    at_once = send("ann", frames)
    wait(121s)
    expect (if at_once.is_empty() { receive("ann") } else { at_once }) == answer
    expect receive("twin") == ""
  })
}

test "a converter that fails is barred from that job alone, on all of its connections" {
  with_server(() => {
    since = checkpoint()
    join(["word", "word#2", "twin"])
    expect ask("ann", "{one_retry}\n{hello}") == through("word")
    fail_hello("word", "bad table")
    expect receive("ann") == "retry failed word bad table\n{through("twin")}"
    echo_hello("twin")
    expect receive("ann") == hello_back and receive("word#2") == ""
    expect since.was_logged("job 4: retry failed word") and not since.was_logged("bad table")

    expect ask("bo", one_retry) == through("word")
    close("word")
    expect receive("bo") == retry_dropped("word") + through("word")
    expect since.was_logged("job 6: retry dropped word")
  })
}

test "a barred converter can't come back as a stand-in, and doesn't count as a chain" {
  with_server(() => {
    join(["word", "twin"])
    expect ask("ann", "{one_retry}\n{hello}") == through("word")
    expect ask("bo", "from=docx to=odt") == through("twin")
    fail_hello("word")
    close("word")
    join(["word#2"])
    expect receive("ann") == "retry failed word no\n"

    if each(true, false) { close("twin") } else { _ = send("twin", "retire\n") }
    expect receive("ann") == "error failed word no\n<closed>" and receive("word#2") == ""
  })
}

test "each failure uses up one retry, and a later chain may lose more" {
  with_server(() => {
    retries = each(0..=3)
    join(["word", "twin", "plain"])
    fields = "from=docx to=odt essential=changes optional=clauses"
    for value in ["4", "01", ""] {
      expect ask("bo#{value}", "{fields} retries={value}") == bad_line
    }

    expect ask("ann", "{fields} retries={retries}\n{hello}") == through("word")
    for used, (name, next) in [("word", "twin"), ("twin", "plain")] {
      fail_hello(name)
      if used == retries {
        expect receive("ann") == "error failed {name} no\n<closed>"
        return
      }

      expect receive("ann") == "retry failed {name} no\n{through(next)}"
    }

    echo_hello("plain")
    expect receive("ann") == "data 5\nhellodone 5 lost=clauses\n<closed>"
  })
}

test "a converter that goes wrong after its attempt has ended doesn't affect the next" {
  with_server(() => {
    join(["word", "twin", "print", "print#2"])
    expect ask("ann", "from=docx to=pdf retries=2\n{hello}") == lossless_chain
    fail_hello("word")
    second_chain = "chain docx twin odt print pdf\n"
    expect receive("ann") == "retry failed word no\n{second_chain}"

    expect receive("print") == "5 convert odt pdf\n5 cancel\n"
    if each("5 fail late", "5 end 9", "6 fail not mine", "6 data 1\nX6 end 1", "bye", none)
        is some(frames) {
      _ = send("print", "{frames}\n")
    } else {
      close("print")
    }

    // One retry is left, and print isn't barred.
    join(["twin#2"])
    expect receive("ann") == ""
    close("twin")
    expect receive("print#2") == "6 convert odt pdf\n6 cancel\n"
    _ = send("print#2", "6 fail\n")
    expect receive("ann") == retry_dropped("twin") + second_chain
  })
}

test "a retried job waits in its original order of arrival" {
  with_server(() => {
    join(["word", "twin"])
    for (caller, reply) in [("ann", through("word")), ("bo", through("twin")), ("cy", "")] {
      expect ask(caller, "{one_retry}\n{hello}") == reply
    }

    close("word")
    expect receive("ann") == retry_dropped("word")
    job = expect_hello("twin")
    _ = write_bytes("twin", "{job} data 5\nhello{job} end 5\n", 0s)
    expect (receive("bo"), receive("ann"), receive("cy")) == (hello_back, through("twin"), "")

    retried = expect_hello("twin")
    _ = send("twin", "{retried} data 5\nhello{retried} end 5\n")
    expect (receive("ann"), receive("cy")) == (hello_back, through("twin"))
  })
}

test "a later caller may have a converter that's barred from the retried job ahead of it" {
  with_server(() => {
    join(["word", "twin"])
    for (caller, reply) in [("ann", through("word")), ("bo", through("twin")), ("cy", "")] {
      expect ask(caller, "from=docx to=odt retries=1\n{hello}") == reply
    }

    _ = write_bytes("word", "{expect_hello("word")} fail no\n", 0s)
    expect receive("ann") == "retry failed word no\n"
    echo_hello("word")
    expect receive("cy") == through("word") + hello_back and receive("ann") == ""

    job = expect_hello("twin")
    _ = write_bytes("twin", "{job} data 5\nhello{job} end 5\n", 0s)
    expect receive("bo") == hello_back
    echo_hello("twin")
    expect receive("ann") == through("twin") + hello_back
  })
}

test "a caller that hangs up between attempts gives up its place" {
  with_server(() => {
    join(["word", "twin"])
    for caller in ["ann", "bo", "cy"] { _ = ask(caller, one_retry) }
    close("word")
    if each(true, false) { _ = receive("ann") }
    close("ann")
    close("bo")
    _ = send("twin", "4 fail canceled\n")
    expect receive("cy") == through("twin")
  })
}

test "callers that arrive at once all get past a broken converter" {
  with_server(() => {
    join(["word", "twin"])
    (replies, _, _) = simulate(
      only: [],
      () => tasks.all(
        () => tasks.map(["ann", "bo", "cy"], name => convert_initial(name, one_retry)),
        () => serve_until_quiet("word", (job, _) => "{job} fail no\n"),
        () => serve_until_quiet("twin", echo),
      ),
    )
    setback = "welcome\n{through("word")}retry failed word no\n"
    expect replies.any(reply => reply.starts_with(setback))
    for index, document in ["a", "b", "c"] {
      expect replies[index].trim_prefix(setback).trim_prefix("welcome\n")
        == "{through("twin")}data 1\n{document}done 1 lost=\n"
    }
  })
}

test "wherever its caller pauses, a retried job has a fresh minute before it's told busy" {
  with_server(() => {
    join(["word", "twin"])
    _ = (ask("ann", one_retry), ask("bo", "{one_retry}\n{hello}"))
    expect send("ann", "{hello}\n"[..each(0..hello.size + 2)]) == ""
    wait(40s)
    close("word")
    wait(58s)
    expect receive("ann") == retry_dropped("word")
    wait(2s)
    expect receive("ann") == busy
  })
}

test "a caller that pauses until its next attempt starts has a minute from then" {
  with_server(() => {
    upload = "{hello}\n"
    (split, carries_on) = (each(0..upload.size), each(true, false))
    join(["word", "twin"])
    _ = (ask("ann", one_retry), ask("bo", "{one_retry}\n{hello}"))
    expect send("ann", upload[..split]) == ""
    wait(40s)
    close("word")
    wait(40s)
    _ = write_bytes("twin", "{expect_hello("twin")} end 0\n", 0s)
    wait(58s)
    expect receive("ann") == retry_dropped("word") + through("twin")

    if carries_on {
      expect send("ann", upload[split..]) == ""
      echo_hello("twin")
    }

    wait(2s)
    expect receive("ann") == if carries_on { hello_back } else { silent }
  })
}

test "a caller whose first attempt ends as soon as it starts is told, and has a fresh minute" {
  with_server(() => {
    join(["word", "twin"])
    for caller in ["ann", "bo", "cy"] { _ = ask(caller, "{one_retry}\n{hello}") }
    wait(40s)
    _ = simulate(only: [], () => send("word", "3 end 0\n5 fail no\n"))
    expect receive("cy") == "{through("word")}retry failed word no\n"
    wait(50s)
    expect receive("cy") == ""
  })
}

test "each attempt has the whole time limit, whatever an earlier one's converters do" {
  with_server(() => {
    join(["word", "print"])
    expect ask("ann", "from=docx to=pdf retries=3\n{hello}") == lossless_chain
    offer("quick", "accepts=docx produces=pdf")
    wait(100s)
    close("word")
    wait(118s)
    expect receive("print").ends_with(too_slow)
    expect receive("ann") == "{retry_dropped("word")}chain docx quick pdf\n"
    wait(3s)
    expect receive("ann") == too_slow
  })
}
