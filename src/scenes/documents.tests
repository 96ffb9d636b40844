// A document's way through a chain.
import random
import tasks
import server/scenarios { wait, write_bytes, write_bytes_until }
import ../main { with_server }
import ./peers {
  ask, begin_job, complete_job, echo_hello, flood, hello, join, offer, open_office, receive, send,
  unframe,
}
import ./replies { hello_back, no_chain, through }

with scenarios

// Pieces of a document that could be taken for the protocol's own lines.
const lookalikes: List<Text> = ["\n", "\r\n", "end 0\n", "3 end 0\n", "done 0 lost=\n", "data 1\n"]

// Sends a drawn document in drawn frames, split anywhere between two writes, and returns it.
fn send_drawn_document(edit rng: random.Rng, connection: Str, prefix: Str) -> Text {
  parts = List.filled_by(rng.below(6), _ => lookalikes[rng.below(lookalikes.size)])
  document = parts.join("")
  frames =
    parts.map(part => "{prefix}data {part.size}\n{part}").join("") + "{prefix}end {document.size}\n"
  split = rng.below(frames.size)
  expect send(connection, frames[..split]) == "" and send(connection, frames[split..]) == ""
  document
}

test "a document goes around a lossy converter, and comes back with the list of what it lost" {
  with_server(() => {
    open_office()
    offer("quick", "accepts=docx produces=pdf preserves=clauses,links")
    for caller in ["ann", "bo"] { complete_job(caller, begin_job(caller)) }
    expect receive("quick") == ""
  })
}

test "with no safe chain, the document reaches no converter" {
  with_server(() => {
    open_office()
    expect ask("ann", "from=docx to=pdf essential=clauses\ndata 4\ndocxend 4") == no_chain
    expect receive("word") == "" and receive("press") == ""
  })
}

test "a document that's already in the wanted format comes back as it is" {
  with_server(() => {
    expect ask("ann", "from=pdf to=pdf essential=changes optional=links") == "chain pdf\n"
    expect send("ann", "data 3\npdfend 3\n") == "data 3\npdfdone 3 lost=\n<closed>"
  })
}

test "a document may be empty" {
  with_server(() => {
    expect ask("ann", "from=pdf to=pdf\ndata 0\nend 0") == "chain pdf\ndone 0 lost=\n<closed>"
  })
}

test "what a caller sends after its end reaches nobody" {
  with_server(() => {
    join(["word"])
    expect ask("ann", "from=docx to=odt\n{hello}\ndata 3\nbyeend 8") == through("word")
    echo_hello("word")
    expect receive("ann") == hello_back and receive("word") == ""
  })
}

test "bytes of any value are passed on before their frame has ended" {
  with_server(() => {
    open_office()
    job = begin_job("ann")
    bytes = List.filled_by(256, i => u8(i))
    _ = write_bytes("ann", concat(["data 1000\n", bytes]), 200ms)
    expect write_bytes("word", "", 200ms).bytes() == concat(["{job} data 256\n", bytes])
  })
}

test "however a document is framed, each party gets the bytes of the one before it" (seed: u64) {
  with_server(() => {
    var rng = random.new(seed)
    open_office()
    prefix = "{begin_job("ann")} "
    var document = send_drawn_document(edit rng, "ann", "")
    for name in ["word", "press"] {
      expect unframe(receive(name), prefix) == (document, "{prefix}end {document.size}\n")
      document = send_drawn_document(edit rng, name, prefix)
    }

    expect unframe(receive("ann"), "") == (document, "done {document.size} lost=clauses\n<closed>")
  })
}

test "a document that a slow converter held up goes on when it reads again" {
  with_server(() => {
    open_office()
    job = begin_job("ann")
    _ = tasks.all(
      () => write_bytes("ann", "{flood().repeat(3)}end 300000\n", 20s),
      () => {
        wait(5s)
        received = write_bytes_until("word", "", 10s, _ => false).bytes().utf8_lossy()
        expect unframe(received, "{job} ") == ("x".repeat(300_000), "{job} end 300000\n")
      },
    )
  })
}
