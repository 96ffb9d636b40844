// Tests of running attempts: the bytes that they move, and what they keep.
import random
import ./samples { chunk, converter }
import ./terms { Retries }

// A peer as it sees itself. `to_send` is the rest of its output, which it sends a byte at a time.
data Actor {
  peer: Peer,
  name: Text,
  number: AttemptNumber? = none,
  original: Text = "",  // What its job's caller sends.
  received: Text = "",
  to_send: Text = "",
  sent: Int = 0,
  has_whole_input: Bool = false,
}

fn join(edit relay: Relay, edit tx: Tx, name: Str, retries: Retries) -> Actor {
  match name {
    "word" => Actor { peer: hire(edit relay, edit tx, converter(name, "docx", "odt")), name }
    "print" => Actor { peer: hire(edit relay, edit tx, converter(name, "odt", "pdf")), name }
    else => {
      job = relay.add_caller(Request { ..to_pdf, retries: if name == "ann" { 0 } else { retries } })
      plan(edit relay, edit tx, job, relay.roster())
      Actor {
        peer: :caller(job),
        name,
        number: first_number(job),
        original: document(job),
        to_send: document(job),
        has_whole_input: true,
      }
    }
  }
}

fn Actor.expected_input(self) -> Text {
  @original + match @name {
    "word" => ""
    "print" => " word"
    else => " word print"
  }
}

fn Actor.listen(edit self, edit relay: Relay, edit tx: Tx) {
  had_news = relay.has_news(@peer)
  message = relay.next_message(edit tx, @peer) else return
  expect had_news

  match message {
    :chosen(_) => {}
    :retry(_) => @received = ""
    :output(bytes) => @received.add(bytes.utf8_lossy())
    :convert(number, _) => {
      worker = relay.worker_on_duty(@peer, number) else panic("it has yet to answer")
      original = relay.workers.at(worker).duty.map(duty => document(duty.job)) else ""
      self = Actor { peer: @peer, name: @name, number, original }
    }
    :input(number, :chunk(bytes)) => {
      @received.add(bytes.utf8_lossy())
      @to_send.add(bytes.utf8_lossy())
      expect number == @number and @expected_input().starts_with(@received)
    }
    :input(number, :end(size)) => {
      expect number == @number and @received == @expected_input() and size == @received.size
      @to_send.add(" {@name}")
      @has_whole_input = true
    }

    // It carelessly goes on sending the canceled job's output, which must reach nobody.
    :cancel(number) => relay.give_up(edit tx, @peer, number, "canceled")
  }
}

fn Actor.speak(edit self, edit relay: Relay, edit tx: Tx) {
  number = @number else return
  if relay.is_waiting(@peer) { return }
  if @to_send.is_empty() and @has_whole_input {
    relay.finish(edit tx, @peer, number, @sent)
    @number = none
  } else if not @to_send.is_empty() and not relay.must_wait_to_write(@peer, number) {
    relay.write(edit tx, @peer, number, chunk(@to_send[..1]))
    @to_send = @to_send[1..]
    @sent += 1
  }
}

// Plays random days in a relay's life, in which peers take turns in any order and some drop out.
// Each converter adds its name to the document, so a finished one shows where it has been.
test "whoever drops out, a finished document is whole and is its caller's own" (seed: u64) {
  var rng = random.new(seed)
  var relay = Relay { time_limit: forever }
  var tx = Tx.for_test()
  var finished = 0
  retries = each(0, 2)
  var actors = ["word", "word", "print", "print", "ann", "bo", "cy"].map(
    name => join(edit relay, edit tx, name, retries)
  )

  for turn in 0..2000 {
    is_stormy = turn < 1000
    edit actor = actors[rng.below(actors.size)]
    if actor.peer is :caller(job) and relay.standing(job) is :needs_plan {
      plan(edit relay, edit tx, job, relay.roster())
    } else if rng.below(2) == 0 {
      actor.listen(edit relay, edit tx)
    } else {
      actor.speak(edit relay, edit tx)
    }

    farewell = relay.farewell(actor.peer)
    if farewell is some(:done(size, _)) and actor.peer is :caller(job) {
      expect actor.received == actor.expected_input() and size == actor.received.size
      if not is_stormy { finished += 1 }
    }

    if farewell is not none or (is_stormy and rng.below(80) == 0) {
      relay.leave(edit tx, actor.peer)
      actor = join(edit relay, edit tx, actor.name, retries)
    }
  }

  // The relay recovered from the storm, and keeps nothing once its peers have gone.
  expect finished > 0
  for actor in actors { relay.leave(edit tx, actor.peer) }
  expect relay.workers.is_empty() and relay.outboxes.is_empty()
  expect relay.line.is_empty() and relay.attempts.is_empty() and relay.requests.is_empty()
  expect relay.originals.rows.is_empty() and relay.setbacks.is_empty()
}

test "a copy is kept only for a caller who allows retries, and only until its job ends" {
  var relay = Relay { time_limit: forever }, tx = Tx.for_test()
  quick = hire(edit relay, edit tx, converter("quick", "docx", "pdf"))
  retries = each(0, 1)
  job = relay.add_caller(Request { ..to_pdf, retries })
  plan(edit relay, edit tx, job, relay.roster())
  relay.write(edit tx, :caller(job), first_number(job), chunk("docx"))
  relay.write(edit tx, quick, first_number(job), chunk("pdf"))
  expect relay.originals.rows.get(job)?.size == if retries == 0 { none } else { 4 }

  relay.dismiss(edit tx, :caller(job), :silent)
  expect relay.originals.rows.is_empty()
}

test "however much a converter reports, no more is kept than its offer has" {
  var relay = Relay { time_limit: forever }, tx = Tx.for_test()
  quick = hire(edit relay, edit tx, converter("quick", "docx", "pdf", "links fonts"))
  job = relay.add_caller(to_pdf)
  plan(edit relay, edit tx, job, relay.roster())
  for i in 0..100 {
    relay.report_loss(edit tx, quick, first_number(job), ["links", "macro-{i}"])
  }

  expect relay.attempts.at(job).reported.keys() == ["links"]
}
