// Tests of the line: its order, its size, and who chooses again when converters come and go.
import random
import ./samples { converter, draw_converter, draw_request }

test "callers are served in order of arrival, whichever of them chose its chain first" {
  var relay = Relay { time_limit: forever }, tx = Tx.for_test()
  quick = hire(edit relay, edit tx, converter("quick", "docx", "pdf"))
  jobs = List.filled_by(20, _ => relay.add_caller(to_pdf))
  for job in [jobs[0]] + jobs[1..].reversed() { plan(edit relay, edit tx, job, relay.roster()) }

  for job in jobs {
    expect relay.next_message(edit tx, quick) is some(:convert(next, _))
      and next == first_number(job)
    relay.give_up(edit tx, quick, first_number(job), "not today")
  }
}

test "a converter that joins is set aside for a waiting caller, even before that has chosen again" {
  var relay = Relay { time_limit: forever }, tx = Tx.for_test()
  _ = hire(edit relay, edit tx, converter("quick", "docx", "pdf"))
  jobs = List.filled_by(3, _ => relay.add_caller(to_pdf))
  for job in jobs[..2] { plan(edit relay, edit tx, job, relay.roster()) }

  newcomer = hire(edit relay, edit tx, converter(each("quick", "twin"), "docx", "pdf"))
  for job in [jobs[2], jobs[1]] { plan(edit relay, edit tx, job, relay.roster()) }
  expect relay.next_message(edit tx, newcomer) is some(:convert(job, _))
    and job == first_number(jobs[1])
}

test "a retried job keeps its claim on converters while it chooses again" {
  var relay = Relay { time_limit: forever }, tx = Tx.for_test()
  quick = hire(edit relay, edit tx, converter("quick", "docx", "pdf"))
  twin = hire(edit relay, edit tx, converter("twin", "docx rtf", "pdf"))
  from_rtf = Request { ..to_pdf, from: "rtf" }
  jobs =
    [Request { ..to_pdf, retries: 1 }, from_rtf, from_rtf].map(request => relay.add_caller(request))
  for job in jobs { plan(edit relay, edit tx, job, relay.roster()) }

  relay.give_up(edit tx, quick, first_number(jobs[0]), "no")
  relay.give_up(edit tx, twin, first_number(jobs[1]), "no")
  plan(edit relay, edit tx, jobs[0], relay.roster_for(jobs[0]))
  expect relay.attempts.keys() == [jobs[0]]
}

test "a caller waits only once for earlier ones to choose, and only if they might want its converter" {
  var relay = Relay { time_limit: forever }, tx = Tx.for_test()
  for (from, to) in [("docx", "pdf"), ("docx", "odt"), ("odt", "pdf"), ("png", "jpg")] {
    _ = hire(edit relay, edit tx, converter("quick", from, to))
  }

  // The line is full, but these last two have free converters.
  requests = List.filled_by(1001, number => with_own_wish(to_pdf, number))
    + [Request { ..to_pdf, from: "odt" }, Request { ..to_pdf, from: "png", to: "jpg" }]
  jobs = requests.map(request => relay.add_caller(request))
  passer = converter("word", "docx", "odt")
  for job in jobs[..1001] { plan(edit relay, edit tx, job, relay.roster()) }
  relay.leave(edit tx, hire(edit relay, edit tx, passer))
  for job in jobs[1001..] { plan(edit relay, edit tx, job, relay.roster()) }
  expect relay.attempts.has(jobs[1002])

  for job in jobs[1..1001] {
    expect relay.is_waiting(:caller(jobs[1001]))
    if Int(job) % 100 == 0 { relay.leave(edit tx, hire(edit relay, edit tx, passer)) }
    plan(edit relay, edit tx, job, relay.roster())
  }

  expect relay.attempts.has(jobs[1001])
}

test "whichever converter comes or goes, callers who ask the same keep their order" (seed: u64) {
  var rng = random.new(seed), office = Office {}, tx = Tx.for_test()
  request = draw_request(edit rng)
  for turn in 0..100 {
    match rng.below(6) {
      0 if office.offers.size < 7 => office.hire(edit tx, draw_converter(edit rng, "c{turn}"))
      1 => if rng.choice(office.idle_workers()) is some(peer) { office.hang_up(edit tx, peer) }
      2 => if rng.choice(office.running.keys()) is some(job) { office.complete(edit tx, job) }
      else => office.requests[office.relay.add_caller(request)] = request
    }

    office.settle(edit tx, edit rng)
    is_waiting = office.requests.keys().sorted().map(job => not office.running.has(job))
    expect is_waiting.is_sorted()
  }
}

test "wherever the line has got to in choosing again, a change keeps callers in order" (seed: u64) {
  var rng = random.new(seed), office = Office {}, tx = Tx.for_test()
  request = Request { ..draw_request(edit rng), essential: ["changes"] }
  kinds = each(1, 3, 1000)
  for turn in 0..240 {
    if turn % 8 == 4 {
      if office.offers.size < 7 and rng.below(3) > 0 {
        office.hire(edit tx, draw_converter(edit rng, "c{turn}"))
      } else if rng.choice(office.offers.keys()) is some(:worker(id)) {
        office.retire(edit tx, id)
      }
    }

    match rng.below(8) {
      0 | 1 => office.flicker(edit tx, edit rng)
      2 | 3 => office.arrive(edit tx, with_own_wish(request, rng.below(kinds)))
      4 => if rng.choice(office.running.keys()) is some(job) { office.complete(edit tx, job) }
      else => if rng.choice(office.choosers()) is some(job) { office.plan(edit tx, job) }
    }

    is_waiting = office.requests.keys().sorted().map(job => not office.running.has(job))
    expect is_waiting.is_sorted()
    if turn % 8 == 7 { office.settle(edit tx, edit rng) }
  }
}

test "a full line turns away only callers that would have to wait" {
  var relay = Relay { time_limit: forever }, tx = Tx.for_test()
  for format in ["odt", "pdf"] {
    _ = hire(edit relay, edit tx, converter("word", "docx", format))
  }

  var farewells = List<Farewell?>()
  for to in List.filled(1002, "odt") + ["pdf"] {
    request = Request { ..to_pdf, to }
    job = relay.add_caller(request)
    roster = relay.roster()
    chosen = chain.choose(roster.converters, request)
    relay.submit(edit tx, job, Frozen.of(chosen else panic("there's a chain")), roster.version)
    farewells.push(relay.farewell(:caller(job)))
  }

  expect farewells[..1001].all(farewell => farewell is none)
  expect farewells[1001] is some(:error(:full)) and farewells[1002] is none
}

test "a retried job may overfill the line, and nobody who was in it is turned away" {
  var relay = Relay { time_limit: forever }, tx = Tx.for_test()
  workers = ["quick", "twin"].map(name => hire(edit relay, edit tx, converter(name, "docx", "pdf")))
  jobs = List.filled_by(1003, _ => relay.add_caller(Request { ..to_pdf, retries: 1 }))
  for job in jobs[..1002] { plan(edit relay, edit tx, job, relay.roster()) }

  relay.leave(edit tx, workers[0])
  late = [jobs[0], jobs[2], jobs[1002]]
  for job in late { plan(edit relay, edit tx, job, relay.roster()) }
  expect late.map(job => relay.farewell(:caller(job))) == [none, none, :error(:full)]
}

test "a caller whose job starts just as its wait runs out isn't turned away" {
  var relay = Relay { time_limit: forever }, tx = Tx.for_test()
  _ = hire(edit relay, edit tx, converter("quick", "docx", "pdf"))
  job = relay.add_caller(to_pdf)
  plan(edit relay, edit tx, job, relay.roster())
  relay.turn_away(edit tx, job, :busy)
  expect relay.farewell(:caller(job)) is none and relay.attempts.has(job)
}

test "a converter that comes and goes during a caller's search doesn't hold up its job" {
  var relay = Relay { time_limit: forever }, tx = Tx.for_test()
  _ = hire(edit relay, edit tx, converter("quick", "docx", "pdf"))
  job = relay.add_caller(to_pdf)
  roster = relay.roster()
  relay.leave(edit tx, hire(edit relay, edit tx, converter("word", "docx", "odt")))
  plan(edit relay, edit tx, job, roster)
  expect relay.next_message(edit tx, :caller(job)) is some(:chosen(_))
}

test "however often the roster changes, the end of the line gets its turn to choose" {
  var relay = Relay { time_limit: forever }, tx = Tx.for_test()
  _ = hire(edit relay, edit tx, converter("quick", "docx", "pdf"))
  jobs = List.filled_by(5, number => relay.add_caller(with_own_wish(to_pdf, number)))
  for job in jobs { plan(edit relay, edit tx, job, relay.roster()) }

  for job in jobs[1..] {
    relay.leave(edit tx, hire(edit relay, edit tx, converter("word", "docx", "docx")))
    expect relay.standing(job) is :needs_plan
    plan(edit relay, edit tx, job, relay.roster())
  }
}

test "whatever comes and goes, the head of a line waits for at most two searches" (seed: u64) {
  var rng = random.new(seed), office = Office {}, tx = Tx.for_test()
  request = Request { ..to_pdf, essential: ["changes"] }
  kinds = each(1, 3, 1000)
  office.hire(edit tx, converter("quick", "docx", "pdf", "changes"))
  for _ in 0..20 {
    office.arrive(edit tx, with_own_wish(request, rng.below(kinds)))
  }

  for job in office.requests.keys() {
    expect office.running.keys() == [job]
    for _ in 0..rng.below(5) {
      if rng.choice(office.choosers()) is some(chooser) { office.plan(edit tx, chooser) }
      office.flicker(edit tx, edit rng)
    }

    office.complete(edit tx, job)
    choosers = office.choosers()
    expect choosers.size <= 2
    for chooser in choosers { office.plan(edit tx, chooser) }
  }
}

test "one search serves all the waiting callers who ask the same" {
  var office = Office {}, tx = Tx.for_test()
  office.hire(edit tx, converter("quick", "docx", "pdf"))
  for number in 0..10 { office.arrive(edit tx, with_own_wish(to_pdf, number % 2)) }
  office.hire(edit tx, converter("twin", "docx", "pdf"))
  for _ in 0..2 { office.plan(edit tx, office.choosers()[0]) }
  expect office.choosers().is_empty()
}

test "a search from before a converter was barred isn't a job's last" {
  var relay = Relay { time_limit: forever }, tx = Tx.for_test()
  request = Request { ..to_pdf, optional: ["links"], retries: 1 }
  _ = hire(edit relay, edit tx, converter("plain", "docx", "pdf"))
  jobs = List.filled_by(3, _ => relay.add_caller(request))
  for job in jobs[..2] { plan(edit relay, edit tx, job, relay.roster()) }

  // Another caller's search starts the job, which fails before its own has ended.
  quick = hire(edit relay, edit tx, converter("quick", "docx", "pdf", "links"))
  roster = relay.roster_for(jobs[1])
  plan(edit relay, edit tx, jobs[2], roster)
  relay.give_up(edit tx, quick, first_number(jobs[1]), "no")
  plan(edit relay, edit tx, jobs[1], roster)
  expect relay.standing(jobs[1]) is :needs_plan
}

test "nobody chooses again when a converter is replaced, or an unrelated one comes and goes" {
  var office = Office {}, tx = Tx.for_test()
  office.hire(edit tx, converter("word", "docx", "odt"))
  office.hire(edit tx, converter("print", "odt", "pdf"))
  for _ in 0..3 { office.arrive(edit tx, to_pdf) }

  (from, to) = each(("odt", "pdf"), ("png", "jpg"), ("docx", "txt"), ("png", "pdf"))
  passer = hire(edit office.relay, edit tx, converter("print", from, to))
  office.relay.leave(edit tx, passer)
  expect office.choosers().is_empty()
}

test "whoever comes or goes, each waiting caller ends up with the best chain, or is told there's none" (
  seed: u64,
) {
  var rng = random.new(seed), office = Office {}, tx = Tx.for_test()
  for turn in 0..100 {
    match rng.below(5) {
      0 if office.available().size < 6 => office.hire(edit tx, draw_converter(edit rng, "c{turn}"))
      1 => if rng.choice(office.offers.keys()) is some(:worker(id)) { office.retire(edit tx, id) }
      else => office.arrive(edit tx, draw_request(edit rng))
    }

    office.settle(edit tx, edit rng)
  }
}

test "a plan doesn't grow as converters come and go" {
  var office = Office {}, tx = Tx.for_test()
  office.hire(edit tx, converter("word", "docx", "odt"))
  office.hire(edit tx, converter("print", "odt", "pdf"))
  for _ in 0..2 { office.arrive(edit tx, to_pdf) }
  for _ in 0..10 {
    office.hang_up(edit tx, hire(edit office.relay, edit tx, converter("print", "odt", "pdf")))
  }

  expect office.relay.line.count((_, plan) => plan.candidates.all(able => able.size <= 2)) == 1
}
