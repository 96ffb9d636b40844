// Plays random days in a relay's life, in which peers take turns in any order and some drop out.
// Each converter adds its name to the document, so a finished one shows where it has been.
import random
import ./model { best_score, score, watched }
import ./samples { chunk, converter, draw_converter, draw_report, draw_request }
import ./terms { Request, Retries }

const to_pdf: Request = Request { from: "docx", to: "pdf", essential: [], optional: [] }

// A peer as it sees itself. `to_send` is the rest of its output, which it sends a byte at a time.
data Actor {
  peer: Peer,
  name: Text,
  job: JobNumber? = none,
  original: Text = "",  // What its job's caller sends.
  received: Text = "",
  to_send: Text = "",
  sent: Int = 0,
  has_whole_input: Bool = false,
}

fn join(edit relay: Relay, edit tx: Tx, name: Str, retries: Retries) -> Actor {
  match name {
    "word" => Actor { peer: hire(edit relay, edit tx, converter(name, "docx", "odt")), name }
    "print" => Actor { peer: hire(edit relay, edit tx, converter(name, "odt", "pdf")), name }
    else => {
      job = relay.add_caller(Request { ..to_pdf, retries: if name == "ann" { 0 } else { retries } })
      plan(edit relay, edit tx, job, relay.roster())
      Actor {
        peer: :caller(job),
        name,
        job: first_number(job),
        original: document(job),
        to_send: document(job),
        has_whole_input: true,
      }
    }
  }
}

fn plan(edit relay: Relay, edit tx: Tx, job: JobId, roster: Roster) {
  chosen =
    chain.choose(roster.converters, relay.requests.at(job)) else panic("converters rejoin at once")
  relay.submit(edit tx, job, Frozen.of(chosen), roster.version)
}

fn hire(edit relay: Relay, edit tx: Tx, offered: Converter) -> Peer {
  :worker(relay.add_worker(edit tx, offered) else panic("there's room"))
}

fn document(job: JobId) -> Text { "#{Int(job)}" }

fn Actor.expected_input(self) -> Text {
  @original + match @name {
    "word" => ""
    "print" => " word"
    else => " word print"
  }
}

fn Actor.listen(edit self, edit relay: Relay, edit tx: Tx) {
  had_news = relay.has_news(@peer)
  message = relay.next_message(edit tx, @peer) else return
  expect had_news

  match message {
    :chosen(_) => {}
    :retry(_) => @received = ""
    :output(bytes) => @received.add(bytes.utf8_lossy())
    :convert(job, _) => {
      worker = relay.worker_on_duty(@peer, job) else panic("it has yet to answer")
      original = relay.workers.at(worker).duty.map(duty => document(duty.job)) else ""
      self = Actor { peer: @peer, name: @name, job, original }
    }
    :input(job, :chunk(bytes)) => {
      @received.add(bytes.utf8_lossy())
      @to_send.add(bytes.utf8_lossy())
      expect job == @job and @expected_input().starts_with(@received)
    }
    :input(job, :end(size)) => {
      expect job == @job and @received == @expected_input() and size == @received.size
      @to_send.add(" {@name}")
      @has_whole_input = true
    }

    // It carelessly goes on sending the canceled job's output, which must reach nobody.
    :cancel(job) => relay.give_up(edit tx, @peer, job, "canceled")
  }
}

fn Actor.speak(edit self, edit relay: Relay, edit tx: Tx) {
  job = @job else return
  if relay.is_waiting(@peer) { return }
  if @to_send.is_empty() and @has_whole_input {
    relay.finish(edit tx, @peer, job, @sent)
    @job = none
  } else if not @to_send.is_empty() and not relay.must_wait_to_write(@peer, job) {
    relay.write(edit tx, @peer, job, chunk(@to_send[..1]))
    @to_send = @to_send[1..]
    @sent += 1
  }
}

test "whoever drops out, a finished document is whole and is its caller's own" (seed: u64) {
  var rng = random.new(seed)
  var relay = Relay { time_limit: forever }
  var tx = Tx.for_test()
  var finished = 0
  retries = each(0, 2)
  var actors = ["word", "word", "print", "print", "ann", "bo", "cy"].map(
    name => join(edit relay, edit tx, name, retries)
  )

  for turn in 0..2000 {
    is_stormy = turn < 1000
    edit actor = actors[rng.below(actors.size)]
    if actor.peer is :caller(job) and relay.standing(job) is :needs_plan {
      plan(edit relay, edit tx, job, relay.roster())
    } else if rng.below(2) == 0 {
      actor.listen(edit relay, edit tx)
    } else {
      actor.speak(edit relay, edit tx)
    }

    farewell = relay.farewell(actor.peer)
    if farewell is some(:done(size, _)) and actor.peer is :caller(job) {
      expect actor.received == actor.expected_input() and size == actor.received.size
      if not is_stormy { finished += 1 }
    }

    if farewell is not none or (is_stormy and rng.below(80) == 0) {
      relay.leave(edit tx, actor.peer)
      actor = join(edit relay, edit tx, actor.name, retries)
    }
  }

  // The relay recovered from the storm, and keeps nothing once its peers have gone.
  expect finished > 0
  for actor in actors { relay.leave(edit tx, actor.peer) }
  expect relay.workers.is_empty() and relay.outboxes.is_empty()
  expect relay.line.is_empty() and relay.jobs.is_empty() and relay.requests.is_empty()
  expect relay.originals.rows.is_empty() and relay.setbacks.is_empty()
}

test "a full line turns away only callers that would have to wait" {
  var relay = Relay { time_limit: forever }, tx = Tx.for_test()
  for format in ["odt", "pdf"] {
    _ = hire(edit relay, edit tx, converter("word", "docx", format))
  }

  var farewells = List<Farewell?>()
  for to in List.filled(1002, "odt") + ["pdf"] {
    request = Request { ..to_pdf, to }
    job = relay.add_caller(request)
    roster = relay.roster()
    chosen = chain.choose(roster.converters, request)
    relay.submit(edit tx, job, Frozen.of(chosen else panic("there's a chain")), roster.version)
    farewells.push(relay.farewell(:caller(job)))
  }

  expect farewells[..1001].all(farewell => farewell is none)
  expect farewells[1001] is some(:error(:full)) and farewells[1002] is none
}

test "a retried job may overfill the line, and nobody who was in it is turned away" {
  var relay = Relay { time_limit: forever }, tx = Tx.for_test()
  workers = ["quick", "twin"].map(name => hire(edit relay, edit tx, converter(name, "docx", "pdf")))
  jobs = List.filled_by(1003, _ => relay.add_caller(Request { ..to_pdf, retries: 1 }))
  for job in jobs[..1002] { plan(edit relay, edit tx, job, relay.roster()) }

  relay.leave(edit tx, workers[0])
  late = [jobs[0], jobs[2], jobs[1002]]
  for job in late { plan(edit relay, edit tx, job, relay.roster()) }
  expect late.map(job => relay.farewell(:caller(job))) == [none, none, :error(:full)]
}

test "a retried job keeps its claim on converters while it chooses again" {
  var relay = Relay { time_limit: forever }, tx = Tx.for_test()
  quick = hire(edit relay, edit tx, converter("quick", "docx", "pdf"))
  twin = hire(edit relay, edit tx, converter("twin", "docx rtf", "pdf"))
  from_rtf = Request { ..to_pdf, from: "rtf" }
  jobs =
    [Request { ..to_pdf, retries: 1 }, from_rtf, from_rtf].map(request => relay.add_caller(request))
  for job in jobs { plan(edit relay, edit tx, job, relay.roster()) }

  relay.give_up(edit tx, quick, first_number(jobs[0]), "no")
  relay.give_up(edit tx, twin, first_number(jobs[1]), "no")
  plan(edit relay, edit tx, jobs[0], relay.roster_for(jobs[0]))
  expect relay.jobs.keys() == [jobs[0]]
}

test "a converter that comes and goes during a caller's search doesn't hold up its job" {
  var relay = Relay { time_limit: forever }, tx = Tx.for_test()
  _ = hire(edit relay, edit tx, converter("quick", "docx", "pdf"))
  job = relay.add_caller(to_pdf)
  roster = relay.roster()
  relay.leave(edit tx, hire(edit relay, edit tx, converter("word", "docx", "odt")))
  plan(edit relay, edit tx, job, roster)
  expect relay.next_message(edit tx, :caller(job)) is some(:chosen(_))
}

test "however often the roster changes, the end of the line gets its turn to choose" {
  var relay = Relay { time_limit: forever }, tx = Tx.for_test()
  _ = hire(edit relay, edit tx, converter("quick", "docx", "pdf"))
  jobs = List.filled_by(5, number => relay.add_caller(with_own_wish(to_pdf, number)))
  for job in jobs { plan(edit relay, edit tx, job, relay.roster()) }

  for job in jobs[1..] {
    relay.leave(edit tx, hire(edit relay, edit tx, converter("word", "docx", "docx")))
    expect relay.standing(job) is :needs_plan
    plan(edit relay, edit tx, job, relay.roster())
  }
}

test "a caller waits only once for earlier ones to choose, and only if they might want its converter" {
  var relay = Relay { time_limit: forever }, tx = Tx.for_test()
  for (from, to) in [("docx", "pdf"), ("docx", "odt"), ("odt", "pdf"), ("png", "jpg")] {
    _ = hire(edit relay, edit tx, converter("quick", from, to))
  }

  // The line is full, but these last two have free converters.
  requests = List.filled_by(1001, number => with_own_wish(to_pdf, number))
    + [Request { ..to_pdf, from: "odt" }, Request { ..to_pdf, from: "png", to: "jpg" }]
  jobs = requests.map(request => relay.add_caller(request))
  passer = converter("word", "docx", "odt")
  for job in jobs[..1001] { plan(edit relay, edit tx, job, relay.roster()) }
  relay.leave(edit tx, hire(edit relay, edit tx, passer))
  for job in jobs[1001..] { plan(edit relay, edit tx, job, relay.roster()) }
  expect relay.jobs.has(jobs[1002])

  for job in jobs[1..1001] {
    expect relay.is_waiting(:caller(jobs[1001]))
    if Int(job) % 100 == 0 { relay.leave(edit tx, hire(edit relay, edit tx, passer)) }
    plan(edit relay, edit tx, job, relay.roster())
  }

  expect relay.jobs.has(jobs[1001])
}

test "a caller whose job starts just as its wait runs out isn't turned away" {
  var relay = Relay { time_limit: forever }, tx = Tx.for_test()
  _ = hire(edit relay, edit tx, converter("quick", "docx", "pdf"))
  job = relay.add_caller(to_pdf)
  plan(edit relay, edit tx, job, relay.roster())
  relay.turn_away(edit tx, job, :busy)
  expect relay.farewell(:caller(job)) is none and relay.jobs.has(job)
}

test "callers are served in order of arrival, whichever of them chose its chain first" {
  var relay = Relay { time_limit: forever }, tx = Tx.for_test()
  quick = hire(edit relay, edit tx, converter("quick", "docx", "pdf"))
  jobs = List.filled_by(20, _ => relay.add_caller(to_pdf))
  for job in [jobs[0]] + jobs[1..].reversed() { plan(edit relay, edit tx, job, relay.roster()) }

  for job in jobs {
    expect relay.next_message(edit tx, quick) is some(:convert(next, _))
      and next == first_number(job)
    relay.give_up(edit tx, quick, first_number(job), "not today")
  }
}

test "a converter that joins is set aside for a waiting caller, even before that has chosen again" {
  var relay = Relay { time_limit: forever }, tx = Tx.for_test()
  _ = hire(edit relay, edit tx, converter("quick", "docx", "pdf"))
  jobs = List.filled_by(3, _ => relay.add_caller(to_pdf))
  for job in jobs[..2] { plan(edit relay, edit tx, job, relay.roster()) }

  newcomer = hire(edit relay, edit tx, converter(each("quick", "twin"), "docx", "pdf"))
  for job in [jobs[2], jobs[1]] { plan(edit relay, edit tx, job, relay.roster()) }
  expect relay.next_message(edit tx, newcomer) is some(:convert(job, _))
    and job == first_number(jobs[1])
}

test "a shutdown starts no job, even on a converter that a dismissed caller had set aside" {
  var relay = Relay { time_limit: forever }, tx = Tx.for_test()
  requests = [Request { ..to_pdf, to: "odt" }, to_pdf, Request { ..to_pdf, from: "odt" }]
  jobs = requests.map(request => relay.add_caller(request))
  for (from, to) in [("docx", "odt"), ("odt", "pdf")] {
    _ = hire(edit relay, edit tx, converter(to, from, to))
  }

  for job in jobs { plan(edit relay, edit tx, job, relay.roster()) }

  relay.wind_down(edit tx)
  expect jobs.map(job => relay.farewell(:caller(job)))
    == [none, :error(:stopping), :error(:stopping)]
}

test "a copy is kept only for a caller who allows retries, and only until its job ends" {
  var relay = Relay { time_limit: forever }, tx = Tx.for_test()
  quick = hire(edit relay, edit tx, converter("quick", "docx", "pdf"))
  retries = each(0, 1)
  job = relay.add_caller(Request { ..to_pdf, retries })
  plan(edit relay, edit tx, job, relay.roster())
  relay.write(edit tx, :caller(job), first_number(job), chunk("docx"))
  relay.write(edit tx, quick, first_number(job), chunk("pdf"))
  expect relay.originals.rows.get(job)?.size == if retries == 0 { none } else { 4 }

  relay.dismiss(edit tx, :caller(job), :silent)
  expect relay.originals.rows.is_empty()
}

test "however much a converter reports, no more is kept than its offer has" {
  var relay = Relay { time_limit: forever }, tx = Tx.for_test()
  quick = hire(edit relay, edit tx, converter("quick", "docx", "pdf", "links fonts"))
  job = relay.add_caller(to_pdf)
  plan(edit relay, edit tx, job, relay.roster())
  for i in 0..100 {
    relay.report_loss(edit tx, quick, first_number(job), ["links", "macro-{i}"])
  }

  expect relay.jobs.at(job).reported.keys() == ["links"]
}

// The test's own record of who is connected. `running` has each job's workers, in its chain's
// order, and `watched` the features that its caller has to be told of if they're lost.
data Office {
  relay: Relay = Relay { time_limit: forever },
  offers: Map<Peer, Frozen<Converter>> = Map(),
  retiring: Set<Peer> = Set(),
  requests: Map<JobId, Request> = Map(),
  running: Map<JobId, List<Peer>> = Map(),
  watched: Map<JobId, List<Text>> = Map(),
  numbers: Map<JobId, List<JobNumber>> = Map(),  // One for each of the job's attempts.
  declarers: Map<JobId, List<Frozen<Converter>>> = Map(),
  barred: Set<(JobId, Text)> = Set(),
  reports: Set<(Peer, JobNumber, Text)> = Set(),
}

fn Office.available(self) -> List<Frozen<Converter>> {
  @offers.keys().filter(peer => not @retiring.has(peer)).map(peer => @offers[peer])
}

fn Office.available_to(self, job: JobId) -> List<Frozen<Converter>> {
  @available().filter(offered => not @barred.has((job, offered.name)))
}

// Has a waiting caller choose its chain, as its session would.
fn Office.plan(edit self, edit tx: Tx, job: JobId) {
  if @relay.standing(job) is not :needs_plan { return }
  roster = @relay.roster_for(job)
  if chain.choose(roster.converters, @requests[job]) is some(chosen) {
    @relay.submit(edit tx, job, Frozen.of(chosen), roster.version)
  } else {
    expect best_score(@available_to(job), @requests[job]) is none
    @hang_up(edit tx, :caller(job))
  }

  @check_new_jobs(edit tx)
}

fn Office.hire(edit self, edit tx: Tx, offered: Frozen<Converter>) {
  @offers[hire(edit @relay, edit tx, offered)] = offered
  @check_new_jobs(edit tx)
}

fn Office.idle_workers(self) -> List<Peer> {
  @offers.keys().filter(peer => @running.all((_, crew) => not crew.has(peer)))
}

fn Office.hang_up(edit self, edit tx: Tx, peer: Peer) {
  @relay.leave(edit tx, peer)
  match peer {
    :caller(job) => _ = (@requests.swap_remove(job), @running.swap_remove(job))
    :worker(_) => _ = @offers.swap_remove(peer)
  }

  @check_new_jobs(edit tx)
}

fn Office.retire(edit self, edit tx: Tx, id: WorkerId) {
  @relay.retire(edit tx, id)
  @retiring.add(:worker(id))
  @check_retirement(edit tx, :worker(id))
}

// A worker is told `retired` just when it has asked to retire and has no job to answer.
fn Office.check_retirement(edit self, edit tx: Tx, peer: Peer) {
  is_due = @retiring.has(peer) and @idle_workers().has(peer)
  expect @relay.farewell(peer) == if is_due { :retired } else { none }
  if is_due { @hang_up(edit tx, peer) }
}

// Each job that has just started has the best chain among the converters that are connected now.
fn Office.check_new_jobs(edit self, edit tx: Tx) {
  for job in @requests.keys() {
    if @running.has(job) { continue }
    some(:chosen(chosen)) = @relay.next_message(edit tx, :caller(job)) else continue
    number = @relay.jobs.at(job).number
    expect @numbers.all((_, used) => not used.has(number))
    @numbers.get_or_insert(job, []).push(number)

    var crew = List<Peer>()
    for step in chosen.steps {
      worker = @offers.keys().first_where(peer => @offers[peer].name == step.converter.name)
        else panic("the chain names a converter that isn't connected")
      expect @relay.next_message(edit tx, worker) == :convert(number, step)
      expect @running.all((_, others) => not others.has(worker))
      expect not @retiring.has(worker) and not @barred.has((job, step.converter.name))
      crew.push(worker)
    }

    request = copy @requests[job]
    expect score(crew.map(peer => @offers[peer]), request)
      == best_score(@available_to(job), request)
    @running[job] = crew
    @declarers.get_or_insert(job, []).append(@available())
    @watched[job] = watched(@declarers[job], request)
  }
}

// Takes a document through its chain. Each converter adds its name, and drops what it would lose.
fn Office.complete(edit self, edit tx: Tx, job: JobId) {
  request = copy @requests[job]
  number = @numbers[job].last() else panic("it's running")
  var text = document(job), features = request.essential + @watched[job]
  var writer = Peer.caller(job)
  for reader in copy @running[job] + [Peer.caller(job)] {
    @relay.write(edit tx, writer, number, chunk(text))
    @relay.finish(edit tx, writer, number, text.size)
    @running[job].retain(peer => peer != writer)
    @check_new_jobs(edit tx)
    @check_retirement(edit tx, writer)
    expect @relay.farewell(:caller(job)) is none
    if reader is :caller(_) { break }

    expect @relay.next_message(edit tx, reader) == :input(number, :chunk(chunk(text)))
    expect @relay.next_message(edit tx, reader) == :input(number, :end(text.size))
    text.add(" {@offers[reader].name}")
    features.retain(feature => @offers[reader].preserves.has(feature))
    features.retain(feature => not @reports.has((reader, number, feature)))
    writer = reader
  }

  expect @relay.next_message(edit tx, :caller(job)) == :output(chunk(text))
  expect @relay.next_message(edit tx, :caller(job)) is none
  expect request.essential.all(feature => features.has(feature))
  lost = @watched[job].filter(feature => not features.has(feature))
  expect @relay.farewell(:caller(job)) == :done(text.size, Frozen.of(lost))
  @hang_up(edit tx, :caller(job))
}

// One of the job's converters fails or drops out.
fn Office.spoil(edit self, edit tx: Tx, edit rng: random.Rng, job: JobId) {
  crew = copy @running[job]
  culprit = rng.choice(crew) else return
  number = @numbers[job].last() else panic("it's running")
  name = copy @offers[culprit].name
  letdown = if rng.below(2) == 0 { Letdown.dropped(name) } else { :failed(name, "no") }
  if letdown is :dropped(_) {
    @relay.leave(edit tx, culprit)
    _ = @offers.swap_remove(culprit)
  } else {
    @relay.give_up(edit tx, culprit, number, "no")
  }

  @wind_up(edit tx, job, letdown, canceled: crew.filter(peer => peer != culprit))
}

// The job's attempt has just ended. Its caller is told, and these converters answer their `cancel`.
fn Office.wind_up(edit self, edit tx: Tx, job: JobId, letdown: Letdown, canceled: [Peer]) {
  crew = copy @running[job]
  number = @numbers[job].last() else panic("it was running")
  if letdown is :failed(name, _) { @barred.add((job, name)) }
  for other in canceled {
    expect @relay.next_message(edit tx, other) == :cancel(number)
    @relay.give_up(edit tx, other, number, "canceled")
  }

  if @numbers[job].size <= @requests[job].retries {
    expect @relay.next_message(edit tx, :caller(job)) == :retry(letdown)
  } else {
    expect @relay.farewell(:caller(job)) == :error(:letdown(letdown))
    _ = @requests.swap_remove(job)
  }

  _ = @running.swap_remove(job)
  @check_new_jobs(edit tx)
  for peer in crew.filter(member => @offers.has(member)) { @check_retirement(edit tx, peer) }
}

// A converter reports a loss under one of the job's numbers. It may have no part in that attempt.
fn Office.report(edit self, edit tx: Tx, edit rng: random.Rng, job: JobId) {
  reporter = rng.choice(if rng.below(2) == 0 { @running[job] } else { @offers.keys() }) else return
  number = rng.choice(@numbers[job]) else panic("it's running")
  name = copy @offers[reporter].name
  features = draw_report(edit rng) + ["{name}-marks"]
  @relay.report_loss(edit tx, reporter, number, features)
  for feature in features { @reports.add((reporter, number, feature)) }

  crew = copy @running[job]
  essential = @requests[job].essential.filter(feature => features.has(feature))
  if crew.has(reporter) and number == @numbers[job].last() and not essential.is_empty() {
    @wind_up(edit tx, job, :failed(name, "lost {essential.join(",")}"), canceled: crew)
  }
}

test "as converters come and go, each job gets the best chain and its true losses" (seed: u64) {
  var rng = random.new(seed), office = Office {}, tx = Tx.for_test()
  (has_mishaps, has_reports) = each((false, false), (true, false), (true, true))
  for turn in 0..300 {
    if has_reports and rng.below(2) == 0 and rng.choice(office.running.keys()) is some(job) {
      office.report(edit tx, edit rng, job)
    }

    if has_mishaps and rng.below(5) == 0 and rng.choice(office.running.keys()) is some(job) {
      office.spoil(edit tx, edit rng, job)
    }

    match rng.below(9) {
      0 if office.offers.size < 7 => office.hire(edit tx, draw_converter(edit rng, "c{turn}"))
      1 => if rng.choice(office.idle_workers()) is some(peer) { office.hang_up(edit tx, peer) }
      2 | 3 => {
        request = Request { ..draw_request(edit rng), retries: rng.below(4) }
        office.requests[office.relay.add_caller(request)] = request
      }
      4 => if rng.choice(office.running.keys()) is some(job) { office.complete(edit tx, job) }
      5 if rng.below(3) == 0 => if rng.choice(office.offers.keys()) is some(:worker(id)) {
        office.retire(edit tx, id)
      }
      else => if rng.choice(office.requests.keys()) is some(job) { office.plan(edit tx, job) }
    }
  }

  // Nobody is left waiting while every converter is idle.
  office.settle(edit tx, edit rng)
  while office.running.keys().first() is some(job) { office.complete(edit tx, job) }
  expect office.requests.is_empty()
}

// Has each waiting caller choose its chain, in a drawn order, until none needs to. Each is then
// waiting for the best chain that there is.
fn Office.settle(edit self, edit tx: Tx, edit rng: random.Rng) {
  while rng.choice(@choosers()) is some(job) { @plan(edit tx, job) }
  for job in @relay.line.keys() {
    route = @relay.line.at(job).chain.steps.map(step => step.converter)
    expect score(route, @requests[job]) == best_score(@available_to(job), @requests[job])
  }
}

test "whichever converter comes or goes, callers who ask the same keep their order" (seed: u64) {
  var rng = random.new(seed), office = Office {}, tx = Tx.for_test()
  request = draw_request(edit rng)
  for turn in 0..100 {
    match rng.below(6) {
      0 if office.offers.size < 7 => office.hire(edit tx, draw_converter(edit rng, "c{turn}"))
      1 => if rng.choice(office.idle_workers()) is some(peer) { office.hang_up(edit tx, peer) }
      2 => if rng.choice(office.running.keys()) is some(job) { office.complete(edit tx, job) }
      else => office.requests[office.relay.add_caller(request)] = request
    }

    office.settle(edit tx, edit rng)
    is_waiting = office.requests.keys().sorted().map(job => not office.running.has(job))
    expect is_waiting.is_sorted()
  }
}

// No converter has the added feature, so the same chains are best.
fn with_own_wish(request: Request, number: Int) -> Request {
  Request { ..request, optional: request.optional + ["wish-{number}"] }
}

fn Office.arrive(edit self, edit tx: Tx, request: Request) {
  job = @relay.add_caller(request)
  @requests[job] = request
  @plan(edit tx, job)
}

fn Office.choosers(self) -> List<JobId> {
  @requests.keys().filter(job => @relay.standing(job) is :needs_plan)
}

// A converter joins, and leaves before anyone has chosen again. It's no stand-in, so it gets no
// job.
fn Office.flicker(edit self, edit tx: Tx, edit rng: random.Rng) {
  offered = Converter { ..draw_converter(edit rng, "flicker").value, preserves: Set() }
  @hang_up(edit tx, hire(edit @relay, edit tx, offered))
}

test "whatever comes and goes, the head of a line waits for at most two searches" (seed: u64) {
  var rng = random.new(seed), office = Office {}, tx = Tx.for_test()
  request = Request { ..to_pdf, essential: ["changes"] }
  kinds = each(1, 3, 1000)
  office.hire(edit tx, converter("quick", "docx", "pdf", "changes"))
  for _ in 0..20 {
    office.arrive(edit tx, with_own_wish(request, rng.below(kinds)))
  }

  for job in office.requests.keys() {
    expect office.running.keys() == [job]
    for _ in 0..rng.below(5) {
      if rng.choice(office.choosers()) is some(chooser) { office.plan(edit tx, chooser) }
      office.flicker(edit tx, edit rng)
    }

    office.complete(edit tx, job)
    choosers = office.choosers()
    expect choosers.size <= 2
    for chooser in choosers { office.plan(edit tx, chooser) }
  }
}

test "wherever the line has got to in choosing again, a change keeps callers in order" (seed: u64) {
  var rng = random.new(seed), office = Office {}, tx = Tx.for_test()
  request = Request { ..draw_request(edit rng), essential: ["changes"] }
  kinds = each(1, 3, 1000)
  for turn in 0..240 {
    if turn % 8 == 4 {
      if office.offers.size < 7 and rng.below(3) > 0 {
        office.hire(edit tx, draw_converter(edit rng, "c{turn}"))
      } else if rng.choice(office.offers.keys()) is some(:worker(id)) {
        office.retire(edit tx, id)
      }
    }

    match rng.below(8) {
      0 | 1 => office.flicker(edit tx, edit rng)
      2 | 3 => office.arrive(edit tx, with_own_wish(request, rng.below(kinds)))
      4 => if rng.choice(office.running.keys()) is some(job) { office.complete(edit tx, job) }
      else => if rng.choice(office.choosers()) is some(job) { office.plan(edit tx, job) }
    }

    is_waiting = office.requests.keys().sorted().map(job => not office.running.has(job))
    expect is_waiting.is_sorted()
    if turn % 8 == 7 { office.settle(edit tx, edit rng) }
  }
}

test "one search serves all the waiting callers who ask the same" {
  var office = Office {}, tx = Tx.for_test()
  office.hire(edit tx, converter("quick", "docx", "pdf"))
  for number in 0..10 { office.arrive(edit tx, with_own_wish(to_pdf, number % 2)) }
  office.hire(edit tx, converter("twin", "docx", "pdf"))
  for _ in 0..2 { office.plan(edit tx, office.choosers()[0]) }
  expect office.choosers().is_empty()
}

test "a search from before a converter was barred isn't a job's last" {
  var relay = Relay { time_limit: forever }, tx = Tx.for_test()
  request = Request { ..to_pdf, optional: ["links"], retries: 1 }
  _ = hire(edit relay, edit tx, converter("plain", "docx", "pdf"))
  jobs = List.filled_by(3, _ => relay.add_caller(request))
  for job in jobs[..2] { plan(edit relay, edit tx, job, relay.roster()) }

  // Another caller's search starts the job, which fails before its own has ended.
  quick = hire(edit relay, edit tx, converter("quick", "docx", "pdf", "links"))
  roster = relay.roster_for(jobs[1])
  plan(edit relay, edit tx, jobs[2], roster)
  relay.give_up(edit tx, quick, first_number(jobs[1]), "no")
  plan(edit relay, edit tx, jobs[1], roster)
  expect relay.standing(jobs[1]) is :needs_plan
}

test "nobody chooses again when a converter is replaced, or an unrelated one comes and goes" {
  var office = Office {}, tx = Tx.for_test()
  office.hire(edit tx, converter("word", "docx", "odt"))
  office.hire(edit tx, converter("print", "odt", "pdf"))
  for _ in 0..3 { office.arrive(edit tx, to_pdf) }

  (from, to) = each(("odt", "pdf"), ("png", "jpg"), ("docx", "txt"), ("png", "pdf"))
  passer = hire(edit office.relay, edit tx, converter("print", from, to))
  office.relay.leave(edit tx, passer)
  expect office.choosers().is_empty()
}

test "whoever comes or goes, each waiting caller ends up with the best chain, or is told there's none" (
  seed: u64,
) {
  var rng = random.new(seed), office = Office {}, tx = Tx.for_test()
  for turn in 0..100 {
    match rng.below(5) {
      0 if office.available().size < 6 => office.hire(edit tx, draw_converter(edit rng, "c{turn}"))
      1 => if rng.choice(office.offers.keys()) is some(:worker(id)) { office.retire(edit tx, id) }
      else => office.arrive(edit tx, draw_request(edit rng))
    }

    office.settle(edit tx, edit rng)
  }
}

test "a plan doesn't grow as converters come and go" {
  var office = Office {}, tx = Tx.for_test()
  office.hire(edit tx, converter("word", "docx", "odt"))
  office.hire(edit tx, converter("print", "odt", "pdf"))
  for _ in 0..2 { office.arrive(edit tx, to_pdf) }
  for _ in 0..10 {
    office.hang_up(edit tx, hire(edit office.relay, edit tx, converter("print", "odt", "pdf")))
  }

  expect office.relay.line.count((_, plan) => plan.candidates.all(able => able.size <= 2)) == 1
}
