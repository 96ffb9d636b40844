// Tests of the relay's state, with no connections. The tests of its parts share these helpers.
import random
import ./model { best_score, score, watched }
import ./samples { chunk, converter, draw_converter, draw_report, draw_request }
import ./terms { Request }

const to_pdf: Request = Request { from: "docx", to: "pdf", essential: [], optional: [] }

// No converter has the added feature, so the same chains are best.
fn with_own_wish(request: Request, number: Int) -> Request {
  Request { ..request, optional: request.optional + ["wish-{number}"] }
}

fn document(job: JobId) -> Text { "#{Int(job)}" }

fn hire(edit relay: Relay, edit tx: Tx, offered: Converter) -> Peer {
  :worker(relay.add_worker(edit tx, offered) else panic("there's room"))
}

fn plan(edit relay: Relay, edit tx: Tx, job: JobId, roster: Roster) {
  chosen =
    chain.choose(roster.converters, relay.requests.at(job)) else panic("converters rejoin at once")
  relay.submit(edit tx, job, Frozen.of(chosen), roster.version)
}

// The test's own record of who is connected. `running` has each job's workers, in its chain's
// order, and `watched` the features that its caller has to be told of if they're lost.
data Office {
  relay: Relay = Relay { time_limit: forever },
  offers: Map<Peer, Frozen<Converter>> = Map(),
  retiring: Set<Peer> = Set(),
  requests: Map<JobId, Request> = Map(),
  running: Map<JobId, List<Peer>> = Map(),
  watched: Map<JobId, List<Text>> = Map(),
  numbers: Map<JobId, List<AttemptNumber>> = Map(),  // One for each of the job's attempts.
  declarers: Map<JobId, List<Frozen<Converter>>> = Map(),
  barred: Set<(JobId, Text)> = Set(),
  reports: Set<(Peer, AttemptNumber, Text)> = Set(),
}

fn Office.available(self) -> List<Frozen<Converter>> {
  @offers.keys().filter(peer => not @retiring.has(peer)).map(peer => @offers[peer])
}

fn Office.available_to(self, job: JobId) -> List<Frozen<Converter>> {
  @available().filter(offered => not @barred.has((job, offered.name)))
}

fn Office.idle_workers(self) -> List<Peer> {
  @offers.keys().filter(peer => @running.all((_, crew) => not crew.has(peer)))
}

fn Office.choosers(self) -> List<JobId> {
  @requests.keys().filter(job => @relay.standing(job) is :needs_plan)
}

// Each job that has just started has the best chain among the converters that are connected now.
fn Office.check_new_jobs(edit self, edit tx: Tx) {
  for job in @requests.keys() {
    if @running.has(job) { continue }
    some(:chosen(chosen)) = @relay.next_message(edit tx, :caller(job)) else continue
    number = @relay.attempts.at(job).number
    expect @numbers.all((_, used) => not used.has(number))
    @numbers.get_or_insert(job, []).push(number)

    var crew = List<Peer>()
    for step in chosen.steps {
      worker = @offers.keys().first_where(peer => @offers[peer].name == step.converter.name)
        else panic("the chain names a converter that isn't connected")
      expect @relay.next_message(edit tx, worker) == :convert(number, step)
      expect @running.all((_, others) => not others.has(worker))
      expect not @retiring.has(worker) and not @barred.has((job, step.converter.name))
      crew.push(worker)
    }

    request = copy @requests[job]
    expect score(crew.map(peer => @offers[peer]), request)
      == best_score(@available_to(job), request)
    @running[job] = crew
    @declarers.get_or_insert(job, []).append(@available())
    @watched[job] = watched(@declarers[job], request)
  }
}

// A worker is told `retired` just when it has asked to retire and has no job to answer.
fn Office.check_retirement(edit self, edit tx: Tx, peer: Peer) {
  is_due = @retiring.has(peer) and @idle_workers().has(peer)
  expect @relay.farewell(peer) == if is_due { :retired } else { none }
  if is_due { @hang_up(edit tx, peer) }
}

fn Office.hire(edit self, edit tx: Tx, offered: Frozen<Converter>) {
  @offers[hire(edit @relay, edit tx, offered)] = offered
  @check_new_jobs(edit tx)
}

fn Office.hang_up(edit self, edit tx: Tx, peer: Peer) {
  @relay.leave(edit tx, peer)
  match peer {
    :caller(job) => _ = (@requests.swap_remove(job), @running.swap_remove(job))
    :worker(_) => _ = @offers.swap_remove(peer)
  }

  @check_new_jobs(edit tx)
}

fn Office.retire(edit self, edit tx: Tx, id: WorkerId) {
  @relay.retire(edit tx, id)
  @retiring.add(:worker(id))
  @check_retirement(edit tx, :worker(id))
}

// A converter joins, and leaves before anyone has chosen again. It's no stand-in, so it gets no
// job.
fn Office.flicker(edit self, edit tx: Tx, edit rng: random.Rng) {
  offered = Converter { ..draw_converter(edit rng, "flicker").value, preserves: Set() }
  @hang_up(edit tx, hire(edit @relay, edit tx, offered))
}

// Has a waiting caller choose its chain, as its session would.
fn Office.plan(edit self, edit tx: Tx, job: JobId) {
  if @relay.standing(job) is not :needs_plan { return }
  roster = @relay.roster_for(job)
  if chain.choose(roster.converters, @requests[job]) is some(chosen) {
    @relay.submit(edit tx, job, Frozen.of(chosen), roster.version)
  } else {
    expect best_score(@available_to(job), @requests[job]) is none
    @hang_up(edit tx, :caller(job))
  }

  @check_new_jobs(edit tx)
}

fn Office.arrive(edit self, edit tx: Tx, request: Request) {
  job = @relay.add_caller(request)
  @requests[job] = request
  @plan(edit tx, job)
}

// Has each waiting caller choose its chain, in a drawn order, until none needs to. Each is then
// waiting for the best chain that there is.
fn Office.settle(edit self, edit tx: Tx, edit rng: random.Rng) {
  while rng.choice(@choosers()) is some(job) { @plan(edit tx, job) }
  for job in @relay.line.keys() {
    route = @relay.line.at(job).chain.steps.map(step => step.converter)
    expect score(route, @requests[job]) == best_score(@available_to(job), @requests[job])
  }
}

// Takes a document through its chain. Each converter adds its name, and drops what it would lose.
fn Office.complete(edit self, edit tx: Tx, job: JobId) {
  request = copy @requests[job]
  number = @numbers[job].last() else panic("it's running")
  var text = document(job), features = request.essential + @watched[job]
  var writer = Peer.caller(job)
  for reader in copy @running[job] + [Peer.caller(job)] {
    @relay.write(edit tx, writer, number, chunk(text))
    @relay.finish(edit tx, writer, number, text.size)
    @running[job].retain(peer => peer != writer)
    @check_new_jobs(edit tx)
    @check_retirement(edit tx, writer)
    expect @relay.farewell(:caller(job)) is none
    if reader is :caller(_) { break }

    expect @relay.next_message(edit tx, reader) == :input(number, :chunk(chunk(text)))
    expect @relay.next_message(edit tx, reader) == :input(number, :end(text.size))
    text.add(" {@offers[reader].name}")
    features.retain(feature => @offers[reader].preserves.has(feature))
    features.retain(feature => not @reports.has((reader, number, feature)))
    writer = reader
  }

  expect @relay.next_message(edit tx, :caller(job)) == :output(chunk(text))
  expect @relay.next_message(edit tx, :caller(job)) is none
  expect request.essential.all(feature => features.has(feature))
  lost = @watched[job].filter(feature => not features.has(feature))
  expect @relay.farewell(:caller(job)) == :done(text.size, Frozen.of(lost))
  @hang_up(edit tx, :caller(job))
}

// The job's attempt has just ended. Its caller is told, and these converters answer their `cancel`.
fn Office.wind_up(edit self, edit tx: Tx, job: JobId, letdown: Letdown, canceled: [Peer]) {
  crew = copy @running[job]
  number = @numbers[job].last() else panic("it was running")
  if letdown is :failed(name, _) { @barred.add((job, name)) }
  for other in canceled {
    expect @relay.next_message(edit tx, other) == :cancel(number)
    @relay.give_up(edit tx, other, number, "canceled")
  }

  if @numbers[job].size <= @requests[job].retries {
    expect @relay.next_message(edit tx, :caller(job)) == :retry(letdown)
  } else {
    expect @relay.farewell(:caller(job)) == :error(:letdown(letdown))
    _ = @requests.swap_remove(job)
  }

  _ = @running.swap_remove(job)
  @check_new_jobs(edit tx)
  for peer in crew.filter(member => @offers.has(member)) { @check_retirement(edit tx, peer) }
}

// One of the job's converters fails or drops out.
fn Office.spoil(edit self, edit tx: Tx, edit rng: random.Rng, job: JobId) {
  crew = copy @running[job]
  culprit = rng.choice(crew) else return
  number = @numbers[job].last() else panic("it's running")
  name = copy @offers[culprit].name
  letdown = if rng.below(2) == 0 { Letdown.dropped(name) } else { :failed(name, "no") }
  if letdown is :dropped(_) {
    @relay.leave(edit tx, culprit)
    _ = @offers.swap_remove(culprit)
  } else {
    @relay.give_up(edit tx, culprit, number, "no")
  }

  @wind_up(edit tx, job, letdown, canceled: crew.filter(peer => peer != culprit))
}

// A converter reports a loss under one of the job's numbers. It may have no part in that attempt.
fn Office.report(edit self, edit tx: Tx, edit rng: random.Rng, job: JobId) {
  reporter = rng.choice(if rng.below(2) == 0 { @running[job] } else { @offers.keys() }) else return
  number = rng.choice(@numbers[job]) else panic("it's running")
  name = copy @offers[reporter].name
  features = draw_report(edit rng) + ["{name}-marks"]
  @relay.report_loss(edit tx, reporter, number, features)
  for feature in features { @reports.add((reporter, number, feature)) }

  crew = copy @running[job]
  essential = @requests[job].essential.filter(feature => features.has(feature))
  if crew.has(reporter) and number == @numbers[job].last() and not essential.is_empty() {
    @wind_up(edit tx, job, :failed(name, "lost {essential.join(",")}"), canceled: crew)
  }
}

test "as converters come and go, each job gets the best chain and its true losses" (seed: u64) {
  var rng = random.new(seed), office = Office {}, tx = Tx.for_test()
  (has_mishaps, has_reports) = each((false, false), (true, false), (true, true))
  for turn in 0..300 {
    if has_reports and rng.below(2) == 0 and rng.choice(office.running.keys()) is some(job) {
      office.report(edit tx, edit rng, job)
    }

    if has_mishaps and rng.below(5) == 0 and rng.choice(office.running.keys()) is some(job) {
      office.spoil(edit tx, edit rng, job)
    }

    match rng.below(9) {
      0 if office.offers.size < 7 => office.hire(edit tx, draw_converter(edit rng, "c{turn}"))
      1 => if rng.choice(office.idle_workers()) is some(peer) { office.hang_up(edit tx, peer) }
      2 | 3 => {
        request = Request { ..draw_request(edit rng), retries: rng.below(4) }
        office.requests[office.relay.add_caller(request)] = request
      }
      4 => if rng.choice(office.running.keys()) is some(job) { office.complete(edit tx, job) }
      5 if rng.below(3) == 0 => if rng.choice(office.offers.keys()) is some(:worker(id)) {
        office.retire(edit tx, id)
      }
      else => if rng.choice(office.requests.keys()) is some(job) { office.plan(edit tx, job) }
    }
  }

  // Nobody is left waiting while every converter is idle.
  office.settle(edit tx, edit rng)
  while office.running.keys().first() is some(job) { office.complete(edit tx, job) }
  expect office.requests.is_empty()
}

test "a shutdown starts no job, even on a converter that a dismissed caller had set aside" {
  var relay = Relay { time_limit: forever }, tx = Tx.for_test()
  requests = [Request { ..to_pdf, to: "odt" }, to_pdf, Request { ..to_pdf, from: "odt" }]
  jobs = requests.map(request => relay.add_caller(request))
  for (from, to) in [("docx", "odt"), ("odt", "pdf")] {
    _ = hire(edit relay, edit tx, converter(to, from, to))
  }

  for job in jobs { plan(edit relay, edit tx, job, relay.roster()) }

  relay.wind_down(edit tx)
  expect jobs.map(job => relay.farewell(:caller(job)))
    == [none, :error(:stopping), :error(:stopping)]
}
