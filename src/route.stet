// Finds a way from one format to another that keeps a given list of features.
import ./terms { Converter, Feature, Format }

pub data Step { converter: Frozen<Converter>, from: Format, to: Format }

// A route's two ends, and the features that every step of it has to preserve.
pub data Goal { from: Format, to: Format, features: List<Feature> }

spec fn is_among(converter: Frozen<Converter>, converters: [Frozen<Converter>]) -> Bool {
  any other in converters { identical(other, converter) }
}

// The step's converter is one of `converters`, and has declared all that's asked of it.
pub spec fn is_allowed(step: Step, converters: [Frozen<Converter>], features: [Feature]) -> Bool {
  is_among(step.converter, converters)
    and step.converter.accepts.has(step.from)
    and step.converter.produces.has(step.to)
    and every feature in features { step.converter.preserves.has(feature) }
}

// Each step begins with the format that the one before it ended with.
pub spec fn leads(steps: [Step], from: Format, to: Format) -> Bool {
  last = steps.last() else return from == to
  last.to == to and leads(steps[..steps.size - 1], from, last.from)
}

pub spec fn is_route(steps: [Step], converters: [Frozen<Converter>], goal: Goal) -> Bool {
  leads(steps, goal.from, goal.to)
    and every step in steps { is_allowed(step, converters, goal.features) }
}

pub spec fn is_out_of_reach(converters: [Frozen<Converter>], goal: Goal) -> Bool {
  every steps: List<Step> { not is_route(steps, converters, goal) }
}

pub spec fn is_shortest(steps: [Step], converters: [Frozen<Converter>], goal: Goal) -> Bool {
  is_route(steps, converters, goal) and every rival: List<Step> {
    if is_route(rival, converters, goal) { steps.size <= rival.size }
  }
}

pub fn shortest(converters: [Frozen<Converter>], goal: Goal) -> List<Step>? {
  claim if result is some(steps) { is_shortest(steps, converters, goal) }
  claim if result is none { is_out_of_reach(converters, goal) }

  signposts = search(converters, goal)
  prove every rival: List<Step> {
    if is_route(rival, converters, goal) { is_within(signposts, goal.from, rival.size) }
  } by {
    start_has_signpost(rival, goal.to, signposts, converters, goal)
  }

  if not signposts.has(goal.from) { return none }

  var steps = List<Step>(), format = goal.from
  while signposts[format].step is some(step) {
    invariant leads(steps, goal.from, format)
    invariant signposts.has(format)
      and steps.size + signposts[format].distance == signposts[goal.from].distance

    steps.push(step)
    format = step.to
  }

  steps
}

// For each format from which the goal can be reached, the first step of a shortest way there, and
// the number of steps. The goal's own format has no step.
type Signposts = Map<Format, Signpost>
data Signpost { step: Step?, distance: Size }

// Searches breadth first, backward from the goal. The map's order of insertion is the queue.
fn search(converters: [Frozen<Converter>], goal: Goal) -> Signposts {
  claim are_sound(result, converters, goal)
  claim are_complete(result, converters, goal)

  safe = converters.filter(converter => converter.preserves_all(goal.features))
  producers = by_product(safe)
  var signposts: Signposts = Map(), used = Set<Int>(), explored = 0
  signposts[goal.to] = Signpost { step: none, distance: 0 }
  while explored < signposts.size {
    invariant are_sound(signposts, converters, goal)
    invariant every at in 0..explored { is_explored(signposts.key_at(at), signposts, safe) }
    invariant every later in 0..signposts.size {
      every earlier in 0..later {
        distance_at(signposts, earlier) <= distance_at(signposts, later)
      }
    }

    invariant if explored < signposts.size {
      every at in 0..signposts.size {
        distance_at(signposts, at) <= distance_at(signposts, explored) + 1
      }
    }

    invariant have_signposts(used, safe, signposts)

    to = copy signposts.key_at(explored)
    if producers.get(to) is some(found) { explore(edit signposts, edit used, safe, found, to) }
    explored += 1
  }

  signposts
}

// Lists each converter's index under each format that it produces.
fn by_product(converters: [Frozen<Converter>]) -> Map<Format, List<Int>> {
  claim every format, listed in result {
    every index in listed {
      converters.get(index) is some(converter) and converter.produces.has(format)
    }
  }

  claim every index, converter in converters {
    every format in converter.produces { result.get(format) is some(listed) and listed.has(index) }
  }

  var producers = Map<Format, List<Int>>()
  for index, converter in converters {
    for format in converter.produces { producers.get_or_insert(format, []).push(index) }
  }

  producers
}

// Adds a signpost for each new format that one of `producers` turns into `to`. Those and `used` are
// indexes in `converters`. One that was used for an earlier product has no new format to add.
fn explore(
  edit signposts: Signposts,
  edit used: Set<Int>,
  converters: [Frozen<Converter>],
  producers: [Int],
  to: Format,
) {
  spec distance_from_here = (old signposts)[to].distance + 1
  proved require signposts.has(to) and have_signposts(used, converters, signposts)
  proved require every index in producers {
    converters.get(index) is some(converter) and converter.produces.has(to)
  }

  claim have_signposts(used, converters, signposts)
  claim signposts.size >= old signposts.size
  claim every at in 0..old signposts.size { signposts.key_at(at) == (old signposts).key_at(at) }
  claim every from: Format {
    if (old signposts).has(from) { identical(signposts.get(from), (old signposts).get(from)) }
  }

  claim every from, signpost in signposts {
    (old signposts).has(from)
      or (signpost.step is some(step)
        and step.from == from
        and step.to == to
        and is_allowed(step, converters, [])
        and signpost.distance == distance_from_here)
  }

  claim every index in producers {
    every from in converters[index].accepts { signposts.has(from) }
  }

  distance = signposts[to].distance + 1
  for index in producers {
    if not used.add(index) { continue }
    converter = converters[index]
    for from in converter.accepts {
      if not signposts.has(from) {
        signposts[from] = Signpost { step: Step { converter, from, to }, distance }
      }
    }
  }
}

// Each format that one of the `used` converters accepts has a signpost.
spec fn have_signposts(
  used: Set<Int>,
  converters: [Frozen<Converter>],
  signposts: Signposts,
) -> Bool {
  every index, converter in converters {
    not used.has(index) or every from in converter.accepts { signposts.has(from) }
  }
}

spec fn is_explored(to: Format, signposts: Signposts, converters: [Frozen<Converter>]) -> Bool {
  signposts.get(to) is some(next) and every converter in converters {
    not converter.produces.has(to)
      or every from in converter.accepts { is_within(signposts, from, next.distance + 1) }
  }
}

spec fn is_within(signposts: Signposts, format: Format, distance: Int) -> Bool {
  signposts.get(format) is some(signpost) and signpost.distance <= distance
}

spec fn distance_at(signposts: Signposts, at: Int) -> Int {
  require 0 <= at < signposts.size

  signposts[signposts.key_at(at)].distance
}

// The goal has a signpost, and every other signpost is an allowed step to a nearer format.
spec fn are_sound(signposts: Signposts, converters: [Frozen<Converter>], goal: Goal) -> Bool {
  is_within(signposts, goal.to, 0) and every from, signpost in signposts {
    if signpost.step is some(step) {
      step.from == from
        and is_allowed(step, converters, goal.features)
        and signposts.get(step.to) is some(next)
        and signpost.distance == next.distance + 1
    } else {
      from == goal.to
    }
  }
}

// An allowed step to a format with a signpost is from a format that's at most one step further
// away.
spec fn are_complete(signposts: Signposts, converters: [Frozen<Converter>], goal: Goal) -> Bool {
  every step: Step {
    if is_allowed(step, converters, goal.features) and signposts.get(step.to) is some(next) {
      is_within(signposts, step.from, next.distance + 1)
    }
  }
}

proof fn start_has_signpost(
  steps: [Step],
  end: Format,
  signposts: Signposts,
  converters: [Frozen<Converter>],
  goal: Goal,
) {
  require are_complete(signposts, converters, goal)
  claim if is_route(steps, converters, Goal { ..goal, to: end })
      and signposts.get(end) is some(signpost) {
    is_within(signposts, goal.from, signpost.distance + steps.size)
  }

  if steps.last() is some(last) {
    start_has_signpost(steps[..steps.size - 1], last.from, signposts, converters, goal)
  }
}

pub proof fn only_formats_lead(a: [Step], b: [Step], from: Format, to: Format) {
  require a.size == b.size
    and every at in 0..a.size { a[at].from == b[at].from and a[at].to == b[at].to }
  claim leads(a, from, to) == leads(b, from, to)

  if a.last() is some(last) {
    only_formats_lead(a[..a.size - 1], b[..b.size - 1], from, last.from)
  }
}
