// Chooses the chain of converters for a request, and says what it loses.
import ./route { Goal, Step, is_out_of_reach, is_route, is_shortest, leads }
import ./terms { Converter, Feature, Request }

// `kept` has the essential features, and the optional ones that the chain was chosen to keep.
pub type Chain {
  pub readonly request: Request,
  pub readonly steps: List<Step>,
  pub readonly kept: List<Feature>,
}
  claim leads(@steps, @request.from, @request.to)
  claim every step in @steps {
    step.converter.accepts.has(step.from) and step.converter.produces.has(step.to)
  }
  claim every feature in @request.essential { @kept.has(feature) }
  claim every feature in @kept { keeps(@steps, feature) }

  // No chain exists, and so none can be used, with a step that loses an essential feature.
  claim every step in @steps {
    every feature in @request.essential { step.converter.preserves.has(feature) }
  }

pub spec fn keeps(steps: [Step], feature: Feature) -> Bool {
  every step in steps { step.converter.preserves.has(feature) }
}

// `rival` keeps the feature at `rank`, which `steps` loses, and gives up no earlier one for it.
spec fn is_better_at(rank: Int, rival: [Step], steps: [Step], ranking: [Feature]) -> Bool {
  0 <= rank < ranking.size
    and keeps(rival, ranking[rank])
    and not keeps(steps, ranking[rank])
    and every earlier in 0..rank {
      if keeps(steps, ranking[earlier]) { keeps(rival, ranking[earlier]) }
    }
}

// Starts from the essential features, and adds each optional one in turn if some route can keep it
// too. So an optional feature is never given up for a later one, or for a shorter chain.
pub fn choose(converters: [Frozen<Converter>], request: Request) -> Chain? {
  claim if result is some(chain) {
    chain.request == request and is_route(chain.steps, converters, essential_goal(request))
  }

  claim if result is none { is_out_of_reach(converters, essential_goal(request)) }

  // No optional feature is given up needlessly.
  claim if result is some(chain) {
    every rival: List<Step> {
      if is_route(rival, converters, essential_goal(request)) {
        every rank in 0..request.optional.size {
          not is_better_at(rank, rival, chain.steps, request.optional)
        }
      }
    }
  }

  // No safe route that keeps as much has fewer steps.
  claim if result is some(chain) {
    every rival: List<Step> {
      if is_route(rival, converters, essential_goal(request))
          and every feature in request.optional {
            if keeps(chain.steps, feature) { keeps(rival, feature) }
          } {
        chain.steps.size <= rival.size
      }
    }
  }

  // Each optional feature that the chain keeps is in `kept`, so a stand-in has to keep it too.
  claim if result is some(chain) {
    every feature in request.optional {
      if keeps(chain.steps, feature) { chain.kept.has(feature) }
    }
  }

  var goal = essential_goal(request)
  var steps = try route.shortest(converters, goal)
  for done, feature in request.optional {
    invariant goal.features.first_items(request.essential.size) == request.essential
    invariant is_shortest(steps, converters, goal)
    invariant every kept in goal.features {
      request.essential.has(kept) or request.optional[..done].has(kept)
    }

    invariant every rank in 0..done {
      goal.features.has(request.optional[rank])
        or is_unaffordable(rank, goal.features, converters, request)
    }

    goal.features.push(feature)
    if steps.all(step => step.converter.preserves.has(feature)) { continue }
    match route.shortest(converters, goal) {
      some(better) => steps = better
      none => _ = goal.features.pop()
    }
  }

  Chain { request, steps, kept: goal.features }
}

// Any safe route that keeps the optional feature at `rank` loses an earlier one that's in `kept`.
spec fn is_unaffordable(
  rank: Int,
  kept: [Feature],
  converters: [Frozen<Converter>],
  request: Request,
) -> Bool {
  0 <= rank < request.optional.size and every rival: List<Step> {
    if is_route(rival, converters, essential_goal(request))
        and keeps(rival, request.optional[rank]) {
      any earlier in 0..rank {
        kept.has(request.optional[earlier]) and not keeps(rival, request.optional[earlier])
      }
    }
  }
}

fn essential_goal(request: Request) -> Goal {
  claim result.from == request.from and result.to == request.to
  claim result.features == request.essential

  Goal { from: request.from, to: request.to, features: request.essential }
}

// `converter` could take the step at `index`, and lose nothing that the chain keeps.
pub spec fn can_stand_in(chain: Chain, index: Int, converter: Converter) -> Bool {
  chain.steps.get(index) is some(step)
    and converter.accepts.has(step.from)
    and converter.produces.has(step.to)
    and every feature in chain.kept { converter.preserves.has(feature) }
}

// The two chains differ at most in their converters. So each keeps all that the other promised to.
pub spec fn follows_plan(chain: Chain, plan: Chain) -> Bool {
  chain.request == plan.request
    and chain.kept == plan.kept
    and chain.steps.size == plan.steps.size
    and every at, step in chain.steps {
      step.from == plan.steps[at].from and step.to == plan.steps[at].to
    }
}

pub fn Chain.allows(self, index: Size, converter: Converter) -> Bool {
  claim result == can_stand_in(self, index, converter)

  step = @steps[index]
  converter.accepts.has(step.from)
    and converter.produces.has(step.to)
    and converter.preserves_all(@kept)
}

pub fn Chain.assign(edit self, index: Size, converter: Frozen<Converter>) {
  proved require can_stand_in(self, index, converter)
  claim follows_plan(self, old self)
  claim every at, step in @steps {
    identical(step.converter, if at == index { converter } else { (old @steps)[at].converter })
  }

  @steps[index].converter = converter
  proof route.only_formats_lead(old @steps, @steps, @request.from, @request.to)
}

// A caller has to hear of a feature's loss if it named the feature as optional. If it named none,
// it has to hear of any that one of `converters` declares.
spec fn is_watched(feature: Feature, request: Request, converters: [Frozen<Converter>]) -> Bool {
  if request.optional.is_empty() {
    any converter in converters { converter.preserves.has(feature) }
  } else {
    request.optional.has(feature)
  }
}

spec fn is_in_byte_order(features: [Feature]) -> Bool {
  every later in 0..features.size {
    every earlier in 0..later { features[earlier] < features[later] }
  }
}

// A step's offer loses the feature, or a converter has reported it lost from this document.
pub spec fn Chain.loses(self, feature: Feature, reported: Set<Feature>) -> Bool {
  not keeps(@steps, feature) or reported.has(feature)
}

pub spec fn Chain.loses_exactly(
  self,
  lost: [Feature],
  converters: [Frozen<Converter>],
  reported: Set<Feature>,
) -> Bool {
  (not @request.optional.is_empty() or is_in_byte_order(lost)) and every feature: Feature {
    lost.has(feature) == (is_watched(feature, @request, converters) and @loses(feature, reported))
  }
}

pub fn Chain.preserves(self, feature: Feature) -> Bool {
  claim result == keeps(@steps, feature)

  @steps.all(step => step.converter.preserves.has(feature))
}

// The optional features that the chain loses or that were reported lost, in the caller's order. If
// the caller named none, it's such features of all that `converters` declare.
pub fn Chain.lost(self, converters: [Frozen<Converter>], reported: Set<Feature>) -> List<Feature> {
  claim @loses_exactly(result, converters, reported)

  // A caller is never left believing that it has a feature that it named, if that's reported lost.
  claim every feature in @request.optional {
    if reported.has(feature) { result.has(feature) }
  }

  if @steps.is_empty() and reported.is_empty() { return [] }
  var lost = if @request.optional.is_empty() { declared_by(converters) } else { @request.optional }
  lost.retain(feature => not @preserves(feature) or reported.has(feature))
  lost
}

fn declared_by(converters: [Frozen<Converter>]) -> List<Feature> {
  claim is_in_byte_order(result)
  claim every feature: Feature {
    result.has(feature) == any converter in converters { converter.preserves.has(feature) }
  }

  var declared = Set<Feature>()
  for done, converter in converters {
    invariant every feature: Feature {
      declared.has(feature) == any earlier in converters[..done] { earlier.preserves.has(feature) }
    }

    declared.add_all(converter.preserves)
  }

  declared.keys().sorted()
}
