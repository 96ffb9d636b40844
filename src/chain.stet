// Chooses the chain of converters for a request, and says what it loses.
import ./route { Goal, Step, is_out_of_reach, is_route, leads }
import ./terms { Converter, Feature, Request }

// `kept` has the essential features, and the optional ones that the chain was chosen to keep.
pub type Chain {
  pub readonly request: Request,
  pub readonly steps: List<Step>,
  kept: List<Feature>,
}
  claim leads(@steps, @request.from, @request.to)
  claim every step in @steps {
    step.converter.accepts.has(step.from) and step.converter.produces.has(step.to)
  }
  claim every feature in @request.essential { @kept.has(feature) }

  // No chain exists, and so none can be used, with a step that loses an essential feature.
  claim every step in @steps {
    every feature in @request.essential { step.converter.preserves.has(feature) }
  }

// Starts from the essential features, and adds each optional one in turn if some route can keep it
// too. So an optional feature is never given up for a later one, or for a shorter chain.
pub fn choose(converters: [Frozen<Converter>], request: Request) -> Chain? {
  claim if result is some(chain) {
    chain.request == request and is_route(chain.steps, converters, essential_goal(request))
  }

  claim if result is none { is_out_of_reach(converters, essential_goal(request)) }

  var goal = essential_goal(request)
  var steps = try route.shortest(converters, goal)
  for feature in request.optional {
    invariant goal.features.first_items(request.essential.size) == request.essential

    goal.features.push(feature)
    match route.shortest(converters, goal) {
      some(better) => steps = better
      none => _ = goal.features.pop()
    }
  }

  Chain { request, steps, kept: goal.features }
}

fn essential_goal(request: Request) -> Goal {
  claim result.from == request.from and result.to == request.to
  claim result.features == request.essential

  Goal { from: request.from, to: request.to, features: request.essential }
}

// Whether `converter` could take the step at `index`, and lose nothing that the chain keeps.
pub fn Chain.allows(self, index: Size, converter: Converter) -> Bool {
  step = @steps[index]
  converter.accepts.has(step.from)
    and converter.produces.has(step.to)
    and converter.preserves_all(@kept)
}

pub fn Chain.assign(edit self, index: Size, converter: Frozen<Converter>) {
  require @allows(index, converter)

  @steps[index].converter = converter
  proof route.only_formats_lead(old @steps, @steps, @request.from, @request.to)
}

// The optional features that the chain loses, in the caller's order.
pub fn Chain.lost(self) -> List<Feature> {
  claim every feature: Feature {
    result.has(feature)
      == (@request.optional.has(feature)
        and any step in @steps { not step.converter.preserves.has(feature) })
  }

  @request.optional.filter(feature => not @steps.all(step => step.converter.preserves.has(feature)))
}
