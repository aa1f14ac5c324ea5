// What it means for demands to be forced, and the check of that on every call. These look like the
// search and like each other, but are kept apart so that one slip can't change both.

part of trail

// The demand is a planned minimum, or exactly what declared limits make of the demand before it.
pub spec fn is_forced(demand: Demand, before: Demand, model: Model, bounds: [Bounds]) -> Bool {
  (records, earlier) = (demand.records.value(), before.records.value())
  records > 0 and match demand.basis {
    :planned_minimum => model.types.position(demand.name) is some(number)
      and bounds.get(number) is some(planned)
      and records == planned.min()
    :ratio(step) => is_across(demand, step.value, before, model)
      and step.max is some(max)
      and (records - 1) * max < earlier * step.min <= records * max
    :partners(step) => is_across(demand, step.value, before, model)
      and earlier > 0
      and records == step.min + Int(step.from == step.to)
    :multiple(multiple) => demand.name == before.name
      and multiple.is_forced(demand.name, model)
      and divides(multiple.stride.value(), records)
      and records - multiple.stride.value() < earlier <= records
  }
}

// The demands start at a planned minimum, and each is forced by the one before it.
pub spec fn is_chain(chain: [Demand], model: Model, bounds: [Bounds]) -> Bool {
  every at, demand in chain {
    (demand.basis is :planned_minimum) == (at == 0)
      and is_forced(demand, chain[max(at - 1, 0)], model, bounds)
  }
}

spec fn Demands.is_sound_at(self, at: Int, model: Model, bounds: [Bounds]) -> Bool {
  @trail.get(at) is some(traced)
    and (if traced.demand.basis is :planned_minimum {
      traced.before == at
    } else {
      traced.before < at
    })
    and is_forced(traced.demand, @trail[traced.before].demand, model, bounds)
}

pub spec fn Demands.are_sound(self, model: Model, bounds: [Bounds]) -> Bool {
  opaque

  (every at in 0..@trail.size { @is_sound_at(at, model, bounds) })
    and @latest.size == model.types.size
    and every number, place in @latest {
      if place is some(at) {
        at < @trail.size and @trail[at].demand.name == model.types.key_at(number)
      }
    }
}

pub fn Demands.follow_from(self, model: Model, bounds: [Bounds]) -> Bool {
  claim if result { @are_sound(model, bounds) }

  if not @multiples.all((name, multiple) => multiple.follows_from(name, model)) { return false }
  for at, traced in @trail {
    is_start = traced.demand.basis is :planned_minimum
    if traced.before > at or (traced.before == at) != is_start { return false }
    if not follows_from(traced.demand, @trail[traced.before].demand, model, bounds, @multiples) {
      return false
    }
  }

  for number, place in @latest {
    if place is some(at) and @trail[at].demand.name != model.types.key_at(number) { return false }
  }

  @latest.size == model.types.size
}

// Checks one step against the model and the planned bounds alone, without trusting the search.
fn follows_from(
  demand: Demand,
  before: Demand,
  model: Model,
  bounds: [Bounds],
  multiples: Map<Text, Frozen<Multiple>>,
) -> Bool {
  proved require every name, multiple in multiples { multiple.is_forced(name, model) }
  claim if result { is_forced(demand, before, model, bounds) }

  not demand.records.is_zero() and match demand.basis {
    :planned_minimum => model.types.position(demand.name) is some(number)
      and demand.records == nat(bounds[number].min())
    :ratio(step) => is_across(demand, step.value, before, model)
      and step.max is some(max)
      and max >= 1
      and demand.records == ceil_div(before.records.mul(nat(step.min)), nat(max))
    :partners(step) => is_across(demand, step.value, before, model)
      and not before.records.is_zero()
      and demand.records == step.partners()
    :multiple(multiple) => demand.name == before.name
      and multiples.get(demand.name) == multiple
      and demand.records == ceil_div(before.records, multiple.stride).mul(multiple.stride)
  }
}

fn is_across(demand: Demand, step: Step, before: Demand, model: Model) -> Bool {
  step.is_declared_in(model) and step.from == before.name and step.to == demand.name
}
