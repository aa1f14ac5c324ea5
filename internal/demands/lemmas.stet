// Shows that demands which pass the check hold of every rival, and that their chains are exact.

part of trail

proof fn demand_is_met(demands: Demands, at: Int, model: Model, bounds: [Bounds], rival: Rival) {
  require demands.are_sound(model, bounds), 0 <= at < demands.trail.size
  require rival.meets_steps(model), reaches_minimums(rival, bounds)

  spec demand = demands.trail[at].demand
  claim demand.records.value() <= rival.count_of(demand.name, model)

  decreases at

  prove demands.is_sound_at(at, model, bounds)
  if demand.basis is not :planned_minimum {
    demand_is_met(demands, demands.trail[at].before, model, bounds, rival)
  }

  // The rival meets the demand before, and the limits that lead from there to this one.
  if demand.basis is :ratio(step) | :partners(step) {
    prove step_is_met(step.value, rival.count_of(step.from, model), rival.count_of(step.to, model))
  }

  // A multiple's limits make the rival's own records a multiple of the stride.
  if demand.basis is :multiple(multiple) {
    prove divides(multiple.stride.value(), rival.count_of(demand.name, model))
  }
}

pub proof fn demands_are_met(demands: Demands, model: Model, bounds: [Bounds], rival: Rival) {
  require demands.are_sound(model, bounds)
  require rival.meets_steps(model), reaches_minimums(rival, bounds)
  claim every number in 0..model.types.size { demands.count(number) <= rival.count(number) } by {
    if demands.latest[number] is some(at) { demand_is_met(demands, at, model, bounds, rival) }
  }
}

pub proof fn chains_are_sound(demands: Demands, type_number: Size, model: Model, bounds: [Bounds]) {
  require demands.are_sound(model, bounds), demands.count(type_number) > 0
  claim if demands.chain_to(type_number) returns chain {
    is_chain(chain, model, bounds)
      and chain.last() is some(last)
      and last.name == model.types.key_at(type_number)
      and last.records.value() == demands.count(type_number)
  }
}
