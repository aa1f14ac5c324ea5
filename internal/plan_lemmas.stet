// Passes between real data that meets a plan, and the numbers of records that the searches speak
// of.

part of proved

proof fn planned_data_is_a_rival(
  model: Model,
  plan: [Planned],
  bounds: [Bounds],
  dataset: Dataset,
) {
  require stand_for(bounds, plan, model), meets_minimums(dataset, model, plan)

  spec rival = rival_from(dataset, model)
  claim rival.meets_steps(model) and reaches_minimums(rival, bounds)
  claim if meets_plan(dataset, model, plan) { keeps_maximums(rival, bounds) }
  claim every number in 0..model.types.size {
    rival.count(number) == population(dataset, model.types.key_at(number))
  }

  plain_data_is_a_rival(model, dataset)
  prove every number in 0..model.types.size {
    rival.count(number) == rival.count_of(model.types.key_at(number), model)
  }
}

proof fn planned_data_is_no_smaller(
  model: Model,
  plan: [Planned],
  bounds: [Bounds],
  dataset: Dataset,
  populations: Populations,
) {
  require stand_for(bounds, plan, model), meets_minimums(dataset, model, plan)
  require suit_plan(populations, model, bounds)
  claim has_only_needed(populations, dataset, model)

  planned_data_is_a_rival(model, plan, bounds, dataset)
  if populations.are_smallest { fewer_records_need_fewer_links(model, dataset, populations) }
}
