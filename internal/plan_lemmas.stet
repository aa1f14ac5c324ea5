// Passes between real data that meets a plan, and the numbers of records that the searches speak
// of.

part of proved

proof fn planned_data_is_a_rival(
  model: Model,
  plan: [Planned],
  bounds: [Bounds],
  dataset: Dataset,
) {
  require stand_for(bounds, plan, model), meets_minimums(dataset, model, plan)

  spec rival = rival_from(dataset, model)
  claim rival.meets_steps(model) and reaches_minimums(rival, bounds)
  claim if meets_plan(dataset, model, plan) { keeps_maximums(rival, bounds) }
  claim every number in 0..model.types.size {
    rival.count(number) == population(dataset, model.types.key_at(number))
  }

  plain_data_is_a_rival(model, dataset)
}

proof fn planned_data_is_no_smaller(
  model: Model,
  plan: [Planned],
  bounds: [Bounds],
  dataset: Dataset,
  populations: Populations,
) {
  require stand_for(bounds, plan, model), meets_minimums(dataset, model, plan)
  require suit_plan(populations, model, bounds)
  claim has_only_needed(populations, dataset, model)

  planned_data_is_a_rival(model, plan, bounds, dataset)
  if populations.are_smallest { fewer_records_need_fewer_links(model, dataset, populations) }
}

// The fewest links that two types' numbers of records allow, dealt out to those records.
spec fn fewest_dealt(relationship: Relationship, first: Int, second: Int) -> [Link] {
  opaque

  total = max(relationship.first.has.min() * first, relationship.second.has.min() * second)
  if relationship.first.each == relationship.second.each {
    links_within(first, total)
  } else {
    links_between(first, second, total, total)
  }
}

// What a relationship's two steps ask of its sides' numbers of records.
spec fn side_is_met(near: Side, far: Side, own: Int, others: Int) -> Bool {
  (if own > 0 and near.has.min() > 0 { others >= near.has.min() + Int(near.each == far.each) })
    and if far.has.max() is some(max) { near.has.min() * own <= max * others }
}

proof fn fewest_dealt_obey(relationship: Relationship, first: Int, second: Int) {
  require first >= 0, second >= 0
  require relationship.first.has.is_valid(), relationship.second.has.is_valid()
  require if relationship.first.each == relationship.second.each { first == second }
  require side_is_met(relationship.first, relationship.second, first, second)
  require side_is_met(relationship.second, relationship.first, second, first)

  spec links = fewest_dealt(relationship, first, second)
  claim side_obeys(relationship.first, :first, first, links)
  claim side_obeys(relationship.second, :second, second, links)
  claim are_plain(links, relationship)

  total = max(relationship.first.has.min() * first, relationship.second.has.min() * second)
  if relationship.first.each == relationship.second.each {
    links_within_obey(relationship, first, total)
  } else {
    links_between_obey(relationship, first, second, total)
  }
}

proof fn rival_meets_side(rival: Rival, model: Model, name: Text, end: End) {
  require rival.meets_steps(model), model.relationships.has(name)

  spec near = model.relationships[name].side(end)
  spec far = model.relationships[name].side(end.other())
  claim side_is_met(near, far, rival.count_of(near.each, model), rival.count_of(far.each, model))

  step = Step {
    relationship: name,
    end,
    from: near.each,
    min: near.has.min(),
    to: far.each,
    max: far.has.max(),
  }

  prove if step.min >= 1 { step.is_declared_in(model) }
}

spec fn data_of(rival: Rival, model: Model) -> Dataset {
  opaque

  Dataset {
    tables: model.types.keys()
      .map(name => Table { type_name: name, records: rival.count_of(name, model) }),
    link_tables: model.relationships.entry_list().map(entry => {
      first = rival.count_of(entry.value.first.each, model)
      second = rival.count_of(entry.value.second.each, model)
      LinkTable { relationship: entry.key, links: fewest_dealt(entry.value, first, second) }
    }),
  }
}

proof fn rival_is_plain_data(rival: Rival, model: Model) {
  require rival.meets_steps(model)

  spec dataset = data_of(rival, model)
  claim obeys(dataset, model) and has_plain_links(dataset, model)
  claim every name in model.types { population(dataset, name) == rival.count_of(name, model) }

  prove every name in model.types { population(dataset, name) == rival.count_of(name, model) }
  prove every name, relationship in model.relationships {
    links = links_in(dataset, name)
    side_obeys(relationship.first, :first, population(dataset, relationship.first.each), links)
      and side_obeys(
        relationship.second,
        :second,
        population(dataset, relationship.second.each),
        links,
      )
      and are_plain(links, relationship)
  } by {
    rival_meets_side(rival, model, name, :first)
    rival_meets_side(rival, model, name, :second)
    first = rival.count_of(relationship.first.each, model)
    second = rival.count_of(relationship.second.each, model)
    fewest_dealt_obey(relationship, first, second)
  }
}

proof fn data_can_have(model: Model, plan: [Planned], bounds: [Bounds], number: Int, records: Int) {
  require stand_for(bounds, plan, model), 0 <= number < model.types.size
  require can_have(model, bounds, number, records)
  claim any dataset: Dataset {
    meets_plan(dataset, model, plan) and population(dataset, model.types.key_at(number)) >= records
  }

  prove every rival: Rival {
    if rival.meets_steps(model)
        and reaches_minimums(rival, bounds)
        and keeps_maximums(rival, bounds) {
      meets_plan(data_of(rival, model), model, plan)
        and population(data_of(rival, model), model.types.key_at(number)) == rival.count(number)
    }
  } by {
    if rival.meets_steps(model) { rival_is_plain_data(rival, model) }
  }
}

proof fn data_heeds_empty_types(model: Model, dataset: Dataset) {
  require obeys(dataset, model)
  claim heeds_empty_types(rival_from(dataset, model), model)

  prove every empty: EmptyType {
    if empty.follows_from(model) { rival_from(dataset, model).count_of(empty.name, model) == 0 }
  } by {
    if empty.follows_from(model) { explained_type_is_empty(model, dataset, empty) }
  }
}

proof fn most_holds_of_data(
  model: Model,
  plan: [Planned],
  bounds: [Bounds],
  most: Most,
  number: Int,
) {
  require stand_for(bounds, plan, model), 0 <= number < model.types.size
  require is_most(most, number, model, bounds)

  spec name = model.types.key_at(number)
  claim is_true_most(most, name, model, plan)

  match most {
    :records(count) => {
      data_can_have(model, plan, bounds, number, count.value())
      prove every dataset: Dataset {
        if meets_plan(dataset, model, plan) { population(dataset, name) <= count.value() }
      } by {
        if meets_plan(dataset, model, plan) {
          planned_data_is_a_rival(model, plan, bounds, dataset)
          data_heeds_empty_types(model, dataset)
        }
      }
    }
    :no_limit => {
      prove every goal: Goal {
        any dataset: Dataset {
          meets_plan(dataset, model, plan) and population(dataset, name) >= goal.records
        }
      } by {
        data_can_have(model, plan, bounds, number, goal.records)
      }
    }
    :not_known => {}
  }
}
