// Shows that the numbers of records in any data with plain links are a rival to a suggestion, and
// so no smaller than one that's called the smallest.

part of proved

spec fn links_to_partner(links: [Link], end: End, record: Int, partner: Int) -> Int {
  links.count(link => record_at(link, end) == record and partner_at(link, end) == partner)
}

spec fn links_to_partners_below(links: [Link], end: End, record: Int, limit: Int) -> Int {
  links.count(link => record_at(link, end) == record and 0 <= partner_at(link, end) < limit)
}

spec fn partner_at(link: Link, end: End) -> Int {
  if end is :first { link.second } else { link.first }
}

proof fn one_more_partner(links: [Link], end: End, record: Int, partner: Int) {
  require partner >= 0
  claim links_to_partners_below(links, end, record, partner + 1)
    == links_to_partners_below(links, end, record, partner)
      + links_to_partner(links, end, record, partner)
}

// Record 0 has no more links than there are partners, among which it may not count itself.
proof fn links_need_partners(links: [Link], end: End, partners: Int, is_one_type: Bool) {
  require are_distinct(links), partners >= 0
  require if is_one_type {
    every link in links { link.first != link.second }
  }

  claim links_to_partners_below(links, end, 0, partners)
    <= partners - Int(is_one_type and partners > 0)
  decreases partners

  if partners > 0 {
    links_need_partners(links, end, partners - 1, is_one_type)
    one_more_partner(links, end, 0, partners - 1)

    // No link is repeated, so each partner accounts for at most one.
    prove links_to_partner(links, end, 0, partners - 1) <= 1
  }
}

proof fn plain_data_meets_step(model: Model, dataset: Dataset, step: Step) {
  require obeys(dataset, model), has_plain_links(dataset, model), step.is_declared_in(model)
  claim step_is_met(step, population(dataset, step.from), population(dataset, step.to))

  links = links_in(dataset, step.relationship)
  partners = population(dataset, step.to)
  declared_step_holds(model, dataset, step)
  if population(dataset, step.from) > 0 {
    links_need_partners(links, step.end, partners, step.from == step.to)
    prove link_count(links, step.end, 0) >= step.min
  }
}

spec fn rival_from(dataset: Dataset, model: Model) -> Rival {
  opaque

  claim every name in model.types { result.count_of(name, model) == population(dataset, name) }

  Rival { counts: model.types.keys().map(name => population(dataset, name)) }
}

proof fn plain_data_is_a_rival(model: Model, dataset: Dataset) {
  require obeys(dataset, model), has_plain_links(dataset, model)
  claim rival_from(dataset, model).meets_steps(model)

  rival = rival_from(dataset, model)
  prove every step: Step {
    if step.is_declared_in(model) {
      step_is_met(step, rival.count_of(step.from, model), rival.count_of(step.to, model))
    }
  } by {
    plain_data_meets_step(model, dataset, step)
  }
}

proof fn plain_data_is_no_smaller(model: Model, dataset: Dataset, populations: Populations) {
  require obeys(dataset, model), has_plain_links(dataset, model)
  require has_fewest_records(populations, model)
  require are_fewest_links(populations.links, populations.records, model)
  require every name in model.types {
    if populations.has_records(name) { population(dataset, name) > 0 }
  }

  claim is_no_smaller(dataset, populations, model)

  plain_data_is_a_rival(model, dataset)
  fewer_records_need_fewer_links(model, dataset, populations)
}

proof fn fewer_records_need_fewer_links(model: Model, dataset: Dataset, populations: Populations) {
  require obeys(dataset, model), are_fewest_links(populations.links, populations.records, model)
  require every name in model.types {
    count_in(populations.records, name) <= population(dataset, name)
  }

  claim is_no_smaller(dataset, populations, model)

  prove every name, relationship in model.relationships {
    least_total(relationship, populations.records) <= links_in(dataset, name).size
  } by {
    links = links_in(dataset, name)
    total_within_bounds(
      relationship.first,
      :first,
      population(dataset, relationship.first.each),
      links,
    )
    total_within_bounds(
      relationship.second,
      :second,
      population(dataset, relationship.second.each),
      links,
    )
  }
}

// The types that have records in some data are self-sufficient.
proof fn needed_types_have_records(model: Model, dataset: Dataset, wanted: [Text]) {
  require obeys(dataset, model), has_records_of(dataset, wanted)
  require every name in wanted { model.types.has(name) }
  claim every name in model.types {
    if is_needed(name, wanted, model) { population(dataset, name) > 0 }
  }

  populated = model.types.keys().filter(name => population(dataset, name) > 0)
  prove every name in model.types { populated.has(name) == (population(dataset, name) > 0) }
  prove every name, relationship in model.relationships {
    first = population(dataset, relationship.first.each)
    second = population(dataset, relationship.second.each)
    (if first > 0 and relationship.first.has.min() > 0 { second > 0 })
      and if second > 0 and relationship.second.has.min() > 0 { first > 0 }
  } by {
    links = links_in(dataset, name)
    total_within_bounds(
      relationship.first,
      :first,
      population(dataset, relationship.first.each),
      links,
    )
    total_within_bounds(
      relationship.second,
      :second,
      population(dataset, relationship.second.each),
      links,
    )
  }

  prove is_self_sufficient(populated, model)
}
