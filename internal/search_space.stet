// What the three searches for numbers of records work from. sizing.stet finds the smallest
// populations, demands/search.stet what a plan's minimums force, and ceilings.stet what its
// maximums allow.
//
// It's apart from the survey so that a call that fails over an empty type doesn't pay for strides.

import ./balance { Balance }
import ./model { Model }
import ./multiples/strides { Strides }
import ./network { Arc, Network }
import ./survey { Survey }
import ./tight_sets { TightSets }

pub type SearchSpace {
  pub readonly model: read Model,
  pub readonly network: read Network,
  pub readonly balance: read Balance,
  pub readonly tight_sets: TightSets,
  pub readonly strides: Strides,
}
  claim @network.describes(@model) and @strides.are_forced(@network)

pub fn SearchSpace.of(survey: Survey) -> SearchSpace {
  claim identical(result.model, survey.model)

  Survey { model, network, balance, .. } = survey
  tight_sets = TightSets.of(network, balance)
  strides = Strides.of(network, balance, tight_sets)
  SearchSpace { model, network, balance, tight_sets, strides }
}

// A search settles one group at a time. `Network.groups` says how they're numbered.
pub fn SearchSpace.group_count(self) -> Size { @balance.groups.count }

pub fn SearchSpace.members(self, group: Size) -> [u32] { @balance.groups.members(group) }

pub fn SearchSpace.is_within_group(self, arc: Arc) -> Bool {
  @balance.groups.labels[arc.from] == @balance.groups.labels[arc.to]
}
