// The minimums and maximums that no record can ever have, and why.

import ./chain { Chain, explained }
import ./empty_types { EmptyType }
import ./model { End, Model, Role, Side }
import ./network { Network, number_of }
import ./routes { Routes }
import ./side_words { SideWords, link_or_links }
import ./survey { Survey }
import ./tight_sets { TightSets }

pub type Limit = minimum | maximum

pub type Cause =
  // The relationship is on a cycle whose ratios multiply to exactly 1. One link more than a step's
  // minimum, or one fewer than its maximum, would make the cycle a contradiction.
  | tight_cycle(Frozen<Chain>)
  // There's nothing to link to.
  | other_type_is_empty(EmptyType)
  // This is the relationship's other side, whose maximum is 0.
  | other_side_allows_none(Side)

// Every record on this side of the relationship has `forced_count` links, so none reaches `limit`.
// A side with no maximum counts as not reaching it.
pub data UnreachableLimit {
  relationship: Text,
  end: End,
  side: Side,
  limit: Limit,
  forced_count: Int,
  cause: Cause,
  // The role of the relationship's other side, which a headline mustn't be taken to mean.
  other_role: Role? = none,
}

pub UnreachableLimit is Shown {
  fn text(self) -> Text { explained(@headline(), @reason()) }
}

pub fn UnreachableLimit.reason(self) -> Text {
  match @cause {
    :tight_cycle(cycle) => "{cycle.value}"
    :other_type_is_empty(empty) => "{empty}"
    :other_side_allows_none(other) =>
      "Each {other.each} has at most {@side_words().opposite().count(0, @side.each)}."
  }
}

pub fn UnreachableLimit.headline(self) -> Text {
  missed = match (@limit, @side.has.max()) {
    (:minimum, _) => "never its minimum of {@side.has.min()}"
    (:maximum, some(max)) => "never its maximum of {max}"
    (:maximum, none) => "though it has no maximum"
  }

  links = @side_words().count(@forced_count, link_or_links(@forced_count))
  "In {@relationship}, each {@side.each} always has {links}, {missed}."
}

// Only the cause names the other side's type. A field for it would break callers' patterns.
fn UnreachableLimit.side_words(self) -> SideWords {
  is_self_relationship = match @cause {
    // A step from a type to itself is always a whole cycle, so there's no need to look further.
    :tight_cycle(cycle) => cycle.steps[0].from == cycle.steps[0].to
    :other_type_is_empty(empty) => empty.name == @side.each
    :other_side_allows_none(other) => other.each == @side.each
  }

  SideWords { end: @end, role: @side.role, other_role: @other_role, is_self_relationship }
}

// Checks the explanation against the model alone, without trusting the search that found it.
pub fn UnreachableLimit.follows_from(self, model: Model) -> Bool {
  relationship = model.relationships.get(@relationship) else return false
  other_side = relationship.side(@end.other())
  if @side != relationship.side(@end) or @side.has.max() == @side.has.min() { return false }
  if @other_role != other_side.role { return false }

  // A step holds the side that it leaves to its minimum, and the one it enters to its maximum.
  (held_at, step_end) = match @limit {
    :maximum => (some(@side.has.min()), @end)
    :minimum => (@side.has.max(), @end.other())
  }

  held_at == @forced_count and match @cause {
    :tight_cycle(cycle) => cycle.is_tight()
      and cycle.is_declared_in(model)
      and cycle.steps.any(step => step.relationship == @relationship and step.end == step_end)
    :other_type_is_empty(empty) =>
      @forced_count == 0 and empty.name == other_side.each and empty.follows_from(model)
    :other_side_allows_none(side) =>
      @forced_count == 0 and side == other_side and side.has.max() == 0
  }
}

// The limits of a type that's empty are left out, since they'd only repeat that it is.
pub fn find_unreachable_limits(survey: Survey, tight_sets: TightSets) -> List<UnreachableLimit> {
  Survey { model, network, why_empty, .. } = survey
  var cycles = TightCycles.of(network, tight_sets, why_empty)
  var found = List<UnreachableLimit>()
  for name, relationship in model.relationships {
    for end in End.all {
      side = relationship.side(end)
      other_side = relationship.side(end.other())
      if why_empty[number_of(model, side.each)] is not none { continue }
      if side.has.max() == side.has.min() { continue }

      (limit, forced_count, cause): (Limit, Int, Cause) = if other_side.has.max() == 0 {
        (:maximum, 0, :other_side_allows_none(other_side))
      } else if why_empty[number_of(model, other_side.each)] is some(empty) {
        (:maximum, 0, :other_type_is_empty(empty))
      } else if cycles.through(network, name, end) is some(cycle) {
        (:maximum, side.has.min(), :tight_cycle(cycle))
      } else if side.has.max() is some(max)
          and cycles.through(network, name, end.other()) is some(cycle) {
        (:minimum, max, :tight_cycle(cycle))
      } else {
        continue
      }

      found.push(UnreachableLimit {
        relationship: name,
        end,
        side,
        limit,
        forced_count,
        cause,
        other_role: other_side.role,
      })
    }
  }

  found
}

// The cycles whose ratios multiply to exactly 1.
type TightCycles {
  routes: Routes,
  // The tight arcs that lie on a cycle of them, by relationship and end, and by the types they
  // join.
  arc_across: Map<(Text, End), Size>,
  arc_between: Map<(Int, Int), Size>,
  // By arc number. Arcs share the cycles that were already found, or a ring would be built once for
  // each of its arcs.
  known: List<Frozen<Chain>?>,
}

// A set is either all empty or not at all, and an empty one's cycles are never asked for.
fn TightCycles.of(network: Network, tight_sets: TightSets, why_empty: [EmptyType?]) -> TightCycles {
  var arc_across = Map<(Text, End), Size>(), arc_between = Map<(Int, Int), Size>()
  var edges = List<(Int, Int)>()
  for number, arc in network.arcs {
    if tight_sets.is_on_cycle[number] and why_empty[arc.from] is none {
      arc_across[(arc.step.relationship, arc.step.end)] = number
      arc_between[(arc.from, arc.to)] = number
      edges.push((arc.from, arc.to))
    }
  }

  routes = Routes(network.type_count, edges)
  TightCycles { routes, arc_across, arc_between, known: List.filled(network.arcs.size, none) }
}

// Returns a tight cycle that crosses a relationship from the given end, if there is one.
fn TightCycles.through(edit self, network: Network, relationship: Str, end: End) -> Frozen<Chain>? {
  first = try @arc_across.get((relationship, end))
  if @known[first] is some(cycle) { return cycle }

  arc = network.arcs[first]
  way_back = @routes.shortest(arc.to, arc.from) else panic("the arc's ends are in one component")
  numbers = [first] + way_back.map(edge => @arc_between[edge])
  cycle = network.chain(numbers)
  for number in numbers {
    if @known[number] is none { @known[number] = cycle }
  }

  cycle
}
