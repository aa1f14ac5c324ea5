// Pins where each search is first cut short, since a small change to a budget or to the order of
// visits would quietly change which models get full answers.

import ../cardinality { Model, analyze }
import ../internal/samples { printed }
import ./builders { link, link_nearly_tight, numbered_types }

// The work grows with `n`. Spokes make the group larger, and many of them make its visits dearer.
fn restless(n: Int, spokes: Int) -> Model {
  var model = numbered_types(3 + spokes)
  link_nearly_tight(edit model, 0, 1, n)
  link(edit model, 2, :at_least(n + 1), 0, :any_number)
  for spoke in 3..3 + spokes {
    link(edit model, spoke % 2, :between(1, 5), spoke, :between(1, 1 + spoke % 4))
  }

  model
}

test "sizing is cut short from just this point" {
  (spokes, first) = each((0, 10_202), (40, 1161))
  n = each(first - 1, first)
  expect analyze(restless(n, spokes)).populations.are_smallest == (n < first)
}

test "so is the search for what a plan's minimums force" {
  (spokes, first) = each((0, 5202), (40, 598))
  n = each(first - 1, first)
  text = printed(restless(n, spokes), [("T0", :exactly(n + 1))])
  expect text.contains("More may be needed") == (n == first)
}

test "so is the search for a plan's most records" {
  (spokes, first) = each((0, 5204), (40, 341))
  n = each(first - 1, first)
  text = printed(restless(n, spokes), [("T0", :at_most(2 * n - 3))])
  expect text.contains("not known") == (n == first)
}
