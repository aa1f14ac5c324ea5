import ../cardinality { Bounds, Model, Populations, analyze, populations_for }
import ../internal/samples { model_of, random_model, slow_ring, teams }
import ./builders { link, link_nearly_tight }

test "a contradiction is written once, under the types on it" {
  expect "{analyze(teams(:at_least(3)))}" == """
    Team must be empty.
    Person must be empty.
      In membership, each Team has at least 3 Person and each Person has at most 1 Team, so 3 × Team ≤ 1 × Person.
      In leadership, each Person has at least 1 Team and each Team has at most 1 Person, so 1 × Person ≤ 1 × Team.
      That gives 3 × Team ≤ 1 × Team, which only holds if there's no Team.

    No type can have any records.
    """
}

test "a tight cycle is written once, under the limits that it puts out of reach" {
  model = model_of([("mentoring", "Tutor", :between(2, 4), "Tutor", :at_most(2))])
  expect "{analyze(model)}" == """
    In mentoring, each Tutor always has 2 outgoing links, never its maximum of 4.
    In mentoring, each Tutor always has 2 incoming links, never its minimum of 0.
      In mentoring, each Tutor has at least 2 outgoing links and each Tutor has at most 2 incoming links, so 2 × Tutor ≤ 2 × Tutor.
      That gives 2 × Tutor ≤ 2 × Tutor, so a single link away from any of these limits would break it.

    These populations work.
      Records: Tutor 3
      Links: mentoring 6
    """
}

test "two tight cycles from one type each explain their own limits" {
  model = model_of([
    ("mentoring", "Tutor", :between(2, 4), "Tutor", :exactly(2)),
    ("review", "Tutor", :between(1, 3), "Tutor", :exactly(1)),
  ])

  expect "{analyze(model)}" == """
    In mentoring, each Tutor always has 2 outgoing links, never its maximum of 4.
      In mentoring, each Tutor has at least 2 outgoing links and each Tutor has at most 2 incoming links, so 2 × Tutor ≤ 2 × Tutor.
      That gives 2 × Tutor ≤ 2 × Tutor, so a single link away from any of these limits would break it.

    In review, each Tutor always has 1 outgoing link, never its maximum of 3.
      In review, each Tutor has at least 1 outgoing link and each Tutor has at most 1 incoming link, so 1 × Tutor ≤ 1 × Tutor.
      That gives 1 × Tutor ≤ 1 × Tutor, so a single link away from any of these limits would break it.

    These populations work.
      Records: Tutor 3
      Links: mentoring 6, review 3
    """
}

// Reads a printed report back, as each headline with the indented lines that it stands above.
fn read_findings(text: Str) -> List<(Text, Text)> {
  var findings = List<(Text, Text)>()
  paragraphs = text.split_text("\n\n").list()
  for paragraph in paragraphs[..paragraphs.size - 1] {
    reason = paragraph.lines().filter_map(line => line.strip_prefix("  ")).join("\n")
    for line in paragraph.lines() {
      if not line.starts_with("  ") { findings.push((line, reason)) }
    }
  }

  findings
}

test "a report prints each finding once, above its own reason" {
  for seed in 0..2000 {
    report = analyze(random_model(seed, 8))
    var expected = List<(Text, Text)>()
    for empty in report.empty_types {
      expected.push(
        (
          empty.headline(),
          match empty.path.first() {
            some(step) => "{step.value}"
            none => "{empty.contradiction.value}"
          },
        )
      )
    }

    for found in report.unreachable_limits {
      expected.push(
        (
          found.headline(),
          match found.cause {
            :tight_cycle(cycle) => "{cycle.value}"
            :other_type_is_empty(empty) => empty.headline()
            :other_side_allows_none(other) if other.each == found.side.each => {
              direction = if found.end == :first { "incoming" } else { "outgoing" }
              "Each {other.each} has at most 0 {direction} links."
            }
            :other_side_allows_none(other) => "Each {other.each} has at most 0 {found.side.each}."
          },
        )
      )
    }

    expect read_findings("{report}").sorted() == expected.sorted()
  }
}

fn knock_on_effects() -> Model {
  model_of([
    ("holder", "Badge", :exactly(1), "Guest", :any_number),
    ("visit", "Guest", :at_least(1), "Vault", :exactly(0)),
    ("opens", "Door", :any_number, "Badge", :any_number),
    ("entry", "Door", :at_most(1), "Vault", :exactly(0)),
  ])
}

test "in a report, a knock-on effect points to the finding that it follows from" {
  expect "{analyze(knock_on_effects())}" == """
    Guest must be empty.
      In visit, each Guest has at least 1 Vault and each Vault has at most 0 Guest, so 1 × Guest ≤ 0 × Vault.
      That gives 1 × Guest ≤ 0 × Vault, which only holds if there's no Guest.

    Badge must be empty, because Guest must be.
      In holder, each Badge has at least 1 Guest.

    In opens, each Door always has 0 links, though it has no maximum.
      Badge must be empty, because Guest must be.

    In entry, each Door always has 0 links, never its maximum of 1.
      Each Vault has at most 0 Door.

    These populations work.
      Records: Badge 0, Guest 0, Vault 1, Door 1
      Links: holder 0, visit 0, opens 0, entry 0
    """
}

test "by itself, a finding gives its whole reason" {
  expect "{analyze(knock_on_effects()).unreachable_limits[0]}" == """
    In opens, each Door always has 0 links, though it has no maximum.
      Badge must be empty, because Guest must be.
        In holder, each Badge has at least 1 Guest.
        In visit, each Guest has at least 1 Vault and each Vault has at most 0 Guest, so 1 × Guest ≤ 0 × Vault.
        That gives 1 × Guest ≤ 0 × Vault, which only holds if there's no Guest.
    """
}

test "an empty model has nothing to list" {
  expect "{analyze(Model([]))}" == "These populations work.\n  Records: none\n  Links: none"
}

test "a model whose only type is empty suggests nothing" {
  model = model_of([("parenthood", "Person", :exactly(2), "Person", :at_most(1))])
  expect "{analyze(model)}".ends_with("\n\nNo type can have any records.")
}

test "a count in the thousands is written like the limit beside it" {
  model = model_of([
    ("seating", "Hall", :between(1000, 2000), "Seat", :exactly(1)),
    ("inventory", "Seat", :exactly(1), "Hall", :exactly(1000)),
  ])

  expect "{analyze(model)}" == """
    In seating, each Hall always has 1000 links, never its maximum of 2000.
      In seating, each Hall has at least 1000 Seat and each Seat has at most 1 Hall, so 1000 × Hall ≤ 1 × Seat.
      In inventory, each Seat has at least 1 Hall and each Hall has at most 1000 Seat, so 1 × Seat ≤ 1000 × Hall.
      That gives 1000 × Hall ≤ 1000 × Hall, so a single link away from any of these limits would break it.

    These populations work.
      Records: Hall 1, Seat 1000
      Links: seating 1000, inventory 1000
    """
}

// Its report has every kind of sentence that can hold a number as large as `count`. None of its
// names has a digit.
fn model_with_limits_near(count: Int) -> Model {
  model_of([
    ("seating", "Hall", :between(count, count + 1), "Seat", :exactly(1)),
    ("inventory", "Seat", :exactly(1), "Hall", :exactly(count)),
    ("mentoring", "Tutor", :at_least(count), "Tutor", :between(count - 1, count)),
    ("parenthood", "Person", :at_least(count + 1), "Person", :at_most(count)),
    ("holder", "Badge", :at_least(count), "Person", :any_number),
  ])
}

test "numbers of every length are written in plain digits" {
  report = analyze(model_with_limits_near(Int(10).pow(each(0..=18))))
  texts = report.empty_types.map(empty => "{empty}")
    + report.unreachable_limits.map(found => "{found}")
    + ["{report}"]
  for text in texts {
    words = text.words().list()
    for at, word in words {
      if not word.bytes.any(byte => byte.is_digit()) { continue }
      expect word.trim_suffix(",").trim_suffix(".").bytes.all(byte => byte.is_digit())

      // A space would be a separator too.
      expect not words[at - 1].bytes.any(byte => byte.is_digit())
    }
  }
}

test "opposite relationships of a type with itself are told apart" {
  (first, second, step): (Bounds, Bounds, Str) = each(
    (
      :at_least(2),
      :at_most(1),
      "each Person has at least 2 outgoing links and each Person has at most 1 incoming link",
    ),
    (
      :at_most(1),
      :at_least(2),
      "each Person has at least 2 incoming links and each Person has at most 1 outgoing link",
    ),
  )

  expect "{analyze(model_of([("parenthood", "Person", first, "Person", second)]))}" == """
    Person must be empty.
      In parenthood, {step}, so 2 × Person ≤ 1 × Person.
      That gives 2 × Person ≤ 1 × Person, which only holds if there's no Person.

    No type can have any records.
    """
}

test "each unreachable limit of a type with itself says which side it's on" {
  model = model_of([("reports_to", "Employee", :between(0, 1), "Employee", :between(1, 5))])
  expect "{analyze(model)}" == """
    In reports_to, each Employee always has 1 outgoing link, never its minimum of 0.
    In reports_to, each Employee always has 1 incoming link, never its maximum of 5.
      In reports_to, each Employee has at least 1 incoming link and each Employee has at most 1 outgoing link, so 1 × Employee ≤ 1 × Employee.
      That gives 1 × Employee ≤ 1 × Employee, so a single link away from any of these limits would break it.

    These populations work.
      Records: Employee 2
      Links: reports_to 2
    """
}

test "so does the side that allows no links" {
  report = analyze(model_of([("knows", "Person", :between(0, 3), "Person", :exactly(0))]))
  expect report.unreachable_limits.size == 1
  expect "{report.unreachable_limits[0]}" == """
    In knows, each Person always has 0 outgoing links, never its maximum of 3.
      Each Person has at most 0 incoming links.
    """
}

test "a report warns that its populations may be far too large" {
  report = analyze(slow_ring())
  expect not report.populations.are_smallest
  expect "{report}" == """
    These populations work.
      Records: A 1310715, B 933660, C 1800630, D 425152, E 757302
      Links: r1 68157180, r2 25208820, r3 30610710, r4 24233664, r5 34078590
      Much smaller populations may also work: the search for the smallest was cut short.
    """
}

test "populations that are printed by themselves carry the warning too" {
  expect "{populations_for(slow_ring(), ["A"])}" == """
    Records: A 1310715, B 933660, C 1800630, D 425152, E 757302
    Links: r1 68157180, r2 25208820, r3 30610710, r4 24233664, r5 34078590
    Much smaller populations may also work: the search for the smallest was cut short.
    """
}

test "the smallest populations carry no warning" {
  model = model_of([("membership", "Team", :at_least(3), "Person", :exactly(1))])
  expect "{populations_for(model, ["Team"])}" == "Records: Team 1, Person 3\nLinks: membership 3"
}

const warning = "Much smaller populations may also work: the search for the smallest was cut short."

// Expects that the text ends with the populations' Records and Links, and then any warning.
fn expect_warning_unless_smallest(text: Str, populations: Populations, indent: Str) {
  lines = text.lines()
  warnings = if populations.are_smallest { 0 } else { 1 }
  expect text.count(warning) == warnings
  expect lines[lines.size - 2 - warnings].starts_with("{indent}Records: ")
  expect lines[lines.size - 1 - warnings].starts_with("{indent}Links: ")
  if warnings == 1 { expect lines[lines.size - 1] == "{indent}{warning}" }
}

test "printed populations carry the warning just when they aren't known to be the smallest" {
  var printed = Map<Bool, Int>()
  for seed in 0..100 {
    // This cycle is slow to size, so it cuts the search short unless it's empty.
    var model = random_model(seed, 8)
    if seed % 2 == 0 and model.types.size >= 3 {
      link_nearly_tight(edit model, 0, 1, 1_000_000)
      link(edit model, 2, :at_least(2_000_001), 0, :any_number)
    }

    report = analyze(model)
    possible = model.types.keys().filter(name => report.populations.has_records(name))
    chosen = populations_for(model, possible.last_items(1))
    expect_warning_unless_smallest("{chosen}", chosen, "")
    if possible.is_empty() {
      expect not "{report}".contains(warning)
    } else {
      expect_warning_unless_smallest("{report}", report.populations, "  ")
      printed.increment(report.populations.are_smallest)
    }
  }

  expect printed[true] >= 10 and printed[false] >= 10
}
