# Reviews

## 2027-01-09, of 3cdba14 (after roles)

I found two bugs. Both came in with roles, and both affect callers who use no roles. I found no wrong
finding, population or verdict, and no panic.

### What I tried
- 40,000 random models of up to 9 types, with self-relationships, limits of 0, ties and random roles.
  Each report, `populations_for` answer and plan verdict was printed by a separate program that imports
  the package. Its findings, numbers and step wording all matched a separate calculation in Python.
- Limits and plans at the largest Int, a model with no types, and odd or clashing role words.
- Trees, stars, chains, hubs and tangles of up to 10,000 types, and a few of 100,000, for time and memory.
- The same callers against the code before roles (cd027a6) and after.

### Bugs

**1. A program can no longer save or load its sides and relationships, even if it uses no roles.**

```stet
import cardinality { Side }
import json

data Decl { name: Text, first: Side, second: Side }
Decl is json.Json

fn main() {
  side = Side { each: "A", has: :at_most(3) }
  Console.print(json.encode(Decl { name: "r", first: side, second: side }))
}
```

- Right: it prints what it did before roles, since the ticket keeps a side without a role as it was:
  `{"name":"r","first":{"each":"A","has":{"at_most":3}},"second":{"each":"A","has":{"at_most":3}}}`
- Seen: it doesn't compile. ``unmet-trait: This needs `json.Json`, and the part `first.role` is a
  `model.Role`, which doesn't meet it``.
- It's the same with `is Bytes`, and for a record that holds `model.relationships`, which used to go to
  JSON and back. No page promises saving, but it worked, and nothing warns that it has stopped. A
  caller who has saved models has to write its own copies of these types to read them.

**2. A side with no role is logged differently (minor).**

- Input: `Log.line("{Side { each: "Team", has: :at_least(3) }}")`
- Right, by rule 19 of NOTES.md, and as before roles: `Side { each: "Team", has: at_least(3) }`
- Seen: `"Side { each: \x22Team\x22, has: at_least(3) }"`. `Console.print` is unchanged.

### For the owner to decide
README.md or NOTES.md names the first three as gaps. None of the four gives a false answer.

1. **Should a handful of everyday group sizes get a full answer?** Each Person is in exactly 1 Team of
   exactly 11, 1 Table of 12, 1 Class of 25 and 1 Bus of 49. The plan Person between 1 and 100000 "isn't
   settled", though the fewest that work are 161700. The plan Person exactly 500 gets a reason of over
   5,500 lines that asks for 68355 Person, with "More may be needed". With 99 kinds of group, whose
   exact sizes go round from 2 to 12, the plan Person between 1 and 1000000 works, but all 100 types'
   most records are "not known". The plans ticket asked for full answers on everyday models.
2. **Is a verdict's text too long to print?** With those 99 groups, planning Person exactly 500 and at
   most 100 of each group prints 53,000 lines, or 5.7 MB. That takes no long chain and no large limit.
3. **Should a role be followed by its direction?** friend/friends on both sides of a self-relationship
   prints "3 friends (outgoing)". So do manager/staff and report/staff, in the plural. The ticket says
   that nothing else is reworded. This is the open question in NOTES.md, and the addition does keep the
   two sides apart.
4. **Do these slow cases matter?** I didn't count them as bugs, since no real model is likely to have
   these shapes, but they're well beyond README.md's timings.
   - A chain of 10,000 types, each with exactly 3 of the next, which has exactly 2 of it. With the first
     planned between 1000 and 1000000, `check_plan` took 100 seconds and 2.8 GB to say "isn't settled".
     `analyze` took 1.4 seconds. With 3,000 types at 365 and 7, a plan took 52 seconds.
   - 100,000 types with 300,000 relationships between random pairs, each between 1 and 2 on one side and
     at most 1 on the other. `analyze` took 230 seconds, against 1.7 for a tenth of the size.

## 2027-01-09, of 64ae347 (a second look)

I found no new bug. The code hasn't changed since the review above, so its two bugs are still open.

### What I tried
- A separate project that gets the package by `stet add`, before roles (cd027a6) and after. It used
  sides, steps and errors as keys, a model as a constant, plans in several tasks, `==`, JSON and
  generated tests. README.md's three examples print as shown, and the caller's `stet release` and
  `stet prove deps` pass.
- 4,800 models of 10 to 30 types, built around known sizes with many ties, each with a plan of up to
  billions of records. Each was declared a second time in another order, with sides swapped. Every plan
  got a full answer. The findings, chain products, records, shortfalls and most records, read back from
  the text, all matched a separate calculation in Python.
- 4,000 plans for 1,000 models with a cycle whose ratios multiply to almost 1, to make the search give
  up. None panicked or took over 0.03 seconds. 78 weren't settled, but never one that the report's own
  populations, or a multiple of them, would have met.
- One contradiction planted in models of 30 to 10,000 types. The cycle that's given needn't be the
  shortest, but it always named a planted relationship, in at most 4 steps.
- Fourteen shapes of 10,000 types, such as many schools, grids, neighbours and thousands of relationships
  between two types, each in three orders. Every plan got a full answer within 2 seconds. Three of the
  shapes took up to 7 seconds at 100,000 types.

### More on the two open bugs
- **Bug 1** also shows in a project that uses `stet add`. Plans still go to JSON.
- **Bug 2** is narrower than it reads. I saw it in a caller inside this folder. A project that uses
  `stet add` couldn't print or log a `Side` at all before roles (`not-printable`), so nothing that it
  logged has changed.

### For the owner to decide
Neither gives a false answer.

1. **Should README.md say that roles can break a caller's patterns?** `Side { each, has } = side`
   compiled before roles. Now it's refused with `fields-left` until it ends in `..`. Any new field would
   do that, and the error says what to write.
2. **Should README.md warn that a plan that works can be large too?** It only warns of long reasons.
   Take a chain of 10,000 types, each with between 1 and 10 of the next, which has exactly 1 of it. With
   the first planned between 500 and 1000000, the most records gain a digit at each type, and the verdict
   prints 50 MB in half a second. A run that checked such plans on 500,000 types was killed, apparently
   for lack of memory, though `analyze` alone took 1.3 seconds and 0.7 GB. No real model is likely to be
   that deep.
