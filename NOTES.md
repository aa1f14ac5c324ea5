# Notes

## Open questions
None.

## Rules that must always hold
1. If I'm told that a type must be empty, no finite data that obeys my model has a record of it.
2. If I'm told that a limit can't be reached, no finite data that obeys my model reaches it.
3. Every impossibility comes with a chain of limits that I declared, and its arithmetic is exact.
4. Suggested populations are whole numbers that I can really link up within every bound.
5. Nothing is missed: each type is either reported as empty or given records, and each of its limits
   that isn't reported can be reached.
6. An optional relationship never forces its target type to have records.
7. If I'm told that populations are the smallest, no data with those types can do with fewer, short
   of repeating a link or linking a record to itself.
8. The model that's analyzed is the one that I declared, with nothing renamed, changed or lost.
9. Asking for populations only fails over a type that I asked for, and for a reason that's true.
10. In a printed report, each finding stands above the reason that explains it.
11. From any printed limit I can tell which side of which relationship it is, and it's the side on
    which I declared it. From a refusal of bounds or a role, I can tell which side is at fault.
12. Printed populations carry a warning exactly when they aren't known to be the smallest.
13. If I'm told that a plan works, I can really link up the suggested populations, within every bound
    of my model and my plan.
14. If I'm told that a plan can't be met, no data with plain links meets it. The reason uses only
    limits that I declared or planned, and its arithmetic is exact.
15. If I'm given a type's most records, some data with plain links that obeys my model and my plan has
    that many, and none has more.
16. Unless I'm told that more may be needed, raising each maximum that's too low to the number that
    I'm given repairs my plan in one go.
17. Giving up on a plan never counts as "can't be met", and a plan in which every type is planned
    exactly is always settled.
18. Roles only change wording. I get the same findings, chains, populations and verdicts with them as
    without.
19. Roles change nothing in how a model that has none is printed, except that a logged side is quoted.
20. Sides and relationships that I save load back equal, with or without roles, and so do those that I
    saved before there were roles.
21. In a model of up to 100 types, relationships that are exact on both sides never cut a search short.

## Other rules
- Names are compared exactly, so `Team` and `team` are different types. A relationship may have the
  same name as a type.
- A minimum above its own maximum is refused when it's declared, and isn't reported as a finding.
- A side with no maximum is reported as unreachable when every record is held to its minimum.
- The limits on an empty type's own records aren't listed as unreachable.
- Types whose populations limit each other both ways get one contradicting cycle between them, which
  may not be the shortest. Repairing it can bring another to light.
- Unreachable limits share a tight cycle where one that's been found will do, so a limit's cycle may not
  be its shortest.
- Suggestions need no repeated link and no link from a record to itself, and "smallest" means among
  such data.
- There's no option for a longer search for the smallest populations.
- A suggestion has the fewest links that its records allow, so a relationship that's optional on both
  sides gets none.
- If several wanted types are at fault, `populations_for` names the first that isn't declared, or else
  the first that must be empty. Asking for a type twice is the same as asking once.
- Every number is printed in plain digits, with no separators.
- Names and roles are printed as they were given. If one has a line break, the next line is indented
  with the reason that it's in.
- A role is only refused if its singular or its plural has no characters at all, so spaces will do.
- A refusal goes by the side and not the kind of fault, so an empty role on the first side is given ahead
  of bad bounds on the second.
- A role only gets its direction where the other side of its self-relationship would have exactly the
  same words for that count. That includes a role such as "incoming links" opposite a side with no
  role, which is itself printed as usual.
- Steps and findings carry the roles that they print, so `==` tells them from those of the same model
  without roles.
- A plan is read in order, and is refused at its first entry that's at fault. A type that's named twice
  is at fault at its second entry, even if both have the same bounds.
- If several types with planned minimums must be empty, the first in the plan is given. The order of a
  plan that's accepted changes nothing else.
- "More may be needed" is printed whenever the search for what the minimums force was cut short, even
  if that was among types with no planned maximum. Each shortfall then has the largest number that
  was found, however long its reason is.
- A reason goes straight to a multiple once plain steps have taken six without reaching it, and then
  leaves those out. It gives just enough limits to force the multiple, which may not be the fewest, and
  doesn't give them again if it comes back to one.
- A plan that can't be met only counts as such once a chain of steps shows it. Until then it isn't
  settled.
- A type's most records are only "not known" if the search was cut short for it, or for a type that it
  needs.
