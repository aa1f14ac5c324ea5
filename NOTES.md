# Notes

## Open questions
None.

## Rules that must always hold
1. If I'm told that a type must be empty, or that a limit can't be reached, no finite data that obeys
   my model has a record of that type, or reaches that limit.
2. If I'm told that a plan can't be met, no data with plain links meets it. Giving up on a plan never
   counts as that, and a plan in which every type is planned exactly is always settled.
3. Every impossibility comes with a chain of limits that I declared or planned, and its arithmetic is
   exact.
4. Suggested populations are whole numbers that I can really link up, within every bound of my model
   and of any plan that I'm told works.
5. Nothing is missed: each type is either reported as empty or given records, and each of its limits
   that isn't reported can be reached.
6. An optional relationship never forces its target type to have records.
7. If I'm told that populations are the smallest, no data with those types and plain links can do with
   fewer. Printed populations carry a warning exactly when they aren't known to be the smallest.
8. If I'm given a type's most records, some data with plain links that obeys my model and my plan has
   that many, and none has more.
9. Unless I'm told that more may be needed, raising each maximum that's too low to the number that I'm
   given repairs my plan in one go.
10. In a model of up to 100 types, relationships that are exact on both sides never cut a search short.
11. The model that's analyzed is the one that I declared, with nothing renamed, changed or lost.
12. Asking for populations only fails over a type that I asked for, and for a reason that's true.
13. In a printed report, each finding stands above the reason that explains it.
14. From any printed limit I can tell which side of which relationship it is, and it's the side on
    which I declared it. From a refusal of bounds or a role, I can tell which side is at fault.
15. Roles only change wording. I get the same findings, chains, populations and verdicts with them as
    without.
16. Sides and relationships that I save load back equal, with or without roles, even if I saved them
    before there were roles.

## Other rules
### Declaring and asking
- Names are compared exactly, so `Team` and `team` are different types. A relationship may have the
  same name as a type.
- A role is only refused if its singular or its plural has no characters at all, so spaces will do.
- A declaration with several faults is refused for a repeated name first, then for its first side, and
  then for its second. Within a side, an undeclared type comes before bad bounds, and those come before
  an empty role.
- If several wanted types are at fault, `populations_for` names the first that isn't declared, or else
  the first that must be empty. Asking for a type twice is the same as asking once.
- A type that a plan names twice is at fault at its second entry, even if both have the same bounds.

### Findings and populations
- A side with no maximum is reported as unreachable when every record is held to its minimum.
- The limits on an empty type's own records aren't listed as unreachable.
- Types whose populations limit each other both ways get one contradicting cycle between them, which
  may not be the shortest. Repairing it can bring another to light.
- Unreachable limits share a tight cycle where one that's been found will do, so a limit's cycle may not
  be its shortest. A new cycle takes the shortest way back from its first step.
- A suggestion has the fewest links that its records allow, so a relationship that's optional on both
  sides gets none.

### Plans
- The order of a plan that's accepted only decides which empty type is given.
- "More may be needed" is printed whenever the search for what the minimums force was cut short, even
  if that was among types with no planned maximum. Each shortfall then has the largest number that
  was found, however long its reason is.
- A reason goes straight to a multiple once plain steps have taken six without reaching it, and then
  leaves those out. Types that have needed one multiple go straight to the next. The reason gives just
  enough limits to force the multiple, which may not be the fewest, and doesn't give them again if it
  comes back to one.
- A `Multiple`'s `steps` lead from its type to others and back. So a relationship that's exact on both
  sides is there once for each direction, though it's printed once.
- A type's most records are only "not known" if the search was cut short for it, or for a type that it
  needs.

### Wording
- Every number is printed in plain digits, with no separators.
- A role's singular goes with a count of 1, and its plural with any other. A refusal names a side by its
  direction, whatever its role.
- Names and roles are printed as they were given. If one has a line break, the next line is indented
  with the reason that it's in.
- A role only gets its direction where the other side of its self-relationship would have exactly the
  same words for that count. That includes a role such as "incoming links" opposite a side with no
  role, which is itself printed as usual.
- Steps and findings carry the roles that they print, so `==` tells them from those of the same model
  without roles.
