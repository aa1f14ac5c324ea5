# Notes

## Open questions
None.

## Rules that must always hold
1. If I'm told that a type must be empty, no finite data that obeys my model has a record of it.
2. If I'm told that a limit can't be reached, no finite data that obeys my model reaches it.
3. Every impossibility comes with a chain of limits that I declared, and its arithmetic is exact.
4. Suggested populations are whole numbers that I can really link up within every bound.
5. Nothing is missed: each type is either reported as empty or given records, and each of its limits
   that isn't reported can be reached.
6. An optional relationship never forces its target type to have records.
7. If I'm told that populations are the smallest, no data with those types can do with fewer, short
   of repeating a link or linking a record to itself.
8. The model that's analyzed is the one that I declared, with nothing renamed, changed or lost.
9. Asking for populations only fails over a type that I asked for, and for a reason that's true.
10. In a printed report, each finding stands above the reason that explains it.
11. From any printed limit I can tell which side of which relationship it is, and it's the side on
    which I declared it.
12. Printed populations carry a warning exactly when they aren't known to be the smallest.

## Other rules
- Names are compared exactly, so `Team` and `team` are different types. A relationship may have the
  same name as a type.
- A minimum above its own maximum is refused when it's declared, and isn't reported as a finding.
- A side with no maximum is reported as unreachable when every record is held to its minimum.
- The limits on an empty type's own records aren't listed as unreachable.
- Types whose populations limit each other both ways get one contradicting cycle between them, which
  may not be the shortest. Repairing it can bring another to light.
- Suggestions need no repeated link and no link from a record to itself, and "smallest" means among
  such data.
- There's no option for a longer search for the smallest populations.
- A suggestion has the fewest links that its records allow, so a relationship that's optional on both
  sides gets none.
- If several wanted types are at fault, `populations_for` names the first that isn't declared, or else
  the first that must be empty. Asking for a type twice is the same as asking once.
- Every number is printed in plain digits, with no separators.
- Names are printed as they were given.
