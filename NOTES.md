# Notes

## Open questions
SPEC.md is silent on these. Each has the answer that the service gives today.
- **Is a program over once its elements so far are graded?** No. The caller has to finish it, or a
  skater would have a total halfway through their routine.
- **What counts as the same jump?** The same code. So `3T` and the combination `3Lz+3T` each have a
  cap of their own, and neither counts toward the other's.
- **May judges grade again after a review renames an element?** Only while its grades are still
  sealed. The grades stand, and are worth the new element's points.
- **May an element earn less than nothing?** Yes, if the organizer's points for a bad grade take
  away more than the base value. Nothing is cut off at zero.

## Rules that must always hold
1. Nobody else sees my grade, or a mean made from it, until the whole panel has graded that element.
2. Each judge has one grade for an element, only they can give it, and once the grades are unsealed
   nobody can change them.
3. An element earns its base value plus the mean of its grades' points, without one highest and one
   lowest. No single judge can pull it outside what the others gave.
4. Jumps beyond the cap earn nothing, counted in the order skated and by their names as they stand
   after any review. No other element loses its points.
5. A skater has no total while any element is under review or missing grades. A total is the sum of
   what the elements earn.
6. Only a competition's technical caller confirms and reviews its elements, and only the organizer
   sets its panel and its values.
7. A call or a grade that the service has acknowledged survives a crash.
