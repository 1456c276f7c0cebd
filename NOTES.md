# Notes

## Rules that must always hold
1. Nobody else sees my grade, or a mean made from it, until the whole panel has graded that element.
2. Each judge has one grade for an element, only they can give it, and once the grades are unsealed
   nobody can change them.
3. An element earns its base value plus the mean of its grades' points, without one highest and one
   lowest. No single judge can pull it outside what the others gave.
4. However a jump is combined or varied, exactly its earliest attempts score, as many as its cap
   allows. They're counted in the order skated, left to right within a combination, and by their
   names as they stand after any review. Nothing else loses its points.
5. A skater has no total while any element is under review or missing grades. A total is the sum of
   what the elements earn.
6. Only a competition's technical caller confirms and reviews its elements, and only the organizer
   sets its panel and its values.
7. A call or a grade that the service has acknowledged survives a crash.
8. A program keeps its skater and its competition. Each of its elements is listed once, stays in the
   order skated, and has the organizer's values for its code, or for each jump that it combines.
9. A token that has been replaced, canceled or revoked reads and changes nothing from then on, even
   in a request that had already begun.
10. No grade or call is accepted from an official's first token.
11. Whichever reply of a renewal is lost, the official can still complete it unaided.
12. A grade that has been unsealed stays on its program's sheet, unchanged, for good.
13. A jump beyond its cap adds nothing to a skater's total, by its base value or by its points for
    grades.
14. Nothing that the organizer does to values changes what a confirmed element earns.
15. A variant counts as another jump of its competition, which isn't itself a variant.
16. A judge's figures are made from their own grades in that competition, and no grade is counted
    twice.
17. A judge's average is never below the lowest of the grades that it counts, or above the highest.
18. No jump can be entered that stands in for a combination. Its code has no `+`, unless it's a
    variant whose only `+` begins the ending `+REP` or `+COMBO`.
19. No jump can be entered whose code has `<` or `!`, unless it counts toward another jump's cap.
20. An element's `graded_as` is the code that it had when its grades were unsealed, and never changes.
21. Older data opens with every total as before.

## Other rules
- There's one organizer, who runs every competition. To an official with no role in a competition,
  it doesn't exist, and there's no public scoreboard.
- A first token gets `token_not_renewed` only for a write that its official's role allows, and
  before the element is looked for. Any other write is refused as it is with a renewed token.
- A retry of a write that an older server accepted gets its first reply, if it has the same
  idempotency key and comes within a day. That's so even with a first token, and it changes nothing.
- Whoever has an official's token is that official, in all of these rules. The organizer can renew a
  first token and hand over the new one, and the official can't tell that the organizer's copy reads
  their sealed grades and acts for them. So every official should renew whichever token they're
  handed, even one that already works.
- A pending token doesn't expire. Revoking leaves `is_renewed` as it was.
- The organizer has no route that issues a second token. An official who loses their current one is
  added anew and substituted, which withdraws their sealed grades.
- A panel has 3 to 15 judges, and its size doesn't change. The caller can't also be a judge.
- A judge may change their grade until the panel's last one is in. Then every grade is shown, with its
  judge, to the organizer and the competition's officials.
- Grades are turned into points before they're averaged. Each element's mean is rounded to
  hundredths, with halves going away from zero, and the total isn't rounded again.
- A substitute grades every element that's still sealed. The absent judge's grades for those are
  withdrawn unseen, even if they come back later. Their unsealed grades stand.
- Both of a judge's figures wait for unsealing, for every reader but that judge. A grade joins
  `grades_given` and `average_grade` together, once the whole panel has graded that element.
- A judge's figures cover all of a competition's programs, finished or not, and elements that are
  under review, over their caps or listed in `struck`. A changed grade counts once, as it stands. One
  that was withdrawn, or struck while sealed, no longer counts, even for its author.
- A judge's average is of the grades and not their points, with nothing trimmed. It's rounded to
  hundredths, with halves going away from zero.
- A substitute doesn't inherit the absent judge's figures, and a judge who returns goes on from their
  own.
- Revoking a token doesn't take a judge off a panel. Elements wait for them until they're replaced.
- Judges may grade an element that's under review. Its points, and those of later jumps, follow the
  calls as they stand, so they're provisional until there's a total.
- Grades stand after a review renames an element, and are worth the new element's points.
- A variant earns by its own values, but it's an attempt at the jump that it counts as, under that
  jump's cap. Only a jump can be a variant, and it has no cap of its own.
- A combination is two or three jumps' codes joined by `+`. It's one element, with one grade from each
  judge. A code that has values of its own is never split, and any other is split at every `+`.
- A jump counts toward its cap while it's sealed or under review, but not once it's struck.
- A combination's base value is the sum of its jumps that are within their caps, even above 1,000. Its
  grades are worth the points of the one of those with the highest base value, the earliest on a tie.
  So reviewing an earlier element can change a later one's mean.
- A line is over its cap only if all of its jumps are. It then earns nothing, and its base value and
  mean are worked out from all of them.
- An element may earn less than nothing, if a bad grade takes away more than its base value.
- A jump beyond the cap still has to be graded, since a review may bring it back.
- A total waits for the caller to finish the program. They may take that back at any time, and its
  calls and grades stay.
- A program can't be removed or renamed.
- The caller may open a review or add a missed element after finishing a program. Its total is then
  held again. A finished program with no elements totals 0.
- A code's values can't be set or corrected while it's in use: while an element in that competition
  has it, or a variant of it, alone or in a combination, or has it as a combination. Struck elements
  keep no code in use. Sending unchanged values is always accepted.
- A jump in older data keeps its values and can be called, whatever its code. They can change only to
  values that a new element with that code could have.
- A jump that has variants can't become a variant or another kind, even with no elements.
- An official may use 100,000 idempotency keys a day, and then gets 429 for a new one.
- Values have two decimal places. A base value is 0 to 1,000, and a grade's points are within 1,000
  of zero and never fall as the grade rises.
- A competition has at most 500 programs, and a program at most 50 elements. A name has at most 200
  characters, and a code 64 ASCII characters with no spaces. A code goes in a path, so it can't have
  a slash, or look like the path `.` or `..`.
