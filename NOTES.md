# Notes

## Rules that must always hold
In all of these, whoever has an official's token is that official.

1. Nobody else sees my grade, or a mean made from it, until the whole panel has graded that element.
2. Each judge has one grade for an element, and only they can give it. Once it's unsealed, it stays on
   its program's sheet, unchanged, for good.
3. An element earns its base value plus the mean of its grades' points, without one highest and one
   lowest. No single judge can pull it outside what the others gave.
4. However a jump is combined or varied, exactly its earliest attempts score, as many as its cap
   allows. They're counted in the order skated, left to right within a combination, and by their
   names as they stand after any review. A later attempt adds nothing to the total, by its base value
   or by its points for grades. Nothing else loses its points.
5. A skater has no total while any element is under review or missing grades. A total is the sum of
   what the elements earn.
6. Only a competition's technical caller confirms and reviews its elements, and only the organizer
   sets its panel and its values.
7. A call or a grade that the service has acknowledged survives a crash.
8. A program keeps its skater and its competition. Each of its elements is listed once, and stays in
   the order skated.
9. An element has the organizer's values for its code, or for each jump that it combines. Nothing that
   the organizer then does to values changes what it earns.
10. An element's `graded_as` is the code that it had when its grades were unsealed, and never changes.
11. A variant counts as another jump of its competition, which isn't itself a variant.
12. No jump can be entered whose code hides a combination or a variant. Its code has a `<` or `!` only if
    it's a variant, and a `+` only if it's a variant whose only `+` begins the ending `+REP` or `+COMBO`.
13. A judge's figures are made from their own grades in that competition, each counted once. Their
    average is never below the lowest of those grades, or above the highest.
14. No grade or call is accepted from an official's first token.
15. Whichever reply of a renewal is lost, the official can still complete it unaided.
16. A token that has been replaced, canceled or revoked reads and changes nothing from then on, even
    in a request that had already begun.

## Other rules

### Officials and tokens
- There's one organizer, who runs every competition. To an official with no role in a competition,
  it doesn't exist, and there's no public scoreboard.
- A first token gets `token_not_renewed` only for a write that its official's role allows, and
  before the element is looked for. Any other write is refused as it is with a renewed token.
- An official becomes renewed only by confirming a pending token, and nothing else replaces their
  current one. A pending token doesn't expire. Revoking doesn't change `is_renewed`.
- The organizer has no route that issues a second token. An official who loses their current one is
  added anew and substituted, which withdraws their sealed grades.
- Revoking a token doesn't take a judge off a panel. Elements wait for them until they're replaced.

### Programs and scores
- A program can't be removed or renamed.
- The caller may open a review, add a missed element or take back the finish at any time after
  finishing a program. Its total is then held again. A finished program with no elements totals 0.
- Judges may grade an element that's under review. Its points, and those of later jumps, follow the
  calls as they stand, so they're provisional until there's a total.
- A jump counts toward its cap even while it's sealed or under review.
- A jump beyond the cap still has to be graded, since a review may bring it back.
- A combination's base value may pass 1,000. Reviewing an earlier element can change which of its jumps
  its grades go by, and so its mean.
- An element may earn less than nothing, if a bad grade takes away more than its base value.
- Where a mean or a judge's average is rounded, halves go away from zero. A total isn't rounded again.

### Judges' figures
- They cover all of a competition's programs, finished or not, and elements that are under review or
  over their caps. A changed grade counts once, as it stands. One that was withdrawn, or struck while
  sealed, no longer counts, even for its author.
- The average is of the grades and not their points, with nothing trimmed.
- A substitute doesn't inherit the absent judge's figures, and a judge who returns goes on from their
  own.

### Values
- A code's values can't be set or corrected while it's in use: while an element in that competition
  has it, or a variant of it, alone or in a combination, or has it as a combination. Struck elements
  keep no code in use. Sending unchanged values is always accepted.
- A jump that has variants can't become a variant or another kind, even with no elements.
- Values have two decimal places. A base value is 0 to 1,000, and a grade's points are within 1,000
  of zero and never fall as the grade rises.

### Requests
- A name has at most 200 characters, and a code 64 ASCII characters with no spaces. A code goes in a
  path, so it can't have a slash, or look like the path `.` or `..`.
- A body with a field that its route doesn't know gets 400 `unknown_name`.
- An official may use 100,000 idempotency keys a day, and then gets 429 for a new one. Using a key again
  with another body gets 409 `key_reused`.
- Once an official has been replaced, retrying one of their earlier writes with its idempotency key gets
  409 `already_done`, even if it's a grade that was withdrawn.
