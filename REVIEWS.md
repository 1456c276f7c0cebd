# Reviews

## 2027-01-07, at 4e308d7
**No bug was found.**

### For the owner to decide
README.md or NOTES.md names each of these, or the rule behind it. Each was seen on the built server,
and could hurt someone. The worst come first.

1. **The organizer can become a judge.** They add Zoe, renew her first token themselves, and give the
   last grade as her, which unseals the others' grades. The only sign is that her first token gets 401.
2. **A combination with values of its own escapes the caps.** With `3Lz` (5.90, cap 2) and `3T` (4.20),
   the program `3Lz`, `3Lz`, `3Lz+3T`, all graded 0, totals 16.00. If the organizer has also entered
   `3Lz+3T` (10.10), the third Lutz is paid and it totals 21.90, with no warning. New competitions
   accept such a code too, so an organizer who reuses an older table of values gets this.
3. **A mistyped value is locked by its first use.** With `3A` entered as 80 and confirmed once,
   correcting it to 8 gets 409 `in_use`, and the skater totals 80.00. The only way out is for the
   caller to rename or strike every such element first. A program that's added by mistake can't be
   removed or renamed at all.
4. **The judges' figures stand still while one judge is behind.** Ann gives 5 and Bo 0 to eight
   elements, and Cy hasn't graded. The organizer reads 0 and null for all three, though the ticket asks
   for every grade given. Hiding the average is right, since it would give sealed grades away. But
   `waiting_for` already shows who has graded, so the count isn't secret. This is NOTES.md's open question.
5. **A replacement that's made by mistake erases grades.** Replace Ann with Dee, and at once Dee with
   Ann. All eight of Ann's sealed grades above are gone, and neither reply says so.
6. **The caller can have an element graded again after seeing its grades.** Striking a `3Lz` graded
   (-5, -5, -5), and confirming another that gets (5, 5, 5), takes a final 2.95 to 8.85. The first
   grades stay in `struck`, and both sets count in the judges' figures.
7. **A data file that's cut short after a crash opens with grades missing.** After 60 grades and a
   kill, the last quarter of the journal was cut off, as by a bad copy. The server started with 51, and
   logged only that it had removed 117 incomplete bytes. After a clean stop, such a cut is refused.
   That's how Stet's store works, but README.md said that damaged files are refused.

### What was tried
All of it ran over HTTP against the built server.
- **Scores and figures.** 12,000 random steps, on panels of 3 to 15, were compared with a model written
  for this review. They mixed combinations, variants, caps, ties, late calls, reviews, strikes, changes
  of values, officials who swap seats and roles between two competitions, and 41 kills. Every sheet,
  total and figure agreed, for each kind of reader, and officials with no role got 404.
- **Odd input.** Codes such as `+`, `3A+`, `%2F` and `a?b`, paging through them, numbers at and beyond
  each limit, repeated and unknown fields, and blank, long and malformed names. Nothing panicked. A
  made-up `from` gets the first page, and not an error.
- **Tokens and repeats.** First, pending, replaced and revoked tokens, and one replaced while its
  request was arriving. One idempotency key across users, paths and bodies, and 16 times at once.
  Eighty confirmations, 16 at a time, stopped at 50 elements. A caller who was replaced in one
  competition gets 409 `already_done` for a retry in another, which adds nothing.
- **Storage.** Ten kills while seven judges graded lost none of 2,537 acknowledged grades. A journal
  with a flipped bit, a missing one and a second server on the same folder were all refused.
- **Older data.** Stores written by the builds at ae86c9d and f937549, with sealed, reviewed and struck
  elements, kept their sheets and gave the right figures. A retry got its first reply, even with a first token.
- **The largest competition,** with all 375,000 grades. Its figures took under 0.1 s, a page of 200
  programs 0.04 s and a restart 0.5 s, in under 200 MB. With 100 readers at once, all were answered.
  With 17 reading without pause, no grade took over 0.05 s.
