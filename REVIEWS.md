# Reviews

## 2027-01-07, at 7ed0724
**No bug was found.** This review looked where the one below didn't, and its seven gaps still stand.

### For the owner to decide
Each was seen on the built server. The worst come first.

1. **A judge needn't notice that the organizer has their token.** README.md says that they'd find their
   first token refused. But the organizer can renew Zoe's token and hand her the renewed one as her
   first. It works, she grades -4, and the organizer's copy reads that sealed grade. Her only sign is
   that it never gets `token_not_renewed`. So tell officials to renew even a token that already works.
2. **A review can change a final total, and leave nothing on the sheet.** A finished `3Lz` graded
   (5, 5, 5) totals 8.85. The caller renames it `2T`, the total is 1.95, and nothing shows the review or
   the earlier code. A judge can also be taken off the panel, made the caller, and rename an element
   that they graded.
3. **A variant that's entered without `counts_as` escapes its cap.** With `3Lz` (5.90, cap 2) and `3Lz<`
   (4.72), the program `3Lz`, `3Lz`, `3Lz<`, all graded 0, totals 16.52 in place of 11.80, with no
   warning. Adding `counts_as` afterward gets 409 `in_use`.
4. **Restoring a backup brings a revoked token back.** Stop, copy the data, start, revoke Bo and restore
   the copy. Bo's token reads sheets again. README.md advises a backup, but not revoking again after one.
5. **A variant with a `+` in its code can't be combined.** With `3Lz+REP` (counting as `3Lz`) and `2T`
   both entered, calling `3Lz+REP+2T` gets 400 `unknown_code`.
6. **A judge can be told that a withdrawn grade was done.** Ann grades with an idempotency key, is
   replaced and returns. Her retry gets 409 `already_done`, though she has no grade there now. The
   sheet does show that it's waiting for her.
7. **An `ORGANIZER_TOKEN` that ends in a newline is accepted,** as when it's read from a file. The server
   starts, and the organizer gets 401.

### What was tried
All of it ran over HTTP against the built server.
- **Replacing a judge in the largest competition,** with the longest codes and values, and 14 of the 15
  grades given on all 25,000 elements. It took about 1 s, even while others graded and read, and wrote
  under half of the store's limit for a change. After each of 14 kills around one, the panel and the
  72 or more programs that were sampled agreed. It works with `STET_MEMORY=512M`. With 256M it gets 507,
  and grading goes on.
- **Races on four cores.** Twenty threads called, reviewed, struck, graded and replaced judges at once,
  in 21,000 writes. None got a 5xx, and no unsealed grade changed or had the wrong author. Totals added
  up, and the figures matched the sheets after a kill.
- **The data's files, while five judges graded.** SIGTERM and a limit on a file's size lost no
  acknowledged grade, and kept no refused one. Moving, removing or swapping the folder, or cutting the
  journal, stopped writes with 503. A linked folder opens, and files that link out of it are refused.
- **Upgrading.** A store of 500 programs from the build at a7f1fb2 kept every sheet through 25 kills
  around its upgrade. Its programs then took a substitute, new variants and combinations, renames and
  strikes. The old build refused the data afterward, as README.md says.
- **Leaks and strangers.** 555 reads with cursors from other lists, whole or altered, showed no other
  competition's rows. Headers and HEAD don't change with a sealed grade. After 20,000 made-up tokens,
  real ones still worked. Changing `ORGANIZER_TOKEN` ends the old one.
- **Keys and numbers.** A judge's 100,001st key gets 429, even after a kill, and grading without a key
  still works. Keys of 20,000 bytes repeat properly. `3.0`, `"5.90"` and `59e-1` are read exactly, and
  `2.5` and `5.905` are refused. README.md's example prints 9.6.

## 2027-01-07, at 4e308d7
**No bug was found.**

### For the owner to decide
README.md or NOTES.md names each of these, or the rule behind it. Each was seen on the built server,
and could hurt someone. The worst come first.

1. **The organizer can become a judge.** They add Zoe, renew her first token themselves, and give the
   last grade as her, which unseals the others' grades. The only sign is that her first token gets 401.
2. **A combination with values of its own escapes the caps.** With `3Lz` (5.90, cap 2) and `3T` (4.20),
   the program `3Lz`, `3Lz`, `3Lz+3T`, all graded 0, totals 16.00. If the organizer has also entered
   `3Lz+3T` (10.10), the third Lutz is paid and it totals 21.90, with no warning. New competitions
   accept such a code too, so an organizer who reuses an older table of values gets this.
3. **A mistyped value is locked by its first use.** With `3A` entered as 80 and confirmed once,
   correcting it to 8 gets 409 `in_use`, and the skater totals 80.00. The only way out is for the
   caller to rename or strike every such element first. A program that's added by mistake can't be
   removed or renamed at all.
4. **The judges' figures stand still while one judge is behind.** Ann gives 5 and Bo 0 to eight
   elements, and Cy hasn't graded. The organizer reads 0 and null for all three, though the ticket asks
   for every grade given. Hiding the average is right, since it would give sealed grades away. But
   `waiting_for` already shows who has graded, so the count isn't secret. This is NOTES.md's open question.
5. **A replacement that's made by mistake erases grades.** Replace Ann with Dee, and at once Dee with
   Ann. All eight of Ann's sealed grades above are gone, and neither reply says so.
6. **The caller can have an element graded again after seeing its grades.** Striking a `3Lz` graded
   (-5, -5, -5), and confirming another that gets (5, 5, 5), takes a final 2.95 to 8.85. The first
   grades stay in `struck`, and both sets count in the judges' figures.
7. **A data file that's cut short after a crash opens with grades missing.** After 60 grades and a
   kill, the last quarter of the journal was cut off, as by a bad copy. The server started with 51, and
   logged only that it had removed 117 incomplete bytes. After a clean stop, such a cut is refused.
   That's how Stet's store works, but README.md said that damaged files are refused.

### What was tried
All of it ran over HTTP against the built server.
- **Scores and figures.** 12,000 random steps, on panels of 3 to 15, were compared with a model written
  for this review. They mixed combinations, variants, caps, ties, late calls, reviews, strikes, changes
  of values, officials who swap seats and roles between two competitions, and 41 kills. Every sheet,
  total and figure agreed, for each kind of reader, and officials with no role got 404.
- **Odd input.** Codes such as `+`, `3A+`, `%2F` and `a?b`, paging through them, numbers at and beyond
  each limit, repeated and unknown fields, and blank, long and malformed names. Nothing panicked. A
  made-up `from` gets the first page, and not an error.
- **Tokens and repeats.** First, pending, replaced and revoked tokens, and one replaced while its
  request was arriving. One idempotency key across users, paths and bodies, and 16 times at once.
  Eighty confirmations, 16 at a time, stopped at 50 elements. A caller who was replaced in one
  competition gets 409 `already_done` for a retry in another, which adds nothing.
- **Storage.** Ten kills while seven judges graded lost none of 2,537 acknowledged grades. A journal
  with a flipped bit, a missing one and a second server on the same folder were all refused.
- **Older data.** Stores written by the builds at ae86c9d and f937549, with sealed, reviewed and struck
  elements, kept their sheets and gave the right figures. A retry got its first reply, even with a first token.
- **The largest competition,** with all 375,000 grades. Its figures took under 0.1 s, a page of 200
  programs 0.04 s and a restart 0.5 s, in under 200 MB. With 100 readers at once, all were answered.
  With 17 reading without pause, no grade took over 0.05 s.
