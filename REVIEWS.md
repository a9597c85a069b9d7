# Reviews

## 2027-01-07, at b632eb1
One small bug, in the typists' counts. Nothing was found wrong in a verdict, a record, the main table or who may see what.

### Bug: a Turkish name in capitals is another typist
- **Input.** With the columns `payee` and `amount`, a supplier uploads five rows, typed by `Işık`, `IŞIK`, `Yıldız`, `YILDIZ` and `Yildiz`, and gets `/batches/:id/typists`.
- **Right answer.** `Işık` is listed once, with 2 rows, and `Yıldız` and `YILDIZ` are one typist too. README.md and the ticket say that names that differ only in case are one typist, with no exception, and NOTES.md's rule 20 says that each is listed once. `IŞIK` is just `Işık` in capitals.
- **What it did.** It listed `Işık` 1, `IŞIK` 1, `Yıldız` 1 and `YILDIZ` 2, whose second row is `Yildiz`'s. In another batch it listed `İpek` and `ipek` apart. So one person's rows are split between two entries, with no warning, though the totals still add up. `Éva`, `Strauß` and `Οδυσσεύς` each matched their capitals.

### For the owner to decide
README.md or NOTES.md names each of these, so they aren't counted as bugs. Each was seen, and could hurt someone.
1. **An invisible character gets a known error into the main table.** `inv-0` was corrected from 80.00 to 8.00, and its batch was rejected. It was sent again with 80.00 and zero-width spaces (U+200B) after its reference, in a batch of 1,000. It wasn't sampled, and joined the main table with 80.00. In the same way, `r2` got into the table a second time. An upload also takes a reference that ends in NUL or begins with U+FEFF, or is only U+200B. You chose to compare references exactly, but nobody can see these differences. Should such characters be refused?
2. **After an abandoned rescue, a supplier may have to send a value that the rescue overruled.** A sample corrected two rows' amounts from 80.00 to 8.00. In the rescue, a manager marked one `correct`, and the other `wrong` with the payee Anna and the amount 80.00, and then abandoned it. Both rows then got 409 `known_error` just as the manager had left them, while Anna with 8.00 got 201. The cure is a waiver, but nothing prompts one. Should a rescue's mark replace the sample's known error?
3. **Decided batches can still fill the server.** With `STET_MEMORY=400M`, one supplier had 26 batches of 9.6 MB decided, and never went over the quota. Their next upload got 503, and another supplier's small one got 500 `unsure`. Nothing removes a decided batch, so the only cure is more memory.
4. **A manager can mark in an inspector's name.** An added manager reset an inspector's password, signed in as them and marked a row. The mark names only the inspector.
5. **A typist's share of a second sample can be off by more than NOTES.md's one row.** It's a share of the rows that the first sample left. At a tolerance of 10, a typist with 9 of 100 rows got 3 of the second 45, where 4.05 is their share of the batch.

### What was tried
All of it was through the built server.
- **Strangers.** Another supplier's record and page cursors, a supplier's reads of the main table and of an undecided sample, a disabled inspector, managers acting on each other, and `MANAGER_NAME` set to a supplier's name.
- **Repeats and restarts.** An idempotency key reused after a kill, with another body and by another supplier. A kill while four callers marked. Data from the build before rescues (17b9264), which was then counted by typist, rescued and imported.
- **Callers at once.** Sixteen suppliers on four cores, each with 500 random steps of uploads, verdicts, waivers and rescues over a few references. The refusals, the typists' counts and the main table after a restart all matched a separate model. Also twelve of the largest uploads together in 1 GB, and an upload beside one that had stalled.
- **Edges and odd text.** Tolerances, row numbers, page sizes, `after`, the 201st batch, repeated JSON keys, broken UTF-8, and names in several scripts.
- **The largest input.** 10,000 rows of 100 columns at a tolerance of 0, both accepted and rescued. Eight rounds of rejection and abandonment that left known errors on all 10,000 references. 80 MB of corrections, judged and imported beside other writers. Rows of 400 KB, and 10,000 typists with 200-byte names. No request that was timed took over 1.2 s.
- **The proofs' reach.** In a scratch copy, four slips together still passed `stet prove`: `GET /batches/:id` showing any supplier's batch, uploads ignoring the known errors that a verdict left, an accepted batch leaving none for a missing original, and `GET /table` showing an accepted row without its corrections. The program has none of those faults, but README.md could be read as calling them proved impossible.

## 2027-01-07, at ee9fd5d
No new bug. This review looked where the one above didn't. That one's bug is still there, since no code has changed.

### For the owner to decide
These are documented, or could fairly be wanted, so they aren't counted as bugs. Each was seen, and could hurt someone.
1. **A slip in a correction can stay in the main table for good.** An inspector corrected the last row of a sample to 800.0, meaning 8.00. That mark accepted the batch at once. A manager then got 409 `not_markable` for the mark and `not_rejected` for a rescue, and the supplier got `duplicate_reference` for the row. A first sample's marks are also fixed once the second begins, though they still count toward the verdict. Should a manager be able to mend a row, or confirm a verdict?
2. **One trial batch fixes the columns for good.** With a column misspelled `amuont`, a supplier froze a batch of one row. The manager got 409 `columns_fixed`, even once the batch was rejected and the main table was empty. The only cure is to start again with no data. A supplier's open batch blocks the change too, and a manager can't withdraw it.
3. **Two suppliers can put one original in the main table with different values.** Both sent `a0`, one with 80.00 and the other with 70.00. Both rows were imported, and nothing flagged them. That matters if you move work from one supplier to another.
4. **A typist with few rows can get every one wrong and pass.** Of 10,000 rows at a tolerance of 2, one typist's 44 were all wrong. The batch was accepted 20 times out of 20, since they get at most one row of the sample. That's within the tolerance, and their counts showed 1 error in 1 marked, but the other 43 are imported unchecked.
5. **Some typists' names are joined or split against what a reader would expect.** `Weiß` and `Weiss`, which are two surnames, count as one typist. `Γιώργος` and `ΓΙΩΡΓΟΣ` count as two, though Greek capitals are written without accents. So do `Anna Li` with a plain space and with a no-break one. These are best decided along with the Turkish names above.

### What was tried
All but the sums of the chances was through the built server.
- **Damaged data.** Each of the store's files cut short, emptied, removed or changed by a bit, after a kill and after a clean stop. The server refused to start or had all of its data, with one exception, which is the library's way of starting: a journal that's cut short after a kill loses its last changes, and only the log says that it was cut. A lost draw is then drawn anew.
- **The disk and the process.** No room for a verdict, which got 507 and was saved whole once there was room. A second server on the same data, data behind a link, and SIGTERM with 30 uploads under way. With the data folder removed, writes got 503, though `/healthz` still gave 200.
- **The oldest data.** Stores from the first version (4cf0a96) and from before known errors (becb1a2), with open, half-marked and decided batches, which were then finished and rescued. The older builds refused the upgraded data and left it whole.
- **One supplier against the rest.** Bodies sent a byte a second, 60 unfinished bodies of 10 MB, and 250 of the largest uploads at once. Another supplier's uploads took at most 1.1 s.
- **The chances.** Exact sums for every tolerance above 0, every batch size and each strictness agree with README.md's limits. The worst for a batch over the tolerance are 18.6%, 8.7% and 1.6%. Seven layouts of typists were each drawn 300 times, at four pairs of a small size and a high tolerance, and none passed over 5.3% of the time. Mending only the errors that were found and sending the batch again got none of 24 batches through while it was still over the tolerance.
- **Accounts.** Sessions after a logout, a new password, a reset, and disabling and enabling. A supplier disabled in mid-upload, and odd names and passwords.
- **Odd input.** Misspelled and null fields in a mark, 900,000 keys in a row, deep nesting, gzip, a body of exactly 10 MB and one byte more, and one idempotency key on several routes. Control characters and emoji came through corrections, a rescue and a restart unchanged. README.md's example works.
- **Growth.** Pages of 300 drawn batches of 10,000 rows, and of a main table of 400 KB rows. A reader following `after` while six callers added batches missed and repeated nothing. After 23 rounds of known errors on all 10,000 rows of 100 columns, an upload took 2.4 s, which grows by about 0.1 s a round.
