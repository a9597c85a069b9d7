# Notes

## Open questions
- **Should a rejected batch's rows stop taking memory?** The quota only counts batches with no verdict, and nothing is removed after one. So a supplier's data still grows, as fast as inspectors decide their batches.

## Rules that must always hold
1. Once a batch is frozen its rows never change, and no sample is drawn before that.
2. Asking again never redraws a sample.
3. No row is sampled twice within a batch.
4. The verdict follows the error counts and the thresholds fixed when inspection began, and it's final.
5. The main table has the rows of accepted batches, once each and with their corrections, and nothing else.
6. A rejection never makes a supplier's next inspection more lenient.
7. A supplier never marks a row, and never sees or changes another supplier's work.
8. A supplier can't foresee a sample, or dodge it by how they order their rows or name their typists. They aren't told which rows are sampled until the verdict.
9. A batch's plan is the one for its size, the tolerance and its supplier's record.
10. Every row that counts toward a verdict has a saved mark, which names the inspector or manager who made it.
11. A supplier's record changes with each rejection and each large enough acceptance, and in no other way.
12. A batch's row count, and the list of references that are taken, always agree with the stored rows.
13. No upload or replacement takes in a row that goes against one of its supplier's known errors. Only a verdict leaves those, and only a manager's waiver removes them.
14. No upload or replacement leaves a supplier over their quota, even when several arrive together.

## Other rules
- The tolerance is a ceiling. A batch just under it is usually rejected too, so a supplier has to aim for about a quarter of it.
- Each typist gets their share of a sample, to within one row, so one with few rows may get none.
- A batch that's inspected in full has the same limit of 4 wrong rows, even if more would be within the tolerance.
- While their batch is being marked, a supplier sees how many rows are marked and wrong, and whether there's a second sample.
- A row is one error, however many of its values are wrong.
- A row marked `no_original` is an error, and is left out of the main table.
- A mark can be changed by the inspector who made it, or by a manager, until the last row of its sample is marked. That last mark decides at once. Sending the mark that a row already has always succeeds.
- A supplier can't send a reference that's already in one of their batches. It's free again once its row is replaced or withdrawn, its batch is rejected, or its batch is accepted without it for having no original. Its known errors still apply.
- A correction that repeats the typed value isn't one, and leaves no known error for that column.
- A waiver's reference has the form of any other, or it gets 400.
- An upload or replacement with several faults gets the first of these: 400 for a malformed row, `known_error`, `duplicate_reference`, `over_quota`, and the limit of 200 batches.
- A supplier who's over their quota can't replace a batch's rows, even with fewer, unless that brings them within it.
- References are per supplier, so two suppliers may type the same original. They're compared exactly, so `inv-1` and `INV-1` are two originals. Typists' names are compared without regard to case.
- The tolerance and the strictness are read when the sample is drawn, and not when the batch is uploaded or frozen.
- A batch's size, for its supplier's record, includes any rows that have no original.
- There's no default for the columns or the tolerance. Uploads wait for the first, and samples for the second.
- The columns can't change while there's any batch. Every row has a text for each of them, which may be empty.
- There are at most 100 columns. A value has at most 4,000 bytes. A name or a reference has 1 to 200, with no space of any kind at either end.
- A supplier has at most 200 batches that are open or frozen. Nobody can remove a frozen batch.
- Uploads and replacements are read one at a time, and suppliers take turns. One that waits over a minute gets 503 `busy`, and saves nothing.
- A manager can disable, or reset the password of, any supplier or inspector, and so could sign in as them. Only a manager who was added by `MANAGER_NAME` can do that to the other managers. Nobody can disable such a manager, or reset their password. Accounts are never removed, and their roles never change.
