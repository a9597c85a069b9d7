# Notes

## Rules that must always hold
1. Once a batch is frozen its rows never change, and no sample is drawn before that.
2. Asking again never redraws a sample.
3. No row is sampled twice within a batch.
4. The verdict follows the error counts and the thresholds fixed when inspection began, and it's final.
5. The main table has the rows of accepted batches and of imported rescues, once each and with their corrections, and nothing else.
6. A rejection never makes a supplier's next inspection more lenient.
7. A supplier never marks a row, and never sees or changes another supplier's work.
8. A supplier can't foresee a sample, or dodge it by how they order their rows or name their typists. They aren't told which rows are sampled until the verdict.
9. A batch's plan is the one for its size, the tolerance and its supplier's record.
10. Every row that counts toward a verdict has a saved mark, which names the inspector or manager who made it.
11. A supplier's record changes with each rejection and each large enough acceptance, and in no other way.
12. A batch's row count, and the list of references that are taken, always agree with the stored rows.
13. No upload, replacement or start of a rescue takes in a row that goes against one of its supplier's known errors. Only a verdict or a rescue's end leaves those, and only a manager's waiver removes them, or an abandoned rescue that overrules them.
14. No upload or replacement leaves a supplier over their quota, even when several arrive together.
15. A rejected batch's rows reach the main table only by a manager's import, all at once, each with a saved mark and exactly that mark's values.
16. No supplier's reference is in the main table twice, however rescues, uploads and verdicts overlap.
17. A rescue never changes a verdict, a sample or a record.
18. Only a rejected batch has a rescue, and at most one. Only a manager starts or ends it, and after its end neither it nor its marks change.
19. Where a batch's typists' counts are shown, they add up to its own: its rows, and the marked rows and errors of its samples, or of its rescue if it has one.
20. Each of a batch's typists is listed once, and a row only ever counts for its own typist. The counts and new draws agree on who is who.
21. No upload or replacement takes in a reference with a control character, a default ignorable one, or any white space but U+0020.
22. After an abandonment, earlier known errors never refuse a row that's just as the rescue's own `correct` or `wrong` mark left it.

## Other rules
- The tolerance is a ceiling. A batch just under it is usually rejected too, so a supplier has to aim for about a quarter of it.
- Each typist gets their share of a sample, to within one row, so one with few rows may get none. Their share of a second sample is of the rows that the first left.
- A batch that's inspected in full has the same limit of 4 wrong rows, even if more would be within the tolerance.
- While their batch is being marked, a supplier sees how many rows are marked and wrong, and whether there's a second sample.
- From a batch's first mark until its verdict, its supplier gets 403 for its typists' counts. They still get them if it has just one typist, or its first sample is the whole batch, since those counts say nothing of which rows are sampled.
- A row is one error, however many of its values are wrong.
- A row marked `no_original` is an error, and is left out of the main table.
- A mark can be changed by the inspector who made it, or by a manager, until the last row of its sample is marked. That last mark decides at once. Sending the mark that a row already has always succeeds.
- A supplier can't send a reference that's already in one of their batches. It's free again once its row is replaced or withdrawn, its batch is rejected, or its batch is accepted without it for having no original. Its known errors still apply.
- A rescue takes back all of its batch's references. They're free again if it's abandoned, and an import frees those with no original.
- A sample's error stops carrying over to a rescue after a waiver, or if another batch's rescue has since overruled it and its row now passes the known errors as it was typed. Otherwise it carries, even if a later mark goes against it, and the rescue then gets `known_error` until that reference is waived.
- A waiver gets 404 if its reference's only known error was a missing original that a rescue has overruled.
- A waiver during a rescue leaves its carried marks as they are. Sending a carried mark again doesn't make it one that was made during the rescue.
- A rescue's mark with several faults gets the first of these: `no_rescue`, 404 for the row, 400 for its corrections, `rescue_over`, and `already_marked`.
- Rejected batches keep their rows, since a rescue needs them.
- A correction that repeats the typed value isn't one, and leaves no known error for that column.
- A waiver's reference has the form of a name, or it gets 400. So it may have an invisible character, as an older stored one may.
- An upload or replacement with several faults gets the first of these: 400 for a malformed row, `known_error`, `duplicate_reference`, `over_quota`, and the limit of 200 batches. A row with the wrong columns is only named if no row is malformed in another way.
- A supplier who's over their quota can't replace a batch's rows, even with fewer, unless that brings them within it.
- References are per supplier, so two suppliers may type the same original. They're compared exactly, so `inv-1` and `INV-1` are two originals.
- In a typist's name, it doesn't matter whether an accented letter is one character or two. A dot above an `i` never counts, even beside another accent. Two spaces aren't the same as one.
- The tolerance and the strictness are read when the sample is drawn, and not when the batch is uploaded or frozen.
- A batch's size, for its supplier's record, includes any rows that have no original.
- There's no default for the columns or the tolerance. Uploads wait for the first, and samples for the second.
- The columns can't change while there's any batch. Every row has a text for each of them, which may be empty.
- There are at most 100 columns. A value has at most 4,000 bytes. A name or a reference has 1 to 200, with no space of any kind at either end.
- A supplier has at most 200 batches that are open or frozen. Nobody can remove a frozen batch.
- Uploads and replacements are read one at a time, and suppliers take turns. One that waits over a minute gets 503 `busy`, and saves nothing.
- A manager can disable, or reset the password of, any supplier or inspector, and so could sign in as them. Only a manager who was added by `MANAGER_NAME` can do that to the other managers. Nobody can disable such a manager, or reset their password. Accounts are never removed, and their roles never change.
