# Notes

## Rules that must always hold
1. Once a batch is frozen it's never removed and its rows never change, and no sample is drawn before that.
2. A batch's samples are drawn once, by the plan for its size and for the tolerance and its supplier's record as they stand at the draw. No row is sampled twice.
3. A supplier can't foresee a sample, or dodge it by how they order their rows or name their typists. They aren't told which rows are sampled until the verdict.
4. The verdict follows the error counts and the thresholds fixed when inspection began. Every row that counts has a saved mark, which names the inspector or manager who made it.
5. A verdict is final, and so are its samples and their marks, even in a rescue.
6. A supplier's record changes with each rejection and each large enough acceptance, and in no other way, so never by a rescue. A rejection never makes their next inspection more lenient.
7. The main table has the rows of accepted batches and of imported rescues, once each and with their corrections, and nothing else. A rescue's rows join it all at once, each with a saved mark and exactly that mark's values.
8. A batch's row count, and the list of references that are taken, always agree with the stored rows. No supplier's reference is in the main table twice, however rescues, uploads and verdicts overlap.
9. Only a rejected batch has a rescue, and at most one. Only a manager starts or ends it, and after its end neither it nor its marks change.
10. No upload, replacement or start of a rescue takes in a row that goes against one of its supplier's known errors. Only a verdict or a rescue's end leaves those, and only a manager's waiver removes them. An abandoned rescue overrules them, so that they never refuse a row that's just as its own `correct` or `wrong` mark left it.
11. No upload or replacement takes in a reference with a control character, a default ignorable one, or any white space but U+0020.
12. No upload or replacement leaves a supplier over their quota, even when several arrive together.
13. A supplier never marks a row, and never sees or changes another supplier's work.
14. Each of a batch's typists is listed once, with just their own rows, and the counts and new draws agree on who is who. The counts add up to the batch's rows, and to the marked rows and errors of its samples, or of its rescue if it has one.

## Other rules

### Settings and accounts
- There's no default for the columns or the tolerance. Uploads wait for the first, and samples for the second.
- There are at most 100 columns, and they can't change while there's any batch.
- A manager can disable, or reset the password of, any supplier or inspector, and so could sign in as them. Only a manager who was added by `MANAGER_NAME` can do that to the other managers. Nobody can disable such a manager, or reset their password. Accounts are never removed, and their roles never change.

### Uploads
- Every row has a text for each column, which may be empty. A value has at most 4,000 bytes. A name or a reference has 1 to 200, with no space of any kind at either end.
- A supplier can't send a reference that's already in one of their batches, though two suppliers may type the same original. It's free again once its row is replaced or withdrawn, its batch is rejected, or its batch is accepted without it for having no original. Its known errors still apply.
- A supplier has at most 200 batches that are open or frozen.
- An upload or replacement with several faults gets the first of these: 400 for a malformed row, `known_error`, `duplicate_reference`, `over_quota`, and the limit of 200 batches. A row with the wrong columns is only named if no row is malformed in another way.
- Uploads and replacements are read one at a time, and suppliers take turns. One that waits over a minute gets 503 `busy`, and saves nothing.

### Inspections
- The tolerance is a ceiling. A batch just under it is usually rejected too, so a supplier has to aim for about a quarter of it.
- Each typist gets their share of a sample, to within one row, so one with few rows may get none. Their share of a second sample is of the rows that the first left.
- In a typist's name, it doesn't matter whether an accented letter is one character or two. A dot above an `i` never counts, even beside another accent. Two spaces aren't the same as one.
- A row is one error, however many of its values are wrong. So is a row marked `no_original`, which is left out of the main table but counts toward the batch's size for its supplier's record.
- A sample's mark can be changed by the inspector who made it, or by a manager, until the last row of that sample is marked. Sending the mark that a row already has always succeeds.
- While their batch is being marked, a supplier sees its plan, how many rows are marked and wrong, and whether there's a second sample.

### Known errors and rescues
- A correction that repeats the typed value isn't one, and leaves no known error for that column.
- A waiver's reference has the form of a name, or it gets 400. The waiver gets 404 if the reference's only known error was a missing original that a rescue has overruled.
- A sample's error stops carrying over to a rescue after a waiver, or if another batch's rescue has since overruled it and its row now passes the known errors as it was typed. Otherwise it carries, even if a later mark goes against it, and the rescue then gets `known_error` until that reference is waived.
- Sending a carried mark again doesn't make it one that was made during the rescue.
- A rescue's mark with several faults gets the first of these: `no_rescue`, 404 for the row, 400 for its corrections, `rescue_over`, and `already_marked`.
