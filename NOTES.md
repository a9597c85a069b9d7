# Notes

## Open questions
SPEC.md is a brief, so these were decided here. The owner may want them otherwise.

- **How much may one supplier store?** Only the limit of 200 waiting batches applies, which allows 2 GB, and all of it is kept in memory. Once that's full, everyone's uploads and marks are refused until the server is given more, or open batches are withdrawn. A manager can't remove a batch, nobody can remove a frozen or rejected one, and disabling the supplier frees nothing. The alternative is a quota in bytes, and a way for a manager to discard a batch.
- **Should a supplier see the counts while their batch is being marked?** They do: how many rows are marked and wrong, and whether there's a second sample. No row is named, but a supplier who knows that just one row is wrong learns from the first error that it was sampled. Hiding that would take hiding the counts and the `second_sample` status until the verdict.
- **Is the tolerance a ceiling or a target?** It's taken as a ceiling: a batch with a larger share of wrong rows should seldom pass. So a batch just under it is usually rejected too, and a supplier has to aim for about a quarter of it.
- **Must every typist be in the sample?** No: each gets their share of it, to within one row, so a typist with few rows may get none. At 2%, one with 20 rows of 10,000 is missed about half the time. If each were sure of a row, a supplier could fill the sample by naming a new typist for each careful row.
- **May two suppliers type the same original?** Yes. References are compared within one supplier, so that no supplier can block another's work or learn of it.
- **Should references that look alike count as one?** They don't. `inv-1`, `INV-1` and `inv-1` with an invisible character in it are three originals, so a supplier can get one original into the main table more than once. Ignoring case would refuse originals that really do differ only by it.
- **Should a batch that was inspected in full pass whenever it's within the tolerance?** The limit of 4 still applies. So at 2%, 450 rows with 5 wrong (1.1%) are rejected, even when every row was checked and corrected.
- **Should the first manager be replaceable?** Nobody can disable them or reset their password. Starting with a new `MANAGER_NAME` adds an equal, and the old one keeps their access.

## Rules that must always hold
1. Once a batch is frozen its rows never change, and no sample is drawn before that.
2. Asking again never redraws a sample.
3. No row is sampled twice within a batch.
4. The verdict follows the error counts and the thresholds fixed when inspection began, and it's final.
5. The main table has the rows of accepted batches, once each and with their corrections, and nothing else.
6. A rejection never makes a supplier's next inspection more lenient.
7. A supplier never marks a row, and never sees or changes another supplier's work.
8. A supplier can't foresee a sample, or dodge it by how they order their rows or name their typists. They aren't told which rows are sampled until the verdict.
9. A batch's plan is the one for its size, the tolerance and its supplier's record.
10. Every row that counts toward a verdict has a saved mark, which names the inspector or manager who made it.
11. A supplier's record changes with each rejection and each large enough acceptance, and in no other way.
12. A batch's row count, and the list of references that are taken, always agree with the stored rows.
13. No upload or replacement takes in a row that goes against one of its supplier's known errors. Only a verdict leaves those, and only a manager's waiver removes them.

## Other rules
- A row is one error, however many of its values are wrong.
- A row marked `no_original` is an error, and is left out of the main table.
- A mark can be changed by the inspector who made it, or by a manager, until the last row of its sample is marked. That last mark decides at once. Sending the mark that a row already has always succeeds.
- A supplier can't send a reference that's already in one of their batches. It's free again once its row is replaced or withdrawn, its batch is rejected, or its batch is accepted without it for having no original. Its known errors still apply.
- A correction that repeats the typed value isn't one, and leaves no known error for that column.
- A waiver's reference has the form of any other, or it gets 400.
- An upload or replacement with several faults gets the first of these: 400 for a malformed row, `known_error`, `duplicate_reference`.
- References are compared exactly. Typists' names are compared without regard to case.
- The tolerance and the strictness are read when the sample is drawn, and not when the batch is uploaded or frozen.
- A batch's size, for its supplier's record, includes any rows that have no original.
- There's no default for the columns or the tolerance. Uploads wait for the first, and samples for the second.
- The columns can't change while there's any batch. Every row has a text for each of them, which may be empty.
- There are at most 100 columns. A value has at most 4,000 bytes. A name or a reference has 1 to 200, with no space of any kind at either end.
- A supplier has at most 200 batches that are open or frozen.
- Uploads and replacements are read one at a time, and suppliers take turns. One that waits over a minute gets 503 `busy`, and saves nothing.
- A manager can disable, or reset the password of, any supplier or inspector, and so could sign in as them. Only a manager who was added by `MANAGER_NAME` can do that to the other managers. Accounts are never removed, and their roles never change.
