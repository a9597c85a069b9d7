# Notes

## Open questions
SPEC.md is a brief, so these were decided here. The owner may want them otherwise.

- **Is the tolerance a ceiling or a target?** It's taken as a ceiling: a batch with a larger share of wrong rows should seldom pass. So a batch just under it is usually rejected too, and a supplier has to aim for about a quarter of it.
- **Must every typist be in the sample?** No: each gets their share of it, to within one row, so a typist with very few rows may get none. If each were sure of a row, a supplier could fill the sample by naming a new typist for each careful row.
- **May two suppliers type the same original?** Yes. References are compared within one supplier, so that no supplier can block another's work or learn of it.
- **Should a small batch count for less in a supplier's record?** Each verdict counts the same, so a run of tiny, careful batches improves a record as fast as large ones.
- **Must a rejected batch be reworked before it's sent again?** Nothing checks that. It comes back as a new batch, and the rejection stays in the record.

## Rules that must always hold
1. Once a batch is frozen its rows never change, and no sample is drawn before that.
2. Asking again never redraws a sample.
3. No row is sampled twice within a batch.
4. The verdict follows the error counts and the thresholds fixed when inspection began, and it's final.
5. The main table has the rows of accepted batches, once each and with their corrections, and nothing else.
6. A rejection never makes a supplier's next inspection more lenient.
7. A supplier never marks a row, and never sees or changes another supplier's work.
