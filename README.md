# Spot checks before import

An HTTP service that accepts or rejects outsourced data entry. A supplier uploads a batch and freezes it. The service draws a sample spread across its typists, and inspectors mark those rows against the originals. The marks lead to acceptance, a second sample or rejection. Accepted batches join the main table with their corrections, and a supplier's recent verdicts set how strict their next inspection is. A manager can rescue a rejected batch by having every row checked.

## Running it

    stet build
    MANAGER_NAME=mia MANAGER_PASSWORD='a long password' tmp/main

It listens on `HOST` and `PORT` (127.0.0.1:8080) and keeps its data in `DATA` (data/). The two settings above add the first manager, once for each name. The data is held in memory too, and the largest upload needs about 300 MB more while it's read. This takes a batch from upload to the main table:

```sh
call() { curl -s -X "$2" "127.0.0.1:8080$3" -H "Authorization: Bearer $1" --json "${4:-}"; echo; }
field() { sed "s/.*\"$1\":\"\([^\"]*\)\".*/\1/"; }
log_in() { curl -s 127.0.0.1:8080/login -d "name=$1" -d 'password=a long password' | field token; }

mia=$(log_in mia)
call $mia PUT /settings/columns '{"columns":["payee","amount"]}'
call $mia PUT /settings/tolerance '{"tolerance_percent":50}'
call $mia POST /accounts '{"name":"acme","password":"a long password","role":"supplier"}'
call $mia POST /accounts '{"name":"ivy","password":"a long password","role":"inspector"}'

acme=$(log_in acme)
id=$(call $acme POST /batches '{"name":"March","rows":[
  {"reference":"inv-1","typist":"Tom","values":{"payee":"Ann","amount":"12.50"}},
  {"reference":"inv-2","typist":"Una","values":{"payee":"Bo","amount":"80.00"}}]}' | field id)
call $acme POST /batches/$id/freeze

ivy=$(log_in ivy)
call $ivy POST /batches/$id/sample
call $ivy GET /batches/$id/sample
call $ivy PUT /batches/$id/sample/1 '{"result":"correct"}'
call $ivy PUT /batches/$id/sample/2 '{"result":"wrong","corrections":{"amount":"8.00"}}'
call $mia GET /table
```

## Routes
A manager may do whatever an inspector may. A supplier sees only their own batches and record.

| Route | Who | What it does |
|-|-|-|
| `POST /login`, `/logout`, `/password` | anyone with an account | The last takes `password` and `new_password` |
| `GET`, `POST /accounts` | manager | Lists accounts, or adds a `supplier`, `inspector` or `manager` |
| `POST /accounts/:id/disable`, `/enable`, `PUT /accounts/:id/password` | manager | Shuts someone out, lets them back, or resets their `password` |
| `GET /settings` | all | The columns and the tolerance |
| `PUT /settings/columns`, `/settings/tolerance` | manager | Sets them |
| `POST /batches` | supplier | Uploads up to 10,000 rows, in up to 10 MB. Each row's `reference` names its original |
| `PUT /batches/:id/rows`, `DELETE /batches/:id` | supplier | Replaces an open batch's `rows`, or withdraws it |
| `POST /batches/:id/freeze` | supplier | Hands the batch over for inspection |
| `GET /batches?status=&rescue=`, `/batches/:id`, `/batches/:id/rows` | all | A status is `open`, `frozen`, `first_sample`, `second_sample`, `accepted` or `rejected`. A rescue is `checking`, `imported` or `abandoned` |
| `POST /batches/:id/sample` | inspector | Fixes the plan and draws the sample. Asking again changes nothing |
| `GET /batches/:id/sample` | inspector, and the supplier after the verdict | The sampled rows and their marks, with the second sample once it's needed |
| `PUT /batches/:id/sample/:row` | inspector | Marks a row `correct`, `wrong` with its `corrections`, or `no_original` |
| `POST /batches/:id/rescue` | manager | Starts a rejected batch's one rescue |
| `GET /batches/:id/rescue?unmarked=true` | all | The batch's rows with the rescue's marks, or just those with none |
| `PUT /batches/:id/rescue/:row` | inspector | Marks any row, as for a sample |
| `POST /batches/:id/rescue/import`, `/abandon` | manager | Ends the rescue |
| `GET /batches/:id/typists` | all, but the supplier may have to wait for the verdict | Each typist's rows, marks and errors |
| `GET /suppliers/:id` | all | The recent verdicts on their record, latest first, and their next strictness |
| `POST /suppliers/:id/waivers` | manager | Forgets the known errors of one `reference`. It's 404 if there are none |
| `GET /table?after=POSITION` | inspector | The main table, in the order that batches were accepted or imported |

Lists of batches and rows are `{"items":[…],"next":…}`. Pass `next` back as `?from=`, and set a page's size by `?limit=`. Errors are `{"error":CODE,"message":…}`. An upload with an `Idempotency-Key` header is safe to repeat.

## References
An upload or replacement gets 400, and saves nothing, if a reference has a control character (Unicode's category Cc), a character that Unicode calls default ignorable, such as a zero-width space, or any white space but U+0020. Its `field` names the first, as `rows[N].reference`, and its message says which kind it is. Names and values may have those characters. Rows that were stored before this rule keep their references, and can still be inspected, imported, rescued and waived.

References are compared exactly. So look-alikes, such as a Latin and a Cyrillic `a`, remain two originals, and so do an older reference with an invisible character and the same one without it.

## How a batch is judged
The tolerance is the percentage of wrong rows that should seldom get through. A first sample with at most 1 wrong row is accepted, and one with over 4 is rejected. Otherwise a second sample of the same size is marked, and the batch is accepted if the two have at most 4 wrong rows together.

Every rejection goes on the supplier's record. An acceptance does only if its batch has at least 450 / tolerance rows, rounded up, or at least 1,000, by the tolerance in its plan. That's 225 rows at 2%, and 1,000 at 0. A smaller batch is judged and imported like any other.

| Strictness | When | Rows in a sample | At 2% |
|-|-|-|-|
| reduced | The last 10 on the record were accepted | 370 / tolerance | 185 |
| normal | Otherwise | 450 / tolerance | 225 |
| tightened | 2 of the last 5 on it were rejected | 620 / tolerance | 310 |

| How often a batch passes | reduced | normal | tightened |
|-|-|-|-|
| Over the tolerance | at most 20% | at most 10% | at most 2% |
| At a quarter of a 2% tolerance, with 10,000 rows | 97% | 94% | 83% |
| At a quarter of a tolerance of up to 10% | at least 96% | at least 93% | at least 82% |
| At a quarter of any tolerance | at least 94% | at least 90% | at least 75% |

A sample's size is rounded up, which makes the tiny samples of a high tolerance stricter. These chances are for a plain random sample, as a batch with one typist gets. They're for one inspection: a reworked batch gets a new draw, and so a new chance, even if only its known errors were mended.

Samples are cut to fit a small batch. If the first covers all of it, up to 4 wrong rows are allowed at once. No limit is ever more than the tolerance allows for the rows inspected, so a tolerance of 0 means that every row is checked and none may be wrong.

**A slip in an accepted batch's corrections can't be mended.** The last mark decides at once, and after that no mark or row of the main table can change, even for a manager. So check each correction before the last row of its sample is marked.

## Rescuing a rejected batch
A rescue checks every row once, and imports the result. The batch stays `rejected`, and its sample, its supplier's record and their quota stay as they were. Wherever it's shown, it also has `"rescue":{"state":"checking","marked":225,"errors":5}`.

- **Starting.** The sample's `correct` marks carry over, and so do its other marks if they're still known errors. Each row has to pass today's known errors with its carried corrections, unless it carries `no_original`, and the batch takes back all of its references. Otherwise it's 409 `known_error` or `duplicate_reference`, as for an upload. A batch that isn't rejected gets 409 `not_rejected`.
- **Checking.** Until the end, a mark can be replaced by its inspector or a manager, whether or not it was carried. The new one counts, even against a known error. No mark ends a rescue.
- **Importing** gets 409 `unmarked` until every row has a mark. Then the rows join the end of the main table with the rescue's corrections. One with no original is left out, and its reference is freed.
- **Abandoning** imports nothing, and frees the references. Its marks add to the known errors, or overrule them.

Repeating the latest of those steps changes nothing, and nor does sending the mark that a row already has. After the end, any other gets 409 `rescue_over`. Before the start, listing, marking and ending get 409 `no_rescue`.

## Errors by typist
`GET /batches/:id/typists` lists all of a batch's typists at once, at any status:

    {"typists":[{"typist":"Una","rows":400,"marked":90,"errors":5},{"typist":"Tom","rows":600,"marked":135,"errors":0}]}

`marked` is how many of their rows have a mark now, in either sample, and `errors` is how many are `wrong` or `no_original`. Once the batch has a rescue, both count its marks instead, including the carried ones. Each typist is spelled as in their first row. The most errors come first, and ties go by whose first row is earlier.

Names that differ only in case are one typist, both here and in a draw. A name doesn't tell its language, so `i`, `I`, `ı` and `İ` are one letter, and any white space character is a plain space. That applies to stored batches too, though a drawn sample never changes. The rule has its limits: `Weiß` and `Weiss` are one typist, and `Γιώργος` and `ΓΙΩΡΓΟΣ` are two.

These counts could tell a supplier which rows are sampled. So from the first mark until the verdict the supplier gets 403, unless the batch has just one typist or its first sample is all of its rows.

## Known errors
A verdict leaves known errors, by supplier and reference: each `no_original` mark, and each correction in a rejected batch, as the marks stood then. Verdicts from before the service kept known errors left none. A rescue's end leaves them too, for the marks that were made during it: an import as an acceptance does, and an abandonment as a rejection does.

- A later row with that reference must have exactly the inspector's value in each corrected column, and the latest correction to a column counts. Its other values and its typist may change.
- A reference with no original can't be sent again.

An upload or replacement that breaks either rule gets 409 `known_error`, and saves nothing. Its `field` names the first such row, as `rows[N].values` or `rows[N].reference`, counting from 0. The earlier batch's sample or rescue shows the marks.

When a rescue is abandoned, each `correct` or `wrong` mark that was made during it overrules its reference's earlier known errors. The reference no longer counts as having no original, and each column with a known correction must from then on have the value that the mark left there, whether corrected or as typed. Other columns stay free, unless the mark corrects them. Marks count as they stand at the end, and carried ones overrule nothing. A later verdict or rescue can overrule them in turn. In a rescue that was abandoned before this rule, only the `wrong` marks overrule.

A manager's waiver forgets all of a reference's known errors. It changes no mark, verdict or record, and a later verdict or rescue can leave new ones.

## The quota
A supplier's batches that have no verdict yet may hold at most 200,000 rows and 50,000,000 bytes between them, counting the UTF-8 bytes of each row's reference, typist and values. An upload or replacement that would leave them over either gets 409 `over_quota`, and saves nothing. A replacement counts in place of the rows that it replaces. A supplier who's already over can still freeze, withdraw and be inspected.

Decided batches don't count, but they still take memory, whether they were accepted or rejected. So the server needs more as verdicts add up.

## What's proved and what's tested
The proofs share these limits:
- They trust the store, sign-in and the system's random bytes.
- Most are about the stored data. That a route saves the rows and marks that were sent, and that a reply such as `GET /table` shows what's stored, are only tested.
- A server that refused every request would pass most of them. That valid requests succeed is only tested.
- Some follow the data from an empty store, and nothing checks what an earlier version saved. Those are the ones about references, row counts, columns, the main table having every row, rescued values, adding and overruling known errors, listing by rescue, and what a supplier sees of rescues and typists.

These are proved for every route, and also checked on every change:
- A frozen batch's rows never change, and it's never reopened or removed. A sample is only drawn from a batch that's already frozen.
- A draw has the plan for its batch's size, the tolerance and its supplier's record as they stood, and only has rows of that batch. After that, its samples and limits never change.
- A sample's counts are those of its saved marks, so there's no verdict without them. Each mark names the account that made it. After a verdict, neither the batch nor its sample's marks change, even in a rescue.
- Only a rejected batch has a rescue, which starts once and ends once. It starts with just the marks that carry over. Each later mark names the account that made it, and none changes after the end.
- The main table has the rows of every accepted batch and imported rescue, apart from those with no original, and nothing else. Each is there once, under its supplier, and never changes. An accepted row is stored with its corrections, and a rescue is only imported with a mark on every row.
- Each rejection and each large enough acceptance goes on its supplier's record, and nothing else changes a record.
- Each rejection and each rescue's end leaves its known errors. That an acceptance leaves one for a missing original is only tested. Only a verdict or a rescue's end adds known errors, and adding one keeps the earlier ones, though it may overrule them.
- When a rescue has just been abandoned, no known error refuses a row as it was marked `correct` or `wrong` during that rescue.
- An upload, a replacement or a rescue's start is refused if a row goes against the known errors that were found for its reference. Finding them is only tested, with one exception: if the latest came from a rescue, the row is proved not to come back unchanged.
- No upload or replacement saves a reference with a control character, a default ignorable one, or any white space but U+0020. Which characters those are, and the refusal's status, field and message, are only tested.
- A batch's rows are numbered from 1 to its row count, and there's no row without a batch.

These are proved for every route, but not checked as it runs:
- A supplier's reference is taken just while one of their rows holds it, and no two rows hold the same one. NOTES.md says when it's free again.
- No supplier's reference is in the main table twice. The store checks this one too.
- A rescued row in the main table has exactly its mark's values.
- Every row has as many values as there are columns.
- Each draw is seeded with 64 fresh random bits. That it makes good use of them is only tested.

In all of those, references that only look alike are different. So a supplier can use one to send an original twice, or to get past a known error.

These are proved of the functions that do the work:
- The samples have exactly the planned number of rows, and no row is in both.
- The verdict follows the error counts and the stored limits, and waits until the whole sample is marked.
- The samples' sizes and limits, and the strictness that a record earns, are as in "How a batch is judged". No limit allows a larger share of wrong rows than the tolerance, among those inspected.
- A rejection never lowers a supplier's strictness, and an acceptance never raises it. A stricter plan never has a smaller first sample or a higher total limit.
- A wrong row's corrections replace the values that they name, and no others. A report of `no_original` is never taken as anything else.
- A row goes against its known errors just when one says that it has no original and nothing has overruled that, or a corrected column differs from what the latest mark to correct or overrule it left there. That only a rescue's marks overrule, and which row and field a refusal names, are only tested.
- The typists' counts add up to the batch's rows, and to the marked rows and errors of its samples or its rescue. Each typist is listed once, as first spelled, with just their own rows and marks, and the most errors come first. Reading each row's typist and mark from the tables, which names count as the same, and the order of ties are only tested.
- A supplier's list of batches never has another supplier's. Nor does the lookup of one batch return another's, but that each route uses that lookup is only tested.
- Until the verdict, a supplier can't tell which rows are sampled or marked from a `GET` of the batch, or of its rows, sample, rescue or typists, even if it's refused. They do see the plan, the status, and how many rows are marked and wrong. If the first sample is the whole batch, there's no sample to hide, and the typists' counts show its marks. Other routes are only tested for this, and nothing checks how long a reply takes.

The last two trust each route to pass on the real caller, which is tested.

These are checked on every change, and tested, but not proved:
- Only a manager changes the settings, starts or ends a rescue, or removes known errors.
- The columns don't change once there's a batch.
- Only its supplier changes an open batch or its rows.
- A supplier never marks a row, and only its inspector or a manager changes a mark.
- No upload or replacement leaves a supplier over their quota, or with more than 200 batches waiting.

These are only tested:
- The chances above, for a plain random sample: at every tolerance for the sizes that come closest to them, and at generated sizes.
- That a batch over the tolerance seldom passes when its rows are split among typists to dodge the sample. Seven such layouts are tried, at one size and tolerance.
- That every row is equally likely to be drawn, and each typist gets their share, however their name is spelled.
- That every route keeps suppliers apart.
- The order of the main table, races, crashes and disk failures, and the largest batch, both alone and eight at once in 1 GB of memory.
- That rows, samples and rescues that were stored before invisible characters were refused still work.
- What the quota counts, that a waiver forgets just its reference and when it gets 404, and that a verdict or a rescue is saved however large its corrections are.
- The counts that a rescue shows, what its lists have, and which refusal each of its steps gets. Rescues that share a reference are also compared with a plain model.

## The code
In src/, plan, draw, inspection, mark, known_error, record, rescue, typist, batch and row have the rules as plain functions. state has the tables and the rules on every change, rescued reads a rescue from them, and access says who may do what. accounts, setup, batches, inspections, rescues, typists, known_errors, main_table and suppliers have the routes. consistency and secrecy are only for proofs: of how the tables agree, and of what a supplier can't learn. old_data is a data folder from an earlier version, for the tests. NOTES.md has the rules, and any open question.
