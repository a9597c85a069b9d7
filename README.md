# Spot checks before import

This HTTP service is for a team that pays suppliers to type in documents, and has no time to check every row that comes back. It has inspectors check a sample of each batch against the originals, and then accepts or rejects the whole batch. Accepted rows are collected in one main table, with the inspectors' corrections. The worse a supplier's recent record is, the larger their next sample will be.

There are three kinds of account. A **supplier** sends batches, and sees only their own. An **inspector** checks rows. A **manager** adds the accounts and decides the settings, and may also do whatever an inspector may.

## Running it

    stet build
    MANAGER_NAME=mia MANAGER_PASSWORD='a long password' tmp/main

Those two settings add the first manager, once for each name. The server listens on `HOST` and `PORT` (127.0.0.1:8080), and keeps its data in the folder `DATA` (data/). The data is held in memory too, and the largest upload needs about 300 MB more while it's read.

## From an upload to the main table
Start the server on new data, as above, and run these steps in another terminal. They need curl 7.82 or later, and begin with three helpers.

```sh
call() { curl -s -X "$2" "127.0.0.1:8080$3" -H "Authorization: Bearer $1" --json "${4:-}"; echo; }
field() { sed "s/.*\"$1\":\"\([^\"]*\)\".*/\1/"; }
log_in() { curl -s 127.0.0.1:8080/login -d "name=$1" -d 'password=a long password' | field token; }
```

The manager names the table's columns, and sets the tolerance, which is the percentage of wrong rows that should seldom get through. She then adds a supplier and an inspector.

```sh
mia=$(log_in mia)
call $mia PUT /settings/columns '{"columns":["payee","amount"]}'
call $mia PUT /settings/tolerance '{"tolerance_percent":50}'
call $mia POST /accounts '{"name":"acme","password":"a long password","role":"supplier"}'
call $mia POST /accounts '{"name":"ivy","password":"a long password","role":"inspector"}'
```

The supplier uploads a batch. Each row has a `reference`, which names the original that it was typed from. Freezing the batch hands it over for inspection.

```sh
acme=$(log_in acme)
id=$(call $acme POST /batches '{"name":"March","rows":[
  {"reference":"inv-1","typist":"Tom","values":{"payee":"Ann","amount":"12.50"}},
  {"reference":"inv-2","typist":"Una","values":{"payee":"Bo","amount":"80.00"}}]}' | field id)
call $acme POST /batches/$id/freeze
```

The inspector draws the sample, reads it and marks each of its rows. This batch is so small that both rows are sampled.

```sh
ivy=$(log_in ivy)
call $ivy POST /batches/$id/sample
call $ivy GET /batches/$id/sample
call $ivy PUT /batches/$id/sample/1 '{"result":"correct"}'
call $ivy PUT /batches/$id/sample/2 '{"result":"wrong","corrections":{"amount":"8.00"}}'
```

One wrong row in two is within this tolerance, so the last reply has `"status":"accepted"`. Both rows are now in the main table, where the second has the amount 8.00.

```sh
call $mia GET /table
```

If a batch is rejected instead, its supplier can correct the rows and send them again, or a manager can rescue it by having every row checked.

## Routes

| Route | Who | What it does |
|-|-|-|
| `POST /login`, `/logout`, `/password` | anyone with an account | Signs in, signs out, or changes `password` to `new_password` |
| `GET`, `POST /accounts` | manager | Lists accounts, or adds a `supplier`, `inspector` or `manager` |
| `POST /accounts/:id/disable`, `/enable`, `PUT /accounts/:id/password` | manager | Shuts someone out, lets them back, or resets their `password` |
| `GET /settings` | all | Shows the columns and the tolerance |
| `PUT /settings/columns`, `/settings/tolerance` | manager | Sets them |
| `POST /batches` | supplier | Uploads up to 10,000 rows, in up to 10 MB |
| `PUT /batches/:id/rows`, `DELETE /batches/:id` | supplier | Replaces an open batch's `rows`, or withdraws it |
| `POST /batches/:id/freeze` | supplier | Hands the batch over for inspection |
| `GET /batches?status=&rescue=`, `/batches/:id`, `/batches/:id/rows` | all | Lists batches, or shows one or its rows. A status is `open`, `frozen`, `first_sample`, `second_sample`, `accepted` or `rejected`. A rescue is `checking`, `imported` or `abandoned` |
| `POST /batches/:id/sample` | inspector | Fixes the plan and draws the sample. Asking again changes nothing |
| `GET /batches/:id/sample` | inspector, and the supplier after the verdict | Lists the sampled rows and their marks, with the second sample once it's needed |
| `PUT /batches/:id/sample/:row` | inspector | Marks a row `correct`, `wrong` with its `corrections`, or `no_original` |
| `POST /batches/:id/rescue` | manager | Starts a rejected batch's one rescue |
| `GET /batches/:id/rescue?unmarked=true` | all | Lists the batch's rows with the rescue's marks, or just those with none |
| `PUT /batches/:id/rescue/:row` | inspector | Marks any row, as for a sample |
| `POST /batches/:id/rescue/import`, `/abandon` | manager | Ends the rescue |
| `GET /batches/:id/typists` | all, but the supplier may have to wait for the verdict | Counts each typist's rows, marks and errors |
| `GET /suppliers/:id` | all | Shows the recent verdicts on their record, latest first, and their next strictness |
| `POST /suppliers/:id/waivers` | manager | Forgets the known errors of one `reference`. It's 404 if there are none |
| `GET /table?after=POSITION` | inspector | Lists the main table, in the order that batches were accepted or imported |
| `GET /healthz` | anyone, without signing in | Replies `ok`. That only shows that the server is answering, and not that it can save anything |

Lists of batches and rows are `{"items":[…],"next":…}`. Pass `next` back as `?from=`, and set a page's size by `?limit=`. Errors are `{"error":CODE,"message":…}`. An upload with an `Idempotency-Key` header is safe to repeat.

## How a batch is judged
A first sample with at most 1 wrong row is accepted, and one with over 4 is rejected. Otherwise a second sample of the same size is marked, and the batch is accepted if the two have at most 4 wrong rows together.

Every rejection goes on the supplier's record. An acceptance does only if its batch has at least 450 / tolerance rows, rounded up, or at least 1,000, by the tolerance in its plan. That's 225 rows at 2%, and 1,000 at 0. A smaller batch is judged and imported like any other.

| Strictness | When | Rows in a sample | At 2% |
|-|-|-|-|
| reduced | The last 10 on the record were accepted | 370 / tolerance | 185 |
| normal | Otherwise | 450 / tolerance | 225 |
| tightened | 2 of the last 5 on it were rejected | 620 / tolerance | 310 |

| How often a batch passes | reduced | normal | tightened |
|-|-|-|-|
| Over the tolerance | at most 20% | at most 10% | at most 2% |
| At a quarter of a 2% tolerance, with 10,000 rows | 97% | 94% | 83% |
| At a quarter of a tolerance of up to 10% | at least 96% | at least 93% | at least 82% |
| At a quarter of any tolerance | at least 94% | at least 90% | at least 75% |

A sample's size is rounded up, which makes the tiny samples of a high tolerance stricter. These chances are for a plain random sample, as a batch with one typist gets. They're for one inspection: a reworked batch gets a new draw, and so a new chance, even if only its known errors were mended.

Samples are cut to fit a small batch. If the first covers all of it, up to 4 wrong rows are allowed at once. No limit is ever more than the tolerance allows for the rows inspected, so a tolerance of 0 means that every row is checked and none may be wrong.

**A slip in an accepted batch's corrections can't be mended.** The last mark decides at once, and after that no mark or row of the main table can change, even for a manager. So check each correction before the last row of its sample is marked.

## References
An upload or replacement gets 400, and saves nothing, if a reference has a control character (Unicode's category Cc), a character that Unicode calls default ignorable, such as a zero-width space, or any white space but U+0020. Its `field` names the first, as `rows[N].reference`, and its message says which kind it is. Names and values may have those characters. Rows that were stored before this rule keep their references, and can still be inspected, imported, rescued and waived.

References are compared exactly. So look-alikes, such as a Latin and a Cyrillic `a`, remain two originals, and so do an older reference with an invisible character and the same one without it.

## Known errors
A verdict leaves known errors, by supplier and reference: each `no_original` mark, and each correction in a rejected batch, as the marks stood then. Verdicts from before the service kept known errors left none. A rescue's end leaves them too, for the marks that were made during it: an import as an acceptance does, and an abandonment as a rejection does.

- A later row with that reference must have exactly the inspector's value in each corrected column, and the latest correction to a column counts. Its other values and its typist may change.
- A reference with no original can't be sent again.

An upload or replacement that breaks either rule gets 409 `known_error`, and saves nothing. Its `field` names the first such row, as `rows[N].values` or `rows[N].reference`, counting from 0. The earlier batch's sample or rescue shows the marks.

When a rescue is abandoned, each `correct` or `wrong` mark that was made during it overrules its reference's earlier known errors. The reference no longer counts as having no original, and each column with a known correction must from then on have the value that the mark left there, whether corrected or as typed. Other columns stay free, unless the mark corrects them. Marks count as they stand at the end, and carried ones overrule nothing. A later verdict or rescue can overrule them in turn. In a rescue that was abandoned before this rule, only the `wrong` marks overrule.

A manager's waiver forgets all of a reference's known errors. It changes no mark, verdict or record, and a later verdict or rescue can leave new ones.

## Rescuing a rejected batch
A rescue checks every row once, and imports the result. The batch stays `rejected`, and its sample, its supplier's record and their quota stay as they were. Wherever it's shown, it also has `"rescue":{"state":"checking","marked":225,"errors":5}`.

- **Starting.** The sample's `correct` marks carry over, and so do its other marks if they're still known errors. Each row has to pass today's known errors with its carried corrections, unless it carries `no_original`, and the batch takes back all of its references. Otherwise it's 409 `known_error` or `duplicate_reference`, as for an upload. A batch that isn't rejected gets 409 `not_rejected`.
- **Checking.** Until the end, a mark can be replaced by its inspector or a manager, whether or not it was carried. The new one counts, even against a known error. No mark ends a rescue.
- **Importing** gets 409 `unmarked` until every row has a mark. Then the rows join the end of the main table with the rescue's corrections. One with no original is left out, and its reference is freed.
- **Abandoning** imports nothing, and frees the references. Its marks add to the known errors, or overrule them.

Repeating the latest of those steps changes nothing, and nor does sending the mark that a row already has. After the end, any other gets 409 `rescue_over`. Before the start, listing, marking and ending get 409 `no_rescue`.

## Errors by typist
`GET /batches/:id/typists` lists all of a batch's typists at once, at any status:

    {"typists":[{"typist":"Una","rows":400,"marked":90,"errors":5},{"typist":"Tom","rows":600,"marked":135,"errors":0}]}

`marked` is how many of their rows have a mark now, in either sample, and `errors` is how many are `wrong` or `no_original`. Once the batch has a rescue, both count its marks instead, including the carried ones. Each typist is spelled as in their first row. The most errors come first, and ties go by whose first row is earlier.

Names that differ only in case are one typist, both here and in a draw. A name doesn't tell its language, so `i`, `I`, `ı` and `İ` are one letter, and any white space character is a plain space. That applies to stored batches too, though a drawn sample never changes. The rule has its limits: `Weiß` and `Weiss` are one typist, and `Γιώργος` and `ΓΙΩΡΓΟΣ` are two.

These counts could tell a supplier which rows are sampled. So from the first mark until the verdict the supplier gets 403, unless the batch has just one typist or its first sample is all of its rows.

## The quota
A supplier's batches that have no verdict yet may hold at most 200,000 rows and 50,000,000 bytes between them, counting the UTF-8 bytes of each row's reference, typist and values. An upload or replacement that would leave them over either gets 409 `over_quota`, and saves nothing. A replacement counts in place of the rows that it replaces. A supplier who's already over can still freeze, withdraw and be inspected.

Decided batches don't count, but they still take memory, whether they were accepted or rejected. So the server needs more as verdicts add up.

## What's proved and what's tested
Each rule below is made sure of in one or more of these ways:
- **Proved:** it holds for every input. The proofs trust the store, sign-in and the system's random bytes.
- **Proved†:** the same, but only for data that began empty under this version.
- **Checked:** the server refuses to save a change that breaks it.
- **Tested:** tests try it on some inputs, and that's all.

Most proofs are about the stored data, and a server that refused everything would pass them. So it's only tested that valid requests succeed, that routes save what was sent, that replies show what's stored, and which refusal a request gets.

| Batches and references | How sure |
|-|-|
| A frozen batch is never reopened or removed, and its rows never change | Proved, checked |
| No upload or replacement saves a reference with an invisible character | Proved, checked |
| Which characters count as invisible | Tested |
| A batch's rows are numbered from 1 to its row count | Proved†, checked |
| Every row has a value for each column | Proved† |
| A reference is taken just while one of its supplier's rows holds it, and no two hold the same one | Proved† |
| No upload or replacement leaves a supplier over their quota, or with over 200 batches waiting | Checked |
| What the quota counts | Tested |

| Samples and verdicts | How sure |
|-|-|
| A sample is drawn once, from a frozen batch, by the plan for its size, the tolerance and the record | Proved, checked |
| Plans are as in "How a batch is judged", and a stricter one has no smaller first sample or higher total limit | Proved |
| The samples have the planned sizes, and share no row | Proved |
| Each draw is seeded with 64 fresh random bits | Proved |
| Rows are equally likely to be drawn, and each typist gets their share | Tested |
| The chances of passing, and seven ways of arranging typists to dodge them | Tested |
| The counts only change with a saved mark, which names its maker | Proved, checked |
| The verdict waits for the whole sample, and follows the counts and the stored limits | Proved |
| A verdict and its sample's marks never change | Proved, checked |
| Just rejections and large enough acceptances change a record | Proved, checked |
| A rejection never lowers the strictness, and an acceptance never raises it | Proved |

| The main table | How sure |
|-|-|
| It only gains accepted or rescued rows, under their supplier, and they never change | Proved, checked |
| An accepted row is stored with its corrections | Proved, checked |
| Corrections replace just the values that they name | Proved |
| It has every such row that has an original, and no supplier's reference twice | Proved†, checked |
| A rescued row has a mark, and exactly that mark's values | Proved† |
| Its order | Tested |

| Known errors | How sure |
|-|-|
| Each verdict and each rescue's end leaves its known errors | Proved, checked |
| Nothing else adds any, and adding one keeps the earlier ones | Proved†, checked |
| A row is compared with them as in "Known errors" | Proved |
| No upload, replacement or rescue's start goes against those that were found for a reference | Proved, checked |
| Finding them, that only a rescue's marks overrule, and what a waiver forgets | Tested |
| A row can't come back unchanged if its latest known error is a rescue's | Proved |
| Just after an abandonment, each row passes as that rescue marked it `correct` or `wrong` | Proved†, checked |

| Rescues and typists | How sure |
|-|-|
| Only a rejected batch has a rescue, which starts once and ends once | Proved, checked |
| It starts with just the marks that carry over. Later ones name their maker, and none changes after the end | Proved, checked |
| A rescue's counts and lists | Tested |
| The typists' counts add up to the batch's own. Each typist is listed once, with their own rows, and the most errors come first | Proved |
| Reading each row's typist and mark, which names match, and the order of ties | Tested |

| Who may do what | How sure |
|-|-|
| Only a manager changes the settings, starts or ends a rescue, or removes known errors | Checked |
| The columns don't change while there's a batch | Checked |
| Only its supplier changes an open batch | Checked |
| A supplier never marks a row, and only its inspector or a manager changes a mark | Checked |
| Listing or looking up batches never gives a supplier another's | Proved, but † for a list by rescue |
| Until the verdict, a `GET` of a batch, its rows or its sample doesn't tell its supplier which rows are sampled | Proved |
| Nor does a `GET` of its rescue, or of its typists unless every row is sampled | Proved† |
| Every route passes on the real caller, keeps suppliers apart and hides the sample | Tested |

Races, crashes, disk failures, the largest batches and corrections, and data from an earlier version are only tested. Nothing checks whether a reply's timing gives a sample away. References that only look alike count as different in all of these rules, so a supplier can use one to send an original twice, or to get past a known error.

## The code

| In src/ | What's there |
|-|-|
| plan, draw, inspection, mark, record, objection, rescue, typist, batch, row | The rules, as functions of plain values |
| state | The tables, and how they're read |
| rules/ | What every change to the tables has to pass, by subject |
| known_errors | Which marks add a known error, overrule earlier ones or carry over |
| ending, originals | What a verdict or a rescue's end does, and which batch has each reference |
| routes/, views, paging, access, role | The routes, what they show, and who may call them |
| consistency, known_error_proofs, secrecy | Only for proofs |
| scenes/, main.tests | Tests of the whole server, by subject and across every route |

The scripts in test/ send the built server the largest inputs. NOTES.md has the rules that must always hold, and the smaller ones that aren't given here.
