# Reviews

## 2027-01-06: independent review
I read the spec, the code and the claims, and ran the built server on Postgres. I tried:
- Odd codes (`null`, `-`), odd text and dates, repeated and missing fields, bad filters and cursors,
  bad settings, and a database with another date style and time zone.
- Retries under one key, and 128 callers at once, with each appeal and decision sent twice.
- 40 of the largest reports at once, and every list and write over 100,000 visits of 50 items under
  12 versions. The slowest list took about a second.
- Revoking a token during a request, and each gap that README.md and NOTES.md name.

I found no wrong grade, and no way for one owner to see another's results.

### Bugs
1. **A revoked token could still save a result (fixed).** An inspector sends a report's headers. The
   admin revokes their token, and gets 204. Two seconds later the inspector sends the body. It should
   get 401 and save nothing, since the token has been revoked. It got 201, and a report can never be
   removed. After six seconds it did get 401. A report that was waiting for the database was saved
   too, and under load about 24 were answered 201 after each revocation.

### For the owner to decide
*Since decided: 1 to 4 are mended, and the rest stand. NOTES.md has today's rules.*

The spec is silent on these, and the program does as NOTES.md says. Each was tried, and can hurt.
1. **A real critical breach can be shut out of the record.** Ida finds one on February 1, visits again
   on the 10th, and files the clean second report first. The first then gets 409, for good unless
   someone else visited in between. The kitchen shows an A, with no re-inspection due and nothing
   for the report of repeat failures. The alternative is to save it, and flag that the follow-up
   wasn't independent.
2. **A morning's clean visit can hide the afternoon's breach.** Ida files a critical breach, and Jon
   then files his clean visit from earlier that day. The kitchen shows an A, and Jon's visit counts
   as the re-inspection. The alternative is for a report to give the time of the visit.
3. **A mistaken report stands for good.** A clean one that's filed against the wrong kitchen gives it
   an A and clears its re-inspection, and only a failed item can be appealed. One that's sent twice
   without an `Idempotency-Key` is two visits, unless it's poor. The alternative is to let a
   supervisor void a report, which stays readable.
4. **A backdated first version is final at once.** It can't be withdrawn, even with no visit under
   it, and no second past version can be entered. So a county that loads its history has it all
   graded by one checklist. The alternative is to allow both until the first visit is reported.
5. **An inspector can return after one other visit.** After poor results from Ida and then Jon, Ida's
   A is accepted, though the kitchen never passed in between. The alternative is to bar everyone who
   gave a poor result since it last passed.
6. **The admin can act as anyone,** by issuing them a new token. The records then name that person,
   whose own token stops working. The alternative is a sign-in that the admin doesn't control.

### What the claims permit
The claims fix the score, the grade, and whether a report, an appeal or a decision passes its check.
They'd allow an appeal against no items, which its type and the database both refuse. Those on
callers took sign-in's answer as it stood, however old, which was the bug above. No claim covers the
choice of version, the re-inspection rule or the report of repeats. The database checks the first
two, and the third is only tested, as README.md says.

## 2027-01-07: review after voids and replacements
I read the spec, the code and the claims, and ran the built server on Postgres. I tried:
- 150 random histories of reports, voids, replacements, appeals and decisions under three versions,
  against my own model of NOTES.md. Each grade, refusal and list agreed, with small pages too.
- Odd reasons, ids, dates and cursors, each role, and revoking a token during a void.
- An inspector's void racing with an appeal, a report, a supervisor's void and its own retry, 120
  times each across two copies. Then 100 inspectors at once, and killing the server eight times while
  callers retried under their keys. Nothing was lost or saved twice.
- The largest report and its void. A retry under its key gets 409 `already_done` and not the first
  reply, since the server library keeps none over 1 MiB.
- Upgrading from the two builds before this one, neither of which then starts. I ended a day of
  filing by changing `TIME_ZONE`, and didn't wait for a real midnight.
- 103,000 visits of 50 items, with 9,000 voids. The slowest page took about half a second.

### Bugs
I found none.

### For the owner to decide
*Since decided: 2 is mended, and the rest stand. NOTES.md has today's rules.*

The program does as NOTES.md says in each of these. Each was tried, and can hurt.
1. **An inspector can't take back the slips that hurt a kitchen most.** Ida ticks `raw-meat` by
   mistake, or files a breach against the wrong kitchen. Her void a moment later gets 409
   `poor_result`, which the ticket doesn't list, and a corrected report gets `same_inspector`. The
   kitchen shows a C until someone else acts. This is the open question in NOTES.md. The alternative
   is to allow the void, which supervisors would see in their list, and reword rule 3.
2. **A kitchen that's registered to the wrong owner stays theirs.** Sue mistypes `owner_id`. That
   owner reads its results, and the real one gets 404 and can't appeal. No route corrects or closes a
   kitchen. Registering it again, as for a sale, drops its history: Ida gave the new entry an A
   straight after her own breach at the old one, which stayed on the due list. The alternative is to
   let a supervisor change the owner, or close an entry.
3. **An inspector can now get past `same_inspector` with no supervisor, and so hide a repeat failure.**
   Ida files a clean February 3 and voids it herself. She files `raw-meat` for February 1, and Jon
   files it for February 5, which is a repeat failure. A new clean February 3 from Ida gets 409, but
   with `replaces` it gets 201, and the repeat leaves the report. Her void and its replacement do show
   in the supervisors' list. The alternative is to exempt a replacement only after a supervisor's void.

### What the claims permit
The new claim fixes which refusal an inspector's void gets, given the facts that the route hands it.
It would still hold if the route took an inspector for a supervisor, or got the day wrong. The
database refuses most such voids, but not one that's only some hours late. The claim on a day's order
allows "after" to tie with that day's other visits, and SQL breaks the tie. No claim covers what a
void or a replacement does to a kitchen's grade, its re-inspections or the lists.

## 2027-01-07: second review after voids and replacements
I read the spec, the code and the claims, ran the built server on Postgres, and looked where the last
review didn't. I tried:
- A real midnight in America/New_York, with reports, voids, appeals, publishing and withdrawing
  running through it on two copies. Each rule turned at midnight. A new version and a withdrawal that
  a lock held past midnight were both refused once that day had a report.
- Loading 12,000 visits of 50 items and 629 voids through the API, from 12 callers, while the
  server's database connections were cut every three seconds. Retried under their keys, none was lost
  or saved twice, and the repeat failures matched my own count. Paging the voids meanwhile missed none.
- A backup and a restore of that county. The kitchens, the due list and both reports were the same,
  and the database still refused to change a finding or delete a void.
- One key used by two people and at two kitchens, and retries after a void, a withdrawal and a new
  token. Also odd text in notes, and repeated or mistyped JSON fields.
- Eight counties of other shapes, with 10 to 5,000 kitchens, up to 300 items, and owners of up to
  1,000 kitchens. No list took two seconds, except as the next paragraph says.

With 10 kitchens of 3,000 visits each, 90% of them poor, `GET /reinspections-due` got 504 after 30
seconds for an owner whose own kitchen had no visits. I don't count that as a bug, since no county
visits so often. With 120 visits a kitchen, it took about 0.2 seconds at most.

### Bugs
I found none.

### For the owner to decide
*Since decided: 1 to 3 are mended, 4 stands, and README.md warns of 5. NOTES.md has today's rules.*

The last review's three still stand. Each of these was tried too, and can hurt. The program does as
NOTES.md says in the first four, and the notes don't mention the fifth.
1. **A replacement's `same_day` is ignored without warning, which can hide a breach.** Ida files
   `raw-meat` for February 1. Jon files his clean visit of that morning as "after" by mistake, and
   voids it. He replaces it with `"same_day": "before"`, and gets 201, but it still counts after hers.
   The kitchen shows an A, with no re-inspection due. Without `replaces`, the same report leaves a C.
   The alternative is to obey a replacement's `same_day`, or to refuse one that it won't obey.
2. **A colleague's late paperwork can keep a breach out of the record.** Ida files `raw-meat` for
   February 1. Jon makes a clean visit on the 5th, and hasn't filed it when Ida reports `raw-meat` for
   the 10th, so she gets 409 `same_inspector`. Once Jon files, the kitchen shows an A, until Ida thinks
   to send hers again. The alternative is to save a poor report always, without counting it as the
   re-inspection.
3. **A replacement undoes a won appeal.** Ida fails `raw-meat` and `floor`, and Olga has `raw-meat`
   overturned, which gives a B. Sue voids the report, and Ida replaces it with only `floor` corrected.
   The kitchen shows a C, for the very finding that was overturned, and Olga has to appeal again. The
   alternative is to carry a decision over to a replacement with the same date.
4. **One trial report shuts out the county's history, even once it's void.** With a version from
   January 1, Ida files the county's first report and voids it. An earlier version then gets 409
   `starts_too_soon`, and an earlier visit 409 `no_checklist`, for good. The alternative is to allow a
   version for days before the first one, since no saved visit can be on those.
5. **A restore brings a revoked token back.** The admin revokes Kim's token after a backup is made,
   and it gets 401. Once that backup is restored, the token files a report, and gets 201. README.md
   says nothing of backups. The alternative is to say there that tokens have to be revoked again, or
   to end them all after a restore.

### What the claims permit
The claim on a day's order holds in 1, since a replacement with the same date never reaches that
function. The claim that a decision never lowers a grade holds in 3, since it covers just one report.
