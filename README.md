# Hygiene inspection grading

This is an HTTP service on Postgres that grades a county's kitchen inspections. Supervisors publish
versions of the county's one checklist, and inspectors report a pass or a fail for each item. A visit
gets an A, a B, a C or an F under the version that was in force on its day.

Some items are critical, such as raw meat stored above salad. Failing one is a critical breach, which
holds the grade to that version's cap however good the score. A C, an F or any critical breach is a
poor result, and needs a re-inspection by a different inspector. Supervisors can ask which kitchens
failed the same critical item on two visits in a row.

Owners see their own results, and have 14 days to appeal. A supervisor's decision can raise the grade,
but the findings stay readable as they were submitted. A mistaken report can be voided and replaced.

## From a checklist to an appeal
You need Stet, Postgres 14 or later, and curl 7.82 or later. This starts the server on port 8080, with
a development database that's empty the first time. Wait until it says that it's listening.

```sh
export ADMIN_TOKEN=$(openssl rand -hex 16)
stet run &
```

Then, in the same shell, add three people, grade a kitchen and appeal the result. The ids below are
the ones that an empty database gives, where the admin is account 1.

```sh
api() { curl -s "127.0.0.1:${PORT:-8080}$2" -H "Authorization: Bearer $1" ${3:+--json "$3"}; echo; }
token() { api "$ADMIN_TOKEN" "/accounts/$1/token" '{}' | cut -d'"' -f4; }

api "$ADMIN_TOKEN" /accounts '{"name": "Sue", "role": "supervisor"}'; SUE=$(token 2)
api "$ADMIN_TOKEN" /accounts '{"name": "Ida", "role": "inspector"}'; IDA=$(token 3)
api "$ADMIN_TOKEN" /accounts '{"name": "Olga", "role": "owner"}'; OLGA=$(token 4)

api "$SUE" /premises '{"name": "The Ladle", "address": "1 Main St", "owner_id": 4}'
api "$SUE" /checklists '{"effective_from": "2026-01-01",
  "thresholds": {"a": 90, "b": 80, "c": 70}, "critical_cap": "C", "items": [
  {"code": "raw-meat", "title": "Raw meat is below salad", "points": 5, "is_critical": true},
  {"code": "clean", "title": "Surfaces are clean", "points": 95, "is_critical": false}]}'

# This scores 95, but the critical breach holds it to a C.
api "$IDA" /premises/1/inspections '{"visited_on": "2026-12-01", "findings": [
  {"item": "raw-meat", "passed": false, "note": "Chicken above the lettuce"},
  {"item": "clean", "passed": true}]}'

# The decision makes it an A. Ida's findings and the original grade are still shown.
api "$OLGA" /inspections/1/appeal '{"items": ["raw-meat"], "reason": "The chicken was cooked."}'
api "$SUE" /inspections/1/appeal/decision '{"overturned": ["raw-meat"], "reason": "It was."}'
api "$OLGA" /inspections/1
```

Each call prints its reply. The last one has `"grade":"A"` and `"original_grade":"C"`, with Ida's
findings, the appeal and the decision. It still has `"needs_reinspection":true`, since a won appeal
doesn't cancel a re-inspection. Stop the server with `kill %1`.

## Routes
"All" means owners, inspectors and supervisors. An owner gets 404 for another owner's kitchen.

| Route | Who | What it does |
|-|-|-|
| `POST /accounts` | admin | Adds an `owner`, an `inspector` or a `supervisor` |
| `GET /accounts` | admin, supervisor | Lists the accounts |
| `POST`, `DELETE /accounts/:id/token` | admin | Replaces or revokes the account's token |
| `POST /checklists` | supervisor | Publishes a version, which may start in the past until the county's first report |
| `DELETE /checklists/:id` | supervisor | Withdraws one that hasn't come into force, or any before the county's first report |
| `GET /checklists`, `/checklists/:id` | all | Lists the versions, or shows one with its items |
| `GET /checklists/in-force?on=` | all | Shows the version for a day, or for today |
| `POST /premises` | supervisor | Registers a kitchen |
| `POST /premises/:id/owner` | supervisor | Corrects a kitchen's `owner_id`, until one of its reports is appealed |
| `GET /premises`, `/premises/:id` | all | Shows kitchens, with the worst grade among their latest visit and their results that await re-inspection |
| `POST /premises/:id/inspections` | inspector | Reports a visit, or replaces a void report |
| `GET /premises/:id/inspections` | all | Lists a kitchen's visits, latest first |
| `GET /inspections/:id` | all | Shows the grade, the findings, and any appeal, decision and void |
| `POST /inspections/:id/void` | supervisor, inspector | Voids a report for good, with a `reason`. An inspector may void only their own, on the day that they filed it |
| `GET /reinspections-due` | all | Lists poor results that no other inspector has followed up, but not an inspector's own |
| `POST /inspections/:id/appeal` | owner | Contests some failed items |
| `POST /inspections/:id/appeal/decision` | supervisor | Overturns some, all or none of those |
| `GET /appeals?status=` | all | Lists appeals, or just the `pending`, `decided` or `moot` ones. An appeal is moot if its report was voided before a decision |
| `GET /reports/repeat-critical-failures` | supervisor | Lists each critical item that was failed on two visits in a row, with the kitchen and both inspectors. Filter by `premises_id`, `item` or `since` |
| `GET /reports/voided-inspections` | supervisor | Lists the void reports, latest voided first, with who voided each and why, and any replacement |
| `GET /healthz` | anyone | Says that the server is up |

A list has up to 100 `items`, or `limit`. If it has a `next`, pass that as `after` for more. A
refusal has an `error`, and often a `code` and the `field` or item at fault. To retry a write safely,
send it with an `Idempotency-Key` header.

The next sections give the main rules, and NOTES.md has the rest.

## The order of visits
A report may be filed late, and takes its place by `visited_on`. If the kitchen already has a visit
on that day, the report must say `"same_day": "before"` or `"same_day": "after"`, or it gets 409
`same_day_visit`. It then counts before, or after, all of that day's visits saved so far. Only a
replacement can go between two.

## Re-inspections
A poor result's re-inspection is the first later visit by another inspector. A report gets 409
`same_inspector` if it would come after its own inspector's poor result, with nobody else's visit
between.

A poor report that says `"record_anyway": true` never gets `same_inspector`. It's then a visit like
any other, so it settles none of its inspector's own results. The field changes nothing else, and
nothing for a report that isn't poor. False or null is the same as leaving it out.

## Voiding and replacing a report
A void report stays readable, and stays in its kitchen's history. It shows `is_void`, and when it's
read alone, a `void` with the `reason`, `voided_by` and `voided_at`. The kitchen's grade,
re-inspections, repeat failures and `same_inspector` go by the other reports. Appealing it, deciding
its pending appeal or voiding it again gets 409 `report_void`.

A supervisor may void any report. An inspector may void their own until the end of the county's day
on which they filed it, whatever the day of the visit. They get the first of these that applies:

| Refusal | When |
|-|-|
| 404 | No report has that id |
| 403 `not_your_report` | It's another inspector's |
| 409 `report_void` | It's already void |
| 409 `too_late` | It was filed on an earlier day |
| 409 `already_appealed` | Its owner has appealed it, even if that has been decided |
| 409 `poor_result` | It's a C or an F, or has a critical breach, even if it has been re-inspected |

Whoever voided a report, its inspector may file one report at that kitchen with `"replaces"` and its
id. Any other id gets 409 `not_replaceable`. The two then name each other in `replaces` and
`replaced_by`. With the same `visited_on`, the replacement takes the void report's place, even between
two visits, and never gets `same_day_visit` or `same_inspector`. With another date, it's placed or
refused as any report is.

A replacement with the same date gets 409 `same_day_conflict` if it says "before" when one of that
day's visits is before that place, or "after" when one is after it. Void reports don't count. Leave
out `same_day` to keep the place, or `replaces` to go elsewhere.

A replacement with the same date keeps what was overturned on the report that it replaces, and on any
earlier one in an unbroken chain with that date. If it fails such an item, that counts as overturned
for its score, cap and grade, and for repeat failures. When it's read alone, it lists those items in
`carried_over`, which is otherwise empty. Its findings, its original score and grade, and whether
it's poor are as submitted. It may be appealed as usual, and no decision brings those items back.
Nothing carries over to another date, and replacements that an older build saved keep their grades.

## Correcting a kitchen's owner
`POST /premises/:id/owner` is for mistakes, such as a mistyped `owner_id`. A kitchen that's sold is
still registered again, so that its buyer starts with no history.

The kitchen and all its results are then the named owner's alone. Grades, re-inspections and appeal
deadlines don't change. An id that isn't an owner's gets 400 `unknown_owner`. Once any of the
kitchen's reports has been appealed, even a void one, it gets 409 `already_appealed`.

## What's proved, and what isn't
**These are proved** of the functions that make the decisions:
- Given a version and the failed items, the score is the points of the other items, and the grade is
  the best whose threshold that reaches. A critical breach holds it to the cap, and never leaves an A.
- A report fits a checklist exactly when it answers each item once and nothing else. The items that
  count as breaches are exactly those that it failed.
- An accepted report that says "before" has none of that day's visits ahead of it, and one that says
  "after" has none behind it, not counting void ones. A replacement with the same date takes the void
  report's place, and `same_day` refuses it exactly when it would break that rule. Any other report
  needs `same_day` exactly when its kitchen already has a report for that day.
- The last day to appeal is 14 days after the day of filing. An appeal passes its check exactly when
  it's in time and contests only breaches. Refusing a second appeal, another owner's, or one of a void
  report isn't proved.
- A decision can overturn only contested items, and grades the visit as if those and any carried
  over had passed. It never lowers the score or the grade, and keeps the cap while any critical
  breach stands.
- Given what was overturned before, a replacement carries over exactly those of its failed items, and
  is graded as if they had passed. Finding what was overturned before isn't proved.
- An inspector's void passes its check exactly when the report is theirs, isn't void, wasn't filed on
  an earlier day, hasn't been appealed and isn't poor. Otherwise the refusal is for the first of
  those that fails. That the route makes this check for an inspector is only tested.
- Each kind of caller, such as `Supervisor`, lets in exactly its own roles, as the account that signed
  in. For a write, everyone but the admin also has to pass a second check of their token.

The proofs stop at those functions. They take the version, the saved reports and today's date as
they're given, and say nothing of SQL. The database checks what's saved as far as the next list says,
and the rest is only tested. That includes the county's exact day, that answers use the order that
`same_day` gave, that sign-in finds the right account, and that each route asks for the right kind of
caller.

**The database checks these** at run time, whichever route or copy writes:
- An inspection names the version in force on its day, and no later version can take that day over.
  A version that has graded a visit can't be withdrawn.
- Its original score, grade and critical breach are the ones that its findings and that version give.
  No version's cap is an A, so there's never an A beside a critical breach that stands.
- A new report carries over exactly those of its failed items that were overturned in its chain of
  replacements with one date, and its result is the one with those passed.
- No new visit comes after its own inspector's poor result, with nobody else's visit between. Void
  reports don't count here, and a poor report or a replacement with the same date is exempt.
- A void report gains no appeal or decision. Only a void report is replaced, at most once, by its own
  inspector at the same kitchen. With the same date, the replacement has its place.
- An appeal is in the name of the kitchen's owner, and contests only items that the visit failed.
- A decision overturns only contested items. Its result is the visit's with those and any carried
  over passed, and is never worse.
- A visit isn't dated after its report, the last day to appeal is 14 days after the report, and an
  appeal is filed by then. The database doesn't know `TIME_ZONE`, so it takes the server's word for
  the day, as long as it's that day somewhere on earth, give or take an hour.
- Each version and decision names a supervisor, each visit an inspector, and each kitchen an owner.
  Each void names a supervisor, or the report's own inspector. The database can't tell whether that
  person sent the request. Roles never change, and nor does a kitchen's owner once it has an appeal.
- An inspector voids no poor result and no appealed report. Nor do they void one whose day of filing
  has been over everywhere on earth for an hour.
- Inspections, findings, appeals, decisions and voids are never changed or deleted, and a version is
  never edited. An inspection has at most one appeal, one decision and one void.

These rules check a row as it's saved, and don't look back at rows from before they were added. The
tests send each a write that breaks it, and compare the rules on results with the proved functions.
src/database/rules.stet lists them by table.

**These are only tested:**
- Each person sees and does only what their role allows. Another owner gets the same replies whether
  or not a kitchen had a visit, an appeal, a decision or a void. But ids count up, so the gaps between
  an owner's own show roughly how many kitchens and visits the county has.
- A corrected kitchen's results are its new owner's alone, and are otherwise the same. A correction
  that races with an appeal ends as if one came first.
- The second check of a token works, so nothing is saved with one after it's revoked or replaced.
- Days turn at the county's midnight. Once a report is saved, no version can be added or withdrawn
  for a day that has begun. That includes a race with the first report, in both orders.
- An inspector's time to void ends at the county's midnight, and supervisors see every void in their
  list, with who made it and why.
- Only another inspector's visit settles a poor result, the kitchen shows no better grade until then,
  and a later visit never shuts a report out.
- A poor report may follow its own inspector's poor result with `record_anyway`, and not without it.
- A report finds its day's visits, even when several arrive at once, and each answer puts them in
  order.
- A void report gives no kitchen its grade, is never due, settles no poor result, and neither makes
  nor hides a repeat failure.
- A void that races with a report, an appeal, a decision or another void ends as if one came first.
- The saved findings are the ones that the inspector sent, and replies show what's saved.
- The report of repeat failures and the other lists have the right rows, and a retry after a crash
  doesn't record a visit twice.
- The server doesn't start without a long enough `ADMIN_TOKEN`, or with an unknown `TIME_ZONE`.

Grades, re-inspections, the order of visits and the report are compared with a plain model on random
histories, with voids, chains of appealed replacements and reports that are recorded anyway, under
versions that add, drop, move and reweight items. Scripts run the largest requests, races between two
copies, and the lists and writes over 100,000 visits.

To check all of this, run `stet prove --thorough` and then `stet test --thorough --scripts`.

## Running it in production
Build it with `stet release`, which writes out/main. It creates its own tables, and several copies can
share a database.

    export DATABASE_URL=postgres://hygiene@127.0.0.1/hygiene
    export ADMIN_TOKEN=$(openssl rand -hex 16)
    TIME_ZONE=America/Chicago out/main

`ADMIN_TOKEN` needs at least 16 bytes. `TIME_ZONE` says when the county's days begin, and is UTC if
it's unset. `HOST` and `PORT` are 127.0.0.1 and 8080 unless they're set, and `HOSTS` lists the names
that the server answers to.

The admin is trusted with tokens. Whoever has `ADMIN_TOKEN` can issue a token for any account, and
so could act as that person.

### Upgrading
When you upgrade from a build whose replacements don't keep what was overturned, stop its copies
first. They would count those items again. Older builds would also leave an inspector's void out of
the supervisors' list, or count void reports. None of them will start on the upgraded database.

### After restoring a backup
**A restore brings back every token that was revoked or replaced since the backup was made,** and such
a token can file reports again. Tokens that were issued since then stop working. So the admin has to:
1. Start the server where nobody else can reach it.
2. Revoke each of those tokens again with `DELETE /accounts/:id/token`, or replace it with `POST` if
   its holder should still have one. The restored database doesn't say which they are, so without a
   record of your own, do this for every account in `GET /accounts` but the admin's.
3. Add again any account that was made since, which may get another id, and hand out the new tokens.

A supervisor should also repeat any later correction of a kitchen's owner, or its mistaken owner will
see its results again. Only then let others in. `ADMIN_TOKEN` is a setting, so a restore doesn't
change it.
