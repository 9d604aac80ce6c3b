# Notes

## Open questions about the spec
None.

## What must always hold
1. My kitchen is graded by the checklist that was in force on the day of the visit, whatever is
   published or withdrawn later, and that version never changes. A visit's score and grade follow
   from the findings that haven't been overturned, and from nothing else.
2. While a critical breach stands, a kitchen's grade is no better than that checklist's cap.
3. A poor result stays due until a supervisor voids it, or another inspector makes a later visit.
   Until then the kitchen shows no better grade than that result now has.
4. What the inspector submitted stays readable exactly as it was, whatever is appealed or voided.
5. Only a supervisor's decision on my own timely appeal changes a report's grade, and never for the
   worse. It overturns only failed items that I contested. Those never count against me again, on
   that report or in a replacement with the same date, unless an older build saved that replacement.
6. Only a kitchen's owner, as now registered, sees or appeals its results. No other owner does, and
   nobody acts outside their role.
7. The report of repeat failures has every kitchen that failed the same critical item on two visits
   in a row, with both inspectors, and no others.
8. Once the admin is told that a token is revoked or replaced, nothing more is saved with it. Only
   restoring an earlier backup brings it back.
9. A poor report is never refused because of who made a later visit, and never has to stay out of
   the record because of who made any other.
10. A void report isn't a visit. It never gives a kitchen its grade, settles a poor result, or makes
    or hides a repeat failure. It shows who voided it and why, and so does the supervisors' list of
    every void.
11. No inspector voids another's report, or one that was filed on an earlier day. An inspector never
    voids their own poor result, even after its re-inspection.
12. No breach is hidden by an ignored `same_day`. A report is saved in the order that it gives, or is
    refused.

## Other rules
### Checklists
- Thresholds are in points, a perfect score has to earn an A, and the cap is B, C or F.
- An item is passed or failed whole. There's no "not applicable".
- Items of different versions are the same item if they have the same code, whatever their title or
  points. For a repeat failure, the item has to have been critical at both visits, and overturned at
  neither.
- No two versions start on one day. Once the county's first report is saved, even if it's later
  voided, a new version starts tomorrow at the earliest.

### Visits and re-inspections
- A visit can't be dated in the future, or before the first version.
- Any inspector may visit any kitchen. Nobody is assigned, and a re-inspection has no deadline.
- In a list of several kitchens, one day's visits count in the order that they were filed, except
  that those that went before another count as earlier than those that didn't. A replacement with
  the same date has the void report's place there too.
- One visit may settle several poor results, and its `reinspection_of` names the latest.
- A kitchen's grade goes by its results as they stand after any appeal. It has none if it has no
  report that isn't void.

### Appeals
- The time to appeal ends with the 14th day after the report was filed, which each inspection shows
  as `appeal_by`. Any supervisor may decide, with no deadline, and the grade stands until then.
- An appeal of a void report gets `report_void` even if it's also late or a second one. A decision
  gets that only if an appeal was pending, and otherwise 404 or `already_decided`, as for any report.

### Voids and replacements
- A report's day of filing is the one that its `appeal_by` counts from, even if `TIME_ZONE` has
  changed since.
- A void report still holds its place in its day, so a new report for that day needs `same_day`.
- A replacement's version, day of filing and appeal are its own.
- A change of date breaks a chain of replacements, even if a later one changes it back. That one
  inherits neither a place nor what was overturned. An older build's replacement, which kept
  nothing, doesn't break a chain.
- `carried_over` is in the order of the findings.

### Accounts and kitchens
- An account has one token at a time, and its changes are saved one at a time. Revoking or replacing
  the token waits for a change that's being saved, but a read that had begun may still be answered.
- The admin can't read or write results with their own token.
- A correction of a kitchen's owner gets the first of 404, `unknown_owner` and `already_appealed` that
  applies, even if it names the present owner. The earlier owner isn't recorded.

### Limits
- A version has up to 300 items, each worth 0 to 1,000,000 points. A name or an address has up to 200
  characters, and a title, a note or a reason up to 2,000. None may be blank.
