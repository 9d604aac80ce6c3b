# Notes

## Open questions about the spec
None.

## What must always hold
1. My kitchen is graded by the checklist that was in force on the day of the visit, whatever is
   published or withdrawn later, and that version never changes. A visit's score and grade follow
   from the findings that haven't been overturned, and from nothing else.
2. While a critical breach stands, a kitchen's grade is no better than that checklist's cap.
3. A poor result stays due until a supervisor voids it, or another inspector makes a later visit
   whose report isn't void. Until then the kitchen shows no better grade than that result now has.
4. What the inspector submitted stays readable exactly as it was, whatever an appeal decides.
5. Only a supervisor's decision on my own timely appeal changes a report's grade, and never for the
   worse. It overturns only failed items that I contested, on that report or one that it replaces.
6. Only a kitchen's owner, as now registered, sees or appeals its results. No other owner does, and
   nobody acts outside their role.
7. The report of repeat failures has every kitchen that failed the same critical item on two visits
   in a row, with both inspectors, and no others. Void reports aren't counted as visits.
8. Once the admin is told that a token is revoked or replaced, nothing more is saved with it. Only
   restoring an earlier backup brings it back.
9. A poor report is never refused because of who made a later visit, and never has to stay out of
   the record because of who made any other.
10. A void report stays readable exactly as submitted, with who voided it and why. It never gives a
    kitchen its grade, settles a poor result, or makes or hides a repeat failure.
11. No inspector voids another's report, or one that was filed on an earlier day. An inspector never
    voids their own poor result, even after its re-inspection.
12. Supervisors see every void in their list, with who made it and why.
13. No breach is hidden by an ignored `same_day`. A report is saved in the order that it gives, or is
    refused.
14. A finding that I've had overturned never counts against me again in a replacement with the same
    date. That leaves out replacements that were saved before overturned items carried over.

## Other rules
- There's one checklist for the whole county, in versions.
- The grades are A, B, C and F. Thresholds are in points, a perfect score has to earn an A, and the
  cap is B, C or F.
- An item is passed or failed whole. There's no "not applicable".
- Items of different versions are the same item if they have the same code, whatever their title or
  points. For a repeat failure, the item has to have been critical at both visits.
- A breach that was overturned on appeal, or carried over, doesn't count as a repeat failure.
- No two versions start on one day. Until the county's first report is saved, a version may start on
  any day, and any may be withdrawn. From then on, a new one starts tomorrow at the earliest, and
  only one whose first day hasn't come may be withdrawn. If the first report races with such a
  change, the outcome is as if one came first.
- A visit can't be dated in the future, or before the first version.
- A report may be filed late, and takes its place by the day of the visit.
- A report for a day on which its kitchen already has a visit has to say whether it comes before or
  after all of that day's visits saved so far. Every answer uses that order. Visits that were saved
  before reports had to say so keep the order that they were filed in.
- In a list of several kitchens, one day's visits count in the order that they were filed, except
  that those that went before another count as earlier than those that didn't.
- A poor result is a grade of C or F, or any critical breach, as the inspector submitted it. A won
  appeal doesn't cancel its re-inspection.
- A poor result's re-inspection is the first later visit by another inspector. One visit may settle
  several, and its `reinspection_of` names the latest.
- A report is refused if it would come after its own inspector's poor result, with nobody else's
  visit between, unless it's poor too and says `record_anyway`. After one visit by another, the
  inspector may return, even if that was poor too.
- A kitchen shows the worst grade among its latest visit and its results that await re-inspection,
  each as it stands after any appeal.
- A supervisor may void any report, at any time. An inspector may void their own until the end of the
  county's day on which they filed it, unless it has been appealed or is a poor result.
- A report's day of filing is the one that its `appeal_by` counts from, even if `TIME_ZONE` has
  changed since. A replacement has its own.
- A void is final, whoever made it. The kitchen's grade, re-inspections, repeat failures and the
  `same_inspector` refusal go by the reports that aren't void. So a kitchen's grade may rise or
  fall, and it has none if all of them are void.
- A void report still holds its place in its day, and still counts as the county's first report.
- A void report can't be appealed, and its pending appeal is moot and can't be decided. An appeal of
  it gets `report_void` even if it's also late or a second one. A decision gets that only if an
  appeal was pending, and otherwise 404 or `already_decided`, as for any report.
- A void report may be replaced once, by its own inspector at the same kitchen. With the same date,
  the replacement takes its place in every order, and the visits around it only refuse it if its
  `same_day` isn't true of that place. Void reports don't count for that.
  With another date it's placed or refused as any report is, even if that was the date of a report
  further back in a chain of replacements. Its version and its appeal are its own.
- `carried_over` is in the order of the findings. An owner may contest those items as any failed ones,
  and they stay overturned whatever is decided.
- An older replacement that kept nothing doesn't break a chain, so its own replacement keeps what was
  overturned before it. A change of date does break one, even if a later replacement changes it back.
- If a void races with a report, an appeal, a decision or another void, the outcome is as if one
  came first.
- A kitchen that's sold is registered again for the new owner, who starts with no history.
- A correction of a kitchen's owner gets the first of 404, `unknown_owner` and `already_appealed` that
  applies, even if it names the present owner. The earlier owner isn't recorded. If it races with an
  appeal, the outcome is as if one came first.
- Any inspector may visit any kitchen. Nobody is assigned, and a re-inspection has no deadline.
- An owner may appeal until the end of the 14th day after the report was filed, which each inspection
  shows as `appeal_by`. Any supervisor may decide, with no deadline, and the grade stands until then.
- An account's role never changes, and it has one token at a time. The admin manages accounts, and
  can't read or write results with their own token. But they may issue a token for anyone, and are
  trusted not to use it.
- Revoking or replacing a token waits for a change that's being saved with it. A read that had
  already begun may still be answered. One account's changes are saved one at a time.
- A version has up to 300 items, each worth 0 to 1,000,000 points. A name or an address has up to 200
  characters, and a title, a note or a reason up to 2,000. None may be blank.
