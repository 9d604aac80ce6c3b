# Notes

## Open questions about the spec
The spec is silent on each of these. The program does what follows the question. REVIEWS.md shows
how some of these answers can hurt, and gives an alternative to each.

- **What is a poor result?** A grade of C or F, or any critical breach, as the inspector submitted
  it. A later appeal doesn't cancel the re-inspection.
- **Which visit is the re-inspection?** The kitchen's next one after a poor result, so that nobody
  can avoid the rule by calling a visit routine. It needs a different inspector from that one
  visit only: after poor results from Ida and then Jon, Ida may make the third visit.
- **May a report be filed late?** Yes, and it takes its place by the day of the visit. But it's
  refused if that would have its inspector follow their own poor result, even when the refused
  report is the poor one. Such a report has no way into the record.
- **Which of a day's visits is the latest?** The last to be reported, since a report gives no time.
- **Can a mistaken report be taken back?** No, not even by its inspector. An appeal is the only way
  to change its grade.
- **Can a mistaken first version be taken back?** Not once its first day has come, even if no visit
  has been graded by it.
- **May the admin issue a token for anyone?** Yes, so the admin has to be trusted not to use it.
- **Does a breach that was overturned on appeal count as a repeat failure?** No.
- **Is there one checklist, or one for each kind of kitchen?** One for the county, in versions.
- **Can a kitchen change hands?** No. Register it again for the new owner, who starts with no history.

## What must always hold
1. My kitchen is graded by the checklist that was in force on the day of the visit, whatever is
   published later. Its score and grade follow from the findings, and from nothing else.
2. While a critical breach stands, a kitchen's grade is no better than that checklist's cap.
3. The inspector who gave me a poor result never makes the follow-up visit.
4. What the inspector submitted stays readable exactly as it was, whatever an appeal decides.
5. Only a supervisor's decision on my own timely appeal changes my grade, and never for the worse.
   It overturns only failed items that I contested.
6. No other owner sees or appeals my results, and nobody acts outside their role.
7. The report of repeat failures has every kitchen that failed the same critical item on two visits
   in a row, with both inspectors, and no others.
8. Once the admin is told that a token is revoked or replaced, nothing more is saved with it.

## Other rules
- The grades are A, B, C and F. Thresholds are in points, a perfect score has to earn an A, and the
  cap is B, C or F.
- An item is passed or failed whole. There's no "not applicable".
- Items of different versions are the same item if they have the same code, whatever their title or
  points. For a repeat failure, the item has to have been critical at both visits.
- A new version starts tomorrow at the earliest, and no two start on one day. While none is in force
  yet, one may start on any day, so that past visits can be entered.
- A visit can't be dated in the future, or before the first version.
- Any inspector may visit any kitchen. Nobody is assigned, and a re-inspection has no deadline.
- An owner may appeal until the end of the 14th day after the report was filed, which each inspection
  shows as `appeal_by`. Any supervisor may decide, with no deadline, and the grade stands until then.
- An account's role never changes, and it has one token at a time. The admin manages accounts, and
  can't read or write results with their own token.
- Revoking or replacing a token waits for a change that's being saved with it. A read that had
  already begun may still be answered. One account's changes are saved one at a time.
- A version has up to 300 items, each worth 0 to 1,000,000 points. A name or an address has up to 200
  characters, and a title, a note or a reason up to 2,000. None may be blank.
