# Notes

## Open questions about the spec
The spec is silent on each of these. The program does what follows the question.

- **What is a poor result?** A grade of C or F, or any critical breach, as the inspector submitted
  it. A later appeal doesn't cancel the re-inspection.
- **Which visit is the re-inspection?** The kitchen's next one after a poor result, so that nobody
  can avoid the rule by calling a visit routine. It needs a different inspector from that one
  visit only: after poor results from Ida and then Jon, Ida may make the third visit.
- **May a report be filed late?** Yes, and it takes its place by the day of the visit. But it's
  refused if that would have its inspector follow their own poor result, even when the refused
  report is the poor one. Such a report has no way into the record.
- **Does a breach that was overturned on appeal count as a repeat failure?** No.
- **Is there one checklist, or one for each kind of kitchen?** One for the county, in versions.
- **Can a kitchen change hands?** No. Register it again for the new owner, who starts with no history.

## What must always hold
1. My kitchen is graded by the checklist that was in force on the day of the visit, whatever is
   published later.
2. While a critical breach stands, a kitchen's grade is no better than that checklist's cap.
3. The inspector who gave me a poor result never makes the follow-up visit.
4. What the inspector submitted stays readable exactly as it was, whatever an appeal decides.
5. Only a supervisor's decision on my own timely appeal changes my grade, and never for the worse.
6. No other owner sees or appeals my results, and nobody acts outside their role.
7. The report of repeat failures has every kitchen that failed the same critical item on two visits
   in a row, with both inspectors, and no others.
