# Notes

## Open questions about the spec

None.

## What must always hold

1. I'm told of every root-to-leaf path that's over the budget, and of no other as being over it.
2. A path's delay is the exact sum of its cables and hubs, however large they are.
3. A plan that's accepted has no hub deeper than the tier limit, and every path that's too deep is
   marked.
4. In a stored plan, no port has two things plugged into it, and every device is reached from the
   root port by exactly one path.
5. The cable or hub that's blamed for a slow path is on that path, and nothing on it is slower.
6. A revision that I've uploaded is never changed or lost, whatever is uploaded later.
7. The verdict and the counts that a list shows for a revision are those of its own report.
8. A plan's revisions are numbered from 1 with no gap, and each has its file.
9. A file that fits the format and is a tree is never refused as miswired.
10. Stored plans don't use up the server's memory, however many there are and whatever is in their
    files.
11. A mended plan has no path over the budget and no cable below its minimum, and differs from mine
    only by shorter cables.
12. No mend could change fewer cables, and I'm told that there's none only when there's none.
13. At the longest length shown for a cable, every path through it is within the budget.
14. Every length that a mend changes is a multiple of my plan's step.
15. A plan that gives no step, including one already stored, gets the same mend as before there were
    steps.
16. A mended file is never refused for its size.
17. I'm told that leaving out the step would give a mend exactly when my plan has none and that would
    give it one.

## Other rules

- A path that's only too deep isn't one of the paths over the budget. The page and the CSV keep the
  two lists apart, and a path can be in both.
- Each file sets its own budget and tier limit. A revision can loosen them, so they're shown beside
  every verdict.
- There are no quotas. Only uploads are limited, so a caller who asks for many large reports without
  reading them can make other reports get 503, until seconds after they stop.
- The CSV is for spreadsheets, so it can put a `'` before a name, as in `'007` and `'=x`, or inside
  one, as in `PSU,'-12V`. README.md says where.
- A delay that equals the budget is within it, and so is a depth that equals the tier limit.
- A hub with nothing plugged into it is a leaf. Its own delay and tier count toward its path.
- If several cables or hubs on a path are equally slow, the one nearest the root is blamed.
- Each hub adds one tier, so the blame for a path's depth goes to its first hub past the limit.
- The root port is a single port, so it takes one child.
- Names are compared exactly, including their case. No two parts share one, nor do two hub models,
  and no part is called `root`.
- An unknown field in a plan file is refused. A refusal gives only the first fault that's found.
- A path of over 16 parts is written with its first and last eight, on the page and in the CSV. Its
  leaf identifies it, and the page's table of parts has the rest.
- Paths are listed depth first, in the order of the ports.
- Lists show 50 entries, newest first. The home page goes by when a plan was started, so a revision
  doesn't move it up.
- A plan is listed under the name in its latest revision. Two plans may have the same name.
- The limit of 1,000,000 bytes counts the file alone. The rest of its form, such as the file's name,
  may take as much again, and an upload of over 2,000,000 bytes in all gets 413.
- The hourly limit counts new plans, revisions and refused files together. Past it, an upload gets
  429.
- Nothing can be deleted. Uploading the same file again makes another revision, unless its
  `idempotency-key` header has been used in the last day. That gets 409, whoever used it and for
  whatever file.
- A report is worked out from the stored file whenever it's shown, so the format has to keep
  reading every file that it has ever taken.
- A part's minimum is a whole number from 0 to its cable's length. Anything else, including `null`,
  gets a 422 that says which part.
- A part with no minimum has the bus's, which is 0 if it's left out. If its cable is already shorter
  than that, it can't be shortened. Minimums never change a verdict or the violations.
- The bus's step is a whole number from 1 to 1,000,000,000, and is 1 if it's left out. Anything else,
  including `null`, gets 422. Only the mend uses it, and its page gives any step that's over 1.
- Zero is a multiple of any step. A cable that a mend doesn't change needn't be a multiple.
- The shortest that a mend may make a cable is the first multiple of the step that's at least its
  minimum. If that's no shorter than the cable, it can't be shortened. So a step can make a mend
  change more cables, or leave a plan with none: rule 12 counts only mends that keep rule 14.
- The margin is the budget less the slowest path's delay, once that's rounded up.
- A cable's longest length supposes that all others stay as they are. It ignores minimums and the
  step, stops at 1,000 km, and is "none" if even 0 mm is too long.
- A revision always gets the same mend. No cable that it changes could be one step longer. Where
  changed cables share a path, the one nearer the root keeps as much as it can.
- With no mend, the page lists just the paths that are over the budget with every cable as short as
  its minimum and the step allow, and `mended.json` gets 409. Only the page speaks of leaving out
  the step.
- A mend ignores depth. For a plan that's too deep, its page warns that it will still be rejected.
- `mended.json` has just the fields of the uploaded file, in their order. It's indented, unless it
  would then have over 990,000 bytes.
- The mend's page and file store nothing, and answer within two seconds for any plan.
