# Notes

## Open questions about the spec

None.

## What must always hold

1. I'm told of every root-to-leaf path that's over the budget, and of no other as being over it.
2. A path's delay is the exact sum of its cables and hubs, however large they are.
3. A plan that's accepted has no hub deeper than the tier limit, and every path that's too deep is
   marked.
4. The cable or hub that's blamed for a slow path is on that path, and nothing on it is slower.
5. At the longest length shown for a cable, every path through it is within the budget.
6. In a stored plan, no port has two things plugged into it, and every device is reached from the
   root port by exactly one path. A file that fits the format and is such a tree is never refused as
   miswired.
7. A revision that I've uploaded is never changed or lost, whatever is uploaded later. A plan's
   revisions are numbered from 1 with no gap, and each has its file.
8. A stored revision always gets the same report and the same mend, even from a later release. The
   verdict and the counts that a list shows for it are those of that report.
9. Stored plans don't use up the server's memory, however many there are and whatever is in their
   files.
10. A mended plan has no path over the budget, and differs from mine only by shorter cables, each of
    which is a multiple of my plan's step and isn't below its minimum. Its file is never refused for
    its size.
11. No such mend could change fewer cables, and I'm told that there's none only when there's none.
    I'm then told that leaving out the step would give one exactly when it would.

## Other rules

### Files and uploads

- Names are compared exactly, including their case. No two parts share one, nor do two hub models,
  and no part is called `root`.
- An unknown field is refused, and so is a `null` for a minimum or the step. A refusal gives only the
  first fault that's found, and names the part if the fault is in its minimum.
- The rest of an upload's form, such as the file's name, may be as large as the largest file. An
  upload of over 2,000,000 bytes in all gets 413.
- The hourly limit counts new plans, revisions and refused files together. Past it, an upload gets
  429.
- There are no quotas. Only uploads are limited, so a caller who asks for many large reports without
  reading them can make other reports get 503, until seconds after they stop.
- Nothing can be deleted. Uploading the same file again makes another revision, unless its
  `idempotency-key` header has been used in the last day. That gets 409, whoever used it and for
  whatever file.

### Reports

- A delay that equals the budget is within it, and so is a depth that equals the tier limit.
- A hub with nothing plugged into it is a leaf. Its own delay and tier count toward its path.
- A path that's only too deep isn't one of the paths over the budget. The page and the CSV keep the
  two lists apart, and a path can be in both.
- Paths are listed depth first, in the order of the ports.
- A path of over 16 parts is written with its first and last eight, on the page and in the CSV. Its
  leaf identifies it, and the page's table of parts has the rest.

### Mends

- Where changed cables share a path, the one nearer the root keeps as much as it can.
- The mend's page gives any step that's over 1. Only the page speaks of leaving out the step, and
  the 409 for `mended.json` doesn't.
- `mended.json` has just the fields of the uploaded file, in their order. It's indented, unless it
  would then have over 990,000 bytes.
- The mend's page and file store nothing, and answer within two seconds for any plan.

### Lists

- Lists show 50 entries, newest first. The home page goes by when a plan was started, so a revision
  doesn't move it up.
- A plan is listed under the name in its latest revision. Two plans may have the same name.
- Each file sets its own budget and tier limit. A revision can loosen them, so they're shown beside
  every verdict.
