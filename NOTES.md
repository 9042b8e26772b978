# Notes

## Open questions about the spec

- **What is an "accepted" plan?** The spec says that no accepted plan nests hubs too deeply, and
  also that a stored plan's page marks the paths that do. So here "accepted" is a verdict, and
  doesn't mean "stored". A plan that's too deep or too slow is stored and reported as **rejected**.
  Only a plan with no violation of either kind is **accepted**.
- **Is a path that's only too deep a "violating path"?** The spec says that those are exactly the
  paths over the budget. So the page and the download keep two lists apart: the paths over the
  budget, and the paths that are too deep. A path can be in both.
- **Who sets the budget and the tier limit?** The spec gives no numbers, and each team designs its
  own bus, so each plan file states them, along with the cable's delay per meter. A revision can
  loosen them, so they're shown beside every verdict.
- **Where is a delay rounded to whole picoseconds?** A cable's delay may have a fraction. The path
  is summed exactly, and only the sum is rounded, upward. So rounding neither hides a violation nor
  invents one.
- **Who may see a plan?** The spec names no accounts, so there are none. Anyone who can reach the
  server can read every plan and add to it.
- **How much may one caller cost?** The spec sets no quota, so only uploads are limited. One address
  can store 1 GB an hour, and nothing can be deleted to free the disk. Reports have no limit, and
  the largest is over 20 MB. A caller who asks for dozens of those without reading them makes other
  large reports get 503, and hundreds at once can do that to small ones. That passes within seconds
  of their stopping. A quota for each address would curb both, but a whole office may share one.
- **Is the CSV for a spreadsheet, or for a program?** It's written for a spreadsheet, so a name such
  as `007` or `=x` gets a `'` before it. A spreadsheet may still read a leaf called `DEC1` as a date,
  or round a delay of 12 digits or more. An xlsx file would keep them all exact.

## What must always hold

1. I'm told of every root-to-leaf path that's over the budget, and of no other as being over it.
2. A path's delay is the exact sum of its cables and hubs, however large they are.
3. A plan that's accepted has no hub deeper than the tier limit, and every path that's too deep is
   marked.
4. In a stored plan, no port has two things plugged into it, and every device is reached from the
   root port by exactly one path.
5. The cable or hub that's blamed for a slow path is on that path, and nothing on it is slower.
6. A revision that I've uploaded is never changed or lost, whatever is uploaded later.
7. The verdict and the counts that a list shows for a revision are those of its own report.
8. A plan's revisions are numbered from 1 with no gap, and each has its file.
9. A file that fits the format and is a tree is never refused as miswired.
10. Stored plans don't use up the server's memory, however many there are.

## Other rules

- A delay that equals the budget is within it, and so is a depth that equals the tier limit.
- A hub with nothing plugged into it is a leaf. Its own delay and tier count toward its path.
- If several cables or hubs on a path are equally slow, the one nearest the root is blamed.
- Each hub adds one tier, so the blame for a path's depth goes to its first hub past the limit.
- The root port is a single port, so it takes one child.
- Names are compared exactly, including their case. No two parts share one, nor do two hub models,
  and no part is called `root`.
- An unknown field in a plan file is refused. A refusal gives only the first fault that's found.
- A path of over 16 parts is written with its first and last eight, on the page and in the CSV. Its
  leaf identifies it, and the page's table of parts has the rest.
- Paths are listed depth first, in the order of the ports.
- Lists show 50 entries, newest first. The home page goes by when a plan was started, so a revision
  doesn't move it up.
- A plan is listed under the name in its latest revision. Two plans may have the same name.
- The hourly limit counts new plans, revisions and refused files together. Past it, an upload gets
  429.
- Nothing can be deleted. Uploading the same file again makes another revision, unless its
  `idempotency-key` header has been used in the last day. That gets 409, whoever used it and for
  whatever file.
- A report is worked out from the stored file whenever it's shown, so the format has to keep
  reading every file that it has ever taken.
