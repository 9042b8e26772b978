# Bus Topology Delay Checker

An HTTP service that checks cabling plans for a hot-plug bus. Upload a plan, and it's stored with a
report page. The page marks each root-to-leaf path that's over the timing budget or nests hubs too
deeply, and names the cable or hub to blame. A plan with no such path is **accepted**, and any other
is **rejected**. Revisions are kept side by side, and each one's violations download as CSV.

A report also gives the plan's **margin**, which is the budget less the slowest path's delay, and the
longest that each cable may be. It links to the **mend**, which says how to bring every path within
the budget by shortening as few cables as possible.

## Running it

    stet build
    tmp/main

Then open http://127.0.0.1:8080, or upload the example and fetch its violations:

    report=$(curl -s -w '%{redirect_url}' -F plan=@examples/test-bench.json 127.0.0.1:8080/plans)
    curl "$report/violations.csv"

`HOST` and `PORT` say where it listens, `HOSTS` lists the names that it answers to, and `DATA` is the
folder for its data (`data` by default). **There are no accounts,** so anyone who can reach it can
read every plan and add to it.

**If you serve a network, set `HOSTS`** to the server's own names or addresses, with commas between
them and no ports, as in `HOSTS=192.168.1.5`. Without it, another page on the local network, such
as `http://wiki` or `http://192.168.1.9:3000`, can make its visitors' browsers upload plans and
revisions, and those are stored for good. With it, such an upload gets 403. A page on another port of
a listed name can still upload, so list only names whose pages you trust.

| Address | What it does |
|-|-|
| `GET /` | Lists the plans |
| `POST /plans` | Starts a plan from the file in the form field `plan`, and redirects to its report |
| `GET /plans/ID` | Lists a plan's revisions |
| `POST /plans/ID/revisions` | Adds a revision in the same way |
| `GET /plans/ID/revisions/N` | Shows the report |
| `GET /plans/ID/revisions/N/violations.csv` | Downloads the violations |
| `GET /plans/ID/revisions/N/plan.json` | Downloads the file as it was uploaded |
| `GET /plans/ID/revisions/N/mend` | Shows which cables to shorten, or why there's no mend |
| `GET /plans/ID/revisions/N/mended.json` | Downloads the plan with those lengths, to upload as the next revision. With no mend, it gets 409 |

## A plan file

```json
{
  "name": "Desk",
  "bus": { "budget_ps": 70000, "tier_limit": 2, "cable_ps_per_m": 5200 },
  "hub_models": [{ "name": "H4", "ports": 4, "delay_ps": 20000 }],
  "parts": [
    { "name": "desk", "hub_model": "H4", "parent": "root", "cable_mm": 1000 },
    { "name": "camera", "parent": "desk", "port": 2, "cable_mm": 9001 }
  ]
}
```

A part with a `hub_model` is a hub, and any other is a device. Each names its `parent`, the parent's
`port` (1 if it's left out) and the length of the cable between them. One part has the parent
`root`, and they may be listed in any order. `tier_limit` is the most hubs that a path may have.
All numbers are whole. A file that doesn't fit this format, or isn't a tree, gets a 422 that says
why, and isn't stored.

A part may give `min_cable_mm`, the shortest cable that would reach it, from 0 to its `cable_mm`.
`bus` may give one too, for the parts that give none. Minimums never change a verdict.

`bus` may also give `cable_step_mm`, the step that cables are made in, from 1 to 1,000,000,000. It's 1
if it's left out. Every new length in a mend is a multiple of it, and still no less than the cable's
minimum. A cable that the mend doesn't change keeps its length. The step never changes a report.
If a plan has no mend, but would have one with cables cut to any length, the mend's page says so.
Leave out `cable_step_mm` to see that mend.

A file may have 1,000,000 bytes, whatever it's called, and a larger one gets 413. A plan may have
2,000 parts, and a name 64 bytes. A cable may be 1,000 km long and take 1 µs a meter, and a hub may
take 1 s. One address may make 1,000 uploads an hour. Plans are kept on disk, and uploads get 507
once it's full.

Give the server 1 GB of memory or more (`STET_MEMORY` sets its limit), which leaves room for many
large reports at once. Storing plans needs under 128 MB of it, however many there are and whatever is
in their files. For that, each file is **packed**, which means compressed and scrambled
(src/packing.stet says why).

The first start on the data of a release that didn't pack its files packs them, before it serves.
That takes from 1 to 20 seconds for each GB of files, and may briefly use a few hundred MB, even past
a lower limit. If the log says that it couldn't finish, the server runs anyway, and the next start
goes on with the rest. Earlier releases can't start on the data afterward, so take a backup first if
you may go back.

## Names in the CSV

The CSV is for spreadsheets, so it adds a `'` where a spreadsheet might run a name as a formula, or
change it. A search of the CSV for such a name can miss it. The pages and the JSON downloads have no
such mark.

- **Inside a name,** in the `leaf`, `path` and `contributor` columns, it goes before an `=`, `+`, `-`
  or `@` (or a full-width one) that follows a comma or a semicolon, even with quotes between them.
  So `PSU,-12V` is written as `PSU,'-12V`. There's none after a space, as in `PSU, -12V`, or if the
  rest of the cell is just a number, as in `PSU,-12`.
- **At the start of a name,** in the `leaf` column, it goes before those signs too, and before what a
  spreadsheet would convert, such as `007`, `3-4` or `true`.

## What's proved, and what's tested

**Proved, from a file to its report:**

- A plan is what its file's JSON says. A file passes the check if and only if it fits the format and
  its parts make a tree, in whatever order they're listed. No file makes the check panic.
- A report's tree has just the plan's parts. No port has two children, and each part is reached by
  exactly one path.
- A report's paths over the budget are exactly the root-to-leaf paths whose delay exceeds it, each
  listed once. The same holds for those past the tier limit.
- A path's delay is the exact sum of its cables and hubs, rounded up once, and it never overflows.
- A plan is accepted if and only if no part is past the tier limit or over the budget.
- The cable or hub that's blamed for a delay is on that path, nothing on it is slower, and nothing
  nearer the root is as slow. The hub that's blamed for a depth is the path's first past the limit.

**Proved, from a report to its margin and mend:**

- The margin is the budget less the slowest path's delay.
- A cable's longest length is the most, up to 1,000 km, that keeps every path through it within the
  budget if the other cables stay as they are. It ignores the minimum and the step, and is "none"
  only if 0 mm is too long.
- A mend leaves no path over the budget, lengthens no cable and takes none below its minimum. It
  doesn't cure depth, so a plan that's too deep is still rejected.
- Every length that a mend changes is a multiple of the plan's step.
- No mend that keeps to the minimums and the step could change fewer cables, and no changed cable
  could be one step longer.
- There's no mend only if some path is over the budget with every cable as short as its minimum and
  the step allow. Exactly those paths are then listed, each with its delay at those lengths.
- Asked whether cables cut to any length would mend a plan, the program says yes exactly when they
  would.
- No plan makes the search for a mend panic.

That `mended.json` differs from the plan only in its cables' lengths is checked on every call, by
reading it back.

**Proved for every route that saves,** including any that's added later:

- No stored revision or file is changed or removed, except that a plain file may be packed.
- A plan's revisions are numbered from 1 to its latest with no gap, each has its file, and no file
  is stored without a revision.
- Each file is saved in the packed format. That this keeps the store's memory small is only tested.
- Each file that's stored is a tree, and the name, limits, verdict and counts that are stored with
  it are those of its own report.

The first three are also checked at every change. The fourth is only proved, since checking it would
mean reading the file again while other uploads wait. That a packed file unpacks to the same bytes is
checked on every call, by reading it back.

**Where the proofs stop.** They take the JSON and store libraries on trust, and suppose that a
request doesn't run out of memory or time. They take the format from the types in src/plan.stet, so
the limits on names and numbers are only tested, and so are the values of fields that are left out,
such as a step of 1. The proofs are about this build, and don't look at what an earlier one saved.

**Only tested:**

- That the file that's stored is the one that was sent, and that each address shows its own revision.
- Writing a report into the page, the CSV and the lists, and the order of its paths. The cells are
  compared with a separate model (src/model.tests) on plans that are drawn at random.
- Writing the margin, the longest lengths and the mend into their pages, with the warning about
  depth. These are compared with the same model.
- That the new lengths in `mended.json` are the mend's.
- That the mend's page gives the step, and that the step changes no report page, CSV or list.
- That the page suggests leaving out the step just when there's no mend and that would give one. This
  is compared with the model too.
- That a plan with no step gets the same mend as before there were steps. The mends of 400 drawn
  plans were recorded then, and are compared.
- That a mended file can be written and fits in an upload, that a revision's mend stays the same,
  and that the largest plans are mended within two seconds.
- That files which were once taken stay readable, with the same report. src/plan_file.tests holds
  the odd ones, and a change to the format has to keep them passing.
- That a good upload is stored under its own number, and that none is lost, even with crashes, disk
  faults and other uploads at the same time.
- That plans can still be uploaded and read once there are more than would fit in memory,
  whether their files are ordinary, repetitive or random.
- That an earlier release's files all get packed, even after a kill.
- That `HOSTS` keeps other pages from uploading.
- The refusals' wording, the pages of long lists, and the limits on size, rate and disk.
