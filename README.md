# Bus Topology Delay Checker

This is an HTTP service for hardware teams who want to check a cabling plan for a hot-plug bus
before they fit anything. A plan is a tree of hubs and devices, and every cable and hub in it adds
some delay.

When you upload a plan, the service stores it and gives you a **report**. The report marks each path
from the root port to a leaf that's over the timing budget or nests hubs too deeply, and names the
cable or hub to blame. A plan with no such path is **accepted**, and any other is **rejected**. The
report links to a **mend**, which brings every path within the budget by shortening as few cables as
possible. A plan's revisions are kept side by side, and each one's violations download as CSV.

## An example

Build the server and start it. It runs until you stop it, so give it a terminal of its own.

    stet build
    tmp/main

You can now use it in a browser at http://127.0.0.1:8080, or from a second terminal in the same
folder, as below. The plan in examples/desk.json has a camera that's plugged into a hub:

```json
{
  "name": "Desk",
  "bus": { "budget_ps": 70000, "tier_limit": 2, "cable_ps_per_m": 5200 },
  "hub_models": [{ "name": "H4", "ports": 4, "delay_ps": 20000 }],
  "parts": [
    { "name": "desk", "hub_model": "H4", "parent": "root", "cable_mm": 1000, "min_cable_mm": 1000 },
    { "name": "camera", "parent": "desk", "port": 2, "cable_mm": 9001 }
  ]
}
```

Upload it. The reply redirects to its report, which rejects it, since the path to the camera takes
72,006 ps and the budget is 70,000.

```console
$ report=$(curl -s -w '%{redirect_url}' -F plan=@examples/desk.json 127.0.0.1:8080/plans)
$ curl -s "$report" | grep -Eo 'Accepted|Rejected'
Rejected
$ curl -s "$report/violations.csv"
violation,leaf,path,delay_ps,budget_ps,tiers,tier_limit,contributor,contributor_delay_ps
over_budget,camera,root → desk → camera,72006,70000,1,2,cable from desk to camera,46805.2
```

Download the mended plan. The hub's cable is already at its minimum, so the camera's is shortened
from 9,001 mm to 8,615 mm.

```console
$ curl -s "$report/mended.json" -o tmp/mended.json
$ grep '"cable_mm"' tmp/mended.json
      "cable_mm": 1000,
      "cable_mm": 8615
```

Upload that as the plan's next revision, and it's accepted.

```console
$ revised=$(curl -s -w '%{redirect_url}' -F plan=@tmp/mended.json "${report%/1}")
$ curl -s "$revised" | grep -Eo '<h1>.*</h1>|Accepted|Rejected'
<h1>Desk, revision 2</h1>
Accepted
```

There's a larger plan in examples/test-bench.json, which is also too deep.

## A plan file

A part with a `hub_model` is a hub, and any other is a device. Each names its `parent`, the parent's
`port` (1 if it's left out) and the length of the cable between them. Just one part has the parent
`root`, and they may be listed in any order. `tier_limit` is the most hubs that a path may have.
All numbers are whole. A file that doesn't fit this format, or isn't a tree, gets a 422 that says
why, and isn't stored.

Two optional fields limit what a mend may do. Neither changes a report.

- **`min_cable_mm`** is the shortest cable that would reach a part, from 0 to its `cable_mm`. `bus`
  may give one too, for the parts that give none, and that's 0 if it's left out.
- **`cable_step_mm`**, in `bus`, is the step that cables are made in, from 1 to 1,000,000,000. It's 1
  if it's left out.

A file may have 1,000,000 bytes, whatever it's called, and a larger one gets 413. A plan may have
2,000 parts, and a name 64 bytes. A cable may be 1,000 km long and take 1 µs a meter, and a hub may
take 1 s.

## Reports and mends

Besides the violations, a report gives the plan's **margin**, which is the budget less the slowest
path's delay, once that's rounded up to a whole picosecond. It also gives each cable's **longest
length**, which is the most, up to 1,000 km, that keeps every path through it within the budget if
the other cables stay as they are. That ignores minimums and the step, and is "none" if even 0 mm is
too long.

Every new length in a mend is a multiple of the step, and is no less than the cable's minimum. Zero
counts as a multiple. If no such length is shorter than a cable, the cable can't be shortened. One
that the mend doesn't change keeps its length, even between steps. A mend doesn't cure depth, so its
page warns you if the plan will still be rejected.

A plan has no mend if some path is over the budget with every cable as short as its minimum and the
step allow. The mend's page then lists those paths. It also says if cables cut to any length would
mend the plan, and you can leave out `cable_step_mm` to see that mend.

### Names in the CSV

The CSV is for spreadsheets, so it adds a `'` where a spreadsheet might run a name as a formula, or
change it. A search of the CSV for such a name can miss it. The pages and the JSON downloads have no
such mark.

- **Inside a name,** in the `leaf`, `path` and `contributor` columns, it goes before an `=`, `+`, `-`
  or `@` (or a full-width one) that follows a comma or a semicolon, even with quotes between them.
  So `PSU,-12V` is written as `PSU,'-12V`. There's none after a space, as in `PSU, -12V`, or if the
  rest of the cell is just a number, as in `PSU,-12`.
- **At the start of a name,** in the `leaf` column, it goes before those signs too, and before what a
  spreadsheet would convert, such as `007`, `3-4` or `true`.

## Addresses

| Address | What it does |
|-|-|
| `GET /` | Lists the plans |
| `POST /plans` | Starts a plan from the file in the form field `plan`, and redirects to its report |
| `GET /plans/ID` | Lists a plan's revisions |
| `POST /plans/ID/revisions` | Adds a revision in the same way |
| `GET /plans/ID/revisions/N` | Shows the report |
| `GET /plans/ID/revisions/N/violations.csv` | Downloads the violations |
| `GET /plans/ID/revisions/N/plan.json` | Downloads the file as it was uploaded |
| `GET /plans/ID/revisions/N/mend` | Shows which cables to shorten, or why there's no mend |
| `GET /plans/ID/revisions/N/mended.json` | Downloads the plan with those lengths, to upload as the next revision. With no mend, it gets 409 |
| `GET /healthz` | Answers 200 while the server is ready for requests |

## Running it for others

The server takes its settings from the environment.

| Setting | What it sets |
|-|-|
| `HOST` and `PORT` | Where it listens, which is 127.0.0.1 and 8080 by default |
| `HOSTS` | The names that it answers to |
| `DATA` | The folder for its data, which is `data` by default |
| `STET_MEMORY` | Its limit on memory, as in `1G` |

**There are no accounts,** so anyone who can reach the server can read every plan and add to it. One
address may make 1,000 uploads an hour. Plans are kept on disk, and uploads get 507 once it's full.

**If you serve a network, set `HOSTS`** to the server's own names or addresses, with commas between
them and no ports, as in `HOSTS=192.168.1.5`. Without it, another page on the local network, such
as `http://wiki` or `http://192.168.1.9:3000`, can make its visitors' browsers upload plans and
revisions, and those are stored for good. With it, such an upload gets 403. A page on another port of
a listed name can still upload, so list only names whose pages you trust.

**Give it 1 GB of memory or more,** which leaves room for many large reports at once. Storing plans
needs under 128 MB of that, however many there are and whatever is in their files. For that, each
file is *packed*, which means compressed and scrambled (src/packing.stet says why).

**Take a backup before you upgrade** from a release that didn't pack its files, since such a release
can't start on the data afterward. The first start packs the stored files before it serves. That
takes from 1 to 20 seconds for each GB of files, and may briefly use a few hundred MB, even past a
lower limit. If the log says that it couldn't finish, the server runs anyway, and the next start goes
on with the rest.

## What's proved, and what's tested

`stet prove` checks the proofs, which cover every input, and `stet test --scripts` runs the tests.
Many tests compare the program with a separate, slow model (src/model.tests), on plans that are drawn
at random.

The proofs take the JSON and store libraries on trust, and suppose that a request doesn't run out of
memory or time. They're about this build, and don't look at what an earlier one saved.

### Reading a plan

It's proved that a plan is what its file's JSON says, and that a file passes the check if and only
if it fits the format and its parts make a tree, in whatever order they're listed. That tree has just
the plan's parts, no port has two children, and each part is reached by exactly one path. No file
makes the check panic.

The proofs take the format from the types in src/plan.stet. So the limits on names and numbers are
only tested, as are the values of fields that are left out, and the wording of refusals. It's also
only tested that files which were once taken stay readable, with the same report.

### The report

These are proved:

- A path's delay is the exact sum of its cables and hubs, rounded up once, and it never overflows.
- The paths over the budget are exactly the root-to-leaf paths whose delay exceeds it, each listed
  once, and the same holds for those past the tier limit. A plan is accepted if and only if no part
  is past either limit.
- The cable or hub that's blamed for a delay is on that path, nothing on it is slower, and nothing
  nearer the root is as slow. The hub that's blamed for a depth is the path's first past the limit.
- The margin and the longest lengths are worked out as described above.

Writing all of that into the page, the CSV and the lists is only tested, against the model. So is the
order of the paths. That the step changes no report is only tested too.

### The mend

These are proved:

- A mend leaves no path over the budget. Each cable that it changes gets a shorter length, which is a
  multiple of the step and isn't below the cable's minimum.
- No mend that keeps to the minimums and the step could change fewer cables, and no changed cable
  could be one step longer.
- The search never panics, and finds no mend only if there's none. It then gives exactly the paths
  that are over the budget with the shortest cables, each with its delay at those lengths.
- Asked whether cables cut to any length would mend a plan, the program says yes exactly when they
  would.

That `mended.json` differs from the plan only in its cables' lengths is checked on every call, by
reading it back. It's only tested that the file can be written, has the mend's lengths and fits in an
upload, and that the mend's page shows the right changes, warning and advice. It's also only tested
that the largest plans are mended within two seconds, and that a revision's mend stays the same. For
that, 400 drawn plans are compared with the mends that an earlier release gave them.

### The stored data

These are proved for every route that saves, including any that's added later:

- No stored revision or file is changed or removed, except that a plain file may be packed. Each file
  is packed when it's saved.
- A plan's revisions are numbered from 1 to its latest with no gap, each has its file, and no file
  is stored without a revision.
- Each file that's stored is a tree, and the name, limits, verdict and counts that are stored with
  it are those of its own report.

The first two are also checked at every change. That a packed file unpacks to the same bytes is
checked on every call, by reading it back.

It's only tested that the file that's stored is the one that was sent, and that each address shows
its own revision. So is that a good upload is stored under its own number and is never lost, even
with crashes, disk faults and other uploads at the same time.

### The running server

Nothing is proved about this. The tests cover `HOSTS`, the pages of long lists, and the limits on
size, rate and disk. They also store more plans than would fit in memory, whether their files are
ordinary, repetitive or random, and have an earlier release's files packed, even after a kill.
