# Bus Topology Delay Checker

An HTTP service that checks cabling plans for a hot-plug bus. Upload a plan, and it's stored with a
report page. The page marks each root-to-leaf path that's over the timing budget or nests hubs too
deeply, and names the cable or hub to blame. A plan with no such path is **accepted**, and any other
is **rejected**. Revisions are kept side by side, and each one's violations download as CSV.

## Running it

    stet build
    tmp/main

Then open http://127.0.0.1:8080, or upload the example and fetch its violations:

    report=$(curl -s -w '%{redirect_url}' -F plan=@examples/test-bench.json 127.0.0.1:8080/plans)
    curl "$report/violations.csv"

`HOST` and `PORT` say where it listens, `HOSTS` lists the names that it answers to, and `DATA` is the
folder for its data (`data` by default). **There are no accounts,** so anyone who can reach it can
read every plan and add to it.

| Address | What it does |
|-|-|
| `GET /` | Lists the plans |
| `POST /plans` | Starts a plan from the file in the form field `plan`, and redirects to its report |
| `GET /plans/ID` | Lists a plan's revisions |
| `POST /plans/ID/revisions` | Adds a revision in the same way |
| `GET /plans/ID/revisions/N` | Shows the report |
| `GET /plans/ID/revisions/N/violations.csv` | Downloads the violations |
| `GET /plans/ID/revisions/N/plan.json` | Downloads the file as it was uploaded |

## A plan file

```json
{
  "name": "Desk",
  "bus": { "budget_ps": 70000, "tier_limit": 2, "cable_ps_per_m": 5200 },
  "hub_models": [{ "name": "H4", "ports": 4, "delay_ps": 20000 }],
  "parts": [
    { "name": "desk", "hub_model": "H4", "parent": "root", "cable_mm": 1000 },
    { "name": "camera", "parent": "desk", "port": 2, "cable_mm": 9001 }
  ]
}
```

A part with a `hub_model` is a hub, and any other is a device. Each names its `parent`, the parent's
`port` (1 if it's left out) and the length of the cable between them. One part has the parent
`root`, and they may be listed in any order. `tier_limit` is the most hubs that a path may have.
All numbers are whole. A file that doesn't fit this format, or isn't a tree, gets a 422 that says
why, and isn't stored.

An upload may have 1 MB and 2,000 parts, and a name 64 bytes. A cable may be 1,000 km long and take
1 µs a meter, and a hub may take 1 s. One address may make 1,000 uploads an hour. Plans are held in
memory as well as on disk, so uploads get 507 once either is full. At the edge of the memory limit,
`STET_MEMORY`, an upload or the report of a large file may get 503 instead.

## What's proved, and what's tested

These are proved for every plan that has been read from a file:

- A report's paths over the budget are exactly the root-to-leaf paths whose delay exceeds it, each
  listed once. The same holds for those past the tier limit.
- A path's delay is the exact sum of its cables and hubs, rounded up once, and it never overflows.
- A plan is accepted if and only if no part is past the tier limit or over the budget.
- The cable or hub that's blamed for a delay is on that path, and nothing on it is slower. The hub
  that's blamed for a depth is the path's first past the limit.
- A report is only made from a tree that has just the plan's parts, in which no port has two
  children and each part is reached by exactly one path. That good trees aren't refused is only
  tested.
- No route changes or removes a stored revision. This takes the store's library on trust, and is
  also checked at every change.

These are only tested: reading the file, putting a report into the page, the CSV and the lists, and
that each upload is stored under its own number, even with crashes, disk faults and other uploads
at the same time.
