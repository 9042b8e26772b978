# Reviews

## 2027-01-07, of 3e00822 (mends in steps)

**No bug found.**

### What I tried, on the built server

- 3,000 random plans of up to 9 parts, most with a step and many with minimums, against a separate
  model that tries every set of cables. The reports, CSV paths and delays, mends and mended files
  all agreed. So did the ticket's mends and refusals.
- Odd names (markup, formulas, quotes, emoji, invisible characters), numbers at and past their
  limits, broken JSON, bad addresses, another site's form, and paths of 16 and 17 parts.
- Chains, combs, brooms and binary trees of 2,000 parts, in files of up to 1 MB. Each page and
  download took under 0.3 s. With 64 callers at once on four cores, the slowest mend took 3.3 s.
- Sixteen callers revising one plan, through four kills and two shutdowns. All 4,605 acknowledged
  files came back unchanged, and the numbers had no gap. Sixteen uploads with one key stored one.
- Data from the first version (59125a0), and from just before steps (e480cb2). Both open, and the
  second's 240 revisions give the same reports, mends and downloads, byte for byte.
- Data reached through a link, a second server on the same data, and the store's files cut short or
  removed one at a time. It either refused to start or served every file.

I read the pages' HTML, but didn't see them in a browser.

### For the owner to decide

I don't count these as bugs, but I saw each one, and each could hurt a user. README.md or NOTES.md
already names the first five.

1. **Anyone can revise anyone's plan, for good.** From a second address, I added a revision called
   "Other", with a looser budget, to the rejected "Desk". The home page then listed that plan as
   "Other, revision 2", accepted. Revision 1 is kept, but nothing says who added 2, or can remove it.
2. **One caller can hold off large reports.** With 1 GB of memory, 20 unread requests for a 24 MB
   report made another plan's 6.5 MB report get 503, until they were closed. Small reports and
   uploads still worked.
3. **A step can take away a plan's mend.** Give the ticket's Desk a minimum of 8,500 mm for `camera`.
   With no step, it's mended by 8,615 mm. With a step of 1,000 there's no mend, and the page doesn't
   say that a cable between steps would do. The ticket doesn't say how steps meet minimums.
4. **Everyone shares the idempotency keys.** After one upload with the key `k1`, a different file
   with that key got 409, and so did another address's revision. A script that takes 409 to mean
   "already stored" would lose its upload.
5. **Blank-padded files fail on a small server.** With `STET_MEMORY=128M`, 46 of 1,500 such 990 KB
   uploads got 500, 503 or a dropped connection. With the 1 GB that README.md asks for, all of 3,000
   were stored.
6. **The CSV can put a `'` inside a name.** `PSU,-12V` comes out as `PSU,'-12V`, in the leaf, the
   path and the contributor, so a search for the name misses it. `PSU, -12V` is unchanged. NOTES.md
   only mentions a `'` before a name.
7. **At the very edge of 1 MB, a mended file can't be uploaded under its own name.** The limit counts
   the form as well. A 999,800-byte plan with no blanks was taken as `p.json`. Its mended file, of the
   same size, got 413 as `plan revision 1 mended.json`, and was taken as `p.json`. I needed 20,000
   unused hub models to get there.

## 2027-01-07, of bb9c132 (the same code, where the first review didn't look)

**No bug found.** But the fifth item above is worse than it says: see 8 below.

### What I tried, on the built server

- 1,500 random plans of 10 to 300 parts, with long paths, ties, fractional delays and numbers up to
  their limits. The violations, blame, margins, longest cables, CSV and unmendable paths agreed with
  exact arithmetic. Each mend's page matched its file, which was then within the budget.
- Mended files of plans with a byte order mark, escaped keys, or 2,000 names that JSON might escape.
  All could be uploaded again. Repeated keys, 400,000 levels of nesting, numbers of 990,000 digits,
  UTF-16 and 15 kinds of bad minimum each got 422 at once.
- Forms with two files, no end, transfer encodings, one-byte chunks or the boundary inside a name.
  Each was refused or stored byte for byte. Odd plan names gave safe names for the CSV.
- Lists of up to four pages, another list's cursor, and 3,000 damaged cursors.
- With 1 GB of memory, 400,000 small plans with idempotency keys, and separately 60,000 plans of
  2,000 parts. All were taken, in under 110 MB.
- 200 callers at once mending or uploading a chain of 2,000 hubs, on four cores and on one. All
  succeeded, though the last mend waited 3.4 s and 10.8 s. 400 stalled uploads held off nobody.
- Writes that really fail, by a limit on file size. Uploads got 507, worked again once it was lifted,
  and all 285 that were acknowledged outlasted a kill.
- Twenty upgrades of the first version's data (59125a0), each killed twice at random during the
  start. All 900 revisions came back each time.

There was no browser or spreadsheet to hand, so neither review has seen the pages or the CSV in one.

### For the owner to decide

8. **Blank-padded files use up the advised 1 GB too, once there are enough.** One caller uploaded
   README.md's Desk 60,000 times, one at a time, each under a new name and padded with spaces to
   990,000 bytes, with `STET_MEMORY=1G`. The first failure came after about 14,000, with 507, "the
   service's memory is full". Such spells came back about every 15,000 files, and lasted for seconds.
   In all, 218 uploads got 503, 507 or a dropped connection, and 38 reads of a small, unrelated report
   were dropped. Nothing acknowledged was missing afterward. Two more runs also failed with 1 GB, and
   all of 48,000 were stored with 2 GB.

   Rule 10 in NOTES.md says that stored plans don't use up the memory, however many there are.
   README.md warns of these files, but says "a few hundred MB", and the log showed over 900 MB. I
   don't count it as a bug, since no engineer has such files. But a stranger could send them, in 14
   hours at one address's limit. I used many addresses to get there sooner.
9. **Without `HOSTS`, a page elsewhere on the local network can upload through a visitor's browser.**
   With `Host: 192.168.1.5:8096`, a revision with `Origin: http://192.168.1.9:3000` or
   `Origin: http://wiki` was stored. `http://wiki.example.com` got 403, and so did the other two with
   `HOSTS=192.168.1.5`. That's the server library's default, but README.md doesn't say that `HOSTS`
   matters for this, and a revision can't be removed.
