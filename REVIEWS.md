# Reviews

## 2027-01-07, of 3e00822 (mends in steps)

**No bug found.**

### What I tried, on the built server

- 3,000 random plans of up to 9 parts, most with a step and many with minimums, against a separate
  model that tries every set of cables. The reports, CSV paths and delays, mends and mended files
  all agreed. So did the ticket's mends and refusals.
- Odd names (markup, formulas, quotes, emoji, invisible characters), numbers at and past their
  limits, broken JSON, bad addresses, another site's form, and paths of 16 and 17 parts.
- Chains, combs, brooms and binary trees of 2,000 parts, in files of up to 1 MB. Each page and
  download took under 0.3 s. With 64 callers at once on four cores, the slowest mend took 3.3 s.
- Sixteen callers revising one plan, through four kills and two shutdowns. All 4,605 acknowledged
  files came back unchanged, and the numbers had no gap. Sixteen uploads with one key stored one.
- Data from the first version (59125a0), and from just before steps (e480cb2). Both open, and the
  second's 240 revisions give the same reports, mends and downloads, byte for byte.
- Data reached through a link, a second server on the same data, and the store's files cut short or
  removed one at a time. It either refused to start or served every file.

I read the pages' HTML, but didn't see them in a browser.

### For the owner to decide

I don't count these as bugs, but I saw each one, and each could hurt a user. README.md or NOTES.md
already names the first five.

1. **Anyone can revise anyone's plan, for good.** From a second address, I added a revision called
   "Other", with a looser budget, to the rejected "Desk". The home page then listed that plan as
   "Other, revision 2", accepted. Revision 1 is kept, but nothing says who added 2, or can remove it.
2. **One caller can hold off large reports.** With 1 GB of memory, 20 unread requests for a 24 MB
   report made another plan's 6.5 MB report get 503, until they were closed. Small reports and
   uploads still worked.
3. **A step can take away a plan's mend.** Give the ticket's Desk a minimum of 8,500 mm for `camera`.
   With no step, it's mended by 8,615 mm. With a step of 1,000 there's no mend, and the page doesn't
   say that a cable between steps would do. The ticket doesn't say how steps meet minimums.
4. **Everyone shares the idempotency keys.** After one upload with the key `k1`, a different file
   with that key got 409, and so did another address's revision. A script that takes 409 to mean
   "already stored" would lose its upload.
5. **Blank-padded files fail on a small server.** With `STET_MEMORY=128M`, 46 of 1,500 such 990 KB
   uploads got 500, 503 or a dropped connection. With the 1 GB that README.md asks for, all of 3,000
   were stored.
6. **The CSV can put a `'` inside a name.** `PSU,-12V` comes out as `PSU,'-12V`, in the leaf, the
   path and the contributor, so a search for the name misses it. `PSU, -12V` is unchanged. NOTES.md
   only mentions a `'` before a name.
7. **At the very edge of 1 MB, a mended file can't be uploaded under its own name.** The limit counts
   the form as well. A 999,800-byte plan with no blanks was taken as `p.json`. Its mended file, of the
   same size, got 413 as `plan revision 1 mended.json`, and was taken as `p.json`. I needed 20,000
   unused hub models to get there.
