# Reviews

## 2027-01-07, at 43cc395

**No bug found.**

### What was tried
All of it was against the built server.
- 39,830 stakes on 450 random revisions, from tiny to the edge of every range, against a separate
  model in exact fractions. That covered layers, points, ties, `round_mm`, spans, gaps and the pages
  of records. Uploading the last revision's fresh figures, round or not, made each stake good.
- Odd times, numbers, ids, layer names, markings, queries and cursors, misspelled and repeated fields,
  and README.md's example.
- A stranger, a wrong role, a former member, wrong join codes, repeats with and without a key, and six
  callers at once.
- Six stops during uploads, four of them kills: each acknowledged upload was kept whole. A second
  server on the same data, and one whose journal was cut short, both refuse to start.
- A road with 1,000 of the largest revisions, 500 members and 400,000 records. A listing took 2.1 to
  2.7 s, a little over README.md's two, and was the same after a restart. The largest reply, with
  every id escaped, was 268 MB.

### For the owner to decide
Each of these follows README.md or NOTES.md, but could hurt a user. The worst is first. The design is
level at 100,000 with a tolerance of 10, and each stake's ground is 99,427, so it needs fill 573.

1. **A record that loses to another in the same upload gets no warning.** One upload had a pull at
   10:00, and then a planting there marked on grade, from a device whose clock had gone back to 1970.
   It got 200, with no warnings and no stakes, so a stake that's 573 out is never listed. Ties go the
   same way: of plantings "9" (fill 573) and "10" (cut 573) at one instant, "9" counts, and the stake
   is shown as good. Should a crew be warned when a record loses to one that's earlier in its upload?
2. **A slow clock can hide a stake if it uploads first.** A planting dated 09:58 was uploaded, and then
   another crew's pull dated 10:00. Neither was warned, and the revisits were empty. If the planting
   really came second, its stake is in the ground and wrong.
3. **Two stakes at one place count as one.** A wrong stake for the finished surface was followed by a
   right one for "subgrade" at the same station and offset. Only the second is listed, with no
   warning. That matters if crews write two layers on one stake.
4. **`round_mm` doesn't always give a round figure.** With 50 or 100 the fresh marking is still fill
   573, where the ticket asks for 550 or 600, and the reply doesn't say why. This is the open question
   in NOTES.md.
5. **One crew member can fill a road for good.** After 80 uploads of 5,000 records, the manager's pull
   of a wrong stake got 409 `too_many_records`, and no record can be removed. From 200,000 records, one
   pull that's a millimeter out has its whole upload refused, and the reply doesn't say which it was.
6. **Renaming a layer takes its stakes out of the stretches.** A revision changed "subgrade" to
   "Subgrade" and deepened it by 150. It was taken, and the layer's stake moved to `off_design`, with
   no fresh marking. A crew that reads only `stretches` sees nothing to do.

## 2027-01-07, a second review, at 20e8eb2

**No bug found.**

### What was tried
All of it was against the built server. The heights and the rounding weren't tried again.
- The data: each of its files removed or emptied, a bit flipped at three places in the journal, the
  folder reached through a link, the folder or the journal replaced while in use, and a limit on file
  size. Each time the server had every acknowledged stake, or refused the write or the start.
- Twelve kills during uploads and team changes, five of them while the journal was being rewritten.
  Each acknowledged upload was kept whole. An upload whose body was cut off saved nothing.
- Large requests at once: 30 listings of a full road, 40 uploads of 5,000 records beside 8 listings,
  and 12 designers publishing the same number, of whom just one succeeded.
- 400,000 records at one place, and at 5,000 places: repeats, listings and every page of records.
  A member with 1,000 roads of 61 members each.
- Times and slopes sent back as the server shows them, including leap seconds, years before 0 and
  exponents. Each that had been taken counted as a repeat.
- One `idempotency-key` with another road, body or member, and after a refusal or a change of role.
  A logout followed by a kill, look-alike names, and the extremes of revision numbers and gaps.

### For the owner to decide
None of these breaks README.md or NOTES.md, but each could hurt a user. The worst is first. The design
and the ground are as in the first review.

1. **A password can't be changed or reset.** One session of an account logged out, and another still
   read its road. So whoever learns a manager's password keeps that access until another manager
   takes the account off the team. If a road's only manager forgets theirs, its team is fixed for good.
2. **A retry can call a wrong stake good.** A stake marked fill 573 was uploaded with an
   `idempotency-key`, and revision 2 then raised the road by 200. The retry got the first reply:
   revision 1, `good`, fill 573. Without the key it got `revisit` and fill 773. A crew that lost the
   first reply, and retries hours later, isn't told that this one is old.
3. **Sending an old revision again looks like going back to it.** With revision 2 current, sending
   revision 1 again got 200 and `"revision": 1`, but the stakes were still judged by 2.
4. **One designer can freeze a road's design.** The same design was taken as revisions 2 to 1,000.
   The manager's real change then got 409 `too_many_revisions`, and no revision can be removed.
5. **Any manager can take a road from its founder.** A newly added manager took the founder off the
   team, who then got 404 for the road.
6. **A small server takes a road that it can't list whole.** With `STET_MEMORY=256M`, all 200,000
   stakes were taken, and the revisits then got 507. With 512M, one listing worked, but 11 of 16 at
   once got 503 or 507. README.md doesn't say how much memory a full road needs.
