# Reviews

## 2027-01-07, at 43cc395

**No bug found.**

### What was tried
All of it was against the built server.
- 39,830 stakes on 450 random revisions, from tiny to the edge of every range, against a separate
  model in exact fractions. That covered layers, points, ties, `round_mm`, spans, gaps and the pages
  of records. Uploading the last revision's fresh figures, round or not, made each stake good.
- Odd times, numbers, ids, layer names, markings, queries and cursors, misspelled and repeated fields,
  and README.md's example.
- A stranger, a wrong role, a former member, wrong join codes, repeats with and without a key, and six
  callers at once.
- Six stops during uploads, four of them kills: each acknowledged upload was kept whole. A second
  server on the same data, and one whose journal was cut short, both refuse to start.
- A road with 1,000 of the largest revisions, 500 members and 400,000 records. A listing took 2.1 to
  2.7 s, a little over README.md's two, and was the same after a restart. The largest reply, with
  every id escaped, was 268 MB.

### For the owner to decide
Each of these follows README.md or NOTES.md, but could hurt a user. The worst is first. The design is
level at 100,000 with a tolerance of 10, and each stake's ground is 99,427, so it needs fill 573.

1. **A record that loses to another in the same upload gets no warning.** One upload had a pull at
   10:00, and then a planting there marked on grade, from a device whose clock had gone back to 1970.
   It got 200, with no warnings and no stakes, so a stake that's 573 out is never listed. Ties go the
   same way: of plantings "9" (fill 573) and "10" (cut 573) at one instant, "9" counts, and the stake
   is shown as good. Should a crew be warned when a record loses to one that's earlier in its upload?
2. **A slow clock can hide a stake if it uploads first.** A planting dated 09:58 was uploaded, and then
   another crew's pull dated 10:00. Neither was warned, and the revisits were empty. If the planting
   really came second, its stake is in the ground and wrong.
3. **Two stakes at one place count as one.** A wrong stake for the finished surface was followed by a
   right one for "subgrade" at the same station and offset. Only the second is listed, with no
   warning. That matters if crews write two layers on one stake.
4. **`round_mm` doesn't always give a round figure.** With 50 or 100 the fresh marking is still fill
   573, where the ticket asks for 550 or 600, and the reply doesn't say why. This is the open question
   in NOTES.md.
5. **One crew member can fill a road for good.** After 80 uploads of 5,000 records, the manager's pull
   of a wrong stake got 409 `too_many_records`, and no record can be removed. From 200,000 records, one
   pull that's a millimeter out has its whole upload refused, and the reply doesn't say which it was.
6. **Renaming a layer takes its stakes out of the stretches.** A revision changed "subgrade" to
   "Subgrade" and deepened it by 150. It was taken, and the layer's stake moved to `off_design`, with
   no fresh marking. A crew that reads only `stretches` sees nothing to do.
