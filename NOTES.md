# Notes

## Open question
- Should publishing ignore an `idempotency-key`, as an upload does? The ticket that brought
  `old_revision` left other routes' keys alone. So for a day, a designer who sends revision 1 again with
  the key that published it gets the first reply, 201 and revision 1, though revision 2 is current.

## Rules that must always hold
1. No design revision changes a stake's place, its measured ground, its layer or anything written on
   it.
2. Each height is the design's exact height at the exact offset of the stake's point (or of the stake,
   if it names none), less its layer's depth. That's rounded once to the nearest millimeter, with
   halves going away from zero, and so is a point's offset.
3. A stake is listed for revisiting exactly when its written cut or fill, or its written distance, is
   off by more than its tolerance, for the point and layer that it names in the current design.
4. Following a fresh marking and distance leads to the current design's point and layer, or with
   `round_mm` to within half of that. Uploading them, rounded or not, is never refused as out of
   range, and makes the stake good.
5. Each stake to revisit is in exactly one stretch, and a stretch is never split or joined wrongly.
6. A record or a revision that was accepted is never lost or changed, and sending it again doesn't
   add it twice.
7. The order in which crews upload makes no difference to the stakes: a record never hides one that's
   later by the crews' own clocks.
8. Only a road's team can see it, and each member can change only what their role allows.
9. A crew is warned of exactly these records of an upload, and at most once of each:
   - A planting that loses to one of the same upload that names a different layer or point.
   - Any other that loses to a record from outside the upload, or to one that comes before it in
     the upload.
   - A pull that counts where no stake would stand without it.

   A warning never changes what's saved or which stakes are listed.
10. No road has over 400,000 records or over 200,000 standing stakes.
11. While a join code is set, no account is made without it. The code is in no reply or log.
12. A planting's layer is one that its own revision has, and no revision has two of the same name.
13. `round_mm` never changes which stakes are listed, or anything about them but their fresh marking
    and fresh distance. Leaving it out is the same as 1, which changes nothing.
14. An upload's reply judges its stakes by the revision that's current when it's answered, even if it's
    a retry with an `idempotency-key`.
15. Once a password is changed, neither the old one nor an earlier token gets in, even after a restart.

## Other rules
- With `round_mm`, a fresh marking and a fresh distance each go from the whole millimeter to the
  nearest multiple, with a half going away from zero. But a figure stays exact if that multiple is
  further from it than the stake's tolerance, or is more than a planting takes (rule 4). The stake's
  other figure is still rounded.
- A stretch ends at a gap of over 50 m between wrong stakes, unless the caller gives another. The gap
  is along the centerline, on either side of the road, and good stakes in it make no difference.
- Asking for part of a road cuts a stretch off at that part's ends.
- A stake that's beyond the current design's ends, or whose layer that design lacks, is listed apart,
  as off the design, and is in no stretch.
- Of two visits to a stake, the later record by the crews' own clocks counts, whichever was uploaded
  first. So a slow clock can make a new record lose to an older one. It's saved all the same, and
  so is a pull where no stake stands, since its planting may be uploaded later.
- A stake's tolerance is the current revision's: its layer's, or the general one if it names none.
  The same tolerance applies to its height and to its distance.
- A planting's `layer` or `point` that's null is the same as one that's left out, and is listed as
  left out. A layer's name that's empty or too long gets `unknown_layer`, like any that isn't there.
- A revision that has no layers is shown with `"layers": []`. The order of its layers is part of a
  revision, so sending a saved one again with them in another order gets 409.
- A cut or a fill may be up to 40,010,000 on any stake, since the farthest point of the deepest layer
  can need that much.
- A `join_code` that isn't text is a wrong one. A sign-up that's malformed, or lacks its name or
  password, gets 400 whatever its code.
- A member's wrong `old_password`s are counted across all of their tokens. After ten, they get one try
  every 30 s, and 429 in between, even for the right one. Logging in is counted apart. So someone who
  has a stolen token, and keeps guessing, can hold up the member's own change.
- A new password may be the same as the old one, which then still works. The earlier tokens end.
- A manager can add any account whose id they know. There are no invitations, and a member can't
  leave a team, since the join code keeps strangers out.
- A write to a road, a team or a design that's sent again with the same `idempotency-key` gets its
  first reply. Once a member is taken off any team, such a retry may get 409, on every road. An upload
  neither looks at its key nor uses it up.
- A manager can't change their own role or leave, so a road always has one.
- Accounts and roads can't be deleted, since the book has to say who measured what.
- A record that's dated over 5 minutes ahead of the server's clock is refused, since it would outrank
  later visits to its stake. The rest of its upload is refused with it.
- A record's time is kept to the microsecond, and shown in UTC.
- Of two records made at the same place and instant, a planting beats a pulling. Otherwise the
  greater member id wins, and then the greater record id. Ids are compared as text, so "9" beats "10".
- A record is taken even if its marking was wrong from the start, or its revision doesn't reach its
  place, since the stake is in the ground all the same. It's refused if that revision doesn't exist,
  or lacks its layer.
- Stakes a millimeter apart are different stakes. To move one, a crew pulls it and plants another.
- On a road with 200,000 records, a stake can be planted again wherever there has been a record, even
  a pull, but it can't be moved to a new place.
- Asking for stakes, or uploading, before a road has a design is refused.
