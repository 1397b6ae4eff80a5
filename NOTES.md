# Notes

## Rules that must always hold
1. A record or a revision that was accepted is never lost or changed, and sending it again doesn't add
   it twice. So no design revision changes a stake's place, its measured ground, its layer or anything
   written on it.
2. Each height is the design's exact height at the exact offset of the stake's point (or of the stake,
   if it names none), less its layer's depth. That's rounded once to the nearest millimeter, with
   halves going away from zero, and so is a point's offset.
3. A stake is listed for revisiting exactly when its written cut or fill, or its written distance, is
   off by more than its tolerance, for the point and layer that it names in the current design. An
   upload's reply goes by the design that's current when it's answered, even if it's a retry.
4. Following a fresh marking and distance leads to the current design's point and layer, or with
   `round_mm` to within half of that. Uploading them, rounded or not, is never refused as out of
   range, and makes the stake good. `round_mm` changes nothing but those two figures, and if it's 1 or
   left out, it changes nothing at all.
5. Each stake to revisit is in exactly one stretch, and a stretch is never split or joined wrongly.
6. The order in which crews upload makes no difference to the stakes: a record never hides one that's
   later by the crews' own clocks.
7. A crew gets exactly the warnings that README.md describes, and at most one for each record. A
   warning never changes what's saved or which stakes are listed.
8. A planting's layer is one that its own revision has, and no revision has two of the same name.
9. No road has over 400,000 records or over 200,000 standing stakes.
10. Only a road's team can see it, and each member can change only what their role allows.
11. While a join code is set, no account is made without it. The code is in no reply or log.
12. Once a password is changed, neither the old one nor an earlier token gets in, even after a restart.

## Other rules

### Accounts and teams
- A `join_code` that isn't text is a wrong one. A sign-up that's malformed, or lacks its name or
  password, gets 400 whatever its code.
- A member's wrong `old_password`s are counted across all of their tokens. After ten, they get one try
  every 30 s, and 429 in between, even for the right one. Logging in is counted apart. So someone who
  has a stolen token, and keeps guessing, can hold up the member's own change.
- A new password may be the same as the old one, which then still works. The earlier tokens end.
- A manager can add any account whose id they know, with no invitation, and can take anyone else off
  the team, even the member who started the road. Nobody can leave a team or change their own role, so
  a road always has a manager.
- Accounts and roads can't be deleted, since the book has to say who measured what.
- A write to a road or a team that's sent again with the same `idempotency-key` gets its first reply,
  as a publish does. Once a member is taken off any team, any of these retries may get 409, on every
  road. An upload doesn't use up its key.

### Designs
- A revision that has no layers is shown with `"layers": []`. The order of its layers is part of a
  revision, so sending a saved one again with them in another order gets 409.
- Asking for stakes, or uploading, before a road has a design is refused.

### Records
- A record is taken even if its marking was wrong from the start, or its revision doesn't reach its
  place, since the stake is in the ground all the same. It's refused if that revision doesn't exist.
- A record's time is kept to the microsecond, and shown in UTC. If it's over 5 minutes ahead of the
  server's clock, the whole upload is refused, since it would outrank later visits to its stake.
- A planting's `layer` or `point` that's null is the same as one that's left out, and is listed as
  left out. A layer's name that's empty or too long gets `unknown_layer`, like any that isn't there.
- Stakes a millimeter apart are different stakes. To move one, a crew pulls it and plants another.

### Stretches
- The gap between two wrong stakes is measured along the centerline, whichever side of the road they're
  on, and good stakes in it make no difference.
- Asking for part of a road cuts a stretch off at that part's ends.
