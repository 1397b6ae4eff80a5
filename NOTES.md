# Notes

## Open questions about the spec
- **What is a "continuous" stretch?** Here, wrong stakes share a stretch while each is within 50 m
  of the next along the centerline, on either side of the road, even if good stakes lie between
  them. A caller can ask for another distance.
- **What about a stake that the current design doesn't reach,** as when the road is shortened? There
  is no height to compare its marking with, so it isn't in a stretch. It's listed beside the
  stretches as off the design, so that nobody takes it for a good stake.
- **Whose record counts when two crews visit the same stake?** The one that was made later, by the
  crews' own clocks, and not the one that was uploaded later. A slow clock can so make a new record
  lose to an older one.
- **Who sets the tolerance?** The designer, in each revision. The current revision's applies to
  every stake.

## Rules that must always hold
1. A design revision never alters a ground height that a crew measured.
2. Each height is the design's exact height, rounded once to the nearest millimeter, with halves
   going away from zero.
3. A stake is listed for revisiting exactly when its written marking is further from that height,
   under the current design, than the tolerance.
4. Digging or filling as a fresh marking says brings the measured ground to the design's height.
5. Each stake to revisit is in exactly one stretch, and a stretch is never split or joined wrongly.
6. A record or a revision that was accepted is never lost or changed, and sending it again doesn't
   add it twice.
7. The order in which crews upload makes no difference: an old record never hides a newer one.
8. Only a road's team can see it, and each member can change only what their role allows.

## Other rules
- A manager can add any account whose id they know. There are no invitations.
- A manager can't change their own role or leave, so a road always has one.
- Accounts and roads can't be deleted, since the book has to say who measured what.
- A record that's dated over 5 minutes ahead of the server's clock is refused, since it would outrank
  later visits to its stake.
- Of two records made at the same place and instant, a planting beats a pulling. Otherwise the
  greater member id wins, and then the greater record id.
- A record is taken even if its marking was wrong from the start, or its revision doesn't reach its
  place, since the stake is in the ground all the same. It's refused if that revision doesn't exist.
- Stakes a millimeter apart are different stakes. To move one, a crew pulls it and plants another.
- Asking for stakes, or uploading, before a road has a design is refused.
