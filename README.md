# Highway Stakeout Book

An HTTP service that merges road design revisions with crews' offline staking records, and works out
which stakes in the ground are now wrong. It gives each stake a fresh marking, and groups those to
revisit into continuous stretches of road.

## Running it

    stet build
    tmp/main

It listens on 127.0.0.1:8080 and keeps its data in data/. `HOST`, `PORT` and `DATA` change those, and
`HOSTS` lists the names that it answers to.

Set `JOIN_CODE` to keep strangers from signing up. `POST /join` then needs exactly that text as the
`join_code` in its body, or it gets 403 `wrong_join_code`. Logging in, and existing accounts and
sessions, need no code. If it's set to fewer than 16 bytes, even to none, the server won't start.
Wrong guesses aren't limited, so choose it at random. Whoever has the code can still fill the server.
If it isn't set, anyone may sign up.

## An example

Sign up, start a road, and publish a design that climbs at 3% to a crest and falls at 2%:

```sh
field() { sed "s/.*\"$1\":\"\([^\"]*\)\".*/\1/"; }
TOKEN=$(curl -s 127.0.0.1:8080/join --json '{"name": "mia", "password": "a long password"}' | field token)
api() { curl -s -w '\n' -H "Authorization: Bearer $TOKEN" "$@"; }
ROAD=127.0.0.1:8080/roads/$(api 127.0.0.1:8080/roads --json '{"name": "A1 bypass"}' | field id)

SIDE='{"lane_width_mm": 3500, "lane_slope_percent": -2, "shoulder_width_mm": 1500,
       "shoulder_slope_percent": -4, "side_slope_percent": -25}'
design() { echo '{"tolerance_mm": 10,
  "layers": [{"name": "subgrade", "depth_mm": 450, "tolerance_mm": 30}],
  "profile": [{"station_mm": 0, "elevation_mm": 100000},
              {"station_mm": 300000, "elevation_mm": 109000, "curve_length_mm": '$1'},
              {"station_mm": 600000, "elevation_mm": 103000}],
  "sections": [{"station_mm": 0, "left": '"$SIDE"', "right": '"$SIDE"'}]}'; }
api -X PUT $ROAD/designs/1 --json "$(design 200000)"
```

The designer lengthens the curve, and then a crew uploads two stakes from the old design:

```sh
api -X PUT $ROAD/designs/2 --json "$(design 240000)"
api $ROAD/records --json '{"records": [
  {"id": "1", "station_mm": 100000, "offset_mm": 3500, "recorded_at": "2026-12-01T08:00:00Z",
   "action": {"planted": {"revision": 1, "ground_mm": 102800, "marking": {"fill_mm": 130}}}},
  {"id": "2", "station_mm": 300000, "offset_mm": 3500, "recorded_at": "2026-12-01T08:20:00Z",
   "action": {"planted": {"revision": 1, "ground_mm": 108000, "marking": {"cut_mm": 320}}}}]}'
api $ROAD/revisits
```

Only the stake on the crest is wrong:

```json
{"revision": 2, "tolerance_mm": 10,
 "stretches": [{"from_mm": 300000, "to_mm": 300000, "stakes": [
   {"station_mm": 300000, "offset_mm": 3500, "crew": "m06…", "record_id": "2",
    "recorded_at": "2026-12-01T08:20:00.000Z", "ground_mm": 108000,
    "written_marking": {"cut_mm": 320}, "staked_revision": 1, "staked_height_mm": 107680,
    "current_height_mm": 107430, "fresh_marking": {"cut_mm": 570}, "error_mm": 250,
    "status": "revisit", "layer": null, "tolerance_mm": 10, "point": null}]}],
 "off_design": []}
```

This stake is set back from the work, and says "3 m to the shoulder's edge, fill 420 to subgrade":

```sh
api $ROAD/records --json '{"records": [
  {"id": "3", "station_mm": 100000, "offset_mm": 8000, "recorded_at": "2026-12-01T08:40:00Z",
   "action": {"planted": {"revision": 2, "ground_mm": 102000, "marking": {"fill_mm": 420},
     "layer": "subgrade", "point": {"name": "right_shoulder_edge", "across_mm": -3000}}}}]}'
```

It's judged at that point and layer, so the reply's `stakes` shows it as good:

```json
{"station_mm": 100000, "offset_mm": 8000, "crew": "m06…", "record_id": "3",
 "recorded_at": "2026-12-01T08:40:00.000Z", "ground_mm": 102000,
 "written_marking": {"fill_mm": 420}, "staked_revision": 2, "staked_height_mm": 102420,
 "current_height_mm": 102420, "fresh_marking": {"fill_mm": 420}, "error_mm": 0,
 "status": "good", "layer": "subgrade", "tolerance_mm": 30,
 "point": {"name": "right_shoulder_edge", "written_across_mm": -3000, "fresh_across_mm": -3000,
           "across_error_mm": 0}}
```

## Routes

| Route | Who | What it does |
|-|-|-|
| `POST /join`, `POST /login` | anyone | Take `name` and `password`, and return the member's `id` and a `token`. Joining also takes the `join_code`, if one is set |
| `POST /logout` | a member | Ends the session |
| `POST /password` | a member | Takes `old_password` and `new_password`, ends all of your sessions, and replies as a login does, with a new `token` |
| `POST /roads` | a member | Starts a road, with you as its manager |
| `GET /roads` | a member | Lists your roads, oldest first, `limit` (1,000) at a time. Pass a page's `next` as `cursor` |
| `GET /roads/:road/team` | the team | Lists its members |
| `PUT`, `DELETE /roads/:road/team/:member` | a manager | Set a member's `role` to `manager`, `designer` or `crew`, or take them off the team |
| `PUT /roads/:road/designs/:revision` | a designer | Publishes the next revision, from 1. Sending the current one again gets 200, and anything else 409 |
| `GET /roads/:road/designs`, `…/designs/:revision` | the team | List the revisions, or show one |
| `POST /roads/:road/records` | a crew | Saves all of the records or none, and returns `warnings` and the stakes now at their places |
| `GET /roads/:road/records` | the team | Lists every record, `limit` (200) at a time, with a `cursor` as above |
| `GET /roads/:road/stakes` | the team | Lists the standing stakes, from `from_mm` to `to_mm` if given. With `round_mm`, their fresh markings are in round figures |
| `GET /roads/:road/revisits` | the team | Lists the wrong ones in stretches, which end at a gap of over `max_gap_mm` (50,000). It takes `from_mm`, `to_mm` and `round_mm` too |
| `GET /healthz` | anyone | Says whether the server is ready |

A manager may also design and stake. A refusal has an `error` code, a `message`, and the `field` at
fault if there is one.

**Passwords.** Once you've changed yours, the old one and all of your earlier tokens stop working. A
wrong `old_password` gets 403 `bad_password`, and guesses are slowed. A `new_password` that sign-up
would refuse gets 400. A refusal changes nothing, and no join code is needed. A forgotten password
can't be reset, so a road should have two managers.

**Designs.** Lengths are whole millimeters. A station is the distance along the centerline, and an
offset is to its right, or to its left if negative. The `profile` is straight grades between points,
and a point's `curve_length_mm` rounds it off with a parabola that's centered on it. Curves can't
overlap. Each side of a section has a lane, a shoulder and an endless side slope, in percent with up
to three places, and a positive slope rises away from the centerline. Widths and slopes change evenly
from one section to the next, and stay the same before the first and after the last. A height is
worked out exactly and rounded once, to the nearest millimeter, with halves going away from zero.

**Revisions.** Stakes are always judged by the latest revision. Sending an earlier one again changes
nothing, and gets 409 `old_revision`, whose message names the current one. To go back, publish the old
design under the next number. A different design under a used number gets 409 `wrong_revision`. But
a retry with the `idempotency-key` that published a revision gets its first reply, even if that
revision is no longer current.

**Layers.** A design may have up to 16 `layers`, each with a `name` of its own (1 to 64 bytes, compared
exactly), a `depth_mm` below the finished surface (0 to 10,000) and a `tolerance_mm`. A layer has one
depth all the way across, so the book can't describe one that has a slope of its own, is thinner under
the shoulder or stops at an edge.

**Records.** A stake is known by its station and offset, and the record there with the latest
`recorded_at` counts. Its `action` is `{"planted": …}`, which also serves for marking a stake afresh,
or `"pulled"`. A marking is `{"cut_mm": n}`, `{"fill_mm": n}` or `"on_grade"`, from the measured
ground. A crew gives each of its records its own `id`, so an upload is safe to send again. It needs
no `idempotency-key`, and one is ignored: each reply goes by the revision that's current then.

A planting may also have either or both of these, which are part of its record:
- `layer` names the layer that its marking leads to, in place of the finished surface. If the
  planting's own revision has no such layer, the whole upload gets 400 `unknown_layer`.
- `point` has the `name` of the point that its marking is for: `centerline`, `left_lane_edge`,
  `right_lane_edge`, `left_shoulder_edge` or `right_shoulder_edge`. An edge is the strip's outer one,
  at the stake's station. Its `across_mm` is the distance written on the stake, from it to the point,
  positive to the right, within ±3,000,000.

**Warnings.** A record that has no effect is still saved. In the three cases below, the reply's
`warnings` names it by its `record_id`. Each record sent, new or repeated, is judged once the whole
upload is saved, and gets at most one `warning`, in the order sent:
- `superseded`: the record that counts at its place isn't one of this upload's, or comes before it in
  this upload. `by` has that one's `crew`, `record_id` and `recorded_at`. If that visit really came
  after yours, do nothing. If not, check your clock, and send your record again under a new `id`, with
  a time later than that one's.
- `shared_place`: it's a planting, and the record that counts at its place is a planting of this
  upload for a different layer or point. Only the names matter, and naming none differs from naming
  one. It's given in either order, in place of `superseded`, and has the same `by`. If both markings
  are in the ground, only that one is being checked, so send yours again at an offset of its own,
  under a new `id`.
- `nothing_to_pull`: it's a pull that counts, but no stake would stand there without it. Check the
  station and offset against the listed stakes, and if they're out, send a pull at the right place
  under a new `id`. If the stake was already pulled, or its planting is yet to be uploaded, do nothing.

Send records in the order that they were made, since that's what shows that a clock has gone back. A
record that's sent twice goes by its first position. One that loses to a record further on in the
upload gets no warning, except for `shared_place`. Nor does one that's uploaded before the record that
it loses to, since nothing can show that its clock was slow.

A place holds one marking, so each marking needs its own offset. The book can only warn of two that
are in the same upload. A planting in a separate upload just marks the stake afresh, even for another
layer or point, and the earlier marking is no longer checked.

**Stakes.** A stake's heights are those of its layer, at its point if it names one. Each goes by its
own revision's widths and depths, so a point moves when a lane widens. `error_mm` is how far above the
current design the written marking would leave the road. A point's `fresh_across_mm` is the distance
to where it is now, and its `across_error_mm` is the written distance less that. The stake's
`tolerance_mm` is the current revision's for its layer, or the general one if it names none.

`status` is `revisit` if either error is more than that tolerance either way, and `good` if neither
is. It's `off_design` if the stake is beyond the profile's ends, or the current revision lacks its
layer. Such a stake still shows what was written, but its current height, fresh marking, fresh
distance, errors and tolerance are null.

**Round figures.** The stakes and the revisits take a `round_mm`, which is a whole number from 1 to
100, and is 1 if it's left out. Any other value gets 400. Each `fresh_marking` and `fresh_across_mm`
then goes from its whole millimeters to the nearest multiple of that, on its own. A half goes away
from zero, and a marking that comes to 0 is `"on_grade"`. Nothing else in the reply changes, so the
errors and the status still go by the exact figures. Nothing is saved, and an upload's reply isn't
rounded.

A figure stays exact if the nearest multiple is further from it than the stake's tolerance, since a
crew that wrote that would be sent back. So in the example, `revisits?round_mm=20` gives cut 580, but
with 50 it's still cut 570, since 550 is 20 out. That can't happen if `round_mm` is at most twice the
tolerance. A figure also stays exact if the multiple is more than a planting takes, which is a cut or
a fill of 40,010,000 and a distance of 3,000,000.

**Limits.** A design may have 5,000 points and 5,000 sections, and an upload 5,000 records, in 4 MiB.
A road may have 1,000 revisions, 400,000 records and 500 members, and a member may start 1,000 roads.
An upload that would leave a road with over 200,000 records is taken only if each of its new records
is at a place that had one before the upload. So a full road's stakes can still be pulled or marked
afresh, and no road has over 200,000 standing. An upload that breaks either limit is refused whole,
with 409 `too_many_records`, but one with nothing new never is.

Listing all of the stakes of a full road takes up to two seconds, and about 90 MB of JSON. That's
130 MB if each has a layer and a point, and 260 MB if every id and name needs escapes. Listing a full
road failed with 256 MB of memory, and worked with 512. An upload reads every record at its places, so
if those hold all 400,000, it takes over a second, while other writes wait. These limits don't stop
one account from filling the server's memory, so set a join code, and give it only to people whom you
trust.

## What's proved and what's tested

The proofs are about the steps that a route calls. That each route gives them the right inputs, and
sends their answer, is only tested. The proofs also trust the store and the other libraries, and don't
rule out a request failing from a panic, or for lack of time, memory or disk.

Proved:
- **Heights.** A height is what the textbook's formulas give for the design's grades, curves and cross
  sections, less the layer's depth. For a point, it's taken at the point's exact offset. The height
  and that offset are each rounded once to the nearest millimeter, with halves going away from zero.
  There is a height unless the station is beyond the profile's ends or the design lacks the layer, and
  no design overflows it. The formulas are `exact_height` in src/design.stet and src/profile.stet,
  and `exact_offset` and `exact_rise` in src/sections.stet.
- **A stake.** It shows what its crew recorded, unchanged. It's to be revisited exactly when its
  marking or its distance is off by more than its tolerance, and the two errors say how far off they
  are. Without `round_mm`, its fresh marking and distance lead exactly to the design's layer and
  point. A stake off the design has no tolerance, no errors and nothing fresh to write.
- **Round figures.** `round_mm` changes only the fresh markings and distances, and never which stakes
  are listed or their order. Each figure goes to the nearest multiple, or stays exact, as described
  above. A `round_mm` of 1 changes nothing.
- **Marking afresh.** The fresh figures, round or not, are never too large to upload. A stake that's
  marked with them is good under the same design.
- **Merging.** The record with the later `recorded_at` at a place wins, even if a crew's clock was
  wrong. A tie goes to a planting, then to the greater member id and then to the greater record id,
  compared as text. The order of the records makes no difference.
- **Which stakes are listed.** There is one stake at each place whose latest saved record is a
  planting, and no other. Each has its heights under the revision that it was staked from and the
  current one, and is judged by the current tolerance for its layer. That's proved for a whole road
  and for an upload's reply. With `from_mm` or `to_mm`, finding the records in that part is only
  tested.
- **Revisits.** The stretches hold each stake to revisit once, and no other stake. They break only
  where a gap is too long, and always there. `off_design` has just the stakes that are off the design.
- **Uploads.** An upload saves each record as it was sent and nothing else, so a repeat adds nothing.
  Well-formed records are refused only for a reused id, a time too far ahead, an unpublished revision,
  a layer that the planting's revision lacks, or a road that has no room or no design.
- **Revisions.** A revision has to repeat the current one or have the next number, up to 1,000, and
  either way it's then the current design. A refusal or a repeat changes nothing. Beyond that, a
  well-formed design is refused only if its points or sections are out of order, or it has too few
  points, a curve that overlaps another or an end, or two layers of the same name. Which code a refusal
  has is only tested. A retry with an `idempotency-key` skips this step, and gets its first reply.
- **Room.** No road goes over 400,000 records, and no upload with a new place leaves it with over
  200,000. A repeat is never refused for lack of room. Nor is an upload at places that already have
  records, if it leaves the road with at most 400,000. It follows that no road has over 200,000
  standing stakes, but that is our own reasoning, and isn't proved.
- **Warnings.** An upload gets exactly the three kinds of warning described above, in the order sent and
  at most once for each record, and giving them changes nothing that's saved. No warning means that
  the record counts at its place, or one that comes after it in the upload does. If both of those are
  plantings, they're for the same layer and point.
- **Joining.** Nobody signs up without passing the check of the join code, which accepts only the same
  text, or anything if `JOIN_CODE` isn't set. That the check is given the setting and the body's
  `join_code` is only tested. The library can also make an account by an invitation. No route does
  that, but neither the proof nor package.stet rules it out.
- **Stored data.** No route changes or removes a record or a revision, publishing a revision adds no
  record, and a planting names a published revision that has its layer. Only a road's managers change
  its team, only its designers or managers publish, and only its crews or managers add records. These
  rules are also checked on every write.
- **Privacy.** Someone who isn't on a road's team is refused its team, designs, records, stakes and
  revisits. The refusal is the same whatever is stored, even if there is no such road, though its
  timing may differ. No route can look inside a road's stored data except for a signed-in member of
  its team. That leaves out the store's keys and indexes, which hold who is on each team, and each
  record's place, crew and id. That no route shows those to a stranger is only tested.
- **Your roads.** A page of `GET /roads` has at most 1,000 roads, however many teams others have put
  you on. That the pages have each of your roads once is only tested.

Only tested:
- The routes and their JSON, against two plain models of the whole server. The fuller one compares
  every field of the stakes, the revisits, an upload's reply and the list of records.
- That a bad `round_mm` is refused, that one that's left out is 1, and that an upload's reply isn't
  rounded.
- That an `idempotency-key` makes no difference to an upload.
- Fetching the records between `from_mm` and `to_mm`.
- That the textbook's formulas were written down rightly, since the same heights also match examples
  worked by hand and a separate model in fractions.
- That sign-in finds the right member. That a stranger's or a former member's writes, repeated
  requests and list of roads show nothing of a road, and nor does a cursor on another road.
- That a change of password shuts out the old one and every earlier token, despite crashes and
  callers who act at once, that a refusal changes nothing, and that guesses are slowed.
- That a refused upload saves nothing, that an acknowledged one survives crashes, power cuts and a
  full disk, and that callers who act at once get a consistent answer.
- That a short join code stops the server before it makes any data, and that the code is in no
  reply, log or file.
- That data from before there were layers and points still opens, and is judged as it was.
- The limits on members, roads and layers, the largest design and upload, and that a road with
  400,000 records, plain or set back, still takes a repeat and lists its stakes and revisits.
