# Highway Stakeout Book

Before a road is built, survey crews plant stakes that tell the builders how far to dig or fill. If the
designer then changes the road, some of those stakes are wrong, and a crew that's working offline may
still be planting from the old design.

This HTTP service keeps each revision of a road's design, and each record that its crews upload. From
those it works out which stakes in the ground are now wrong and what to write on them instead, and
groups them into stretches of road for a crew to revisit.

## The words that it uses

Every length is a whole number of millimeters.

- A **station** is a distance along the road's centerline.
- An **offset** is a distance to the right of the centerline, facing the higher stations. It's negative
  to the left. A station and an offset together are a **place**.
- A **design** gives the road's intended height at each place. Its **profile** is the height along the
  centerline, and its **sections** are the road's shape from side to side. Each version of the design
  is a numbered **revision**.
- A stake's **marking** is what's written on it. A **cut** says how far to dig down from the ground
  that the crew measured there, and a **fill** says how far to build up. **On grade** means that the
  ground is already right. So if the ground is at 102,800 and the design at 102,930, it's fill 130.
- A **record** says that a crew planted a stake or pulled one out, and when.
- The **tolerance** is how far a marking may be from the design before its stake has to be revisited.
  The **fresh marking** is the one that's right for the current revision.

## Running it

    stet build
    tmp/main

The server listens on 127.0.0.1:8080 and keeps its data in data/. The environment variables `HOST`,
`PORT` and `DATA` change those, and `HOSTS` lists the names that it answers to. Anyone who can reach it
may sign up, unless you set a [join code](#accounts-and-teams).

## An example

Leave the server running, and paste these commands into another shell. They need curl 7.82 or later.
First, Mia signs up and starts a road. That makes her its manager, who may also design and stake it.

```sh
field() { sed "s/.*\"$1\":\"\([^\"]*\)\".*/\1/"; }
TOKEN=$(curl -s 127.0.0.1:8080/join --json '{"name": "mia", "password": "a long password"}' | field token)
api() { curl -s -w '\n' -H "Authorization: Bearer $TOKEN" "$@"; }
ROAD=127.0.0.1:8080/roads/$(api 127.0.0.1:8080/roads --json '{"name": "A1 bypass"}' | field id)
```

She publishes revision 1. It's a road of 600 m that climbs to a crest halfway along, where a curve of
200 m rounds it off. Each side has a lane that's 3.5 m wide, and then a shoulder.

```sh
SIDE='{"lane_width_mm": 3500, "lane_slope_percent": -2, "shoulder_width_mm": 1500,
       "shoulder_slope_percent": -4, "side_slope_percent": -25}'
design() { echo '{"tolerance_mm": 10,
  "layers": [{"name": "subgrade", "depth_mm": 450, "tolerance_mm": 30}],
  "profile": [{"station_mm": 0, "elevation_mm": 100000},
              {"station_mm": 300000, "elevation_mm": 109000, "curve_length_mm": '$1'},
              {"station_mm": 600000, "elevation_mm": 103000}],
  "sections": [{"station_mm": 0, "left": '"$SIDE"', "right": '"$SIDE"'}]}'; }
api -X PUT $ROAD/designs/1 --json "$(design 200000)"
```

Revision 2 lengthens the curve to 240 m, which lowers the crest. Then she uploads two stakes that were
planted from revision 1 at the edge of the right lane, one on the climb and one on the crest.

```sh
api -X PUT $ROAD/designs/2 --json "$(design 240000)"
api $ROAD/records --json '{"records": [
  {"id": "1", "station_mm": 100000, "offset_mm": 3500, "recorded_at": "2026-12-01T08:00:00Z",
   "action": {"planted": {"revision": 1, "ground_mm": 102800, "marking": {"fill_mm": 130}}}},
  {"id": "2", "station_mm": 300000, "offset_mm": 3500, "recorded_at": "2026-12-01T08:20:00Z",
   "action": {"planted": {"revision": 1, "ground_mm": 108000, "marking": {"cut_mm": 320}}}}]}'
```

Last, she asks which stakes have to be revisited.

```sh
api $ROAD/revisits
```

Only the stake on the crest is listed. It says cut 320, which would leave the road 250 too high, so it
should now say cut 570. The real reply is on one line, and has your own member id as the `crew`.

```json
{"revision": 2, "tolerance_mm": 10,
 "stretches": [{"from_mm": 300000, "to_mm": 300000, "stakes": [
   {"station_mm": 300000, "offset_mm": 3500, "crew": "m06…", "record_id": "2",
    "recorded_at": "2026-12-01T08:20:00.000Z", "ground_mm": 108000,
    "written_marking": {"cut_mm": 320}, "staked_revision": 1, "staked_height_mm": 107680,
    "current_height_mm": 107430, "fresh_marking": {"cut_mm": 570}, "error_mm": 250,
    "status": "revisit", "layer": null, "tolerance_mm": 10, "point": null}]}],
 "off_design": []}
```

That's the main job. The sections below are for looking things up, and the last one says
[what's proved and what's only tested](#whats-proved-and-whats-tested).

## Routes

| Route | Who may call it | What it does |
|-|-|-|
| `POST /join` | anyone | Signs you up with a `name` and a `password`, and returns your member `id` and a `token` |
| `POST /login` | anyone | Takes the same two fields, and returns a new `token` |
| `POST /logout` | a member | Ends the session that your token belongs to |
| `POST /password` | a member | Changes your password |
| `POST /roads` | a member | Starts a road, with you as its manager |
| `GET /roads` | a member | Lists your roads, oldest first |
| `GET /roads/:road/team` | the team | Lists the road's members |
| `PUT /roads/:road/team/:member` | a manager | Sets a member's `role` to `manager`, `designer` or `crew` |
| `DELETE /roads/:road/team/:member` | a manager | Takes a member off the team |
| `PUT /roads/:road/designs/:revision` | a designer | Publishes the next revision |
| `GET /roads/:road/designs` | the team | Lists the revisions |
| `GET /roads/:road/designs/:revision` | the team | Shows one revision |
| `POST /roads/:road/records` | a crew | Uploads records |
| `GET /roads/:road/records` | the team | Lists every record |
| `GET /roads/:road/stakes` | the team | Lists the stakes that are standing |
| `GET /roads/:road/revisits` | the team | Lists the wrong stakes, in stretches |
| `GET /healthz` | anyone | Says whether the server is ready |

A member sends their token in the header `Authorization: Bearer TOKEN`. A manager may also design and
stake. A refusal has an `error` code, a `message`, and the `field` at fault if there is one.

Roads and records are listed a page at a time. A page's `limit` may be from 1 to 1,000, and by default
it's 1,000 roads or 200 records. To get the page after it, pass its `next` as `cursor`.

## Accounts and teams

Set `JOIN_CODE` to keep strangers from signing up. `POST /join` then needs exactly that text as the
`join_code` in its body, or it gets 403 `wrong_join_code`. Logging in, and existing accounts and
sessions, need no code. If it's set to fewer than 16 bytes, even to none, the server won't start.
Wrong guesses aren't limited, so choose it at random.

`POST /password` takes your `old_password` and a `new_password`, and replies as a login does. The old
password and all of your earlier tokens then stop working. A wrong `old_password` gets 403
`bad_password`, and guesses are slowed. A `new_password` that sign-up would refuse gets 400. A refusal
changes nothing, and no join code is needed. A forgotten password can't be reset, so a road's team
should have two managers.

## Designs

The `profile` is a list of points with straight grades between them. A point's `curve_length_mm` rounds
it off with a parabola that's centered on it. Curves may touch, but can't overlap.

Each side of a section has a lane, a shoulder and an endless side slope. Slopes are in percent with up
to three places, and a positive one rises away from the centerline. Widths and slopes change evenly
from one section to the next, and stay the same before the first and after the last.

A height is worked out exactly and rounded once, to the nearest millimeter, with halves going away from
zero.

### Revisions

Revisions are numbered from 1, and stakes are always judged by the latest. Publishing the next one gets
201, and sending the current one again gets 200. Sending an earlier one again changes nothing, and gets
409 `old_revision`, whose message names the current one. To go back, publish the old design under the
next number. A different design under a used number, or a number that's out of turn, gets 409
`wrong_revision`.

A publish that's retried with its `idempotency-key` header gets its first reply, which says what that
request did, even if its revision is no longer current.

### Layers

A road is built up in layers, such as its subgrade and its base. A design may have up to 16 `layers`.
Each has a `name` of its own (1 to 64 bytes, compared exactly), a `depth_mm` below the finished surface
(0 to 10,000) and a `tolerance_mm`. A layer has one depth all the way across, so the book can't describe
one that has a slope of its own, is thinner under the shoulder or stops at an edge.

## Records

An upload saves all of its records or none. Its reply says how many were `added` and how many
`repeated`, and has any `warnings` and the `stakes` that now stand at its places. A crew gives each of
its records its own `id`, of 1 to 64 bytes, so an upload is safe to send again. It needs no
`idempotency-key`, and one is ignored: each reply goes by the revision that's current then.

A record's `action` is `"pulled"` or `{"planted": …}`, which also serves for marking a stake afresh. A
planting has the `revision` that the crew worked from, the `ground_mm` that they measured and the
`marking` that they wrote. A marking is `{"cut_mm": n}`, `{"fill_mm": n}` or `"on_grade"`, and n may be
up to 40,010,000.

A stake is known by its place, and the record there with the latest `recorded_at` counts, whichever was
uploaded first. That goes by the crews' own clocks, so a slow clock can make a new record lose to an
older one. A tie goes to a planting, then to the greater member id and then to the greater record id.
Ids are compared as text, so "9" beats "10".

### Staking a layer or a point

A marking usually leads to the finished surface, right where the stake stands. A planting may change
that with either or both of these fields, which are part of its record:
- `layer` names the layer that its marking leads to. If the planting's own revision has no such layer,
  the whole upload gets 400 `unknown_layer`.
- `point` is for a stake that's set back from the work. Its `name` is the point that the marking is
  for: `centerline`, `left_lane_edge`, `right_lane_edge`, `left_shoulder_edge` or
  `right_shoulder_edge`. An edge is the strip's outer one, at the stake's station. Its `across_mm` is
  the distance written on the stake, from it to the point, positive to the right, within ±3,000,000.

To go on with the example, this stake says "3 m to the shoulder's edge, fill 420 to subgrade":

```sh
api $ROAD/records --json '{"records": [
  {"id": "3", "station_mm": 100000, "offset_mm": 8000, "recorded_at": "2026-12-01T08:40:00Z",
   "action": {"planted": {"revision": 2, "ground_mm": 102000, "marking": {"fill_mm": 420},
     "layer": "subgrade", "point": {"name": "right_shoulder_edge", "across_mm": -3000}}}}]}'
```

It's judged at that point and layer, so the reply's `stakes` shows it as good:

```json
{"station_mm": 100000, "offset_mm": 8000, "crew": "m06…", "record_id": "3",
 "recorded_at": "2026-12-01T08:40:00.000Z", "ground_mm": 102000,
 "written_marking": {"fill_mm": 420}, "staked_revision": 2, "staked_height_mm": 102420,
 "current_height_mm": 102420, "fresh_marking": {"fill_mm": 420}, "error_mm": 0,
 "status": "good", "layer": "subgrade", "tolerance_mm": 30,
 "point": {"name": "right_shoulder_edge", "written_across_mm": -3000, "fresh_across_mm": -3000,
           "across_error_mm": 0}}
```

### Warnings

A record that has no effect is still saved. In the three cases below, the reply's `warnings` names it
by its `record_id`. Each record sent, new or repeated, is judged once the whole upload is saved, and
gets at most one `warning`, in the order sent:
- `superseded`: the record that counts at its place isn't one of this upload's, or comes before it in
  this upload. `by` has that one's `crew`, `record_id` and `recorded_at`. If that visit really came
  after yours, do nothing. If not, check your clock, and send your record again under a new `id`, with
  a time later than that one's.
- `shared_place`: it's a planting, and the record that counts at its place is a planting of this
  upload for a different layer or point. Only the names matter, and naming none differs from naming
  one. It's given in either order, in place of `superseded`, and has the same `by`. If both markings
  are in the ground, only that one is being checked, so send yours again at an offset of its own,
  under a new `id`.
- `nothing_to_pull`: it's a pull that counts, but no stake would stand there without it. Check the
  station and offset against the listed stakes, and if they're out, send a pull at the right place
  under a new `id`. If the stake was already pulled, or its planting is yet to be uploaded, do nothing.

Send records in the order that they were made, since that's what shows that a clock has gone back. A
record that's sent twice goes by its first position. One that loses to a record further on in the
upload gets no warning, except for `shared_place`. Nor does one that's uploaded before the record that
it loses to, since nothing can show that its clock was slow.

A place holds one marking, so each marking needs its own offset. The book can only warn of two that
are in the same upload. A planting in a separate upload just marks the stake afresh, even for another
layer or point, and the earlier marking is no longer checked.

## Stakes and revisits

A stake is shown with two heights: `staked_height_mm` under the revision that it was planted from, and
`current_height_mm` under the current one. Both are for its layer, at its point if it names one. Each
goes by its own revision's widths and depths, so a point moves when a lane widens.

`error_mm` is how far above the current design the written marking would leave the road. A point's
`fresh_across_mm` is the distance to where it is now, and its `across_error_mm` is the written distance
less that. The stake's `tolerance_mm` is the current revision's for its layer, or the general one if it
names none.

The `status` is `revisit` if either error is more than that tolerance either way, and `good` if neither
is. It's `off_design` if the stake is beyond the profile's ends, or the current revision lacks its
layer, as it does once that layer is renamed. Such a stake still shows what was written, but its
current height, fresh marking, fresh distance, errors and tolerance are null.

The revisits group the wrong stakes into `stretches`, each of which ends at a gap of over `max_gap_mm`.
That's 50,000 unless you give another. Stakes that are off the design are in no stretch, and are listed
apart under `off_design`, so a crew should read both. To list the stakes or the revisits for just a part
of the road, give a `from_mm` or a `to_mm`.

### Round figures

The stakes and the revisits take a `round_mm`, which is a whole number from 1 to 100, and is 1 if it's
left out. Any other value gets 400. Each `fresh_marking` and `fresh_across_mm` then goes from its whole
millimeters to the nearest multiple of that, on its own. A half goes away from zero, and a marking that
comes to 0 is `"on_grade"`. Nothing else in the reply changes, so the errors and the status still go by
the exact figures. Nothing is saved, and an upload's reply isn't rounded.

A figure stays exact if the nearest multiple is further from it than the stake's tolerance, since a
crew that wrote that would be sent back. So in the example, `revisits?round_mm=20` gives cut 580, but
with 50 it's still cut 570, since 550 is 20 out. That can't happen if `round_mm` is at most twice the
tolerance. A figure also stays exact if the multiple is more than a planting takes, which is a cut or
a fill of 40,010,000 and a distance of 3,000,000.

## Limits

A design may have 5,000 points and 5,000 sections, and an upload 5,000 records, in 4 MiB. A road may
have 1,000 revisions, 400,000 records and 500 members, and a member may start 1,000 roads. No revision
or record can be removed, so one designer or crew can use up a road's room for good.

An upload that would leave a road with over 200,000 records is taken only if each of its new records
is at a place that had one before the upload, even a pull. So a full road's stakes can still be pulled
or marked afresh, and no road has over 200,000 standing. An upload that breaks either limit is refused
whole, with 409 `too_many_records`, but one with nothing new never is.

Listing all of the stakes of a full road takes up to about three seconds. It was measured at 2.1 to
2.7 s on a road with 1,000 of the largest revisions. The reply is about 90 MB of JSON, or 130 MB if each
stake has a layer and a point, and 270 MB if every id and name needs escapes. Listing a full road failed
with 256 MB of memory, and worked with 512.

An upload reads every record at its places, so if those hold all 400,000, it takes over a second, while
other writes wait. These limits don't stop one account from filling the server's memory, so set a join
code, and give it only to people whom you trust.

## What's proved and what's tested

What's proved holds for every input, and `stet prove` checks it. What's only tested holds for the inputs
that `stet test --scripts` tries. The tests of the routes are in src/scenes/, by subject, and the
scripts in test/ run the built server at its limits.

The proofs are about the steps that a route calls. That each route gives them the right inputs, and
sends their answer, is only tested. The proofs also trust the store and the other libraries, and don't
rule out a request failing from a panic, or for lack of time, memory or disk.

### Proved

- **Heights.** A height is what the textbook's formulas give for the design's grades, curves and cross
  sections, less the layer's depth. For a point, it's taken at the point's exact offset. The height
  and that offset are each rounded once to the nearest millimeter, with halves going away from zero.
  There is a height unless the station is beyond the profile's ends or the design lacks the layer, and
  no design overflows it. The formulas are `exact_height` in src/design.stet and src/profile.stet,
  and `exact_offset` and `exact_rise` in src/sections.stet.
- **A stake.** It shows what its crew recorded, unchanged. It's to be revisited exactly when its
  marking or its distance is off by more than its tolerance, and the two errors say how far off they
  are. Without `round_mm`, its fresh marking and distance lead exactly to the design's layer and
  point. A stake off the design has no tolerance, no errors and nothing fresh to write.
- **Round figures.** `round_mm` changes only the fresh markings and distances, and never which stakes
  are listed or their order. Each figure goes to the nearest multiple, or stays exact, as described
  above. A `round_mm` of 1 changes nothing.
- **Marking afresh.** The fresh figures, round or not, are never too large to upload. A stake that's
  marked with them is good under the same design.
- **Merging.** The record with the later `recorded_at` at a place wins, even if a crew's clock was
  wrong, and a tie is settled as described above. The order of the records makes no difference.
- **Which stakes are listed.** There is one stake at each place whose latest saved record is a
  planting, and no other. Each has its heights under the revision that it was staked from and the
  current one, and is judged by the current tolerance for its layer. That's proved for a whole road
  and for an upload's reply. With `from_mm` or `to_mm`, finding the records in that part is only
  tested.
- **Revisits.** The stretches hold each stake to revisit once, and no other stake. They break only
  where a gap is too long, and always there. `off_design` has just the stakes that are off the design.
- **Uploads.** An upload saves each record as it was sent and nothing else, so a repeat adds nothing.
  Well-formed records are refused only for a reused id, a time too far ahead, an unpublished revision,
  a layer that the planting's revision lacks, or a road that has no room or no design.
- **Revisions.** A revision has to repeat the current one or have the next number, up to 1,000, and
  either way it's then the current design. A refusal or a repeat changes nothing. Beyond that, a
  well-formed design is refused only if its points or sections are out of order, or it has too few
  points, a curve that overlaps another or an end, or two layers of the same name. Which code a refusal
  has is only tested. A retry with an `idempotency-key` skips this step, and gets its first reply.
- **Room.** No road goes over 400,000 records, and no upload with a new place leaves it with over
  200,000. A repeat is never refused for lack of room. Nor is an upload at places that already have
  records, if it leaves the road with at most 400,000. It follows that no road has over 200,000
  standing stakes, but that is our own reasoning, and isn't proved.
- **Warnings.** An upload gets exactly the three kinds of warning described above, in the order sent and
  at most once for each record, and giving them changes nothing that's saved. No warning means that
  the record counts at its place, or one that comes after it in the upload does. If both of those are
  plantings, they're for the same layer and point.
- **Joining.** Nobody signs up without passing the check of the join code, which accepts only the same
  text, or anything if `JOIN_CODE` isn't set. That the check is given the setting and the body's
  `join_code` is only tested. The library can also make an account by an invitation. No route does
  that, but neither the proof nor package.stet rules it out.
- **Stored data.** No route changes or removes a record or a revision, publishing a revision adds no
  record, and a planting names a published revision that has its layer. Only a road's managers change
  its team, only its designers or managers publish, and only its crews or managers add records. These
  rules are also checked on every write.
- **Privacy.** Someone who isn't on a road's team is refused its team, designs, records, stakes and
  revisits. The refusal is the same whatever is stored, even if there is no such road, though its
  timing may differ. No route can look inside a road's stored data except for a signed-in member of
  its team. That leaves out the store's keys and indexes, which hold who is on each team, and each
  record's place, crew and id. That no route shows those to a stranger is only tested.
- **Your roads.** A page of `GET /roads` has at most 1,000 roads, however many teams others have put
  you on. That the pages have each of your roads once is only tested.

### Only tested

- The routes and their JSON agree with two models of the whole server. The fuller one compares every
  field of the stakes, the revisits, an upload's reply and the list of records.
- The textbook's formulas were written down rightly, since the same heights also match examples worked
  by hand and a separate model in fractions.
- The right records are fetched between `from_mm` and `to_mm`, and records are listed page by page.
- A bad `round_mm` is refused, one that's left out is 1, and an upload's reply isn't rounded.
- An `idempotency-key` makes no difference to an upload, and nor does the time zone of its records.
- A refused upload saves nothing, an acknowledged one survives crashes, power cuts and a full disk, and
  callers who act at once get a consistent answer.
- Signing in finds the right member, and logging out ends just that session.
- A stranger's or a former member's writes, repeated requests and list of roads show nothing of a road,
  and nor does a cursor on another road.
- A change of password shuts out the old one and every earlier token, despite crashes and callers who
  act at once. A refusal changes nothing, and guesses are slowed.
- A short join code stops the server before it makes any data, and the code is in no reply, log or
  file.
- Data from before there were layers and points still opens, and is judged as it was.
- The limits on members, roads and layers hold, and the largest design and upload are taken. A road
  with 400,000 records, plain or set back, still takes a repeat and lists its stakes and revisits.
