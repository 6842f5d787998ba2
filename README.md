# Core Sampling Round

This is an HTTP service that helps a core library share out irreplaceable drill core, when many
researchers want slices of the same few centimeters. A part of the core's width, the archive reserve,
is never given out.

The library's curator opens a round on a core. Researchers send sealed proposals, each for a series of
samples, and reviewers grade them. When the round closes, the service places cuts in grade order around
cracks and earlier sampling, and slides flexible ones to make room. The curator gets a cutting list, and
each researcher learns which samples moved or were refused. Each cut is then followed until it's sawn or
cancelled, and a cancellation can be taken back.

## Running it

Build the server, and start it with a name and a password for the first curator.

    stet build
    CURATOR_NAME=keeper CURATOR_PASSWORD='a long password' tmp/main

It listens on `HOST` and `PORT` (127.0.0.1:8080), and saves to the folder `DATA` (data). To add
another curator, start it with another name. Data from before cuts had states opens with every cut
pending, but going back to that version then takes a backup.

Only one server can use a folder at a time. A write gets 507 if the data can't grow, and 503 if the
folder is replaced while it's in use. A data file that has been cut short is refused after a clean stop.
After a crash, the server takes that for a torn write, logs one line and starts without the lost changes.

## A round from start to finish

Start the server as above, on an empty folder. Then paste these commands into another shell, in order.
They need Python 3, and curl 7.82 or later. The comments show each reply, wrapped to fit and with `…`
for an id. A command that has no such comment prints nothing.

First define three helpers, and log in. Keeper is the curator, Ann is a researcher and Rae will review.

```sh
api() { curl -s -X "$2" "127.0.0.1:8080$3" -H "Authorization: Bearer $1" --json "$4" | awk NF; }
field() { python3 -c "import json, sys; print(json.load(sys.stdin)['$1'])"; }
account() { curl -s "127.0.0.1:8080/$1" -d "name=$2" -d 'password=a long password' | field token; }
keeper=$(account login keeper); ann=$(account join ann); rae=$(account join rae)
```

The curator registers a core, opens a round on it and admits Ann. The core has a crack at 1508, and an
earlier sample has left little to give from 1580 to 1640.

```sh
core=$(api $keeper POST /cores '{"name": "Hole 7", "survey": {
  "top_mm": 1000, "bottom_mm": 2000, "width_mm": 60, "reserve_mm": 30,
  "missing": [{"top_mm": 1508, "bottom_mm": 1512}],
  "earlier_samples": [{"top_mm": 1580, "bottom_mm": 1640, "width_mm": 25}]}}' | field id)
round=/rounds/$(api $keeper POST /rounds '{"core": "'$core'", "title": "Spring"}' | field id)
api $keeper PUT /researchers/ann
```

Ann asks for samples at 1400, 1500 and 1600. She needs at least two, and each may shift by 5 mm.

```sh
proposal=$(api $ann POST $round/proposals '{"title": "Pollen", "series": {
  "depth_mm": 1400, "spacing_mm": 100, "count": 3, "minimum": 2,
  "length_mm": 10, "width_mm": 20, "tolerance_mm": 5}}' | field id)
```

The curator ends submissions and appoints Rae. Once Rae has graded the proposal, the round can close.

```sh
api $keeper POST $round/review
# {"id":"…","core":"…","title":"Spring","stage":"reviewing"}
api $keeper PUT $round/reviewers/rae
api $rae PUT $round/proposals/$proposal/grade '{"grade": 8}'
api $keeper POST $round/close
# {"id":"…","core":"…","title":"Spring","stage":"closed"}
```

Ann learns that her second sample moved up to miss the crack, and that her third would have gone into
the reserve.

```sh
api $ann GET $round/proposals/$proposal/result
# {"title":"Pollen","granted":2,"samples":[
#   {"sample":1,"requested_top_mm":1400,"status":"as_requested","top_mm":1400,"shift_mm":0,
#     "state":"pending"},
#   {"sample":2,"requested_top_mm":1500,"status":"moved","top_mm":1498,"shift_mm":-2,
#     "state":"pending"},
#   {"sample":3,"requested_top_mm":1600,"status":"refused","reason":"archive_reserve"}]}
```

The curator records that the first cut has been sawn, and the cutting list shows what's left to do.

```sh
api $keeper POST $round/cuts/saw '{"cuts": [{"proposal": "'$proposal'", "sample": 1, "top_mm": 1400}]}'
api $keeper GET $round/cutting-list
# {"core":"…","cuts":[
#   {"top_mm":1400,"bottom_mm":1410,"width_mm":20,"researcher":"ann","proposal":"…","sample":1,
#     "state":"sawn"},
#   {"top_mm":1498,"bottom_mm":1508,"width_mm":20,"researcher":"ann","proposal":"…","sample":2,
#     "state":"pending"}]}
```

All measures are whole millimeters, and a stretch includes its top but not its bottom. `depth_mm` is
the top of the first sample, and `spacing_mm` runs from top to top. Each sample may shift up or down
by `tolerance_mm`. Record a hairline crack as the millimeter that it lies in.

## Accounts

Anyone may sign up, but only those whom a curator has admitted may ask for rock. Accounts have these
limits:
- Nobody vouches for a name. It goes to whoever signs up first, and may look just like another's, so
  ask a person which name is theirs before you admit or appoint it.
- Signing up with a name that has an `@` gets 400 `bad_name`, since we can't tell whose address it is.
  `CURATOR_NAME` may have one. Anyone who already signed up with an address can still log in, but needs
  another name to be admitted or appointed.
- Nobody can change or reset a password, not even by starting the server with a new `CURATOR_PASSWORD`.
- No curator can remove another, and no account can be renamed or deleted.
- A name has up to 64 bytes, and its case doesn't count. A password needs 8 characters, and can't be a
  well-known one.
- A login lasts up to 30 days. An account keeps only 20 tokens, so a further login ends the one that has
  gone unused longest. A script that logs in on each run can sign you out in that way.

If a password leaks, start the server with `LOCK_OUT` set to that account's name, whatever its role.
Before any request is served, its tokens stop working, and logging in to it gets 403 `shut_out`. **That
can't be undone,** and lasts through later starts without the setting. Its name stays taken, and its
proposals, grades and cuts stand. If no account has the name, the server says so and doesn't start.
To replace your only curator, set a new `CURATOR_NAME` too.

## Routes

A round is `open`, then `reviewing`, then `closed`. Cores and rounds are never deleted. Errors look like
`{"error": …, "message": …}`.

A write that repeats an `idempotency-key` header gets its first response, except on `/join`, `/login`
and `/logout`. A repeated `/join` gets 409 `taken`, a repeated `/login` makes another token, and a repeated
`/logout` gets 401.

| Route | Who | What it does |
|-|-|-|
| `POST /join`, `/login`, `/logout` | Anyone | The first two take a `name` and a `password`, and return a `token` |
| `PUT`, `DELETE /researchers/:name` | Curator | Lets a member propose, or stops them |
| `POST /cores` | Curator | Registers a core |
| `PUT /cores/:id` | Curator | Replaces its `name` and `survey`. Send the `revision` that you read |
| `GET /cores`, `/cores/:id` | Member | A list takes `limit`, and `from`, which is the last page's `next` |
| `GET /cores/:id/available` | Member | The width that's left to give, down the core |
| `POST /rounds` | Curator | Opens a round. A core has one at a time |
| `GET /rounds`, `/rounds/:id` | Member | Listed as cores are, with the newest first |
| `POST /rounds/:id/proposals` | Researcher | Takes a `title`, a `series` and an optional `purpose`, while open |
| `GET /rounds/:id/proposals`, `…/:id` | Member | Your own. Curators see all from review on, and the round's reviewers until it closes |
| `DELETE /rounds/:id/proposals/:id` | Its author | Withdraws it, until closing |
| `POST /rounds/:id/review` | Curator | Ends submissions |
| `GET /rounds/:id/reviewers` | Curator | Lists the reviewers |
| `PUT`, `DELETE /rounds/:id/reviewers/:name` | Curator | Appoints or dismisses one, during review |
| `PUT /rounds/:id/proposals/:id/grade` | Reviewer | Takes a `grade` from 1 to 10, which is the best |
| `POST /rounds/:id/close` | Curator | Places the cuts, once grading is done |
| `GET /rounds/:id/proposals/:id/result` | Its author, curator | Each sample is `as_requested`, `moved` or `refused` |
| `GET /rounds/:id/cutting-list` | Curator | The pending and sawn cuts, by depth |
| `POST /rounds/:id/cuts/saw` | Curator | Records cuts as sawn |
| `POST /rounds/:id/cuts/cancel` | Curator | Gives cuts up, and frees their rock |
| `POST /rounds/:id/cuts/restore` | Curator | Makes cancelled cuts pending again |
| `POST /rounds/:id/cuts/relocate` | Curator | Moves spoiled cuts, and returns how many it `moved` |

Closing gets 409 `ungraded` while a proposal has no grade at all, and then 409 `still_grading`, which
names a reviewer, until every appointed reviewer has graded every proposal. If your panel divides the
proposals, send `{"partly_graded": true}` to waive the second. Otherwise it needs no body.

A core can be 2 km long and 1 m wide, with 5,000 gaps and 5,000 earlier samples. A round takes 200
proposals, 10 from each researcher, and has up to 20 reviewers. A series has up to 500 samples, whose
length and tolerance can each be 2 m. Full rounds closed in 2 to 12 seconds when we tried them,
and were relocated in under a second.

## How cuts are placed

1. Proposals are served by mean grade, and the earlier one wins a tie.
2. A series gets each sample that fits, from the top down, with the cuts so far sliding within their
   tolerances to make room. A sample that fits is left out only if that gets the series to its
   minimum. If the minimum is out of reach, the series gets nothing.
3. Then, best grade first, each cut goes as near its requested depth as it can without costing
   anyone a sample. Of two depths that are as near, it takes the shallower.
4. Last, any cut that has a free spot nearer its depth moves there, until none has. This takes no
   search, so it always finishes.

Samples of one series keep their order and never overlap. Those of different series may lie side by
side. A refused sample has one of these reasons:

| Reason | Meaning |
|-|-|
| `missing_rock` | Every depth within its tolerance meets a gap or an end of the core |
| `archive_reserve` | Earlier sampling has left too little width above the reserve |
| `no_room` | It can't fit along with better-ranked cuts and the rest of its own series |
| `below_minimum` | Its series couldn't reach its minimum, however cuts were slid |
| `search_limit` | No way to fit it, or to get its series to the minimum, was found, but the search stopped before it ruled one out |

The first two come before the others. If they alone leave a series short, its other samples are
`below_minimum`, whether or not there was room for them.

Packing is a hard problem, so each series gets the same fixed amount of search. **That can run out
for a single long series, and usually does when ten cover the same rock.** Steps 2 and 3 may then
miss the best answer, but all that's proved or checked below still holds. If more of a series' samples
fit with no other cut moved than its search found, and they reach its minimum, it gets those instead.

When the search runs out in step 2, a whole series can be refused for `search_limit`, and a worse grade
can then get rock that it wanted. When it runs out in step 3, cuts may lie further from their depths than
they had to, and no reply says so.

We drew rounds whose series each run the length of 1.5 m of core with 33 mm to give. Samples were 5
to 20 mm long and 8 to 16 mm wide, every 10 to 100 mm, with tolerances of up to 20 mm.

| Series in a round | Rounds with a `search_limit` | Samples refused for it | Samples granted |
|-|-|-|-|
| 4 | 2 of 100 | 228 of 13,763 | 13,465 |
| 10 | 31 of 40 | 1,822 of 13,763 | 10,552 |

Other such draws gave other figures. With twenty times the search, 19 of these 40 rounds of ten gave
some series a different number of samples, usually more.

## Sawing, cancelling and restoring

Each granted cut has a `state`, on the cutting list and in the result. It starts as `pending`, and can
become `sawn` or `cancelled`. The four routes under `cuts` need a closed round, and work while the
core's next round is under way.

A cut's width counts as taken from the moment of closing, whether or not it's ever sawn. A sawn cut never
changes again. A cancelled one leaves the list, and its width is free at once. In the result it keeps its
`status`, its last depth and any `original_top_mm`, but counts toward neither `granted` nor the minimum.
Refused samples stay refused.

A cancelled cut can be restored at any time, as long as its spot is still sound and free. It comes back
at the depth that its result shows, and is then like any other pending cut. It has no claim on rock that
another cut has taken since, whatever their grades.

**Try relocating a spoiled cut before you cancel it.** A cancelled cut is never relocated, and can't be
restored while its spot is spoiled, even if it was already spoiled when it was cancelled. So a series that
needs it for its minimum is lost, even with sound rock within its tolerance.

These three routes take `{"cuts": [{"proposal": …, "sample": …, "top_mm": …}, …]}`, and change all of
those cuts or none. A request gets the first of these errors that applies to any of them:

| Error | Meaning |
|-|-|
| 400 | It has no cuts, more than 1,000, or a sample twice |
| 404 | This round didn't grant the sample |
| 409 `not_pending` | A cut to be sawn or cancelled isn't pending |
| 409 `not_cancelled` | A cut to be restored is pending or sawn |
| 409 `cut_moved` | `top_mm` isn't where the cut now lies |
| 409 `cut_in_conflict` | A cut to be sawn has a `conflict` |
| 409 `below_minimum` | Cancelling or restoring would leave a series with a pending cut, but fewer pending and sawn cuts than its minimum. All of its pending cuts can always be cancelled together |
| 409 `out_of_order` | A restored cut would overlap or cross another of its series, since one of them has been relocated |
| 409 `cut_in_conflict` | A restored cut would meet missing rock or the reserve, by today's survey, with every round's cuts and the others that are being restored |

## If the core is surveyed again

Leave this service's own cuts out of `earlier_samples`, since they already count as taken. After its
other errors, replacing a survey gets 409 `already_counted` if it adds an entry with just the top, bottom
and width of a cut that any round has sawn from that core. An entry that the saved survey has can stay,
even if it's just like a sawn cut, but a second copy of it is refused, since that would count the cut twice.
**Only an exact match is caught.** Any other overlap counts as separate rock, so a cut still counts twice
if it's measured a millimeter off, merged with its neighbor, or listed before it's recorded as sawn.

A pending cut that shouldn't be sawn has a `conflict`, both on the cutting list and in its researcher's
result. Any other sample has no such field.

| Conflict | Meaning |
|-|-|
| `missing_rock` | The cut meets a gap or an end of the core |
| `archive_reserve` | With every round's pending and sawn cuts, too little width would be left there |
| `below_minimum` | It has neither, but its series' sawn cuts and those with neither don't reach its minimum |

The marks follow today's survey, so correcting it clears them. A marked sample keeps its `status` and
its depth, and still counts as `granted` and as taken, until the curator cancels or relocates it.

Relocating makes one pass through the series, in closing's order.
1. At a series' turn, its spoiled cuts are the pending ones that have `missing_rock` or `archive_reserve`.
   As many of them move to free spots as can move together. The rest stay, and no other cut moves. A spot
   is free if it's within tolerance, and clear of missing rock and the reserve, with every round's other
   cuts where they then lie. The series keeps its order without overlapping, counting the cuts that stay.
2. Among ways that move as many, the earliest sample where they differ decides. Moving beats staying,
   then nearer its requested depth, then shallower.
3. If a series would still be below its minimum at the end of its turn, none of its cuts move.

The better grade has the first choice of spots, but no right to stay. If two cuts side by side are spoiled,
and moving either would clear both, it's the better-graded one that moves.

The list, the result and the available width follow the new depth. While a cut lies elsewhere than
closing put it, its line and its sample also have `original_top_mm`, the depth that closing gave it.

## What's proved, checked and tested

In short, SPEC.md's three rules are proved of everything that any route saves.
1. **No cut overlaps missing rock or takes the width below the archive reserve.** That's by the survey of
   the moment when the cut is granted, moved or restored. If a later survey spoils a pending cut, it's
   proved that the cut is marked, and that sawing leaves it alone.
2. **Every granted sample lies within its tolerance, in whole millimeters,** even after it's relocated.
3. **A series that can't reach its minimum takes no rock at closing.** Later, it has pending cuts only
   while they and its sawn cuts reach the minimum. Cuts that are already sawn stay taken.

The search that places the cuts at closing isn't proved, so there the three rules are checked on every
call, by proved checks, and nothing is saved if one fails. That the search finds the best arrangement is
only tested, and it can miss that in a crowded round.

The proofs trust the store library and the curator's survey. None says that a request is accepted or
finishes, or covers sign-in, who is made a curator or a researcher, or the reading and writing of JSON.

The first list holds whatever a route does. The others are about the code that the routes call. That
each route calls the right code, and sends its answer, is only tested.

**Proved of every route, including any that's added later**
- A round only moves forward, by a curator, so it closes once. Samples are granted or refused only as
  it closes, and the record of that is never changed or removed.
- Only a curator surveys a core, and none is removed. A survey that's replaced never gains an earlier
  sample with just the top, bottom and width of a cut that has been sawn from that core.
- After closing, only a curator changes a cut. A sawn cut never moves and is never cancelled, and a
  refused sample stays refused. A cancelled cut can only become pending again, at the same depth.
- Every cut stays within its tolerance, and a series' pending and sawn cuts stay in order without
  overlapping. A series has a pending cut only while its pending and sawn cuts reach its minimum.
- Nobody edits a proposal. A researcher adds their own while the round is open, and only they withdraw
  it, before it closes.
- Wherever a change takes more rock, the survey of that moment has rock there, and the whole reserve is
  left after the earlier samples and every round so far. A later survey can still spoil a cut.
- No code asks the accounts library to undo a lock-out, and no route has the permission that it takes
  to change another curator's account. That the library keeps a locked-out account out is only tested.
- These three are proved only if the saved data already obeys them, as a new store does. Data from an
  older version isn't checked for them when it's opened.
  - Each proposal in a closed round has a result, which is its author's and on its terms. No other
    proposal has one.
  - Nobody reviews a round that they compete in. Only its reviewer sets a grade, during review. It's
    deleted just when that reviewer is dismissed or the proposal is withdrawn.
  - The rock that a round has taken is exactly its pending and sawn cuts, so a sawn cut always counts
    as taken. This one is also checked whenever a round's cuts change.

**Proved of a closing**
- Every appointed reviewer has graded every proposal at the moment that it's saved, unless it's told
  `partly_graded`. Reading that from the request is only tested.
- A series gets at least its minimum, or nothing. Its cuts have the size that was asked for, lie within
  its tolerance, and are in order without overlapping.
- Each proposal is served once, by the exact mean of its grades. A tie goes to the lower id. That ids
  follow the order of submission is only tested.
- A closing counts the cuts of every earlier round on the core, and takes just the width of the cuts
  that it grants.
- Proposals with a worse grade make no difference to which of your samples are granted, or to the
  reasons for the others, even when a search runs out. They can change your depths. And if a sample
  is refused for `search_limit`, a worse grade may get rock that a longer search would have found
  for it.
- A series that's told `search_limit` still gets as many samples as fit with no other cut moved, if
  that's its minimum or more. This is proved in full for the best-ranked series. For the others, it's
  proved of the planner's own record of the free rock, and that record is only tested.

**Proved of sawing, cancelling, restoring and relocating**
- Sawing never changes a cut that has a `conflict`.
- Sawing and cancelling change only pending cuts, and take no more rock anywhere.
- Restoring makes the cancelled cuts that it names pending, moves no cut, and changes no other.
- Relocating changes only pending cuts that met missing rock or the reserve when it began, and each
  of those that moves ends up with neither. It gives no cut either of those conflicts, and its moves
  keep each series in order.

**Proved of what's shown**
- The cutting list has one line for each pending or sawn cut and no others, in order of depth, each
  with its own rock, researcher, proposal, sample number, state and any original depth. A result shows
  each sample's depth and state or why it was refused, and how many are pending or sawn.
- A line and its sample in the result both have just the `conflict` that the table above gives, by
  today's survey. A sawn or cancelled cut has none. A series has unmarked pending lines only if they
  and its sawn lines reach its minimum.
- A proposal is shown only to its author, to a curator once submissions have ended, and to the round's
  reviewers while it's in review. Only the author and curators get the author's name, or the result.
  Anyone but a curator sees only the grades that they gave.
- If a proposal is sealed from you, what it says makes no difference to what `GET …/proposals`,
  `…/proposals/:id` or `…/result` tells you, even in an error, except through the rock that it's
  given at closing. A list has just the proposals that you could read one at a time.
- Any other code that reads a proposal or a result needs a curator, and a round that's no longer open.
  The one exception is the store's own checks, which show nobody what they read.

**Checked on every closing**

The search's plan is checked against each series' terms and the rules below, and those checks are
proved. If one fails, nothing is saved, and the round stays in review.
What's promised above about a closing's rock, tolerances and minimums rests on these checks.
- No cut touches missing rock, runs off the core or takes the width below the reserve.
- No cut could lie nearer its requested depth while every other cut stays where it is and its series
  keeps its order. Rounds that closed before this check was added keep the depths that they were given.
- Every refusal but `search_limit` stands up, judged as if no proposal had a worse grade:
  - A sample is refused for `missing_rock` or `archive_reserve` only when that's so, and then for no
    other reason.
  - A `no_room` sample has no free spot within its tolerance, with the better-ranked cuts and the rest
    of its series where they ended up.
  - `below_minimum` is given only in a series that gets nothing, and that couldn't reach its minimum
    around the better-ranked cuts, where they ended up.
- No other series that could reach its minimum in that way gets nothing, unless it's told
  `search_limit`. The best-ranked series gets rock whenever the core can give it its minimum, even if
  its search runs out.

The store then checks the cuts again, against the saved proposals, the survey and earlier rounds. It
also checks every other change against the rules on rounds, proposals, grades and cuts.

**Only tested**
- That sliding cuts couldn't have made room for a refused sample, or brought a cut nearer its depth
  as step 3 says. Samples, depths and reasons are compared with a search of every
  arrangement, on 8,000 small rounds. On 4,000 more, the planner's search is stopped early, and no
  arrangement may disprove a `no_room` or a `below_minimum`.
- How often the search runs out. A test fails if any figure in the table above gets worse, or if
  asking for more samples in free rock changes what a series gets of contested rock.
- That valid requests are accepted and saved as they were sent, that the planner's plans pass the
  checks, and that the width that's shown as available is right. A script checks the cutting lists of
  full-size rounds against the spec.
- That relocating moves as many cuts as it can, to the right spots and in order of grade, and leaves a
  short series alone. It's compared with a slow model on over 16,000 passes. The script checks that it
  takes no longer than closing.
- That sawing makes just the named cuts `sawn`, that cancelling makes just those `cancelled`, and which
  error a request gets.
- That a restoration is refused only for the errors above. It's compared with a slow model on 2,000
  small rounds.
- That no other reply gives away what a proposal asks for, at any stage, or what grade it got. Once a
  round closes, the available width and your own result do show where rock went, but not to whom.
- That once a round has closed, no route answers a member differently for having reviewed it.
- That a closing or a change to cuts happens once, and is kept, through races, crashes and disk faults.
- That a survey gets `already_counted` only for an exact match with a sawn cut.
- That `LOCK_OUT` shuts an account of any role out of every route, through restarts and power failures.
- That every name that can sign up can be admitted, appointed and dismissed. 300 odd names are drawn.
- That an account keeps 20 tokens, and what a repeated idempotency key gets.
