# Core Sampling Round

An HTTP service that shares out irreplaceable drill core. Researchers send sealed requests for
series of samples, and reviewers grade them. At closing, the service places cuts in grade order
around cracks and earlier sampling, and slides flexible ones to make room. The curator gets a cutting
list, and each researcher learns which samples moved or were refused.

## Running it

    stet build
    CURATOR_NAME=keeper CURATOR_PASSWORD='a long password' tmp/main

It listens on `HOST` and `PORT` (127.0.0.1:8080), and saves to the folder `DATA` (data). To add
another curator, start it with another name.

## A round from start to finish

```sh
api() { curl -s -X "$2" "127.0.0.1:8080$3" -H "Authorization: Bearer $1" --json "$4"; }
field() { python3 -c "import json, sys; print(json.load(sys.stdin)['$1'])"; }
account() { curl -s "127.0.0.1:8080/$1" -d "name=$2" -d 'password=a long password' | field token; }
keeper=$(account login keeper); ann=$(account join ann); rae=$(account join rae)

# The curator registers a core, opens a round on it and admits Ann.
core=$(api $keeper POST /cores '{"name": "Hole 7", "survey": {
  "top_mm": 1000, "bottom_mm": 2000, "width_mm": 60, "reserve_mm": 30,
  "missing": [{"top_mm": 1508, "bottom_mm": 1512}],
  "earlier_samples": [{"top_mm": 1580, "bottom_mm": 1640, "width_mm": 25}]}}' | field id)
round=/rounds/$(api $keeper POST /rounds '{"core": "'$core'", "title": "Spring"}' | field id)
api $keeper PUT /researchers/ann

proposal=$round/proposals/$(api $ann POST $round/proposals '{"title": "Pollen", "series": {
  "depth_mm": 1400, "spacing_mm": 100, "count": 3, "minimum": 2,
  "length_mm": 10, "width_mm": 20, "tolerance_mm": 5}}' | field id)

api $keeper POST $round/review
api $keeper PUT $round/reviewers/rae
api $rae PUT $proposal/grade '{"grade": 8}'
api $keeper POST $round/close

api $ann GET $proposal/result       # 1400 as requested, 1500 moved to 1498, and 1600 refused
api $keeper GET $round/cutting-list
```

All measures are whole millimeters, and a stretch includes its top but not its bottom. `depth_mm` is
the top of the first sample, and `spacing_mm` runs from top to top. Each sample may shift up or down
by `tolerance_mm`. Record a hairline crack as the millimeter that it lies in.

## Routes

A round is `open`, then `reviewing`, then `closed`. Errors look like `{"error": …, "message": …}`.
A write that repeats an `idempotency-key` header gets its first response.

| Route | Who | What it does |
|-|-|-|
| `POST /join`, `/login`, `/logout` | Anyone | The first two take a `name` and a `password`, and return a `token` |
| `PUT`, `DELETE /researchers/:name` | Curator | Lets a member propose, or stops them |
| `POST /cores` | Curator | Registers a core |
| `PUT /cores/:id` | Curator | Replaces its `name` and `survey`. Send the `revision` that you read |
| `GET /cores`, `/cores/:id` | Member | A list takes `limit`, and `from`, which is the last page's `next` |
| `GET /cores/:id/available` | Member | The width that's left to give, down the core |
| `POST /rounds` | Curator | Opens a round. A core has one at a time |
| `GET /rounds`, `/rounds/:id` | Member | Listed as cores are, with the newest first |
| `POST /rounds/:id/proposals` | Researcher | Takes a `title`, a `series` and an optional `purpose`, while open |
| `GET /rounds/:id/proposals`, `…/:id` | Member | Your own. From review on, curators and the round's reviewers see all |
| `DELETE /rounds/:id/proposals/:id` | Its author | Withdraws it, until closing |
| `POST /rounds/:id/review` | Curator | Ends submissions |
| `GET /rounds/:id/reviewers` | Curator | Lists the reviewers |
| `PUT`, `DELETE /rounds/:id/reviewers/:name` | Curator | Appoints or dismisses one, during review |
| `PUT /rounds/:id/proposals/:id/grade` | Reviewer | Takes a `grade` from 1 to 10, which is the best |
| `POST /rounds/:id/close` | Curator | Places the cuts, for good. Every proposal needs a grade |
| `GET /rounds/:id/proposals/:id/result` | Its author, curator | Each sample is `as_requested`, `moved` or `refused` |
| `GET /rounds/:id/cutting-list` | Curator | The cuts, by depth |

A core can be 2 km long and 1 m wide, with 5,000 gaps and 5,000 earlier samples. A round takes 200
proposals, 10 from each researcher, and has up to 20 reviewers. A series has up to 500 samples, whose
length and tolerance can each be 2 m. Full rounds closed in 2 to 9 seconds when we tried them.

## How cuts are placed

1. Proposals are served by mean grade, and the earlier one wins a tie.
2. A series gets each sample that fits, from the top down, with the cuts so far sliding within their
   tolerances to make room. A sample that fits is left out only if that gets the series to its
   minimum. If the minimum is out of reach, the series gets nothing.
3. Then, best grade first, each cut goes as near its requested depth as it can without costing
   anyone a sample. Of two depths that are as near, it takes the shallower.

Samples of one series keep their order and never overlap. Those of different series may lie side by
side. A refused sample has one of these reasons:

| Reason | Meaning |
|-|-|
| `missing_rock` | Every depth within its tolerance meets a gap or an end of the core |
| `archive_reserve` | Earlier sampling has left too little width above the reserve |
| `no_room` | It can't fit along with better-ranked cuts and the rest of its own series |
| `below_minimum` | Its series couldn't reach its minimum |
| `search_limit` | No way to fit it was found, but the search stopped before it ruled one out |

Packing is a hard problem, so each series gets the same fixed amount of search. That can run out where
dozens of series cross the same rock. Steps 2 and 3 may then miss the best answer, but the checks
below still apply.

## What's proved, checked and tested

**Proved**
- The safety check accepts a set of cuts exactly when none touches missing rock, runs off the core or
  takes the width below the reserve, counting the earlier cuts that it's given.
- No award can hold a sample that's outside its tolerance, or some samples but fewer than the
  minimum. Each cut that's made from an award has the size that was asked for.
- Ranking orders the scores that it's given by their exact mean, and then by submission.
- The function that shows proposals gives one only to its author, or, once submissions have ended,
  to a curator or one of the round's reviewers. Only the author and curators get the author's name,
  or the result. Apart from the store's own rules, the only other code that can open a sealed row
  needs a curator.

**Checked on every closing or change**
- The planner itself isn't proved. Each plan has to pass the safety check and become valid awards,
  and the store checks it again, against the saved proposals and earlier rounds. Otherwise nothing is
  saved, and the round stays in review.
- Rounds only move forward, and what one granted never changes. Nobody edits a proposal, grades for
  someone else or reviews a round that they compete in.

**Only tested**
- That the planner follows the three steps above, so that nobody loses a sample to a worse grade. It's
  compared with a search of every arrangement, on 8,000 small rounds. The reasons for refusals have
  only examples.
- Gathering the grades and the earlier rounds' cuts, who sees which grades, and what the routes send,
  including the cutting list. A script checks the lists of full-size rounds against the spec.
- That a closing happens once, and is kept, through races, crashes and disk faults.
