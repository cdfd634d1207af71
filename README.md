# Waivers That Lean Together

A risk committee's HTTP service for temporary policy exceptions. A waiver switches one control off on
some systems for some days, provided that one set of substitute controls is operating on all of them.
The service follows those substitutes across time. It suspends a waiver on the days that it has no
complete set, finds circular reliance, counts back-to-back waivers as one, and shows the committee
what a request would do before the vote. NOTES.md has the choices made where SPEC.md is silent.

## Running it

    stet build
    ADMIN_NAME=root ADMIN_PASSWORD='a long password' tmp/main

It listens on `HOST`:`PORT` (127.0.0.1:8080) and keeps its data in `DATA` (data/). In another shell,
with curl and GNU date, set up a small bank:

```sh
api() { curl -s -X "$2" "127.0.0.1:8080$3" ${1:+-H "Authorization: Bearer $1"} ${4:+--json "$4"}; echo; }
field() { grep -o "\"$1\":\"[^\"]*" | head -1 | cut -d'"' -f4; }
root=$(api '' POST /login '{"name":"root","password":"a long password"}' | field token)
hire() {
  joined=$(api '' POST /join '{"name":"'$1'","password":"another long password"}')
  api $root PUT /people/$(echo "$joined" | field id)/role '{"role":"'$2'"}' >&2
  echo "$joined" | field token
}
ann=$(hire ann requester); tess=$(hire tess tester); cy=$(hire cy committee)

api $root PUT /systems/cards '{"title":"Card payments","department":"retail"}'
for control in mfa alerts review; do
  api $root PUT /controls/$control '{"title":"'$control'","max_days":90}'
  api $tess POST /systems/cards/controls/$control/tests '{"passed":true}'
done

ask() {  # the control, its sets of substitutes, and the number of days until the last
  api $ann POST /waivers '{"title":"Skip '$1'","control":"'$1'","systems":["cards"],"risk":30,
    "first_day":"'$(date -u +%F)'","last_day":"'$(date -u -d "+$3 days" +%F)'","substitutes":'$2'}' | field id
}
first=$(ask mfa '[["alerts"]]' 30)
api $cy POST /waivers/$first/votes '{"choice":"approve"}'    # in_force

circle=$(ask alerts '[["mfa"]]' 10)
api $cy POST /waivers/$circle/votes '{"choice":"approve"}'   # refused: circle

second=$(ask alerts '[["review"]]' 10)
api $cy GET /waivers/$second/assessment                      # undermines the first; retail goes 30 to 60
api $cy POST /waivers/$second/votes '{"choice":"approve"}'
api $ann GET /waivers/$first/footing                         # suspended for 11 days, then in force
```

## Routes
Anyone can sign up, and sees nothing until an admin gives them a role: `requester`, `tester`,
`committee` or `admin`. Each of those may read everything and request a waiver. The role `outsider`
takes access away again.

| Route | Who | Body, or what it gives |
|-|-|-|
| `POST /join`, `POST /login` | anyone | `name`, `password`. Gives the bearer `token` |
| `POST /logout`, `PUT /password` | signed in | `old_password`, `password` for the second |
| `PUT /people/:id/role` | admin | `role` |
| `PUT /controls/:id` | admin | `title`, `max_days` |
| `PUT /systems/:id` | admin | `title`, `department` |
| `POST /systems/:system/controls/:control/tests` | tester | `passed`, and optionally `day` and `note` |
| `POST /waivers` | any role | `title`, `control`, `systems`, `first_day`, `last_day`, `risk` (1 to 100), `substitutes` (a list of sets of controls), and optionally `reason` |
| `POST /waivers/:id/votes` | committee | `choice` (`approve` or `reject`), and optionally `note` |
| `POST /waivers/:id/withdraw` | its requester | Takes back a pending request |
| `POST /waivers/:id/end` | its requester, committee | Ends an approved waiver early |
| `GET /waivers/:id`, `GET /waivers/:id/votes` | any role | Its terms and status, and its votes and tally |
| `GET /waivers/:id/assessment` | any role | For a pending request: objections, its footing, its runs toward the maximum duration, circles, the waivers that it undermines, and each department's peak with and without it |
| `GET /waivers/:id/footing` | any role | For an approved waiver: its days in force and suspended, and each outage of a substitute |
| `GET /circles`, `GET /exposure` | any role | From today on, or for `?first_day=` and `?last_day=` |
| `GET /people`, `/controls`, `/systems`, `/waivers`, `…/tests` | any role | `items` and `next`, which is the following page's `?cursor=`. `?limit=` is at most 200, and waivers take `?status=` |

A status is `pending`, `lapsed`, `withdrawn`, `rejected`, `scheduled`, `in_force`, `suspended`,
`expired` or `ended`. A vote to approve gets 409 while there's an objection: `too_long`, `circle` or
`no_footing`. A write that repeats an `idempotency-key` header gets the first reply.

## What's proved
These hold for every input of the functions that decide. Finding those inputs in the store, and acting
on the answers, is only tested.
- A waiver is in force on exactly those of its days when every substitute in one of its sets passed its
  latest test and isn't waived. It's suspended on all the others (src/footing.stet).
- A waiver is never in force on a day when each of its sets has a waived control, so waivers can't hold
  each other up in a circle (src/footing.stet).
- A request that would be part of an unbroken stretch of waived days longer than the maximum is found
  too long, however the other waivers are cut up, and no other request is (src/duration.stet).
- A peak is the highest total of risk on any day of the period, and its day is the first with that
  total (src/exposure.stet).
- A count of votes approves exactly when the committee members who back the request outnumber the
  rest, leaving out the requester (src/tally.stet).

## What's checked on every change
The store refuses a change that rewrites a waiver's terms, a decision or a test's result, that lets the
wrong role vote or record a test, that has someone vote on their own request, or that approves a waiver
without a majority or past the maximum duration (src/state.stet).

## What's only tested
- Finding circles, the objections, whom a request undermines and each department's share of the
  waivers, all against a day-by-day model of the whole service (src/model.tests).
- The causes of outages, who may call each route, votes that race, and crashes and disk failures.
- The largest request, on the built program (test/run.stet).

Measured by hand, each route answered within half a second with 12,000 approved waivers on 1,000
systems, and within four seconds with 600 waivers of the largest size tangled in circles. If another
write lands while such a search for circles runs, the vote may get 422 `over_cpu`. Nothing is saved
then, and it can be sent again.
