# Waivers That Lean Together

A risk committee's HTTP service for temporary policy exceptions. A waiver switches one control off on
some systems for some days, provided that one set of substitute controls is operating on all of them.
The service follows those substitutes across time. It suspends a waiver on the days that it has no
complete set, finds circular reliance, counts waivers as one until there's a full break between them,
and shows the committee what a request would do before the vote. If a control has `pass_days`, its
passes go stale, and testers get a list of the tests that are due. A waiver that's ended by mistake can
be reinstated that day, unless the committee makes the end final. NOTES.md has the rules that SPEC.md
doesn't give.

## Running it

    stet build
    ADMIN_NAME=root ADMIN_PASSWORD='a long password' tmp/main

It listens on `HOST`:`PORT` (127.0.0.1:8080) and keeps its data in `DATA` (data/). In another shell,
with curl and GNU date, set up a small bank:

```sh
api() { curl -s -X "$2" "127.0.0.1:8080$3" ${1:+-H "Authorization: Bearer $1"} ${4:+--json "$4"}; echo; }
field() { grep -o "\"$1\":\"[^\"]*" | head -1 | cut -d'"' -f4; }
root=$(api '' POST /login '{"name":"root","password":"a long password"}' | field token)
hire() {
  joined=$(api '' POST /join '{"name":"'$1'","password":"another long password"}')
  api $root PUT /people/$(echo "$joined" | field id)/role '{"role":"'$2'"}' >&2
  echo "$joined" | field token
}
ann=$(hire ann requester); tess=$(hire tess tester); cy=$(hire cy committee)

api $root PUT /systems/cards '{"title":"Card payments","department":"retail"}'
for control in mfa alerts review; do
  api $root PUT /controls/$control '{"title":"'$control'","max_days":90}'
  api $tess POST /systems/cards/controls/$control/tests '{"passed":true}'
done

ask() {  # the control, its sets of substitutes, and the number of days until the last
  api $ann POST /waivers '{"title":"Skip '$1'","control":"'$1'","systems":["cards"],"risk":30,
    "first_day":"'$(date -u +%F)'","last_day":"'$(date -u -d "+$3 days" +%F)'","substitutes":'$2'}' | field id
}
first=$(ask mfa '[["alerts"]]' 30)
api $cy POST /waivers/$first/votes '{"choice":"approve"}'    # in_force

circle=$(ask alerts '[["mfa"]]' 10)
api $cy POST /waivers/$circle/votes '{"choice":"approve"}'   # refused: circle

second=$(ask alerts '[["review"]]' 10)
api $cy GET /waivers/$second/assessment                      # undermines the first; retail goes 30 to 60
api $cy POST /waivers/$second/votes '{"choice":"approve"}'
api $ann GET /waivers/$first/footing                         # suspended for 11 days, then in force

api $root PUT /controls/alerts '{"title":"alerts","max_days":90,"pass_days":365}'
api $tess GET /tests-due                                     # alerts, on the day after its waiver
```

**If an admin's account is lost or stolen,** restart the server with a new `ADMIN_NAME`, which no
account has, and a new `ADMIN_PASSWORD`. Log in as that admin, and make the old one an `outsider`. Then
go through `GET /people`, since a thief may have given out roles, and any other admin could remove the
new one. Each `ADMIN_NAME` works once, so restarting with an old one brings nobody back.

## Routes
Anyone can sign up, and sees nothing until an admin gives them a role: `requester`, `tester`,
`committee` or `admin`. Each of those may read everything, and all but a tester may request a waiver.
The role `outsider` takes access away again, even from another admin. Nobody changes their own role.

| Route | Who | Body, or what it gives |
|-|-|-|
| `POST /join`, `POST /login` | anyone | `name`, `password`. Gives the bearer `token` |
| `POST /logout`, `PUT /password` | signed in | `old_password`, `password` for the second |
| `PUT /people/:id/role` | admin | `role` |
| `PUT /controls/:id` | admin | `title`, `max_days`, and optionally `min_break_days` (at first 30) and `pass_days` (at first null). Each of those is 1 to 3,650, and is kept if it's left out |
| `PUT /systems/:id` | admin | `title`, `department` |
| `POST /systems/:system/controls/:control/tests` | tester | `passed`, and optionally `day` and `note`. A pass that could hold up the tester's own waiver gets 403 `own_waiver` |
| `POST /waivers` | any role but tester | `title`, `control`, `systems`, `first_day`, `last_day`, `risk` (1 to 100), `substitutes` (a list of sets of controls), and optionally `reason` |
| `POST /waivers/:id/votes` | committee | `choice` (`approve` or `reject`), and optionally `note` |
| `POST /waivers/:id/withdraw` | its requester | Takes back a pending request |
| `POST /waivers/:id/end` | its requester, committee | Ends an approved waiver early. The end is *open* for the rest of that day, unless a member other than its author ends the waiver too, which makes it final |
| `POST /waivers/:id/reinstate` | whoever ended it, if they still could | Takes that end back with no new vote. It gets 409 `not_ended`, `too_late` once the end isn't open, or `too_long` |
| `GET /waivers/:id`, `GET /waivers/:id/votes` | any role | Its terms, status, `end_confirmed` (who made its end final, and when) and `reinstatements` (who `ended` and `reinstated` it each time, and when), and its votes and tally |
| `GET /waivers/:id/assessment` | any role | For a pending request: objections, its footing, its runs toward the maximum duration, the circles that it would be in or cause, the waivers that it undermines, each department's peak with and without it, and the `tests_due` that would name it or be for its own control. Like a vote to approve, it goes as if every open end had been taken back, and lists those waivers as `open_ends`. To have one left out, make its end final or wait a day |
| `GET /waivers/:id/footing` | any role | For an approved waiver: its days in force and suspended, and each outage of a substitute |
| `GET /circles`, `GET /exposure` | any role | From today on, or for `?first_day=` and `?last_day=` |
| `GET /tests-due` | any role | Each test that an approved waiver will need, the day it's `due`, its `cause`, and when each of its `waivers` would be suspended if no more results were recorded. It's paged like the lists below, and `?last_day=` keeps those due by then |
| `GET /people`, `/controls`, `/systems`, `/waivers`, `…/tests` | any role | `items` and `next`, which is the following page's `?cursor=`. `?limit=` is at most 200, and waivers take `?status=` |

A result has no time of day. So a pass that's dated before today gets 409 `failed_that_day`, and isn't
saved, if that control already has a failure on that system dated that day. `own_waiver` is checked
first. To clear a failure, record a retest that's dated today, or on any day after the failure's.

A status is `pending`, `lapsed`, `withdrawn`, `rejected`, `scheduled`, `in_force`, `suspended`,
`expired` or `ended`. A vote to approve gets 409 while there's an objection: `too_long`, `circle` or
`no_footing`.

A write that repeats an `idempotency-key` header within a day gets the first reply, or 409
`already_done` if that was too long to keep. After a day, it runs again.

**When memory is full,** most writes get 507. A failed test is saved from a small reserve, until that
runs out too. If its note doesn't fit, it's saved with the note "(no room for the note)", and the reply
shows that. An end or a withdrawal may have to be sent without its key, and NOTES.md says when even
that fails.

## What's proved
The proofs take the store's word for its tables and indexes, and the server's clock for the day. They
say nothing of a call that panics, or runs out of time or memory.

### The answers, for any saved data
Each is proved against a plain day-by-day definition in src/meaning.stet.

What they say of days after today is a forecast, which makes two assumptions:
- A waiver that's been ended stays ended. An assessment and a vote's check are the exceptions. What's
  said of them below is about the data with every open end taken back.
- Tests are made on time, so a substitute is stale on a later day only if it's stale today. The list of
  tests that are due is the exception, and says what happens if none is made.

Footing:
- A waiver switches its control off on the days that it asked for, but not before the day of its
  approval or after the day that it's ended. All of those days count toward the maximum duration.
- An approved waiver is in force on exactly those of its days when one of its sets is complete, and is
  suspended on the others. Its footing and its status both say so. A set is complete if, on every one of
  the waiver's systems, each substitute passed its latest test, failed none that day, isn't waived and
  isn't stale. The cause that's shown for an outage is only tested.
- Today and on past days, a waiver stands on a control that has `pass_days` only if it had passed within
  that many days, and hadn't been waived since.
- Setting `pass_days` today changes no waiver's footing on an earlier day.
- Reinstating a waiver on the day of its end changes no waiver's waived days or footing, for today or
  any earlier day.

Circles:
- A waiver is never in force on a day when each of its sets has a waived control, so waivers can't hold
  each other up in a circle.
- A report misses no circle, and an assessment misses none that the approval would bring about. This
  rests on a check of the graph library's answer, which is made on every call. That a circle is real,
  whether it's reported or is the reason for a refusal, is only tested.

The maximum duration:
- A run goes from the first counted day after a break of `min_break_days` to the last before the next
  such break. Its length is the number of counted days in it.
- A request is too long exactly if its run on some system would be longer than `max_days`, however the
  other waivers are cut up. So around the days of one that isn't too long, the control is never off for
  more than `max_days` without such a break.

Votes and reinstatements:
- A tally counts the saved votes of those on the committee, leaving out the requester. It approves
  exactly when the backers outnumber the rest, and rejects when at least half are against.
- A vote's check passes a request only if it's within the maximum, in no circle, and in force on some
  day. That holds whichever of the open ends are then taken back, even if none is. It says `too_long`
  or `no_footing` only if that's so with all of them taken back.
- A reinstatement's check refuses a waiver exactly if its run would be past the maximum, and has another
  waiver that was approved or reinstated today. That any other such run had already been approved is
  only tested.
- Neither check protects other waivers from being suspended, or from being left in a circle of their own.

Reports:
- An assessment's `open_ends` has exactly the waivers whose ends are open. Their order is only tested.
- An assessment shows every day on which the approval would suspend another waiver. That it shows no
  others is only tested. A suspension that would come after the request's days, if its control isn't
  tested again, is only in the assessment's `tests_due`.
- Every department that has a system gets a peak, which is the highest total of risk on any day of the
  period. Its day is the first with that total.
- The tests that are due miss no control and system that will need one, and each is due on the first
  day that it's needed. If only time passes, no waiver is suspended with a stale substitute sooner than
  that substitute's item says, and each suspension that an item gives does come. Only tested are an
  item's `cause`, that its `waivers` are exactly the right ones, the order and the pages, and which
  items an assessment shows.

These proofs stop at the functions that work the answers out. So these are only tested:
- Which waiver and days a route asks about, and the JSON that it sends.
- That an assessment's footing, objections and peaks with the request are worked out as if it were
  approved, with the open ends taken back.
- That setting `pass_days` or reinstating a waiver changes no result and no other waiver.

### The changes, for every route
No route can break these rules in src/state.stet, and the store also checks them on every change.
- Only an admin changes the catalog or the committee, and only a tester records a test. A tester files
  no request. Only its requester withdraws a request, and only they or the committee end a waiver. An
  outsider changes none of the bank's data. A write is refused if its caller is given another role
  while it's under way, but noticing that is only tested.
- An end is taken back only by the person who made it, before its day is over, and while they may still
  end that waiver. The waiver then has the decision that it had before. That end is added to its
  reinstatements, with who took it back and when, and nothing else ever changes that list.
- An end is made final only by a member other than its author, before its day is over, with their real
  id and time. After that, nothing about the waiver is ever changed. That a member's end always leaves
  a waiver ended by them, or with a final end, is only tested.
- Nobody records a pass that could change the footing of a waiver that they've already asked for. That
  covers each day that it waives, or could still be approved or reinstated for. A pass that they
  recorded before asking still counts.
- A pass that's entered after a failure's day, and dated on or before it, changes neither whether that
  control is operating nor whether it needs a test, on any day from that failure on.
- A member votes only for themselves, on someone else's undecided request. A decision is made by a
  member other than the requester, and records the true tally, which has to carry it.
- A waiver's terms, a decision and a test's result are never changed or removed. Nor is a vote, once
  its request is decided. Nothing leaves the catalog.
- `pass_days` is set only by an admin and from the day it's saved, and no earlier day's value is changed.
- Each request, vote, result and early end has its real author and time, and each decision and
  withdrawal has its real time. A request can't start in the past or be its own substitute, and a result
  can't be dated in the future. No waiver is decided, withdrawn, ended or reinstated after its last day.
- A waiver is approved or reinstated only if its check passed that day, and nothing has been saved
  since. That the route checks the real data, and not an edited copy, is only tested.

A server that refused everything would keep those rules too, so the tests show that fair requests get
through. Accounts and roles are kept by the server library, and these proofs don't cover them.

## What's checked at run time
The store refuses an approval that passes the maximum duration, and a reinstatement that's `too_long`. It
works that out again in the change, by the functions that are proved above.

It also refuses a change of role unless it's made by someone else, who is still an admin as it's saved.
So there's always an admin.

## What's only tested
- The whole service against a day-by-day model (src/model.tests): statuses, footing, the causes of
  outages, runs, objections, whom a request undermines, the tests that are due, and both reports over
  several periods. Its committee, maximums, breaks, `pass_days` and departments change as it goes, and
  it has rejections, withdrawals, ends that are taken back or made final, requesters who become
  testers, and a kill. It checks that no open end changes an assessment, apart from its `open_ends`. It
  ends by letting days pass, to see the list's warnings come true.
- That a `PUT` keeps the settings that it leaves out.
- That the committee is those who have that role, that the name beside an author's id is theirs, and
  that one day's results are in the order they were recorded.
- Who may call each route, and that no reply to an outsider depends on a waiver, a vote or a result.
- That each stored rule refuses a bad change, but for the one about revisions (src/state.tests).
- Votes and reinstatements that race or run past midnight, admins who remove each other at once, adding
  an admin by a restart, and crashes and disk failures.
- On the built program (test/): the largest request, the time that reads take with many of those,
  a slow vote and a reinstatement while others are writing, and, when memory is full, failed tests
  with notes of every size, ends, a withdrawal and an admin's removal.
  slow/many_tests_due.stet, which the gate doesn't run, has 3,200 tests due for 600 waivers each.

Measured by hand, each route answered within half a second with 12,000 approved waivers on 1,000
systems, and within four seconds with 600 waivers of the largest size tangled in circles. If another
write lands while a vote searches for circles, the vote searches again, and other writes wait for it.
With 500 waivers of the largest size whose ends were all open, an assessment and a vote each took under
0.2 s, as they did with none.
A reinstatement makes no search. Its list has no limit, and with 4,000 entries a waiver's reply
was 800 KB and took 11 ms.
A pass goes through its tester's own requests, which took half a second with 50,000 of the largest.

The search grows steeply with the number of suspended waivers that all lean on each other. It took
three seconds with 1,200 of them on one system. With 2,000 it ran out of memory, and then `GET /circles`
fails for those days, as does approving a request that leads to them. An assessment has
more memory, and still answered.

An assessment's `tests_due` has no pages. With 600 waivers of the largest size on the same substitutes
it was 146 MB, and took a second. With 2,000 the assessment got 507, though `GET /tests-due` still
answered within a second. A vote doesn't work it out.
