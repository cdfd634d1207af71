# Waivers That Lean Together

This is an HTTP service for a bank's risk committee. The committee lets a team switch a control off for
a while, such as two-factor login on the card system, provided that other controls make up for it. Those
other controls may later fail a test, or be switched off themselves. The service follows them across
time, suspends a waiver that has lost them, and shows the committee what a request would do before it
votes.

SPEC.md is the owner's brief. NOTES.md has the rules that must always hold, and the finer ones that this
page leaves out.

## The words that it uses
- The **catalog** has the bank's controls and its systems, each of which belongs to a department.
- A **waiver** switches one control off on some systems for some days. It starts as a request, and names
  one or more sets of **substitutes**, which are the controls that make up for it.
- A control is **operating** on a system if its latest test there passed, that pass isn't stale, it
  failed no test there that day, and no approved waiver covers it. One that was never tested isn't. The
  days when a substitute isn't operating are an **outage**.
- A pass goes **stale** only if its control has the setting `pass_days`. It does so once it's that many
  days old, or if the control has been waived on that system on the pass's day or since.
- A waiver has **footing** on a day when one of its sets is complete, which means that every substitute
  in it is operating on every one of the waiver's systems. An approved waiver is **in force** on the
  days that it has footing, and is **suspended** on its other days.
- Suspended waivers form a **circle** if each has lost a substitute to the next.
- The waivers of one control on one system make a single **run**, until there's a break of at least the
  control's `min_break_days` between them. A run's **counted days** are its waivers' days, without the
  shorter breaks. A request is too long if its run would have more of those than the control's
  `max_days`.
- A department's **exposure** on a day is the sum of the risk scores of the approved waivers that name
  any of its systems.
- An **assessment** shows what approving a request would do.
- An approved waiver can be ended early. That is an **open end** for the rest of the day, and whoever
  made it can take it back, which **reinstates** the waiver. A committee member other than its author
  can make an open end **final** by ending the waiver too, and then nobody can take it back.

## Running it
Build the server and start it:

    stet build
    ADMIN_NAME=root ADMIN_PASSWORD='a long password' tmp/main

It listens on `HOST`:`PORT` (127.0.0.1:8080) and keeps its data in `DATA` (data/). The following example
needs a new data folder, and runs in another bash shell with curl and GNU date. It sets up a small bank
and approves a waiver of mfa that stands on alerts. It then asks twice to waive alerts itself.

```sh
api() { curl -s -X "$2" "127.0.0.1:8080$3" ${1:+-H "Authorization: Bearer $1"} ${4:+--json "$4"}; echo; }
field() { grep -o "\"$1\":\"[^\"]*" | head -1 | cut -d'"' -f4; }
root=$(api '' POST /login '{"name":"root","password":"a long password"}' | field token)
hire() {
  joined=$(api '' POST /join '{"name":"'$1'","password":"another long password"}')
  api $root PUT /people/$(echo "$joined" | field id)/role '{"role":"'$2'"}' >&2
  echo "$joined" | field token
}
ann=$(hire ann requester); tess=$(hire tess tester); cy=$(hire cy committee)

api $root PUT /systems/cards '{"title":"Card payments","department":"retail"}'
for control in mfa alerts review; do
  api $root PUT /controls/$control '{"title":"'$control'","max_days":90}'
  api $tess POST /systems/cards/controls/$control/tests '{"passed":true}'
done

ask() {  # the control, its sets of substitutes, and the number of days until the last
  api $ann POST /waivers '{"title":"Skip '$1'","control":"'$1'","systems":["cards"],"risk":30,
    "first_day":"'$(date -u +%F)'","last_day":"'$(date -u -d "+$3 days" +%F)'","substitutes":'$2'}' | field id
}
first=$(ask mfa '[["alerts"]]' 30)
api $cy POST /waivers/$first/votes '{"choice":"approve"}'    # in_force

circle=$(ask alerts '[["mfa"]]' 10)
api $cy POST /waivers/$circle/votes '{"choice":"approve"}'   # refused: circle

second=$(ask alerts '[["review"]]' 10)
api $cy GET /waivers/$second/assessment                      # undermines the first; retail goes 30 to 60
api $cy POST /waivers/$second/votes '{"choice":"approve"}'
api $ann GET /waivers/$first/footing                         # suspended for 11 days, then in force

api $root PUT /controls/alerts '{"title":"alerts","max_days":90,"pass_days":365}'
api $tess GET /tests-due                                     # alerts, on the day after its waiver
```

## Roles and routes
Anyone can sign up, and sees nothing until an admin gives them the role `requester`, `tester`,
`committee` or `admin`. Each of those may read everything. The role `outsider` takes that access away
again. In the table, "any role" leaves out outsiders, and a field in brackets is optional.

| Route | Who | What it takes or gives |
|-|-|-|
| `GET /healthz` | anyone | Whether the server is up |
| `POST /join`, `POST /login` | anyone | Takes `name` and `password`, and gives a bearer `token` |
| `POST /logout` | signed in | Ends that token's session |
| `PUT /password` | signed in | `old_password`, `password` |
| `PUT /people/:id/role` | admin | `role` |
| `PUT /controls/:id` | admin | `title`, `max_days`, [`min_break_days`], [`pass_days`] |
| `PUT /systems/:id` | admin | `title`, `department` |
| `POST /systems/:system/controls/:control/tests` | tester | `passed`, [`day`], [`note`] |
| `POST /waivers` | any role but tester | `title`, `control`, `systems`, `first_day`, `last_day`, `risk`, `substitutes`, [`reason`] |
| `POST /waivers/:id/votes` | committee | `choice` (`approve` or `reject`), [`note`] |
| `POST /waivers/:id/withdraw` | its requester | Takes back a pending request |
| `POST /waivers/:id/end` | its requester, committee | Ends a waiver, or makes its end final |
| `POST /waivers/:id/reinstate` | whoever ended it | Takes back an open end |
| `GET /waivers/:id` | any role | Its terms, status and history |
| `GET /waivers/:id/votes` | any role | Its votes and their tally |
| `GET /waivers/:id/assessment` | any role | A pending request's assessment |
| `GET /waivers/:id/footing` | any role | Its days in force and suspended, and each outage of a substitute |
| `GET /circles`, `GET /exposure` | any role | The circles, and each department's peak exposure |
| `GET /tests-due` | any role | The tests that approved waivers will need |
| `GET /people`, `/controls`, `/systems`, `/waivers`, `…/tests` | any role | Lists |

A waiver's status is `pending`, `lapsed`, `withdrawn`, `rejected`, `scheduled`, `in_force`,
`suspended`, `expired` or `ended`. Its history says who ended it (`ended`), who made that final
(`end_confirmed`), and who made and took back each earlier end (`reinstatements`), each with its time.

An assessment gives the objections to a request, which are `too_long`, `circle` and `no_footing`. A
vote to approve gets 409 while there is one. It also gives the request's footing and runs, the circles
that it would be in or cause, the waivers that it undermines, each department's peak with and without
it, the tests that would be due, and the waivers whose ends are open.

Each item of `GET /tests-due` gives the day that a test is `due`, its `cause`, and when each of its
`waivers` would be suspended if no more results were recorded. Add `?last_day=` to keep the tests that
are due by then. The reports of circles and exposure run from today on, unless they're given
`?first_day=` or `?last_day=`.

The lists and the tests that are due come in pages, with `items` and `next`. Pass `next` as `?cursor=`
to get the following page, and set a page's size with `?limit=`, from 1 to 200. Waivers are listed with
the latest request first, and can be narrowed by `?status=`.

A write that repeats an `idempotency-key` header within a day gets the first reply, or 409
`already_done` if that was too long to keep. After a day, it runs again.

## Looking after it
**If an admin's account is lost or stolen,** restart the server with a new `ADMIN_NAME`, which no
account has, and a new `ADMIN_PASSWORD`. Log in as that admin, and make the old one an `outsider`. Then
go through `GET /people`, since a thief may have given out roles, and any other admin could remove the
new one. Each `ADMIN_NAME` works once, so restarting with an old one brings nobody back.

**If writes get 507,** the server's memory or disk is full, and it needs more. NOTES.md says what can
still be saved with full memory.

**It can serve a large bank.** With 12,000 approved waivers on 1,000 systems, each route answered within
half a second. Two things grow much faster than the rest:
- The search for circles slows down when many suspended waivers all lean on each other. It took three
  seconds with 1,200 of them on one system, and other writes may have to wait for a vote's search. With
  2,000 it ran out of memory. `GET /circles` then fails for those days, as does approving a request that
  leads to them.
- An assessment lists its tests that are due without pages. With 2,000 waivers of the largest size on
  the same substitutes it got 507, though `GET /tests-due` still answered.

## What's proved
`stet prove` checks the statements in this section. The proofs take the store's word for its tables and
indexes, and the server's clock for the day. They say nothing of a call that panics, or runs out of time
or memory. Accounts and roles are kept by the server library, and these proofs don't cover them.

### The answers, for any saved data
The functions that work out these answers are proved against plain day-by-day definitions in
src/meaning.stet. What they say of days after today is a forecast, which makes two assumptions:
- A waiver that's been ended stays ended. An assessment and a vote's check are the exceptions. What's
  said of them below is about the data with every open end taken back.
- Tests are made on time, so a substitute is stale on a later day only if it's stale today. The list of
  tests that are due is the exception, and says what happens if none is made.

Footing:
- A waiver switches its control off on the days that it asked for, but not before the day of its
  approval or after the day that it's ended. All of those days count toward the maximum duration.
- An approved waiver is in force on exactly those of its days when it has footing, and is suspended on
  the others. The report of its footing and its status both say so.
- Today and on past days, a waiver stands on a control that has `pass_days` only if it had passed within
  that many days, and hadn't been waived since.
- Setting `pass_days` today changes no waiver's footing on an earlier day.
- Reinstating a waiver on the day of its end changes no waiver's waived days or footing, for today or
  any earlier day.

Circles:
- A waiver is never in force on a day when each of its sets has a waived control, so waivers can't hold
  each other up in a circle.
- A report misses no circle, and an assessment misses none that the approval would bring about. This
  rests on a check of the graph library's answer, which is made on every call.

The maximum duration:
- A run goes from the first counted day after a break of `min_break_days` to the last before the next
  such break. Its length is the number of counted days in it.
- A request is too long exactly if its run on some system would be longer than `max_days`, however the
  other waivers are cut up. So around the days of one that isn't too long, the control is never off for
  more than `max_days` without such a break.

Votes and reinstatements:
- A tally counts the saved votes of those on the committee, leaving out the requester. It approves
  exactly when the backers outnumber the rest, and rejects when at least half are against.
- A vote's check passes a request only if it's within the maximum, in no circle, and in force on some
  day. That holds whichever of the open ends are then taken back, even if none is. It says `too_long`
  or `no_footing` only if that's so with all of them taken back.
- A reinstatement's check refuses a waiver exactly if its run would be past the maximum, and has another
  waiver that was approved or reinstated today.

Reports:
- An assessment's `open_ends` has exactly the waivers whose ends are open.
- An assessment shows every day on which the approval would suspend another waiver.
- Every department that has a system gets a peak, which is the highest total of risk on any day of the
  period. Its day is the first with that total.
- The tests that are due miss no control and system that will need one, and each is due on the first
  day that it's needed. If only time passes, no waiver is suspended with a stale substitute sooner than
  that substitute's item says, and each suspension that an item gives does come.

### The changes, for every route
No route can break these stored rules, and the store also checks them on every change. They're in
src/rules.stet and src/waiver_rules.stet.
- Only an admin changes the catalog or the committee, and only a tester records a test. A tester files
  no request. Only its requester withdraws a request, and only they or the committee end a waiver. An
  outsider changes none of the bank's data, and nor does a caller whose role is seen to have changed
  since their request began.
- A member votes only for themselves, on someone else's undecided request. A decision is made by a
  member other than the requester, and records the true tally, which has to carry it.
- A waiver is approved or reinstated only if a check of it passed that day, and nothing has been saved
  since.
- An end is taken back only by the person who made it, before its day is over, and while they may still
  end that waiver. The waiver then has the decision that it had before. That end is added to its
  reinstatements, with who took it back and when, and nothing else ever changes that list.
- An end is made final only by a member other than its author, before its day is over, with their real
  id and time. After that, nothing about the waiver is ever changed.
- Nobody records a pass that could change the footing of a waiver that they've already asked for. That
  covers each day that it waives, or could still be approved or reinstated for.
- A pass that's entered after a failure's day, and dated on or before it, changes neither whether that
  control is operating nor whether it needs a test, on any day from that failure on.
- A waiver's terms, a decision and a test's result are never changed or removed. Nor is a vote, once
  its request is decided. Nothing leaves the catalog.
- `pass_days` is set only by an admin and from the day it's saved, and no earlier day's value is
  changed.
- Each request, vote, result and early end has its real author and time, and each decision and
  withdrawal has its real time. A request can't start in the past or be its own substitute, and a result
  can't be dated in the future. No waiver is decided, withdrawn, ended or reinstated after its last day.

## What's checked at run time
The store refuses an approval that passes the maximum duration, and a reinstatement that's `too_long`.
It works that out again in the change, by the functions that are proved above.

It also refuses a change of role unless it's made by someone else, who is still an admin as it's saved.
So there's always an admin.

## What's only tested
The proofs leave out these parts of the answers:
- They don't cover which waiver and days a route asks about, or the JSON that it sends.
- They don't show that a circle is real, whether it's reported or is the reason for a refusal.
- They don't cover the cause that's shown for an outage or for a test that's due. Nor do they show that
  such a test lists exactly the right waivers, or cover the order and the pages of those tests.
- They don't show that an assessment's footing, objections and peaks are worked out as if the request
  were approved, with the open ends taken back. Nor do they show that it gives no false suspension, that
  it picks the right tests that are due, or that its `open_ends` are in order.
- They don't show that an open end leaves every assessment as it was, apart from its `open_ends`.

They also leave out these parts of the changes:
- A server that refused everything would keep the stored rules, so only the tests show that fair
  requests get through. They also show that each stored rule but the one about revisions refuses a bad
  change.
- Only the tests show that a route checks the real data before it approves or reinstates, and not an
  edited copy, and that a change of role is noticed while a write is under way.
- Only the tests show that a run which a reinstatement leaves past the maximum had already been
  approved, and that a member's end always leaves a waiver ended by them, or with a final end.
- Only the tests show that setting `pass_days` or reinstating a waiver changes no result and no other
  waiver, and that a `PUT` keeps the settings that it leaves out.
- Only the tests show that the committee is those who have that role, that the name beside an author's
  id is theirs, and that one day's results are in the order they were recorded.

`stet test --scripts` runs the tests, which are of four kinds:
- Random histories compare the whole service with a day-by-day model in src/model.tests. They have
  votes, withdrawals, ends, reinstatements, test results, changes of role and of settings, and a kill.
- Other tests try who may call each route, and show that no reply to an outsider depends on a waiver, a
  vote or a result.
- Simulations have votes and reinstatements that race or run past midnight, admins who remove each other
  at once, an admin who is added by a restart, crashes and disk failures.
- The scripts in test/ run the built program with the largest request, with many of those, with a slow
  vote among other writes, and with full memory. One more, slow/many_tests_due.stet, has 3,200 tests due
  for 600 waivers each, and is run by hand as its first lines say.
