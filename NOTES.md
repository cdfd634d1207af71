# Notes

## Open questions about the spec
There are none.

## Rules that must always hold
1. A waiver is in force only on days when one complete set of its substitutes is really operating on
   every one of its systems. So it never stands on a control that failed a test on one of them that
   day, nor, today or on a past day, on a stale pass.
2. Waivers never justify each other in a circle. A vote to approve is refused if the waiver would be in
   a circle, or in force on none of its days.
3. No approval lets a control's waived days on a system exceed its maximum without a full break,
   however the time is split between waivers and whatever they're called.
4. The peak exposure that the committee sees is never lower than the exposure on any day of the period.
5. Only a majority of the committee approves a waiver, a rejection takes half of it, and nobody votes
   on their own.
6. The record is never rewritten: what was asked, what was decided, each end that was taken back or
   made final and what the tests found all stay, with who did each and when.
7. Someone who hasn't been given a role sees nothing and changes nothing. Only an admin changes the
   catalog or the committee, and only a tester records a test. Only its requester withdraws a request,
   and only they or the committee end a waiver.
8. There is always an admin, even if two try to remove each other at once.
9. Nobody records a pass that could hold up a waiver that they have already asked for.
10. A pass that's entered after a failure's day, and dated on or before that day, never undoes that
    failure.
11. Changing `pass_days` never changes how an earlier day is judged, and reinstating never changes any
    waiver's footing for today or an earlier day.
12. If only time passes, no waiver is suspended for a stale pass sooner than `GET /tests-due` warned.
13. Nobody takes back an end that someone else made, and once a committee member has ended a waiver,
    nobody else can bring it back.
14. Ending a waiver never changes an assessment, apart from `open_ends`, or the objections to a vote,
    while that end is open.

## Other rules that a user would notice
README.md explains the words that these use.

Requests and votes:
- Days are whole days in UTC, and a period includes both its first and its last.
- A request lapses if it's undecided after its last day.
- A member may change their vote until the decision. The new vote replaces the earlier one and its note.
- A former member's vote stays listed, though it doesn't count. A decision is made only as a vote is
  cast, so if a change to the committee leaves a majority, one of that majority has to vote again.
- A request with no footing on some of its days can be approved.
- The committee may approve a waiver that suspends another, even if that leaves other waivers in a
  circle. A suspension that would come after the request's days, if its control isn't tested again, is
  shown only in the assessment's `tests_due`.
- A request can be approved even if its assessment is too large to show.

A control's settings:
- `min_break_days` and `pass_days` are each 1 to 3,650, and a `PUT` that leaves one out keeps its
  present value. A new control's `min_break_days` is 30, and its `pass_days` is null. Once that's set
  it can't be removed, and `"pass_days": null` gets 400.
- A new `max_days` or `min_break_days` applies to later requests and votes, and not to waivers already
  approved.
- A new `pass_days` applies to old passes too. Each earlier day goes by the value that held at its end.
  On a day with none, no pass is stale, even after a waiver.

The maximum duration:
- A waiver's days count from the first that it asked for, even if it's approved later or is suspended.
  Waivers for the same control and system may overlap, and their shared days count once.
- A request's run can join earlier waivers, expired ones too, and later ones. The short breaks in it
  aren't waived, and don't count toward its `length`.
- A request is checked for `too_long` when it's filed, and again at each vote to approve.

The results of tests:
- A day with any failed result is a failed day, whatever else is recorded for it and whenever that was
  saved. The days after it go by its last recorded result, so a failure and then a pass, if that's
  entered on the same day, suspend for that one day.
- A test can be dated in the past, which changes how those days are judged. Future days go by the latest
  result.
- A result has no time of day. So a pass that's dated before today gets 409 `failed_that_day`, and isn't
  saved, if that control already has a failure on that system dated that day. To clear a failure, record
  a retest that's dated today, or on any day after the failure's.
- A tester's pass gets 403 `own_waiver`, and isn't saved, if a waiver of theirs names that system, has
  that control in any set of substitutes, and is pending, or has an open end, or waives any day from the
  pass's day onward. A request that has lapsed isn't pending. This is checked before `failed_that_day`.
- A pass counts if its tester asks for a waiver afterward, or if it holds up only someone else's.

Footing, circles and exposure:
- A suspension doesn't switch a control back on, so it counts as off until the waiver expires or is
  ended. The waiver is in force again, with no vote, once one of its sets is complete.
- The day on which a waiver is ended still counts as waived. Its control can be a substitute from the
  next day.
- A stale pass is an outage with the cause `stale`, except on days that are `waived`, `failed_test` or
  `untested`.
- A day after today that isn't waived is `stale` exactly if today is. So waiving a stale control today
  makes later days look tested, and only the tests that are due warn of it.
- Waivers that name each other's controls aren't a circle while they stand on other substitutes. Circles
  that share a waiver on a day are reported as one.
- Exposure includes suspended and overlapping waivers. It's shown and never enforced. Moving a system to
  another department moves its exposure, on past days too.

Ends and reinstatements:
- An end stays open whatever its author's role has become. Making it final leaves `ended` as it was. Any
  other repeated end gets 409 `not_running`, or 403 from someone who may not end that waiver.
- An assessment, in all its parts, and a vote to approve judge a request as if every open end had been
  taken back. To have one left out, make it final or wait a day. `open_ends` has the ids of all those
  waivers in order, even ones that don't bear on the request. Everything else goes by the end.
- A reinstatement needs no new vote, and the waiver can be ended again.
- Its refusals come in this order: 404, 409 `not_ended`, 403 for anyone who may not take that end back,
  409 `too_late` once the end isn't open, and 409 `too_long`.
- A tightened maximum doesn't by itself stop a reinstatement. But after one, only the first of two ended
  waivers in one run may be able to come back.
- A waiver comes back even into a circle or with no footing. As an approval may, it may suspend other
  waivers too, or leave them in a circle.

The tests that are due:
- A control's test on a system is due on the first day from today on when a waiver that waives that day
  has it as a substitute there, it isn't waived there itself, and its last result is a failure or a
  stale pass, or it has none. That goes for controls without `pass_days` too.
- An item's `waivers` are those that have that substitute on that system and waive any day from `due`
  on, in order of id. `suspended_from` is the first day from `due` on when each would be suspended, for
  any reason.
- Items are in order of `due`, control and system. A `?last_day=` before today gets 400.
- An assessment's `tests_due` has the items, as they'd be if the request were approved now, that name
  the request or are for its own control on one of its systems.

People:
- Someone who filed a request and later became a tester may still withdraw or end it, and may record any
  failure.
- An admin may give anyone else any role, even if they're another admin. Changing one's own role gets
  403. An admin can't vote or record a test, but is trusted to choose who does.
- An admin may file a request, and is trusted with the limits on their own waiver. Who changed a setting
  isn't recorded.
- Anyone can sign up under any free name, even one that looks like a colleague's. So an admin has to ask
  a person for their account's id before giving it a role.

Limits:
- An id has 1 to 64 lower-case letters, digits and hyphens. A waiver names at most 50 systems and 8
  sets of 8 controls, and its `risk` is 1 to 100. A title has at most 200 bytes, a note or a reason
  4,000, and `max_days` is at most 36,500.
- Accounts are never deleted, and a waiver's list of reinstatements has no limit.
- There's no quota on requests, so anyone who may file one can fill the server's memory. Most writes
  then get 507, including new requests, votes, reinstatements and passes.
- A failed test is then saved from a small reserve, with or without an `idempotency-key`, until that
  runs out too. If there's no room for its note, it's saved with the note "(no room for the note)", and
  the reply shows that.
- With full memory, an end or a withdrawal may have to be sent without its key. Even then it may get
  507, if it takes the waiver's row past 1 KB or the reserve runs out. The remedy is more memory.
