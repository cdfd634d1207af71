# Notes

## Open questions about the spec
Each has the answer that the program gives today.

1. **Does a suspended waiver's control count as operating again?** No. A suspension doesn't switch a
   control back on, so it counts as off until the waiver expires or is ended. A suspended waiver also
   still counts toward exposure and the maximum duration.
2. **What shows that a control is "really operating" on a system?** Its latest test there passed, and
   no approved waiver covers it. One that was never tested doesn't count. A pass doesn't go stale, and
   no new test is needed after a waiver ends.
3. **How long a break stops waivers being "back-to-back"?** One whole day. A team could use that to
   start the count again, so the committee may want a longer cooling-off period.
4. **May the committee approve a waiver that suspends another?** Yes, even if that leaves other
   waivers in a circle, where they're all suspended. It's shown both beforehand. The alternative is to
   refuse until one of those waivers is ended.
5. **Is it a circle if the waivers name each other's controls, but stand on other substitutes?** Not
   while they do. It becomes one on the days that none of them has a complete set.
6. **How does the committee decide?** By a majority of its members, leaving out the requester.
7. **What is a department's exposure?** The sum of the risk scores of the approved waivers that name
   any of its systems on a day. The spec sets no ceiling, so it's shown and never enforced.
8. **May a tester test the substitutes of their own waiver?** Yes. So they can end its suspension, and
   a pass that's dated the same day as a failure takes that suspension out of its footing. The
   alternative is to refuse such a result, or to keep testers from requesting.
9. **How does an admin lose access?** They can't, so one who leaves the bank can still read everything
   and choose the committee. The alternative is a rank above admin, which can remove one.
10. **How many requests may one person file?** Any number, and none is ever removed. So anyone with a
    role can fill the server's memory, and stop requests and votes until it's given more. The
    alternative is a quota, which would have to suit the busiest team.
11. **How does an admin know whose account they're giving a role?** Only by asking that person for its
    id. Anyone can sign up under any free name, even one that looks like a colleague's. The
    alternative is for admins to make the accounts.

## Rules that must always hold
1. A waiver is in force only on days when one complete set of its substitutes is really operating on
   every one of its systems.
2. Waivers never justify each other in a circle.
3. No approval keeps a control waived on a system for longer than its maximum duration, however the
   time is split between waivers and whatever they're called.
4. The peak exposure that the committee sees is never lower than the exposure on any day of the period.
5. Only a majority of the committee approves a waiver, a rejection takes half of it, and nobody votes
   on their own.
6. The record is never rewritten: what was asked, what was decided and what the tests found all stay,
   with who did each and when.
7. Someone who hasn't been given a role sees nothing and changes nothing.
8. Only an admin changes the catalog or the committee, and only a tester records a test. Only its
   requester withdraws a request, and only they or the committee end a waiver.
9. No waiver is approved while it would be in a circle, or would have no footing on any of its days.

## Other rules that a user would notice
- Days are whole days in UTC, and a period includes both its first and its last.
- A request can't start in the past or name its own control as a substitute. One that's already too
  long is refused when it's filed, and the length is checked again at each vote to approve.
- A request lapses if it's undecided after its last day. If it's approved after its first day, it
  starts on the day of approval, but counts toward the maximum duration from the day it asked for.
- Waivers for the same control and system may overlap. Their shared days count once toward the maximum
  duration, and both risks count toward exposure.
- A request with no footing on some of its days can be approved, and is suspended on those days.
- A suspended waiver is in force again, with no vote, once one of its sets is complete.
- The day on which a waiver is ended still counts as waived. Its control can be a substitute from the
  next day.
- A test can be dated in the past, which changes how those days are judged, but not in the future. Of
  one day's results, the last recorded decides the whole day. Future days go by the latest result.
- A member may change their vote until the decision. Half of the voters are enough to reject.
- Only current members' votes count. A decision is made only as a vote is cast, so if a change to the
  committee leaves a majority, one of that majority has to vote again.
- Circles that share a waiver on a day are reported as one.
- A new `max_days` applies to later requests and votes, and not to waivers already approved. Moving a
  system to another department moves its exposure, on past days too.
- Accounts, controls and systems are never deleted. An admin can't vote, record a test, or change an
  admin's role, but is trusted to choose who does.
- Giving someone another role refuses any write of theirs that's under way.
- Once the server's memory is full, new requests, votes and passes get 507, but a failed test is saved.
- An id has 1 to 64 lower-case letters, digits and hyphens. A waiver names at most 50 systems and 8 sets
  of 8 controls. A title has at most 200 bytes, a note or a reason 4,000, and `max_days` is at most 36,500.
