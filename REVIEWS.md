# Reviews

## 2027-01-09, at fe6fae8
**No bug was found.** The cases further down do what the ticket, NOTES.md or README.md allows, but
could hurt a user, so they're for the owner to decide.

### What was tried
On the built server, apart from the cases that need days to pass, which ran as scenes:
- 180 random histories of 70 steps against a model written for this review, with restarts. It compared
  objections to votes and reinstatements, footing, circles, whom a request undermines, peaks, and the
  pages of suspended waivers and of tests that are due. They all agreed.
- Strangers and outsiders, repeated and reused idempotency keys, bad cursors and ids, odd titles and
  JSON, the years 0 and 9999, changing a password, and README.md's example.
- Reinstating on a waiver's last day, just before midnight and a day late, 8,000 times over, and after
  an upgrade from the build before the ticket.
- 60 reinstatements that each raced a renewal's vote, of which one side always lost. Six callers ending
  and reinstating through eight kills, which lost nothing that had been confirmed.
- Full memory, where ends, withdrawals and failed tests were still saved. A second server on the same
  data and a journal cut in half both refuse to start, and a linked data folder works. A data folder
  that's swapped under a running server goes unnoticed.
- 8,850 approved waivers on 1,000 systems with `pass_days`, where each call that was timed took under
  0.3 s.

### For the owner to decide, worst first
These use the ticket's bank. W is Ann's approved waiver of mfa for days 0 to 59, with risk 30 and the
substitute alerts. There's also a control logs, which has passed.

1. **A requester can keep the committee from ending their waiver.** Ann ends W. Cy tries to end it, and
   gets 409 `not_running`, "this waiver isn't approved, or is already over". Ann reinstates it, and
   it's in force until day 59. By reinstating just before each midnight and ending just after, she kept
   that up for five days. W was in force on each by its footing, while its status read `ended` and
   `?status=in_force` was empty. Should the committee be able to make an end final?
2. **A requester can hide a waiver from the committee while it votes.** Ann ends W, and files V, which
   waives alerts on days 10 to 19 with risk 30 and the substitute review. V's assessment undermines
   nothing, and has a peak of 30. Cy approves V, and Ann reinstates W. The peak is now 60, and W is
   suspended on those days, though nobody was shown either. The ticket's cases 5 and 6 ask for these
   answers, but rule 4 is there to prevent this. Should an assessment show the waivers that could still
   be reinstated?
3. **The same steps get around the refusals of rule 9,** since a reinstatement checks only its own
   waiver. Should it be refused, or need a vote, if it harms one that was approved since the end?
   - X waives review on days 10 to 19, with the substitute mfa. Approving it gets 409 `no_footing`. Ann
     ends W, Cy approves X, and Ann reinstates W. X is approved, and in force on none of its days.
   - Without W: L waives logs on days 0 to 59, with the substitute review. A waives mfa on days 10 to
     19, with alerts or logs. B asks to waive alerts on those days, with mfa or logs, and approving it
     gets 409 `circle`. Ann ends L, Cy approves B, and Ann reinstates L. A and B are now a circle.
4. **Some mistaken ends can't be taken back, though nothing has happened since.** This is NOTES.md's
   open questions. Should an end always be open to taking back if nothing has been approved since?
   - Alerts fails on day 0, so W is `suspended`. Ann ends it and at once reinstates it: 409 `no_footing`.
   - The committee approves a waiver that leaves two others in a circle for three days, as it may. Ann
     ends one of those two and at once reinstates it: 409 `circle`.
   - Waivers of mfa for days 0 to 29 and 30 to 59 are approved on day 0. On day 2, `max_days` is cut to
     45, and Ann ends both. The first is reinstated, and the second gets 409 `too_long`.
5. **Waiving a stale control for a day makes it count as tested afterward.** Alerts has `pass_days` 3,
   so it's stale. Approving a waiver of mfa for days 1 to 59 that rests on it gets 409 `no_footing`. Once
   alerts is itself waived for day 0 alone, the same vote succeeds, and the footing shows every day in
   force. Only the tests that are due say that it will be suspended from day 1.
6. **A tester can vouch for a substitute first, and ask afterward.** Ann records a pass as a tester, is
   made a requester, and has a waiver approved that rests on that pass alone.
7. **The committee can approve a request that it can't assess.** With 2,000 approved waivers of the
   largest size on the same substitutes, another one's assessment got 507, and its vote got 200.
8. **One failed test can stop the search for circles.** 2,000 waivers of mfa and alerts on one system
   each have the other control or logs as substitutes, and logs fails. `GET /circles` gets 507.
   Reinstating one, or approving a request that leads to them, gets 500 "it may have been done". That
   request's assessment does answer.
9. **Anyone who may file can fill the memory.** With 256 MB it took 35,000 requests. The committee
   can't even reject one then, and no pass is saved, so a suspended waiver stays suspended.
