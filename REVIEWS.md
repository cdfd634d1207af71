# Reviews

## 2027-01-09, at fe6fae8
**No bug was found.** The cases further down do what the ticket, NOTES.md or README.md allows, but
could hurt a user, so they're for the owner to decide.

### What was tried
On the built server, apart from the cases that need days to pass, which ran as scenes:
- 180 random histories of 70 steps against a model written for this review, with restarts. It compared
  objections to votes and reinstatements, footing, circles, whom a request undermines, peaks, and the
  pages of suspended waivers and of tests that are due. They all agreed.
- Strangers and outsiders, repeated and reused idempotency keys, bad cursors and ids, odd titles and
  JSON, the years 0 and 9999, changing a password, and README.md's example.
- Reinstating on a waiver's last day, just before midnight and a day late, 8,000 times over, and after
  an upgrade from the build before the ticket.
- 60 reinstatements that each raced a renewal's vote, of which one side always lost. Six callers ending
  and reinstating through eight kills, which lost nothing that had been confirmed.
- Full memory, where ends, withdrawals and failed tests were still saved. A second server on the same
  data and a journal cut in half both refuse to start, and a linked data folder works. A data folder
  that's swapped under a running server goes unnoticed.
- 8,850 approved waivers on 1,000 systems with `pass_days`, where each call that was timed took under
  0.3 s.

### For the owner to decide, worst first
These use the ticket's bank. W is Ann's approved waiver of mfa for days 0 to 59, with risk 30 and the
substitute alerts. There's also a control logs, which has passed.

1. **A requester can keep the committee from ending their waiver.** Ann ends W. Cy tries to end it, and
   gets 409 `not_running`, "this waiver isn't approved, or is already over". Ann reinstates it, and
   it's in force until day 59. By reinstating just before each midnight and ending just after, she kept
   that up for five days. W was in force on each by its footing, while its status read `ended` and
   `?status=in_force` was empty. Should the committee be able to make an end final?
2. **A requester can hide a waiver from the committee while it votes.** Ann ends W, and files V, which
   waives alerts on days 10 to 19 with risk 30 and the substitute review. V's assessment undermines
   nothing, and has a peak of 30. Cy approves V, and Ann reinstates W. The peak is now 60, and W is
   suspended on those days, though nobody was shown either. The ticket's cases 5 and 6 ask for these
   answers, but rule 4 is there to prevent this. Should an assessment show the waivers that could still
   be reinstated?
3. **The same steps get around the refusals of rule 9,** since a reinstatement checks only its own
   waiver. Should it be refused, or need a vote, if it harms one that was approved since the end?
   - X waives review on days 10 to 19, with the substitute mfa. Approving it gets 409 `no_footing`. Ann
     ends W, Cy approves X, and Ann reinstates W. X is approved, and in force on none of its days.
   - Without W: L waives logs on days 0 to 59, with the substitute review. A waives mfa on days 10 to
     19, with alerts or logs. B asks to waive alerts on those days, with mfa or logs, and approving it
     gets 409 `circle`. Ann ends L, Cy approves B, and Ann reinstates L. A and B are now a circle.
4. **Some mistaken ends can't be taken back, though nothing has happened since.** This is NOTES.md's
   open questions. Should an end always be open to taking back if nothing has been approved since?
   - Alerts fails on day 0, so W is `suspended`. Ann ends it and at once reinstates it: 409 `no_footing`.
   - The committee approves a waiver that leaves two others in a circle for three days, as it may. Ann
     ends one of those two and at once reinstates it: 409 `circle`.
   - Waivers of mfa for days 0 to 29 and 30 to 59 are approved on day 0. On day 2, `max_days` is cut to
     45, and Ann ends both. The first is reinstated, and the second gets 409 `too_long`.
5. **Waiving a stale control for a day makes it count as tested afterward.** Alerts has `pass_days` 3,
   so it's stale. Approving a waiver of mfa for days 1 to 59 that rests on it gets 409 `no_footing`. Once
   alerts is itself waived for day 0 alone, the same vote succeeds, and the footing shows every day in
   force. Only the tests that are due say that it will be suspended from day 1.
6. **A tester can vouch for a substitute first, and ask afterward.** Ann records a pass as a tester, is
   made a requester, and has a waiver approved that rests on that pass alone.
7. **The committee can approve a request that it can't assess.** With 2,000 approved waivers of the
   largest size on the same substitutes, another one's assessment got 507, and its vote got 200.
8. **One failed test can stop the search for circles.** 2,000 waivers of mfa and alerts on one system
   each have the other control or logs as substitutes, and logs fails. `GET /circles` gets 507.
   Reinstating one, or approving a request that leads to them, gets 500 "it may have been done". That
   request's assessment does answer.
9. **Anyone who may file can fill the memory.** With 256 MB it took 35,000 requests. The committee
   can't even reject one then, and no pass is saved, so a suspended waiver stays suspended.

## 2027-01-09, at 6ba4384
**No bug was found.** This second review looked where the one above didn't. It adds five cases for the
owner, and case 12 shows that NOTES.md promises a little too much.

### What was tried
On the built server, apart from the last item, which ran as scenes:
- Bodies with the wrong content type, fields that are missing, misspelt or repeated, and dates with a
  time. None saved a wrong result. A misspelt query, such as `?first-day=`, is ignored.
- Other spellings of an account's id, which seated nobody twice and let no admin change their own role.
  Restarts whose `ADMIN_NAME` was a member's, and README.md's way to replace an admin.
- 300 requests on which five members voted at once, while one was taken off the committee. Each tally
  matched the saved votes.
- Upgrades from 5a71c44 and 0803fbc, and through the builds in turn, with an end, a half-voted request
  and a tester's own request. Going back to either build is refused, and loses nothing.
- 90 journals with one bit changed, which were refused or still had the last write. A journal that's
  cut short after a kill starts without its last writes, and after a clean stop it's refused.
- Restarts, logins, a new admin and stalled downloads while memory was full.
- 438,000 results over three years with 3,000 waivers, where each read took under a second. Circles
  among waivers with staggered dates, up to 12,000 on 1,000 systems, took under five seconds.
- A clock that's set back, which makes a `too_late` end open to reinstating again. Paging the tests
  that are due across midnight and a kill, which repeated an item and skipped none.

### For the owner to decide, worst first
The bank and W are as above.

10. **A pass that's entered late can cancel a failure.** Alerts has a failure dated day -1, so W is
    `suspended` and a test is due. On day 0 a tester enters a pass dated day -1, as they would for a test
    made before that failure. W is `in_force` with no outage, and no test is due. A result has no
    time of day, so the last one entered wins. Should a pass have to be dated after the failure's day,
    unless it's entered on that day?
11. **An admin can loosen the limits on their own waiver, and no route shows it.** Root's request for
    days 0 to 364 gets 409 `too_long`. Root sets `max_days` to 365, Cy approves the request, and root
    sets it back to 90. With `pass_days` 3 on alerts, that waiver is `suspended`. Root sets 3,650, and
    it's `in_force` with no new test. Should an admin be barred from filing, as a tester is?
12. **Full memory can stop an end, and at last a failed test too.** This adds to case 9, with 256 MB.
    - An end or a withdrawal gets 507 if it has an `idempotency-key`, though it's saved without one.
      Signing up gets 503.
    - NOTES.md says that a failed test is still saved, but that room runs out. It took about 6,000
      failures with keys, or 64,000 without. Then a failure of alerts got 507, W stayed `in_force`, and
      Cy's end got 507. I found no way for a requester alone to get a failure refused.
13. **The list of votes can mislead an auditor.** Di rejects with a note, and then changes to approve.
    The rejection and its note are gone. On another request she approves and then leaves the committee.
    It's decided with a tally of two approvals beside a list of three, and nothing marks hers as
    uncounted. Should each vote be kept, and say whether it counted?
14. **A tester's pass can clear the objection to their own request.** Bo's approved waiver of mfa for days
    10 to 19 has alerts or logs, and logs has failed. Ann asks to waive alerts on days 5 to 19, with
    mfa, and approving it gets 409 `circle`. She's made a tester and passes logs, which isn't her
    substitute, and the vote then succeeds. Should rule 10 cover that?

README.md also says that a repeated `idempotency-key` gets the first reply, and gives no limit. A key
lasts only a day: an end that was repeated two days later ended the reinstated waiver again.
