# Reviews

## 2027-01-09, at 91bfdb9

Three bugs, none of them in matching, in who gets a notice, or in the early word setting. Everything
here was seen through the built program, with README.md's formulas unless it says otherwise. T is 10
minutes ago, and town `a` is at 0, 0. The crowds were posted with `REPORTS_PER_HOUR` raised.

### Bugs, worst first

**1. A stranger can have everyone's reports refused, with requests that change nothing.**
- Input: start with `STET_MEMORY=256M`, and add `a`. Join 3 accounts. Each sends `PUT /follows/a`
  100,000 times, with a new `idempotency-key` each time. That took 49 s. Then someone else posts a report.
- Right answer: 201. The service has no reports and 3 follows, and README.md gives that limit room for
  about 100,000 reports. One person shouldn't be able to silence every town within a minute.
- What it did: all 300,000 got 204, and the report got 507, "the service's memory is full". Reports still
  got 507 a minute later, and after a restart. Joining and following got 507 at first too. Reports were
  taken again once the 3 accounts left, and no route lets staff remove an account. With `1G`, the first
  507 came after 9 accounts and 164 s, though with just those it lifted within 20 s.

**2. One very large burst of unexplained reports stops staff from reviewing clusters, even older ones.**
- Input: start with `STET_MEMORY=4G`. Three residents report from `a` at T - 50 minutes, which makes a
  small cluster. Then 180 residents each post 2,500 reports from `a`, felt in the 25 s from T, with no
  earthquake listed. Staff send `GET /clusters?limit=1`, and dismiss the small cluster.
- Right answer: 200 with the large cluster, and 204. SPEC.md keeps unexplained clusters for review, all
  450,000 reports were accepted, and README.md gives that limit room for about 1.6 million.
- What it did: `GET /clusters` got 507 `over_memory`, "ask for less at a time", and did after a restart.
  So did `GET /clusters/dismissed`. The dismissal got 500 `unsure`. With 400,000 reports, `GET /clusters`
  took 1.4 s.

**3. A retried dismissal says that it failed, when it was done.**
- Input: Fan follows `a`, and three residents report from it at T. Staff dismiss the cluster with
  `idempotency-key: d1`. A fourth resident reports at T. Staff repeat the request, with the same key.
- Right answer: the first reply, 204, as it is without the fourth report. README.md says that the key
  makes a retry safe.
- What it did: 404, "there's no such cluster, or it has changed", and `GET /clusters/dismissed` is empty.
  Staff who lost the first reply would think that nothing was done, but Fan has been sent `retracted`,
  which is final.

### For the owner to decide

README.md or NOTES.md allows each of these, but they could hurt a user.

- **Should news wait without limit while staff keep revising?** With 100,000 reports of `q`, staff raised
  it from 4 to 4.6, and then revised it each second for 90 s. Its correction came only after they
  stopped. So did the confirmation in a town 6,000 km away, whose own earthquake was listed at the start.
  Meanwhile that town's list had two threads for the one tremor, and the unconfirmed one had no residents.
- **Should a false alarm silence a real one?** Staff retracted a thread from T. Four residents then
  reported strength 10 at T + 4 minutes, and followers got nothing. The same happened 4 minutes after
  an earthquake that had been withdrawn. Only the clusters showed those reports.
- **Should someone with early word off get an ending?** This is the open question in NOTES.md. It also
  reaches people who never had the first notice. Eve followed `a` while a thread was unconfirmed, and
  turned early word off in her next request. Her only notice was `retracted`, of a thread that she had
  never read and that isn't in her list.
- **Should the 1,000 follows be for life, and include turning early word on?** Gus turned it on and off
  999 times in one town, with a notice somewhere between each. He then couldn't follow a second town. Once
  he had unfollowed the first, he couldn't follow that either, even with early word off.
- **Should a report be refused because the thread that it opens is too large?** With the mismatch
  `abs(felt - 4)`, a million reports from T were assigned to an earthquake from T - 400 s. The third
  resident to report strength 9 at T got 422 `over_cpu`, and the report wasn't saved.
- **How slow may an empty poll be?** No page names this one. After 10,000 withdrawals that weren't for
  them, `GET /notices` took 1.7 s for a follower of 1,000 towns, and 0.3 s for one of 100. After 60,000
  it took 10 s. An empty page gives no later `after` to ask with, so each poll costs the same.

### What else was tried

- 60 random histories of 220 steps, compared after each step with a model that was written for this
  review. They had reports at the edges of the 2 and 5 minutes, removals, follows and settings,
  revisions, merges, withdrawals, retractions, dismissals, moved towns, new windows and kills. The model
  had no corrections. One history differed once, and agreed on each rerun. Its earthquake was withdrawn
  three steps after a confirmation fell due, and a confirmation can take a second.
- The ticket's case 4, with a kill during the 30 seconds. Leaving, and joining again by the same name.
- 27 bodies and content types for `PUT /follows/:town`, and a reused key. Odd times, magnitudes,
  formulas, cursors and `after`. The admin demoting themselves, and staff who have been dismissed.
- 4 clients changing one follow while 12 residents opened threads.
- An unconfirmed thread in each of 30,000 towns. One dismissal retracted them all in 2.5 s. Another
  30,000 were confirmed, and their earthquake was revised, merged and withdrawn. Followers of 300 of the
  towns, with early word on and off, had the right notices within 8 s, and the same after a kill.
