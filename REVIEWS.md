# Reviews

## 2027-01-09, at 91bfdb9

Three bugs, none of them in matching, in who gets a notice, or in the early word setting. Everything
here was seen through the built program, with README.md's formulas unless it says otherwise. T is 10
minutes ago, and town `a` is at 0, 0. The crowds were posted with `REPORTS_PER_HOUR` raised.

### Bugs, worst first

**1. A stranger can have everyone's reports refused, with requests that change nothing.**
- Input: start with `STET_MEMORY=256M`, and add `a`. Join 3 accounts. Each sends `PUT /follows/a`
  100,000 times, with a new `idempotency-key` each time. That took 49 s. Then someone else posts a report.
- Right answer: 201. The service has no reports and 3 follows, and README.md gives that limit room for
  about 100,000 reports. One person shouldn't be able to silence every town within a minute.
- What it did: all 300,000 got 204, and the report got 507, "the service's memory is full". Reports still
  got 507 a minute later, and after a restart. Joining and following got 507 at first too. Reports were
  taken again once the 3 accounts left, and no route lets staff remove an account. With `1G`, the first
  507 came after 9 accounts and 164 s, though with just those it lifted within 20 s.

**2. One very large burst of unexplained reports stops staff from reviewing clusters, even older ones.**
- Input: start with `STET_MEMORY=4G`. Three residents report from `a` at T - 50 minutes, which makes a
  small cluster. Then 180 residents each post 2,500 reports from `a`, felt in the 25 s from T, with no
  earthquake listed. Staff send `GET /clusters?limit=1`, and dismiss the small cluster.
- Right answer: 200 with the large cluster, and 204. SPEC.md keeps unexplained clusters for review, all
  450,000 reports were accepted, and README.md gives that limit room for about 1.6 million.
- What it did: `GET /clusters` got 507 `over_memory`, "ask for less at a time", and did after a restart.
  So did `GET /clusters/dismissed`. The dismissal got 500 `unsure`. With 400,000 reports, `GET /clusters`
  took 1.4 s.

**3. A retried dismissal says that it failed, when it was done.**
- Input: Fan follows `a`, and three residents report from it at T. Staff dismiss the cluster with
  `idempotency-key: d1`. A fourth resident reports at T. Staff repeat the request, with the same key.
- Right answer: the first reply, 204, as it is without the fourth report. README.md says that the key
  makes a retry safe.
- What it did: 404, "there's no such cluster, or it has changed", and `GET /clusters/dismissed` is empty.
  Staff who lost the first reply would think that nothing was done, but Fan has been sent `retracted`,
  which is final.

### For the owner to decide

README.md or NOTES.md allows each of these, but they could hurt a user.

- **Should news wait without limit while staff keep revising?** With 100,000 reports of `q`, staff raised
  it from 4 to 4.6, and then revised it each second for 90 s. Its correction came only after they
  stopped. So did the confirmation in a town 6,000 km away, whose own earthquake was listed at the start.
  Meanwhile that town's list had two threads for the one tremor, and the unconfirmed one had no residents.
- **Should a false alarm silence a real one?** Staff retracted a thread from T. Four residents then
  reported strength 10 at T + 4 minutes, and followers got nothing. The same happened 4 minutes after
  an earthquake that had been withdrawn. Only the clusters showed those reports.
- **Should someone with early word off get an ending?** This is the open question in NOTES.md. It also
  reaches people who never had the first notice. Eve followed `a` while a thread was unconfirmed, and
  turned early word off in her next request. Her only notice was `retracted`, of a thread that she had
  never read and that isn't in her list.
- **Should the 1,000 follows be for life, and include turning early word on?** Gus turned it on and off
  999 times in one town, with a notice somewhere between each. He then couldn't follow a second town. Once
  he had unfollowed the first, he couldn't follow that either, even with early word off.
- **Should a report be refused because the thread that it opens is too large?** With the mismatch
  `abs(felt - 4)`, a million reports from T were assigned to an earthquake from T - 400 s. The third
  resident to report strength 9 at T got 422 `over_cpu`, and the report wasn't saved.
- **How slow may an empty poll be?** No page names this one. After 10,000 withdrawals that weren't for
  them, `GET /notices` took 1.7 s for a follower of 1,000 towns, and 0.3 s for one of 100. After 60,000
  it took 10 s. An empty page gives no later `after` to ask with, so each poll costs the same.

### What else was tried

- 60 random histories of 220 steps, compared after each step with a model that was written for this
  review. They had reports at the edges of the 2 and 5 minutes, removals, follows and settings,
  revisions, merges, withdrawals, retractions, dismissals, moved towns, new windows and kills. The model
  had no corrections. One history differed once, and agreed on each rerun. Its earthquake was withdrawn
  three steps after a confirmation fell due, and a confirmation can take a second.
- The ticket's case 4, with a kill during the 30 seconds. Leaving, and joining again by the same name.
- 27 bodies and content types for `PUT /follows/:town`, and a reused key. Odd times, magnitudes,
  formulas, cursors and `after`. The admin demoting themselves, and staff who have been dismissed.
- 4 clients changing one follow while 12 residents opened threads.
- An unconfirmed thread in each of 30,000 towns. One dismissal retracted them all in 2.5 s. Another
  30,000 were confirmed, and their earthquake was revised, merged and withdrawn. Followers of 300 of the
  towns, with early word on and off, had the right notices within 8 s, and the same after a kill.

## 2027-01-09, second review, at c4abe31

Three more bugs. None loses data or breaks a rule that must always hold. This review looked where the
first didn't, with the same setup. The code hasn't changed since, so the first's bugs are still open.

### Bugs, worst first

**1. With a long window, a new earthquake's thread takes minutes to open during a run of aftershocks.**
- Input: set `window_seconds` to 86,400, which README.md allows. List 2,000 earthquakes of magnitude 4
  at `a`, evenly over the 22 hours before T. 100 residents each post 2,000 reports of strength 4, felt
  2 to 10 s after one of them. Once all is quiet, five report at T + 303 s, and staff list one more
  earthquake, from T + 300 s.
- Right answer: `confirmed` and `opened` within seconds. One earthquake was added, and it explains five
  reports. NOTES.md lets a thread wait for its rematch, but this is minutes of work, for each earthquake
  that's listed, in the very situation that SPEC.md describes.
- What it did: both came after 155 s. With half the reports it took 76 s, against 0.2 s with a window of
  600. Staff then raised it to magnitude 5, and listed a small earthquake each minute for 5 minutes. The
  correction took 9 minutes, with other work on the machine for part of that time.

**2. Someone who joined with an email address as their name can never be made staff.**
- Input: `POST /join` with the name `maria@obs`, or a full address. The admin sends `PUT /staff/maria@obs`.
- Right answer: 204, as for `maria`, `@maria` or `Zoë Müller`. Or else joining should refuse the name.
  README.md puts no condition on a name, and an address is an ordinary one for a seismologist to choose.
- What it did: she joined, logged in and posted, but the admin got 404, "it wasn't found". It was the
  same with `%40`, with her id, and after a restart. Nothing says why, and she can't change her name.

**3. A report whose mismatch is exactly 1 is often left unexplained.**
- Input: list an earthquake at `a`, with depth 0 and magnitude 4.2. Report strength 4 from `a`, felt 96 s
  after it began. The expected strength is 4.8, so the mismatch is 96 / 120 + 0.8 / 4, which is 1.
- Right answer: `counted`. README.md says that a mismatch of at most 1 fits, and that mismatches are
  compared to six decimal places.
- What it did: `unexplained`, as were 73 of 220 such reports. It's rare with these formulas, but a simpler
  one loses a whole level of strength. With `expected_strength` as `magnitude`, and the mismatch
  `max(abs(lag) / 120, abs(felt - expected) / 0.6)`, strength 4 counts for magnitude 4.6 and not for 3.4.

### For the owner to decide

NOTES.md allows each of these, but they could hurt a user.

- **Should shaking be confirmed as an earthquake that began after it was announced?** Three residents
  reported strength 9, and Fan got `unconfirmed`. A magnitude 3 began 20 s later and was listed, and the
  same three reported it as strength 2. Fan was told that the first shaking was `confirmed` as that one.
  The list then had one thread, with an average of 2.0, while all three reports of 9 were still
  unexplained. In a run of aftershocks, a small one that's listed first can explain away a damaging one.
- **Should dismissing one cluster retract another's thread?** Towns `p`, `q` and `r` were in a line, 44 km
  apart. A cluster of strength 2 had one report from `p`, one from `q`, and then 13 minutes of them from
  `r`. Near its end, three others in `p` reported strength 9, which made a cluster and a thread of its
  own. Staff dismissed the weak cluster. `p`'s followers got `retracted`, which is final, though the
  strong cluster was still open for review. README.md says that a dismissal retracts "its" threads.
- **Should a dismissal miss its own thread?** Four residents reported at T, T + 1 s, T + 5 s and T + 2 s.
  The third, whose report had opened the thread, removed it. Dismissing the cluster of the other three
  got 204, and left their thread `unconfirmed`, with 3 residents.
- **Should a second tremor vanish as repeats of the first?** Three residents each reported a listed
  magnitude 4, and then strength 5 from 80 s after it began. Each second report was a `repeat`, and there
  was no cluster, so staff had no sign that all three had felt something again.

### What else was tried

- Corrections, which the first review's model left out. 4 random histories ran in real time for 4
  minutes each, in 50 towns, with removals, revisions, merges, withdrawals, moved towns and 25 kills.
  Each of 1,479 corrections was material, followed on from the last notice and came at least 30 s after
  it. At the end none was owed, and every assignment and summary agreed with a plain model. A follower
  with early word off had exactly the other's notices about earthquakes.
- Upgrading data from d70fde6, 61c741d, b05b312 and f3c73bd, each killed in mid-rematch. Notices, threads,
  follows, dismissals and idempotency keys were kept, the rematch ended, and withdrawals reached a former
  follower.
- Each data file cut short, emptied, removed and altered, which either lost nothing or stopped the start.
  The folder reached through a link, replaced while in use (503), and opened by a second server.
- 1,821 random formulas against Python's arithmetic, and 20 odd ones. Odd names, times and report bodies.
- 300 posts at once under 100 keys against the hourly limit, before and after a kill. Leaving with 5,000
  reports in 5,000 threads and 1,000 follows, with a kill straight after. An earthquake that was listed
  ahead of the clock, and reported before it began.
