# Notes

## Open questions

None.

## Rules that must always hold

1. My report counts toward at most one earthquake.
2. However often I report an earthquake, and from however many towns, I count once for it.
3. My report is never put down to an earthquake that began after I posted it.
4. When an earthquake is withdrawn, it keeps none of our reports.
5. If I was told of an earthquake, I'm told when it's withdrawn, even if I've stopped following the
   town, or heard of it as a duplicate that was merged into it.
6. I see one thread for each earthquake in my town, and I'm corrected when the picture of a thread
   that I see materially changes, and only then. Unconfirmed threads can only guess at what's one tremor.
7. Only staff change the list, the towns and the formulas, or retract a thread, and only I can read or
   remove my reports.
8. Nobody learns what I follow. Other residents learn of my reports only through a town's summaries
   and notices, and staff also through clusters and unconfirmed threads. None of those names me or
   my report.
9. However busy the list is, my town's thread opens, and no correction's new counts are ones that a
   rematch has left half done.
10. If I was told of an earthquake or of unconfirmed shaking, staff can withdraw or retract it and
    I'm told, however much residents have posted.
11. A merge or a confirmation leaves my town with exactly one thread for the earthquake, unless it's
    withdrawn.
12. If I was told of unconfirmed shaking, I'm told once when it's confirmed or retracted, and again if
    its earthquake is withdrawn, even if I've stopped following the town or turned early word off.
13. No report is in two threads' summaries at once.
14. With early word off, I still get every opening and correction of my town's earthquakes.
15. My early word setting changes nothing that anyone else sees.
16. However often someone repeats requests that leave nothing changed, my report is still taken.
17. Shaking is never confirmed as an earthquake that, as listed then, began after the shaking's thread
    opened.
18. However many reports one burst has, staff can review the other clusters. README.md gives the size
    past which the burst's own, and any right beside it, are left out.

## Other rules

Staff
- If one person's name is another's id, the admin's request means the one with that id. Once that
  person has left, it's only a name.

Reports
- Nothing expires. Anyone may join, and report from any town. A resident is an account, so someone
  with two counts twice.
- Of a resident's reports of one earthquake, the one that fits best counts, and in a tie the first. The
  others are repeats, which go neither to another earthquake nor into a cluster.
- If two earthquakes fit equally well, the report goes to the one that began first, and then by id.
- A report may say that it was felt before its earthquake began, since watches are wrong. `felt_at` and
  `began_at` may be up to a minute ahead of our clock, and as far back as the year 0.
- A merged earthquake's reports are matched again like any others, so not all need go to the one
  that's kept.
- New formulas, or a town's new position, apply to old reports too.
- No earthquake can be listed until there are formulas. Formulas are refused if they have no value for
  some sample earthquakes. Where they have none for a real one, it doesn't fit.
- A resident keeps at most 5,000 reports, and may start following towns 1,000 times in all.
- When a resident leaves, their reports go, and the summaries change. Old notices stay as they were.

Threads and notices
- Notices wait in an inbox that a client polls.
- A merge or a withdrawal is final. Staff may list the earthquake again under a new id.
- A thread opens with the first report that counts in its town. A duplicate's thread drops out of the
  list, and a withdrawn earthquake's stays, marked as withdrawn.
- A merge opens a thread about the earthquake that's kept in each town that has one about the duplicate,
  even if no resident counts there. If that's merged before it opens, the last one kept gets it, and if
  it's withdrawn first, none opens. Merges from before this rule are left as they were.
- A change is material if, since the thread's last notice, the average strength has moved by a level,
  the number of residents has doubled or halved and by at least 10, it has gone to or from none, the
  magnitude has moved by 0.5, or the time by a minute.
- A thread's corrections are at least 30 seconds apart. A merge's or a withdrawal's notice never waits.
- A correction also waits, and a thread shows `is_updating`, during a rematch that could change its
  earthquake's counts. That's one for new formulas, a town's move, or a change to an earthquake that
  began within twice `window_seconds` of it, before or after the change. That wait has no limit.
- An opening waits for those rematches too, but for 10 seconds at most from the change that began them.
  It then gives the picture as it stands, which has no residents if a revision has just freed them all.
  A thread that rests on a report which the rematch has yet to reach opens when it does.
- A rematch that overlaps one under way does its first batch at once, and the rest when that one ends.
- Anyone who has joined may follow any town, so a summary of one resident shows the strength that they
  gave. Notices are numbered across all towns, so an inbox's numbers have gaps.
- A follower gets the openings and corrections that are issued while they follow the town.
- You count as told of an earthquake if you followed a town while it had a thread about it, you got a
  `confirmed` that names it, or a report of yours was ever assigned to it. You then get one notice of
  its merge or withdrawal.

Unconfirmed threads ("within" means before or after, and includes the limit)
- Only posting a report opens one, and at once. The report has to be unexplained, uncovered and felt
  within an hour of its posting. Counting it, 3 residents need unexplained, uncovered reports from that
  town, felt within 2 minutes of it. A `pending` report isn't unexplained.
- None opens if the town has a thread about a listed or withdrawn earthquake that began within 5 minutes
  of when the report was felt, or a merge or a confirmation has called for one. An earthquake's thread
  that only a report has called for doesn't stop an unconfirmed one until it opens.
- A thread keeps that report's `felt_at`. It covers the town's reports that were felt within 5 minutes
  of that, whenever they're posted, even after it has ended. Where two could, the first opened does.
- Its summary counts each resident once, by their strongest unexplained report that it covers. Its
  corrections have the same thresholds for residents and strength as any, and the same 30 seconds.
- It's confirmed once more than half of the residents whose reports it covers have one of those assigned
  to any earthquake, even as a repeat. Its earthquake has the most of them, with ties settled as for a
  report. It drops out of the list, and the town gets that earthquake's thread, as after a merge.
- Reports assigned to an earthquake that began after the thread opened, which is the `at` of its first
  notice, are left out of that decision: out of the half, the residents that it's half of, and the
  choice of earthquake. One that began at that very moment can confirm it, even after a revision.
- Corrections and confirmations wait, and it shows `is_updating`, while a rematch has yet to finish
  with the times that it covers. A confirmation doesn't wait the 30 seconds.
- Staff retract it, or dismiss a cluster that has its town and whose first and last reports span its
  `felt_at`. It then stays in the list, with no residents. Either ending is final, even if the cluster
  is reopened. Removing reports retracts nothing.
- `unconfirmed` notices go to those who follow the town then with early word on. `confirmed` and
  `retracted` go to everyone who followed it with early word on while the thread was unconfirmed, even
  for a moment, since their list showed it.

Early word
- Each follow has its own setting. It's on unless the resident says otherwise, and is forgotten when
  they stop following the town. Anything but `true` or `false` gets 400, and that includes `null`.
- With it off, the town's list leaves out the unconfirmed and the retracted threads, even for staff.
- For unconfirmed threads, turning it on is like starting to follow then, and turning it off is like
  stopping. Notices that are already in the inbox stay, and no earlier one arrives. So whoever had it on
  while a thread was unconfirmed gets its one `confirmed` or `retracted`, and no more of its corrections.
- Turning it on may count as a new follow toward the 1,000, and is refused when new follows are for
  lack of memory. Turning it off never counts as one.

Clusters
- Unexplained reports are neighbors if they were felt within 2 minutes, in towns within 50 km. A cluster
  is all that neighbors connect, if at least 3 residents posted them.
- A dismissal covers exactly the reports that were in the cluster, so it comes back for review if even
  one changes. Dismissed reports are still matched to an earthquake that's listed later.
- A page of clusters can be over its `limit`, since it ends only at a lull in the reports.
