# Notes

## Open questions

None.

## Rules that must always hold

1. My report counts toward at most one earthquake, and is never in two threads' summaries at once.
2. However often I report an earthquake, and from however many towns, I count once for it.
3. My report is never put down to an earthquake that began after I posted it, or that has been withdrawn.
4. Shaking is never confirmed as an earthquake that, as listed then, began after the shaking's thread
   opened.
5. I see exactly one thread for each earthquake in my town, even after a merge or a confirmation, unless
   it's withdrawn before that opens. Unconfirmed threads can only guess at what's one tremor.
6. However busy the list is, my town's thread opens. I'm corrected when the picture of a thread that I
   see materially changes, and only then, and never with counts that a rematch has left half done. With
   early word off, I still get every opening and correction of my town's earthquakes.
7. If I was told of something, I'm told once how it ends: when unconfirmed shaking is confirmed or
   retracted, and when an earthquake is withdrawn. That holds even if I heard of the earthquake through
   a duplicate or a confirmation, have stopped following the town, or have turned early word off. Staff
   can withdraw or retract it however much residents have posted.
8. Only staff change the list, the towns and the formulas, or retract a thread, and only I can read or
   remove my reports.
9. Nobody learns what I follow, and my early word setting changes nothing that anyone else sees. Other
   residents learn of my reports only through a town's summaries and notices, and staff also through
   clusters and unconfirmed threads. None of those names me or my report.
10. However often someone repeats requests that leave nothing changed, my report is still taken.
11. However many reports one burst has, staff can review the other clusters. README.md gives the size
    past which the burst's own, and any right beside it, are left out.

## Other rules

Accounts
- Anyone may join, and report from or follow any town. So a summary of one resident shows the strength
  that they gave. A resident is an account, so someone with two counts twice.
- A resident keeps at most 5,000 reports, and may start following towns 1,000 times in all.
- When a resident leaves, their reports go, and the summaries change.
- If one person's name is another's id, the admin's request means the one with that id. Once that
  person has left, it's only a name.

The list and the formulas
- No earthquake can be listed until there are formulas. Formulas are refused if they have no value for
  some sample earthquakes. Where they have none for a real one, it doesn't fit.
- New formulas, or a town's new position, apply to old reports too.
- A merged earthquake's reports are matched again like any others, so not all need go to the one
  that's kept.
- After a merge or a withdrawal, staff may list the earthquake again under a new id.
- A rematch that overlaps one under way does its first batch at once, and the rest when that one ends.

Reports
- A report may say that it was felt before its earthquake began, since watches are wrong. `felt_at` and
  `began_at` may be up to a minute ahead of our clock, and as far back as the year 0.
- A repeat goes neither to another earthquake nor into a cluster.
- A dismissal covers exactly the reports that were in the cluster, so it comes back for review if even
  one changes. Dismissed reports are still matched to an earthquake that's listed later.

Earthquakes' threads
- A thread opens with the first report that counts in its town. A duplicate's thread drops out of the
  list, and a withdrawn earthquake's stays, marked as withdrawn.
- The thread that a merge or a confirmation calls for opens even if no resident counts in the town.
- An opening waits for the same rematches as a correction, but for 10 seconds at most from the change
  that began them. It then gives the picture as it stands, which has no residents if a revision has just
  freed them all. A thread that rests on a report which the rematch has yet to reach opens when it does.

Corrections and notices
- A change is material if, since the thread's last notice, the average strength has moved by a level, or
  the number of residents has gone to or from none, or has doubled or halved and by at least 10. For an
  earthquake, it also is if the magnitude has moved by 0.5, or the time by a minute.
- A correction comes at least 30 seconds after its thread's last notice. A confirmation doesn't wait for
  that, and a merge's or a withdrawal's notice never waits at all.
- A correction also waits, and a thread shows `is_updating`, during a rematch that could change its
  counts. That wait has no limit. For an earthquake, it's a rematch for new formulas, a town's move, or a
  change to an earthquake that began within twice `window_seconds` of it, before or after the change.
  For an unconfirmed thread, it's one that has yet to finish with the times that it covers, and its
  confirmation waits too.
- A follower gets only the openings and corrections that are issued while they follow the town.
- The notice of a merge or a withdrawal goes once to each person who counts as told of the earthquake,
  as README.md defines it, and to nobody else.
- Notices are numbered across all towns, so an inbox's numbers have gaps.
