# Notes

## Open questions

- **Should followers hear of shaking that no listed earthquake explains?** Today they don't. Only
  staff see such a cluster, and a thread opens once an earthquake is listed.
- **Is an inbox enough to "notify" someone?** The spec names no mail or push service, so notices
  wait in an inbox that a client polls.
- **What is a material change?** The spec doesn't say. The thresholds are ours, and staff can't set
  them.
- **Can a withdrawal or a merge be undone?** Today it's final. Staff list the earthquake again under
  a new id, and its reports move to that.

## Rules that must always hold

1. My report counts toward at most one earthquake.
2. However often I report an earthquake, and from however many towns, I count once for it.
3. My report is never put down to an earthquake that began after I posted it.
4. When an earthquake is withdrawn, it keeps none of our reports.
5. If I was told of an earthquake, I'm told when it's withdrawn, even if I've stopped following the
   town, or heard of it as a duplicate that was merged into it.
6. I see one thread for each tremor in my town, and I'm corrected when its picture materially
   changes, and only then.
7. Only staff change the list, the towns and the formulas, and only I can read or remove my reports.
