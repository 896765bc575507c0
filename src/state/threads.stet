// Towns' threads about earthquakes.
part of state

pub type ThreadKey = (Text, Text)  // the quake, and the town

// `opened_by` is the number of its first notice, and `told` is the picture in its latest.
pub data Thread { opened_by: Int, told: Picture, told_at: Moment }

// A town's picture may have changed since its thread was last looked at.
pub data Recheck {
  due: Moment,
  waiting_since: Moment? = none,  // when the thread's opening began to wait
  is_promised: Bool = false,      // by a merge or a confirmation, even if no resident counts
}

pub data RecheckIndexes { due: store.Due }

pub RecheckIndexes is store.Indexes<ThreadKey, Recheck> {
  fn add_keys(edit self, _key: ThreadKey, recheck: Recheck) { @due.add(recheck.due) }
}

fn guard_threads(before: State, after: State, edit tx: Tx) {
  opens_once = after.threads.all_changes(before.threads, (_, was, now) => {
    was is none or was?.opened_by == now?.opened_by
  })

  kept_opens_once = tx.keeps_rule("an earthquake's thread opens once, and stays", opens_once)
  proved require kept_opens_once

  is_announced = after.threads.all_changes(before.threads, (key, _, _) => {
    after.notices.get(after.latest_notice()) is some(notice)
      and not before.notices.has(after.latest_notice())
      and notice.thread() == some(key)
  })

  kept_is_announced =
    tx.keeps_rule("an earthquake's thread changes only with a notice", is_announced)
  proved require kept_is_announced
}
