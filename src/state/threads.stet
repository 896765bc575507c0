// Towns' threads about earthquakes.
part of state

pub type ThreadKey = (Text, Text)  // the quake, and the town

// `opened_by` is the number of its first notice, and `told` is the picture in its latest.
pub data Thread { opened_by: Int, told: Picture, told_at: Moment }

// A town's picture may have changed since its thread was last looked at.
pub data Recheck {
  due: Moment,
  waiting_since: Moment? = none,  // when the thread's opening began to wait
  is_promised: Bool = false,      // by a merge or a confirmation, even if no resident counts
}

pub data RecheckIndexes { due: store.Due }

pub RecheckIndexes is store.Indexes<ThreadKey, Recheck> {
  fn add_keys(edit self, _key: ThreadKey, recheck: Recheck) { @due.add(recheck.due) }
}
