// The notices that have been issued. inbox.stet works out whose they are.
part of state

pub type News =
  | opened(town: Text, picture: Picture)
  | corrected(town: Text, was: Picture, picture: Picture)
  | merged(into: Text)
  | withdrawn
  | unconfirmed(town: Text, was: TremorPicture?, picture: TremorPicture)
  | confirmed(town: Text, quake: Text)
  | retracted(town: Text)

// Notices are numbered from 1. Each is stored once, however many people it's for.
// `subject` is the id of the earthquake or the tremor that it's about.
pub data Notice { at: Moment, subject: Text, news: News }
pub Notice is store.Row { subject as "quake" }

// The earthquake's thread that it opens or corrects.
pub fn Notice.thread(self) -> ThreadKey? {
  (:opened(town, _) | :corrected(town, _, _)) = @news else return none
  (@subject, town)
}

pub fn Notice.tremor(self) -> Text? {
  if @news is :unconfirmed(_, _, _) | :confirmed(_, _) | :retracted(_) { @subject } else { none }
}

pub data NoticeIndexes {
  by_town: store.Index<(Text, Bool)>,  // and whether it's early word
  openings: store.Index<Text>,         // by town, if it opened a thread
  closings: store.Index<Int>,
  endings: store.Index<Text>,  // by town, if it ended an unconfirmed thread
  confirmations: store.Index<ThreadKey>,
}

pub NoticeIndexes is store.Indexes<Int, Notice> {
  fn add_keys(edit self, number: Int, notice: Notice) {
    match notice.news {
      :opened(town, _) | :corrected(town, _, _) => @by_town.add((town, false))
      :unconfirmed(town, _, _) => @by_town.add((town, true))
      :merged(_) | :withdrawn => @closings.add(number)
      :confirmed(town, _) | :retracted(town) => @endings.add(town)
    }

    if notice.news is :opened(town, _) | :unconfirmed(town, none, _) { @openings.add(town) }
    if notice.news is :confirmed(town, quake) { @confirmations.add((quake, town)) }
  }
}

pub fn State.latest_notice(self) -> Int { @notices.size() }

fn guard_notices(before: State, after: State, edit tx: Tx) {
  are_unchanged = after.notices.all_old_rows(before.notices, _ => false)
  kept_are_unchanged = tx.keeps_rule("a notice never changes", are_unchanged)
  proved require kept_are_unchanged

  are_true = after.notices.all_changes(before.notices, (number, _, now) => {
    now is some(notice) and tells_of_change(before, after, number, notice)
  })

  kept_are_true = tx.keeps_rule("a notice tells of a real change", are_true)
  proved require kept_are_true

  are_causes_in_time = after.notices.all_changes(before.notices, (_, _, now) => {
    notice = now else return true
    :confirmed(_, quake) = notice.news else return true
    after.tremors.get(notice.subject) is some(tremor)
      and after.notices.get(tremor.opened_by) is some(opening)
      and after.had_begun_by(quake, opening.at)
  })

  kept_are_causes_in_time = tx.keeps_rule(
    "shaking is confirmed only as an earthquake that had begun when its thread opened",
    are_causes_in_time,
  )
  proved require kept_are_causes_in_time
}

// Whether a new notice says what has just happened. A correction has to be material.
fn tells_of_change(before: State, after: State, number: Int, notice: Notice) -> Bool {
  if notice.tremor() is some(id) {
    tremor = after.tremors.get(id) else return false
    return tremor.told_by == number
      and after.tells_of_tremor(before.tremors.get(id), tremor, notice.news)
  }

  if before.quakes.get(notice.subject)?.standing != some(:listed) { return false }
  standing = after.quakes.get(notice.subject)?.standing
  match notice.news {
    :opened(town, now) => not before.threads.has((notice.subject, town))
      and after.threads.get((notice.subject, town))
        == some(Thread { opened_by: number, told: now, told_at: notice.at })
    :corrected(town, was, now) => before.threads.get((notice.subject, town))?.told == some(was)
      and after.threads.get((notice.subject, town))?.told == some(now)
      and picture.is_material_change(was, now)
    :merged(into) => standing == some(:merged(into))
    :withdrawn => standing == some(:withdrawn)
    else => false
  }
}

fn State.tells_of_tremor(self, was: Tremor?, now: Tremor, news: News) -> Bool {
  earlier = was
    else return now.status is :unconfirmed
      and now.opened_by == now.told_by
      and news == :unconfirmed(now.town, none, now.told)

  match now.status {
    :unconfirmed => news == :unconfirmed(now.town, earlier.told, now.told)
      and picture.is_material_for_tremor(earlier.told, now.told)
    :confirmed => news is :confirmed(town, quake)
      and town == now.town
      and @quakes.get(quake)?.standing == some(:listed)
      and (@threads.has((quake, town)) or @rechecks.get((quake, town))?.is_promised == some(true))
    :retracted => news == :retracted(now.town)
  }
}
