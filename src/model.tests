// Runs random histories against a plain model. The model works every assignment out afresh, and
// copies each notice to each person, where the server keeps links and works inboxes out.
import sim
import server/saved_state { Tx }
import ./accounts
import ./assignment
import ./catalog
import ./unconfirmed
import ./follows
import ./formulas
import ./geo { Latitude }
import ./inbox
import ./matching { Formulas, Shaking }
import ./paging { Paging }
import ./picture { AverageStrength, Level, Picture, TremorPicture }
import ./publishing
import ./samples { is_sweeping, place_at, second, source_at }
import ./state { staff_role, News, Notice, Report, State, Town, TremorStatus }
import ./sweeps
import ./threads
import ./towns

const residents: List<Text> = ["ann", "bo", "cy", "di"]
const town_ids: List<Text> = ["norcia", "visso"]

// Small enough that most sweeps are still under way when the next step comes.
const tiny_batch = 15

// Towns and earthquakes are at one of three spots, which are 20 km apart in a row.
fn latitude_of(spot: Int) -> Latitude { (F64(spot) * 20.0 / 6371.0).to_degrees() }

data PlainQuake { began: Int, magnitude: Int, spot: Int, is_listed: Bool = true }
data PlainReport { id: Text, resident: Text, town: Text, felt: Int, posted: Int, strength: Int }
data PlainThread { told: Picture, at: Int }

// `audience` is those who have followed the town with early word on while it was unconfirmed.
data PlainTremor {
  town: Text,
  felt: Int,
  opened: Int,
  status: TremorStatus = :unconfirmed,
  told: TremorPicture,
  at: Int,
  audience: Set<Text> = Set(),
}

type World {
  state: State = State {},
  clock: Int = 100,
  window: Int = 30,
  uses_distance: Bool = false,
  spots: Map<Text, Int> = Map(),  // where each town is
  quakes: Map<Text, PlainQuake> = Map(),
  reports: List<PlainReport> = [],
  following: Set<(Text, Text)> = Set(),             // resident and town
  early_word: Set<(Text, Text)> = Set(),            // those of them with it on
  told: Set<(Text, Text)> = Set(),                  // resident and quake
  threads: Map<(Text, Text), PlainThread> = Map(),  // by quake and town
  tremors: Map<Text, PlainTremor> = Map(),          // in the order that they opened
  inboxes: Map<Text, List<Int>> = Map(),
  delivered: Int = 0,
  promised: Set<(Text, Text)> = Set(),       // the threads that merges or confirmations called for
  openings: Map<(Text, Text), Int> = Map(),  // when each began to wait

  // What has changed since there was last no sweep: when those earthquakes began, and whether a
  // town or the formulas have. `busy_since` is when that was.
  busy_since: Int? = none,
  changed_times: List<Int> = [],
  has_general_change: Bool = false,
}

// Makes one change to the server's state, which has to pass its rules. A job's user is "".
fn World.change(edit self, user: Str, make_edit: fn(edit State, edit Tx)) {
  before = copy @state
  var tx = saved_state.fake_tx(user, second(@clock), if user == "chief" { staff_role } else { 0 })
  make_edit(edit @state, edit tx)
  saved_state.run_rules(before, @state, edit tx)
  expect tx.broken_rule is none
  if not is_sweeping(@state) { (@changed_times, @has_general_change) = ([], false) }
  @busy_since = if is_sweeping(@state) { @busy_since else @clock } else { none }
  @deliver()
}

// Whether a rematch that could change the earthquake's counts may still be under way.
fn World.may_be_updating(self, quake: Str) -> Bool {
  began = @quakes[quake].began
  @has_general_change or @changed_times.any(time => (time - began).abs() <= 2 * @window)
}

// With distance, each spot on the way delays the shaking by 5 seconds, and takes half a level off.
fn World.mismatch(self, report: PlainReport, quake: PlainQuake) -> Int? {
  delay = report.felt - quake.began
  if not quake.is_listed or quake.began > report.posted or delay.abs() > @window { return none }
  way = if @uses_distance { 5 * (@spots[report.town] - quake.spot).abs() } else { 0 }
  mismatch = (delay - way).abs() + (10 * (report.strength - quake.magnitude) + way).abs()
  if mismatch <= 40 { mismatch } else { none }
}

fn World.set_formulas(edit self, window: Int, uses_distance: Bool) {
  (@window, @uses_distance, @has_general_change) = (window, uses_distance, true)

  // A distance isn't exact, so with one the limit lies between two whole mismatches.
  (way, limit) = if uses_distance { ("distance / 4", "40.5") } else { ("0", "40") }
  supplied = Formulas {
    travel_seconds: way,
    expected_strength: "magnitude - {way} / 10",
    mismatch: "(abs(lag) + 10 * abs(felt - expected)) / {limit}",
    window_seconds: window,
  }

  @change("chief", (state, tx) => formulas.save(edit state, supplied, tx.now, tiny_batch))
}

fn World.place_town(edit self, id: Str, spot: Int) {
  @spots[id] = spot
  @has_general_change = true
  town = Town { name: id, center: place_at(latitude_of(spot)) }
  @change("chief", (state, tx) => towns.save(edit state, id, town, tx.now, tiny_batch))
}

// The best earthquake for a report, after its mismatch and its time.
fn World.cause_of(self, report: PlainReport) -> (Int, Int, Text)? {
  @quakes.filter_map((id, quake) => (try @mismatch(report, quake), quake.began, copy id)).min()
}

fn World.counts(self, report: PlainReport) -> Bool {
  (mismatch, _, quake) = @cause_of(report) else return false
  not @reports.any(other => {
    other.resident == report.resident
      and @cause_of(other) is some((rival, _, same))
      and same == quake
      and (rival, other.id) < (mismatch, report.id)
  })
}

// The strengths of the reports that count for an earthquake in a town, weakest first.
fn World.strengths(self, quake: Str, town: Str) -> List<Int> {
  local = @reports.filter(it => it.town == town and @cause_of(it)?.2 == some(copy quake))
  local.filter(it => @counts(it)).map(it => it.strength).sorted()
}

// The town's reports that the server has as counted for any revision of an earthquake.
fn World.stored_counts(self, quake: Str, town: Str) -> List<Report> {
  @state.reports.all().values().filter(it => {
    it.is_counted and it.town == town and it.link?.quake == some(copy quake)
  })
}

fn World.picture(self, quake: Str, town: Str) -> Picture {
  @picture_of(quake, @strengths(quake, town))
}

// This may be missing reports that a sweep has yet to come to.
fn World.picture_so_far(self, quake: Str, town: Str) -> Picture {
  counted = @stored_counts(quake, town).filter(it => @state.current_link(it) is not none)
  @picture_of(quake, counted.map(it => it.shaking.strength))
}

fn World.picture_of(self, quake: Str, strengths: [Int]) -> Picture {
  Picture {
    began_at: second(@quakes[quake].began),
    magnitude: matching.Magnitude.units(100 * @quakes[quake].magnitude),
    residents: strengths.size,
    average_strength: average_of(strengths),
  }
}

fn average_of(strengths: [Int]) -> AverageStrength? {
  tenths = (10.0 * F64(strengths.sum()) / F64(strengths.size)).round().to_int()
  tenths.map(it => AverageStrength.units(it))
}

// The first thread to open of those that could cover the report.
fn World.cover_of(self, report: PlainReport) -> Text? {
  @tremors.keys().first_where(id => {
    @tremors[id].town == report.town and (@tremors[id].felt - report.felt).abs() <= 300
  })
}

fn World.covered_by(self, id: Str) -> List<PlainReport> {
  @reports.filter(it => @cover_of(it) == some(copy id))
}

// Whether its resident would be shown it as unexplained, even if a sweep has yet to come to it.
fn World.is_unexplained_so_far(self, report: PlainReport) -> Bool {
  @state.report((report.resident, report.id)).link is none
}

fn World.calls_for_tremor(self, report: PlainReport) -> Bool {
  free = @reports.filter(it => @is_unexplained_so_far(it) and @cover_of(it) is none)
  close_by = free.filter(it => it.town == report.town and (it.felt - report.felt).abs() <= 120)
  is_known = (@threads.keys() + @promised.keys()).any(((quake, town)) => {
    town == report.town
      and @state.quake(quake).standing is not :merged(_)
      and (@threads.has((quake, town)) or @state.rechecks.has((quake, town)))
      and (@quakes[quake].began - report.felt).abs() <= 300
  })

  free.has(report)
    and (report.posted - report.felt).abs() <= 3_600
    and Set.of(close_by.map(it => it.resident)).size >= 3
    and not is_known
}

fn strongest_of_each(reports: [PlainReport]) -> List<Int> {
  residents
    .filter_map(name => reports.filter(it => it.resident == name).map(it => it.strength).max())
    .sorted()
}

fn World.tremor_strengths(self, id: Str) -> List<Int> {
  strongest_of_each(@covered_by(id).filter(it => @cause_of(it) is none))
}

fn World.tremor_strengths_so_far(self, id: Str) -> List<Int> {
  strongest_of_each(@covered_by(id).filter(it => @is_unexplained_so_far(it)))
}

fn tremor_picture(felt: Int, strengths: [Int]) -> TremorPicture {
  TremorPicture {
    felt_at: second(felt),
    residents: strengths.size,
    average_strength: average_of(strengths),
  }
}

fn World.is_owed_correction(self, id: Str) -> Bool {
  (was, now) = (@tremors[id].told.average_strength, average_of(@tremor_strengths(id)))
  ((was?.units else 0) - (now?.units else 0)).abs() >= 10 and @clock >= @tremors[id].at + 30
}

// The earthquake that the thread should be confirmed as.
fn World.confirmation_of(self, id: Str) -> Text? {
  covered = @covered_by(id).filter(it => {
    not (@cause_of(it) is some((_, began, _)) and began > @tremors[id].opened)
  })

  causes = Set.of(covered.filter_map(it => (copy it.resident, (try @cause_of(it)).2))).keys()
  assigned = Set.of(causes.map(it => it.0))
  if 2 * assigned.size <= Set.of(covered.map(it => it.resident)).size { return none }
  causes
    .map(((_, quake)) => (-causes.count(it => it.1 == quake), @quakes[quake].began, copy quake))
    .min()?.2
}

// Whether the town's followers are owed an opening or a correction. Four residents are too few for
// their number alone to be material.
fn World.has_news(self, quake: Str, town: Str) -> Bool {
  if not @quakes[quake].is_listed { return false }
  now = @picture(quake, town)
  told =
    (@threads.get((quake, town)) else return now.residents > 0 or @promised.has((quake, town))).told
  (was, strength) = (told.average_strength?.units else 0, now.average_strength?.units else 0)
  (was - strength).abs() >= 10
    or (told.magnitude.units - now.magnitude.units).abs() >= 50
    or (told.began_at.seconds() - now.began_at.seconds()).abs() >= 60
}

fn World.post(edit self, report: PlainReport) {
  @reports.push(report)
  PlainReport { id, resident, town, felt, posted, strength } = report
  shaking = Shaking { felt_at: second(felt), posted_at: second(posted), strength }
  @change(resident, (state, tx) => {
    assignment.add_report(edit state, (resident, id), town, shaking)
    unconfirmed.open_if_due(edit state, (resident, id), tx.now, () => "t{id}")
  })

  // If it called for one, it's covered by now.
  expect not @calls_for_tremor(report)
}

// Retracts as a dismissal does, for a cluster in one town.
fn World.retract(edit self, town: Str, first: Int, last: Int) {
  wanted = @tremors.map((_, it) => {
    is_inside = it.town == town and first <= it.felt <= last
    if is_inside and it.status is :unconfirmed { TremorStatus.retracted } else { it.status }
  })

  felt = (second(first), second(last))
  @change("chief", (state, tx) => unconfirmed.retract_all(edit state, [town], felt, tx.now))
  expect @tremors.map((_, it) => it.status) == wanted
}

fn World.remove_oldest_report(edit self, resident: Str) {
  id = @reports.remove(@reports.find_where(it => it.resident == resident) else return).id
  @change(resident, (state, _) => assignment.remove_report(edit state, (resident, id)))
}

fn World.follow(edit self, resident: Str, town: Str) {
  chosen = sim.one_of([none, some(true), some(false)])
  is_new = @following.add((resident, town))
  if chosen else is_new { @early_word.add((resident, town)) }
  if chosen == some(false) { @early_word.retain(it => it != (resident, town)) }
  @change(resident, (state, _) => follows.follow(edit state, resident, town, chosen))
}

fn World.follow_or_stop(edit self, resident: Str, town: Str) {
  if not @following.has((resident, town)) { return @follow(resident, town) }
  @following.retain(it => it != (resident, town))
  @early_word.retain(it => it != (resident, town))
  @change(resident, (state, _) => follows.unfollow(edit state, resident, town))
}

// Later steps under the same name are a newcomer's, who mustn't inherit anything.
fn World.leave(edit self, resident: Str) {
  @reports.retain(it => it.resident != resident)
  @following.retain(it => it.0 != resident)
  @early_word.retain(it => it.0 != resident)
  @told.retain(it => it.0 != resident)
  @inboxes[resident] = []
  for id in @tremors.keys() { _ = @tremors[id].audience.swap_remove(resident) }
  @change("", (state, tx) => {
    saved_state.act_as(edit tx, resident)
    accounts.forget_resident(edit state, edit tx, resident)
  })
}

fn World.list(edit self, id: Str, quake: PlainQuake) {
  if @quakes.get(id) is some(was) { @changed_times.push(was.began) }
  @changed_times.push(quake.began)
  @quakes[id] = quake
  magnitude = matching.Magnitude.units(100 * quake.magnitude)
  source = source_at(quake.began, magnitude, latitude_of(quake.spot))
  @change("chief", (state, tx) => catalog.list(edit state, id, source, tx.now, tiny_batch))
}

// Merges an earthquake into another, or withdraws it if they're the same.
fn World.close(edit self, id: Str, into: Str) {
  @quakes[id].is_listed = false
  @changed_times.push(@quakes[id].began)
  for town in town_ids {
    if id != into { @pass_on((id, town), (into, town)) }
  }

  @change("chief", (state, tx) => if id == into {
    catalog.withdraw(edit state, id, tx.now, tiny_batch)
  } else {
    catalog.merge(edit state, id, into, tx.now, tiny_batch)
  })
}

// An opening that's passed on doesn't start to wait afresh.
fn World.pass_on(edit self, duplicate: (Text, Text), kept: (Text, Text)) {
  if not @threads.has(duplicate) and not @promised.has(duplicate) { return }
  since = if @threads.has(duplicate) { @clock } else { @openings[duplicate] }
  @openings[kept] = min(since, @openings.get(kept) else since)
  @promised.add(kept)
}

// Does a batch of any one sweep.
fn World.sweep(edit self) {
  periods = @state.sweeps.all().keys()
  if periods.is_empty() { return }
  period = sim.one_of(periods)
  @change("", (state, tx) => sweeps.advance(edit state, period, tx.now, tiny_batch))
}

// Runs any one recheck that's due, as the jobs may, even in the middle of a sweep.
fn World.recheck(edit self) -> Bool {
  if Sim.below(2) == 0 { return @recheck_quake() or @recheck_tremor() }
  @recheck_tremor() or @recheck_quake()
}

fn World.recheck_tremor(edit self) -> Bool {
  due = @state.tremor_rechecks.all().to_list().filter(it => it.1.due <= second(@clock))
  if due.is_empty() { return false }
  id = sim.one_of(due).0
  @change("", (state, tx) => unconfirmed.recheck(edit state, id, tx.now))
  if @has_tremor_news(id) { expect @may_be_updating_tremor(id) }
  true
}

fn World.has_tremor_news(self, id: Str) -> Bool {
  @tremors[id].status is :unconfirmed
    and (@confirmation_of(id) is not none or @is_owed_correction(id))
}

fn World.may_be_updating_tremor(self, id: Str) -> Bool {
  felt = @tremors[id].felt
  @has_general_change or @changed_times.any(time => (time - felt).abs() <= 300 + @window)
}

fn World.recheck_quake(edit self) -> Bool {
  due = @state.rechecks.all().to_list().filter(it => it.1.due <= second(@clock))
  if due.is_empty() { return false }
  key = sim.one_of(due).0
  if not @openings.has(key) { @openings[key] = @clock }
  @change("", (state, tx) => publishing.recheck(edit state, key, tx.now))

  // News is put off only by a rematch that could change it, and an opening by 10 seconds at most.
  (quake, town) = key
  if @has_news(quake, town) { expect @may_be_updating(quake) }
  if @awaits_opening(quake, town) {
    deadline = @openings[key] + 10
    expect @clock < deadline
    expect @state.rechecks.get(key) is some(again) and again.due <= second(deadline)
  }

  if not @state.rechecks.has(key) { _ = @openings.swap_remove(key) }
  true
}

// There's no thread yet, though one was promised, or a report has counted and may still.
fn World.awaits_opening(self, quake: Str, town: Str) -> Bool {
  PlainQuake { began, is_listed, .. } = @quakes[quake]
  if not is_listed or @threads.has((quake, town)) { return false }
  @promised.has((quake, town)) or @stored_counts(quake, town).any(it => {
    second(began - @window) <= it.shaking.felt_at <= second(began + @window)
  })
}

// What a step can do, and its weight in an ordinary history and in one with an age.
table Action     | weight: Size | aged_weight: Size {
  post           | 10           | 40
  remove_report  | 2            | 2
  follow_or_stop | 4            | 4
  leave          | 1            | 1
  list           | 6            | 6
  close          | 2            | 2
  set_formulas   | 2            | 2
  move_town      | 1            | 1
  sweep          | 2            | 2
  recheck        | 5            | 5
  catch_up       | 5            | 5
  retract        | 0            | 1
}

fn draw_action(weight_of: fn(Action) -> Size) -> Action {
  sim.one_of(Action.all.flat_map(action => List.filled(weight_of(action), action)))
}

// In a busy history, the sweeps are never given time to catch up. One with an `age` suits
// unconfirmed threads: its times are on or just after whole minutes, from that many minutes ago.
fn World.step(edit self, number: Int, is_busy: Bool, age: Int?) {
  @clock += 5 * Sim.below(3)
  resident = sim.one_of(residents.first_items(if age is none { 3 } else { 4 }))
  town = sim.one_of(town_ids)
  time = if age is some(minutes) {
    60 * (@clock / 60 - minutes - sim.one_of([1, 1, 1, 3, 3, 6, 6, 6, 8, 11])) + Sim.below(2)
  } else {
    @clock - 5 * Sim.below(12)
  }

  (level, spot) = (3 + Sim.below(3), Sim.below(3))
  listed = @quakes.keys().filter(id => @quakes[id].is_listed)
  quake = listed.get(Sim.below(listed.size + 1)) else "q{number}"

  // Followers often change their minds, and sometimes twice with no notice in between.
  if @following.has((resident, town)) {
    for _ in 0..Sim.below(3) { @follow(resident, town) }
  }

  match draw_action(it => if age is none { it.weight } else { it.aged_weight }) {
    :post => {
      id = number.zero_pad(3)
      @post(PlainReport { id, resident, town, felt: time, posted: @clock, strength: level })
    }
    :remove_report => @remove_oldest_report(resident)
    :follow_or_stop => @follow_or_stop(resident, town)
    :leave => @leave(resident)
    :list => @list(quake, PlainQuake { began: time, magnitude: level, spot })
    :close => if listed.has(quake) { @close(quake, into: sim.one_of(listed)) }
    :set_formulas => @set_formulas(10 + 20 * Sim.below(3), uses_distance: Sim.below(3) > 0)
    :move_town => @place_town(town, spot)
    :sweep => @sweep()
    :recheck => _ = @recheck()
    :retract => @retract(town, time, time + 60 * Sim.below(6))
    :catch_up => if is_busy {
      while @recheck() {}
    } else {
      @settle()
    }
  }
}

// Lets the jobs catch up. A recheck that met a sweep is due again a second later.
fn World.settle(edit self) {
  while is_sweeping(@state) { @sweep() }
  if @state.rechecks.size() + @state.tremor_rechecks.size() > 0 { @clock += 5 }
  while @recheck() {}
  @check_settled()
}

// An opening or a correction has to be owed, in its time, and true. Only an opening may be half
// done, once it has waited for 10 seconds, or the sweeps have gone on for that long.
fn World.check_news(edit self, notice: Notice) {
  (:opened(town, now) | :corrected(town, _, now)) = notice.news else return
  thread = @threads.get((notice.subject, town))
  since = @openings[(notice.subject, town)]
  if thread is none and @clock >= min(since, @busy_since else since) + 10 {
    expect @promised.has((notice.subject, town))
      or not @stored_counts(notice.subject, town).is_empty()
    expect now == @picture_so_far(notice.subject, town)
  } else {
    expect @has_news(notice.subject, town) and now == @picture(notice.subject, town)
  }

  if thread is some(last) {
    expect notice.news == :corrected(town, last.told, now) and @clock >= last.at + 30
  } else {
    expect notice.news is :opened(_, _)
  }

  @threads[(notice.subject, town)] = PlainThread { told: now, at: @clock }
}

// Only an opening may rest on what a sweep has left half done.
fn World.check_tremor_news(edit self, id: Str, news: News) {
  match news {
    :unconfirmed(town, none, now) => {
      report = @reports[@reports.size - 1]
      expect @calls_for_tremor(report) and town == report.town
      @tremors[id] = PlainTremor { town, felt: report.felt, opened: @clock, told: now, at: @clock }
      expect now == tremor_picture(report.felt, @tremor_strengths_so_far(id))
    }
    :unconfirmed(_, was, now) => {
      expect @is_owed_correction(id) and @confirmation_of(id) is none
      expect was == some(@tremors[id].told)
      expect now == tremor_picture(@tremors[id].felt, @tremor_strengths(id))
      @tremors[id] = PlainTremor { ..@tremors[id], told: now, at: @clock }
    }
    :confirmed(town, quake) => {
      expect @confirmation_of(id) == some(quake)
      @tremors[id].status = :confirmed
      @openings[(quake, town)] = min(@clock, @openings.get((quake, town)) else @clock)
      @promised.add((quake, town))
    }
    :retracted(_) => @tremors[id].status = :retracted
    else => {}
  }
}

// Copies new notices to those who should get them, and notes what each person could now have seen.
fn World.deliver(edit self) {
  for (number, notice) in @state.notices.all().after(@delivered).to_list() {
    @delivered = number
    @check_news(notice)
    @check_tremor_news(notice.subject, notice.news)
    for resident in residents {
      is_theirs = match notice.news {
        :opened(town, _) | :corrected(town, _, _) => @following.has((resident, town))
        :unconfirmed(town, _, _) => @early_word.has((resident, town))
        :merged(_) | :withdrawn => @told.has((resident, notice.subject))
        :confirmed(_, _) | :retracted(_) => @tremors[notice.subject].audience.has(resident)
      }

      if is_theirs { @inboxes.get_or_insert(resident, []).push(number) }
      if is_theirs and notice.news is :confirmed(_, quake) { @told.add((resident, quake)) }
    }
  }

  for (resident, town) in @early_word.keys() {
    for id in @tremors.keys() {
      edit tremor = @tremors[id]
      if tremor.town == town and tremor.status is :unconfirmed { tremor.audience.add(resident) }
    }
  }

  for (key, report) in @state.reports.all().to_list() {
    if @state.current_link(report) is some(link) { @told.add((key.0, link.quake)) }
  }

  for (quake, town) in @threads.keys() {
    for resident in residents {
      if @following.has((resident, town)) { @told.add((resident, quake)) }
    }
  }

  // Whoever knows of a duplicate is pointed to what it was merged into.
  for _ in @quakes.keys() {
    for (resident, quake) in @told.keys() {
      if @state.quake(quake).standing is :merged(into) { @told.add((resident, into)) }
    }
  }
}

// How many of the sweeps that are under way or queued have yet to come to the report.
fn World.sweeps_ahead_of(self, report: PlainReport) -> Int {
  felt_at = second(report.felt)
  queued = @state.queued_sweeps.all().keys().count(((first, last)) => first <= felt_at <= last)
  queued + @state.sweeps.all().to_list().count(((period, sweep)) => {
    sweep.next <= (felt_at, copy report.id) and felt_at <= period.1
  })
}

// What has to hold even halfway through a sweep.
fn World.check_always(self) {
  var linked = Set<(Text, Text)>(), counted = Set<(Text, Text)>()
  for report in @reports {
    stored = @state.report((report.resident, report.id))
    link = @state.current_link(stored) else continue
    expect @quakes.get(link.quake) is some(quake)
      and quake.is_listed
      and quake.began <= report.posted
    linked.add((report.resident, link.quake))
    if stored.is_counted { expect counted.add((report.resident, link.quake)) }
  }

  // Notices wait for the sweeps, so no number of changes may pile work up on one report.
  for report in @reports { expect @sweeps_ahead_of(report) <= 2 }

  expect counted == linked and @state.threads.all().keys() == @threads.keys().sorted()

  for (quake, town) in @threads.keys() {
    reader = residents.first_where(it => @following.has((it, town))) else continue
    shown = threads.find(@state, reader, town, quake)
    if shown.is_updating {
      expect @may_be_updating(quake)
    } else {
      expect strengths_in(shown.strengths) == @strengths(quake, town)
    }
  }

  for id, tremor in @tremors {
    shown = threads.tremor_view_of(@state, id)
    expect shown.tremor?.status == some(tremor.status)
    if tremor.status is not :unconfirmed {
      expect shown.residents == 0 and not shown.is_updating
    } else if shown.is_updating {
      expect @may_be_updating_tremor(id)
      expect strengths_in(shown.strengths) == @tremor_strengths_so_far(id)
    } else {
      expect strengths_in(shown.strengths) == @tremor_strengths(id)
    }

    // Nothing is kept of a resident who has no reports in it.
    expect @state.tallies.keys_in(:under(id)).map(it => it.1)
      == Set.of(@covered_by(id).map(it => it.resident)).keys().sorted()
  }

  for (resident, town) in @following.keys() {
    listed = threads.page_of(@state, resident, town, Paging { limit: 200 }).items
    expect listed.filter_map(it => it.quake?.id).sorted() == @quakes_listed_in(town)
    expect listed.filter_map(it => it.tremor?.id).reversed() == @tremors.keys().filter(id => {
      @tremors[id].town == town
        and @tremors[id].status is not :confirmed
        and @early_word.has((resident, town))
    })
  }

  for resident in residents {
    expected = @inboxes.get(resident) else []
    expect inbox.numbers_for(@state, resident, 0, 999) == expected
    expect inbox.numbers_for(@state, resident, 2, 2) == expected.filter(n => n > 2).first_items(2)
  }
}

fn World.quakes_listed_in(self, town: Str) -> List<Text> {
  opened = @threads.keys().filter(it => it.1 == town).map(it => it.0)
  opened.filter(id => @state.quake(id).standing is not :merged(_)).sorted()
}

fn strengths_in(levels: [Level]) -> List<Int> {
  levels.flat_map(it => List.filled(it.residents, it.strength))
}

fn World.check_settled(self) {
  for id in @tremors.keys() { expect not @has_tremor_news(id) }

  // No town loses an earthquake that it has had a thread about, unless that's withdrawn.
  for (quake, town) in @threads.keys() {
    var last = copy quake
    while @state.quake(last).standing is :merged(into) { last = into }
    expect @threads.has((last, town)) or @state.quake(last).standing is :withdrawn
  }

  for report in @reports {
    stored = @state.report((report.resident, report.id))
    expect stored.link == @state.current_link(stored)
    expect stored.link?.quake == @cause_of(report)?.2 and stored.is_counted == @counts(report)
  }

  for id in @quakes.keys() {
    for town in town_ids {
      levels = publishing.levels_in(@state, town, id, @state.quake(id))
      expect strengths_in(levels) == @strengths(id, town)

      // Only the quiet time after a thread's last notice holds news back.
      is_quiet = @threads.get((id, town)) is some(last) and @clock < last.at + 30
      expect is_quiet or not @has_news(id, town)
    }
  }
}

type Steps = Int where 20 <= it <= 160

test "any history agrees with the plain model, and breaks no rule" (steps: Steps, _seed: u32) {
  set_time_limit(120s)
  play(steps, age: none)
}

test "so does one that's spread over minutes, or is about an hour old" (steps: Steps, _seed: u32) {
  set_time_limit(120s)
  play(steps, age: sim.one_of([0, 0, 52]))
}

fn play(steps: Int, age: Int?) {
  var world = World {}
  is_busy = each(false, true)
  world.set_formulas(30, uses_distance: Sim.below(2) == 1)
  for spot, town in town_ids { world.place_town(town, spot) }
  for number in 0..steps {
    world.step(number, is_busy, age)
    world.check_always()
  }

  world.clock += 30
  world.settle()
  expect world.state.rechecks.size() == 0 and world.state.tremor_rechecks.size() == 0
}

// Three residents open a thread, and then earthquakes are listed, moved and felt around that time.
test "so does one with earthquakes just before and after a thread opens" (_seed: u32) {
  set_time_limit(120s)
  var world = World {}
  world.set_formulas(10, uses_distance: false)
  for spot, town in town_ids { world.place_town(town, spot) }
  opened = world.clock
  actions: List<Action> = [:post, :post, :post, :remove_report, :list, :list, :catch_up, :catch_up]
  for number in 0..30 {
    time = opened + sim.one_of([-15, 0, 1, 15, 30])
    if number == 3 { world.clock += 30 }
    match if number < 3 { Action.post } else { sim.one_of(actions) } {
      :post => world.post(PlainReport {
        id: number.zero_pad(3),
        resident: if number < 3 { residents[number] } else { sim.one_of(residents) },
        town: "norcia",
        felt: if number < 3 { opened - 15 * Sim.below(2) } else { time },
        posted: world.clock,
        strength: if number < 3 { sim.one_of([4, 9]) } else { 4 },
      })
      :remove_report => world.remove_oldest_report(sim.one_of(residents))
      :list => world.list("q{Sim.below(3)}", PlainQuake { began: time, magnitude: 4, spot: 0 })
      else => world.settle()
    }

    world.check_always()
  }

  world.settle()
}
