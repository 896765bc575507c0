// Runs random histories against a plain model. The model works every assignment out afresh, and
// copies each notice to each person, where the server keeps links and works inboxes out.
import sim
import server/saved_state
import ./assignment
import ./catalog
import ./follows
import ./inbox
import ./matching { Formulas, Shaking }
import ./picture
import ./publishing
import ./samples { empty_state, second, source_at }
import ./state { staff_role, State }
import ./sweeps

const residents: List<Text> = ["ann", "bo", "cy"]
const towns: List<Text> = ["norcia", "visso"]

// Small enough that most sweeps are still under way when the next step comes.
const tiny_batch = 15

data PlainQuake { began: Int, magnitude: Int, is_listed: Bool = true }
data PlainReport { id: Text, resident: Text, town: Text, felt: Int, posted: Int, strength: Int }

type World {
  state: State,
  clock: Int = 100,
  window: Int = 30,
  quakes: Map<Text, PlainQuake> = Map(),
  reports: List<PlainReport> = [],
  following: Set<(Text, Text)> = Set(),  // resident and town
  told: Set<(Text, Text)> = Set(),       // resident and quake
  inboxes: Map<Text, List<Int>> = Map(),
  delivered: Int = 0,
}

fn World.mismatch(self, report: PlainReport, quake: PlainQuake) -> Int? {
  late = (report.felt - quake.began).abs()
  if not quake.is_listed or quake.began > report.posted or late > @window { return none }
  mismatch = late + 10 * (report.strength - quake.magnitude).abs()
  if mismatch <= 40 { mismatch } else { none }
}

fn World.set_window(edit self, window: Int) {
  @window = window
  mismatch = "(abs(lag) + 10 * abs(felt - expected)) / 40"
  @state.formulas = Formulas {
    travel_seconds: "0",
    expected_strength: "magnitude",
    mismatch,
    window_seconds: window,
  }

  sweeps.everything(edit @state, second(@clock), tiny_batch)
}

// The best earthquake for a report, after its mismatch and its time.
fn World.cause_of(self, report: PlainReport) -> (Int, Int, Text)? {
  @quakes.filter_map((id, quake) => (try @mismatch(report, quake), quake.began, copy id)).min()
}

fn World.counts(self, report: PlainReport) -> Bool {
  (mismatch, _, quake) = @cause_of(report) else return false
  not @reports.any(other => {
    other.resident == report.resident
      and @cause_of(other) is some((rival, _, same))
      and same == quake
      and (rival, other.id) < (mismatch, report.id)
  })
}

// Takes a random step, and returns who took it.
fn World.step(edit self, number: Int) -> Text {
  @clock += 5 * Sim.below(3)
  (now, resident, town) = (second(@clock), residents[Sim.below(3)], towns[Sim.below(2)])
  (time, level) = (@clock - 5 * Sim.below(12), 3 + Sim.below(3))
  listed = @quakes.keys().filter(id => @quakes.get(id)?.is_listed == true)
  quake = listed.get(Sim.below(listed.size + 1)) else "q{number}"
  is_listed = listed.has(quake)

  match Sim.below(16) {
    0..=4 => {
      id = number.zero_pad(3)
      @reports.push(PlainReport { id, resident, town, felt: time, posted: @clock, strength: level })
      shaking = Shaking { felt_at: second(time), posted_at: now, strength: level }
      assignment.add_report(edit @state, (resident, id), town, shaking)
      return resident
    }
    5 => if @reports.find_where(it => it.resident == resident) is some(position) {
      assignment.remove_report(edit @state, (resident, @reports.remove(position).id))
      return resident
    }
    6 | 7 => {
      if @following.add((resident, town)) {
        follows.follow(edit @state, resident, town)
      } else {
        @following.retain(it => it != (resident, town))
        follows.unfollow(edit @state, resident, town)
      }

      return resident
    }
    8..=10 => {
      @quakes[quake] = PlainQuake { began: time, magnitude: level }
      source = source_at(time, matching.Magnitude.units(100 * level))
      catalog.list(edit @state, quake, source, now, tiny_batch)
    }
    11 => if is_listed {
      @quakes[quake].is_listed = false
      if listed[0] == quake {
        catalog.withdraw(edit @state, quake, now, tiny_batch)
      } else {
        catalog.merge(edit @state, quake, listed[0], now, tiny_batch)
      }
    }
    12 => @set_window(10 + 20 * Sim.below(3))
    13 => if @state.sweeps.all().keys().last() is some(period) {
      sweeps.advance(edit @state, period, now, tiny_batch)
    }
    else => {
      @settle()
      @check_settled()
    }
  }

  "chief"
}

fn World.settle(edit self) {
  while @state.sweeps.all().keys().first() is some(period) {
    sweeps.advance(edit @state, period, second(@clock), tiny_batch)
    @deliver()
  }

  for key in @state.rechecks.all().keys() { publishing.recheck(edit @state, key, second(@clock)) }
}

// Copies new notices to those who should get them, and notes what each person could now have seen.
fn World.deliver(edit self) {
  for (number, notice) in @state.notices.all().after(@delivered).to_list() {
    @delivered = number
    for resident in residents {
      is_theirs = match notice.news {
        :opened(town, _) | :corrected(town, _, _) => @following.has((resident, town))
        :merged(_) | :withdrawn => @told.has((resident, notice.quake))
      }

      if is_theirs { @inboxes.get_or_insert(resident, []).push(number) }
    }
  }

  for (key, report) in @state.reports.all().to_list() {
    if @state.current_link(report) is some(link) { @told.add((key.0, link.quake)) }
  }

  for (quake, town) in @state.threads.all().keys() {
    for resident in residents {
      if @following.has((resident, town)) { @told.add((resident, quake)) }
    }
  }

  // Whoever knows of a duplicate is pointed to what it was merged into.
  for _ in @quakes.keys() {
    for (resident, quake) in @told.keys() {
      if @state.quake(quake).standing is :merged(into) { @told.add((resident, into)) }
    }
  }
}

// What has to hold even halfway through a sweep.
fn World.check_always(self) {
  var counted = Set<(Text, Text)>()
  for report in @reports {
    stored = @state.report((report.resident, report.id))
    link = @state.current_link(stored) else continue
    expect @quakes.get(link.quake) is some(quake)
      and quake.is_listed
      and quake.began <= report.posted
    if stored.is_counted { expect counted.add((report.resident, link.quake)) }
  }

  for resident in residents {
    expected = @inboxes.get(resident) else []
    expect inbox.numbers_for(@state, resident, 0, 999) == expected
    expect inbox.numbers_for(@state, resident, 2, 2) == expected.filter(n => n > 2).first_items(2)
  }
}

fn World.check_settled(self) {
  for report in @reports {
    stored = @state.report((report.resident, report.id))
    expect stored.link == @state.current_link(stored)
    expect stored.link?.quake == @cause_of(report)?.2 and stored.is_counted == @counts(report)
  }

  for id, quake in @quakes {
    for town in towns {
      local =
        @reports.filter(it => it.town == town and @counts(it) and @cause_of(it)?.2 == some(id))
      levels = publishing.levels_in(@state, town, id, @state.quake(id))
      expect levels.flat_map(it => List.filled(it.residents, it.strength))
        == local.map(it => it.strength).sorted()
      if not quake.is_listed { continue }

      // Followers' last notice is never materially wrong.
      if @state.threads.get((id, town)) is some(thread) {
        expect not picture.is_material_change(
          thread.told,
          publishing.picture_of(@state.quake(id), levels),
        )
      } else {
        expect local.is_empty()
      }
    }
  }
}

type Steps = Int where 20 <= it <= 80

test "any history agrees with the plain model, and breaks no rule" (steps: Steps, _seed: u32) {
  set_time_limit(120s)
  var world = World { state: empty_state() }
  world.set_window(30)
  for number in 0..steps {
    before = copy world.state
    var tx = saved_state.fake_tx(world.step(number), second(world.clock), staff_role)
    saved_state.run_rules(before, world.state, edit tx)
    expect tx.broken_rule is none
    world.deliver()
    world.check_always()
  }

  world.settle()
  world.check_settled()
}
