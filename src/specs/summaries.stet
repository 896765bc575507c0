// What a town's summary of an earthquake has to say. Only proofs use this.
import ../picture { is_average, is_material_change, Level, Picture }
import ../state { Report, ReportKey, State, ThreadKey }

// It has each strength that the town's counted reports give, once, with the number that give it.
pub spec fn is_summary(state: State, town: Text, id: Text, levels: [Level]) -> Bool {
  (every level in levels {
    1 <= level.strength <= 12
      and 0 < level.residents == number_counted(state, town, id, level.strength)
  })
    and (every j in 0..levels.size {
      every i in 0..j { levels[i].strength < levels[j].strength }
    })
    and (every strength in 1..=12 { has_just_the_counted(state, town, id, strength) })
    and (every strength in 1..=12 {
      if number_counted(state, town, id, strength) > 0 {
        any level in levels { level.strength == strength }
      }
    })
}

pub spec fn is_picture(state: State, key: ThreadKey, told: Picture) -> Bool {
  source = state.quakes.row(key.0)?.source else return false
  told.began_at == source.began_at
    and told.magnitude == source.magnitude
    and any levels: List<Level> {
      is_summary(state, key.1, key.0, levels)
        and told.residents == levels.sum(level => level.residents)
        and is_average(told.average_strength, levels)
    }
}

// The thread's last notice isn't materially wrong. If there's no thread, nobody counts in the town.
pub spec fn is_up_to_date(state: State, key: ThreadKey) -> Bool {
  any now: Picture {
    is_picture(state, key, now)
      and if state.threads.row(key) is some(thread) {
        not is_material_change(thread.told, now)
      } else {
        now.residents == 0
      }
  }
}

// The store counts up to 2^50 rows, which is more than it can hold.
spec fn number_counted(state: State, town: Text, id: Text, strength: Int) -> Int {
  min(counted_reports(state, town, id, strength).size(), 1 << 50)
}

spec fn counted_reports(
  state: State,
  town: Text,
  id: Text,
  strength: Int,
) -> SpecMap<ReportKey, Report> {
  revision = state.quakes.row(id)?.revision else 0
  state.reports.rows_with(it => it.by_level, (id, town, revision, strength))
}

// `counted_reports` goes by an index, so this says which reports it has without one.
spec fn has_just_the_counted(state: State, town: Text, id: Text, strength: Int) -> Bool {
  every key: ReportKey {
    counted_reports(state, town, id, strength).has(key)
      == (state.reports.row(key) is some(report)
        and report.is_counted
        and report.link is some(link)
        and link.quake == id
        and state.quakes.row(id)?.revision == some(link.revision)
        and report.town == town
        and report.shaking.strength == strength)
  }
}
