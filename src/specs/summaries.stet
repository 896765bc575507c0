// What a town's summary of an earthquake has to say. Only proofs use this.
import ../picture { Level }
import ../state { Report, ReportKey, State }

// It has each strength that the town's counted reports give, once, with the number that give it.
pub spec fn is_summary(state: State, town: Text, id: Text, levels: [Level]) -> Bool {
  (every level in levels {
    1 <= level.strength <= 12 and 0 < level.residents == tally(state, town, id, level.strength)
  })
    and (every j in 0..levels.size {
      every i in 0..j { levels[i].strength < levels[j].strength }
    })
    and (every strength in 1..=12 { tallies_just_the_counted(state, town, id, strength) })
    and (every strength in 1..=12 {
      if tally(state, town, id, strength) > 0 {
        any level in levels { level.strength == strength }
      }
    })
}

// The store counts up to 2^50 rows, which is more than it can hold.
spec fn tally(state: State, town: Text, id: Text, strength: Int) -> Int {
  min(tallied(state, town, id, strength).size(), 1 << 50)
}

spec fn tallied(state: State, town: Text, id: Text, strength: Int) -> SpecMap<ReportKey, Report> {
  revision = state.quakes.row(id)?.revision else 0
  state.reports.rows_with(it => it.by_level, (id, revision, town, strength))
}

// `tallied` goes by an index, so this says which reports it has without one.
spec fn tallies_just_the_counted(state: State, town: Text, id: Text, strength: Int) -> Bool {
  every key: ReportKey {
    tallied(state, town, id, strength).has(key)
      == (state.reports.row(key) is some(report)
        and report.is_counted
        and report.link is some(link)
        and link.quake == id
        and state.quakes.row(id)?.revision == some(link.revision)
        and report.town == town
        and report.shaking.strength == strength)
  }
}
