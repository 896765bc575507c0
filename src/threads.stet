// The routes by which followers read a town's threads. Only followers may, so that we know who has
// been told of each earthquake.
import error
import json { Json }
import server/http { Request, SignedIn }
import server/verbs { Verbs }
import ./follows
import ./names { QuakeId, TownId }
import ./paging { Listing, Paging }
import ./picture { AverageStrength, Level }
import ./publishing
import ./quakes { QuakeView }
import ./specs/summaries { is_summary }
import ./specs/told { is_in_order, knows_of }
import ./state { database, State, Tremor, TremorStatus }
import ./sweeps
import ./tallies

pub fn add_routes(edit router: http.Router<Text>) {
  router.read("GET /towns/:town/threads", list)
  router.read("GET /towns/:town/threads/:quake", show)
}

pub data TremorView { id: Text, felt_at: Moment, status: TremorStatus }

// It has `quake` and `distance_km`, or else `tremor`. Only staff's list needs `town`.
//
// The summary is of the reports as they are now, so it can be ahead of the thread's last notice.
// While `is_updating`, reports that could change it are being matched again.
pub data ThreadView {
  town: Text? = none,
  quake: QuakeView? = none,
  distance_km: F64? = none,
  tremor: TremorView? = none,
  residents: Int,
  average_strength: AverageStrength??,  // It's null, and not left out, if nobody counts.
  strengths: List<Level>,
  is_updating: Bool,
}

pub ThreadView is Json

fn view_of(state: State, town: Str, id: Str) -> ThreadView {
  claim result.quake is some(shown) and shown.id == id and state.quakes.row(id) is not none
  claim is_summary(state, town, id, result.strengths)
  claim result.residents == result.strengths.sum(level => level.residents)
  claim result.average_strength is some(average) and picture.is_average(average, result.strengths)

  quake = state.quake(id)
  strengths = publishing.levels_in(state, town, id, quake)
  summary = publishing.picture_of(quake, strengths)
  ThreadView {
    quake: QuakeView(id, quake),
    distance_km: quake.source.epicenter.km_to(state.town(town).center).round(),
    residents: summary.residents,
    average_strength: some(summary.average_strength),
    strengths,
    is_updating: sweeps.updating_since(state, quake) is not none,
  }
}

pub fn tremor_view_of(state: State, id: Str) -> ThreadView {
  Tremor { covers, status, told, .. } = state.tremor(id)
  strengths = if status is :unconfirmed { tallies.levels_in(state, id) } else { List<Level>() }
  summary = tallies.picture_of(told.felt_at, strengths)
  ThreadView {
    tremor: TremorView { id, felt_at: told.felt_at, status },
    residents: summary.residents,
    average_strength: some(summary.average_strength),
    strengths,
    is_updating: status is :unconfirmed and sweeps.will_rematch(state, covers),
  }
}

fn check_follows(state: State, resident: Str, town: Str) {
  claim if succeeds and is_in_order(state) { told.knows_of_threads(state, resident, town) }

  _ = error.found(state.towns.get(town))
  if not follows.is_following(state, resident, town) {
    fail error.forbidden("follow this town to see its threads", "not_following")
  }
}

fn list(
  caller: SignedIn<Text>,
  request: Request,
  town: TownId,
  paging: Paging,
) -> Listing<ThreadView> {
  database.read(request, state => page_of(state, caller.id, town, paging))
}

// A duplicate's thread is left out, and so is a confirmed one, so that no shaking has two. With
// early word off, only earthquakes' threads are left in.
pub fn page_of(state: State, resident: Str, town: Str, paging: Paging) -> Listing<ThreadView> {
  claim if succeeds and is_in_order(state) { told.knows_of_threads(state, resident, town) }

  check_follows(state, resident, town)
  has_early_word = follows.has_early_word(state, resident, town)
  latest_first = state.notices.all_with_key(it => it.openings, town).reversed()
  Listing(latest_first.page<ThreadView>(paging.cursor, paging.limit, (_, opening) => {
    id = opening.subject
    if opening.news is :unconfirmed(_, _, _) {
      is_shown = has_early_word and state.tremor(id).status is not :confirmed
      if is_shown { tremor_view_of(state, id) } else { none }
    } else {
      if state.quake(id).standing is :merged(_) { none } else { view_of(state, town, id) }
    }
  }))
}

fn show(caller: SignedIn<Text>, town: TownId, quake: QuakeId) -> ThreadView {
  find(database.state(), caller.id, town, quake)
}

pub fn find(state: State, resident: Str, town: Str, id: Str) -> ThreadView {
  claim if succeeds and is_in_order(state) {
    result.quake is some(shown) and knows_of(state, resident, shown.id)
  }

  check_follows(state, resident, town)
  _ = error.found(state.threads.get((id, town)))
  view_of(state, town, id)
}
