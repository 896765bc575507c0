// The routes by which staff supply the formulas.
import error
import json { Json }
import server/http { Anyone, Request, Response, Staff }
import server/verbs { Verbs }
import ./matching { Formulas, Matcher }
import ./state { database, State }
import ./sweeps { usual_batch }

pub fn add_routes(edit router: http.Router<Text>) {
  router.read("GET /formulas", show)

  // allow(mass-assignment): staff set every field of the formulas.
  router.write("PUT /formulas", put)
}

fn show(_: Anyone) -> Formulas { error.found(database.state().formulas) }

// This has the shape of every other refusal.
data Refusal is Json { error: Text, message: Text, field: Text? }

fn put(staff: Staff<Text>, request: Request, formulas: Formulas) -> Response {
  Matcher(formulas).try_out() catch bad {
    refusal = Refusal { error: "bad_formula", message: bad.message, field: bad.field }

    return http.json(400, json.encode(refusal))
  }

  database.write(request, staff, (state, tx) => {
    save(edit state, formulas, tx.now)
    http.json_of(200, formulas)
  })
}

// New formulas apply to old reports too.
pub fn save(edit state: State, formulas: Formulas, now: Moment, batch: Int = usual_batch) {
  if state.formulas == some(formulas) { return }
  state.formulas = formulas
  sweeps.everything(edit state, now, batch)
}
