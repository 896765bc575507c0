// The route by which a resident reads their notices.
import json { Json }
import server/http { Request, SignedIn }
import server/verbs { Verbs }
import ./inbox
import ./paging { PageSize }
import ./picture { Picture }
import ./state { State, database, Notice }

pub fn add_routes(edit router: http.Router<Text>) { router.read("GET /notices", list) }

pub type Kind = opened | corrected | merged | withdrawn

pub data NoticeView is Json {
  number: Int,
  at: Moment,
  kind: Kind,
  quake: Text,
  town: Text? = none,
  picture: Picture? = none,
  was: Picture? = none,
  merged_into: Text? = none,
}

fn view_of(number: Int, notice: Notice) -> NoticeView {
  Notice { at, quake, news } = notice
  match news {
    :opened(town, picture) => NoticeView { number, at, kind: :opened, quake, town, picture }
    :corrected(town, was, picture) => NoticeView {
      number,
      at,
      kind: :corrected,
      quake,
      town,
      picture,
      was,
    }
    :merged(into) => NoticeView { number, at, kind: :merged, quake, merged_into: into }
    :withdrawn => NoticeView { number, at, kind: :withdrawn, quake }
  }
}

// A client polls with the number of the last notice that it has.
pub data Poll { after: Int = 0, limit: PageSize = 50 }
pub Poll is http.Query

pub data Inbox { items: List<NoticeView>, has_more: Bool }
pub Inbox is Json

fn list(caller: SignedIn<Text>, request: Request, poll: Poll) -> Inbox {
  database.read(request, state => inbox_of(state, caller.id, poll))
}

pub fn inbox_of(state: State, resident: Str, poll: Poll) -> Inbox {
  numbers = inbox.numbers_for(state, resident, poll.after, poll.limit + 1)
  notices = state.notices.get_all(numbers.first_items(poll.limit))
  Inbox {
    items: notices.map(((number, notice)) => view_of(number, notice)),
    has_more: numbers.size > poll.limit,
  }
}
