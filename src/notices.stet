// The route by which a resident reads their notices.
import json { Json }
import server/http { Request, SignedIn }
import server/verbs { Verbs }
import ./inbox
import ./matching { Magnitude }
import ./paging { PageSize }
import ./picture { AverageStrength, Picture, TremorPicture }
import ./specs/told { is_for }
import ./state { State, database, Notice }

pub fn add_routes(edit router: http.Router<Text>) { router.read("GET /notices", list) }

type Kind = opened | corrected | merged | withdrawn | unconfirmed | confirmed | retracted

// An earthquake's has `began_at` and `magnitude`, and a tremor's has `felt_at`.
data PictureView is Json {
  began_at: Moment? = none,
  magnitude: Magnitude? = none,
  felt_at: Moment? = none,
  residents: Size,
  average_strength: AverageStrength??,  // It's null, and not left out, if nobody counts.
}

fn of_quake(picture: Picture) -> PictureView {
  Picture { began_at, magnitude, residents, average_strength } = picture
  PictureView { began_at, magnitude, residents, average_strength: some(average_strength) }
}

fn of_tremor(picture: TremorPicture) -> PictureView {
  TremorPicture { felt_at, residents, average_strength } = picture
  PictureView { felt_at, residents, average_strength: some(average_strength) }
}

data NoticeView is Json {
  number: Int,
  at: Moment,
  kind: Kind,
  quake: Text? = none,
  tremor: Text? = none,
  town: Text? = none,
  picture: PictureView? = none,
  was: PictureView? = none,
  merged_into: Text? = none,
}

fn view_of(number: Int, notice: Notice) -> NoticeView {
  Notice { at, subject, news } = notice
  match news {
    :opened(town, now) => NoticeView {
      number,
      at,
      kind: :opened,
      quake: subject,
      town,
      picture: of_quake(now),
    }
    :corrected(town, was, now) => NoticeView {
      number,
      at,
      kind: :corrected,
      quake: subject,
      town,
      picture: of_quake(now),
      was: of_quake(was),
    }
    :merged(into) => NoticeView { number, at, kind: :merged, quake: subject, merged_into: into }
    :withdrawn => NoticeView { number, at, kind: :withdrawn, quake: subject }
    :unconfirmed(town, was, now) => NoticeView {
      number,
      at,
      kind: :unconfirmed,
      tremor: subject,
      town,
      picture: of_tremor(now),
      was: was.map(it => of_tremor(it)),
    }
    :confirmed(town, quake) => NoticeView {
      number,
      at,
      kind: :confirmed,
      quake,
      tremor: subject,
      town,
    }
    :retracted(town) => NoticeView { number, at, kind: :retracted, tremor: subject, town }
  }
}

// A client polls with the number of the last notice that it has.
data Poll is http.Query { after: Int = 0, limit: PageSize = 50 }
data Inbox is Json { items: List<NoticeView>, has_more: Bool }

fn list(caller: SignedIn<Text>, request: Request, poll: Poll) -> Inbox {
  database.read(request, state => inbox_of(state, caller.id, poll))
}

fn inbox_of(state: State, resident: Str, poll: Poll) -> Inbox {
  claim every item in result.items {
    is_for(state, resident, item.number)
      and state.notices.row(item.number) is some(notice)
      and item == view_of(item.number, notice)
  }

  // A client that asks again while `has_more` misses none.
  claim every number: Int {
    if number > poll.after and is_for(state, resident, number) {
      (any item in result.items { item.number == number })
        or (result.has_more and every item in result.items { item.number < number })
    }
  }

  // And it gets further each time.
  claim every item in result.items { item.number > poll.after }
  claim if result.has_more { result.items.size == poll.limit }

  numbers = inbox.numbers_for(state, resident, poll.after, poll.limit + 1)
  notices = state.notices.get_all(numbers.first_items(poll.limit))
  Inbox {
    items: notices.map(((number, notice)) => view_of(number, notice)),
    has_more: numbers.size > poll.limit,
  }
}
