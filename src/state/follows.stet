// Who has followed which town, and when.
part of state

pub const max_follows_each = 1_000

// It's `off` if it has been for a whole spell, and otherwise `off_after` the notice that was the
// latest when it was turned off. To turn it on after any later notice takes a new spell.
pub type EarlyWord = on | off | off_after(Int)

// One spell of following a town. It's measured in notices and not in time, so that a clock can't
// put them out of order: `after` was the latest when it began, and `through` when it ended.
pub data Follow { town: Text, after: Int, through: Int? = none, early_word: EarlyWord = :on }

pub type FollowKey = (Text, Text, Int)  // the resident, the town, and `after`

// The latest notice as of when the spell last had early word on, if it ever did.
pub fn State.early_word_through(self, follow: Follow) -> Int? {
  match follow.early_word {
    :on => follow.through else @latest_notice()
    :off_after(number) => number
    :off => none
  }
}

// A spell may end at the latest notice, or go on again if there's been none since it ended. So may
// its early word, which may also begin if there's been none since the spell did.
pub fn State.goes_on_from(self, was: Follow, now: Follow) -> Bool {
  latest = @latest_notice()
  begins_early_word = was.early_word is :off and now.early_word is :on and was.after == latest
  now.town == was.town
    and now.after == was.after
    and (now.through else latest) == (was.through else latest)
    and (@early_word_through(now) == @early_word_through(was) or begins_early_word)
}
