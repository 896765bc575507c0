// Who has followed which town, and when.
part of state

pub const max_follows_each = 1_000

// It's `off` if it has been for a whole spell, and otherwise `off_after` the notice that was the
// latest when it was turned off. To turn it on after any later notice takes a new spell.
pub type EarlyWord = on | off | off_after(Int)

// One spell of following a town. It's measured in notices and not in time, so that a clock can't
// put them out of order: `after` was the latest when it began, and `through` when it ended.
pub data Follow { town: Text, after: Int, through: Int? = none, early_word: EarlyWord = :on }

pub type FollowKey = (Text, Text, Int)  // the resident, the town, and `after`

// The latest notice as of when the spell last had early word on, if it ever did. `latest` is the
// latest notice now.
pub fn Follow.early_word_through(self, latest: Int) -> Int? {
  match @early_word {
    :on => @through else latest
    :off_after(number) => number
    :off => none
  }
}

fn guard_follows(before: State, after: State, edit tx: Tx) {
  are_own = after.follows.all_changes(before.follows, (key, _, _) => key.0 == tx.user_id)
  kept_are_own = tx.keeps_rule("only its resident changes a follow", are_own)
  proved require kept_are_own

  are_remembered = after.follows.all_changes(before.follows, (key, was, now) => {
    spell = was else return true
    is_forgetting(tx, key.0)
      or (now is some(later) and later.goes_on_from(spell, after.latest_notice()))
  })

  kept_are_remembered = tx.keeps_rule("we remember when a resident followed a town", are_remembered)
  proved require kept_are_remembered

  own_follows = after.follows.count_under(tx.user_id)
  tx.guard_rule(
    "a resident's follows are limited",
    own_follows <= max_follows_each or own_follows <= before.follows.count_under(tx.user_id),
    message: "You have started following towns too many times.",
  )
}

// A spell may end at the `latest` notice, or go on again if there's been none since it ended. So
// may its early word, which may also begin if there's been none since the spell did.
pub fn Follow.goes_on_from(self, was: Follow, latest: Int) -> Bool {
  begins_early_word = was.early_word is :off and @early_word is :on and was.after == latest
  @town == was.town
    and @after == was.after
    and (@through else latest) == (was.through else latest)
    and (@early_word_through(latest) == was.early_word_through(latest) or begins_early_word)
}
