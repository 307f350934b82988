// How a match may change. `State.rules` asks these of every match that a change edits, so they hold
// whatever the mutations do. Each compares the match as it `was` with how it is `now`.
import ./game { Match }

// A new match has nobody in it but its host, who made it.
pub fn is_fresh(game: Match, user_id: Str) -> Bool {
  game.host_id == user_id and game.stage is :gathering and game.flock.all(it => it.id == user_id)
}

pub fn joins_freely(was: Match, now: Match, user_id: Str) -> Bool {
  now.flock.all(it => was.has_sheep(it.id) or (was.stage is :gathering and it.id == user_id))
}

pub fn host_sets_up(was: Match, now: Match, user_id: Str) -> Bool {
  is_unchanged =
    now.fence_count == was.fence_count and (now.stage is :gathering) == (was.stage is :gathering)
  is_unchanged or (user_id == was.host_id and was.stage is :gathering)
}
