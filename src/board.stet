// A match as one of its sheep sees it.
import server/backend { User }
import ../share/sheep { Sheep }
import ./access
import ./game { Stage }
import ./state { State }

pub data Board {
  code: Text,
  title: Text,
  fence_count: Int,
  flock: List<Sheep>,
  my_id: Text,
  host_id: Text,
  host_name: Text,
  is_host: Bool,
  stage: Stage,
}

export query of_match(user: User, db: State, code: Text) -> Board {
  game = access.own_match(db, user, code)
  Board {
    code,
    title: game.title,
    fence_count: game.fence_count,
    flock: game.flock,
    my_id: user.id,
    host_id: game.host_id,
    host_name: game.host_name(),
    is_host: access.is_host(user, game),
    stage: game.stage,
  }
}
