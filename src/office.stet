// What the staff's screens are drawn from.
import server/backend { User }
import ../share/schedules { Schedules }
import ./access
import ./state { State }

pub data Overview { schedules: Schedules, may_edit: Bool, may_publish: Bool }

export query overview(user: User, db: State) -> Overview {
  Overview {
    schedules: access.schedules(db, user),
    may_edit: access.is_clerk(user.role),
    may_publish: access.is_postmaster(user.role),
  }
}
