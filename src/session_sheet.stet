// One session, with all that staff need to fill it and to run it.
import server/backend { Now, User }
import ./access
import ./sessions { Listing }
import ./state { State }

pub data Sheet { listing: Listing }

export query get(user: User, db: State, now: Now, id: Text) -> Sheet {
  access.check_staff(user)
  Sheet { listing: sessions.listing(db, id, now) }
}
