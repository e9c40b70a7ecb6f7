// Reading folders, for the people who are on their trails.
import server/backend { User }
import ./access
import ./shown { ShownFolder }
import ./state { State }

export query one(user: User, db: State, id: Text) -> ShownFolder {
  ShownFolder(id, access.find(db, access.viewer_for(db, user), id))
}
