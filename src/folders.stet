// Reading folders, for the people who are on their trails.
import server/backend { User }
import ./access
import ./shown { ShownFolder }
import ./state { State }
import ./summary { Summary }

export query one(user: User, db: State, id: Text) -> ShownFolder {
  viewer = access.viewer_for(db, user)
  ShownFolder(viewer, id, access.find(db, viewer, id))
}

export query my_questions(user: User, db: State) -> List<ShownFolder> {
  viewer = access.viewer_for(db, user)
  access.questions(db, viewer).map(((id, saved)) => ShownFolder(viewer, id, saved))
}

export query my_question_count(user: User, db: State) -> Int {
  access.questions(db, access.viewer_for(db, user)).size
}

export query my_trails(user: User, db: State) -> List<Summary> {
  access.own_folders(db, access.viewer_for(db, user)).map(((id, saved)) => Summary(id, saved))
}
