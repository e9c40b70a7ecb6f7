// Reading folders, for the people who are on their trails.
import calls
import server/backend { User }
import ./access
import ./leavers
import ./roles { Role }
import ./shown { Question, ShownFolder }
import ./state { State, database }
import ./summary { Summary }

export query one(user: User, db: State, id: Text) -> ShownFolder {
  // Staff and everyone on the trail get the folder. Anyone else can't tell that it's listed.
  claim succeeds == access.is_readable(db, user.id, user.role, id)
  claim if succeeds {
    result.version.id == id and db.folder(id) is some(saved) and result.shows(saved)
  }

  // Only staff learn that a keeper couldn't be mailed.
  claim if succeeds and user.role < Role.staff.rank() { result.unmailed_keepers.is_empty() }

  claim if fails {
    fails calls.CallError(refused) and identical(refused, access.unknown_folder())
  }

  viewer = access.viewer_for(db, user)
  ShownFolder(db, viewer, id, access.find(db, viewer, id))
}

// This is apart from `one`, since a query that takes the State can't read who is disabled. Only
// staff are told, and anyone else gets false.
export query is_keeper_disabled(user: User, id: Text) -> Bool {
  viewer = access.viewer_for(database.state(), user)
  found = access.find(database.state(), viewer, id)
  access.may_know_who_is_disabled(viewer)
    and leavers.is_keeper_disabled(database.members(), found.trail.standing())
}

export query my_questions(user: User, db: State) -> List<Question> {
  spec me = db.accounts.row(user.id)?.email

  // They get every folder that they're being asked about, ready to answer, and no other.
  claim succeeds and every id: Text {
    if db.folder(id) is some(saved) and saved.trail.asked() == me {
      any question in result { question.version.id == id }
    }
  }

  claim succeeds and every question in result {
    db.folder(question.version.id) is some(saved)
      and saved.trail.asked() == me
      and question.version.describes(saved)
      and question.standing == saved.trail.standing()
      and question.latest.shows(saved.trail.latest())
  }

  viewer = access.viewer_for(db, user)
  access.questions(db, viewer).map(it => {
    access.look_at(db, viewer, it.id, saved => Question(it.id, saved))
  })
}

export query my_question_count(user: User, db: State) -> Int {
  access.questions(db, access.viewer_for(db, user)).size
}

export query my_trails(user: User, db: State) -> List<Summary> {
  spec me = db.accounts.row(user.id)?.email

  // They get every folder whose trail they're on, and no other.
  claim succeeds and every id: Text {
    if db.folder(id) is some(saved) and me is some(address) and saved.trail.has(address) {
      any row in result { row.id == id }
    }
  }

  claim succeeds and every row in result {
    db.folder(row.id) is some(saved)
      and me is some(address)
      and saved.trail.has(address)
      and row == Summary(row.id, saved)
  }

  viewer = access.viewer_for(db, user)
  summary.of_each(db, viewer, access.own_folders(db, viewer))
}
