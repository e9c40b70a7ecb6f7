// Whether someone has left, which the help desk records by disabling their account.
import server/members { Members }
import ../share/person { Person }
import ./trail { Standing }

pub fn is_disabled(everyone: Members, person: Person) -> Bool {
  everyone.by_name("{person.email}")?.disabled == true
}

pub fn is_keeper_disabled(everyone: Members, standing: Standing) -> Bool {
  standing is :claimed(keeper) and is_disabled(everyone, keeper)
}
