// The people whom a question has reached, from left to right. A dead end loops back underneath.
import avatar { Avatar }
import ../../share/person { Person }
import ../../src/shown { ShownFolder }

data Stop { person: Person, is_from_desk: Bool }

// `loops_to` is the position of the stop that an orphan's last referral led back to.
data Route { stops: List<Stop> = [], loops_to: Int? = none }

fn route_of(folder: ShownFolder) -> Route {
  var route = Route {}
  for step in folder.steps {
    (:ask(person) | :refer(person)) = step.move else continue
    if step.is_dead_end {
      route.loops_to = route.stops.find_last_where(stop => stop.person.email == person.email)
    } else {
      route.stops.push(Stop { person, is_from_desk: step.move is :ask(_) })
      route.loops_to = none
    }
  }

  route
}

fn outcome(folder: ShownFolder) -> Str {
  match folder.standing {
    :waiting(_) => "Being asked"
    :claimed(_) => "Keeping it"
    :released(_) | :deleted => "Let it go"
    :orphaned => "Dead end"
  }
}

// The timeline says all of this in words, so a screen reader skips it.
pub view TrailMap(folder: ShownFolder) {
  live route = route_of(folder)
  live count = @route.stops.size

  <div class="map is-{folder.status.name}" aria-hidden="true">
    for i, stop in @route.stops key i {
      <div class="stop" class.from-desk={stop.is_from_desk} class.last={i == @count - 1}>
        <Avatar name={stop.person.name} class="face"/>
        <b>{stop.person.name}</b>
        <small>
          if i == @count - 1 { {outcome(folder)} } else if i == 0 { "Last known user" }
        </small>
      </div>
    }
    if @route.loops_to is some(target) {
      <div
        class="loop"
        class.to-self={target == @count - 1}
        style.grid-column-start="{target + 1}"
        style.grid-column-end="{@count + 1}"
      >
        <small>
          if target == @count - 1 {
            "nobody else"
          } else {
            "back to {@route.stops[target].person.name}"
          }
        </small>
      </div>
    }
  </div>
}
