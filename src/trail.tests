// Ann's address is ann@example.com, as it is in the scenes.
pub fn person(name: Str) -> Person {
  Person { name, email: Email.read("{name}@example.com") else panic("not an address") }
}

pub fn step_by(name: Str, move: Move) -> Step {
  Step { by: person(name), at: Moment.epoch(), move }
}

// The help desk asks the first of these people, and each refers the question to the next.
pub fn passed_along(names: [Str]) -> Trail {
  var trail = Trail { steps: [step_by("desk", :ask(person(names[0])))] }
  for i in 1..names.size {
    trail = trail.then(step_by(names[i - 1], :refer(person(names[i]))))
  }

  trail
}

test "the question waits on the last person who was named" {
  expect passed_along(["ann"]).standing() == :waiting(person("ann"))
  expect passed_along(["ann", "bo", "cy"]).standing() == :waiting(person("cy"))
}

test "keeping claims the folder, and letting it go releases it" {
  trail = passed_along(["ann", "bo"])
  expect trail.then(step_by("bo", :keep)).standing() == :claimed(person("bo"))
  expect trail.then(step_by("bo", :release)).standing() == :released(person("bo"))
}

test "a referral to anyone on the trail, even oneself, orphans the folder" {
  trail = passed_along(["ann", "bo", "cy", each("ann", "bo", "cy")])
  expect trail.standing() == :orphaned and trail.asked() is none
}

test "another name or other capitals don't hide a referral back" {
  disguised = Person { name: "Dr Lee", email: Email.read("ANN@Example.com") else never }
  expect passed_along(["ann", "bo"]).then(step_by("bo", :refer(disguised))).status() == :orphaned
}

test "asking doesn't put the help desk on the trail" {
  expect passed_along(["ann", "desk"]).standing() == :waiting(person("desk"))
}
