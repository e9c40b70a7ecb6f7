import ./helpers/values { passed_along, person, step_by }

test "the question waits on the last person who was named" {
  expect passed_along(["ann"]).standing() == :waiting(person("ann"))
  expect passed_along(["ann", "bo", "cy"]).standing() == :waiting(person("cy"))
}

test "keeping claims the folder, and letting it go releases it" {
  trail = passed_along(["ann", "bo"])
  expect trail.then(step_by("bo", :keep)).standing() == :claimed(person("bo"))
  expect trail.then(step_by("bo", :release)).standing() == :released(person("bo"))
}

test "a referral to anyone on the trail, even oneself, orphans the folder" {
  trail = passed_along(["ann", "bo", "cy", each("ann", "bo", "cy")])
  expect trail.standing() == :orphaned and trail.asked() is none
}

test "another name or other capitals don't hide a referral back" {
  disguised = Person { name: "Dr Lee", email: Email.read("ANN@Example.com") else never }
  expect passed_along(["ann", "bo"]).then(step_by("bo", :refer(disguised))).status() == :orphaned
}

test "asking doesn't put the help desk on the trail" {
  expect passed_along(["ann", "desk"]).standing() == :waiting(person("desk"))
}
