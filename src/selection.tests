// These tests check that a selection stays on its row, in every list, as colleagues change it.
import ./plan { Plan, Service }
import ./samples { at, freeze, overnight, release, step, team_disk }
import ./storage
import ./users { User, colleague_saves, down, escape, save, user_with_demo }

with Fs, Disk, FileInfo, FileControl = team_disk()

// The keys that open each list.
table Listing | keys: Str {
  requests    | ""
  calendar    | "c"
  steps       | "\r"
}

fn Listing.saved_names(self) -> List<Text> {
  saved = storage.load("team")
  match self {
    :requests => saved.requests.map(request => request.plan.title)
    :calendar => saved.calendar.map(booking => Text(booking.services[0]))
    :steps => saved.requests[0].plan.steps.map(listed => Text(listed.services[0]))
  }
}

test "in every list, I delete what I selected, whichever other row a colleague deletes" {
  steps = [step("atm", 5, 5), step("cards", 5, 5), step("ledger", 5, 5), step("payments", 5, 5)]
  for listed in steps {
    colleague_saves(:add_request(Plan { ..overnight(steps), title: listed.title }))
    colleague_saves(:add_booking(freeze(at(3), at(5), listed.services)))
  }

  (listing, mine) = (each(Listing.all), each(0..4))
  theirs = (mine + each(1..4)) % 4
  names = listing.saved_names()
  var ann = User.new(), bo = User.new()
  _ = ann.press("{listing.keys}{down.repeat(mine)}")
  _ = bo.press("{listing.keys}{down.repeat(theirs)}dy")
  ann.wait_for_refresh()
  _ = ann.press("dy")
  expect listing.saved_names()
    == names.filter(name => name != names[mine] and name != names[theirs])
}

test "among identical rows, I delete the one that I selected, whatever else a colleague deletes" {
  steps = [Service("atm"), "cards", "cards", "ledger", "cards"].map(name => step(name, 5, 5))
  colleague_saves(:add_request(overnight(steps)))
  for listed in steps {
    colleague_saves(:add_booking(freeze(at(3), at(5), listed.services)))
  }

  (listing, mine, theirs) = (each(Listing.calendar, :steps), each(1, 2, 4), each(0, 3))
  var names = listing.saved_names(), ann = User.new(), bo = User.new()
  _ = ann.press("{listing.keys}{down.repeat(mine)}")
  _ = bo.press("{listing.keys}{down.repeat(theirs)}dy")
  ann.wait_for_refresh()
  _ = ann.press("dy")
  for row in [max(mine, theirs), min(mine, theirs)] { names.remove(row) }
  expect listing.saved_names() == names
}

test "what I save stays selected, though the save picks up a colleague's deletion" {
  for hour in 1..=3 {
    colleague_saves(:add_request(Plan { ..release(), title: "{hour}" }))
    colleague_saves(:add_booking(freeze(at(hour), at(5), [Service("{hour}")])))
  }

  (listing, revision) = each((Listing.requests, "\r]{escape}"), (:calendar, "\r run{save}"))
  last = listing.saved_names()[2]
  var ann = User.new(), bo = User.new()
  _ = bo.press("{listing.keys}dy")
  _ = ann.press("{listing.keys}{down}{revision}dy")
  expect listing.saved_names() == [last]
}

test "the freeze that I selected is the one that's lifted, though a colleague lifts another" {
  nightly = [0, 1, 2].map(day => freeze(at(1) + day * 24 * 60, at(5) + day * 24 * 60))
  for booking in nightly { colleague_saves(:add_booking(booking)) }
  var user = User.new()
  _ = user.press("c{down}")
  colleague_saves(:remove_booking(storage.load("team").choose_entry(0)))
  user.wait_for_refresh()
  _ = user.press("dy")
  expect storage.load("team").calendar == [nightly[2]]
}

test "my entry stays selected when a colleague renames its service, or retitles it" {
  (keys, title, service): (Text, Str, Str) = each(
    ("rcards\rledger\r", "Card switch patching", "ledger"),
    ("c{down}\r run{save}", "Card switch patching run", "cards"),
  )
  var ann = user_with_demo(), bo = User.new()
  _ = ann.press("c{down}")
  _ = bo.press(keys)
  ann.wait_for_refresh()
  question = ann.sees("d")
  expect question.contains("Delete {title}, Sat")
  expect question.contains("on the service \"{service}\"?")
}
