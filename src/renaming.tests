import ./samples { at, freeze, release }

const merge = Renaming { from: "cards", to: "payments" }

test "the new name takes the old one's place, and only whole names are replaced" {
  expect merge.services(["atm", "cards", "gift cards"]) == ["atm", "payments", "gift cards"]
}

test "a name that would be listed twice keeps just the first" {
  expect merge.services(["cards", "atm", "payments"]) == ["payments", "atm"]
  expect merge.services(["atm", "payments", "ledger", "cards"]) == ["atm", "payments", "ledger"]
}

// A file may list a name twice, as when an earlier build took two spellings for two services.
test "repeats that the rename didn't make are left as they are" {
  expect merge.services(["atm", "atm", "cards", "cards"]) == ["atm", "atm", "payments"]
  expect merge.services(["payments", "payments"]) == ["payments", "payments"]
}

test "an entry that covers every service still does" {
  expect merge.booking(freeze(at(1), at(5))) == freeze(at(1), at(5))
}

test "titles and procedures keep their words" {
  var expected = release()
  expected.steps[2].services = ["payments"]
  expect merge.plan(release()) == expected and expected.steps[2].title == "Upgrade cards"

  entry = Booking { ..freeze(at(1), at(5), ["cards"]), title: "cards" }
  expect merge.booking(entry) == Booking { ..entry, services: ["payments"] }
}
