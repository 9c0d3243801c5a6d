import ./samples { at, freeze, irreversible, london, only_entry, overnight, release, step }

fn utc() -> Zone { Zone.new_utc() }

fn step_form(take only: Step) -> Form {
  Form.new(:step(Request.new(1, overnight([only])), 0), utc())
}

test "saving a form untouched changes nothing" {
  seen =
    Request.new(1, Plan { ..release(), steps: release().steps + [irreversible("atm", 5, none)] })
  subject = each(Subject.details(seen), :step(seen, 0), :step(seen, 1), :step(seen, 3))
  expect Form.new(subject, utc()).change(utc()) == :act(seen, :revise(seen.plan))

  booking = each(freeze(at(1), at(5)), Booking {
    ..freeze(at(1), at(5), ["atm", "cards"]),
    kind: :approved_work,
  })

  entry = only_entry(booking)
  expect Form.new(:booking(entry), utc()).change(utc()) == :replace_booking(entry, booking)
}

test "each part of a reversible step is required" {
  var form = step_form(step("cards", 10, 10))
  field = each(form.fields().filter(listed => not listed.is_checkbox()))
  form.typed[field] = " "
  _ = form.step() catch mistake {
    expect mistake.field == field
    return
  }

  expect false
}

test "an undo procedure doesn't become a recovery plan" {
  var form = step_form(step("cards", 10, 10))
  form.is_checked = true
  expect form.step().reversal == :irreversible(none)
}

test "a recovery plan needs both its words and its time" {
  var form = step_form(irreversible("cards", 10, 10))
  form.typed[each(Field.recovery, :recovery_time)] = "\u{a0}"
  expect form.step() fails Mistake { .. }
}

test "services are given one spelling, and listed once" {
  var form = step_form(step("cards", 10, 10))
  form.typed[:services] = "Cards, Online  Banking ,,CARDS"
  expect form.step().services == ["cards", "online banking"]
}

// The first and last character of each run that has this Unicode property.
fn samples_of(property: Str) -> List<Char> {
  bounds = unicode.property_ranges(property) else panic("it's a property")
  bounds.filter_map(code => Char.of(u32(code)))
}

fn services_from(typed: Str) -> List<Service> {
  var form = Form.new(:booking(only_entry(freeze(at(1), at(5)))), utc())
  form.typed[:booked_services] = typed
  form.booking(utc()).services
}

test "no invisible character makes a service another one, or fills in a field" {
  unseen = each(samples_of("Default_Ignorable_Code_Point"))
  (name, position) = ("ATM net, cards", each(0..=14))
  expect services_from("{name[..position]}{unseen}{name[position..]}") == ["atm net", "cards"]
  expect services_from("{unseen}").is_empty()

  var form = step_form(irreversible("cards", 10, 10))
  form.typed[:recovery] = "{unseen} {unseen}"
  expect form.step() fails Mistake { field: :recovery, .. }
}

test "every kind of space in a service's name is the same" {
  space = each(samples_of("White_Space"))
  expect services_from("{space}ATM{space}net{space}") == ["atm net"]
}

test "a window has to end after it starts" {
  var form = Form.new(:details(Request.new(1, release())), utc())
  form.typed[:end] = each("2027-01-09 22:00", "2027-01-09 02:00")
  expect form.change(utc()) fails Mistake { field: :end, .. }
}

fn change_with_times(take subject: Subject, start: Str, end: Str) -> Change {
  typed: Map<Field, Text> =
    Map.of_pairs([(:title, "Release 7"), (:engineer, "Ann"), (:start, start), (:end, end)])
  Form { subject, typed }.change(london())
}

test "a window lasts 24 hours at most, in elapsed time" {
  subject = each(Subject.details(none), :details(Request.new(1, release())))
  expect change_with_times(subject, "2027-02-06 22:00", "2027-02-07 22:00") succeeds
  expect change_with_times(subject, "2027-03-27 12:00", "2027-03-28 13:00") succeeds

  (start, end, length) = each(
    ("2027-02-06 22:00", "2027-02-07 22:01", "24 hours 1 minute"),
    ("2027-10-30 12:00", "2027-10-31 12:00", "25 hours"),
  )
  message = "that's {length}, and a window lasts 24 hours at most"
  expect change_with_times(subject, start, end) fails Mistake { field: :end, message }
}

test "a calendar entry may be any length" {
  expect change_with_times(:booking(none), "2027-12-18 00:00", "2028-01-04 00:00") succeeds
}

test "any text is either accepted or explained" (field: Field, text: Text, is_checked: Bool) {
  seen = Request.new(1, release())
  for subject in [
    Subject.details(seen),
    :step(seen, 0),
    :booking(only_entry(freeze(at(1), at(5)))),
  ] {
    var form = Form { ..Form.new(subject, utc()), is_checked }
    form.typed[field] = text
    _ = form.change(utc()) catch mistake {
      expect mistake.field == field or mistake.field is :recovery | :recovery_time | :end
    }
  }
}

fn renaming_with(field: Field, text: Str) -> Change {
  var form = Form.new(:rename(Frozen.of(Register.new())), utc())
  form.typed = Map.of_pairs([(:old_name, "cards"), (:new_name, "atm")])
  form.typed[field] = text
  form.change(utc())
}

test "each field of a rename takes one name, which is given one spelling" {
  field = each(Field.old_name, :new_name)
  expect renaming_with(field, " ATM\u{a0} n\u{200b}et ") == renaming_with(field, "atm net")

  wrong = each("", " \u{200b} ", ",", "atm,", ",atm", "atm, atm")
  expect renaming_with(field, wrong) fails Mistake { field, .. }
}
