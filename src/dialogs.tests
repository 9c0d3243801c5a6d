// These tests type into forms, and answer the question about unknown services.
import io
import ./plan { Service }
import ./samples { at, demo, freeze, team_disk }
import ./storage
import ./users {
  User, colleague_saves, down, erase, escape, new_freeze, new_request, pasted, save, saved_request,
  up, user_with_demo, user_with_release,
}

with Fs, Disk, FileInfo, FileControl = team_disk()

test "a mistake is explained, and the cursor goes to it" {
  var user = User.new()
  expect user.press("nRelease 7\r\r2027-01-09 22:00\r2027-01-10 02:00\r")
    .contains("Engineer: it can't be blank.")
  expect not user.press("Ann").contains("can't be blank")
  _ = user.press("{up}{erase}Release 8{save}")
  expect storage.load("team").requests[0].plan.title == "Release 8"
}

test "a form that can't be saved stays open, to be tried again" {
  var user = User.new()
  Fs.free_bytes = 0
  expect user.press(new_request).contains("Can't save")
  Fs.free_bytes = 1 << 20
  expect user.press(save).contains("CR-1")
}

test "a pasted procedure keeps its lines" {
  var user = user_with_release()
  expect user.press("\r\t\t\t{erase}{pasted("ping\rlog in")}{save}").contains("ping / log in")
  expect saved_request().plan.steps[0].check.text == "ping\nlog in"
}

test "a misspelled freeze is asked about, and stops the plan once it's corrected" {
  var user = user_with_demo()
  form = user.press(new_freeze("payment"))
  question = user.press(each("\r", save))
  expect io.read("team/register.json") == demo
  expect question.contains(`"payment" (nearest known: "payments")`)
  expect question.contains("Leaving Services blank covers every service.")

  expect user.press(each("n", escape)) == form and io.read("team/register.json") == demo
  expect user.press("{erase}Payments{save}").contains(`Covers the service "payments"`)
  expect user.press(escape).contains("FAILS")
}

// Every name that a saved step or calendar entry has.
fn names_in_file() -> List<Service> {
  saved = storage.load("team")
  steps = saved.requests.flat_map(request => request.plan.steps)
  saved.calendar.flat_map(booking => booking.services) + steps.flat_map(listed => listed.services)
}

// The keys that fill in each of the demo's forms that has services, and end in that empty field.
table ServicesForm | keys: Text {
  new_entry        | new_freeze("")
  revised_entry    | "c\r\t\t\t\t\x15"
  new_step         | "\raPatch\r5\r\rProbe\r0\r\rUnpatch\r0\t\t\t"
  revised_step     | "\r\r\t\t\x15"
}

test "on every form, a service that's new to the register is saved only once I've confirmed it" (
  choices: List<u8>,
  form: ServicesForm,
  says_yes: Bool,
) {
  names: List<Service> = ["payments", "ledger", "cards", "payment", "ledgers", "atm", "all"]
  typed = [names[0]] + choices.first_items(4).map(choice => names[choice % names.size])
  var user = user_with_demo()
  known = names_in_file()
  screen = user.press("{form.keys}{plan.comma_list(typed)}{save}")
  for name in names {
    expect screen.contains("\"{name}\" (nearest") == (typed.has(name) and not known.has(name))
  }

  if typed.any(name => not known.has(name)) {
    _ = user.press("\r{save} ")
    expect io.read("team/register.json") == demo
    _ = user.press(if says_yes { "y" } else { "n" })
    if not says_yes {
      expect user.press(save) == screen and io.read("team/register.json") == demo
      return
    }
  }

  expect user.app.dialog is none and typed.all(name => names_in_file().has(name))
}

// The keys that retype the services of the demo's step 4, and save it.
fn revise_step_4(services: Str) -> Text { "\r{down.repeat(3)}\r\t\t{erase}{services}{save}" }

test "one question covers a step's new services, which are known once they're saved" {
  var user = user_with_demo()
  question = user.press(revise_step_4("payments, card, atm"))
  expect question.contains(`"card" (nearest known: "cards")`) and question.count("y yes") == 1
  expect question.contains(`"atm" (nearest known: "cards")`) and not question.contains("blank")
  expect user.press("y").contains("PASSES  Any one failed step can be recovered, with 15m to spare")
  expect saved_request().plan.steps[3].services == ["payments", "card", "atm"]

  screen =
    user.press("{escape}{new_freeze("ATM", "2027-02-07 01:00", "2027-02-07 03:00")}\r{escape}\r")
  expect screen.contains("FAILS  If step 4 fails, recovery ends Sun 01:45")
}

test "a service that a colleague has just taken out of the register needs its own yes" {
  mortgages = freeze(at(1), at(5), ["mortgages"])
  var user = user_with_demo()
  colleague_saves(:add_booking(mortgages))
  expect not user.press(revise_step_4("mortgages, atm")).contains(`"mortgages" (`)

  colleague_saves(:remove_booking(storage.load("team").choose_entry(2)))
  expect user.press("y").contains(`"mortgages" (`) and not names_in_file().has("atm")
  _ = user.press("y")
  expect saved_request().plan.steps[3].services == ["mortgages", "atm"]
}

test "a yes isn't carried over to a name that's typed after the save has failed" {
  var user = user_with_demo()
  _ = user.press("{new_freeze("atm")}{save}")
  io.rename("team/register.json", "away.json")
  expect user.press("y").contains("Can't save")
  io.rename("away.json", "team/register.json")
  expect user.press("s{save}").contains(`"atms" (`) and io.read("team/register.json") == demo
}

test "the first service in a register is asked about, with none beside it" {
  var user = User.new()
  question = user.press("{new_freeze(pasted("Ledger"))}\r")
  expect question.contains(`"ledger"`) and not question.contains("nearest")
  expect storage.load("team").calendar.is_empty()
}
