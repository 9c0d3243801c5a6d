// These tests damage the register, or take it away, while the program is open.
import ./samples { team_disk }
import ./users { down, escape, new_request, save, user_with_demo, user_with_release }

with Fs, Disk, FileInfo, FileControl = team_disk()

test "a register that's damaged while it's open is reported, and nothing is exported or saved" {
  var user = user_with_release()
  _ = user.press("r")
  io.save("team/register.json", "shopping list")
  expect user.press("x").contains("Can't read the register")
  expect user.press("{escape}s").contains("Can't save")
  expect io.list_names("team") == ["register.json"]
  expect io.read_text("team/register.json") == "shopping list"
}

test "a form can't be saved while the register is away, and can once it's back" {
  var user = user_with_demo()
  _ = user.press(new_request.trim_suffix("\r"))
  io.rename("team/register.json", "away.json")
  refused = user.press(save)
  expect refused.contains("Can't save: the register is missing")
  expect refused.contains("Release 7") and refused.contains("2027-01-10 02:00")
  expect io.list_names("team").is_empty()

  user.session.advance(10s)
  expect user.press("").contains("CR-1")

  io.rename("away.json", "team/register.json")
  saved = user.press(save)
  expect saved.contains("CR-2 Release 7") and not saved.contains("missing")
  expect storage.load("team").calendar.size == 2
}

type FewChoices = List<u8> where it.size <= 20

test "whatever I press while the register is away, I keep what I had and nothing is written" (
  choices: FewChoices,
) {
  set_time_limit(120s)
  var user = user_with_demo()
  _ = user.press(each("", "c", "\r", "\rsv", "\rr"))
  had = copy user.app.register
  io.rename("team/register.json", "away.json")
  for choice in choices {
    events = user.session.active_events()
    user.session.send_event(events[choice % events.size])
    user.wait_for_refresh()
    expect user.app.register == had and io.list_names("team").is_empty()
  }
}

test "every screen stays as it was, and says that the register is missing until it's back" {
  var user = user_with_demo()
  heading = copy user.press(each("", "c", "n", "\r", "\rv", "\rrx")).lines()[0]
  gone: Path = each("team", "team/register.json")
  io.rename(gone, "away")
  user.wait_for_refresh()
  for keys in ["", down] {
    screen = user.press(keys)
    expect screen.starts_with(heading) and screen.contains("The register is missing")
  }

  io.rename("away", gone)
  user.wait_for_refresh()
  expect not user.press("").contains("missing")
}

test "a page isn't exported until the register is back" {
  var user = user_with_demo()
  _ = user.press(each("\rv", "\rr"))
  io.rename("team/register.json", "away.json")
  expect user.press("x").contains("The register is missing") and io.list_names("team").is_empty()
  io.rename("away.json", "team/register.json")
  expect user.press("x").contains("Saved team/CR-1")
}
