// These tests enter and revise a plan, and read its screen at several sizes.
import io
import ../page
import ../plan { Booking, Plan, Span }
import ../samples { at, freeze, overnight, release, step, team_disk, words_of }
import ../users {
  User, add_gateway, colleague_saves, down, erase, escape, new_request, save, saved_request, up,
  user_with_demo, user_with_release,
}

with Fs, Disk, FileInfo, FileControl = team_disk()

const add_ledger = "aUpgrade ledger\r55\rledger\rProbe ledger\r5\r \r\r\r"
const add_cards = "aUpgrade cards\r15\rcards\rProbe cards\r5\r\rDowngrade cards\r20\r"

fn saved_services() -> Text {
  saved_request().plan.steps.map(step => Text(step.services[0])).join(" ")
}

test "a plan is entered, and can be submitted once its irreversible step has a recovery plan" {
  var user = User.new()
  _ = user.press("{new_request}{add_gateway}y{add_ledger}y{add_cards}y")
  expect user.press("s").contains("Every irreversible step needs its own recovery plan")
  expect saved_request().status is :draft

  expect user.press("{up}\r\t\t\t\t\t\tRestore ledger\r45\rs").contains("submitted")
  expect saved_request().plan == release() and saved_request().status is :submitted
}

test "each step shows its planned start, last start and decision deadline" {
  var user = user_with_release()
  expect words_of(user.press("")).contains("2! Upgrade ledger Sat 22:30 Sun 00:05 Sun 01:05 1h35m")
}

test "the selected step shows when its recovery would end, and its limit" {
  colleague_saves(:add_booking(freeze(at(1, 30), at(5), ["ledger"])))
  var user = user_with_release()
  expect user.press("").contains("10m to back out, ending Sat 22:40. Limit Sun 02:00.")
  expect user.press(down).contains("55m to back out, ending Sun 00:25. Limit Sun 01:30.")
}

test "a step that doesn't fit shows how far over it is" {
  colleague_saves(:add_booking(freeze(at(0, 58), at(5))))
  var user = user_with_release()
  expect words_of(user.press("")).contains("Upgrade cards Sat 23:30 Sat 23:23 Sat 23:43 -7m")
  expect words_of(user.press("v")).contains("Sun 01:05 Sun 00:58 7m OVER")
}

test "steps are moved, deleted and inserted at the selection" {
  var user = user_with_release()
  _ = user.press("[]]]")
  expect saved_services() == "ledger cards gateway"
  _ = user.press("dy{up}{add_gateway}y")
  expect saved_services() == "ledger gateway cards"
}

test "a window that's too short fails the plan, which then can't be submitted" {
  var user = user_with_release()
  expect user.press("w\r\r\r{erase}2027-01-10 01:04\rs").contains("FAILS  If step 3 fails")
  expect saved_request().status is :draft
}

test "a longer window that was saved earlier still opens and passes, and only its form refuses it" {
  window = Span { start: at(22), end: at(22) + 48 * 60 }
  colleague_saves(:add_request(Plan { ..release(), window }))
  var user = User.new()
  expect user.press("").contains("PASSES")
  expect user.press("\rw{save}").contains("Until: that's 48 hours")
  expect user.press("{escape}]svaBo\r").contains("approved by Bo")
}

test "a submitted request can't be edited until it's withdrawn" {
  var user = user_with_release()
  _ = user.press("s]dy")
  expect saved_services() == "gateway ledger cards"
  _ = user.press("uydy")
  expect saved_services() == "ledger cards"
}

test "of two people editing one request, the second doesn't overwrite the first" {
  var ann = user_with_release(), bo = User.new()
  _ = ann.press("\r, carefully")
  _ = bo.press("\rdy")
  expect ann.press(save).contains("Someone else has just changed this")
  expect ann.press(save).contains("Upgrade gateway, carefully")
  expect saved_services() == "ledger cards"

  _ = bo.press("{escape}dy")
  expect ann.press("{escape}]").contains("Someone has deleted this request")
}

test "a step that a colleague moves, and moves back, can still be revised" {
  var ann = user_with_demo(), bo = User.new()
  _ = ann.press("\r\r, carefully")
  _ = bo.press("\r]")
  expect saved_request().plan.steps[1].title == "Drain the payment queue"
  _ = bo.press("[")
  _ = ann.press(save)
  expect ann.app.dialog is none
  expect saved_request().plan.steps[0].title == "Drain the payment queue, carefully"
}

test "a short terminal shows the verdict and the selected step's deadlines" {
  var user = user_with_demo((80, each(12, 16, 18)))
  screen = words_of(user.press("\r{down.repeat(3)}"))
  expect screen.contains("PASSES") and screen.contains("Sat 23:55 Sun 00:10 Sun 00:35")
}

test "from 12 rows up, no long plan, verdict or notice hides the verdict or the selected step" (
  sizes: [(u8, u8); 2],
  steps: u8,
  selection: u8,
  title_words: u8,
  is_missing: Bool,
) {
  count = 1 + Int(steps) % 12
  selected = selection % count
  colleague_saves(:add_request(overnight(List.filled(count, step("atm", 5, 5)))))
  is_frozen = title_words % 2 == 1
  if is_frozen {
    title = "year end ".repeat(title_words % 40)
    colleague_saves(:add_booking(Booking { ..freeze(at(22, 5), at(5)), title }))
  }

  var user = User.new()
  _ = user.press("\r")
  if is_missing { io.remove("team/register.json") }
  _ = user.press(down.repeat(selected))
  for (width, rows) in sizes {
    user.session.resize((50 + Int(width) % 70, 12 + Int(rows) % 14))
    for keys in ["", "s"] {
      screen = user.press(keys)
      expect screen.contains(if is_frozen { "FAILS" } else { "PASSES" })
      planned = "Sat {22 + selected / 6}:{selected % 6}0"
      expect screen.lines()
        .any(line => line.starts_with("│{selected + 1} ") and line.contains(planned))
    }
  }
}

test "the step's details give way before the other steps or the summary do" {
  rows = each(12..=24)
  var user = user_with_demo((80, rows))
  screen = user.press("\r")
  expect screen.contains("By Ann Okafor")
    and screen.contains("22:00 GMT")
    and screen.contains("quit")
  expect screen.contains("Deploy and reopen") == (rows >= 14)
  expect screen.contains("20m on payments") == (rows >= 17)
  expect screen.contains("overrun") == (rows >= 22)
}

test "a message of many lines leaves room for the verdict and the selected step" {
  var user = user_with_demo((80, 12))
  _ = user.press("\r")
  user.app.notice = page.Line { text: "Can't save: {"a/long/path/".repeat(60)}" }
  screen = user.press("")
  expect screen.contains("Can't save")
    and screen.contains("PASSES")
    and screen.contains("Sun 03:25")
}
