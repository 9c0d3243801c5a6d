// These tests answer the question about starting a register.
import io
import ../samples { demo, team_disk }
import ../users { User, copy_demo, escape }

with Fs, Disk, FileInfo, FileControl = team_disk()

fn user_without_folder() -> User {
  io.remove_tree("team")
  User.new()
}

test "without a register it names the folder and asks, and no creates nothing" {
  var user = user_without_folder()
  user.wait_for_refresh()
  screen = user.press("\r c")
  expect screen.contains("team") and screen.contains("Start one?") and not user.session.has_quit()
  _ = user.press(each("n", escape))
  expect user.session.has_quit() and not io.exists("team")
}

test "yes saves an empty register at once" {
  var first = user_without_folder()
  expect first.press("y").contains("no requests yet")
  var next = User.new()
  expect next.press("").contains("no requests yet")
}

test "yes opens the register that a colleague has made meanwhile" {
  var user = user_without_folder()
  _ = user.press("")
  copy_demo()
  user.wait_for_refresh()
  expect user.press("y").contains("CR-1")
  entries = user.press("c")
  expect entries.contains("Overnight settlement") and entries.contains("Card switch patching")
  expect io.read("team/register.json") == demo
}

test "if a register can't be started, it says why and asks again" {
  var user = user_without_folder()
  Fs.free_bytes = 0
  expect user.press("y").contains("Can't start a register")
  Fs.free_bytes = 1 << 20
  expect user.press("y").contains("no requests yet")
}
