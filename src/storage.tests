import system { FakeDisk }
import tasks
import ./request
import ./samples { approval, at, freeze, irreversible, overnight, release }

with Fs, Disk, FileInfo, FileControl = FakeDisk.new()

fn submit_release() -> Register {
  added = save("team", :add_request(release()))
  save("team", :act(added.requests[added.requests.size - 1], :submit))
}

fn approve_release() -> Register { save("team", approval(submit_release(), 1)) }

test "a new folder has an empty register" { expect load("team") == Register.new() }

test "what's saved is read back" {
  _ = save("team", :add_booking(freeze(at(1, 30), at(5))))
  _ = approve_release()
  saved = save("team", :add_request(overnight([irreversible("cards", 5, none)])))
  expect load("team") == saved and saved.requests.size == 2
}

test "a damaged file is reported, and left as it is" {
  _ = approve_release()
  (good, bad) = each(
    (`"calendar"`, `"calender"`),
    (`"minutes": 55`, `"minutes": -55`),
    (`"minutes": 55`, `"minutes": 555`),
    (`"ledger"`, `"Ledger"`),
    (`"next_number": 2`, `"next_number": 1`),
  )
  damaged = io.read_text("team/register.json").replace(good, bad)
  io.save("team/register.json", damaged)

  expect load("team") fails Damaged { .. }
  expect save("team", :add_request(release())) fails Damaged { .. }
  expect io.read_text("team/register.json") == damaged
}

test "when three clashing requests are approved at once, exactly one succeeds" {
  for _ in 0..3 { _ = submit_release() }
  seen = load("team")
  outcomes = simulate(only: [], () => tasks.map_index(3, index => {
    _ = save("team", approval(seen, index + 1)) catch request.Refusal(_) { return false }
    true
  }))

  expect outcomes.count(is_approved => is_approved) == 1
  expect load("team").requests.map(saved => saved.status is :approved(_)) == outcomes
}

test "a power cut keeps all that was saved, and never half of a change" {
  before = approve_release()
  change = Change.add_booking(freeze(at(3), at(5)))
  var after = copy before
  after.apply(change)

  Disk.power_loss_after = each(0..14)
  was_saved = (save("team", change) == after) catch io.Error(_) { false }
  Disk.restart(each(0..10))
  expect load("team") == after or (not was_saved and load("team") == before)
}

const demo: [u8] = embed "../demo/register.json"

test "the demo can be read, and its plan passes" {
  register = decode(demo)
  expect register.schedule_for(register.requests[0]).passes()
}
