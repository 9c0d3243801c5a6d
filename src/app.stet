// The state of the interface, and what the user can do to it. Each change is saved as it's made.
import io
import zone { Zone }
import ./forms { Field, Form, Subject }
import ./page { Line, Page }
import ./plan { Service }
import ./record { Event }
import ./refusal { Refusal }
import ./register { Change, Register, Uses, copies_of }
import ./report { Document, Report }
import ./request { Number, Request }
import ./selection { Selection }
import ./spelling { nearest }
import ./storage
import ./times { read_clock }

const missing = "The register is missing. Nothing can be saved or exported until it's back."

pub type Screen =
  | no_register
  | requests
  | calendar
  | request(Number)
  | run(Number)
  | document(Number, Document)

// An event isn't a change until the answer gives it its time.
pub type Proposal = change(Change) | event(seen: Request, Event)

pub data Question { text: Text, proposal: Proposal }

pub type Dialog = form(Form) | confirm(Question)

pub data UnknownService { name: Service, nearest: Service? }

pub data App {
  folder: Path,
  // These two are frozen because the whole App is copied at each key.
  local: Frozen<Zone>,
  register: Frozen<Register>,
  screen: Screen = :requests,
  selected: Selection = Selection {},
  dialog: Dialog? = none,
  // While there are any, a question about them covers the open form.
  unknown_services: List<UnknownService> = [],
  // It's shown until the next key.
  notice: Line? = none,
  // Whether the file has gone since `register` was read from it.
  is_missing: Bool = false,
}

pub fn App.new(folder: Path, take local: Zone) -> App {
  (screen, register) = (Screen.requests, storage.load(folder)) catch storage.Missing(_) {
    (Screen.no_register, Register.new())
  }

  App { folder, local: Frozen.of(local), register: Frozen.of(register), screen }
}

pub fn App.start_register(edit self) {
  started = storage.start(@folder) catch e { return @warn("Can't start a register: {e}") }
  @adopt(started)
  @screen = :requests
}

fn App.warn(edit self, text: Str) { @notice = Line { text, tone: :bad } }

pub fn App.refuse(edit self, refusal: Refusal) { @warn("{refusal}") }

// What there is to tell the user, under the screen or the open form.
pub fn App.message(self) -> Line? {
  if @notice is none and @is_missing { Line { text: missing, tone: :bad } } else { @notice }
}

fn App.set_missing(edit self, is_missing: Bool) {
  // A notice from before the register went, or came back, would hide that it has.
  if is_missing != @is_missing { @notice = none }
  @is_missing = is_missing
}

// Tells the user if the register can't be read, and leaves the one on the screen as it is.
fn App.read(edit self) -> Register? {
  loaded = storage.load(@folder) catch e {
    @set_missing(e is storage.Missing(_))
    if not @is_missing { @warn("Can't read the register: {e}") }
    return none
  }

  @set_missing(false)
  loaded
}

// This is called every few seconds.
pub fn App.refresh(edit self) {
  match @screen {
    :no_register => {}
    // The review page stays as it is, so that nobody approves a plan that changed as they read it.
    :document(_, :review) => _ = @read()
    else => _ = @reload()
  }
}

// Picks up what colleagues have saved. Returns false if the register can't be read.
fn App.reload(edit self) -> Bool {
  loaded = @read() else return false

  // A save doesn't need this, since it's refused if a colleague has changed the open request.
  if @screen is :request(number) | :run(number) | :document(number, _) {
    @selected.follow_step(number, @register, loaded)
  }

  @adopt(loaded)
  true
}

fn App.adopt(edit self, take newer: Register) {
  @selected.follow(@register, newer)
  @register = Frozen.of(newer)
}

// Returns whether the change was saved, and otherwise tells the user why not, or asks about the
// services that it would add.
pub fn App.save(edit self, change: Change, confirmed: [Service] = []) -> Bool {
  claim result == (storage.save(change: change) returned _)

  saved = storage.save(@folder, change, confirmed) catch e {
    if e is storage.Missing(_) { @set_missing(true) }
    match e {
      Refusal(refusal) => @catch_up_and_refuse(refusal)
      io.Error(_) | storage.Damaged(_) | storage.Missing(_) => @warn("Can't save: {e}")
      storage.Unconfirmed(services) => @ask_about(services.unknown, services.known)
    }

    return false
  }

  @set_missing(false)
  @adopt(saved)
  true
}

// A colleague's change may be the reason for a refusal, so the screen picks that up too.
fn App.catch_up_and_refuse(edit self, refusal: Refusal) {
  // The review page mustn't change unless the message sends the approver back to read it.
  if refusal is :own_request or @reload() { @refuse(refusal) }
}

// Shows the user what they have just saved. A revision holds a whole plan, so `placed_step` says
// where it put a step that it added or moved.
fn App.show_saved(edit self, change: Change, placed_step: Size?) {
  match change {
    :add_request(_) => @open_request(@register.requests.size - 1)
    :act(_, _) => if placed_step is some(at) { @selected.step = at }
    :add_booking(_) => @selected.entry = @register.calendar.size - 1
    :replace_booking(_, _) =>
      @selected.entry = @register.row_just_edited() else panic("it has just been saved")
    :rename(seen, renaming) => @notice = renamed_notice(seen, renaming.from)
    :record(_, _, _) | :remove_request(_) | :remove_booking(_) => {}
  }
}

fn renamed_notice(uses: Uses, old_name: Service) -> Line {
  steps = uses.step_count(old_name).with_noun("step")
  entries = uses.calendar.size.with_noun("calendar entry", "calendar entries")
  Line { text: "Renamed in {steps} and {entries}.", tone: :good }
}

fn App.ask_about(edit self, unknown: [Service], known: [Service]) {
  @unknown_services = unknown.map(name => UnknownService { name, nearest: nearest(name, known) })
}

pub fn App.open_request(edit self, row: Size) {
  @screen = :request(@register.requests[row].number)
  @selected.request = row
  @selected.step = 0
}

pub fn App.open_document(edit self, number: Number, document: Document) {
  if @reload() { @screen = :document(number, document) }
}

pub fn App.open_run(edit self, number: Number) {
  if not @reload() { return }
  request = @register.find(number) else return
  if request.status.approval() is none { return @refuse(:not_approved) }
  @screen = :run(number)
}

pub fn App.go_back(edit self) {
  @screen = if @screen is :run(number) | :document(number, _) {
    :request(number)
  } else {
    :requests
  }
}

fn App.page(self, number: Number, document: Document, exported: Moment? = none) -> Page? {
  Report.new(@register, try @register.find(number), @local).page(document, exported)
}

// Saves the page that's on the screen, unless it's out of date.
pub fn App.export(edit self, request: Request, document: Document) {
  shown = @page(request.number, document) else panic("the page is on the screen")
  if not @reload() { return }
  if @page(request.number, document) != shown { return @refuse(:changed_meanwhile) }

  dated = @page(request.number, document, Clock.now()) else panic("it hasn't changed")
  file: Path = "{@folder}/{request.name()}-{document.file_suffix}"
  io.save(file, dated.text()) catch e { return @warn("Can't export: {e}") }
  @notice = Line { text: "Saved {file.display()}", tone: :good }
}

pub fn App.open_form(edit self, subject: Subject) { @dialog = :form(Form.new(subject, @local)) }

// Saves and closes the open form. If it has a mistake, this returns the field to mend.
pub fn App.save_form(edit self, confirmed: [Service] = []) -> Field? {
  some(:form(form)) = copy @dialog else panic("a form is open")
  change = form.change(@local) catch mistake {
    @warn("{mistake.field.label}: {mistake.message}.")
    return mistake.field
  }

  if not @save(change, confirmed) { return none }
  @show_saved(change, if form.subject is :new_step(_, at) { at } else { none })
  @dialog = none
  none
}

pub fn App.move_step(edit self, request: Request, from: Size, to: Int) {
  if not (0 <= to < request.plan.steps.size) { return }
  change = Change.of_steps(request, (edit steps) => steps.swap(from, to))
  if @save(change) { @show_saved(change, to) }
}

pub fn App.ask(edit self, text: Str, take change: Change) {
  @dialog = :confirm(Question { text, proposal: :change(change) })
}

pub fn App.ask_to_record(edit self, text: Str, seen: Request, take event: Event) {
  @dialog = :confirm(Question { text, proposal: :event(seen, event) })
}

pub fn App.agree_to(edit self, proposal: Proposal) {
  @dialog = none
  _ = match proposal {
    :change(change) => @save(change)
    :event(seen, event) => @save(:record(seen, event, read_clock()))
  }
}
