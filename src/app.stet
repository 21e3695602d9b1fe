// The trainee's session, and what she can do in it. This module knows nothing about keys or the
// screen.
import ./change { Change, effect }
import ./closing { Progress, Search }
import ./design { Design }
import ./marks { Mark, Marks, Refusal }
import ./plan { OutOfRange, Plan }
import ./smoothing
import ./suggestion
import ./survey { max_versine, parse_versine }
import ./walkthrough { Stage, Step }

const welcome = "Propose smoother versines: type over them, or press a to average them. Then move millimeters between stations until all three checks pass."
const out_of_range = "A versine has to be a whole number from -{max_versine} to {max_versine}."

pub type Mode =
  | browsing
  | carrying(from: Size)  // The millimeter stays in the plan until it's put down.
  | typing(typed: Text)   // a versine for the selected station
  | designing
  | searching(Search)
  | suggesting(goal: Plan)
  | walking(Stage)
  | reading_help

pub type App {
  pub readonly plan: Plan,
  pub readonly selected: Size = 0,
  pub readonly mode: Mode = :browsing,
  // What the last action did, or why it did nothing.
  pub readonly message: Text = welcome,
  // How far the last change moved each station.
  pub readonly last_effect: List<Int>,
  // These outlast the designing, so that she can go back and try other corners.
  pub readonly marks: Marks,
  // This isn't a mode, since she goes back to hers if she doesn't quit.
  pub readonly is_asking_to_quit: Bool = false,
  loaded: Frozen<Plan>,
  last_move: Change? = none,
  earlier_plans: List<Frozen<Plan>> = [],
}
  claim not @plan.has_impossible_limits()
  claim every earlier in @earlier_plans { earlier.stations == @plan.stations }
  claim @selected < @plan.size() and @last_effect.size == @plan.size()
  claim if @last_move is some(change) { change is :move(_, _) and change.fits(@plan) }
  claim match @mode {
    :carrying(from) => from < @plan.size()
    :searching(search) => search.best.stations == @plan.stations
    :suggesting(goal) => goal.stations == @plan.stations and goal.is_accepted()
    else => true
  }
  // The highlight stays on one station for as long as she's typing a number.
  claim every method {
    if old @mode is :typing(_) and @mode is :typing(_) { @selected == old @selected }
  }
  // Whatever changes the proposal, the Moved column says how far each station went.
  claim every method {
    if @plan.proposed != (old @plan).proposed { @last_effect == effect(old @plan, @plan) }
  }
  // Nothing that the trainee does changes her survey.
  claim every method { @plan.stations == (old @plan).stations }
  claim every method { @loaded == old @loaded }
  // Her marks stay where she put them, even through an undo or a reset.
  claim every method except [place] { @marks == old @marks }
  // Each change to her proposal is kept for `undo`, and nothing that was kept is lost.
  claim every method except [undo, switch_to] {
    if @plan.proposed == (old @plan).proposed {
      @earlier_plans == old @earlier_plans
    } else {
      @earlier_plans == old @earlier_plans + [Frozen.of(old @plan)]
    }
  }

pub fn App.new(take plan: Plan) -> App {
  proved require not plan.has_impossible_limits()
  claim result.plan == old plan and result.earlier_plans.is_empty()
  claim not result.has_changed_proposal()

  App {
    loaded: Frozen.of(plan),
    last_effect: List.filled(plan.size(), 0),
    marks: Marks(plan),
    plan,
  }
}

// Choosing any station, even the same one, first finishes a number that she's typing.
pub fn App.select(edit self, at: Size) {
  require at < @plan.size()
  claim @selected == at
  claim if old @mode is :typing(_) {
    @has_made((old self).pending(), old @plan)
  } else {
    @plan == old @plan
  }

  if @mode is :typing(_) { @finish_change() }
  @selected = at
}

pub fn App.cancel(edit self) { @mode = :browsing }

pub fn App.has_changed_proposal(self) -> Bool { @plan.proposed != @loaded.proposed }

pub fn App.ask_to_quit(edit self) { @is_asking_to_quit = true }

pub fn App.carry_on(edit self) { @is_asking_to_quit = false }

// The change that's about to be made, if there is one.
pub fn App.pending(self) -> Change? {
  claim if result is some(change) { change.fits(@plan) }
  claim if @mode is :carrying(from) {
    if from == @selected { result is none } else { result == Change.move(from, @selected) }
  }

  // A number that she's typing is always for the station that's highlighted.
  claim if @mode is :typing(_) and result is some(change) {
    change is :propose(at, _) and at == @selected
  }

  match @mode {
    :carrying(from) if from != @selected => :move(from, @selected)
    :typing(typed) => :propose(@selected, try parse_versine(typed))
    :suggesting(goal) => suggestion.next_change(@plan.proposed, goal.proposed)
    else => none
  }
}

// The design that's about to be laid out, if there is one.
fn App.pending_design(self) -> Design? {
  if @mode is not :designing { return none }
  @marks.design(@plan) catch Refusal(_) { none }
}

// How far the pending change or design would move each station, if it can be made.
pub fn App.preview(self) -> List<Int>? {
  claim if @mode is :designing and @marks.design(@plan) returns design {
    result == effect(@plan, design.plan)
  } else if @pending() is some(change) and change.applied_to(@plan) returns after {
    result == effect(@plan, after)
  } else {
    result is none
  }

  if @pending_design() is some(design) { return effect(@plan, design.plan) }
  after = (try @pending()).applied_to(@plan) catch OutOfRange(_) { return none }
  effect(@plan, after)
}

pub fn App.open_help(edit self) { @mode = :reading_help }

// Whether a change, if there is one, has been made, or else refused as out of range.
spec fn App.has_made(self, change: Change?, before: Plan) -> Bool {
  made = change else return @plan == before
  if made.applied_to(before) returns after {
    @plan == after and @last_effect == effect(before, after)
  } else {
    @plan == before
  }
}

pub fn App.pick_up(edit self) { @mode = :carrying(@selected) }

// Puts down the millimeter that she's carrying, or proposes the versine that she has typed.
pub fn App.finish_change(edit self) {
  claim @has_made((old self).pending(), old @plan)
  claim if old @mode is :carrying(_) { @plan.proposed.sum() == (old @plan).proposed.sum() }

  match @pending() {
    some(change) => @make(change)
    none => if @mode is :typing(_) { @message = out_of_range }
  }

  @mode = :browsing
}

pub fn App.repeat_move(edit self) {
  claim @has_made(old @last_move, old @plan)
  claim @plan.proposed.sum() == (old @plan).proposed.sum()

  if @last_move is some(change) { @make(change) } else { @message = "There's no move to repeat." }
}

pub fn App.type_char(edit self, char: Char) {
  @mode = match @mode {
    :typing(typed) => :typing("{typed}{char}")
    else => :typing("{char}")
  }
}

pub fn App.erase_char(edit self) {
  if edit @mode is :typing(typed) { _ = typed.pop() }
}

pub fn App.start_designing(edit self) { @mode = :designing }

pub fn App.place(edit self, mark: Mark) { @marks.place(mark, @selected) }

pub fn App.lay_out(edit self) {
  claim @last_move == old @last_move

  // With no preview, nothing happens. With one, she gets just what it and its sentence told her.
  claim if old @mode is :designing {
    match (old self).preview() {
      none => identical(self, old self)
      some(next) => @mode is :browsing and next == effect(old @plan, @plan) and @last_effect == next
    }
  }

  claim if (old self).pending_design() is some(design) {
    @plan == design.plan and (old @marks).describe(old @plan) == marks.summary(design.circle, @plan)
  }

  // The total comes right, and nothing changes at the stretch's ends or beyond them.
  claim if old @mode is :designing and @mode is :browsing {
    @plan.proposed.sum() == @plan.measured().sum() and @marks.enclose_changes(old @plan, @plan)
  }

  design = @pending_design() else return
  @mode = :browsing
  @commit(design.plan, "The design is laid out, with a circle of {design.circle} mm.")
}

// Whether the suggestions have ended in an accepted plan, or else have one to offer.
spec fn App.is_guided(self) -> Bool {
  if @plan.is_accepted() {
    @mode is :browsing
  } else {
    @mode is :suggesting(goal) and suggestion.distance(@plan.proposed, goal.proposed) > 0
  }
}

pub fn App.suggest(edit self) {
  claim @plan == old @plan

  // She's never left without suggestions.
  claim @is_guided() or @mode is :searching(_)

  // If one millimeter would put her plan right, she gets just one suggestion.
  claim every change: Change, after: Plan {
    if change.mends(@plan, after) and not @plan.is_accepted() {
      @mode is :suggesting(goal) and suggestion.distance(@plan.proposed, goal.proposed) == 1
    }
  }

  claim never panics
  claim terminates

  @show_progress(closing.begin(@plan) else panic("a survey with no plan doesn't open"))
  @keep_searching()
}

pub fn App.keep_searching(edit self) {
  claim @plan == old @plan
  claim never panics
  claim terminates

  // The search only ends with something to offer, and it can't go on for ever.
  claim if old @mode is :searching(before) {
    @is_guided() or (@mode is :searching(now) and now.work_left() < before.work_left())
  }

  if @mode is :searching(search) { @show_progress(search.take_turn()) }
}

fn App.show_progress(edit self, take progress: Progress) {
  proved require progress.has_a_plan_for(@plan)

  match take progress {
    :searching(search) => @mode = :searching(search)
    :found(goal) => {
      @mode = :suggesting(goal)
      @show_suggestion()
    }
  }
}

// The goal is kept, since a new search after each change might pick another, and go round in
// circles.
pub fn App.follow(edit self) {
  claim @has_made((old self).pending(), old @plan)
  claim never panics
  claim terminates

  // The suggestions only end in an accepted plan. They can't go on for ever, since each leaves one
  // fewer to go.
  claim if old @mode is :suggesting(_) { @is_guided() }
  claim if old @mode is :suggesting(goal) and not @plan.is_accepted() {
    @mode == old @mode
      and suggestion.distance(@plan.proposed, goal.proposed)
        == suggestion.distance((old @plan).proposed, goal.proposed) - 1
  }

  if @pending() is some(change) {
    spec before = @plan
    @make(change)
    proof if @mode is :suggesting(goal) {
      suggestion.a_suggestion_is_one_closer(before, goal.proposed, change, @plan)
    }
  }

  @show_suggestion()
}

fn App.show_suggestion(edit self) {
  claim @plan == old @plan and @last_effect == old @last_effect
  claim if @plan.is_accepted() { @mode is :browsing } else { @mode == old @mode }
  claim if old @mode is :suggesting(_) { @is_guided() }

  if @plan.is_accepted() {
    @mode = :browsing
    @message =
      "The curve rejoins the old track and clears its fixed points. Press a to smooth it more."
  } else if @pending() is some(change) {
    @selected = change.first_station()
  }
}

// The cell that the walkthrough has reached, if it's running.
pub fn App.step(self) -> Step? {
  if @mode is :walking(stage) { Step { stage, at: @selected } } else { none }
}

pub fn App.start_stage(edit self, stage: Stage) { @go_to(Step { stage, at: 0 }) }

pub fn App.next_step(edit self) {
  if @step()?.next(@plan.size()) is some(next) { return @go_to(next) }
  @mode = :browsing
  @message = "That's the whole worksheet. It's worked out again after each change that you make."
}

fn App.go_to(edit self, step: Step) {
  proved require step.at < @plan.size()

  @mode = :walking(step.stage)
  @selected = step.at
}

pub fn App.average(edit self) {
  claim @plan.proposed == smoothing.averaged((old @plan).proposed)
  claim @plan.proposed.sum() == (old @plan).proposed.sum()

  @commit(
    @plan.with_proposed(smoothing.averaged(@plan.proposed)),
    "Each proposed versine was averaged with its neighbors. The total is the same.",
  )
}

pub fn App.reset(edit self) {
  claim @plan.proposed == @plan.measured()

  @commit(@plan.with_proposed(@plan.measured()), "The proposal is back to the measured versines.")
}

pub fn App.undo(edit self) {
  claim match (old @earlier_plans).last() {
    some(earlier) => @plan == earlier.value and @earlier_plans + [earlier] == old @earlier_plans
    none => @plan == old @plan and @earlier_plans.is_empty()
  }

  match @earlier_plans.pop() {
    some(earlier) => @switch_to(earlier.into_owned(), "Undone.")
    none => @message = "There's nothing to undo."
  }
}

fn App.make(edit self, change: Change) {
  proved require change.fits(@plan)
  claim @has_made(change, old @plan)
  claim if change.applied_to(old @plan) returns _ { @message == change.describe(old @plan) }
  claim if change is :move(_, _) and change.applied_to(old @plan) returns _ {
    @last_move == change
  } else {
    @last_move == old @last_move
  }

  after = change.applied_to(@plan) catch OutOfRange(_) {
    @message = out_of_range
    return
  }

  if change is :move(_, _) { @last_move = change }
  @commit(after, change.describe(@plan))
}

fn App.commit(edit self, take after: Plan, take message: Text) {
  proved require after.stations == @plan.stations

  if after.proposed != @plan.proposed { @earlier_plans.push(Frozen.of(@plan)) }
  @switch_to(after, message)
}

fn App.switch_to(edit self, take after: Plan, take message: Text) {
  proved require after.stations == @plan.stations

  @last_effect = effect(@plan, after)
  @plan = after
  @message = message
}
