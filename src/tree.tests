// In these tests, a household's id is its position in the register.
import ./samples { CallOrKnock, Few, Resident, Step, picked, report_of }

fn home(
  max_calls: Size = 0,
  speaks: Str = "ja",
  block_id: Int = 1,
  needs_assistance: Bool = false,
) -> Profile {
  Profile {
    block_id,
    languages: speaks.words().map(word => Language(word)),
    max_calls,
    needs_assistance,
  }
}

// Only household 0 is confirmed to be safe.
fn planned(homes: [Profile]) -> Tree {
  var register = Map<Int, Profile>()
  for id, profile in homes { register[id] = profile }
  plan(register, Set.of([0]))
}

// Shows each household's caller if it's assigned, and otherwise its status.
fn Tree.shown(self) -> Text {
  @entries.values()
    .map(entry => match entry.caller_id {
      some(caller_id) if entry.status == :assigned => "{caller_id}"
      else => copy entry.status.name
    })
    .join(" ")
}

// Makes a change, this many seconds into the drill.
fn Tree.after(edit self, change: Change, at: u16 = 0) -> ignorable Text {
  @apply(change, Moment.from_seconds(at))
  @shown()
}

fn said(household_id: Int, outcome: Outcome, caller_id: Int?) -> Change {
  :report(Report { household_id, outcome, caller_id })
}

// ## Planning

test "volunteers go at the top, and keep their last call free" {
  expect planned([home(3), home(), home(), home(3), home(3), home()]).shown() == "reached 3 4 0 0 3"
}

test "if last calls have to be used, those nearest the top are kept longest" {
  homes = [home(3), home(3), home(3), home(), home(), home(), home(), home(), home()]
  expect planned(homes).shown() == "reached 0 0 1 2 1 2 1 2"
}

test "a caller from the same block is preferred" {
  homes = [home(3), home(3), home(3, block_id: 2), home(block_id: 2), home(block_id: 2), home()]
  expect planned(homes).shown() == "reached 0 0 2 2 1"
}

test "a bilingual volunteer connects those who speak another language" {
  homes = [home(2), home(5, "pt"), home(2, "ja pt"), home(), home(0, "pt"), home(0, "vi")]
  expect planned(homes).shown() == "reached 2 0 0 1 no_caller"
}

test "when calls are short, a household that needs assistance gets one first" {
  expect planned([home(1), home(), home(needs_assistance: true)]).shown() == "reached no_caller 0"
}

test "a thousand households with a volunteer in every three are at most ten calls deep" {
  tree = planned(List.filled_by(1000, id => home(if id % 3 == 0 { 5 } else { 0 }, "ja", id / 20)))
  expect tree.entries.all((_, entry) => not entry.status.needs_knock and entry.tier <= 10)
}

test "each language that the register accepts has a slot of its own" {
  letters = "abcdefghijklmnopqrstuvwxyz".char_list()
  pairs = letters.flat_map(first => letters.map(second => "{first}{second}"))
  codes = pairs + pairs.flat_map(pair => letters.map(third => "{pair}{third}"))
  expect Set.of(codes.map(code => Language(code).slot)).size == codes.size
}

// ## Handing over

// 0 ─┬─ 1 ─── 3 ─┬─ 5
//    │           └─ 6
//    └─ 2 ─── 4
fn sample() -> Tree {
  planned([
    home(3),
    home(2, "ja en"),
    home(2, block_id: 2),
    home(2, "en ko"),
    home(block_id: 2),
    home(0, "ko"),
    home(0, "ko", needs_assistance: true),
  ])
}

expect sample().shown() == "reached 0 0 1 2 3 3"

test "a stranded branch moves whole to a reached household with room" {
  var tree = planned([home(3), home(3), home(3), home(2, "ja ko"), home(0, "ko"), home(0, "ko")])
  expect tree.shown() == "reached 0 0 1 3 3"
  expect tree.after(said(1, :no_answer, 0)) == "reached no_answer 0 0 3 3"
}

test "a branch that nobody can take needs knocks, until a suitable household is reached" {
  var tree = sample()
  expect tree.after(said(1, :no_answer, 0)) == "reached no_answer 0 no_caller 2 no_caller no_caller"
  expect tree.after(said(1, :safe, 0)) == "reached reached 0 1 2 no_caller no_caller"
  expect tree.after(said(3, :safe, 1)) == "reached reached 0 reached 2 3 3"
}

test "a call that a knock frees goes to the stranded branch, and not to one who had no caller" {
  var tree = planned([home(1), home(2), home(2), home(), home(), home(), home()])
  expect tree.shown() == "reached 0 1 1 2 2 no_caller"
  expect tree.after(said(1, :no_answer, none)) == "reached no_answer 0 no_caller 2 2 no_caller"
}

test "a branch below one that nobody can take gets the last call before a single household" {
  volunteers = [home(1, "ja vi"), home(2, "ja en"), home(1, "en ko"), home(1, "ko vi")]
  var tree = planned(volunteers + [home(0, "ko"), home()])
  expect tree.shown() == "reached 0 1 2 3 1"
  expect tree.after(said(1, :no_answer, none)) == "reached no_answer no_caller 0 3 no_caller"
}

test "a stranded household that needs assistance gets a freed call before one that doesn't" {
  var tree = planned([home(1), home(1), home(), home(needs_assistance: true)])
  expect tree.shown() == "reached 0 no_caller 1"
  expect tree.after(said(1, :no_answer, none)) == "reached no_answer no_caller 0"
}

test "of two stranded branches, the one whose head has the higher limit gets the last call" {
  var tree = planned([home(1), home(3, "ja en"), home(1, "ja pt vi"), home(2, "ja ko th")])
  expect tree.shown() == "reached 0 1 1"
  expect tree.after(said(1, :no_answer, none)) == "reached no_answer no_caller 0"
}

test "a call that met silence counts toward its caller's limit, and one never made doesn't" {
  var tree = planned([home(1), home(), home()])
  expect tree.after(said(1, :no_answer, 0)) == "reached no_answer no_caller"

  tree = planned([home(1), home(), home()])
  expect tree.after(said(1, :no_answer, none)) == "reached no_answer 0"
}

test "a household that isn't reached yet may make its own calls, but takes over no others" {
  var tree = planned([home(2), home(5), home(5), home(), home()])
  expect tree.shown() == "reached 0 0 1 2"
  expect tree.after(said(3, :safe, 1)) == "reached 0 0 reached 2"
  expect tree.after(said(2, :no_answer, 0)) == "reached 0 no_answer reached no_caller"
  expect tree.after(said(1, :safe, 0)) == "reached reached no_answer reached 1"
}

test "a reached caller who then goes silent loses the calls that they haven't made" {
  var tree = sample()
  tree.after(said(2, :safe, 0))
  expect tree.after(said(2, :no_answer, none)) == "reached 0 no_answer 1 0 3 3"
  expect tree.after(said(4, :safe, 2)) fails :not_your_call
}

test "only a visit clears a request for help" {
  var tree = sample()
  expect tree.after(said(4, :needs_help, 2)) == "reached 0 0 1 needs_help 3 3"
  expect tree.after(said(4, :safe, 2)) fails :needs_a_visit
  expect tree.after(said(4, :no_answer, none)) == "reached 0 0 1 needs_help 3 3"
  expect tree.after(said(4, :safe, none)) == "reached 0 0 1 reached 3 3"
}

test "each caller that a household has had may ask for help for it" {
  var tree = planned([home(3), home(2), home(2), home()])
  expect tree.after(said(2, :safe, 0)) == "reached 0 reached 1"
  expect tree.after(said(1, :no_answer, 0)) == "reached no_answer reached 2"
  expect tree.after(said(2, :no_answer, none)) == "reached no_answer no_answer 0"
  expect tree.after(said(3, :needs_help, each(0, 1, 2))) == "reached no_answer no_answer needs_help"
}

test "a former caller's request for help hands over the branch, as one at the door does" {
  var tree = planned([home(3), home(3), home(3), home(2, "ja ko"), home(0, "ko")])
  expect tree.after(said(1, :no_answer, 0)) == "reached no_answer 0 0 3"
  var knocked = copy tree
  expect knocked.after(said(3, :needs_help, none)) == "reached no_answer 0 needs_help no_caller"
  tree.after(said(3, :needs_help, 1))
  expect tree == knocked
}

test "a former caller who gets the call back makes it as their own" {
  var tree = planned([home(1), home(1), home()])
  expect tree.after(said(1, :no_answer, 0)) == "reached no_answer no_caller"
  expect tree.after(said(1, :safe, 0)) == "reached reached 1"
  expect tree.after(said(2, :needs_help, 1)) == "reached reached needs_help"
  expect tree.entries[2].caller_id == 1 and tree.entries[1].calls == 1
}

test "a tree that has been planned can't be planned again" {
  var tree = sample()
  expect tree.after(:start(Map(), Set())) fails :already_started
}

// ## Corrections

fn Tree.corrected(edit self, id: Int, profile: Profile) -> Text {
  @entries[id].profile = profile
  expect @is_valid(id)
  @after(:correct(id))
}

test "a volunteer whose call is taken away goes before one who had no caller" {
  var tree = planned([home(1), home(1), home(1, "ja pt"), home(0, "pt"), home(3, "vi")])
  expect tree.shown() == "reached 0 1 2 no_caller"
  _ = tree.corrected(0, home(1, "ja vi"))

  // Household 4 has a higher limit than household 2, and could have the call that this frees.
  expect tree.corrected(1, home(1, "ko")) == "reached no_caller 0 2 no_caller"
}

test "every call is taken away before any is handed over" {
  var tree = planned([home(1), home(1, "ja pt"), home(2, "pt"), home(0, "pt")])
  expect tree.shown() == "reached 0 1 2"
  _ = tree.corrected(0, home(1, "ja pt"))

  // Household 2 is offered first, and needs the call that was to household 1.
  expect tree.corrected(1, home(1, "ko")) == "reached no_caller 0 2"
}

test "a call that a correction takes away is handed over before the branches that it strands" {
  var tree = planned([home(1), home(2, "ja en"), home(2, "en ko"), home(1)])
  expect tree.shown() == "reached 0 1 1"
  _ = tree.corrected(0, home(1, "ja ko"))
  expect tree.corrected(1, home(2, "en")) == "reached no_caller no_caller 0"
}

test "a lower limit keeps the highest limits, then those needing assistance, then the lowest ids" {
  var tree = planned([home(4), home(), home(), home(needs_assistance: true), home()])
  expect tree.corrected(4, home(1)) == "reached 0 0 0 0"
  expect tree.corrected(0, home(3)) == "reached 0 no_caller 0 0"
  expect tree.corrected(0, home(2)) == "reached no_caller no_caller 0 0"
  expect tree.corrected(0, home(1)) == "reached no_caller no_caller no_caller 0"
  expect tree.corrected(0, home(0)) == "reached" + " no_caller".repeat(4)
}

test "languages are dealt with before the limit, and a call that was made is never shed" {
  var tree = planned([home(4, "ja pt"), home(0, "pt"), home(), home(), home()])
  expect tree.after(said(4, :no_answer, 0)) == "reached 0 0 0 no_answer"
  expect tree.corrected(0, home(2)) == "reached no_caller 0 no_caller no_answer"
  expect tree.corrected(0, home(1)) == "reached no_caller no_caller no_caller no_answer"
  expect tree.corrected(0, home(0)) fails :calls_already_made
}

// ## Pauses

test "a paused caller's branch moves whole, and stays there when they resume" {
  var tree = planned([home(3), home(3), home(3), home(2, "ja ko"), home(0, "ko")])
  expect tree.shown() == "reached 0 0 1 3"
  expect tree.after(:pause(1)) == "reached 0 0 0 3"
  expect tree.after(:resume(1)) == "reached 0 0 0 3"
}

test "a paused household's made calls stay, and it gets no more until it resumes" {
  var tree = planned([home(2), home(), home()])
  tree.after(said(1, :no_answer, 0))
  expect tree.after(:pause(0)) == "reached no_answer no_caller"
  expect tree.after(said(1, :safe, 0)) == "reached reached no_caller"
  expect tree.after(said(2, :safe, 0)) fails :not_your_call
  expect tree.after(said(0, :safe, none)) == "reached reached no_caller"
  expect tree.after(:resume(0)) == "reached reached 0" and tree.entries[0].calls == 2
}

test "a paused volunteer who loses their caller waits behind one who needs assistance" {
  var tree = planned([home(1), home(2), home(3, "ja pt"), home(needs_assistance: true)])
  expect tree.shown() == "reached 2 0 1"
  expect tree.after(:pause(1)) == "reached 2 0 no_caller"
  expect tree.after(said(2, :no_answer, none)) == "reached no_caller no_answer 0"
}

test "a second pause, or resuming without one, changes nothing" {
  var tree = sample()
  tree.after(:resume(1))
  expect tree == sample()

  tree.after(:pause(1))
  paused = copy tree
  tree.after(:pause(1))
  expect tree == paused
  expect tree.after(each(Change.pause(9), Change.resume(9))) fails :unknown_household
}

// ## Deadlines

// Starts a drill whose callers have 60 seconds.
fn timed(homes: [Profile]) -> Tree {
  var tree = Tree { ..planned(homes), call_seconds: 60 }
  tree.after(:follow_register)
  tree
}

fn Tree.due_times(self) -> Text {
  @entries.keys().map(id => @due_at.get(id).map(due => "{due.seconds()}") else "-").join(" ")
}

fn time_out(due_by: Int) -> Change { :time_out(Moment.from_seconds(due_by)) }

test "any outcome of an unmade call restarts its caller's clock" {
  var tree = timed([home(2), home(), home()])
  tree.after(said(1, each(Outcome.all), 0), at: 20)
  expect tree.due_times() == "80 - -"
}

test "a clock runs on if a knock takes a caller's last call and frees them for another" {
  var tree = timed([home(1), home(), home()])
  expect tree.after(said(1, :safe, none), at: 20) == "reached reached 0"
  expect tree.due_times() == "60 - -"
}

test "a former caller's request for help restarts nobody's clock" {
  var tree = timed([home(3), home(2, "ja pt"), home(1), home(0, "pt"), home(0, "pt")])
  tree.after(said(1, :safe, 0), at: 10)
  tree.after(said(3, :no_answer, none), at: 20)
  tree.after(said(3, :needs_help, 1), at: 30)
  expect tree.due_times() == "70 70 - - -"
}

test "a caller who isn't reached has no clock, even once they've begun their calls" {
  var tree = timed([home(1), home(2), home(), home()])
  tree.after(said(2, :safe, 1), at: 10)
  expect tree.due_times() == "60 - - -"
  tree.after(said(1, :safe, 0), at: 30)
  expect tree.due_times() == "- 90 - -"
}

test "a caller is paused from the moment that they're due, and asking doesn't change why" {
  var tree = timed([home(1), home()])
  before = copy tree
  tree.apply(time_out(60), Moment.from_seconds(60) - 1us)
  tree.apply(:time_out(Moment.from_seconds(60) - 1us), Moment.from_seconds(90))
  expect tree == before

  expect tree.after(time_out(60), at: 60) == "reached no_caller"
  tree.after(:pause(0), at: 61)
  expect tree.entries[0].paused == :overdue and tree.due_times() == "- -"
}

test "a late report is taken until its caller is paused" {
  var tree = timed([home(2), home(), home()])
  tree.after(said(1, :safe, 0), at: 62)
  expect tree.after(time_out(63), at: 63) == "reached reached 0" and tree.due_times() == "122 - -"
}

// ## Random drills
// These work from the spec's words, and follow the callers by hand.

type Residents = List<Resident> where 1 <= it.size <= 12

fn Tree.leads_to_a_reached_household(self, id: Int) -> Bool {
  var entry = @entries[id]
  for _ in 0..@entries.size {
    if entry.status != :assigned { break }
    entry = @entries[entry.caller_id else return false]
  }

  entry.status == :reached
}

test "in a random drill, nobody is forgotten, overworked or wrongly called safe" (
  residents: Residents,
  steps: List<CallOrKnock>,
) {
  var tree = planned(residents.map(resident => resident.profile()))
  var said_safe = Set.of([0]), called_by = Map<Int, Int>()
  for step in steps {
    Report { household_id: id, outcome, caller_id } = report_of(step, tree)
    _ = tree.after(said(id, outcome, caller_id)) catch reason {
      expect reason == :needs_a_visit
      continue
    }

    if outcome == :safe { said_safe.add(id) } else { _ = said_safe.swap_remove(id) }
    if caller_id is some(caller) { called_by[id] = caller }

    expect tree.entries.size == residents.size
    for each_id, entry in tree.entries {
      expect (entry.status == :reached) == said_safe.has(each_id)
      expect entry.status != :assigned or tree.leads_to_a_reached_household(each_id)

      made = called_by.count((_, caller) => caller == each_id)
      to_make =
        tree.entries.count((_, other) => other.status == :assigned and other.caller_id == each_id)
      expect made + to_make <= residents[each_id].max_calls
    }
  }
}

// ## Random deadlines
// The model keeps the pauses and the clocks by the rules in NOTES.md. It reads the calls off the
// tree.

type TimedStep = Step where it is not :correct(_, _)

data Watch {
  now: Int = 0,
  call_seconds: Int? = 60,
  started: Map<Int, Int> = Map(),
  paused: Map<Int, Pause> = Map(),
}

fn Tree.unmade_calls(self, caller_id: Int) -> List<Int> {
  @entries.keys()
    .filter(id => @entries[id].status == :assigned and @entries[id].caller_id == caller_id)
}

fn Watch.due(self, id: Int) -> Int? { (try @started.get(id)) + (try @call_seconds) }

// Makes a change to both the tree and the model, and compares them.
fn Watch.follow(edit self, edit tree: Tree, change: Change) {
  before = copy tree
  tree.apply(change, Moment.from_seconds(@now)) catch _ {
    expect change is :report(_) and tree == before
    return
  }

  match change {
    :report(report) => if report.caller_id is some(id)
        and before.unmade_calls(id).has(report.household_id) {
      @started[id] = @now
    }
    :pause(id) => if not @paused.has(id) { @paused[id] = :asked }
    :resume(id) => _ = @paused.swap_remove(id)
    :set_deadline(call_seconds) => if call_seconds != @call_seconds {
      @call_seconds = call_seconds
      @started.clear()
    }
    :time_out(due_by) => for id in @started.keys() {
      if @due(id) is some(due) and due <= due_by.seconds() { @paused[id] = :overdue }
    }
    else => {}
  }

  expect tree.is_valid(none)
  for id, entry in tree.entries {
    if entry.status != :reached or tree.unmade_calls(id).is_empty() {
      _ = @started.swap_remove(id)
    } else if not @started.has(id) {
      @started[id] = @now
    }

    expect tree.due_at.get(id).map(due => due.seconds()) == @due(id)
    expect entry.paused == @paused.get(id)
    expect entry.paused is none or tree.unmade_calls(id).is_empty()
  }
}

test "clocks and pauses match a plain model, and once reports stop, nobody is left waiting" (
  residents: Residents,
  steps: List<(Few, TimedStep)>,
) {
  var tree = timed([home(3, "ja pt")] + residents.map(resident => resident.profile()))
  var watch = Watch {}
  watch.follow(edit tree, :follow_register)
  for (tens, step) in steps {
    watch.now += tens * 10
    watch.follow(edit tree, step.as_change(tree, watch.now))
  }

  watch.follow(edit tree, :set_deadline(10))
  reached = tree.entries.filter((_, entry) => entry.status == :reached).keys()
  for _ in reached {
    watch.now += 10
    watch.follow(edit tree, time_out(watch.now))
  }

  for id, entry in tree.entries {
    expect if reached.has(id) { entry.status == :reached } else { entry.status.needs_knock }
  }
}

// ## Random corrections and pauses

type UntimedStep = Step where it is not :set_deadline(_) | :time_out(_)

fn have_language_in_common(a: Profile, b: Profile) -> Bool {
  Set.of(a.languages).has_any(Set.of(b.languages))
}

// Returns the unmade calls that a caller is to keep under a new profile, or none if it's refused.
fn Tree.calls_to_keep(self, caller_id: Int, profile: Profile) -> List<Int>? {
  calls = @entries.keys().filter(id => @entries[id].caller_id == caller_id)
  room = try Size.of(profile.max_calls - calls.count(id => @entries[id].status != :assigned))
  var kept = calls.filter(id => {
    @entries[id].status == :assigned and have_language_in_common(profile, @entries[id].profile)
  })

  kept.sort_by(id => {
    Entry { profile: callee, paused, .. } = @entries[id]
    (if paused is none { -callee.max_calls } else { 0 }, not callee.needs_assistance, id)
  })

  kept.truncate(room)
  kept
}

fn Tree.try_correction(edit self, corrected: Int, profile: Profile) {
  var after = copy self
  kept = @calls_to_keep(corrected, profile) else {
    expect after.corrected(corrected, profile) fails :calls_already_made
    return
  }

  _ = after.corrected(corrected, profile)
  for id, was in @entries {
    now = after.entries[id]
    if was.status is not :assigned | :no_caller {
      expect now.status == was.status and now.caller_id == was.caller_id
      continue
    }

    expect now.status is :assigned | :no_caller
    if was.caller_id is some(caller_id) {
      caller = after.entries[caller_id]
      fits = if caller_id == corrected {
        kept.has(id)
      } else {
        have_language_in_common(caller.profile, now.profile)
      }

      expect (now.caller_id == caller_id) == (fits and not caller.status.needs_knock)
    }

    if now.caller_id is some(caller_id) {
      caller = after.entries[caller_id]
      expect have_language_in_common(caller.profile, now.profile)
      expect after.entries.count((_, other) => other.caller_id == caller_id)
        <= caller.profile.max_calls
      expect was.caller_id == caller_id or caller.status == :reached
    }
  }

  self = after
}

// A pause moves the same calls as lowering the caller's limit to those that they've made.
fn Tree.try_pause(edit self, id: Int) {
  made = @entries.count((_, other) => other.caller_id == id and other.status != :assigned)
  var lowered = copy self
  _ = lowered.corrected(id, Profile { ..@entries[id].profile, max_calls: made })
  lowered.entries[id].profile = @entries[id].profile
  lowered.entries[id].paused = @entries[id].paused else :asked

  @after(:pause(id))
  expect self == lowered
}

test "a correction or a pause moves just the calls that it must, and former callers are heard" (
  residents: Residents,
  steps: List<UntimedStep>,
) {
  var tree = planned(residents.map(resident => resident.profile()))
  var calls_given = Set<(Int, Int)>()
  for step in steps {
    for id, entry in tree.entries {
      if entry.caller_id is some(caller_id) { calls_given.add((caller_id, id)) }
    }

    match step {
      :correct(pick, resident) => tree.try_correction(picked(tree, pick), resident.profile())
      :pause(pick) => tree.try_pause(picked(tree, pick))
      else => _ = tree.after(step.as_change(tree)) catch reason {
        expect step is :report(_, _, _) or step is :make_call(_, _) and reason == :needs_a_visit
      }
    }

    expect tree.is_valid(none)
    for id, entry in tree.entries {
      for caller_id in 0..residents.size {
        has_had_it = entry.caller_id == caller_id or calls_given.has((caller_id, id))
        refusal = tree.refusal(Report { household_id: id, outcome: :needs_help, caller_id })
        expect refusal == if has_had_it { none } else { :not_your_call }
      }
    }
  }
}

// ## Random choices of caller
// The model follows NOTES.md word by word, and takes no care over speed.

type Neighbors = List<Resident> where it.size <= 24

const many_languages: List<Text> = ["ja", "ja", "ja", "ja pt", "pt", "pt vie", "vi", "vi vie"]

// The statuses that a caller may have in the plan, and in a hand-over.
const first_callers: List<Status> = [:reached, :assigned]
const replacements: List<Status> = [:reached]

fn Tree.suitable_callers(self, callee: Profile, statuses: [Status]) -> List<Int> {
  @entries.keys().filter(id => {
    caller = @entries[id]
    statuses.has(caller.status)
      and caller.calls < caller.profile.max_calls
      and have_language_in_common(caller.profile, callee)
  })
}

fn Tree.keep_lowest(self, edit ids: List<Int>, measure: fn(Entry) -> Int) {
  lowest = ids.map(id => measure(@entries[id])).min()
  ids.retain(id => measure(@entries[id]) == lowest)
}

fn is_on_last_call(caller: Entry) -> Bool {
  caller.profile.max_calls >= 3 and caller.calls + 1 == caller.profile.max_calls
}

fn Tree.plain_choice(self, callee: Profile, statuses: [Status]) -> Int? {
  var ids = @suitable_callers(callee, statuses)
  @keep_lowest(edit ids, caller => caller.profile.languages.size)
  @keep_lowest(edit ids, caller => Int(is_on_last_call(caller)))
  @keep_lowest(edit ids, caller => if is_on_last_call(caller) { -caller.tier } else { 0 })
  @keep_lowest(edit ids, caller => Int(caller.profile.block_id != callee.block_id))
  @keep_lowest(edit ids, caller => caller.tier)
  @keep_lowest(edit ids, caller => caller.calls)
  ids.min()
}

fn plain_plan(register: Map<Int, Profile>, confirmed_safe: Set<Int>) -> Tree {
  var tree = Tree {}
  for id, profile in register {
    status: Status = if confirmed_safe.has(id) { :reached } else { :no_caller }
    tree.entries[id] = Entry { profile, status }
  }

  in_order = register.keys()
    .sorted_by(id => (-register[id].max_calls, not register[id].needs_assistance, id))
  for min_calls in [1, 0] {
    loop {
      round = in_order.filter(id => {
        tree.entries[id].status == :no_caller
          and register[id].max_calls >= min_calls
          and not tree.suitable_callers(register[id], first_callers).is_empty()
      })

      if round.is_empty() { break }
      for id in round {
        caller_id = tree.plain_choice(register[id], first_callers) else continue
        tier = tree.entries[caller_id].tier + 1
        tree.entries[id] = Entry { profile: register[id], status: :assigned, caller_id, tier }
        tree.entries[caller_id].calls += 1
      }
    }
  }

  tree
}

// Each neighbor who's in the plan brings some others, who make no calls, so that room runs out.
test "the plan and each hand-over choose the caller that a plain model does" (
  neighbors: Neighbors,
  others: Few,
  last_safe: Few,
  newcomers: Neighbors,
) {
  var register = Map<Int, Profile>()
  for neighbor in neighbors { register[register.size] = neighbor.profile(many_languages) }
  for neighbor in neighbors {
    for _ in 0..others {
      register[register.size] = Profile { ..neighbor.profile(many_languages), max_calls: 0 }
    }
  }

  confirmed_safe = Set.of(register.keys().filter(id => id <= last_safe))
  var tree = plan(register, confirmed_safe)
  expect tree == plain_plan(register, confirmed_safe)

  for id, entry in copy tree.entries {
    if entry.status == :assigned { tree.after(said(id, :safe, entry.caller_id)) }
  }

  for newcomer in newcomers {
    (id, profile) = (tree.entries.size, newcomer.profile(many_languages))
    chosen = tree.plain_choice(profile, replacements)
    tree.entries[id] = Entry { profile }
    tree.after(:follow_register)
    expect tree.entries[id].caller_id == chosen
  }
}
