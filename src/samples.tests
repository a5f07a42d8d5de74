// What the random tests draw.
import ./tree { Change, Language, Outcome, Profile, Report, Tree }

pub type Few = Int where 0 <= it <= 3

// ## Households

pub type Limit = Int where 0 <= it <= 4
pub data Resident { max_calls: Limit, speaks: u8, lives_south: Bool, needs_assistance: Bool }

// Each test says what its residents may speak, so as to make a shared language common or rare.
pub fn Resident.languages(self, choices: [Text]) -> List<Text> {
  choices[Int(@speaks) % choices.size].words().map(code => copy code)
}

pub fn Resident.block_id(self) -> Int {
  if @lives_south { 2 } else { 1 }
}

const two_languages: List<Text> = ["ja", "pt", "pt ja"]

pub fn Resident.profile(self, choices: [Text] = two_languages) -> Profile {
  Profile {
    block_id: @block_id(),
    languages: @languages(choices).map(code => Language(code)),
    max_calls: @max_calls,
    needs_assistance: @needs_assistance,
  }
}

// A resident of block 1, who speaks the first of the choices and needs no assistance.
pub fn plain_resident(max_calls: Limit) -> Resident {
  Resident { max_calls, speaks: 0, lives_south: false, needs_assistance: false }
}

// ## Steps

// It stands for one of a tree's households, however many there are.
pub type Pick = u8

pub fn picked(tree: Tree, pick: Pick) -> Int { tree.entries.keys()[Int(pick) % tree.entries.size] }

// `make_call` is a report by the household's own caller, if it has one. `report` is by any
// household, or with none from the door. Times are in tens of seconds.
pub type Step =
  | make_call(Pick, Outcome)
  | report(Pick, Outcome, by: Pick?)
  | correct(Pick, Resident)
  | pause(Pick)
  | resume(Pick)
  | set_deadline(tens: Few)
  | time_out(tens_behind: Few)

// A report from someone who may make it.
pub type CallOrKnock = Step where it is :make_call(_, _) | :report(_, _, none)

// Returns the change that this is, `now` seconds into the drill. A test that draws corrections has
// to change the profile itself.
pub fn Step.as_change(self, tree: Tree, now: Int = 0) -> Change {
  match self {
    :make_call(pick, outcome) => {
      household_id = picked(tree, pick)
      :report(Report { household_id, outcome, caller_id: tree.entries[household_id].caller_id })
    }
    :report(pick, outcome, by) => {
      caller_id = by.map(caller => picked(tree, caller))
      :report(Report { household_id: picked(tree, pick), outcome, caller_id })
    }
    :correct(pick, _) => :correct(picked(tree, pick))
    :pause(pick) => :pause(picked(tree, pick))
    :resume(pick) => :resume(picked(tree, pick))
    :set_deadline(tens) => :set_deadline(if tens == 0 { none } else { tens * 10 })
    :time_out(tens_behind) => :time_out(Moment.from_seconds(now - tens_behind * 10))
  }
}

pub fn report_of(step: CallOrKnock, tree: Tree) -> Report {
  :report(report) = step.as_change(tree) else panic("a call or a knock is a report")
  report
}
