// What the random tests draw.
import ./tree { Language, Profile }

pub type Few = Int where 0 <= it <= 3

// ## Households

pub type Limit = Int where 0 <= it <= 4
pub data Resident { max_calls: Limit, speaks: u8, lives_south: Bool, needs_assistance: Bool }

// Each test says what its residents may speak, so as to make a shared language common or rare.
pub fn Resident.languages(self, choices: [Text]) -> List<Text> {
  choices[Int(@speaks) % choices.size].words().map(code => copy code)
}

pub fn Resident.block_id(self) -> Int {
  if @lives_south { 2 } else { 1 }
}

const two_languages: List<Text> = ["ja", "pt", "pt ja"]

pub fn Resident.profile(self, choices: [Text] = two_languages) -> Profile {
  Profile {
    block_id: @block_id(),
    languages: @languages(choices).map(code => Language(code)),
    max_calls: @max_calls,
    needs_assistance: @needs_assistance,
  }
}

// A resident of block 1, who speaks the first of the choices and needs no assistance.
pub fn plain_resident(max_calls: Limit) -> Resident {
  Resident { max_calls, speaks: 0, lives_south: false, needs_assistance: false }
}
