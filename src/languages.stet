// Languages in a form that's quick to look up, since a plan may do that a hundred million times.
part of tree

const slots = 32 * 32 * 32

type Slot = Int where 0 <= it < slots

// `slot` is its place in a LanguageSet.
pub type Language { code: Text, slot: Slot }

// Each code that the register accepts gets a slot of its own. Other text may share one.
pub fn Language.new(code: Str) -> Language {
  var slot = 0
  for letter in code.bytes { slot = (slot * 32 + Int(letter) % 32) % slots }
  Language { code, slot }
}

pub Language is Shown, FromText {
  fn text(self) -> Text { copy @code }
  fn read(text: Str) -> Language? { Language(text) }
}

// It never misses a language that was added, and otherwise only has those that share its slot.
type LanguageSet { is_added: [Bool; slots] = [false; slots] }

fn LanguageSet.full() -> LanguageSet { LanguageSet { is_added: [true; slots] } }

spec fn has_all_of(languages: LanguageSet, profile: Profile) -> Bool {
  every language in profile.languages { languages.is_added[language.slot] }
}

fn LanguageSet.add_all_of(edit self, profile: Profile) {
  claim has_all_of(self, profile)
  claim every slot in 0..slots { @is_added[slot] or not (old @is_added)[slot] }

  for language in profile.languages { @is_added[language.slot] = true }
}

fn LanguageSet.has_any_of(self, profile: Profile) -> Bool {
  profile.languages.any(language => @is_added[language.slot])
}
