// The apprentices, each with their own spelling habits.
import json { Json }
import unicode
import ./mappings { Habit, Mapping }

pub data Writer is Json { key id: Int, name: Text, mappings: List<Mapping> = [] }

pub table NameMistake | message: Str {
  blank               | "Type the writer's name."
  taken               | "There's already a writer with that name."
}

pub fn is_same_name(a: Str, b: Str) -> Bool { unicode.name_key(a) == unicode.name_key(b) }

// This is never none. It's optional so that a proof needn't show that it returns.
pub fn name_key(name: Str) -> Text? { unicode.name_key(name) }

pub fn read_name(typed: Str, others: [Writer]) -> Text fails NameMistake {
  name = unicode.trim(typed)
  if name.is_empty() { fail NameMistake.blank }
  if others.any(it => is_same_name(it.name, name)) { fail NameMistake.taken }
  name
}

// This takes the place of any mapping for the same letters.
pub fn Writer.set_mapping(edit self, take mapping: Mapping) {
  if @mappings.find_where(it => it.written == mapping.written) is some(at) {
    @mappings[at] = mapping
  } else {
    @mappings.push(mapping)
  }
}

pub fn Writer.remove_mapping(edit self, written: Str) {
  @mappings.retain(it => it.written != written)
}

pub fn Writer.has_habit(self, habit: Habit) -> Bool {
  habit.mappings().all(it => @mappings.has(it))
}

// The mappings that a habit would replace with other sounds.
pub fn Writer.replaced_by(self, habit: Habit) -> List<Mapping> {
  wanted = habit.mappings()
  @mappings.filter(own => wanted.any(it => it.written == own.written and not it.sounds_like(own)))
}

// It does nothing if that would replace a mapping that isn't one of `agreed_to`.
pub fn Writer.add_habit(edit self, habit: Habit, agreed_to: [Mapping] = []) {
  claim every was in old @mappings { agreed_to.has(was) or keeps(@mappings, was) }
  claim if not (old self).replaced_by(habit).all(it => agreed_to.has(it)) {
    identical(self, old self)
  }

  if not @replaced_by(habit).all(it => agreed_to.has(it)) { return }
  for mapping in habit.mappings() {
    invariant every was in old @mappings { agreed_to.has(was) or keeps(@mappings, was) }

    @set_mapping(mapping)
  }
}

// Whether the mapping's letters still have the sounds that it gave them.
spec fn keeps(current: [Mapping], was: Mapping) -> Bool {
  any now in current {
    now.written == was.written
      and every sound: Text { now.sounds.has(sound) == was.sounds.has(sound) }
  }
}

pub fn Writer.remove_habit(edit self, habit: Habit) {
  for mapping in habit.mappings() { @mappings.retain(it => it != mapping) }
}

test "a habit replaces a mapping for the same letters if that's agreed, and takes only its own away" {
  var writer = Writer { id: 1, name: "Joel" }
  writer.set_mapping(mappings.read_mapping("x", "s"))
  writer.add_habit(:doubled_vowels)
  writer.add_habit(:english_vowels, [mappings.read_mapping("ee", "e")])
  expect writer.has_habit(:doubled_vowels) and writer.mappings.size == 7

  writer.add_habit(:english_vowels, writer.replaced_by(:english_vowels))
  expect writer.has_habit(:english_vowels) and not writer.has_habit(:doubled_vowels)
  expect writer.mappings.count(it => it.written == "ee") == 1

  writer.remove_habit(:doubled_vowels)
  expect writer.has_habit(:english_vowels) and writer.mappings.size == 7
}
