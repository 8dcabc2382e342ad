// The apprentices, each with their own spelling habits.
import json { Json }
import unicode
import ./mappings { Habit, Mapping }

pub data Writer is Json { key id: Int, name: Text, mappings: List<Mapping> = [] }

pub table NameMistake | message: Str {
  blank               | "Type the writer's name."
  taken               | "There's already a writer with that name."
}

pub fn read_name(typed: Str, others: [Writer]) -> Text fails NameMistake {
  name = unicode.trim(typed)
  if name.is_empty() { fail NameMistake.blank }
  if others.any(it => unicode.name_key(it.name) == unicode.name_key(name)) {
    fail NameMistake.taken
  }

  name
}

// This takes the place of any mapping for the same letters.
pub fn Writer.set_mapping(edit self, take mapping: Mapping) {
  if @mappings.find_where(it => it.written == mapping.written) is some(at) {
    @mappings[at] = mapping
  } else {
    @mappings.push(mapping)
  }
}

pub fn Writer.remove_mapping(edit self, written: Str) {
  @mappings.retain(it => it.written != written)
}

pub fn Writer.has_habit(self, habit: Habit) -> Bool {
  habit.mappings().all(it => @mappings.has(it))
}

pub fn Writer.set_habit(edit self, habit: Habit, is_on: Bool) {
  // Taking up a habit leaves the letters of each mapping with the sounds that they had.
  claim if is_on {
    every was in old @mappings {
      any now in @mappings { now.written == was.written and now.sounds_like(was) }
    }
  }

  for mapping in habit.mappings() {
    if is_on { @set_mapping(mapping) } else { @mappings.retain(it => it != mapping) }
  }
}

test "a habit replaces a mapping for the same letters, and takes only its own away" {
  var writer = Writer { id: 1, name: "Joel" }
  writer.set_mapping(mappings.read_mapping("x", "s"))
  writer.set_habit(:doubled_vowels, true)
  writer.set_habit(:english_vowels, true)
  expect writer.has_habit(:english_vowels) and not writer.has_habit(:doubled_vowels)
  expect writer.mappings.count(it => it.written == "ee") == 1

  writer.set_habit(:doubled_vowels, false)
  expect writer.has_habit(:english_vowels) and writer.mappings.size == 7
}
