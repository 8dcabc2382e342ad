// What an answer is filed under. A key is made from the word as it was written, marks and all, and
// never from what the mappings or the chart make of it. So no change to those can lose an answer.
import json { Json }
import ./letters
import ./tokens { Token }

// An answer whose `meaning` is empty is for any. `rival` is 0, unless she gave the word several
// spellings at uses that were once told apart. Then it numbers them.
pub data WordKey is Json { writer_id: Int, word: Text, meaning: Text, rival: Size = 0 }

pub fn key_for(writer_id: Int, token: Token) -> WordKey {
  claim result.writer_id == writer_id

  WordKey { writer_id, word: letters.comparable(token.parts().word), meaning: token.meaning() }
}

pub fn WordKey.for_any_meaning(self) -> WordKey { WordKey { ..self, meaning: "" } }

// What all of a writer's uses of the word have in common.
pub fn WordKey.word_alone(self) -> WordKey { @for_any_meaning().as_rival(0) }

pub fn WordKey.under(self, writer_id: Int) -> WordKey { WordKey { ..self, writer_id } }

pub fn WordKey.as_rival(self, rival: Size) -> WordKey { WordKey { ..self, rival } }

// The key of one use of this word.
pub fn WordKey.used_as(self, token: Token) -> WordKey {
  key_for(@writer_id, token).as_rival(@rival)
}

pub fn WordKey.id(self) -> Text { "{@writer_id} {@rival} {@word} {@meaning}" }
