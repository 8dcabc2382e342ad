// What a new visitor sees: two made-up apprentices with different habits, and a lesson from each.
// It has no answers, since only a real elder's belong in the word list.
import ./mappings { Habit }
import ./notebook { Notebook }

const at_the_table = """
  # Greetings
  Osiyo, tò:hí:ju? = hello | how are you
  Ó:sda, nihiná? = good | and you

  # Food and drink
  Ka:wi jadu:lí:s? = coffee | do you want
  Vv, ama aquadu:li. = yes | water | I want
  Svgta ale ga:du agiha. = I have an apple and bread.
  Ata agiha. = firewood | I have
  Wadó! = thank you
  """

const in_the_woods = """
  # Animals
  yoh-nah = bear
  jee-s-doo = rabbit
  sah-loh-lee = squirrel
  dah-k-see = terrapin

  # What do you see?
  Wah-yah jee-goh-wah-tee-hah. = wolf | I see it
  Suh-g-tah ah-quah-doo-lee. = apple | I want
  """

pub fn notebook() -> Notebook {
  var book = Notebook()
  mara = add_writer(edit book, "Mara", [:j_and_ch, :t_and_k])
  joel = add_writer(edit book, "Joel", [:j_and_ch, :english_vowels])
  _ = book.add_lesson("In the woods (sample)", joel, in_the_woods)
  _ = book.add_lesson("At the table (sample)", mara, at_the_table)
  book
}

fn add_writer(edit book: Notebook, name: Str, habits: [Habit]) -> Int {
  id = book.add_writer(name)
  for habit in habits { book.change_writer(id, writer => writer.add_habit(habit)) }

  id
}
