# Cherokee Lesson Handouts

A web page that turns apprentices' phonetic lesson notes into three aligned lines: syllabary,
pronunciation and English. The elder's spellings come before its own suggestions. It has no server,
and keeps everything in the browser. It's written in Stet, whose pages are experimental and have been
tried mostly in Chromium.

## Using it

1. **Paste the notes** into a lesson, one phrase to a line:

       # A heading
       osiyo = hello
       á:ma aquaduli = salt | I want

   Bars give each word its own English. A tab or a spaced dash also does for `=`, and a numbered or
   bulleted list can be pasted as it is. See [How a line is read](#how-a-line-is-read).
2. **Set the writer's mappings** under Writers, such as `j → ts` or `t → t or d`. The syllable chart
   can be edited too. Select any word to see each stage that it went through.
3. **Go through the elder's sheet** with her, on the screen or on paper. It has the marked words in
   large print, and can take in the suggestions as well.
4. **Print or copy the handout.** Her answers stay in the word list for later lessons. Backup saves
   everything to a file.
5. **Join another apprentice's backup** to gather everyone's lessons, or to get her answers back. See
   [How a backup is joined](#how-a-backup-is-joined).

The page brings no Cherokee font, and uses the device's own. If there are empty boxes, install Noto
Sans Cherokee. No speaker has checked the sample lessons or the ready-made habits, and the samples'
tone marks are only there to show the notation. The word list starts empty for that reason.

## How a line is read

Any line break ends a line, including a word processor's soft one, which the notes box may show as a
space or a box. A line parts into Cherokee and English:

1. At its first `=`, wherever that is.
2. Failing that, at the first tab that comes after a word.
3. Failing that, at the first spaced dash that comes after a word, whether it's -, – or —. Any space
   that parts words, other than a tab, counts on either side, so a no-break space does.
4. Failing that, the whole line is Cherokee.

Numbers, bullets and dashes before the first word stay on the handout as written, and take no
English. A `#` after them still makes a heading, so `2. # Food` is the heading "2. Food".

A round or square bracket at either end of a word is part of it if it pairs with one inside the word,
as in `osd(a)` and `(a)gwadul(i)`. Any other is punctuation, as in `(osiyo)`, and prints around the
spelling. Answers and withdrawals that were saved without such a bracket are still found.

A label with a letter, such as `a)`, `iv.` or an `o` for a bullet, can't be told from a Cherokee
word, so it's still a word. A tab after it parts the line, unless the line has an `=`. Change such a
list to numbers or plain bullets before pasting it. Nor can a label have an `=` in it, or begin with
`#`, as `#1` does, since those keep their own meanings.

## How words and English are compared

Wherever English is compared, any run of spaces or tabs counts as one space. At its ends, spaces and
`. , ; ! ? … " “ ” ( ) [ ] / * •` are ignored, unless that leaves nothing, so `?` and `!` are two
meanings. Having no English is another. English is shown and copied as it was typed.

`'`, `’`, `‘` and `ʼ` are one sign, in a word and in its English: on her sheet, in finding, recording and
withdrawing her answers, in a backup's warning and in a join. A word without it, with it elsewhere, or
with `ʔ` or a hyphen in its place is another word. Writers' names, and whether a join finds a lesson
already here, still tell the four apart. Every apostrophe is shown and copied as it was typed. The
sheet has a word as it was first written, and the word list as it was written when she was asked.

Answers and withdrawals that were saved before these rules are found by them too. She may have been
asked twice then, as for `a'ta` and `a’ta`, or for "girl" and "girl.":

- **The same spelling twice** is one answer, with the English of both and the later date. The word
  list shows the earlier one's word. An answer that's kept to one meaning stays apart from one for
  any meaning.
- **Two spellings**, for the same English or both for any meaning, are *rivals*. No rule may choose
  between her spellings, so both stay in the word list, and the word isn't marked.
  - A word takes the one that she gave for its English, then the one that she gave where the word
    and its English were typed the same way, and then the one with the same apostrophes in the word.
    If that doesn't decide it, it takes one that's kept to its meaning, and then the plainest, such as
    the straight apostrophe's. The notes point out the other spelling, unless its English decided.
  - Recording or withdrawing changes only the one that's selected. They're settled once one is
    withdrawn, they have the same spelling, or one is kept to English that the other wasn't given for.
  - A [join](#how-a-backup-is-joined) leaves a word with rivals alone, if both notebooks have it.

## How a backup is joined

A preview shows the disagreements, and then all else that would be added or changed. New lessons and
answers can be unticked. Each disagreement needs a choice, and nothing changes until you join. If
another tab has changed what the preview showed, it's shown afresh instead, and your choices stand
for whatever is still the same.

**Writers** are the same when their names are, ignoring capitals. A new writer comes, with their
mappings, if any of their lessons or answers does. A writer's mappings are one disagreement if they
differ in more than their order, and so is the chart.

**Lessons** here are never changed or removed. One is already here if its writer has one with exactly
the same notes. A new one whose writer has its title already takes " (2)", or the next free number.

**A word with rivals** in either notebook isn't joined if it has answers in both. Its answers stay just
as they are here, and it needs no choice. The preview shows each notebook's spellings with their
English, and says how to settle the rivals. It leaves the word out if both notebooks have the same
spellings for the same English, keep the same ones to it, and print the same wherever she gave one.
Dates don't count. A backup's rivals come as new answers if the word has none here.

**Her other answers** are compared for each writer's word, in this order:

1. A spelling that both notebooks have for the same English is kept to that meaning if either kept
   it so. For its other English, it stays as it was.
2. Different spellings disagree if they were given for the same English, or if both are for any
   meaning. You choose one, and a later date decides nothing.
   - If both are for any meaning, the other is left out for all of its English. If they share no
     English, you may instead keep both, with the backup's kept to the English that it was given for.
   - If either is kept to one meaning, the choice is about that English alone. An answer for any
     meaning stays for the rest of its English, and goes if it has no other. If it's the backup's, and
     the word has none here for any meaning, that rest is listed as a new answer.
   - A spelling that's chosen for one English, but left out for any meaning, is kept to that English.
3. The same spelling, for any meaning in both or kept to the same one, is one answer, with all the
   English of both and the later date.
4. Any other answer in the backup is new, and any other answer here stays.

**Withdrawals** are remembered. A new answer with a spelling that was withdrawn here, for that writer's
word, starts unticked and says why, and a disagreement says so too. That lasts even if the spelling
is approved again, or the writer is removed. A renamed writer's withdrawals go by both names.

## The rules that it keeps

One gap runs through these rules. An old notebook may have two spellings of hers for one word, which
are called [rivals](#how-words-and-english-are-compared). Apart from a backup's warning, the proofs
treat each rival as a separate word. So they show that a rival stays in the word list, but not that
it's the one that's printed.

**A spelling that the elder approved is never overridden by a rule.**

- Proved: if a word has an answer, that's its spelling in the syllabary line, whatever the chart and
  the mappings are. A word with no answer is never called approved.
- Proved: her answer is found for the word with any capitals, with any of the four apostrophes in it
  or in its English, and with any of `. , ; ! ? … " “ ” ( ) [ ] / * •` around it, apart from a bracket
  that pairs with one inside. Any other sign, such as a single quote, a colon or a dash, is part of
  the word, and makes it another one.
- Proved: a word takes in each bracket that pairs with one inside it, and ends in no other punctuation.
- Only tested: which brackets pair, and that `osd(a)` is found with any punctuation around it.
- Proved: her answer is never put to another writer's word, to one with other letters or marks, or
  to other English if she kept it to one meaning, even if it was first for any meaning.
- Proved: her answers change only when one is recorded or withdrawn, when a backup is opened or
  joined, and when old answers are filed again. Withdrawing and opening
  happen only after a yes to a question.
- Proved: recording changes only that word's answer for the same meaning. If the new one is kept to
  one English, it also takes that English from her answer for any meaning. Withdrawing takes just one
  answer, so the word may still have another.
- Proved: filing old answers again keeps each spelling for its writer, under each word and English
  that she gave it for, and invents none. A word that any rival answers is never marked.
- Only tested: that they're filed again whenever answers are read or changed, which become one,
  and which rival a word takes. Random old notebooks check that each spelling stands where she gave it.
- Only tested: reading the spelling that's typed in for her, filing it under the word that was
  selected, and finding her answers for similar words. So is the rule that where a lesson gives a
  word two meanings, an answer for one doesn't replace the other's or take its question off the
  sheet.

**An extra space between English words, or a full stop after them, never changes which spelling
prints, except between rivals.**

- Proved: English is compared by its words alone, whatever spaces are between them, and whatever
  spaces and punctuation are before and after. Uses whose English compares the same find the same
  answer.
- Only tested: that this carries through from a line of the notes to the handout, and that English
  that's only punctuation, and having none, are meanings of their own.

**Once she has spelled a word two ways, her answer about one phrase doesn't pass for hers in another.**

- Proved: the list of such words has every one that she has given different spellings for different
  English. Each marked use that's flagged as such a word has a question for its own English.
- Only tested: that just the listed words are flagged, that the list has no others, and that the notes
  point out an approved use that she wasn't asked about.

**Opening or joining a backup never changes what prints where she gave a spelling here, unless the
warning counted it or someone chose it.**

- Proved: a backup's warning counts a row of the word list, once, if the backup lacks it, or would
  change what prints to another spelling anywhere that she gave it. It has a row if a writer of the
  same name has that spelling for that word, kept to the same meaning or for any in both. It isn't
  opened if it would lose a row that wasn't counted, such as one just added in another tab.
- Proved: when one writer's answers are compared and joined, a word that rivals hold back keeps each
  spelling that it has here, for each English, and gains none, whatever is chosen.
- Only tested, on random old notebooks: that each use prints as it did once a whole join is saved,
  unless the backup's spelling was chosen over it, and that a join makes no rivals of its own.

**Her spelling for one meaning is never replaced by a different one given for another, unless someone
chose that after seeing it.**

A word's English is its own, or else its phrase's, and having none is a meaning too. The question
shows her earlier spelling and its English. It offers to keep both, with the new one only for this
English, to correct it everywhere, or to cancel.

- Proved: a new answer that would replace a spelling that she gave for other English is refused, and
  changes nothing, unless someone chose to overrule that very answer. The same spelling again, or a
  correction for the same English alone, isn't refused.
- Proved: approving the same spelling again loses none of the English that it was given for.
- Only tested: that a refusal brings the question, that only "Correct it everywhere" overrules the
  answer that's shown, and which of a line's English is the word's.

**A join loses no spelling of hers unseen, invents none, and changes no lesson's notes.**

- Proved: each spelling that she gave in either notebook is still hers for that writer, word and
  English, unless the preview listed it for that English and it was left out: the other spelling was
  chosen, or it was a new answer and wasn't ticked. A backup's writer is one here with the same name.
  This leaves out the backup's spellings for a word that rivals hold back.
- Proved: each spelling after a join is one that either notebook had for that writer's word.
- Proved: every lesson that was here is just as it was, and no writer's name changes. Each lesson
  that's added has exactly the notes of one in the backup, under a writer of the same name.
- Proved: a join goes ahead only if the preview is still the one that it's given, and each of its
  disagreements over a spelling has a choice. Otherwise it changes nothing.
- Proved: withdrawing remembers the writer's name, the word and the spelling, and only opening a
  backup forgets that.
- Only tested: that a word that's held back is shown, unless it's the same in both notebooks.
- Only tested: that the page draws the whole preview, and passes on your choices and no others. So
  are which lessons and writers are new, that the ticked ones come, their titles, the mappings and the
  chart, and that a withdrawn spelling starts unticked.
- Only tested, on random notebooks that have no rivals: the four rules for her answers, including
  their dates, which end up for any meaning, and that the spelling you don't choose does go.

**A word with several possible spellings, or none, stays marked until she decides.**

- Proved: an unanswered word goes out unmarked only with a spelling that's possible, when no other
  one is. "Possible" is defined apart from the search: choose a sound for each mapping, cut the
  letters into syllables, and write each with a character that the chart gives it.
- Proved: the rules offer no spelling for a word with two full stops in a row inside it, whatever the
  mappings are, so it's marked until she answers.
- Proved: any other word with just one possible spelling does get it, unless it's too long to search,
  or one of her answers that was found for a similar word differs.
- Proved: setting aside the tone and length marks loses no letter from a to z, no syllabary
  character and no nasal mark. At each place the longest mapping is used, with all of its sounds,
  and with its own letters too where it's for `ah`, `ay`, `oh` or `uh` and a vowel comes next.
- Proved: a marked word reads `[?]` in the syllabary line, and the count of marked words is 0 only if
  there are none. Each has a question on her sheet that would settle it. No question is asked twice,
  and each shows a word of the notes that its answer would settle.
- Only tested: that she's offered all of a word's spellings, up to nine. The proof stops at two,
  which is enough to mark it, and a test compares the rest with a search that tries everything.
- Only tested: the usual chart and the ready-made habits, which signs are tone marks, vowels or
  breaks between syllables, and which words have two meanings.

**The original notes, with their tone and length marks, stay aligned with each word.**

- Proved: reading the notes loses, adds and moves no letter, digit or mark. Each line that isn't
  blank has one row of the handout, in order.
- Proved: a line parts as [How a line is read](#how-a-line-is-read) says, and its Cherokee is cut into
  words at its spaces and nowhere else. The words stay in order, each with its own result.
- Proved: if the bars give a part for each word, the first word has the first part, and so on.
  Otherwise no word has English of its own.
- Proved: the copied text has three lines for each phrase, and each word's syllabary, pronunciation
  and own English are in the same column. A tab within the English or a heading is copied as a space.
  A cell that begins with a straight quote is put in quotes, which a spreadsheet takes off again.
- Only tested: which characters break a line, a heading's spaces, dashes, `=` and `#` signs, and that
  a reader of tab-separated text gets each cell back. No real spreadsheet has been tried.

**A number or a bullet in front of a line, with spaces or tabs after it, never changes that line's
words, spellings, marks or English.**

- Proved, for any label that has no letter or `=` and doesn't begin with `#`: the phrase is the same
  with the label in front, and the label is no word and takes no English. A heading stays a heading.

**A habit asks before it replaces a mapping that has other sounds.**

- Proved: ticking a habit leaves every mapping's letters with the sounds that they had, in some
  order, apart from the mappings that were agreed to. If it would replace any other, nothing changes.
- Only tested: that the question names them, and that the habit is then taken up.

**A saved notebook that can't be read is kept until its warning is dismissed.**

The page starts again from the sample, and the warning offers the old text as a download, exactly as
it was. It lasts through edits, reloads and opening a backup. If it happens again, each text has its
own warning. Dismissing one erases its text.

- Proved: the page's call that erases such a text is made only after a yes to a question.
- Only tested: that the text is kept, offered and downloaded exactly, in every tab.

**Where the proofs stop.** They cover calls that return, and take Unicode's tables of letters,
capitals and accents from Stet. Those about the page's questions rest on Stet's experimental model of
a page, and don't cover new code in store.stet that writes to the browser's storage directly.

Checked at run time: a saved notebook or a backup isn't read unless its spellings are in the
syllabary, and its lessons and answers have their writers.

What the page draws, prints and saves is only tested, and so is its giving the rules the right
lesson, writer, meaning and chart. Page tests read back each screen, and cover two tabs at once, full storage
and a phone's width. A script opens 100 lessons and 2,000 answers in the built site, joins another
notebook of that size, and opens one with 500 pairs of rivals and joins a backup to it.

## Where the brief was silent

- An answer belongs to one writer's way of writing a word, with its tone marks, but ignoring capitals,
  punctuation and an apostrophe's shape. Another writer's word, or another tone, may be a different
  word. So her spelling is offered first there, and the word is marked if the rules would say anything
  else.
- An answer is for the word in any sense, unless it's kept to one meaning, which can be done later. A
  word that has two meanings in the lessons on the sheet is asked once for each, and once for each
  use that has no English of its own.
- If an approved word turns up later with other English, her spelling stands. The notes point it out
  if she was asked about another meaning, or if the lesson gives the word two. Only a word's own
  English counts for this, and not that of a whole phrase.
- While she has different spellings of a writer's word for different English, it has two meanings in
  every lesson. A marked use is asked once for each English, and her answer is kept to that English.
  An approved use keeps its spelling, but the notes point it out if she wasn't asked about its English,
  even if that's a phrase's, or it has none. Rivals for just one English don't count as two meanings.
- If she approves the same spelling for other English too, it's hers for both, so changing it at
  either asks about the other. The word list shows the first. A spelling that's corrected everywhere
  is hers for the English where that was done, and an answer that's kept to another meaning stays.
- A word with just one possible spelling isn't marked. The handout underlines her spellings, and its
  key says that the rest are suggestions.
- A handout can be printed while words are still marked. They print as `[?]`, and never as a guess.
- Accents on vowels, colons, digits and superscripts are tone or length marks. Hyphens, full stops
  and glottal stops within a word part syllables. Doubled vowels and nasal marks need a mapping.
- `osiyo...wado` and `osiyo…wado` are each one marked word, and the notes screen says to add a space
  if they're two.
- The longest mapping that fits is used, and what it gives isn't mapped again.
- Before a vowel, a mapped `ah`, `ay`, `oh` or `uh` may also stand for itself, so `toheejoo` can be
  ᏙᎢᏧ or ᏙᎯᏧ. A nasal vowel counts. A hyphen or other break before the vowel leaves just the mapping.
- A vowel goes with the consonant before it, so "sa" is Ꮜ and not ᏍᎠ. An unspoken vowel is never
  guessed, so "svgta" goes to the elder.
- The rules offer at most nine spellings for a word, and none for one of more than about 100 letters.
- Opening a backup replaces everything, after saying how many of her answers would be lost. That
  counts a row of the word list if the backup lacks it, or would print another spelling anywhere that
  she gave it. If another tab adds to that loss while the question is open, it asks again.

## Limits

- A lettered label, such as `a)` or Word's `o` bullet, is a word. It prints as Ꭰ) or Ꭳ, and a tab after
  it can turn the phrase into its English. See [How a line is read](#how-a-line-is-read).
- Copied text is for tables and spreadsheets. A cell that begins with a straight quote shows extra
  quotes in a plain document, and nothing else is guarded. A spreadsheet may take `-ha` for a formula,
  or hide a glottal stop at a cell's start.
- One full stop parts syllables, so `osiyo.wado` goes out as one word, unmarked, without her spelling
  of either.
- A backup's warning and a join know writers only by name. A renamed writer's answers count as lost in
  the warning, and come under a new writer in a join. Two people with one name count as one writer.
- If a backup itself has two writers with one name, which the Writers screen doesn't allow, a join
  keeps them apart, since making them one could lose an answer unseen.
- A withdrawal has to be made in each notebook. Joining neither brings a backup's withdrawals nor
  takes an answer away because of one. Opening a backup replaces the withdrawals with its own, and
  those from before the page could join backups weren't remembered.
- `ʼ` is a letter to Unicode, so one that stands alone is a marked word, unlike the other three.
- A build from before today's ways of comparing can't be trusted with a notebook that this one saved.
- A withdrawal of `osd(a` also counts for `osd(a)` in a join, since old ones were saved that way.
- A lesson that was deleted here is offered again by any backup that has it, and so is whatever was
  left out of an earlier join.
- A lesson that was edited in either notebook arrives as a second lesson.
- An approved word with new English keeps her spelling, and isn't marked again. Until she has spelled
  it two ways, nothing points it out in a phrase such as `ata agiha = I have a girl`.
- Before a consonant, a mapped `ah`, `ay`, `oh` or `uh` is only its mapping. So `ahna` from a writer
  with English vowels is ᎠᎾ, unmarked, and ᎠᎿ has to be written `ah-hna`.
- Unticking a habit doesn't bring back the mappings that it replaced.
- If the browser has no room for both an unreadable notebook and a new one, edits aren't saved until
  its warning is dismissed. The page says that it couldn't save.

These bugs and questions from [REVIEWS.md](REVIEWS.md) are still open. Question 6, about `ʼ`, is above.

- If another tab keeps a spelling to a word's English while its dialog is open here, a new one is said
  to be recorded, but becomes a rival and doesn't print (bug 4).
- If another tab withdraws one rival while this one asks about withdrawing the other, a yes can do
  nothing, and doesn't say so (bug 5).
- If another tab opens a backup while a word's dialog is open, her answer can be filed under another
  writer (bug 6).
- Her sheet shows no English for a line of one word whose bars don't match, such as
  `ata = wood | firewood` (bug 9).
- If another tab opens a backup while this one asks about deleting a lesson, a yes can delete a
  different lesson (bug 10).
- A printed line that's longer than a page can have a row's syllabary on one page and its
  pronunciation on the next (bug 11).
- Rivals aren't on her sheet, and the handout prints each as hers with no warning, so only the notes
  point them out (question 1).
- One spelling that she gave twice, kept to a meaning and for any, is two answers, so withdrawing or
  correcting one leaves the other (question 2).
- `osiyo–wado`, `osiyo?wado` and `osiyo:wado` each go out as one word, unmarked (question 4).
- The word list's CSV puts a `'` before a cell such as `-ha`, where it reads as a glottal stop
  (question 5).
- Her sheet repeats a word's whole line with each question, so a story that's pasted as one paragraph
  takes many pages, and is slow to edit (question 7).
- Withdrawing an answer for any meaning doesn't name the other English that loses it (question 9).
- A typed mapping replaces one for the same letters without asking (question 10).
- A backup's warning doesn't count the lessons that would be lost (question 11).
- A character that can't be seen, such as a soft hyphen or a zero-width space, makes a word another
  one, which doesn't get her answer (question 12).
- Her sheet doesn't say when a word has more spellings than the nine that it offers (question 13).
- If several backups are dropped together, a join takes the first, and doesn't say so (question 14).
- In a short window, the message for one answer can cover the button for the next (question 15).

## Working on it

    stet run --watch                  # serves it at http://127.0.0.1:8080
    stet prove --thorough             # proves the claims
    stet test --thorough --scripts    # runs the tests, which need Node 22.15 and Chromium
    stet release                      # writes the site to site/dist, for any static host

site/src/rules has the stages and the claims, and no page code. A word goes through notes, letters,
mappings and division, and then speller and answers decide it. The longer proofs are in
site/src/rules/proofs. A join goes through holding_back, comparison and preview, and then choosing
and joining. Old answers go through refiling, and rivals chooses among them. store.stet is the saved
state, and site/src/views draws it.

It uses Stet's look, icons, data table, dialogs, tabs, menus, toasts and file button. These parts
were left:

- extra/panes, since the notes and their preview scroll as one page, and stack on a phone.
- extra/data_table for the syllable chart, which is a keyboard in a fixed order and not rows to sort.
- extra/data_table for a join's disagreements and new lessons, which are choices to make and notes to
  unfold, or for its unjoined words, which are laid out as the disagreements are.
  Its row selection isn't used for the new answers, whose ticks have to outlast a fresh preview.
- extra/code_view's field for the notes, which are prose and have no syntax to color.
- widgets/combobox's chips for the mappings, since each mapping has two parts to fill in.
- extra/data_table's clipboard_text for copying, since it puts a `'` before a word such as `-ha`,
  where it would read as a glottal stop.
- extra/undo, since going back to an earlier notebook could take her answers with it.
