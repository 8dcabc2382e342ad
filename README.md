# Cherokee Lesson Handouts

Apprentices write down an elder's Cherokee in Latin letters, each in their own way. This web page
turns their notes into handouts with three aligned lines: syllabary, pronunciation and English. It
suggests spellings from a syllable chart, and gathers the words that it isn't sure of on a
large-print sheet for the elder. Her answers come before any suggestion, and carry into later
lessons.

The page has no server, and keeps everything in the browser. It's written in Stet, whose pages are
experimental and have been tried mostly in Chromium.

## Starting it

You need Stet and Node 22.15 or later. Run this in the project's folder, and open
http://127.0.0.1:8080.

    stet run --watch

The page opens on two sample lessons, by Mara and Joel. No speaker has checked the samples, the
example below or the ready-made spelling habits, so the word list starts empty. Their tone marks are
only there to show the notation. If the syllabary shows as empty boxes, install the font Noto Sans
Cherokee, since the page brings none of its own.

## From notes to a handout

1. Choose **New lesson**, say that the notes are Mara's, and choose **Start**.
2. Paste this into **Notes**. Each line is a phrase, and the bar gives each word its own English.

       Ka:wi aquadu:li. = coffee | I want

   The second word has one possible spelling, and gets it. Mara writes `k` for both k and g, so the
   first has two, and is marked `[?]`. You can select a word to see each stage that it went through.
3. Open **Elder's sheet**, and go through it with her on the screen or on paper. It asks one
   question:

       Ka:wi
       “coffee”
       Ka:wi aquadu:li.
       Which is right?   ᎧᏫ ka-wi   ᎦᏫ ga-wi

4. Say that she picks ᎧᏫ. Select it, and open **Handout**, which you can print or copy:

       ᎧᏫ      ᎠᏆᏚᎵ.
       Ka:wi   aquadu:li.
       coffee  I want

Her answer is now in the **Word list**, and Mara's later lessons use it. Her sheet can also take in
the suggestions, or every lesson at once.

For your own notes, add yourself under **Writers** and give your *mappings*, which say what your
letters stand for, such as `j → ts` or `t → t or d`. You can edit the **Chart** too. **Backup**
saves the whole notebook to a file. It can also open such a file in place of what's here, or join
another apprentice's to it, which gathers everyone's lessons and her answers.

## What is proved and what is only tested

Stet proves the page's main promises for every input. No rule overrides a spelling that she
approved, a doubtful word stays marked, the notes stay aligned with each word, and a backup loses no
spelling of hers unseen. [The rules](#the-rules) give the exact words. **A point that begins with
"Proved" is proved, and everything else is only tested.** The proofs stop in these places:

- What the page draws, prints and saves is only tested. So is its giving the rules the right lesson,
  writer, English and chart, and passing on your choices and no others.
- So is what feeds the proved rules: the usual chart, the ready-made habits, which characters are
  line breaks, vowels or marks, which words are similar or have two meanings, and reading the
  spelling that's typed in for her.
- Apart from a backup's warning, the proofs treat each [rival](#old-notebooks-and-rivals) as a
  separate word. So they show that a rival stays in the word list, but not that it's the one that's
  printed.
- They cover calls that return, and take Unicode's tables of letters, capitals and accents from
  Stet.
- Those about the page's questions rest on Stet's experimental model of a page, and don't cover new
  code in store.stet that writes to the browser's storage directly.

Page tests read back each screen, and cover two tabs at once, full storage and a phone's width.
Other tests draw random notes, notebooks and old notebooks, and compare the spellings and the joins
with slow models. A script opens and joins notebooks of 100 lessons and 2,000 answers in the built
site, and one with 500 pairs of rivals. No real spreadsheet has been tried.

## The rules

### Reading the notes

Any line break ends a line, including a word processor's soft one, which the notes box may show as a
space or a box. A line that begins with `#` is a heading, whose spaces, dashes, `=` and `#` signs
the proofs leave out.

- Proved: reading the notes loses, adds and moves no letter, digit or mark. Each line that isn't
  blank has one row of the handout, in order.
- Proved: a line parts into Cherokee and English at its first `=`, wherever that is. Failing that,
  it parts at the first tab after a word, and failing that, at the first spaced -, – or — after a
  word. Any space that parts words, other than a tab, counts beside a dash, so a no-break space
  does. A line with none of these is all Cherokee.
- Proved: the Cherokee is cut into words at its spaces and nowhere else. The words stay in order,
  each with its own result.
- Proved: if the bars give a part for each word, the first word has the first part, and so on.
  Otherwise no word has English of its own.
- Proved: a *label* in front of a line, with spaces or tabs after it, leaves the phrase the same, is
  no word, and takes no English. A heading stays a heading. A label is a number, bullet or dash, or
  anything else that has no letter or `=` and doesn't begin with `#`.
- A label stays on the handout as written, so `2. # Food` is the heading "2. Food".
- Proved: a word takes in each bracket that pairs with one inside it, and ends in no other
  *punctuation*, which means any of `. , ; ! ? … " “ ” ( ) [ ] / * •`. Any other sign, such as a
  single quote, a colon or a dash, is part of the word.
- Round and square brackets pair as they do in `osd(a)` and `(a)gwadul(i)`. Those in `(osiyo)` are
  punctuation, which prints around the spelling.

### Suggesting a spelling

Accents on vowels, colons, digits and superscripts are tone or length marks. Hyphens, full stops and
glottal stops within a word part syllables. Doubled vowels and nasal marks need a mapping. A vowel
goes with the consonant before it, so "sa" is Ꮜ and not ᏍᎠ. An unspoken vowel is never guessed, so
"svgta" goes to the elder.

- Proved: setting aside the tone and length marks loses no letter from a to z, no syllabary
  character and no nasal mark.
- Proved: at each place the longest mapping is used, with all of its sounds. One for `ah`, `ay`,
  `oh` or `uh` may also stand for its own letters if a vowel comes next.
- So `toheejoo` can be ᏙᎢᏧ or ᏙᎯᏧ. A nasal vowel counts, and a hyphen or other break before the
  vowel leaves just the mapping. What a mapping gives isn't mapped again.
- Proved: an unanswered word goes out unmarked only with a spelling that's possible, when no other
  one is. "Possible" is defined apart from the search: choose a sound for each mapping, cut the
  letters into syllables, and write each with a character that the chart gives it.
- Proved: the rules offer no spelling for a word with two full stops in a row inside it, whatever
  the mappings are, so it's marked until she answers.
- `osiyo...wado` and `osiyo…wado` are each one marked word, and the notes say to add a space if
  they're two.
- Proved: any other word with just one possible spelling does get it, unless it's too long to
  search, or one of her answers that was found for a similar word differs.
- Another writer's word, or the word with another tone, is similar, and may be a different word. So
  her spelling is offered first there, and the word is marked if the rules would say anything else.
- She's offered all of a word's spellings, up to nine, and none for a word of more than about 100
  letters. The proof stops at two, which is enough to mark it.
- Proved: ticking a ready-made habit leaves every mapping's letters with the sounds that they had,
  in some order, apart from the mappings that were agreed to. If it would replace any other, nothing
  changes.
- The page then asks, naming those mappings, and takes up the habit after a yes.

### Her sheet and the handout

- Proved: a marked word reads `[?]` in the syllabary line, and the count of marked words is 0 only
  if there are none. Each has a question on her sheet that would settle it. No question is asked
  twice, and each shows a word of the notes that its answer would settle.
- A handout can be printed while words are still marked, and never has a guess for them. It
  underlines her spellings, and its key says that the rest are suggestions.
- Words and English are shown and copied as they were typed. Her sheet has a word as it was first
  written, and the word list has it as it was written when she was asked.
- Proved: the copied text has three lines for each phrase, and each word's syllabary, pronunciation
  and own English are in the same column. A tab within the English or a heading is copied as a
  space. A cell that begins with a straight quote is put in quotes.
- A reader of tab-separated text, such as a spreadsheet, takes those quotes off, and gets each cell
  back.

### Finding her answer

An answer belongs to one writer's way of writing a word. It's for any meaning, unless it's *kept* to
one, which can also be done later. A word's English is its own, or else its phrase's.

- Proved: if a word has an answer, that's its spelling in the syllabary line, whatever the chart and
  the mappings are. A word with no answer is never called approved.
- Proved: her answer is found for the word with any capitals, with any of `'`, `’`, `‘` and `ʼ` in
  it or in its English, and with any punctuation around it, apart from a bracket that pairs with one
  inside. That a word such as `osd(a)` is found with any punctuation around it is only tested.
- Proved: her answer is never put to another writer's word, to one with other letters or marks, or
  to other English if she kept it to one meaning, even if it was first for any meaning.
- The four apostrophes are one sign wherever words or English are compared. A word without it, with
  it elsewhere, or with `ʔ` or a hyphen in its place is another word. Writers' names, and the notes
  by which a join knows a lesson, still tell the four apart.
- Proved: English is compared by its words alone, whatever spaces or tabs are between them, and
  whatever spaces and punctuation are before and after. Uses whose English compares the same find
  the same answer.
- So an extra space or a full stop in a line's English never changes which spelling prints, except
  between rivals.
- English that's only punctuation is a meaning of its own, so `?` and `!` are two. Having no English
  is another.

### Recording and withdrawing

- Proved: her answers change only when one is recorded or withdrawn, when a backup is opened or
  joined, and when old answers are filed again. Withdrawing and opening happen only after a yes to a
  question.
- Proved: recording changes only that word's answer for the same meaning. If the new one is kept to
  one English, it also takes that English from her answer for any meaning. Withdrawing takes just
  one answer, so the word may still have another.
- Proved: approving the same spelling again loses none of the English that it was given for.
- The spelling is then hers for each English, so changing it at one asks about the others. The word
  list shows the first.
- Proved: a new answer that would replace a spelling that she gave for other English is refused, and
  changes nothing, unless someone chose to overrule that very answer. The same spelling again, or a
  correction for the same English alone, isn't refused.
- A refusal brings a question, which shows her earlier spelling and its English. You can cancel,
  keep both, with the new one only for this English, or correct it everywhere. Only the last
  overrules the answer that's shown. The new spelling is then hers for the English where that was
  done, and an answer that's kept to another meaning stays.
- Proved: withdrawing remembers the writer's name, the word and the spelling, and only opening a
  backup forgets that.
- So a withdrawal lasts even if the spelling is approved again, or the writer is removed. A renamed
  writer's withdrawals go by both names.

### A word with two meanings

A writer's word has two meanings where the lesson, or the lessons on her sheet, give it two
different pieces of English of its own. It has two in every lesson while she has *spelled it two
ways*, which means different spellings for different English. Rivals for just one English don't
count.

- Each marked use of such a word is asked once for each English, even if that's a phrase's, or it
  has none. Her answer is kept to that English, so it doesn't replace another meaning's answer, or
  take its question off the sheet.
- Proved: the list of words that she has spelled two ways leaves none out, and each marked use of a
  word on the list that her sheet is given has a question for its own English.
- An approved use keeps her spelling, even if she wasn't asked about its English. If that English is
  the word's own, the notes point it out when the word has two meanings, or when she was asked about
  the word with other English of its own. If it's a phrase's, or there's none, they point it out
  only once she has spelled the word two ways.

### Opening a backup

Opening a backup replaces everything, after a warning of how many of her answers would be lost.

- Proved: the warning counts a row of the word list, once, if the backup lacks it, or would change
  what prints to another spelling anywhere that she gave it. The backup has a row if a writer of the
  same name has that spelling for that word, kept to the same meaning or for any in both.
- Proved: the backup isn't opened if it would lose a row that wasn't counted, such as one that was
  just added in another tab.
- The page then asks again, with the new count.

### Joining a backup

A preview shows the disagreements, and then all else that would be added or changed. New lessons and
answers can be unticked. Each disagreement needs a choice, and nothing changes until you join.

- Proved: a join goes ahead only if the preview is still the one that it's given, and each of its
  disagreements over a spelling has a choice. Otherwise it changes nothing.
- If another tab has changed what the preview showed, it's shown afresh, and your choices stand for
  whatever is still the same.
- Writers are the same when their names are, ignoring capitals. A new writer comes, with their
  mappings, if any of their lessons or answers does. A writer's mappings are one disagreement if
  they differ in more than their order, and so is the chart.
- Proved: every lesson that was here is just as it was, and no writer's name changes. Each lesson
  that's added has exactly the notes of one in the backup, under a writer of the same name.
- A lesson is already here if its writer has one with exactly the same notes. A new one whose writer
  has its title already takes " (2)", or the next free number.
- Proved: each spelling that she gave in either notebook is still hers for that writer, word and
  English, unless the preview listed it for that English and it was left out: the other spelling was
  chosen, or it was a new answer and wasn't ticked. This leaves out the backup's spellings for a
  word that [rivals hold back](#old-notebooks-and-rivals).
- Proved: each spelling after a join is one that either notebook had for that writer's word.
- Wherever she gave a spelling here, the word prints as it did, unless the backup's spelling was
  chosen over it. A join makes no rivals of its own.
- A new answer with a spelling that was withdrawn here, for that writer's word, starts unticked and
  says why. A disagreement says so too.

Her answers for each writer's word are compared by four rules, in this order:

1. A spelling that both notebooks have for the same English is kept to that meaning if either kept
   it so. For its other English, it stays as it was.
2. Different spellings disagree if they were given for the same English, or if both are for any
   meaning. You choose one, and a later date decides nothing.
   - If both are for any meaning, the other is left out for all of its English. If they share no
     English, you may instead keep both, with the backup's kept to the English that it was given
     for.
   - If either is kept to one meaning, the choice is about that English alone. An answer for any
     meaning stays for the rest of its English, and goes if it has no other. If it's the backup's,
     and the word has none here for any meaning, that rest is listed as a new answer.
   - A spelling that's chosen for one English, but left out for any meaning, is kept to that
     English.
3. The same spelling, for any meaning in both or kept to the same one, is one answer, with all the
   English of both and the later date.
4. Any other answer in the backup is new, and any other answer here stays.

### Old notebooks and rivals

Earlier versions of the page told apart the four apostrophes, and the spaces and punctuation of
English, and left the bracket off a word's end. Their answers and withdrawals are found by today's
rules, and her answers are filed again whenever they're read or changed. So she may turn out to have
been asked twice, as for `a'ta` and `a’ta`, or for "girl" and "girl.".

The same spelling twice becomes one answer, with the English of both and the later date, and the
word list shows the earlier one's word. An answer that's kept to one meaning stays apart from one
for any meaning. Two spellings, for the same English or both for any meaning, are *rivals*. No rule
may choose between her spellings, so both stay in the word list.

- Proved: filing answers again keeps each spelling for its writer, under each word and English that
  she gave it for, and invents none. A word that any rival answers is never marked.
- A word takes the rival that she gave for its English, then the one that she gave where the word
  and its English were typed the same way, and then the one with the same apostrophes in the word.
  If that doesn't decide it, it takes one that's kept to its meaning, and then the plainest, such as
  the straight apostrophe's. The notes point out the other spelling, unless its English decided.
- Recording or withdrawing changes only the rival that's selected. Rivals are settled once one is
  withdrawn, they have the same spelling, or one is kept to English that the other wasn't given for.
- A join *holds back* a word that has answers in both notebooks and rivals in either, and needs no
  choice for it. A backup's rivals come as new answers if the word has none here.
- Proved: when one writer's answers are compared and joined, a word that's held back keeps each
  spelling that it has here, for each English, and gains none, whatever is chosen.
- The preview shows each notebook's spellings of that word with their English, and says how to
  settle the rivals. It leaves the word out if both notebooks have the same spellings for the same
  English, keep the same ones to it, and print the same wherever she gave one. Dates don't count.

### A notebook that can't be read

Each time that a saved notebook or a backup is read, it's checked that its spellings are in the
syllabary, and that its lessons and answers have their writers. If the saved one can't be read, the
page starts again from the sample, and a warning in every tab offers the old text as a download,
exactly as it was. The warning lasts through edits, reloads and opening a backup. If it happens
again, each text has its own warning, and dismissing one erases its text.

- Proved: the page's call that erases such a text is made only after a yes to a question.

## Limits

Those that can lose work or misprint her spelling come first.

- If another tab opens a backup while this one asks about deleting a lesson, a yes can delete a
  different lesson.
- If another tab opens a backup while a word's dialog is open, her answer can be filed under another
  writer.
- If another tab keeps a spelling to a word's English while its dialog is open here, a new one is
  said to be recorded, but becomes a rival and doesn't print.
- If another tab withdraws one rival while this one asks about withdrawing the other, a yes can do
  nothing, and doesn't say so.
- A backup's warning doesn't count the lessons that would be lost.
- Withdrawing an answer for any meaning doesn't name the other English that loses it.
- A typed mapping replaces one for the same letters without asking, and unticking a habit doesn't
  bring back the mappings that it replaced.
- If the browser has no room for both an unreadable notebook and a new one, edits aren't saved until
  its warning is dismissed. The page says that it couldn't save.
- An older build of the page, which compared words differently, can't be trusted with a notebook
  that this one saved.
- An approved word isn't marked again for new English. So her spelling for "wood" can print in
  `ata agiha = I have a girl`, with [no note](#a-word-with-two-meanings).
- Her sheet shows no English for a line of one word whose bars don't match, such as
  `ata = wood | firewood`, so she may answer for the wrong word.
- Rivals aren't on her sheet, and the handout prints each as hers with no warning.
- One spelling that she gave twice, kept to a meaning and for any, is two answers, so withdrawing or
  correcting one leaves the other.
- A withdrawal has to be made in each notebook. Joining neither brings a backup's withdrawals nor
  takes an answer away because of one. Opening a backup replaces the withdrawals with its own, and
  those from before the page could join backups weren't remembered.
- `osiyo.wado`, `osiyo–wado`, `osiyo?wado` and `osiyo:wado` each go out as one word, unmarked,
  without her spelling of either half.
- A character that can't be seen, such as a soft hyphen or a zero-width space, makes a word another
  one, which doesn't get her answer.
- Before a consonant, a mapped `ah`, `ay`, `oh` or `uh` is only its mapping. So `ahna` from a writer
  with English vowels is ᎠᎾ, unmarked, and ᎠᎿ has to be written `ah-hna`.
- A label with a letter, such as `a)`, `iv.` or Word's `o` bullet, can't be told from a Cherokee
  word. It prints as Ꭰ) or Ꭳ, and a tab after it turns the phrase into its English, unless the line
  has an `=`. Change such a list to numbers or plain bullets before pasting it.
- A backup's warning and a join know writers only by name. A renamed writer's answers count as lost
  in the warning, and come under a new writer in a join. Two people with one name count as one
  writer.
- Copied text is for tables and spreadsheets. A cell that begins with a straight quote shows extra
  quotes in a plain document, and nothing else is guarded. A spreadsheet may take `-ha` for a
  formula, or hide a glottal stop at a cell's start.
- The word list's CSV puts a `'` before a cell such as `-ha`, where it reads as a glottal stop.
- A printed line that's longer than a page can have a row's syllabary on one page and its
  pronunciation on the next.
- Her sheet doesn't say when a word has more spellings than the nine that it offers.
- Her sheet repeats a word's whole line with each question, so a story that's pasted as one
  paragraph takes many pages, and is slow to edit.
- `ʼ` is a letter to Unicode, so one that stands alone is a marked word, unlike the other three.
- If several backups are dropped together, a join takes the first, and doesn't say so.
- A lesson that was deleted here is offered again by any backup that has it, and so is whatever was
  left out of an earlier join. A lesson that was edited in either notebook arrives as a second
  lesson.
- If a backup itself has two writers with one name, which the Writers screen doesn't allow, a join
  keeps them apart, since making them one could lose an answer unseen.
- A withdrawal of `osd(a` also counts for `osd(a)` in a join, since old ones were saved that way.
- In a short window, the message for one answer can cover the button for the next.

## Working on it

    stet prove --thorough             # proves the claims
    stet test --thorough --scripts    # runs the tests, which also need Chromium
    stet release                      # writes the site to site/dist, for any static host

site/src/store.stet is the saved state, and site/src/views draws it. The page tests there share
steps.tests, backup_steps.tests and old_notebooks.tests. site/src/rules has the rules and their
claims, with no page code, and the longer proofs are in its folder proofs.

| To change | Read these in site/src/rules |
|-|-|
| how notes are read | notes, tokens, spaces, punctuation |
| how a spelling is suggested | letters, mappings, chart, division |
| how words and English are compared | letters, english, word_keys |
| how her answers are filed and found | one_answer, answers, verdicts, speller |
| what she's asked, and what's printed | homographs, questions, handout, word_list, wording |
| what's saved, and opening a backup | notebook, withdrawals, opening |
| a join | holding_back, comparison, preview, choosing, joining |
| old notebooks | refiling, rivals |

The page uses Stet's look, icons, data table, dialogs, tabs, menus, toasts and file button. It
leaves these parts:

- extra/panes isn't used, since the notes and their preview scroll as one page, and stack on a
  phone.
- extra/data_table isn't used for the syllable chart, which is a keyboard in a fixed order. Nor is
  it for a join's disagreements, unjoined words and new lessons, which are choices to make and notes
  to unfold. Its row selection isn't used for the new answers, whose ticks have to outlast a fresh
  preview. Its clipboard_text isn't used for copying, since it puts a `'` before a word such as
  `-ha`.
- extra/code_view's field isn't used for the notes, which are prose and have no syntax to color.
- widgets/combobox's chips aren't used for the mappings, since each mapping has two parts to fill
  in.
- extra/undo isn't used, since going back to an earlier notebook could take her answers with it.
