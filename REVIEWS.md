# Reviews

## 9 January 2027, at 022945f

I drove the built site in Chromium. "Old" notebooks were made through the page as it was at
2555043, before apostrophes were one sign, and then opened in today's. Words are Mara's, and answers
are for any meaning unless I say otherwise.

These went as they should: the ticket's six cases (less Joel's line in case 4), odd notes, a reload, a
backup cut short, full storage, and printing a 200-line handout, its sheet and a list of 2,000 words.
I judged the printing by its counts of pages and rows, and a look at a few pages. There was no Cherokee
font, so I read the characters as text.

### Bugs, worst first

**1. A join changes her spelling on the handout, with no disagreement and no choice.**

- Input: two old notebooks have the lesson `a'ta = wood`, `a’ta = girl`. Here she approved ᎠᏓ for wood
  and ᎠᏔ for girl. The backup has just ᎠᏓ, for `a’ta = girl`. Join it.
- Right: a disagreement between ᎠᏔ and ᎠᏓ, as the old page shows for these same files. README.md says
  that different spellings for the same English disagree, and the ticket that each takes its own choice.
- Seen: "Disagreements: 0", and one changed answer, ᎠᏓ. The preview never mentions ᎠᏔ. After the join,
  `a’ta = girl` is ᎠᏓ, as approved. ᎠᏔ is still in the word list, and only the notes screen points it out.
- Also: if the backup has ᎠᏕ for girl, the one disagreement is with wood's ᎠᏓ. "Keep both" turns girl
  from ᎠᏔ to ᎠᏕ, and again ᎠᏔ was never shown.

**2. Opening a backup says that no answer will be lost, and one is.** This needs no old notebook.

- Input: here, `ata = wood` has ᎠᏓ. The backup has ᎠᏓ for `ata = girl`, and ᎠᏔ kept to "wood". Open it.
- Right: a warning that 1 answer will be lost, since the backup spells wood another way.
- Seen: "None of the elder's answers will be lost." Then `ata = wood` is ᎠᏔ, as approved, with no note,
  and nothing is left of her ᎠᏓ for wood.
- Also: on one computer, back up those two answers, withdraw ᎠᏔ, approve ᎠᏓ for wood, and open the
  backup. It says the same, and the withdrawn ᎠᏔ is back, though a join would call it a disagreement.
  Correcting one of two rivals to match the other is undone with the same words.

**3. The spelling that's turned down in a join stays, and goes on printing.**

- Input: two old notebooks have `a'ta = wood`, `a’ta = wood`. Here she approved ᎠᏔ at `a’ta`. The
  backup has that too, and ᎠᏓ at `a'ta`. Join it, and in the disagreement over `a’ta` choose the
  backup's ᎠᏓ. Touch nothing else.
- Right: `a’ta` is ᎠᏓ, since the preview says "What you don't choose is left out". README.md also says
  that a new answer that would be a rival starts unticked, and says why.
- Seen: ᎠᏔ is listed as a new answer too, ticked and with no note. After the join `a’ta` is still ᎠᏔ,
  and a notebook that had one spelling has two rivals.
- Also: join the other way round, and choose this notebook's ᎠᏓ. `a’ta` stays ᎠᏔ there too.

**4. With two tabs, the page says that a spelling is recorded, and prints another.**

- Input: select `ata = wood` in one tab. In another, record ᎠᏔ for it, only for that English. Back in
  the first, record ᎠᏓ.
- Right: the word is ᎠᏓ, as a correction for the same English. Or else the page says that it isn't.
- Seen: "“ata” is now ᎠᏓ", but the word stays ᎠᏔ. The two are now rivals, in a word with no apostrophe.

**5. With two tabs, a withdrawal is dropped without a word.**

- Input: open bug 3's backup. In one tab select `a’ta` and press "Withdraw her answer". In another,
  withdraw ᎠᏓ at `a'ta`. Back in the first, say yes.
- Right: ᎠᏔ, which nobody has changed, is withdrawn. Or else the page says that it wasn't.
- Seen: both dialogs close as if it had worked, and both lines are ᎠᏔ, as approved.

**6. With two tabs, her answer is filed under another writer.**

- Input: two computers start from the sample, and add Ann and Ben, each with a lesson `ata = wood`.
  Select Ann's `ata`. In another tab, open Ben's backup. Back in the first, record ᎠᏓ.
- Right: nothing is recorded, since Ann has gone. An answer belongs to one writer's word.
- Seen: the dialog stays open, with "Ann wrote" turned to "Ben wrote", and ᎠᏓ is approved for Ben.

### For the owner to decide

I saw each of these. README.md gives most of them as rules or limits, but they could hurt.

1. **Should rivals go on her sheet?** With old answers ᎠᏓ at `a'ta = wood` and ᎠᏔ at `a’ta = wood`, one
   handout prints the word both ways, each underlined as hers. Her sheet says "Nothing left to ask",
   and the handout screen has no warning. Only the notes screen points it out.
2. **Should one spelling that she gave twice always be one answer?** An old notebook has ᎠᏓ kept to
   "wood" at `a'ta`, and ᎠᏓ for any meaning at `a’ta = wood`. Withdrawing at `a’ta` leaves all four
   shapes approved as ᎠᏓ. Correcting the `a’ta` row of the word list to ᎠᏔ leaves three of them ᎠᏓ.
3. **Should a join ask about a spelling that both notebooks have?** With bug 1's notebook, a backup
   that has only the same ᎠᏔ for girl is shown as disagreeing with wood's ᎠᏓ. Choosing the backup's
   erases ᎠᏓ, and wood prints as ᎠᏔ.
4. **Should more signs between two words get them marked?** `osiyo–wado`, `osiyo?wado` and
   `osiyo:wado` each go out as ᎣᏏᏲᏩᏙ, unmarked, without her spelling of `osiyo`. README.md's limits
   name only `osiyo.wado`.
5. **Should the word list's CSV keep a word exactly?** It has `-ha = -ing` as `'-ha` and `'-ing`. That
   guards against formulas, but reads as a glottal stop, which is why copied text doesn't do it.
6. **Should a lone `ʼ` count as the other three do?** `ama ’ wado = water | thanks` pairs up. With `ʼ`,
   it's a third word, which is marked, and no word has its own English.
7. **Should her sheet shorten a long line?** It repeats the whole line with each question. A story of
   200 words pasted as one paragraph gave 38 questions on 191 pages. At 2,000 words, each key took 6 s.

Earlier tickets settled these, and they're unchanged: `ata agiha = I have a girl` takes wood's spelling
with no note, `a)` and an `o` bullet are words, and Joel's `ahna` is ᎠᎾ, unmarked.

## 9 January 2027, a second look, at 63dc468

The first review dwelt on rivals and joins, so I tried everyday use, with real clicks and keys on the
built site in Chromium. No bug here needs an old notebook. The numbers go on from the first review's,
whose bugs I didn't try again. Words are Mara's. There was still no Cherokee font.

These went as they should: double clicks and a held Enter on her sheet and on mappings, a dead key and
undo in the notes, editing and resetting the chart, changing a lesson's writer and back, deleting every
lesson and writer, both practice editions, the syllabary keyboard at a phone's width, searching the
word list by each apostrophe, dates in Chicago's time, and printing long words in the word list. With
100 lessons and 2,000 answers, a sheet of 3,999 questions took under a second to draw or to answer.

### Bugs, worst first

**7. A space that can't be seen swaps her spelling for the one that she gave for another meaning.**

- Input: approve ᎠᏓ for `ata = wood`. At `ata agiha = I have a girl`, record ᎠᏔ and keep both. Then
  paste that line with a no-break space before "girl", or type it with two spaces after "have".
- Right: ᎠᏔ, since it's the same English, and the handout prints it the same. Her spelling for one
  meaning is never to be replaced by one given for another, unless someone chose that.
- Seen: ᎠᏓ, as approved. One handout has "I have a girl" with ᎠᏔ and with ᎠᏓ, each as hers. The notes
  point out nothing, and her sheet doesn't ask, even with "Check suggestions too".
- Also: going back to the first line and adding a full stop to its English turns it to ᎠᏓ in the same way.

**8. A bracketed letter at either end of a word loses one of its brackets.**

- Input: `osd(a) = good` and `(a)gwaduli = I want`, with brackets for a vowel that's barely spoken.
  Record ᎣᏍᏓ and ᎠᏆᏚᎵ.
- Right: her sheet and the word list have each word as it was written, as they should by README.md, and
  the handout has just her spelling. A bracket in the middle, as in `svg(a)ta`, is shown properly.
- Seen: her sheet asks about `osd(a` and `a)gwaduli`, and the word list keeps them so. The handout and
  the copied text have `ᎣᏍᏓ)` and `(ᎠᏆᏚᎵ`.

**9. Her sheet asks about a word with no English at all, though the notes give it.**

- Input: `ata = wood | firewood` and `ata = girl | young woman`. A stray bar, as in `kawi = coffee |`,
  does it too.
- Right: the question shows the line's English, which is all that she has to choose ᎠᏔ or ᎠᏓ by. It does
  show it if the line has a number in front, as in `1. kawi = coffee | a drink`.
- Seen: one question, with only "ata" and "Which is right?". Her answer then prints as approved for both
  wood and girl. The notes say that the English isn't paired up, but not that she won't see it.

**10. With two tabs, a yes to deleting one lesson deletes another.** It's like bug 6, but loses notes.

- Input: two computers start from the sample, and each adds a lesson, "Scrap" here and "Ben's" there.
  Press Delete on Scrap. In another tab, open Ben's backup. Back in the first, say yes.
- Right: nothing is deleted, since Scrap has gone.
- Seen: the question still reads "Delete “Scrap”?", and "Ben's" is deleted.

**11. A printed story has words whose syllabary is on one page and pronunciation on the next.**

- Input: one line, of `Vv, ama aquadu:li ale ga:du.` 30 times and then `= a story`. Print its handout
  on Letter paper. The length that it takes will depend on the font.
- Right: pages break between rows of words, since SPEC.md keeps the notes aligned with each word.
- Seen: page 2 ends with ten words' syllabary, and page 3 begins with their pronunciation, directly over
  other words' syllabary. Page 1 has only the title.

### For the owner to decide

I saw each of these too.

8. **Should a word that she has already spelled two ways be asked for each phrase?** She has ᎠᏓ kept to
   "wood" and ᎠᏔ kept to "girl". A later lesson has `ata agiha = I have wood` and
   `ata osda = the girl is good`. Her sheet shows only the first. Once she picks ᎠᏓ there, the girl's
   line is ᎠᏓ, as approved, with no note.
9. **Should withdrawing name the English that loses its answer?** With ᎠᏓ approved for `ata = wood`,
   select `ata = girl`. The dialog is headed "girl", and has "Only where the English is “girl”" ticked.
   "Withdraw her answer" erases wood's spelling, and neither dialog mentions wood.
10. **Should a typed mapping ask before it replaces one, as a habit does?** Adding `T → d` for Mara
    replaces `t → t or d` without a word. The sample's `Ata` then goes out as ᎠᏓ, unmarked.
11. **Should a backup's warning count lessons?** Opening an older backup that lacked two lessons said only
    what the backup has, and "None of the elder's answers will be lost."
12. **Should characters that can't be seen be ignored in a word?** With ᎠᏓ approved for `ata`, it's marked
    again if it was pasted with a soft hyphen (U+00AD), a zero-width space (U+200B) or a direction mark
    (U+200E). It looks just the same, as the apostrophes nearly did.
13. **Should her sheet say when there are more than nine spellings?** `takatakatinvsgi` has 32. The sheet
    asks "Which is right?" of nine, none of which has Ꮧ. Only the dialog says that there may be more.
14. **Should a join say that it took just one file?** If two apprentices' backups are dropped together,
    the preview is of the first, and nothing mentions the second.
15. **Should the message for one answer cover the button for the next?** In a window of 1366 by 768,
    "“Ata” is now ᎠᏓ" lies over the lower half of "She approves this", and takes the click. It was still
    there after 15 seconds with the pointer on it. Enter works.

Earlier tickets settled these, and they could still hurt. A backup in which she withdrew a spelling has
"nothing to join", and the spelling stays approved here. Ticking "Doubles long vowels" for Joel, saying
yes and unticking it leaves `jee-s-doo` as ᏤᎡᏍᏙᎣ, unmarked.
