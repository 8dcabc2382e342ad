# Reviews

## 9 January 2027, at 022945f

I drove the built site in Chromium. "Old" notebooks were made through the page as it was at
2555043, before apostrophes were one sign, and then opened in today's. Words are Mara's, and answers
are for any meaning unless I say otherwise.

These went as they should: the ticket's six cases (less Joel's line in case 4), odd notes, a reload, a
backup cut short, full storage, and printing a 200-line handout, its sheet and a list of 2,000 words.
I judged the printing by its counts of pages and rows, and a look at a few pages. There was no Cherokee
font, so I read the characters as text.

### Bugs, worst first

**1. A join changes her spelling on the handout, with no disagreement and no choice.**

- Input: two old notebooks have the lesson `a'ta = wood`, `a’ta = girl`. Here she approved ᎠᏓ for wood
  and ᎠᏔ for girl. The backup has just ᎠᏓ, for `a’ta = girl`. Join it.
- Right: a disagreement between ᎠᏔ and ᎠᏓ, as the old page shows for these same files. README.md says
  that different spellings for the same English disagree, and the ticket that each takes its own choice.
- Seen: "Disagreements: 0", and one changed answer, ᎠᏓ. The preview never mentions ᎠᏔ. After the join,
  `a’ta = girl` is ᎠᏓ, as approved. ᎠᏔ is still in the word list, and only the notes screen points it out.
- Also: if the backup has ᎠᏕ for girl, the one disagreement is with wood's ᎠᏓ. "Keep both" turns girl
  from ᎠᏔ to ᎠᏕ, and again ᎠᏔ was never shown.

**2. Opening a backup says that no answer will be lost, and one is.** This needs no old notebook.

- Input: here, `ata = wood` has ᎠᏓ. The backup has ᎠᏓ for `ata = girl`, and ᎠᏔ kept to "wood". Open it.
- Right: a warning that 1 answer will be lost, since the backup spells wood another way.
- Seen: "None of the elder's answers will be lost." Then `ata = wood` is ᎠᏔ, as approved, with no note,
  and nothing is left of her ᎠᏓ for wood.
- Also: on one computer, back up those two answers, withdraw ᎠᏔ, approve ᎠᏓ for wood, and open the
  backup. It says the same, and the withdrawn ᎠᏔ is back, though a join would call it a disagreement.
  Correcting one of two rivals to match the other is undone with the same words.

**3. The spelling that's turned down in a join stays, and goes on printing.**

- Input: two old notebooks have `a'ta = wood`, `a’ta = wood`. Here she approved ᎠᏔ at `a’ta`. The
  backup has that too, and ᎠᏓ at `a'ta`. Join it, and in the disagreement over `a’ta` choose the
  backup's ᎠᏓ. Touch nothing else.
- Right: `a’ta` is ᎠᏓ, since the preview says "What you don't choose is left out". README.md also says
  that a new answer that would be a rival starts unticked, and says why.
- Seen: ᎠᏔ is listed as a new answer too, ticked and with no note. After the join `a’ta` is still ᎠᏔ,
  and a notebook that had one spelling has two rivals.
- Also: join the other way round, and choose this notebook's ᎠᏓ. `a’ta` stays ᎠᏔ there too.

**4. With two tabs, the page says that a spelling is recorded, and prints another.**

- Input: select `ata = wood` in one tab. In another, record ᎠᏔ for it, only for that English. Back in
  the first, record ᎠᏓ.
- Right: the word is ᎠᏓ, as a correction for the same English. Or else the page says that it isn't.
- Seen: "“ata” is now ᎠᏓ", but the word stays ᎠᏔ. The two are now rivals, in a word with no apostrophe.

**5. With two tabs, a withdrawal is dropped without a word.**

- Input: open bug 3's backup. In one tab select `a’ta` and press "Withdraw her answer". In another,
  withdraw ᎠᏓ at `a'ta`. Back in the first, say yes.
- Right: ᎠᏔ, which nobody has changed, is withdrawn. Or else the page says that it wasn't.
- Seen: both dialogs close as if it had worked, and both lines are ᎠᏔ, as approved.

**6. With two tabs, her answer is filed under another writer.**

- Input: two computers start from the sample, and add Ann and Ben, each with a lesson `ata = wood`.
  Select Ann's `ata`. In another tab, open Ben's backup. Back in the first, record ᎠᏓ.
- Right: nothing is recorded, since Ann has gone. An answer belongs to one writer's word.
- Seen: the dialog stays open, with "Ann wrote" turned to "Ben wrote", and ᎠᏓ is approved for Ben.

### For the owner to decide

I saw each of these. README.md gives most of them as rules or limits, but they could hurt.

1. **Should rivals go on her sheet?** With old answers ᎠᏓ at `a'ta = wood` and ᎠᏔ at `a’ta = wood`, one
   handout prints the word both ways, each underlined as hers. Her sheet says "Nothing left to ask",
   and the handout screen has no warning. Only the notes screen points it out.
2. **Should one spelling that she gave twice always be one answer?** An old notebook has ᎠᏓ kept to
   "wood" at `a'ta`, and ᎠᏓ for any meaning at `a’ta = wood`. Withdrawing at `a’ta` leaves all four
   shapes approved as ᎠᏓ. Correcting the `a’ta` row of the word list to ᎠᏔ leaves three of them ᎠᏓ.
3. **Should a join ask about a spelling that both notebooks have?** With bug 1's notebook, a backup
   that has only the same ᎠᏔ for girl is shown as disagreeing with wood's ᎠᏓ. Choosing the backup's
   erases ᎠᏓ, and wood prints as ᎠᏔ.
4. **Should more signs between two words get them marked?** `osiyo–wado`, `osiyo?wado` and
   `osiyo:wado` each go out as ᎣᏏᏲᏩᏙ, unmarked, without her spelling of `osiyo`. README.md's limits
   name only `osiyo.wado`.
5. **Should the word list's CSV keep a word exactly?** It has `-ha = -ing` as `'-ha` and `'-ing`. That
   guards against formulas, but reads as a glottal stop, which is why copied text doesn't do it.
6. **Should a lone `ʼ` count as the other three do?** `ama ’ wado = water | thanks` pairs up. With `ʼ`,
   it's a third word, which is marked, and no word has its own English.
7. **Should her sheet shorten a long line?** It repeats the whole line with each question. A story of
   200 words pasted as one paragraph gave 38 questions on 191 pages. At 2,000 words, each key took 6 s.

Earlier tickets settled these, and they're unchanged: `ata agiha = I have a girl` takes wood's spelling
with no note, `a)` and an `o` bullet are words, and Joel's `ahna` is ᎠᎾ, unmarked.
