# Notes

## Open questions
None.

## What must always hold
1. Nobody receives a remark naming a cup that they haven't yet scored.
2. A translated label always means the same sample.
3. A reply never arrives before its question.
4. A score can't be changed once it has unlocked a remark.
5. No remark is lost: each reaches every taster once, as soon as rules 1 and 3 allow.
6. Until the reveal, the relay tells no taster what the coffees are, which cups are duplicates, or
   what anyone else scored. After it, no score changes.
7. What the relay has confirmed or delivered survives a crash.
8. A new remark with a spaced label reaches nobody. That's one of the speaker's own table's labels
   with only spaces or hyphens between its characters, and no ASCII letter or digit touching an end.
9. Spelling a name in another case, or with other invisible characters, never makes a second taster,
   table, tasting or attribute.
10. A tasting that an earlier build saved still opens, with its keys, scores and remarks. If two saved
    names now count as the same, both stay, and each is still reached by its own spelling.
11. With a form, a score is always the sum of a full set of marks within their bounds. A cup that's
    only partly marked is unscored for every purpose, so its taster receives no remark about it.
12. No mark changes once its cup has unlocked a remark for that taster, or after the reveal.
13. Until the reveal, nobody else, the host included, is told anything of a taster's marks. `WHO`
    counts the cups that have them all, as it counts any scored cup.
14. A tasting's form, or its lack of one, never changes once someone is seated.
15. A swap moves all of both cups' entries or none, even through a crash, and never loses or invents a
    score or a mark.
16. A swap changes no other cup's entries, and nobody else's, even at the same table.
17. No key is replaced unless the host gives the table, the taster and then `again`. A `SEAT` that has
    `again` anywhere after the tasting's name never adds a taster or a table.
18. No label is ever accepted as a score, a mark or a bound.
19. A taster or a table that's already saved as `again` keeps its keys, scores and sheet, and those
    keys can still be replaced.

## Other rules
- A remark waits only for the cup that it names, and not for that cup's hidden twin.
- A taster may talk about a cup before scoring it. The speaker is a listener like any other, so their
  own remark, and the replies to it, reach them once they have scored the cup, and lock that score.
- The host reveals once every cup is scored, and may do so anyway. Scoring then ends, and what was
  still waiting for an unscored cup is never delivered.
- The host is trusted with the keys. One who signs in with a taster's key sees that taster's scores
  and remarks, and the taster isn't told.
- The tasters share the 2,000 remarks. One taster can use them all, and then nobody can talk, though
  scoring and the reveal still work.
- The time that a reply takes needn't be hidden.
- A remark that's waiting holds up only its replies. Remarks that are unlocked together arrive in
  the order they were said.
- Tasters at one table share labels, but each has their own scores and waits for them.
- A score locks when it releases a remark, even if the taster isn't connected. Sending the same
  score or the same marks again is always accepted.
- A taster who is seated late gets all the earlier remarks, by the same rules. Nobody new can be
  seated after the reveal, and nobody can change tables or be unseated.
- A `SEAT` of a name that's in use gets `ERR taken` or `ERR seated` even when the tasting is full or
  revealed. With `again`, the names are only looked up, so they needn't meet the rules for new ones.
- A three-word `SEAT` whose table or taster is `again` gets `ERR usage` ahead of those refusals, and of
  any for a name or a missing tasting. That's so for every spelling that counts as the same name, even
  one with a zero-width space. As the fourth word, `again` has to be plain ASCII, in any case.
- No label is on two tables of a tasting. Labels are dealt at random, and cups are listed in the
  order of their labels.
- Names are the same if they differ only in case, in invisible characters, in whether an accent is a
  character of its own, in i, I, ı and İ, or in any accent, breathing or diaeresis on a Greek letter.
  Each is shown as the host first typed it, but one that an earlier build saved in lower case stays
  so. `LIST` is in the order of the lower-case names.
- Of two saved names that now count as the same, a spelling reaches the one that it reached before.
  Any other reaches the first in `LIST`, `WHO` or `FORM`. Coffees that were poured as different stay so.
- A new name can't have an invisible character other than a joiner that its script uses, or anything
  that looks like a label. The rules for one apply both as it's typed and in lower case. A later
  spelling is never shown, so only its lower-case form has to meet them, and it may be a look-alike,
  or over 40 bytes. So where a name could be new, a zero-width space in it gets `ERR name` even if the
  name is in use. Where a name is only looked up, as with `again`, the space is ignored.
- Coffees are the same if they differ only as names may, or in how much space is between their words.
  They keep their first spelling. So `SL28` and `SL 28` differ, as do `Paraíso` and `Paraiso`, which
  the reply to `POUR` shows.
- Labels and numbers may be typed in full-width characters, and a score, a bound or a mark with a
  decimal comma. A minus sign is a hyphen of either width, and not a dash. Any kind of space
  separates a command's words. In a remark, full-width letters and digits are passed on as ordinary
  ones.
- A look-alike is refused, and never guessed at. It's what would be a label but for invisible or
  styled characters, another script's digits, or a Cyrillic or Greek letter. So the Russian `3в1`
  has to be written `3 в 1`. The letters in times and sizes (м, с, ч, х, μ, χ) don't count.
- In a look-alike, whatever Unicode classes or names as a digit from 0 to 9 stands for that digit, so
  `⑶` does and `三` and `❿` don't. A circled, boxed or small-capital Latin letter stands for that
  letter, and the letters that make up flags count as boxed. Nothing further is guessed at: a letter
  in a digit's place (`ЗA6`), or one from another script than Cyrillic or Greek (`3あ6`), goes to
  everyone. Remarks and names that were saved before they counted as look-alikes stay in use.
- The three direction marks (U+200E, U+200F and U+061C) are invisible characters like any other, and
  are passed on in a remark. Direction overrides, embeddings and isolates, and all other control
  characters but a tab, get `ERR text`.
- In a spaced label, a full-width hyphen counts as a hyphen, but a dash doesn't, and an invisible
  character isn't a space. Remarks that were saved with a spaced label are still delivered.
- A form that replaces another brings its own spellings, even of the same names. A form can't be
  taken away, and a mark leaves a cup only by a swap.
- Once someone is seated, the present form is one with the same names and bounds in the same order,
  and it keeps its spellings. Any other gets `ERR started`, even if it breaks the rules for a form.
- A command that can't be read is refused before the tasting is looked at. That's `ERR form` for a
  bound that isn't a number with at most two decimals and no exponent, and `ERR score` for such a mark.
- A `MARK` with several faults gets the first of `method`, `label`, `attribute`, `score`, `revealed`
  and `locked`. A word that couldn't be a name is just an unknown attribute.
- Rules 4, 6 and 12 hold for a swap too. It gets `ERR locked` if either cup has unlocked a remark for
  that taster, and `ERR revealed` after the reveal. But one that changes nothing is always accepted:
  the cups have the same score, or with a form the same marks, or are both untouched.
- A swap that gives a cup a score releases the remarks that waited for it, which lock it, so it can't
  be swapped back. Remarks about the cup that lost its score go on waiting.
- A `SWAP` with several faults gets the first of `usage`, `label`, `revealed` and `locked`. The same
  word twice, in any case or width, gets `ERR usage` even if it isn't a label on the table.
- No host's command shows a score or a mark before the reveal, and none ever shows the talk.
- A connection is closed if it takes over a minute to sign in, or to finish a line that it has begun.
- A tasting is kept until its host deletes it.
