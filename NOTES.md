# Notes

## Open questions
None.

## What must always hold
1. Nobody receives a remark naming a cup that they haven't yet scored. A cup that's only partly marked
   is unscored for every purpose.
2. A translated label always means the same sample.
3. A reply never arrives before its question.
4. No command changes a cup's score or any of its marks once the cup has unlocked a remark for that
   taster, or after the reveal.
5. No remark is lost: each reaches every taster once, as soon as rules 1 and 3 allow.
6. Until the reveal, the relay tells no taster what the coffees are or which cups are duplicates. Nor
   does it tell anyone else, the host included, a taster's scores or marks, though `WHO` counts the
   scored cups. The time that a reply takes needn't be hidden.
7. What the relay has confirmed or delivered survives a crash.
8. A new remark with a spaced label reaches nobody. That's one of the speaker's own table's labels
   with only spaces or hyphens between its characters, and no ASCII letter or digit touching an end.
9. Spelling a name in another case, or with other invisible characters, never makes a second taster,
   table, tasting or attribute.
10. A tasting that an earlier build saved still opens, with its coffees, names, sheets, keys, scores and
    remarks, and its keys can be replaced. That's so even for a name or a remark that would now be
    refused. If two saved names now count as the same, both stay, and each is reached by its own spelling.
11. With a form, a score is always the sum of a full set of marks within their bounds.
12. A tasting's form, or its lack of one, never changes once someone is seated.
13. A swap moves all of both cups' entries or none, even through a crash. It never loses or invents a
    score or a mark, and changes no other cup's entries and nobody else's, even at the same table.
14. No key is replaced unless the host gives the table, the taster and then `again`. A `SEAT` that has
    `again` anywhere after the tasting's name never adds a taster or a table.
15. No label is ever accepted as a score, a mark or a bound.

## Other rules
These are the ones that neither SPEC.md nor README.md gives.

### Connections and tastings
- A connection is closed if it takes over a minute to finish a line that it has begun.
- A command that can't be read is refused before the tasting is looked at. That's `ERR form` for a
  bound that isn't a number with at most two decimals and no exponent, and `ERR score` for such a mark.
- Labels and numbers may be typed in full-width characters, and a score, a bound or a mark with a
  decimal comma. A minus sign is a hyphen of either width, and not a dash. Any kind of space
  separates a command's words. In a remark, full-width letters and digits are passed on as ordinary
  ones.
- The three direction marks (U+200E, U+200F and U+061C) are invisible characters like any other, and
  are passed on in a remark. Direction overrides, embeddings and isolates, and all other control
  characters but a tab, get `ERR text`.
- A tasting is kept until its host deletes it. `LIST` is in the order of the lower-case names.

### Names and coffees
- It makes no difference to a name whether an accent is a character of its own. On a Greek letter, a
  breathing or a diaeresis is ignored as an accent is.
- A new name can't have anything that looks like a label. The rules for a new name apply both as it's
  typed and in lower case. A later spelling is never shown, so only its lower-case form has to meet
  them, and it may be a look-alike, or over 40 bytes. So where a name could be new, a zero-width space
  in it gets `ERR name` even if the name is in use. Where a name is only looked up, as with `again`,
  those rules don't apply, and the space is ignored.
- A name that an earlier build saved in lower case is shown that way. Of two saved names that now count
  as the same, a spelling reaches the one that it matches in lower case, or else the first in `LIST`,
  `WHO` or `FORM`.
- Coffees are the same if they differ only as names may, or in how much space is between their words.
  They keep their first spelling. So `SL28` and `SL 28` differ.

### Seats
- A taster who is seated late gets all the earlier remarks, by the same rules. Nobody new can be
  seated after the reveal, and nobody can change tables or be unseated.
- A `SEAT` of a name that's in use gets `ERR taken` or `ERR seated` even when the tasting is full or
  revealed.
- A three-word `SEAT` whose table or taster is `again` gets `ERR usage` ahead of those refusals, and of
  any for a name or a missing tasting. That's so for every spelling that counts as the same name, even
  one with a zero-width space. As the fourth word, `again` has to be plain ASCII, in any case.

### Scores, marks and swaps
- A score locks when it releases a remark, even if the taster isn't connected. Sending the same
  score again is always accepted.
- A form that replaces another brings its own spellings, even of the same names. A form can't be
  taken away, and a mark leaves a cup only by a swap.
- Once someone is seated, the present form can be sent again. That's one with the same names and bounds
  in the same order, and it keeps its spellings. Any other gets `ERR started`, even if it breaks the
  rules for a form.
- A `MARK` with several faults gets the first of `method`, `label`, `attribute`, `score`, `revealed`
  and `locked`. A word that couldn't be a name is just an unknown attribute.
- A `SWAP` with several faults gets the first of `usage`, `label`, `revealed` and `locked`. The same
  word twice, in any case or width, gets `ERR usage` even if it isn't a label on the table.

### Remarks
- A remark waits only for the cup that it names, and not for that cup's hidden twin. Remarks that are
  unlocked together arrive in the order they were said.
- A taster may talk about a cup before scoring it. The speaker is a listener like any other, so their
  own remark, and the replies to it, reach them once they have scored the cup, and lock that score.
- A remark that's still waiting for an unscored cup at the reveal is never delivered.
- No host's command ever shows the talk.
- The tasters share the 2,000 remarks. One taster can use them all, and then nobody can talk, though
  scoring and the reveal still work.
- A look-alike is what would be a label but for invisible or styled characters, another script's
  digits, or a Cyrillic or Greek letter. So the Russian `3в1` has to be written `3 в 1`. The letters in
  times and sizes (м, с, ч, х, μ, χ) don't count, and the letters that make up flags count as boxed.
  A digit is whatever Unicode classes or names as one from 0 to 9, so `⑶` is, and `三` and `❿` aren't.
- In a spaced label, a full-width hyphen counts as a hyphen, but a dash doesn't, and an invisible
  character isn't a space.
