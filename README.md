# Tasting Blind, Miles Apart

A chat relay for people who taste the same coffees in different places. Each table has its own
secret cup labels. The relay rewrites every label into the listener's, holds a remark until the
listener has scored the cups that it names, and holds replies behind their questions. At the end it
reveals the coffees and shows who disagreed, with each other or with themselves on a duplicate.
Cups get a single score, or are marked on a cupping form.

## Running it

    stet build
    HOST_TOKENS=hana:change-me-0123456789 tmp/main --listen 127.0.0.1:7000

`HOST_TOKENS` lists the people who may host, as `name:token,name:token`. Tastings are saved in the
folder that `DATA` names, or else in `data`. The protocol is lines of UTF-8 over TCP, so
`nc 127.0.0.1 7000` is a client. It isn't encrypted, so between countries use a tunnel or a TLS proxy.
Once this build has started a tasting, a build from before names kept their spelling refuses the data.
Once a tasting has a form, so does a build from before forms.

## A tasting

The host knows the coffees, and so doesn't taste. Pouring one twice makes a hidden duplicate, and
the reply says how many cups each coffee has. The host gives each taster a key, and each table's
sheet to whoever fills its cups. Your keys and labels will differ from these.

    > HOST change-me-0123456789
    OK host hana
    > POUR spring Huila washed | Guji natural | Huila washed
    OK 2
    COFFEE 2 Huila washed
    COFFEE 1 Guji natural
    > SEAT spring oslo ann
    OK 5b1f0c6e9a7d4e28b3c1f6a09d8e7c42
    > SEAT spring neiva bo
    OK c07a9e3d51b84f66a2d0e8b7413c95fa
    > SHEET spring oslo
    OK 3
    POUR 1A6 Huila washed
    POUR 4K7 Guji natural
    POUR 9T3 Huila washed

Ann's 4K7 is Bo's 2R8, and he hears about it only once he has scored it:

    Ann, in Oslo                              Bo, in Neiva
    > JOIN 5b1f0c6e9a7d4e28b3c1f6a09d8e7c42   > JOIN c07a9e3d51b84f66a2d0e8b7413c95fa
    OK taster ann oslo                        OK taster bo neiva
    > SCORE 4K7 88
    OK
    > SAY Jasmine in 4K7?
    OK
    REMARK 1 ann: Jasmine in 4K7?
                                              > SCORE 2R8 84.5
                                              OK
                                              REMARK 1 ann: Jasmine in 2R8?
                                              > REPLY 1 More like ferment
                                              OK
    REMARK 2 bo re 1: More like ferment       REMARK 2 bo re 1: More like ferment
                                              > SCORE 2R8 88
                                              ERR locked that score has unlocked a remark, …

When they've scored the rest, the host sends `REVEAL spring`, and Ann gets this. Scores 2 or more
points apart count as a disagreement, and the widest come first.

    REVEALED 5
    CUP 4K7 disagreed by 3.50 (ann 88.00, bo 84.50) Guji natural
    CUP 9T3 disagreed by 3.00 (ann 80.00, bo 83.00) Huila washed
    CUP 1A6 agreed within 0.50 (ann 83.50, bo 83.00) Huila washed
    DUPLICATE ann disagreed by 3.50 (1A6 83.50, 9T3 80.00) Huila washed
    DUPLICATE bo agreed within 0.00 (1A6 83.00, 9T3 83.00) Huila washed

## With a cupping form

Before seating anyone, the host can send a form, such as
`FORM spring Aroma 30 50 | Acidity 30 50 | defects -20 0`. Tasters then mark each cup in as many
passes as they like. It's unscored until it has every mark, and then its score is their sum.

    > MARK 4K7 aroma 44 acidity 44
    OK
    > MARKS 4K7
    OK 3
    MARK Aroma 44.00
    MARK Acidity 44.00
    MARK defects unmarked
    > MARK 4K7 defects 0
    OK
    REMARK 1 bo: 4K7 is sour

After the reveal, `SUMMARY` says which coffee did best, and why the tasters disagreed:

    OK 6
    RANK 1 86.75 (oslo 88.00, neiva 85.50) Guji natural
    RANK 2 84.00 (oslo 83.50, neiva 84.50) Huila washed
    LEAN ann +0.08 (Aroma -0.17, Acidity -0.42, defects +0.67)
    LEAN bo -0.08 (Aroma +0.17, Acidity +0.42, defects -0.67)
    GAP 4K7 defects 4.00 (ann 0.00, bo -4.00) Guji natural
    GAP 1A6 Aroma 1.00 (ann 41.00, bo 42.00) Huila washed

- `RANK` has the mean of all the scores on a coffee's cups, and each table's mean or `unscored`.
  Coffees whose means show the same share a rank, and come in the order first poured.
- `LEAN` has how far a taster was above each cup's mean, which includes their own score, on average
  over the cups that someone else scored too.
- `GAP` has the attribute on which a cup's marks are furthest apart, or the first on the form in a
  tie. Cups are in the report's order, and those on which no marks differ are left out.

Only scored cups count. Figures are worked out exactly, and shown with halves rounded away from zero.
With no form, the summary has just the ranks and the overall leans.

## Two cups that were mixed up

A taster who has entered one cup's score or marks under another's label sends `SWAP 1A6 4K7`. That
exchanges all that they've entered for the two cups, and what's missing too, so a score can be moved
to an untouched cup. Labels, coffees and remarks stay as they are.

A cup that gets a score this way releases its remarks, as it would by `SCORE`. A swap can't change
what's final, so it's refused once either cup has unlocked a remark for that taster, and after the
reveal, unless it would change nothing.

**A second swap undoes the first.** If you get no reply, or `ERR unsure`, check your cups before you
send it again: use `CUPS`, and with a form `MARKS` too. Wait a little first, since a swap that got no
reply may still be on its way to the disk.

## Namesakes and lost keys

No two tasters in a tasting have the same name. Seating one that's in use changes nothing, and gets
`ERR taken` if it's at that table, or `ERR seated` if it's at another. So give a second José another
name, such as `José-Luis`. To replace the first one's key, send `SEAT spring Neiva José again`. That
never seats anyone: it gets `ERR missing` if nobody has the name, and `ERR seated` at the wrong table.

No new taster or table can be called `again`, in any spelling, though a tasting, an attribute or a
coffee can. So `SEAT spring José again`, which leaves out the table, gets `ERR usage` and changes
nothing. A taster or a table that an earlier build saved as `again` stays, and its keys can be replaced,
as in `SEAT spring José again again`. Nobody new can be seated at such a table.

**If `SEAT` gets no reply,** or `ERR unsure`, wait a little and send the same line. If that gets
`ERR taken`, either the first one was saved or the name was already someone else's. Add `again` only if
you haven't given anyone a key under that name, since the new key opens their seat and cuts them off.
A line that already had `again` can simply be repeated, and only the last key works.

## The protocol

The first line signs in, and the connection is closed if it doesn't. Each command gets `OK …`, or
`ERR word advice` (src/rejection.stet has most of the words). A listing is `OK n` and then n lines.
Commands, labels and names may be in either case, and blank lines are ignored. A name is shown as the
host first typed it.

Wherever names or coffees are compared, i, I, ı and İ are one letter, and invisible characters and
accents on Greek letters are ignored. So `Yıldız` is `YILDIZ`, and `Νίκος` is `ΝΙΚΟΣ`. Other accents,
widths and similar letters still count, so `José` and `Jose` are two names, and so are `Bo` and `Ｂｏ`.
The only invisible characters that a new name may have are joiners, inside a word in a script that
uses them, such as Persian or Devanagari.

If an earlier build saved two names that now count as the same, both stay, and each is reached by its
own spelling. Once one of two such tastings is deleted, its spelling means the other, so if that
`DELETE` gets no reply, check `LIST` before you send it again.

| A host sends | To |
|-|-|
| `HOST token` | sign in |
| `POUR tasting coffee \| coffee \| …` | start a tasting, and list `COFFEE cups name` for each different coffee, in the order first given |
| `FORM tasting attribute low high \| …` | set the form, or replace it until someone is seated |
| `FORM tasting` | list `ATTRIBUTE name low high` for each attribute, if there's a form |
| `SEAT tasting table taster` | seat a new taster, and get their key |
| `SEAT tasting table taster again` | get a new key for someone who's seated, even after the reveal. Their old one stops working |
| `SHEET tasting table` | list which coffee goes in each of a table's cups |
| `WHO tasting` | list the tasters, and how many cups each has scored |
| `REVEAL tasting [anyway]` | end the scoring and reveal. With `anyway`, cups may be unscored |
| `REPORT tasting`, `SUMMARY tasting` | list the results or the summary, with each cup's labels at all the tables |
| `LIST`, `DELETE tasting` | list their tastings, or delete one |

| A taster sends | To |
|-|-|
| `JOIN key [n]` | sign in, and get their remarks so far, or those after number n |
| `CUPS` | list their labels and scores |
| `SCORE label points` | with no form, score a cup from 0 to 100, with up to two decimals |
| `FORM` | list the form, as the host does |
| `MARK label attribute points …` | with a form, set or change any of a cup's marks, all or none |
| `MARKS label` | list their own marks on a cup |
| `SWAP label label` | exchange their scores, or all their marks, on two cups |
| `SAY text`, `REPLY n text` | make a remark, or reply to the one that they got as number n |
| `WHO`, `REPORT`, `SUMMARY` | list the tasters, or after the reveal the results or the summary |

A form has 1 to 12 attributes, which are named as tasters are. Bounds and marks are written as scores
are, but may be negative. Each bound is from -100 to 100, the lows total at least 0, and the highs at
most 100. Whenever a score is final, so is each of its marks. No number may have an exponent, so a
label such as `1E2` is never taken for one.

Between replies a taster is sent `REMARK n name: text` or `REMARK n name re m: text`, their own
remarks included, and `REVEALED n` with n lines. Each taster's remarks are numbered as they arrive,
so no gap shows that one is being withheld. If their key stops working, they get `ERR denied`, and
the connection is closed.

A label is a digit, a letter and a digit, and needs no marker. A remark is refused if it has one
that isn't on the speaker's table, one inside a word, as in `cup4K7`, or a look-alike, such as one
with a Cyrillic letter, Arabic digits or an invisible character. It gets `ERR spaced` if it has one
of the speaker's own labels with spaces or hyphens inside, as in `4 K 7` or `4K-7`, unless an ASCII
letter or digit touches either end. So `2 a 3` is ordinary talk, except at a table that has 2A3.

In a look-alike, whatever Unicode counts as a digit stands for that digit, as in `❸A❻` or `፫A፮`. A
circled, boxed or small-capital Latin letter stands for that letter, as in `3ᴀ6`.

The relay guesses at no other slips. These go to everyone at once, as "the second cup is sour" does:
a letter in a digit's place (`OE5` for `0E5`, or `ЗA6`), a letter from a script other than Cyrillic or
Greek (`3あ6`), `4.K.7`, and a label that's both spaced and a look-alike.

`OK` means that a change is on disk, and `ERR down` that it wasn't saved. After `ERR unsure` or no
reply, it's safe to send the command again, except that a remark might then be said twice, and a swap
undone. For `SEAT` and `DELETE`, see above.

A host can keep 100 tastings, each with 32 cups a table, 16 tasters and 2,000 remarks. A remark can
have 1,000 bytes and 64 labels. At all of those limits, saving a remark takes about 25 ms.

## How sure it is

The proofs follow a score, a mark or a remark from when it reaches the saved data (state.stet) until
its line is handed to a connection. They don't rule out a crash or a hang, and they trust the library
that stores the data. A *sample* below is one entry in the host's `POUR`, of which each table has a cup.

The proved rules rely on these, which are only tested:
- Signing in, reading commands and passing them on, and sending each connection just its own lines.
- That every label that's dealt has the form that's looked for in remarks.
- That `SHEET` gives the right coffee for each label, and that `CUPS`, `MARKS`, `WHO`, `FORM` and
  `POUR` list the right things.
- That a score, mark, swap or remark that the rules accept isn't refused on its way to being saved.
- Which spellings count as the same name or the same coffee, and which of two saved names that now
  count as the same is the one that a command reaches.
- That what was confirmed survives a crash, and that a crash leaves no change half done.

**Proved, of each taster's inbox,** which holds the remarks released to them (tasting.stet):
- It never has a remark naming a cup that its taster hasn't scored, a reply ahead of its question,
  or the same remark twice.
- A remark waits only for one of its cups or for its question, so whoever has scored every cup has
  every remark.
- A remark is recorded as being about the samples that the speaker's labels stand for, and is given
  the listener's labels for those same samples. A reply keeps its question in the same way.
- With no form, any cup on a taster's table can be scored until a remark about it is in their inbox,
  or until the reveal. Nothing but scoring, marking and swapping gives a cup a score.

**Proved, of marks** (form.stet, tasting.stet):
- With a form, a cup has a score exactly when it has every mark. Each mark is within its bounds, and
  the score is their sum. So no inbox has a remark about a cup that's only partly marked.
- `MARK` sets all the marks that were sent and changes no others, or changes nothing.
- Marks that are within bounds, each for a different attribute on the form, are accepted until the
  cup is final, and after that if they change nothing. A cup is *final* for a taster once a remark
  about it is in their inbox, or after the reveal.
- A new form has no name twice, and any full set of marks on a form adds up to between 0 and 100. That
  a good form is accepted is only tested.

**Proved, of swaps** (tasting.stet):
- A swap exchanges the two cups' scores and marks, missing ones included, or changes nothing. The
  taster ends with the same scores and sets of marks that they began with.
- It changes no other cup's scores or marks, and nobody else's.
- It's refused only for a label that isn't the taster's, or because it would change what's final.
  Refusing the same label twice is only tested.

**Proved, of seats and keys** (protocol.stet, tasting.stet, state.stet, host.stet):
- A line with `again` anywhere after the tasting's name is never read as a new seat. One is read as a
  new key only if it's a `SEAT` with the tasting, the table, the taster and then `again`.
- `SEAT` without `again` adds a new seat or none, and leaves every key that worked as it was. That's
  proved from an empty store on.
- With `again`, it changes no tasting, so it adds no taster or table, and it replaces only the key of
  a taster with that name at that table. No other command of a host's asks for a key to be replaced.
- Which refusal each gets, and that a good one is accepted, are only tested. So is finding the tasting.

**Proved, of the lines that a taster reads** (wording.stet, feed.stet):
- Every label is taken out of a remark, and nothing else is. It's refused there only if it's too
  long, has too many labels, has one inside a word, or has a look-alike. Spotting look-alikes, and
  turning full-width characters into ordinary ones, come first, and are only tested.
- The feed gives the inbox's remarks in order, skipping none. Each has the speaker's words, with the
  listener's labels in place of the speaker's.
- Every label in such a line is on a cup that the listener has scored, as long as no taster's name
  has a label in it. Nobody new is seated under such a name.

**Proved, of every change to the saved data,** including any command that's added later (state.stet):
- Until a tasting is deleted, its coffees stay the same, its labels, seats, remarks and inboxes are
  only added to, no remark's words change, and a reveal is never undone.
- A score or a mark never changes once a remark about its cup is in the taster's inbox, or after the
  reveal. The form, or the lack of one, never changes once someone is seated.
- No taster, table or tasting is added under another spelling of a name that's in use, and none has
  its spelling changed. That the typed spelling is shown is only tested.
- No new remark is saved if one of its speaker's labels is found spaced out in it. Finding them is
  only tested.
- Each remark's words are saved with a blank for each of its labels, and deleting a tasting removes
  its words and keys. That's proved from an empty store on, and isn't checked of one that's loaded.
  What's deleted can stay in the data folder's files for a day.

**Proved, of secrets before the reveal** (secrecy.stet):
- A taster's greeting, feed, replies and refusals are the same whatever the coffees, the duplicates
  and the others' points and marks are. That includes marks on cups that they haven't finished.
- The host's `SHEET`, `WHO`, `REPORT`, `SUMMARY` and listing of the form, and whether a form, `SEAT` or
  `REVEAL` is refused, are the same whatever the points, the marks and the talk are. The host's other
  replies are only tested.
- The results and the summary are refused to everyone.

It isn't proved that these are hidden from a taster: which cups the others have scored, in what order,
and whether a remark is waiting. It's proved that a new table gets none of another's labels, but it's
only tested that the deal is fair and that cups are listed by label, so that their order tells nothing.
Nothing covers how long a reply takes, or what people choose to say.
**The host is trusted with the keys:** one who signs in as a taster sees all that the taster would.

**Enforced by the compiler** (package.stet): only a taster's feed can ask state.stet for a remark's
words, and only a host's commands can ask it to reveal, delete, seat, replace a key or set the form.
That doesn't bind state.stet itself, so it's only tested that a taster's command never reveals the
coffees.

**Checked as it runs:** no table has the same label twice, and a new remark has as many labels as
its words have blanks. Every seating also checks that neither name is `again`, and given that check,
it's proved that no change to a saved tasting adds a taster or a table of that name. The store also
tests each tasting and wording against its type's claims when it loads one.

**Also only tested:** all that the report and the summary say, and that the results are sent once the
coffees are revealed.

**The tests:**
- compare all that the tasters and the host are sent with a plain model, which has a duplicate, late
  seats, namesakes, replaced keys, a `SEAT` with a word left out, names in any case, swaps, power cuts,
  the reveal, the report and the summary, with a form and without one. It has three cups and whole
  points. Deleting, replacing a form, the limits and other malformed commands have examples instead.
- check a lean's rounding against exact arithmetic, for up to 16 tasters and 32 cups.
- play one script twice with different secrets, and compare every byte that a taster or the host gets.
- put each invisible character, each of Unicode's digits and each styled character into a label, and
  each invisible character into a name.
- compare every letter with its capital, and send pairs of spellings through each command.
- give `again` as a table and as a taster, in every mix of cases and with each invisible character.
- put every label in the place of a score, a mark and a bound.
- put each direction mark everywhere in a command, and each control character in a remark.
- spread labels out with drawn spaces, hyphens and neighbors, and check which remarks are refused.
- race tasters against each other and the reveal, and fail the disk, the network and the power during
  a score, a cup's last marks, a swap, a remark, a new seat or key, the reveal and a deletion.

## The source

| In src/ | |
|-|-|
| tasting.stet | the rules of one tasting, and their claims |
| form.stet | a cupping form, and the marks on one cup |
| labels.stet, wording.stet | dealing labels, and finding and replacing them in text |
| report.stet, summary.stet | progress and results, and the summary |
| state.stet | the stored tables, the rules of every change, and the tasters' keys |
| protocol.stet, names.stet, rejection.stet | reading commands, and refusing them |
| host.stet, taster.stet, feed.stet | each side's commands, and what tasters are sent unasked |
| talk.stet, main.stet | one connection, and starting up |
| secrecy.stet | proofs that no reply depends on a secret |
| main.tests, host.tests, seating.tests, form.tests, marking.tests, swapping.tests, summary.tests, spacing.tests, model.tests, secrecy.tests | tests of the whole relay, which use clients.tests |
| state.tests | opens the stores in test/folded-names/, test/named-again/, test/no-form/ and test/twin-names/, which earlier builds saved |
