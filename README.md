# Tasting Blind, Miles Apart

This is a chat relay for people who taste the same coffees in different places, such as a roaster in
Oslo and an exporter in Neiva. It lets them talk while they taste, without swaying each other.

Each table has its own secret labels on its cups. The relay rewrites every label in a remark into the
listener's label for the same sample. It holds a remark until the listener has scored the cups that it
names, and it holds a reply behind its question. Once a score has unlocked a remark, it can't be
changed. At the end, the relay reveals the coffees and shows who disagreed, with each other or with
themselves on a coffee that was poured twice.

## Starting the relay

    stet build
    HOST_TOKENS=hana:change-me-0123456789 tmp/main --listen 127.0.0.1:7000

`HOST_TOKENS` lists the people who may host, as `name:token,name:token`. Renaming a host there, even
only in case, hides their tastings until it's changed back. Tastings are saved in the folder that
`DATA` names, or else in `data`.

The relay speaks lines of UTF-8 over TCP, so `nc 127.0.0.1 7000` is a client. The lines aren't
encrypted, so between countries use a tunnel or a TLS proxy.

## Running a tasting

To follow this example, open one connection for each person. You have a minute to sign in on each.
Below, `>` marks a line that the person types, and `<` marks one that the relay sends them. Keys and
labels are drawn at random, and cups are listed in the order of their labels, so use your own.

**The host pours the coffees and seats the tasters.** Hana knows the coffees, and so doesn't taste.
She pours one of them twice to make a hidden duplicate, and the reply says how many cups each coffee has.

    Hana > HOST change-me-0123456789
    Hana < OK host hana
    Hana > POUR spring Huila washed | Guji natural | Huila washed
    Hana < OK 2
    Hana < COFFEE 2 Huila washed
    Hana < COFFEE 1 Guji natural
    Hana > SEAT spring Oslo Ann
    Hana < OK 5b1f0c6e9a7d4e28b3c1f6a09d8e7c42
    Hana > SEAT spring Neiva Bo
    Hana < OK c07a9e3d51b84f66a2d0e8b7413c95fa
    Hana > SHEET spring Oslo
    Hana < OK 3
    Hana < POUR 1A6 Huila washed
    Hana < POUR 4K7 Guji natural
    Hana < POUR 9T3 Huila washed
    Hana > SHEET spring Neiva
    Hana < OK 3
    Hana < POUR 2R8 Guji natural
    Hana < POUR 5D1 Huila washed
    Hana < POUR 7F4 Huila washed

She gives each taster their key, and each table's sheet to whoever fills its cups. No label is on two
tables. Tasters at one table share its labels, but each has their own scores, and waits for remarks by
them. The host is trusted with the keys. If she signed in with one, she would see all that its taster
sees, and they wouldn't be told.

**The tasters score and talk.** Ann's 4K7 is Bo's 2R8, and he hears about it only once he has scored it.

    Ann  > JOIN 5b1f0c6e9a7d4e28b3c1f6a09d8e7c42
    Ann  < OK taster Ann Oslo
    Bo   > JOIN c07a9e3d51b84f66a2d0e8b7413c95fa
    Bo   < OK taster Bo Neiva
    Ann  > SCORE 4K7 88
    Ann  < OK
    Ann  > SAY Jasmine in 4K7?
    Ann  < OK
    Ann  < REMARK 1 Ann: Jasmine in 4K7?
    Bo   > SCORE 2R8 84.5
    Bo   < OK
    Bo   < REMARK 1 Ann: Jasmine in 2R8?
    Bo   > REPLY 1 More like ferment
    Bo   < OK
    Bo   < REMARK 2 Bo re 1: More like ferment
    Ann  < REMARK 2 Bo re 1: More like ferment
    Bo   > SCORE 2R8 88
    Bo   < ERR locked that score has unlocked a remark, so it can't change

They go on to score their other cups.

    Ann  > SCORE 1A6 83.5
    Ann  < OK
    Ann  > SCORE 9T3 80
    Ann  < OK
    Bo   > SCORE 5D1 83
    Bo   < OK
    Bo   > SCORE 7F4 83
    Bo   < OK

**The host reveals the coffees** once every cup is scored. Each taster is sent the results in their own
labels, and only Ann's are shown here. Scores that are 2 or more points apart count as a disagreement,
and the widest come first.

    Hana > REVEAL spring
    Hana < OK
    Ann  < REVEALED 5
    Ann  < CUP 4K7 disagreed by 3.50 (Ann 88.00, Bo 84.50) Guji natural
    Ann  < CUP 9T3 disagreed by 3.00 (Ann 80.00, Bo 83.00) Huila washed
    Ann  < CUP 1A6 agreed within 0.50 (Ann 83.50, Bo 83.00) Huila washed
    Ann  < DUPLICATE Ann disagreed by 3.50 (1A6 83.50, 9T3 80.00) Huila washed
    Ann  < DUPLICATE Bo agreed within 0.00 (1A6 83.00, 9T3 83.00) Huila washed

## Tasting with a cupping form

Before seating anyone, the host can set a form, which gives each attribute its lowest and highest mark.
Here Hana starts a second tasting that has one.

    Hana > POUR autumn Huila washed | Guji natural
    Hana < OK 2
    Hana < COFFEE 1 Huila washed
    Hana < COFFEE 1 Guji natural
    Hana > FORM autumn Aroma 30 50 | Acidity 30 50 | defects -20 0
    Hana < OK
    Hana > SEAT autumn Lima Cy
    Hana < OK 9e4d27b0c6a1483f95d7e02b8c61f3a4
    Hana > SEAT autumn Lima Di
    Hana < OK 31c8f5a07be94d62a8f1c3d70e5b2946
    Hana > SHEET autumn Lima
    Hana < OK 2
    Hana < POUR 3B5 Huila washed
    Hana < POUR 8N2 Guji natural

The tasters mark each cup in as many passes as they like. A cup is unscored until it has every mark,
and then its score is their sum. So Di hears Cy's remark only when she gives her last mark on 8N2.

    Cy   > JOIN 9e4d27b0c6a1483f95d7e02b8c61f3a4
    Cy   < OK taster Cy Lima
    Cy   > MARK 3B5 aroma 42 acidity 43 defects 0
    Cy   < OK
    Cy   > MARK 8N2 aroma 44 acidity 45.5 defects -4
    Cy   < OK
    Cy   > SAY 8N2 is sour
    Cy   < OK
    Cy   < REMARK 1 Cy: 8N2 is sour
    Di   > JOIN 31c8f5a07be94d62a8f1c3d70e5b2946
    Di   < OK taster Di Lima
    Di   > MARK 3B5 aroma 41 acidity 42 defects 0
    Di   < OK
    Di   > MARK 8N2 aroma 44 acidity 44
    Di   < OK
    Di   > MARKS 8N2
    Di   < OK 3
    Di   < MARK Aroma 44.00
    Di   < MARK Acidity 44.00
    Di   < MARK defects unmarked
    Di   > MARK 8N2 defects 0
    Di   < OK
    Di   < REMARK 1 Cy: 8N2 is sour

The reveal sends each taster the results, as before. After it, `SUMMARY` says which coffee did best, and
why the tasters disagreed.

    Hana > REVEAL autumn
    Hana < OK
    Hana > SUMMARY autumn
    Hana < OK 6
    Hana < RANK 1 86.75 (Lima 86.75) Guji natural
    Hana < RANK 2 84.00 (Lima 84.00) Huila washed
    Hana < LEAN Cy -0.13 (Aroma +0.25, Acidity +0.63, defects -1.00)
    Hana < LEAN Di +0.13 (Aroma -0.25, Acidity -0.63, defects +1.00)
    Hana < GAP 8N2 defects 4.00 (Cy -4.00, Di 0.00) Guji natural
    Hana < GAP 3B5 Aroma 1.00 (Cy 42.00, Di 41.00) Huila washed

- `RANK` gives the mean of all the scores on a coffee's cups, and each table's mean or `unscored`.
  Coffees whose means show the same share a rank, and come in the order first poured.
- `LEAN` gives how far a taster was above each cup's mean, which includes their own score, on average
  over the cups that someone else scored too.
- `GAP` gives the attribute on which a cup's marks are furthest apart, or the first on the form in a
  tie. Cups are in the report's order, and those on which no marks differ are left out.

Only scored cups count. Figures are worked out exactly, and shown with halves rounded away from zero.
With no form, the summary has just the ranks and the overall leans.

## When something goes wrong

### Two cups were mixed up

A taster who has entered one cup's score or marks under another's label sends `SWAP 1A6 4K7`. That
exchanges all that they've entered for the two cups, and what's missing too, so a score can be moved
to an untouched cup. Labels, coffees and remarks stay as they are.

A swap can't change what's final. So it's refused once either cup has unlocked a remark for that
taster, and after the reveal, unless it would change nothing. A cup that gets a score by a swap releases
its remarks, as it would by `SCORE`. They lock it, and then it can't be swapped back.

### Two tasters have one name, or a key is lost

No two tasters in a tasting have the same name. Seating one that's in use changes nothing, and gets
`ERR taken` if it's at that table, or `ERR seated` if it's at another. So give a second José another
name, such as `José-Luis`.

To replace the first José's key, send `SEAT spring Neiva José again`. That never seats anyone: it gets
`ERR missing` if nobody has the name, and `ERR seated` at the wrong table.

No new taster or table can be called `again`, in any spelling, though a tasting, an attribute or a
coffee can. So `SEAT spring José again`, which leaves out the table, gets `ERR usage` and changes nothing.

### A command gets no reply

`OK` means that a change is on disk, and `ERR down` means that it wasn't saved. After `ERR unsure` or no
reply, it may have been saved, or may still be on its way to the disk. It's safe to send most commands
again, but these need care:

- **A remark** that's sent again might be said twice.
- **A second swap undoes the first.** Wait a little, and check your cups before you send it again. Use
  `CUPS`, and with a form `MARKS` too.
- **For `SEAT`,** wait a little and send the same line. If that gets `ERR taken`, either the first one was
  saved or the name was already someone else's. Add `again` only if you haven't given anyone a key under
  that name, since the new key opens their seat and cuts them off. A line that already had `again` can
  simply be repeated, and only the last key works.
- **`DELETE`** needs care only in one case, which is under "Data from other builds".

## The protocol

The first line signs in, and the connection is closed if it doesn't. Lines end in LF or CR LF, and after
signing in, blank ones are ignored. Each command gets `OK …` or `ERR word advice`, and src/rejection.stet
has most of the words. A listing is `OK n` and then n lines. Commands, labels and names may be in either case.

| A host sends | To |
|-|-|
| `HOST token` | sign in |
| `POUR tasting coffee \| coffee \| …` | start a tasting, and list `COFFEE cups name` for each different coffee, in the order first given |
| `FORM tasting attribute low high \| …` | set the form, or replace it until someone is seated |
| `FORM tasting` | list `ATTRIBUTE name low high` for each attribute, if there's a form |
| `SEAT tasting table taster` | seat a new taster, and get their key |
| `SEAT tasting table taster again` | get a new key for someone who's seated, even after the reveal. Their old one stops working |
| `SHEET tasting table` | list which coffee goes in each of a table's cups |
| `WHO tasting` | list the tasters, and how many cups each has scored |
| `REVEAL tasting [anyway]` | end the scoring and reveal. With `anyway`, cups may be unscored |
| `REPORT tasting`, `SUMMARY tasting` | list the results or the summary, with each cup's labels at all the tables |
| `LIST`, `DELETE tasting` | list their tastings, or delete one |

| A taster sends | To |
|-|-|
| `JOIN key [n]` | sign in, and get their remarks so far, or those after number n |
| `CUPS` | list their labels and scores |
| `SCORE label points` | with no form, score a cup from 0 to 100, with up to two decimals |
| `FORM` | list the form, as the host does |
| `MARK label attribute points …` | with a form, set or change any of a cup's marks, all or none |
| `MARKS label` | list their own marks on a cup |
| `SWAP label label` | exchange their scores, or all their marks, on two cups |
| `SAY text`, `REPLY n text` | make a remark, or reply to the one that they got as number n |
| `WHO`, `REPORT`, `SUMMARY` | list the tasters, or after the reveal the results or the summary |

Between replies a taster is sent `REMARK n name: text` or `REMARK n name re m: text`, their own
remarks included, and `REVEALED n` with n lines. Each taster's remarks are numbered as they arrive,
so no gap shows that one is being withheld. If their key stops working, they get `ERR denied`, and
the connection is closed.

### Names

A name is shown as the host first typed it. Wherever names or coffees are compared, i, I, ı and İ are one
letter, and invisible characters and accents on Greek letters are ignored. So `Yıldız` is `YILDIZ`, and
`Νίκος` is `ΝΙΚΟΣ`. Other accents, widths and similar letters still count, so `José` and `Jose` are two
names, and so are `Bo` and `Ｂｏ`. The only invisible characters that a new name may have are joiners,
inside a word in a script that uses them, such as Persian or Devanagari.

### Forms and numbers

A form has 1 to 12 attributes, which are named as tasters are. Bounds and marks are written as scores
are, but may be negative. Each bound is from -100 to 100, the lows total at least 0, and the highs at
most 100. Whenever a score is final, so is each of its marks. No number may have an exponent, so a
label such as `1E2` is never taken for one.

### Labels in a remark

A label is a digit, a letter and a digit, and needs no marker. A remark is refused if it has one of these:

- A label that isn't on the speaker's table.
- A label inside a word, as in `cup4K7`.
- A look-alike, such as one with a Cyrillic letter, Arabic digits or an invisible character. Whatever
  Unicode counts as a digit stands for that digit, as in `❸A❻` or `፫A፮`. A circled, boxed or
  small-capital Latin letter stands for that letter, as in `3ᴀ6`.
- One of the speaker's own labels with spaces or hyphens inside, as in `4 K 7` or `4K-7`, unless an ASCII
  letter or digit touches either end. That gets `ERR spaced`. So `2 a 3` is ordinary talk, except at a
  table that has 2A3.

The relay guesses at no other slips. These go to everyone at once, as "the second cup is sour" does:
a letter in a digit's place (`OE5` for `0E5`, or `ЗA6`), a letter from a script other than Cyrillic or
Greek (`3あ6`), `4.K.7`, and a label that's both spaced and a look-alike.

A label that follows Arabic text can be split on a screen, unless U+200E (the left-to-right mark) is
typed before it.

## Limits

A host can keep 100 tastings, each with 32 cups a table, 16 tasters and 2,000 remarks. A remark can
have 1,000 bytes and 64 labels, a coffee 100 bytes, and a new name 40.

At all of those limits, saving a remark takes about 25 ms. With 100 tastings at every limit, a review
measured 39 s for a restart, 400 MB of memory and 1.3 GB on disk. What's deleted can stay in the data
folder's files for a day.

## Data from other builds

This only matters if another build of the relay has used, or will use, the same data folder.

Tastings that an earlier build saved still open, but they may have names that couldn't be given now:

- If two saved names now count as the same, both stay, and each is reached by its own spelling. Once
  one of two such tastings is deleted, its spelling means the other. So if that `DELETE` gets no reply,
  check `LIST` before you send it again.
- A taster or a table that was saved as `again` stays, and its keys can be replaced, as in
  `SEAT spring José again again`. Nobody new can be seated at such a table.

Going back to an earlier build can seat a name twice, and it may not work at all. Once this build has
started a tasting, a build from before names kept their spelling refuses the data. Once a tasting has
a form, so does a build from before forms.

## What is proved

`stet prove` proves the rules below for every input. The proofs follow a score, a mark or a remark from
when it reaches the saved data (state.stet) until its line is handed to a connection. They don't rule out
a crash or a hang, they trust the library that stores the data, and they rely on the jobs under "What is
only tested".

A *sample* is one entry in the host's `POUR`, of which each table has a cup. A taster's *inbox* holds the
remarks that have been released to them. A cup is *final* for a taster once a remark about it is in their
inbox, or after the reveal.

### Remarks and scores (tasting.stet)

- An inbox never has a remark naming a cup that its taster hasn't scored, a reply ahead of its question,
  or the same remark twice.
- A remark waits only for one of its cups or for its question, so whoever has scored every cup has
  every remark.
- A remark is recorded as being about the samples that the speaker's labels stand for, and is given
  the listener's labels for those same samples. A reply keeps its question in the same way.
- With no form, any cup on a taster's table can be scored until it's final. Nothing but scoring, marking
  and swapping gives a cup a score.

### Marks (form.stet, tasting.stet)

- With a form, a cup has a score exactly when it has every mark. Each mark is within its bounds, and
  the score is their sum. So no inbox has a remark about a cup that's only partly marked.
- `MARK` sets all the marks that were sent and changes no others, or changes nothing.
- Marks that are within bounds, each for a different attribute on the form, are accepted until the
  cup is final, and after that if they change nothing.
- A new form has no name twice, and any full set of marks on a form adds up to between 0 and 100.

### Swaps (tasting.stet)

- A swap exchanges the two cups' scores and marks, missing ones included, or changes nothing. The
  taster ends with the same scores and sets of marks that they began with.
- It changes no other cup's scores or marks, and nobody else's.
- A swap of two different labels is refused only if one isn't the taster's, or because it would change
  what's final.

### Seats and keys (protocol.stet, tasting.stet, state.stet, host.stet)

- A line with `again` anywhere after the tasting's name is never read as a new seat. One is read as a
  new key only if it's a `SEAT` with the tasting, the table, the taster and then `again`.
- `SEAT` without `again` adds a new seat or none, and leaves every key that worked as it was. That's
  proved from an empty store on.
- With `again`, it changes no tasting, so it adds no taster or table, and it replaces only the key of
  a taster with that name at that table. No other command of a host's asks for a key to be replaced.
- A new table gets none of another's labels.

### The lines that a taster reads (wording.stet, feed.stet)

- Once its full-width letters and digits have been made ordinary, every label is taken out of a remark,
  and nothing else is. It's refused there only if it's too long, has too many labels, has one inside a
  word, or is found to have a look-alike.
- A taster's feed gives the inbox's remarks in order, skipping none. Each has the speaker's words, with
  the listener's labels in place of the speaker's.
- Every label in such a line is on a cup that the listener has scored, as long as no taster's name
  has a label in it. Nobody new is seated under such a name.

### Every change to the saved data (state.stet)

These also cover any command that's added later.

- Until a tasting is deleted, its coffees stay the same, its labels, seats, remarks and inboxes are
  only added to, no remark's words change, and a reveal is never undone.
- A score or a mark never changes once its cup is final. The form, or the lack of one, never changes
  once someone is seated.
- No taster, table or tasting is added under another spelling of a name that's in use, and none has
  its spelling changed.
- No new remark is saved if one of its speaker's labels is found spaced out in it.
- Each remark's words are saved with a blank for each of its labels, and deleting a tasting removes
  its words and keys. That's proved from an empty store on, and isn't checked of one that's loaded.

### Secrets before the reveal (secrecy.stet)

- A taster's greeting, feed, replies and refusals are the same whatever the coffees, the duplicates
  and the others' points and marks are. That includes marks on cups that they haven't finished.
- The host's `SHEET`, `WHO`, `REPORT`, `SUMMARY` and listing of the form, and whether a form, `SEAT` or
  `REVEAL` is refused, are the same whatever the points, the marks and the talk are.
- The results and the summary are refused to everyone.

It isn't proved that a taster can't tell which cups the others have scored, in what order, or whether
a remark is waiting. Nothing covers how long a reply takes, what people choose to say, or a host who
signs in with a taster's key.

### Rules that are enforced in other ways

The compiler enforces the limits in package.stet. Outside state.stet, only a taster's feed can ask for a
remark's words, and only a host's commands can ask to reveal, delete, seat, replace a key or set the form.

The relay checks as it runs that no table has the same label twice, and that a new remark has as many
labels as its words have blanks. Every seating also checks that neither name is `again`. Given that
check, it's proved that no change to a saved tasting adds a taster or a table of that name. The store
also checks each tasting and wording against its type's claims when it loads one.

## What is only tested

- **Connections.** Signing in, reading commands and passing them on, and sending each connection just
  its own lines are only tested.
- **Saving.** It's only tested that what was confirmed survives a crash, and that a crash leaves no change
  half done. The same goes for a score, mark, swap or remark that the rules accept not being refused on
  its way to being saved.
- **Names.** It's only tested which spellings count as the same name, as the same coffee or as `again`,
  and which of two saved names that now count as the same is the one that a command reaches. Finding a
  host's tasting, and showing the spelling that was typed, are only tested too.
- **Dealing labels.** It's only tested that every label that's dealt has the form that's looked for in
  remarks, that the deal is fair, and that cups are listed by label, so that their order tells nothing.
- **Mistyped labels.** Spotting look-alikes, finding spaced labels, and making full-width characters
  ordinary are only tested.
- **Accepting and refusing.** It's only tested that a good form or `SEAT` is accepted, which refusal a
  bad `SEAT` gets, and that a swap of one label with itself is refused.
- **Listings.** It's only tested that `SHEET` gives the right coffee for each label, and that `CUPS`,
  `MARKS`, `WHO`, `FORM` and `POUR` list the right things.
- **The reveal.** All that the report and the summary say is only tested, and so is sending the results
  once the coffees are revealed. Since package.stet doesn't bind state.stet itself, it's also only tested
  that a taster's command never reveals the coffees.
- **Secrets from the host.** For the host's replies that aren't named above, it's only tested that they
  show nothing of the points, the marks or the talk.

`stet test --thorough --scripts` runs the tests. Besides trying examples, they do the following.

- They compare all that the tasters and the host are sent with a plain model, with a form and without
  one. The model has a duplicate, late seats, namesakes, replaced keys, a `SEAT` with a word left out,
  names in any case, swaps, power cuts, the reveal, the report and the summary. It has three cups and
  whole points. Deleting, replacing a form, the limits and other malformed commands have only examples.
- They play one script twice with different secrets, and compare every byte that a taster or the host gets.
- They race tasters against each other and the reveal. They fail the disk, the network and the power
  during a score, a cup's last marks, a swap, a remark, a new seat or key, the reveal and a deletion.
- They put each invisible character, each of Unicode's digits and each styled character into a label.
  They spread labels out with drawn spaces, hyphens and neighbors, and check which remarks are refused.
- They put each invisible character into a name, compare every letter with its capital, and send pairs
  of spellings through each command. They give `again` as a table and as a taster, in every mix of cases
  and with each invisible character.
- They put every label in the place of a score, a mark and a bound, each direction mark everywhere in a
  command, and each control character in a remark.
- They check a lean's rounding against exact arithmetic, for up to 16 tasters and 32 cups.

## The source

| In src/ | What it has |
|-|-|
| tasting.stet | the rules of one tasting, and their claims |
| form.stet | a cupping form, and the marks on one cup |
| names.stet | the forms of a name, the rules for a new one, and coffees |
| labels.stet | what a label is, and dealing a table's sheet |
| wording.stet, lookalikes.stet | finding and replacing the labels in a remark, and spotting look-alikes |
| report.stet, summary.stet | progress and results, and the summary |
| state.stet | the stored tables, the rules of every change, and the tasters' keys |
| protocol.stet, rejection.stet | reading commands, and refusing them |
| host.stet, taster.stet, feed.stet | each side's commands, and what tasters are sent unasked |
| talk.stet, main.stet | one connection, and starting up |
| secrecy.stet | proofs that no reply depends on a secret |

A .tests file beside a module calls that module directly, and characters.tests lists Unicode characters
for the others. The tests in src/scenes/ talk to the whole relay, with the helpers in clients.tests.

| In src/scenes/ | What it tests |
|-|-|
| connections.tests | signing in, reading lines, timeouts and shutting down |
| pouring.tests | starting, listing and deleting tastings, and keeping each host's apart |
| naming.tests | which spellings are one name or one coffee, and what a new name can't have |
| seating.tests | tables, seats, keys and the word `again` |
| scoring.tests, swapping.tests | scores, and swaps |
| forms.tests, marking.tests | setting a form, and marking cups on it |
| remarks.tests | when and how remarks and replies arrive |
| mistyping.tests | look-alikes and spaced labels in a remark |
| revealing.tests, summary.tests | the reveal and the report, and the summary |
| old_stores.tests | the stores in test/'s folders, which earlier builds saved |
| model.tests, secrecy.tests | drawn runs of commands, against a plain model and with different secrets |

The script test/largest.stet runs the largest tasting on the built program.
