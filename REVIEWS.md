# Reviews

## 2027-01-09, of d2b0653

Two bugs, both in which names count as the same. Nothing that was tried broke SPEC.md's four rules.

### Bugs, worst first

**1. A Turkish name in another case makes a second taster, table, tasting or attribute.**

    POUR s Huila | Guji
    SEAT s İzmir Yıldız        (she joins, and scores both cups)
    SEAT s İzmir YILDIZ
    WHO s

The second `SEAT` should replace her key, and `WHO` should list one taster. `YILDIZ` is how `Yıldız`
is written in capitals, and rule 9 in NOTES.md says that another case never makes a second taster.

`WHO` lists `Yıldız İzmir 2/2` and `YILDIZ İzmir 0/2`. The old key still works, the new one opens a
seat with no scores, and `REVEAL s` gets `ERR unfinished`. The extra seat can't be removed. Likewise:
- `SEAT s İZMİR Can` makes a second table, whose labels aren't on İzmir's cups, and `SHEET s izmir`
  gets `ERR missing`.
- `POUR Kış a` and `POUR KIŞ a` make two tastings.
- `FORM Kış Tatlılık 0 10 | TATLILIK 0 10` is `OK`, and should get `ERR form`.
- `POUR u Yıkanmış | YIKANMIŞ` lists two coffees, and should list one duplicate.

**2. An invisible joiner in a Persian or Indic name makes a second taster.**

    POUR s Huila
    SEAT s Tehran محمدرضا
    SEAT s Tehran محمد<U+200C>رضا

The two look the same, since د never joins the next letter, and people type the name both ways. The
second should get `ERR name`, as NOTES.md says that a new name can't have an invisible character, or
else replace the first one's key.

It's `OK`, and `WHO` lists two tasters whom nobody can tell apart. As in bug 1, the old key still works
and `REVEAL s` gets `ERR unfinished`. `अनिल` and `अ<U+200D>निल` make two tasters too. (src/names.tests
lets such names keep their joiners on purpose, which NOTES.md doesn't mention.)

### For the owner to decide

Each was tried. These aren't counted as bugs, but could hurt a user.

- **A typo can be final at once.** If a remark about 4K7 is waiting, `SCORE 4K7 8.5` for 85 locks, and
  both a new score and a `SWAP` get `ERR locked`. The taster can't know that one is waiting. So in a
  talkative tasting, `SWAP` often can't mend the mix-up that it's for. A mistaken swap can lock too.
- **Some mistyped labels go to everyone at once, untranslated:** `4.K.7`, `4_K_7`, `4–K–7`, `cup4 K7`,
  and a spaced one with a zero-width space. So do ones with a typographic hyphen (U+2010 or U+2011),
  which looks just like the `-` that's refused, or with the `ー` that a Japanese keyboard types for it.
- **A follow-up overtakes the remark that it follows.** After `SAY 4K7 is sour`, which waits,
  `SAY really, like vinegar` reaches everyone at once. A speaker who hasn't scored the cup can't use
  `REPLY` to hold it, since they haven't been sent their own remark.
- **A mistyped seat is there for good,** so the host needs `REVEAL … anyway`. That also ends scoring for
  any real taster who hasn't finished, and they never get the remarks that were waiting.
- **One taster can use all 2,000 remarks, and a host can read a taster's scores** by signing in with
  their key. The owner has already settled both.
- **A deleted tasting's talk stays in the data folder for a while.** It was still there after a clean
  stop. The store's manual says up to a day.
- **Meddling with the data folder can lose confirmed changes, with only a line in the log.** After
  `kill -9`, a store that was cut short opened with an older score, which was no longer locked. (After a
  clean stop, it's refused.) When the folder was swapped for a copy while in use, one more `SCORE` got
  `OK` and was gone after a restart. Those from a second later on got `ERR down`.

### What was tried, with no bug found

- 250 random tastings (50,000 steps, up to 32 cups and 14 tasters, with and without a form, duplicates,
  swaps, replies and kills), against a separate model of the feed, `CUPS`, `REPORT` and `SUMMARY`.
- 16 connections on 8 seats, racing through 40,000 swaps and 8 restarts. No mark or remark was lost.
- Strangers, another host with the same tasting name, replaced keys, and a tasting deleted and poured again.
- Odd numbers, control characters, look-alikes, ordinary talk about brewing, names in many scripts, and
  lines that were cut off, too long, pipelined, or half typed when a remark arrived.
- A second process, also through a link, damaged and missing files, and writes that fail for lack of room.
- Three tastings at every limit, with a listener who doesn't read. No remark took over 60 ms, a restart
  took 1 s, and memory peaked at 30 MB. The limit of 100 tastings was tried only with small ones.

### What's called proved

In a scratch copy, `stet prove` still passed with each of these slips, so README.md now says where its
proofs stop: labels dealt as `K47`, which no remark would be held for; `SHEET` naming the wrong coffee;
`CUPS` showing the wrong label; and a taster's swap revealing the coffees from inside state.stet.

## 2027-01-09, of f2b0f57

A second look at the same code, where the first didn't go. Two small bugs, both from unusual typing.
The two above are still open. Labels are dealt at random, so take it that Oslo has 3A6 and 1E2, and
that Ann and Cy are seated there and have scored nothing.

### Bugs, worst first

**1. Some look-alikes of a label reach a taster who hasn't scored the cup.** Ann sends each of these:

    SAY 3🅰️6 is sour      (the emoji, U+1F170 U+FE0F)
    SAY 3ᴀ6 is sour       (a small capital, U+1D00)
    SAY ❸A❻ is sour       (U+2778 and U+277B)
    SAY ፫A፮ is sour       (the Ethiopic digits 3 and 6)
    SAY ЗA6 is sour       (a Cyrillic Ze for the 3)
    SAY 3Aб is sour       (a Cyrillic be for the 6)

Each should get `ERR lookalike`, as `③A⑥` and `٣A٦` do. NOTES.md says that what would be a label but
for styled characters, another script's digits or a Cyrillic letter is refused. (README.md's exception
for `OE5` might be stretched to the last two, but not to the first four.)

Each is `OK`, and Cy gets it at once, untranslated, so he reads that 3A6 is sour before he scores it.

**2. Some labels are taken as scores.** Ann sends `SAY 3A6 is sour`, which waits. Cy means to swap two
cups, and types the wrong command:

    SCORE 3A6 1E2

That should get `ERR score`, as it does with 1,571 of the 1,600 labels. `1E2` is one of his cups, and
README.md gives a score as 0 to 100 with up to two decimals, and no exponent.

It's `OK`, and 3A6 is scored 100.00. He's sent Ann's remark, and then both `SCORE 3A6 85` and
`SWAP 3A6 1E2` get `ERR locked`. The other 28 labels do the same: `0E5` scores 0, and `8E1` 80. `MARK`
and `FORM` take them too.

### For the owner to decide

Each was tried. These aren't counted as bugs, but could hurt a user.

- **A namesake takes over a seat.** With two Josés at Neiva, the second `SEAT s Neiva José` gets the
  same `OK key` as a new seat. The first José is cut off. The second gets his scores, locked ones too,
  and remarks about cups that he hasn't tasted. Nothing tells the host that it was a replacement.
- **Arabic next to a label splits it on the screen.** Laid out by Unicode's rules (with FriBidi),
  `REMARK 1 علي: 5N1 is sour` shows the `5` beside the remark's number, and `N1` on the far side of the
  name. Any label that follows an Arabic word is split too. It's whole if the speaker types U+200E first.
- **A label typed with the keyboard left in another script goes to everyone at once,** unless that's
  Cyrillic or Greek. For 3A6, that's `3あ6`, `3ㅁ6`, `3ش6` or `3ש6`.
- **More pairs of names make two tasters:** `Νίκος` and `ΝΙΚΟΣ`, since Greek capitals drop their
  accents, `Bo` and `Ｂｏ`, and `علي` with an Arabic or a Persian last letter. Whoever mends the first
  review's bugs should decide these too.
- **Changing a host's name in `HOST_TOKENS`, even from `hana` to `Hana`, hides their tastings.** The
  tasters' keys go on working, but nobody can reveal or delete those tastings until it's changed back.
- **One taster's key can fill every connection,** and then the others and the host get `ERR busy`. A
  host who's already connected can end that by replacing the key.
- **A build from before names kept their spelling opens data in which this one has only seated people.**
  There, seating `Bo` again makes a second `bo`, who stays after upgrading. In the other direction, a
  taster whom the first build seated under a name that's now refused, such as `3в1`, can't get a new key.
- **With 100 tastings at every limit, a restart takes 39 s,** after a clean stop too. They need 400 MB of
  memory, and the data folder reached 1.3 GB. README.md gives none of those figures.
- **A line of only no-break or full-width spaces gets `ERR unknown`,** where a blank one gets no reply.

### What was tried, with no bug found

- 100 tastings at every limit (200,000 remarks), and then a kill. In each, a drawn taster's feed was
  whole and rightly translated. Revealing, summarizing and deleting one each took under 50 ms.
- 1,600 tasters connected and talking at once, and 1,584 rejoining full tastings without reading. Hosts
  and tastings whose names begin alike stayed apart, through a deletion too.
- Stores written by four earlier builds, after a kill and after a clean stop, and going back to each.
- 20 stops and kills during pipelined remarks, resuming with `JOIN key n`. No confirmed remark was lost,
  repeated or out of order.
- The real clock: signed-in connections were still open after 210 silent seconds, and half-typed lines
  and strangers were dropped after 60, with or without talk arriving.
- Every code point in a remark, CRLF, half-closed connections, lines that resemble HTTP, odd tokens, 60
  wrong tokens before a right one, and 400 silent strangers on a relay that had room for fewer.
- A 32 MB memory limit, filled. Remarks got `ERR down`, while a score, the reveal, a deletion and a
  restart still worked.
