# Reviews

## 2027-01-09, of d2b0653

Two bugs, both in which names count as the same. Nothing that was tried broke SPEC.md's four rules.

### Bugs, worst first

**1. A Turkish name in another case makes a second taster, table, tasting or attribute.**

    POUR s Huila | Guji
    SEAT s İzmir Yıldız        (she joins, and scores both cups)
    SEAT s İzmir YILDIZ
    WHO s

The second `SEAT` should replace her key, and `WHO` should list one taster. `YILDIZ` is how `Yıldız`
is written in capitals, and rule 9 in NOTES.md says that another case never makes a second taster.

`WHO` lists `Yıldız İzmir 2/2` and `YILDIZ İzmir 0/2`. The old key still works, the new one opens a
seat with no scores, and `REVEAL s` gets `ERR unfinished`. The extra seat can't be removed. Likewise:
- `SEAT s İZMİR Can` makes a second table, whose labels aren't on İzmir's cups, and `SHEET s izmir`
  gets `ERR missing`.
- `POUR Kış a` and `POUR KIŞ a` make two tastings.
- `FORM Kış Tatlılık 0 10 | TATLILIK 0 10` is `OK`, and should get `ERR form`.
- `POUR u Yıkanmış | YIKANMIŞ` lists two coffees, and should list one duplicate.

**2. An invisible joiner in a Persian or Indic name makes a second taster.**

    POUR s Huila
    SEAT s Tehran محمدرضا
    SEAT s Tehran محمد<U+200C>رضا

The two look the same, since د never joins the next letter, and people type the name both ways. The
second should get `ERR name`, as NOTES.md says that a new name can't have an invisible character, or
else replace the first one's key.

It's `OK`, and `WHO` lists two tasters whom nobody can tell apart. As in bug 1, the old key still works
and `REVEAL s` gets `ERR unfinished`. `अनिल` and `अ<U+200D>निल` make two tasters too. (src/names.tests
lets such names keep their joiners on purpose, which NOTES.md doesn't mention.)

### For the owner to decide

Each was tried. These aren't counted as bugs, but could hurt a user.

- **A typo can be final at once.** If a remark about 4K7 is waiting, `SCORE 4K7 8.5` for 85 locks, and
  both a new score and a `SWAP` get `ERR locked`. The taster can't know that one is waiting. So in a
  talkative tasting, `SWAP` often can't mend the mix-up that it's for. A mistaken swap can lock too.
- **Some mistyped labels go to everyone at once, untranslated:** `4.K.7`, `4_K_7`, `4–K–7`, `cup4 K7`,
  and a spaced one with a zero-width space. So do ones with a typographic hyphen (U+2010 or U+2011),
  which looks just like the `-` that's refused, or with the `ー` that a Japanese keyboard types for it.
- **A follow-up overtakes the remark that it follows.** After `SAY 4K7 is sour`, which waits,
  `SAY really, like vinegar` reaches everyone at once. A speaker who hasn't scored the cup can't use
  `REPLY` to hold it, since they haven't been sent their own remark.
- **A mistyped seat is there for good,** so the host needs `REVEAL … anyway`. That also ends scoring for
  any real taster who hasn't finished, and they never get the remarks that were waiting.
- **One taster can use all 2,000 remarks, and a host can read a taster's scores** by signing in with
  their key. The owner has already settled both.
- **A deleted tasting's talk stays in the data folder for a while.** It was still there after a clean
  stop. The store's manual says up to a day.
- **Meddling with the data folder can lose confirmed changes, with only a line in the log.** After
  `kill -9`, a store that was cut short opened with an older score, which was no longer locked. (After a
  clean stop, it's refused.) When the folder was swapped for a copy while in use, one more `SCORE` got
  `OK` and was gone after a restart. Those from a second later on got `ERR down`.

### What was tried, with no bug found

- 250 random tastings (50,000 steps, up to 32 cups and 14 tasters, with and without a form, duplicates,
  swaps, replies and kills), against a separate model of the feed, `CUPS`, `REPORT` and `SUMMARY`.
- 16 connections on 8 seats, racing through 40,000 swaps and 8 restarts. No mark or remark was lost.
- Strangers, another host with the same tasting name, replaced keys, and a tasting deleted and poured again.
- Odd numbers, control characters, look-alikes, ordinary talk about brewing, names in many scripts, and
  lines that were cut off, too long, pipelined, or half typed when a remark arrived.
- A second process, also through a link, damaged and missing files, and writes that fail for lack of room.
- Three tastings at every limit, with a listener who doesn't read. No remark took over 60 ms, a restart
  took 1 s, and memory peaked at 30 MB. The limit of 100 tastings was tried only with small ones.

### What's called proved

In a scratch copy, `stet prove` still passed with each of these slips, so README.md now says where its
proofs stop: labels dealt as `K47`, which no remark would be held for; `SHEET` naming the wrong coffee;
`CUPS` showing the wrong label; and a taster's swap revealing the coffees from inside state.stet.
