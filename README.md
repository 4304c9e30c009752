# Tasting Blind, Miles Apart

A chat relay for people who taste the same coffees in different places. Each table has its own
secret cup labels. The relay rewrites every label into the listener's, holds a remark until the
listener has scored the cups that it names, and holds replies behind their questions. At the end it
reveals the coffees and shows who disagreed, with each other or with themselves on a duplicate.

## Running it

    stet build
    HOST_TOKENS=hana:change-me-0123456789 tmp/main --listen 127.0.0.1:7000

`HOST_TOKENS` lists the people who may host, as `name:token,name:token`. Tastings are saved in the
folder that `DATA` names, or else in `data`. The protocol is lines of UTF-8 over TCP, so
`nc 127.0.0.1 7000` is a client. It isn't encrypted, so between countries use a tunnel or a TLS proxy.

## A tasting

The host knows the coffees, and so doesn't taste. Pouring one twice makes a hidden duplicate. The
host gives each taster a key, and each table's sheet to whoever fills its cups. Your keys and labels
will differ from these.

    > HOST change-me-0123456789
    OK host hana
    > POUR spring Huila washed | Guji natural | Huila washed
    OK
    > SEAT spring oslo ann
    OK 5b1f0c6e9a7d4e28b3c1f6a09d8e7c42
    > SEAT spring neiva bo
    OK c07a9e3d51b84f66a2d0e8b7413c95fa
    > SHEET spring oslo
    OK 3
    POUR 1A6 Huila washed
    POUR 4K7 Guji natural
    POUR 9T3 Huila washed

Ann's 4K7 is Bo's 2R8, and he hears about it only once he has scored it:

    Ann, in Oslo                              Bo, in Neiva
    > JOIN 5b1f0c6e9a7d4e28b3c1f6a09d8e7c42   > JOIN c07a9e3d51b84f66a2d0e8b7413c95fa
    OK taster ann oslo                        OK taster bo neiva
    > SCORE 4K7 88
    OK
    > SAY Jasmine in 4K7?
    OK
    REMARK 1 ann: Jasmine in 4K7?
                                              > SCORE 2R8 84.5
                                              OK
                                              REMARK 1 ann: Jasmine in 2R8?
                                              > REPLY 1 More like ferment
                                              OK
    REMARK 2 bo re 1: More like ferment       REMARK 2 bo re 1: More like ferment
                                              > SCORE 2R8 88
                                              ERR locked that score has unlocked a remark, …

When they've scored the rest, the host sends `REVEAL spring`, and Ann gets this. Scores 2 or more
points apart count as a disagreement, and the widest come first.

    REVEALED 5
    CUP 4K7 disagreed by 3.50 (ann 88.00, bo 84.50) Guji natural
    CUP 9T3 disagreed by 3.00 (ann 80.00, bo 83.00) Huila washed
    CUP 1A6 agreed within 0.50 (ann 83.50, bo 83.00) Huila washed
    DUPLICATE ann disagreed by 3.50 (1A6 83.50, 9T3 80.00) Huila washed
    DUPLICATE bo agreed within 0.00 (1A6 83.00, 9T3 83.00) Huila washed

## The protocol

The first line signs in, and the connection is closed if it doesn't. Each command gets `OK …`, or
`ERR word advice` (src/rejection.stet has most of the words). A listing is `OK n` and then n lines.
Commands and labels may be in either case, and blank lines are ignored.

| A host sends | To |
|-|-|
| `HOST token` | sign in |
| `POUR tasting coffee \| coffee \| …` | start a tasting |
| `SEAT tasting table taster` | get a taster's key. Seating them again replaces it |
| `SHEET tasting table` | list which coffee goes in each of a table's cups |
| `WHO tasting` | list the tasters, and how many cups each has scored |
| `REVEAL tasting [anyway]` | end the scoring and reveal. With `anyway`, cups may be unscored |
| `REPORT tasting` | list the results, with each cup's labels at all the tables |
| `LIST`, `DELETE tasting` | list their tastings, or delete one |

| A taster sends | To |
|-|-|
| `JOIN key [n]` | sign in, and get their remarks so far, or those after number n |
| `CUPS` | list their labels and scores |
| `SCORE label points` | score a cup from 0 to 100, with up to two decimals |
| `SAY text`, `REPLY n text` | make a remark, or reply to the one that they got as number n |
| `WHO`, `REPORT` | list the tasters, or after the reveal the results |

Between replies a taster is sent `REMARK n name: text` or `REMARK n name re m: text`, their own
remarks included, and `REVEALED n` with n lines. Each taster's remarks are numbered as they arrive,
so no gap shows that one is being withheld. If their key stops working, they get `ERR denied`, and
the connection is closed.

A label is a digit, a letter and a digit, and needs no marker. A remark is refused if it has one
that isn't on the speaker's table, or one inside a word, as in `cup4K7`. The relay only knows
labels, so it can't hold back "the second cup is sour".

`OK` means that a change is on disk, and `ERR down` that it wasn't saved. After `ERR unsure` or no
reply, it's safe to send the command again, except that a remark might then be said twice.

A host can keep 100 tastings, each with 32 cups a table, 16 tasters and 2,000 remarks. A remark can
have 1,000 bytes and 64 labels. At all of those limits, saving a remark takes about 25 ms.

## How sure it is

**Proved,** of the code in src/tasting.stet that decides what goes in each taster's inbox:
- An inbox never has a remark naming a cup that its taster hasn't scored, a reply ahead of its
  question, or the same remark twice.
- A remark waits only for one of its cups or for its question, so whoever has scored every cup has
  every remark.
- A remark is recorded as being about the samples that the speaker's labels stand for, and is given
  the listener's labels for those same samples. A reply keeps its question in the same way.
- Labels, seats, remarks and inboxes are only ever added to, for as long as the tasting exists.
- A score never changes once a remark about its cup is in the taster's inbox, or after the reveal.
  Until then, any cup on their table can be scored. Nothing but scoring gives anyone a score.

It's also proved that the results are refused until the reveal.

**Checked as it runs:** no table has the same label twice, and the stored words of a remark have no
label left in them.

**Only tested:** finding the labels in a remark and putting the new ones in, that a connection is
sent just its own inbox, that no other reply gives away a coffee or a score, signing in, the
report's figures, and that what was confirmed survives a crash. The tests compare the whole relay
with a plain model, race tasters against each other, and fail the disk and the power.

## The source

| In src/ | |
|-|-|
| tasting.stet | the rules of one tasting, and their claims |
| labels.stet, wording.stet | dealing labels, and finding and replacing them in text |
| report.stet | progress and results |
| state.stet | the stored tables, and the tasters' keys |
| protocol.stet, names.stet, rejection.stet | reading commands, and refusing them |
| host.stet, taster.stet, feed.stet | each side's commands, and what tasters are sent unasked |
| talk.stet, main.stet | one connection, and starting up |
