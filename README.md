# Does My Line Scan

A web page that checks the meter of Urdu couplets. You type a line in Roman letters. It asks how you say a doubtful syllable, if that would decide the meter, and then names the meter, carries it to the next line, and shows where a line stumbles. There's no server, and your poems stay in your browser.

It's written in Stet, whose pages are experimental. It has only been tried in Chromium.

    stet run --watch    # serves it at http://127.0.0.1:8080 (needs Node 22.15 or later)
    stet prove          # proves the claims
    stet test           # runs the tests, some of them in Chromium
    stet release        # writes the site to site/dist

## Using it

- **Check.** Type a line such as `dil-e naa-daaN tu-jhe hu-aa kyaa hai`, or paste a poem. Hyphens divide syllables, and a word that has none is divided for you. Answer any question, and accept the line. Later lines are then held to its meter. You can hear a line drummed out, and press a dotted tile to say how you speak it.
- **Recite** is a sheet to read from or print, with the rhythm marked over your words.
- **Meters** has 25 classical patterns, which you can change, delete or add to, and five allowances, which you can turn off.
- **How to type** explains the spelling.

## Nasals, ain and a final h

| Spelling | How it's read | But not in |
|-|-|-|
| A word that ends in -eNge, -eNgii, -uuNgaa or -uuNgii, even with its last vowel typed single | The syllable with the nasal is held or clipped, unless it's the word's first. | deNge |
| A marked nasal between a short vowel and g, gh, k or kh, within a word | It's a full n, or only through the nose. So raNg is long + short or long, and before a vowel it can be short too. | haNsii, muNh, maaNg |
| An ain that closes a syllable after a long vowel, where the word goes on with a consonant | The syllable is long + short or long, as in vaa'de. | she'r, vidaa', ma'luum |
| Subh, vajh and fath, also in a compound such as subh-e or subhdam | They end in two sounds, as sharh does. | mujh, dukh, subhaav |

These are rules of spelling, so they can allow a reading that a teacher wouldn't. The fuller reading is the usual one, and a line that needs a lighter one says so.

## The rules that it keeps

The rules are in site/src/rules, which has no vars or views. scansion.stet defines what it is to scan.

| Rule | What's proved |
|-|-|
| A line scans only when every syllable is accounted for. | It's said to scan just when some way of saying it fills a listed pattern from end to end, with each syllable placed by the pattern or by an allowance that's turned on, and that pattern fits the accepted lines too. Every such meter is named, and no other. |
| Only a deciding syllable is asked about. | A question is asked only if two ways of saying its syllable each leave some meter, and they don't leave the same ones. If there's such a syllable, one is asked about. An answer can't give a syllable a length that its spelling rules out. |
| The poem's meter fits all accepted lines. | While any line is accepted, some listed meter fits them all, whatever is typed, answered, removed or loaded. A line can be accepted just when it fits such a meter. A change to the list reopens nothing if one meter still fits them all. |
| Her words are never changed. | Opening, saving, accepting, answering and changing the meters leave each line's text as it was. Typing makes it just the text that's passed in. The pieces of a marked line on the reading sheet join up to that text. |
| A pattern that's missing from the list is never called wrong. | A line is said to stumble only against a meter that the poem's accepted lines have set, and an accepted line never is. |

**Only tested:**
- Reading Roman letters as syllables, and deciding which lengths each may have. The proofs take these as given, and assume that the reading ends. It's tested on over fifty well-known lines, which also test the 25 patterns, and each rule for nasals, ain and a final h is compared with plain respellings. One part of it is proved: a second reading of a nasal or an ain takes none of a syllable's plain lengths away. The lines and patterns were written from memory, and no Urdu prosodist has reviewed them.
- Where a repair is needed. On generated lines, mending just what's marked makes the line scan. Several repairs are often equally small, and one is shown.
- Which question comes first, and the meters that are listed under each answer.
- Which lines are reopened when a change to the list leaves no meter for them all: those that the best remaining meter doesn't fit. That's the one that fits most of them, and in a tie, most of those without subh, vajh or fath.
- Everything that's drawn, its wording, splitting a pasted poem into lines, Undo, and sharing between tabs. The drum's timing is tested, but not its sound.

## What it decides, and what it can't know

- It has no dictionary. It lets nearly any final vowel be clipped, even where a teacher would object, so it lists each syllable that a line needs clipped. A long vowel that's typed as a single `a` inside a word is read as short.
- A consonant that's hyphened off by itself gets a syllable of its own. So type `subh-e` and not `sub-h-e`, and at the end of a line `raNg` and not `raN-g`.
- A saved answer is a length. If the spelling rules that length out, as it does a short subh, the answer is dropped.
- If several meters fit and you aren't sure of an answer, you can accept the line anyway. The poem keeps them all until a later line decides.
- Changing an accepted line's words reopens it. A change to the list applies to every poem in the notebook, but the page only warns about the open one.
- A poem has one pattern, so the rubā‘ī, whose lines mix two, isn't in the list. A pattern has at most 48 places.

## Stet's parts

It uses the look, icons, tabs, menus, dialog, toasts, extra/data_table and extra/undo. It leaves extra/sortable, since lines keep the order that they were typed in, and a drag would split their couplets.
