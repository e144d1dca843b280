# Reviews

## 2027-01-09, at 3215883

These lines are from the ticket "Move a couplet to another poem", and scan in Khafīf musaddas makhbūn:
- A: `dil-e naa-daaN tu-jhe hu-aa kyaa hai`
- B: `aakhir is dard ki dawa kya hai`
- C: `ham haiN mushtaaq aur vo bezaar`
- E: `ham ko un se vafaa kii hai ummiid`
- F: `jo nahiiN jaante vafaa kyaa hai`

**What I tried.** In Chromium: moves, the reading sheet on screen and in print, a phone's width, two tabs, full storage, the browser's own undo, double clicks, an input method, and poems of up to 1,200 lines. On the rules: some 40 well-known lines, respelled words (capitals, accents, punctuation), and 1,500 random sessions of up to 40 changes, which wrote odd text, answered, taught, switched, moved and asked for offers. Those sessions found no panic. I saw no claim broken. Two of the lines didn't scan because I wrote an ain with a dot, as in `ba.ad` and `ma.alūm`. The guide asks for an apostrophe, so I don't count that as a bug.

### Bugs, worst first

**1. Ctrl+Z puts words from one line into another, even in another poem, and saves them.**
- Input: accept A and B. In line 3, type `kuchh aur baat`, and delete it with Ctrl+A and Backspace. Choose line 1, and press Ctrl+Z.
- Right: line 1 is still A, and accepted. The words come back to line 3, or nothing happens. SPEC.md says "Her words are never changed", and she never typed these in line 1.
- Seen: line 1 becomes `dil-e naa-daaN tu-jhe hu-aa kyaa haikuchh aur baat`, loses its acceptance and stumbles. There's no notice, and it's so after a reload. The page's Undo button mends it until then.
- The same happens if line 1 is in another poem, and to B if she presses "Remove this line" and then Ctrl+Z. It happens to titles too: clear the title `Draft`, turn to Dil, click its title and press Ctrl+Z, and it's `DilDraft`. And if she selects A, pastes two lines over it and presses Ctrl+Z, A is glued to the end of the first, and the second stays.
- A page test shows it with `tab.press("ctrl+z")` under `stet test --browser`.

**2. The reading sheet runs two couplets together when the first has an empty second line.**
- Input: the ticket's case 3. Dil has A, B and C accepted, and she moves E and F to it, which gives A, B, C, an empty line, E and F. Open Recite.
- Right: three groups, A B, then C, then E F. The case says "On the reading sheet, E and F are one couplet", and Copy does part them so.
- Seen: A and B, a ◆, and then C, E and F as one evenly spaced block, on screen and in print. Someone reading aloud would take C and E for the couplet. The case's test passes all the same.
- It needs no move. Paste four lines and clear line 2, and the other three are one block.

**3. An ellipsis typed as three dots, with no space, makes one word of two, and gives the wrong meter.**
- Input: `ham haiN...mushtaaq aur vo bezaar`.
- Right: what C gets, as it does with `…` or with a space after the dots. In a new poem she's asked about haiN, and after A it scans in Khafīf musaddas makhbūn. README.md says that punctuation parts words, and nobody divides syllables with three dots.
- Seen: in a new poem, "It scans in Hazaj musaddas akhrab maqbūz", with no question. After A, it stumbles: "“haiN” in “haiN...mushtaaq” is long, where the pattern has short."
- Likewise `aakhir is dard ki...dawa kya hai` stumbles after A, and "Teach a word" lists `ki...dawa`. A dash typed as `--` does the same to C.

**4. In a word of capitals, RH is taken for one sound, so a sound line is told to mend.**
- Input: accept `YE AARZUU THII TUJHE GUL KE RUU-BA-RUU KARTE`, and type `ZABAAN-E GHAIR SE KYAA SHARH-E AARZUU KARTE`. They're from the page's own Atish example.
- Right: it scans in Mujtas musamman makhbūn mahzūf, as it does with `sharh` in small letters. README.md and "How to type" say that sharh ends in two sounds, and README.md has words of capitals read like any others, as with `DIN` and khv.
- Seen: it stumbles: "“SHARH” in “SHARH-E” is short, where the pattern has long." `TARH` loses a sound too, and `MARHAM`, `SARHAD` and `FARHAAD` are divided as MA-RHAM, with a short first syllable, where `marham` is mar-ham.

### For the owner to decide

I saw each of these. They're deliberate or could be, but could hurt a user.
- **A move ends the wait of lines that it didn't move.** Dil has A and B accepted. Turn off "A short for a long", which reopens A. Move a couplet to Dil from another poem, and turn the allowance on again. A stays open, though she never touched it, and the move's notice doesn't say so. README.md counts the move as an edit of both poems.
- **A couplet that's moved to a poem in another meter is reopened.** That's README.md's open question. The notice says so, but there's none when Redo does the same.
- **A deleted poem can be lost sooner than she's told.** The question names only closing and reloading. But it's gone for good once a second tab merely turns to another poem, even while "Undo brings it back" is showing. It's also gone after 200 more steps, a limit that README.md doesn't give.
- **Undo can't bring back a line that she has just typed over.** Type a line, select it all and hit a key. Undo gives an empty line, and Redo the one letter.
- **Pasting drops blank lines, and so can pair lines afresh.** Paste the text that Copy gives for the poem in bug 2, and C and E become couplet 2.
- **Mending just what's marked doesn't always do.** After A, `aakhir aaj dard ki dawa kya hai` has one mark, which asks for a long in place of aaj. With `kis` there it stumbles at khir, since only a word that begins with a vowel lets khir run on. The page says "Repairing what's marked would bring it into step".
- **Typing slows in a very long accepted poem.** A key took 0.1 s with 200 accepted lines, 0.5 s with 600, and 2 s with 1,200. That's far past a ghazal, but not a marsiya.
