# Reviews

## 2027-01-09, at 3215883

These lines are from the ticket "Move a couplet to another poem", and scan in Khafīf musaddas makhbūn:
- A: `dil-e naa-daaN tu-jhe hu-aa kyaa hai`
- B: `aakhir is dard ki dawa kya hai`
- C: `ham haiN mushtaaq aur vo bezaar`
- E: `ham ko un se vafaa kii hai ummiid`
- F: `jo nahiiN jaante vafaa kyaa hai`

**What I tried.** In Chromium: moves, the reading sheet on screen and in print, a phone's width, two tabs, full storage, the browser's own undo, double clicks, an input method, and poems of up to 1,200 lines. On the rules: some 40 well-known lines, respelled words (capitals, accents, punctuation), and 1,500 random sessions of up to 40 changes, which wrote odd text, answered, taught, switched, moved and asked for offers. Those sessions found no panic. I saw no claim broken. Two of the lines didn't scan because I wrote an ain with a dot, as in `ba.ad` and `ma.alūm`. The guide asks for an apostrophe, so I don't count that as a bug.

### Bugs, worst first

**1. Ctrl+Z puts words from one line into another, even in another poem, and saves them.**
- Input: accept A and B. In line 3, type `kuchh aur baat`, and delete it with Ctrl+A and Backspace. Choose line 1, and press Ctrl+Z.
- Right: line 1 is still A, and accepted. The words come back to line 3, or nothing happens. SPEC.md says "Her words are never changed", and she never typed these in line 1.
- Seen: line 1 becomes `dil-e naa-daaN tu-jhe hu-aa kyaa haikuchh aur baat`, loses its acceptance and stumbles. There's no notice, and it's so after a reload. The page's Undo button mends it until then.
- The same happens if line 1 is in another poem, and to B if she presses "Remove this line" and then Ctrl+Z. It happens to titles too: clear the title `Draft`, turn to Dil, click its title and press Ctrl+Z, and it's `DilDraft`. And if she selects A, pastes two lines over it and presses Ctrl+Z, A is glued to the end of the first, and the second stays.
- A page test shows it with `tab.press("ctrl+z")` under `stet test --browser`.

**2. The reading sheet runs two couplets together when the first has an empty second line.**
- Input: the ticket's case 3. Dil has A, B and C accepted, and she moves E and F to it, which gives A, B, C, an empty line, E and F. Open Recite.
- Right: three groups, A B, then C, then E F. The case says "On the reading sheet, E and F are one couplet", and Copy does part them so.
- Seen: A and B, a ◆, and then C, E and F as one evenly spaced block, on screen and in print. Someone reading aloud would take C and E for the couplet. The case's test passes all the same.
- It needs no move. Paste four lines and clear line 2, and the other three are one block.

**3. An ellipsis typed as three dots, with no space, makes one word of two, and gives the wrong meter.**
- Input: `ham haiN...mushtaaq aur vo bezaar`.
- Right: what C gets, as it does with `…` or with a space after the dots. In a new poem she's asked about haiN, and after A it scans in Khafīf musaddas makhbūn. README.md says that punctuation parts words, and nobody divides syllables with three dots.
- Seen: in a new poem, "It scans in Hazaj musaddas akhrab maqbūz", with no question. After A, it stumbles: "“haiN” in “haiN...mushtaaq” is long, where the pattern has short."
- Likewise `aakhir is dard ki...dawa kya hai` stumbles after A, and "Teach a word" lists `ki...dawa`. A dash typed as `--` does the same to C.

**4. In a word of capitals, RH is taken for one sound, so a sound line is told to mend.**
- Input: accept `YE AARZUU THII TUJHE GUL KE RUU-BA-RUU KARTE`, and type `ZABAAN-E GHAIR SE KYAA SHARH-E AARZUU KARTE`. They're from the page's own Atish example.
- Right: it scans in Mujtas musamman makhbūn mahzūf, as it does with `sharh` in small letters. README.md and "How to type" say that sharh ends in two sounds, and README.md has words of capitals read like any others, as with `DIN` and khv.
- Seen: it stumbles: "“SHARH” in “SHARH-E” is short, where the pattern has long." `TARH` loses a sound too, and `MARHAM`, `SARHAD` and `FARHAAD` are divided as MA-RHAM, with a short first syllable, where `marham` is mar-ham.

### For the owner to decide

I saw each of these. They're deliberate or could be, but could hurt a user.
- **A move ends the wait of lines that it didn't move.** Dil has A and B accepted. Turn off "A short for a long", which reopens A. Move a couplet to Dil from another poem, and turn the allowance on again. A stays open, though she never touched it, and the move's notice doesn't say so. README.md counts the move as an edit of both poems.
- **A couplet that's moved to a poem in another meter is reopened.** That's README.md's open question. The notice says so, but there's none when Redo does the same.
- **A deleted poem can be lost sooner than she's told.** The question names only closing and reloading. But it's gone for good once a second tab merely turns to another poem, even while "Undo brings it back" is showing. It's also gone after 200 more steps, a limit that README.md doesn't give.
- **Undo can't bring back a line that she has just typed over.** Type a line, select it all and hit a key. Undo gives an empty line, and Redo the one letter.
- **Pasting drops blank lines, and so can pair lines afresh.** Paste the text that Copy gives for the poem in bug 2, and C and E become couplet 2.
- **Mending just what's marked doesn't always do.** After A, `aakhir aaj dard ki dawa kya hai` has one mark, which asks for a long in place of aaj. With `kis` there it stumbles at khir, since only a word that begins with a vowel lets khir run on. The page says "Repairing what's marked would bring it into step".
- **Typing slows in a very long accepted poem.** A key took 0.1 s with 200 accepted lines, 0.5 s with 600, and 2 s with 1,200. That's far past a ghazal, but not a marsiya.

## 2027-01-09, a second look, at 31c54d3

The code is as it was above, and A and B are the same lines.

**What I tried.** All on the released site, in Chromium. About 120 well-known lines and respellings of them, and some 180 lines with one wrong word, to see where the mark falls. Answers through real keystrokes, editing and restoring meters, odd characters, blocked storage, printing in dark mode, high contrast, and a notebook of 500 poems and 500 taught words, where a key took 0.05 s and a change to the list up to 3.5 s. Also 40 random sessions of 160 steps on the page's own controls, which checked Undo, Redo, a reload and her words, and found nothing. I saw no panic, no lost words and no claim broken. The verses and their meters are from memory, so bugs 1, 3, 4 and 5 each give a near twin that the page does scan.

### Bugs, worst first

**1. The ye of jaayegaa and aayegii can't be short, so sound lines with these everyday verbs are told to mend.**
- Input: accept `itnaa mat chaaho use vo be-vafaa ho jaa-egaa`, and type `sar jhukaa-oge to patthar devtaa ho jaayegaa`. They're a couplet of Bashir Badr's.
- Right: it scans in Ramal musamman mahzūf, as it does with `jaaegaa` or `jaa-e-gaa`. That's the same word, and the y is a usual way to type it. Nothing in "How to type" says to leave it out.
- Seen: it stumbles: "“ye” in “jaayegaa” is long, where the pattern has short." `jaa-ye-gaa` does too, and "Is it only my spelling?" finds nothing.
- In a new poem, `vaqt achchhaa bhii aayegaa naasir` "isn't in the list", though with `aaegaa` it scans in Khafīf musaddas makhbūn.

**2. Correcting the next word drops her answer, and the line then scans by the reading that she ruled out.**
- Input: accept A, and type B. Press the tile khir, and choose "I say it kept apart". The line stumbles, as it should. Now change `is` to `us`: put the caret after its i, press Backspace, and type u.
- Right: her answer stays, and the line still stumbles, as it does if she selects the i and types u over it. README.md says that an edit "keeps her answers for the syllables before and after the part that it changed", and drops one only if the spelling rules its length out. Khir wasn't touched, and could be long throughout.
- Seen: the answer is gone, with no notice, and "It scans in Khafīf musaddas makhbūn", with khir "Run on". An answer of "run on" is lost by the same keys.

**3. The eN of jaa-eN can't go uncounted at a line's end, though the e of jaa-e can.**
- Input: accept A, and type Faraz's `is se pahle ki be-vafaa ho jaa-eN`, or its partner `kyuuN na ai dost ham judaa ho jaa-eN`.
- Right: each scans in Khafīf musaddas makhbūn with "A spare short at the end", as the first does with `jaa-e`. "How to type" says that most nasals add no length, and this isn't one of its exceptions.
- Seen: each stumbles: "“jaa” in “jaa-eN” is long, where the pattern has short." So does `jaayeN`, and there's no offer. As the word is the ghazal's refrain, this would hit every couplet.
- In a new poem, Ghalib's `dhotaa huuN jab maiN piine ko us siim-tan ke paa-oN` "isn't in the list", though with `paaNv` it scans.

**4. The o of koh is read as short in a compound, and the mark falls on another syllable.**
- Input: accept Iqbal's `huaa khema-zan kaarvaan-e-bahaar`, and type its partner, `iram ban gayaa daaman-e-kohsaar`.
- Right: it scans in Mutaqārib musamman mahzūf, as it does with `koh saar`. "How to type" says that o is "long already", and that a long vowel and a closing consonant make a long and a short. Neither it nor README.md makes an exception before h.
- Seen: it stumbles: "“saar” in “daaman-e-kohsaar” is long + short, where the pattern has short + long." The guide's remedies don't help, since `koh-saar` and `kōhsār` stumble too.
- In a new poem, Ghalib's `teshe baghair mar na sakaa kohkan asad` "isn't in the list", and nor is it with `koh-kan`.

**5. In capitals, AUR, TERE and DARIYAA are read differently from aur, tere and dariyaa.** This is like the first review's bug 4, but has no RH, so a cure for that may miss it.
- Input: accept `ye na thii hamaarii qismat ki visaal-e-yaar hotaa`, and type `KOII MERE DIL SE PUUCHHE TERE TIIR-E-NIIM-KASH KO`.
- Right: it scans in Ramal musamman mashkūl, as it does in small letters.
- Seen: it stumbles: "“TE” in “TERE” is long, where the pattern has short."
- After `bahut nikle mire armaan lekin phir bhii kam nikle`, the line `KAHAAÑ MAI-KHAANE KAA DARVAAZA GHAALIB AUR KAHAAÑ VAA'IZ` stumbles at AUR. After `baaziicha-e-atfaal hai duniyaa mire aage`, the line `GHISTAA HAI JABIIÑ KHAAK PE DARIYAA MIRE AAGE` stumbles twice, and DARIYAA has three syllables. Both scan in small letters.

**6. With high contrast on, the chosen line can't be read in the poem.**
- Input: open the page with forced colors, which I turned on by Chromium's emulation of `forced-colors: active`. Choose any line.
- Right: its words are as plain as the others'.
- Seen: they're white on cream in a light theme, and black on dark brown in a dark one. The field still shows them. Under Recite, it says "Say the highlighted syllables lightly", and none is highlighted.

### For the owner to decide

I saw each of these. They're deliberate or could be, but could hurt a user.
- **A hyphen between two whole words stops the first from being clipped.** `chupke chupke raat din aaNsuu bahaanaa yaad hai` scans, but with `chupke-chupke` it stumbles at ke. `rote-rote` keeps the page's own Mir line from scanning. Hyphens divide syllables, as the guide says, but doubled words are often typed so, and it doesn't warn of that.
- **The mark can be far from the slip.** After A and B, `yaa ilaahii gulaab maajraa kyaa hai` has gulaab where Ghalib has ye, but its one mark calls the last word, hai, a syllable too many. About one in ten of my one-word slips had no mark on that word or beside it. README.md promises only the fewest marks, and the page doesn't say that other repairs may do.
- **Shift+Enter at a line's end does nothing, so the next line is glued on.** Type A, press Shift+Enter and type on, and the line is `dil-e naa-daaN tu-jhe hu-aa kyaa haiaakhir is`.
- **"Restore the classical meters" drops her own name or pattern with no question or notice.** Rename Khafīf `Ustad ki bahr`, and give another meter a new pattern, which the list then calls "Your own pattern". Restore takes both away. Undo is the only way back.
- **Mīr's Hindi meter has no room for short, long, short in place of two longs,** which Mir uses. After `ulTii ho ga-iiN sab tadbiireN kuchh na davaa ne kaam kiyaa`, the line `bahut liye tasbiih phire ham pahnaa hai zunnaar bahut` stumbles twice in its first word. README.md names the rubā‘ī as left out, but not this.
