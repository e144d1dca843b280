# Does My Line Scan

This web page checks the meter of your Urdu couplets before you read them out. You type a line in Roman letters, and it names the meter or shows where the line stumbles. There's no server, and your poems stay in your browser.

Urdu verse goes by the length of its syllables. A **short** syllable ends in a short a, i or u, as the qa of qalam does. A **long** one has a long vowel or ends in a consonant, as kaa and dil do. One such as yaar or dard counts as a long and then a short. Some are doubtful, because you can hold them long or clip them short.

A **meter** is a pattern of longs and shorts that every line of a poem follows. A line **scans** when its syllables fill a pattern in the page's list, perhaps with the help of an **allowance**, such as one long for two shorts. An **accepted line** is one that scans and that you've said you're happy with. Your accepted lines set the poem's meter, and a line that doesn't fit that meter **stumbles**.

## Check a couplet

You need Stet, and Node 22.15 or later. Run this in the project's folder, and open http://127.0.0.1:8080.

    stet run --watch

1. Press "Start a poem", and type `ham haiN mushtaaq aur vo bezaar`. A doubled vowel is long, and N marks a vowel that's said through the nose.
2. The page asks "How do you say “haiN”?", because that decides between two meters. Press "Clipped: short", and the line scans in Khafīf musaddas makhbūn.
3. Press "Accept this line", and type `aakhir is dard kii daaruu kyaa hai`. It stumbles in 1 place: "“daa” in “daaruu” is long, where the pattern has short."
4. Change `daaruu` to `davaa`, and it scans.

You did that under **Check**, where you can also paste a whole poem, or hear a line drummed out. **Recite** is a sheet to read from, copy or print, with the rhythm marked over your words. **My words** lists the words that you've taught the page, to change or forget. **Meters** has 25 classical patterns, which you can change, delete or add to, and five allowances, which you can turn off. **How to type** explains the spelling.

## What's proved, in short

Stet's prover has shown that these hold for every input:

- A line scans only when each syllable is accounted for by the pattern or an allowance.
- The poem's meter fits all its accepted lines.
- Your words are never changed, and what's saved comes back.
- A pattern that's missing from the list is never called wrong.

How your spelling is divided into syllables, and how long each may be, is only tested, so a misread line can get the wrong meter. What's drawn on the screen is only tested too, as is Undo. [The rules that always hold](#the-rules-that-always-hold) gives the full account, and [Limits](#limits) lists the known faults.

## The rules, by subject

### Spelling

The page has no dictionary, and goes by your letters alone. It can allow a reading that a teacher wouldn't, as it does in letting nearly any final vowel be clipped. The fuller reading is the usual one, so a line lists each syllable that it needs said more lightly.

- **Hyphens and dots** divide syllables, and a word that has none is divided for you. A piece with no vowel joins the piece before it, or at a word's start the one after. So `dar-d-e` is read as `dard-e`, and `raN-g` as `raNg`. Letters that you've parted stay two sounds, so `sat.h` is long + short.
- **A single a** inside a word is short, so double it for a long vowel.
- **A capital N** after a vowel is a nasal, except in a word of capitals, such as `DIN`. So is `.n` after a vowel or an h, so type `zeh-n` and not `zeh.n`.
- **A plain khv or khw** straight after a short vowel is two sounds, in capitals too, and divides between them, as in `likhvā.e`. Anywhere else, or printed ḳhv, it's one. So `qissa-khvaan` needs its hyphen.
- **An apostrophe** is an ain, unless it's one of a pair round a whole word, or round the part on one side of a link, as in `'Ghaalib'-e-khasta`. So use double quotes round a phrase, and in `"Ghaalib"-saahab`. The two ains of `'aalam-e-naz'` are lost unless a space follows the link.

These spellings have rules of their own:

| Spelling | How it's read | But not in |
|-|-|-|
| A word that ends in -eNge, -eNgii, -uuNgaa or -uuNgii, even with its last vowel typed single | The syllable with the nasal is held or clipped, unless it's the word's first. | deNge |
| Inside a word, a syllable that's just ye, straight after a long vowel | It's held or clipped, as the e of jaaegaa is. | dekhegaa, kiyegaa |
| A word's last eN, yeN or oN, after a syllable that ends in a long vowel, however the nasal is typed | Like the e of jaa-e, it can go uncounted at the line's end or at the pause, while that allowance is on. Unlike that e, it can also be clipped and drawn out. | raateN, hu-eN |
| A marked nasal between a short vowel and g, gh, k or kh, within a word | It's a full n, or only through the nose. So raNg is long + short or long, and before a vowel it can be short too. | haNsii, muNh, maaNg |
| An ain that closes a syllable after a long vowel, where the word goes on with a consonant | The syllable is long + short or long, as in vaa'de. | she'r, vidaa', ma'luum |
| Sharh, tarh, subh, vajh and fath, also in a compound such as subh-e or subhdam | They end in two sounds. | mujh, dukh, subhaav |

### Your answers

You're asked about a doubtful syllable only if it decides the meter, but you can press any dotted tile to say how you speak it. If you aren't sure, you can accept the line anyway, and the poem keeps all its meters until a later line decides.

An answer stays on its syllable for as long as that can have the length you gave, even if for now it can have no other. It follows its word through an edit, a line break or a move. Apart from "Forget my answers", these can drop it:

- **You edit its word,** by typing in it or onto its end. The syllables before and after the change keep their answers while they're still doubtful, and the rest go with no notice. Typing just before a word doesn't count, and nor does pasting it back in the same line.
- **You edit something else, and that rules the length out.** A notice then names the word. Undo brings the answer back, and Redo drops it again with no notice.
- **You change how its word is read,** by teaching, changing, forgetting or switching its way. That drops all your answers on the word, except that a new way doesn't reach a place where it's read as spelled.
- **You change how the next word is read, and that rules the length out.** There's no notice. If you run on the khir of `aakhir is`, and then teach `is` as `kis`, that answer just goes. Undo brings it back.

### What reopens a line

A reopened line is one that's no longer accepted. Apart from "Reopen this line", these can reopen one:

| What you do | What's reopened |
|-|-|
| Change a line's words | That line is. |
| Give an answer | That line is, if no meter then fits both it and the other accepted lines. |
| Change the meters or allowances | Every poem keeps as many accepted lines as any one listed meter can, and the rest are reopened. |
| Teach, change, forget or switch a way | Every poem keeps as many as any one of the meters that it had can. The rest stay open even if you later forget the word, but Undo brings them back. |
| Move a couplet | A moved line is, if no one meter fits both it and the other poem's accepted lines, however few those are. If either of the two could stay accepted, but not both, the first does. |

After a change to the list or to a way, a notice counts the reopened lines and names the first three poems. That goes for Undo and Redo too, and after Undo it says that Redo takes it back. The warning in the meter's dialog speaks only of the open poem.

A line that a change to the list has reopened is **waiting**, and is accepted again if its meter comes back. It stops waiting when you change any line of its poem, move a couplet into or out of that poem, or change how one of its own words is read. Waiting lines never take a poem's meter from a line that's still accepted.

### Taught words

"Teach a word" takes your **way** of saying a word of the chosen line, such as `naa-daaN` for `nadan`. Every poem is then read as if you'd typed your way there. Tiles, questions and marks use your way, while the field, the poem, the reading sheet and Copy keep what you typed.

- **A word** is parted from the next by spaces, punctuation and links. A **link** is an e or o that stands between hyphens or dots, after one at a word's end, or alone, and it can't be taught. So `jaa-e` holds `jaa`, but `jaae` and `o-jhal` are whole words. A word is matched exactly, but for a capital first letter, even after an ain, and quotes round it.
- **A way** is refused if it's empty, has a space inside or can't be read. Spaces round it are dropped, and it's never looked up in turn. If it has a link inside, the quotes of `'karobar'-e` become ains, as they would if you'd typed it.
- **In any one place** you can switch a taught word to be read as spelled. That choice survives edits as your answers do, and a change of way. It goes when the word is forgotten.
- **"Is it only my spelling?"** offers ways for a line that stumbles or isn't in the list. It tries up to three changes: doubling an a, i or u that has no vowel beside it, and making a nasal of an n that has a vowel just before it and none just after. It passes over taught words, even where they're read as spelled, and words with an answer in that line. It shows up to five offers that make the line scan and reopen none of its poem's lines. They go when the notebook changes, or you choose another line.
- **Offers are guesses.** One can be a way that nobody says, such as `huum` for `hum`, and the right one can be missed. Nothing changes until you say yes.

### Couplets, and moving one

Lines 1 and 2 are a couplet, as are 3 and 4, and so on. A last line with no partner is one by itself. A line is empty if it has nothing but spaces, so one of punctuation counts as words. On the reading sheet, a ◆ parts each couplet that has words from the next.

"Move this couplet" takes the chosen line's couplet, even if one of its lines is empty, and is disabled if both are. It lists your other poems as the Notebook menu does, and then "A new poem", which is untitled and goes last in the notebook.

- **It goes to the end** of the other poem, in place of the empty lines after that poem's last words. If it would then begin on an even line, one empty line goes before it. Its answers, its words read as spelled and its acceptance go with it.
- **You stay where you were.** The later lines close up, and the chosen line is the one that's now where the couplet began, or else the last. A poem that's left with no lines keeps its title, and has one empty line.
- **A notice** names the poem as the Notebook menu now does, and counts any lines that were reopened. The move is one step of Undo.

### Undo, tabs and storage

- **You're asked before a poem is deleted,** unless it has no title and no words. If another tab changes the notebook while you're being asked, your yes deletes nothing, and you're told to try again.
- **The browser's own undo and redo,** such as Ctrl+Z, only take back typing in the line or title that's showing. They do nothing to it once you've left it for another, or after a line is removed, a couplet is moved, several lines are pasted, the page's Undo or Redo is pressed, or another tab changes the notebook.
- **If another tab has changed the notebook,** and this one doesn't show it yet, a key or a click here only brings it up to date, and says so.
- **If the saved notebook can't be read,** the page opens on the example, and says so until you dismiss the message, even after a reload. At your next change, the text is put aside in the browser's storage as `notebook.unread`, in place of any earlier one.

### Older saves

Earlier versions read some spellings differently: the final h of subh, pieces with no vowel as in `raN-g`, the khv of `likhvā.e`, the ye of jaayegaa and the eN of jaa-eN. A notebook that they saved opens by today's reading.

- An answer is dropped if the spelling now rules its length out, as it does a short subh. So is one that you gave before its syllable was joined to a consonant, as for the raN of `raN-g`.
- If today's reading puts most of a poem's accepted lines in another meter, the poem follows them, and the rest are reopened.
- In a tie between meters, the lines that give way are those with a spelling such as `raN-g` or `likhvā.e`, and then those with subh. A line doesn't say when it was saved, so that also settles a tie after you change the list or a way.
- Waiting lines don't take a poem from its accepted lines by a clipped ye or a spare eN. So they may stop waiting if a change to the list leaves the poem in a meter that it needs those readings for.
- A tab that's still running the page from before words could be taught drops your ways when it saves, and may then misplace answers on lines that had one. Reload such tabs.

## Limits

**Misreadings**
- Three dots or `--` with no space join two words into one, as in `haiN...mushtaaq`, which can give the wrong meter, so put a space after them or use `…`.
- A hyphen between two whole words stops the first from being clipped, so type `chupke chupke` and not `chupke-chupke`.
- The o of koh is read as short in a compound such as `kohsaar` or `koh-saar`, so type `koh saar`.
- In a word of capitals, RH is one sound, which misreads SHARH, TARH and MARHAM, and AUR, TERE and DARIYAA lose their lighter readings, so type those in small letters.
- With a dot under its t, `ṭarḥ` ends in one sound, so type `ṭar.ḥ` or `tarh`.
- A dot isn't read as an ain, so type `ma'lūm` and not `ma.alūm`.

**Marks and meters**
- The page shows one repair with the fewest marks, which can be far from your slip, so look along the whole line.
- Mending just what's marked may not do, since a new word can stop the one before it from running on, so see what the page says after each change.
- Mīr's Hindi meter has no room for short, long, short in place of two longs, so his lines that have it stumble.
- A poem has one pattern, of at most 48 places, so the rubā‘ī, whose lines mix two, isn't in the list.

**Losing work**
- There's no bin, and Undo can't bring back a deleted poem after 200 more steps, after the page is closed or reloaded, or once another tab changes the notebook or just turns to another poem, so copy it under Recite first.
- Undo takes back a whole run of typing, so it can't bring back a line that you've just typed and then typed over, but Ctrl+Z can.
- "Restore the classical meters" drops, with no question or notice, any meter of yours that has a classical name or pattern, so press Undo if you wanted it.
- A move ends the wait of lines in both poems with no notice, so bring their meter back first, or accept them again.
- Redo gives no notice when it repeats a move that reopens lines, so look at the other poem.
- A browser that's killed may lose the last minute's typing.

**Typing and display**
- Pasting drops blank lines, and so can pair lines afresh, so put a `*` where an empty line belongs and clear it afterward.
- Shift+Enter does nothing at a line's end, so what you type next is joined on, unless you accept the line or press "Add a line".
- Typing slows to about half a second a key in a poem of 600 accepted lines, so keep a very long one in parts.
- With high contrast on, Recite highlights no syllables and the chosen line can't be read in the poem, so go by the field and the tiles under Check.
- Stet's pages are experimental, and this one has only been tried in Chromium.

## The rules that always hold

These are proved, within four bounds:
- **The proofs stop short of the screen.** What's drawn is only tested, and so is that each control makes the right change, to the right line. The browser's own undo and redo are only tested too, in Chromium.
- **They take the page's reading of your spelling as given.**
- **Only your words are proved all the way from a change to the saved notebook.** For answers and acceptance, making each change is proved, and so is saving a poem, but the code that joins the two is only tested. Undo and Redo are only tested too.
- **They don't rule out a panic,** which would cancel that one click or key. They assume that reading a line ends, and that the browser keeps what it's given.

| Rule | What's proved |
|-|-|
| A line scans only when every syllable is accounted for. | It's said to scan just when some way of saying it fills a listed pattern from end to end, and that pattern fits the accepted lines too. Each syllable is placed by the pattern, or by an allowance that's turned on. Every such meter is named, and no other. |
| The syllables hold all that you typed. | What's read is your text, with your way in place of each taught word. Every letter or digit of that is in just one syllable, in order. That's proved for a to z. Digits, other letters, accents and apostrophes are only tested. That the whole text has been read is checked on every call. |
| A line that misses the poem's meter is shown where. | It's said to stumble just when the poem has an accepted line, and this one has 1 to 60 syllables, all readable, and doesn't scan. It then has at least one mark, and no repair in any of the poem's meters has fewer. Mending what's marked would make it scan, as long as the other syllables keep their lengths. A mark is a syllable of the wrong length, a syllable too many, one empty place, or all that's left when the line stops short. |
| A pattern that's missing from the list is never called wrong. | A line is said to stumble only against a meter that the poem's accepted lines have set. An accepted line never stumbles. While no line is accepted, a readable one of up to 60 syllables that fits nothing is only said not to be in the list. |
| Only a deciding syllable is asked about. | You're asked about a syllable only if two ways of saying it each leave some meter, and not the same ones. If there's such a syllable, one is asked about. You're offered each length that leaves a meter. Once you choose, the line scans in just the meters that were shown under it. |
| Your answer is followed. | The syllable then has that length and no other, no other syllable changes, and you aren't asked about it again. An answer can't give a length that the spelling rules out. When you edit the line or change a way, no answer moves to a syllable that's spelled differently. A change to one line leaves every other line's answers and acceptance alone, and a line keeps its own when others are pasted above or below it. |
| The poem's meter fits all accepted lines. | While any line is accepted, some listed meter fits them all, whatever is typed, answered, removed, moved or loaded. A line can be accepted just when it fits such a meter. |
| A change to the list reopens only what it must. | In each poem, open or not, no line is reopened if one meter still fits all the accepted ones. Otherwise as many stay accepted as any one meter could keep. Either way, that may be another meter than the poem had. Your words, titles and answers stay. A poem is counted as reopened just when it has lost an accepted line. |
| No word is read another way unless you've said so. | A word is replaced only by the way that you taught for it. A line with no taught word, or with each one read as spelled, is read just as typed. Apart from Undo and Redo, a way is added only by teaching, and lost only when its word is taught again or forgotten. Finding a line's taught words, and putting each way in the right place, are only tested. |
| Your ways never move a poem to another meter. | After a word is taught, changed, forgotten or read as spelled, a poem that still has an accepted line still has one of its old meters. Each poem, open or not, keeps as many accepted lines as any one of those meters could, gains none, and keeps its words and title. |
| An offer does what it says. | There are at most five. After your yes, the line scans in each of the offer's meters, which the poem had and still has, and this poem has just the accepted lines that it had. That's checked on every call. A yes can still reopen lines in other poems. |
| A move loses nothing, and copies nothing. | A couplet with words leaves its poem, and goes after the other poem's last words, beginning on an odd line. No line with words is lost or doubled, and each keeps its answers and its words read as spelled. A moved line is accepted just if it was before, and some meter fits both it and the accepted lines above it. |
| A move leaves every other line alone. | Straight after a move, every other line with words, in every poem, has the same words, answers and acceptance, in the same order. No title changes, a new poem has none, and the same poem stays open. That doesn't cover whether a line is still waiting. |
| Your words are never changed. | Apart from Undo and Redo, only writing a line, removing one, moving a couplet and deleting a poem touch your words, each only in its own place. Writing puts in just the text that it's given. Pasting gives each line a place, and loses only line breaks, blank lines and a byte order mark. Cutting a line up for the reading sheet keeps all of its text, and each of its syllables once, in order. |
| A poem isn't deleted unasked. | Apart from Undo and Redo, no poem is deleted unless you've answered yes to a question, or a poem has been found to have no title and no words. That the deleted poem is that same one is checked each time, and only tested. |
| What's saved comes back. | A poem opens with the words, answers, words read as spelled and accepted lines that it was saved with, if the list and your ways haven't changed since. The list opens with the same meters, names, order and allowances. The text that's saved in the browser reads back as the same notebook. |

### What's only tested

- **Spelling.** Where a word is divided, and which lengths each syllable may have, is tested on over fifty well-known lines, which also test the 25 patterns. They were all written from memory, and no Urdu prosodist has reviewed them. The rules for verb endings, nasals, ain, a final h, khv, consonants that are hyphened off, quoted names and capital first letters are each compared with plain respellings. One part is proved: a second reading of a ye, a nasal or an ain takes none of a syllable's plain lengths away.
- **Answers.** That an answer stays on its very own syllable through an edit or a change of way, and that you're told when an edit rules one out, is tried on generated changes. Which question comes first is only tested too.
- **Marks.** Tests check which of several equal repairs is shown, and which meters an unlisted line is compared with.
- **Reopened lines.** Tests check that lines wait for their meter, which meter wins a tie, the number and the names in the notice, and that each control gives it.
- **Ways and offers.** Tests check which ways are refused, that a choice to read a word as spelled survives an edit, and which offers are found, in which order. The search is compared with one that tries every set of changes. Measured by hand in Chromium, it took 0.2 s for 60 syllables with the classical meters, and about 1 s with 48-place patterns made to be slow.
- **Moves.** That answers and acceptance reach the saved notebook is compared with a plain model. Tests check which poems are listed, when the menu is disabled, which line is chosen afterward and what the notice says.
- **Saving.** Tests check that the field's text is saved with nothing trimmed, how older saves open, and adding, editing and restoring a meter. They also check the message about an unreadable notebook, and that dismissing it leaves the notebook alone.
- **The screen.** Tests check what's drawn, its wording, Undo, and each kind of control in a tab that's behind. On generated lines, the tiles show every syllable, place and mark, and each letter on the reading sheet is under its own syllable or taught word. The drum's timing is tested, but not its sound.

## The code

    stet prove      # proves the claims
    stet test       # runs the tests, some of them in Chromium
    stet release    # writes the site to site/dist

The rules are in site/src/rules. script.stet defines what's read for a line, scansion.stet what it is to scan, repair.stet what a repair is, and change.stet what the page can do to the notebook. edits.stet carries answers through an edit, and older_saves.stet has the cases for older saves. promises.stet has the rules that take more than one call to state. site/src/app.stet claims that the page saves the notebook only by those changes, Undo and Redo, and says which controls may use the functions that write, move and teach.

Of Stet's parts, the page uses the look, icons, tabs, menus, dialog, toasts, extra/data_table and extra/undo. It leaves extra/sortable, since lines keep the order that they were typed in, and a drag would split their couplets. The message about an unreadable notebook is the look's alert and not a toast, since it has to outlast a reload.
