# Does My Line Scan

A web page that checks the meter of Urdu couplets. You type a line in Roman letters. It asks how you say a doubtful syllable, if that would decide the meter, and then names the meter, carries it to the next line, and shows where a line stumbles. There's no server, and your poems stay in your browser.

It's written in Stet, whose pages are experimental. It has only been tried in Chromium.

    stet run --watch    # serves it at http://127.0.0.1:8080 (needs Node 22.15 or later)
    stet prove          # proves the claims
    stet test           # runs the tests, some of them in Chromium
    stet release        # writes the site to site/dist

## Using it

- **Check.** Type a line such as `dil-e naa-daaN tu-jhe hu-aa kyaa hai`, or paste a poem. Hyphens divide syllables, and a word that has none is divided for you. Answer any question, and accept the line. Later lines are then held to its meter. You can hear a line drummed out, and press a dotted tile to say how you speak it. If a word is misread, teach it, or ask whether it's only your spelling. If a couplet belongs in another poem, move it there.
- **Recite** is a sheet to read from or print, with the rhythm marked over your words. A ◆ parts each couplet that has words from the next, whichever of their lines are empty.
- **My words** lists the words that you've taught the page to say your way, to change or forget.
- **Meters** has 25 classical patterns, which you can change, delete or add to, and five allowances, which you can turn off.
- **How to type** explains the spelling.

## Verb endings, nasals, ain and a final h

| Spelling | How it's read | But not in |
|-|-|-|
| A word that ends in -eNge, -eNgii, -uuNgaa or -uuNgii, even with its last vowel typed single | The syllable with the nasal is held or clipped, unless it's the word's first. | deNge |
| Inside a word, a syllable that's just ye, straight after a long vowel | It's held or clipped, as the e of jaaegaa is. | dekhegaa, kiyegaa |
| A word's last eN, yeN or oN, after a syllable that ends in a long vowel, however the nasal is typed | Like the e of jaa-e, it can go uncounted at the line's end or at the pause, while that allowance is on. Unlike that e, it can also be clipped and drawn out. | raateN, hu-eN |
| A marked nasal between a short vowel and g, gh, k or kh, within a word | It's a full n, or only through the nose. So raNg is long + short or long, and before a vowel it can be short too. | haNsii, muNh, maaNg |
| An ain that closes a syllable after a long vowel, where the word goes on with a consonant | The syllable is long + short or long, as in vaa'de. | she'r, vidaa', ma'luum |
| Subh, vajh and fath, also in a compound such as subh-e or subhdam | They end in two sounds, as sharh does. | mujh, dukh, subhaav |

These are rules of spelling, so they can allow a reading that a teacher wouldn't. The fuller reading is the usual one, and a line that needs a lighter one says so.

## Taught words

"Teach a word", under the chosen line, takes her way of saying one of its words, such as `naa-daaN` for `nadan`. In every poem, the line is then read as if she'd typed her way there. Tiles, questions and marks use her way. The field, the poem, the reading sheet and Copy keep what she typed.

- **A word** is parted from the next by spaces, punctuation and links. A link is an e or o that stands between hyphens or dots, after one at a word's end, or alone, and can't be taught. So `jaa-e` holds `jaa`, but `jaae` and `o-jhal` are whole words. A word is matched exactly, but for a capital first letter, even after an ain, and quotes round it.
- **A way** is refused if it's empty, has a space inside or can't be read. Spaces round it are dropped. It's never looked up in turn. It stands just as if she'd typed it, so with a link inside it, the quotes of `'karobar'-e` become ains.
- **In any one place** she can have a taught word read as spelled. That choice survives edits as her answers do, and a change of the word's way, which leaves her answers there alone. It goes when the word is forgotten.
- **Her answers** on a word are dropped wherever its way is given, changed, forgotten or switched. Any other stays on its syllable if that can still have the length, even if it can now have no other.
- **Accepted lines.** Each poem keeps as many as any one of the meters that it had can keep, and the rest are reopened, with a notice. They stay open if she later forgets the word, but Undo brings them back.
- **Offers.** For a line that stumbles or isn't in the list, "Is it only my spelling?" tries up to three changes: doubling an a, i or u that has no vowel beside it, and making a nasal of an n that has a vowel just before it and none just after. It leaves alone taught words, even where they're read as spelled, and words with an answer in that line. It shows up to five offers that make the line scan and reopen none of its poem's lines. They go when the notebook changes, or she chooses another line.
- **Offers are guesses.** The page has no dictionary, so it can offer a way that nobody says, such as `huum` for `hum`, and can miss the right one. Nothing changes until she says yes.

## Moving a couplet

"Move this couplet", beside "Remove this line", lists her other poems as the Notebook menu does, and then "A new poem", which is untitled and goes last in the notebook. It's disabled when the couplet has no words.

- **The couplet** is the pair that holds the chosen line: lines 1 and 2, 3 and 4, and so on. If one of the two is empty, it goes too. A last line with no partner goes alone. Here a line is empty if it has nothing but spaces, so one of punctuation is kept like any other.
- **It goes to the end** of the other poem, in place of the empty lines after that poem's last words. Those further up stay. If it would then begin on an even line, one empty line goes before it.
- **Its answers, its words read as spelled and its acceptance go with it.** But an accepted line is reopened if no one meter fits both it and that poem's accepted lines, however few those are. If either of the two could stay accepted, but not both, the first does. No other line is ever reopened.
- **She stays where she was.** The later lines close up, and the chosen line is the one that's now where the couplet began, or else the last. A poem that's left with no lines keeps its title, and has one empty line.
- **A notice** names the poem as the Notebook menu now does, and counts any lines that were reopened.
- **It's one step of Undo,** and an edit of both poems. So in neither does a line that a change to the list reopened still wait for its meter.

## The rules that it keeps

The proofs share four limits:
- **They stop short of the screen.** What's drawn is only tested, and so is that each control makes the right change, to the right line. The browser's own undo and redo are only tested too, in Chromium.
- **They take the page's reading of her spelling as given.** Where a word is divided, and how long each syllable may be, is only tested. So a misread line can still get the wrong meter.
- **Only her words are proved all the way from a change to the saved notebook.** For answers and acceptance, making each change is proved, and so is saving a poem, but the code that joins the two is only tested. Undo and Redo are only tested too.
- **They don't rule out a panic,** which would cancel that one click or key. They assume that reading a line ends, and that the browser keeps what it's given.

| Rule | What's proved |
|-|-|
| A line scans only when every syllable is accounted for. | It's said to scan just when some way of saying it fills a listed pattern from end to end, and that pattern fits the accepted lines too. Each syllable is placed by the pattern, or by an allowance that's turned on. Every such meter is named, and no other. |
| The syllables hold all that she typed. | What's read is her text, with her way in place of each taught word. Every letter or digit of that is in just one syllable, in order. That's proved for a to z. Digits, other letters, accents and apostrophes are only tested. That the whole text has been read is checked on every call. |
| No word is read another way unless she has said so. | A word is replaced only by the way that she taught for it. A line with no taught word, or with each one read as spelled, is read just as typed. Apart from Undo and Redo, a way is added only by teaching, and lost only when its word is taught again or forgotten. Finding a line's taught words, and putting each way in the right place, are only tested. |
| Her ways never move a poem to another meter. | After a word is taught, changed, forgotten or read as spelled, a poem that still has an accepted line still has one of its old meters. Each poem, open or not, keeps as many accepted lines as any one of those meters could, gains none, and keeps its words and title. |
| A way moves no answer. | After such a change, any answer that's left is on a syllable that's spelled as before. That it's the very same syllable is only tested, and so is that the answers on other words all stay. |
| An offer does what it says. | There are at most five. After her yes, the line scans in each of the offer's meters, which the poem had and still has, and this poem has just the accepted lines that it had. That's checked on every call. A yes can still reopen lines in other poems. |
| Only a deciding syllable is asked about. | She's asked about a syllable only if two ways of saying it each leave some meter, and not the same ones. If there's such a syllable, one is asked about. She's offered each length that leaves a meter. Once she chooses, the line scans in just the meters that were shown under it. |
| Her answer is followed. | The syllable then has that length and no other, no other syllable changes, and she isn't asked about it again. An answer can't give a length that the spelling rules out. When she edits the line, no answer moves to a syllable that's spelled differently. A change to one line leaves every other line's answers and acceptance alone, and a line keeps its own when others are pasted above or below it. |
| A line that misses the poem's meter is shown where. | It's said to stumble just when the poem has an accepted line, and this one has 1 to 60 syllables, all readable, and doesn't scan. It then has at least one mark, and no repair in any of the poem's meters has fewer. Mending what's marked would make it scan, as long as the other syllables keep their lengths. A new word can change those, as when the word before it can no longer run on. A mark is a syllable of the wrong length, a syllable too many, one empty place, or all that's left when the line stops short. |
| The poem's meter fits all accepted lines. | While any line is accepted, some listed meter fits them all, whatever is typed, answered, removed, moved or loaded. A line can be accepted just when it fits such a meter. |
| A change to the list reopens only what it must. | In each poem, open or not, no line is reopened if one meter still fits all the accepted ones. Otherwise as many stay accepted as any one meter could keep. Either way, that may be another meter than the poem had. Her words, titles and answers stay. A poem is counted as reopened just when it has lost an accepted line. |
| What's saved comes back. | A poem opens with the words, answers, words read as spelled and accepted lines that it was saved with, if the list and her ways haven't changed since. The list opens with the same meters, names, order and allowances. The text that's saved in the browser reads back as the same notebook. |
| Her words are never changed. | Apart from Undo and Redo, only writing a line, removing one, moving a couplet and deleting a poem touch her words, each only in its own place. Writing puts in just the text that it's given. Pasting gives each line a place, and loses only line breaks, blank lines and a byte order mark. Cutting a line up for the reading sheet keeps all of its text, and each of its syllables once, in order. |
| A move loses nothing, and copies nothing. | A couplet with words leaves its poem, and goes after the other poem's last words, beginning on an odd line. No line with words is lost or doubled, and each keeps its answers and its words read as spelled. A moved line is accepted just if it was before, and some meter fits both it and the accepted lines above it. So a couplet that fits that poem's meter arrives just as it was. |
| A move leaves every other line alone. | Straight after a move, every other line with words, in every poem, has the same words, answers and acceptance, in the same order. No title changes, a new poem has none, and the same poem stays open. But in those two poems, a line that a change to the list had reopened is no longer accepted again when its meter comes back. |
| A poem isn't deleted unasked. | Apart from Undo and Redo, no poem is deleted unless she has answered yes to a question, or a poem has been found to have no title and no words. That the deleted poem is that same one is checked each time, and only tested. |
| A pattern that's missing from the list is never called wrong. | A line is said to stumble only against a meter that the poem's accepted lines have set. An accepted line never stumbles. While no line is accepted, a readable one of up to 60 syllables that fits nothing is only said not to be in the list. |

The rules are in site/src/rules. script.stet defines what's read for a line, scansion.stet what it is to scan, repair.stet what a repair is, and change.stet what the page can do to the notebook. promises.stet has the rules that take more than one call to state. site/src/app.stet claims that the page saves the notebook only by those changes, Undo and Redo, and says which controls may use the functions that write, move and teach.

**Only tested:**
- Where a word is divided, and which lengths each syllable may have. It's tested on over fifty well-known lines, which also test the 25 patterns, and each rule for verb endings, nasals, ain and a final h is compared with plain respellings, as are khv, consonants that are hyphened off, quoted names and words that begin with a capital. One part of it is proved: a second reading of a ye, a nasal or an ain takes none of a syllable's plain lengths away. The lines and patterns were written from memory, and no Urdu prosodist has reviewed them.
- Which ways are refused, that a choice to read a word as spelled survives an edit, and that each letter on the reading sheet is under its own syllable or taught word.
- Which offers are found, and their order. The search is compared with one that tries every set of changes. Its speed was measured by hand in Chromium: 0.2 s for 60 syllables with the classical meters, and about 1 s at worst, with 48-place patterns made to be slow.
- That the field's text is saved with nothing trimmed, and that a move's answers and acceptance reach the saved notebook, which is compared with a plain model.
- Which poems "Move this couplet" lists, when it's disabled, which line is chosen afterward, and what the notice says.
- That answers which were saved before the page joined consonants, as in `dar-d`, stay on their syllables.
- Which question comes first.
- That an edit keeps her answers on the words that it hasn't touched, or tells her, which is tried on drawn edits. A touched word keeps them for the syllables before and after the change, while those are still doubtful.
- Which of several repairs with equally few marks is shown, and which meters an unlisted line is compared with.
- Which meter wins when a change to the list leaves several that keep equally many lines. It's the one that fits most of those whose reading has never been corrected, as it was for `raN-g`, `likhvā.e` and subh.
- That a poem which was saved before a ye could be clipped, or an eN go uncounted, keeps its accepted lines.
- The number and the names in the notice of reopened lines, and that each control gives it.
- Adding, editing and restoring a meter, up to the point where the new list is saved.
- The message about a notebook that can't be read, and that saving its dismissal leaves the notebook alone.
- Everything that's drawn, its wording, Undo, and sharing between tabs, where each kind of control is tried in a tab that's behind. On generated lines, the tiles show every syllable, place and mark. The drum's timing is tested, but not its sound.

## What it decides, and what it can't know

- It has no dictionary. It lets nearly any final vowel be clipped, even where a teacher would object, so it lists each syllable that a line needs clipped. A long vowel that's typed as a single `a` inside a word is read as short.
- A piece with no vowel, set off by hyphens or dots, joins the piece before it, or at a word's start the one after. So `dar-d-e` is read as `dard-e`, and `raN-g` as `raNg`. Letters that she has parted stay two sounds, so `sat.h` is long + short. After a vowel or an h, `.n` still marks a nasal, so type `zeh-n` and not `zeh.n`.
- Straight after a short vowel, a plain khv or khw, in capitals too, is two sounds and divides between them, as in `likhvā.e`. Anywhere else, as after her hyphen, or printed ḳhv, it's one. So `qissa-khvaan` needs its hyphen.
- A pair of apostrophes is taken for quotes when it's round a whole word, or round the part on one side of a link, as in `'Ghaalib'-e-khasta`. Any other is an ain. So single quotes round a phrase count as ains, as they do in `'Ghaalib'-saahab`, and those need double quotes. The two ains of `'aalam-e-naz'` are lost unless a space follows the link.
- A capital N after a vowel is a nasal, except in a word of capitals, such as `DIN`.
- A saved answer is a length. If the spelling rules that length out, as it does a short subh, the answer is dropped. So is one that was given before its syllable was joined to a consonant, as for the raN of `raN-g`. Any other stays on its syllable.
- If several meters fit and you aren't sure of an answer, you can accept the line anyway. The poem keeps them all until a later line decides.
- Changing an accepted line's words reopens it.
- An answer on a word or a link that an edit hasn't touched stays as long as its syllable can have that length, even if for now it can have no other, and even if a break takes it to a new line. Otherwise it's dropped, and a notice names the word. Typing in a word or onto its end touches it, and typing just before it doesn't. A word that's pasted back in the same line counts as untouched.
- The browser's own undo and redo, such as Ctrl+Z, only take back typing in the line or title that's showing. They do nothing to it once it has been left for another, or after a line is removed, a couplet is moved, several lines are pasted, the page's Undo or Redo is pressed, or another tab changes the notebook.
- A change to the list, or to her ways, applies to every poem in the notebook. If it, or a switch, reopens lines, a notice counts them all and names the first three poems. That goes for Undo and Redo too, and after Undo it says that Redo takes it back. The warning in the meter's dialog speaks only of the open poem.
- Where a corrected reading puts most of a saved poem's accepted lines in another meter, the poem follows them, and the rest are reopened. In a tie, the corrected lines are reopened.
- A line that a change to the list reopened is accepted again if its meter comes back before she edits the poem, or changes how one of that line's words is read. But such lines never take a poem's meter from one that's still accepted, even in a poem that was saved before a ye could be clipped or an eN go uncounted. So they may stop waiting if a change to the list leaves the poem in a meter that it needs those readings for.
- She's asked before a poem is deleted, unless it has no title and no words. There's no bin: Undo brings it back until the page is closed or reloaded, or another tab changes the notebook. If that happens while she's being asked, her yes deletes nothing, and she's told to try again.
- If another tab has changed the notebook, and this one doesn't show it yet, a key or a click here only brings it up to date, and says so.
- If the saved notebook can't be read, the page opens on the example and says so until she dismisses the message, even after a reload. At her next change, the text is put aside in the browser's storage as `notebook.unread`, in place of any earlier one.
- A tab that's still running the page from before words could be taught drops them when it saves, and may then misplace answers on lines that had one. Reload such tabs.
- A browser that's killed may lose the last minute's typing.
- A poem has one pattern, so the rubā‘ī, whose lines mix two, isn't in the list. A pattern has at most 48 places.

## Stet's parts

It uses the look, icons, tabs, menus, dialog, toasts, extra/data_table and extra/undo. It leaves extra/sortable, since lines keep the order that they were typed in, and a drag would split their couplets. The message about an unreadable notebook is the look's alert and not a toast, since it has to outlast a reload.
