# The Vowels Walk Out

The sign shop has hung its vowels in the wrong places, and the street is offering BUTS and HOTS. Call a vowel out on strike: every copy leaves the signs for the back of the picket line, and the front of the line fills the vacancies in reading order. Restore the street in as few walkouts as you can.

- **Play** by clicking a vowel on a sign or its button, or by typing it. Pointing at one shows who would take its places. Z is Undo, R starts over, and H gives a hint. Undo takes back a Start over too.
- **Streets** has twelve puzzles, from par 2 to par 9, and a market that changes daily. It also lists your games in progress, and the streets that friends have sent you.
- **Scramble for a friend** turns up to four phrases, of up to 20 characters each, into a link. The whole puzzle is in the link, so there's no server. It's encoded, but not encrypted.
- **Share my result** copies a link to a street that you've won, in which a friend can watch how you did it.
- **Pass it on** copies a link to your street as it stands, for a friend to finish.

It's written in Stet, whose pages are experimental. It has been tried only in Chromium.

    stet run --watch    # serves the page
    stet prove          # proves the claims
    stet test --scripts # runs the tests, which need Chromium and node
    stet release        # writes the site to site/dist

## What's kept

All of this is in the browser, and there's no server.

- Every street keeps its own game: in town, each date's market, and each friend's street. It reopens as you left it, won or not, with no marches, and Undo works back to the start.
- A hint's words aren't kept, but its cost is. Start over clears the game and the hint without asking, and never your best stars. It can be pressed after a hint, even with no walkouts.
- When Start over clears any walkouts, the page says that Undo brings them back. In that tab, Undo then restores the whole game, with the cost of any hint taken before or since, in any tab. That's a move like any other. A second Start over doesn't lose the chance. It ends with the next walkout on that street in any tab, a reload, or leaving the street. Opening a result on the same street isn't leaving it.
- A *move* is a walkout, an Undo or a Start over. A hint isn't one, so it doesn't change which street the bare address opens.
- A game is *in progress* if it has a walkout and isn't won. The bare address opens the street that you last moved in if that's in progress, and otherwise the first street in town that has no stars. A link that can't be opened always leads to the latter.
- A street has one game, whichever tab it's played in. Every tab that's open on it shows that game, with no reload and no march, and a move goes on from there. A tab that's watching isn't disturbed, and stopping brings back the game as it then stands.
- A hint's cost belongs to that game, in every tab, until Start over. A hint's words show only in the tab that asked, and go when another tab changes the game.
- A kept game that's damaged or illegal starts afresh, and costs no other game or stars.
- If the browser won't store a game, the page says so once, and remembers it until the tab is reloaded or another tab stores that street's game. Other tabs don't see it. An older game on that street is dropped, since it isn't the one that you left.
- A browser that's killed may lose its latest moves and stars.
- A tab that's still running an older version of the page may overwrite a game until it's reloaded.
- The form keeps its phrases, its options and its offered link, and is the same in every tab. Clear empties it.

Streets gives the number of walkouts for each game in progress, and lists other days' markets that are in progress, latest date first.

"From friends" lists the 30 friend's streets that were opened most recently, latest first, by their garbled starting signs. They earn stars, outside the town's 36. Two links are the same street if their wording, starting signs, pickets and secrecy agree. You can remove any but the one that you're on. One that's removed or pushed off the list loses its game and stars. If another tab is still on it, the next move there lists it again, with that tab's game. If it's opened again first, it starts afresh in every tab.

## Sending a result

- After a win of up to 99 walkouts, Share my result copies a link, or shows it if the browser won't copy. The page says that a longer win can't be shared.
- The link is `#result-STREET.CALLS`. STREET is what follows the `#` in the street's own address, and CALLS is the walkouts in base64, so that the address doesn't give them away. O, A, E on street 2 is `#result-street-2.T0FF`.
- It opens the street with the visitor's own game, says how many walkouts the friend took, and offers Watch. If its walkouts aren't all legal, don't end on the win or number over 99, it gets the notice for a link that can't be opened.
- Watch shows the friend's game from the start, one walkout for each press of Next. Your own calls, Undo, Start over and Hint do nothing meanwhile. Stopping or reloading brings your own game back.
- Watching earns no stars, and never changes your walkouts or the stars that you've won. If you have no stars on that street, the page first warns that watching counts as a hint, and that it gives a secret street's wording away. Declining costs nothing. Once you have stars on that street, watching is free, and there's no warning.

## Passing a street on

- Pass it on works for a game in progress, in town, at a market or on a friend's street. It copies an ordinary friend's link and says so, or shows the link if the browser won't copy.
- The link's street starts from your signs and picket line after your latest walkout, even if that march is still going. It has the same wording and secrecy, and its par is the fewest walkouts from there. It holds none of your walkouts, so your friend can't undo them.
- It's a friend's street like any other, with its own game, stars and results. It's listed under "From friends" once it's opened, and not before. Someone who already has that very street gets their own game on it.
- Passing it on isn't a move or a hint, and never changes your game or your stars.
- The button can always be pressed, and says why whenever it gives no link: before your first walkout, after a win, while you're watching, if the street is wrecked for good, or if it's too tangled to check.
- A street that's wrecked for good, or too tangled to check, gets no link, and the page says which. A link's street is solved before the link is made, and again when it's opened.
- The search always tries every way of up to seven walkouts. It goes further until it has looked at streets of 1,500,000 letters in all, and a street that it hasn't settled by then is *too tangled*, though it may still be winnable. That limit must never be lowered, or links that have been sent would stop opening.
- So a link's par may be above the form's 7, and a mess in town can reach 14. No mess in town is too tangled, but in a sample about 1 in 100 at a market was, and about 6 in 10 on a friend's street of four long signs.

## What a sign may say

The form tidies a phrase first: its invisible characters are dropped, it's put in capitals, with one space between words, and each accent is joined to its letter where Unicode can do that. A phrase with nothing left is empty, and gets no shop.

- The *invisible* characters are those that Unicode calls default ignorable, such as a soft hyphen, a zero-width space or a direction mark. So are control characters other than white space, and U+FFF9 to U+FFFC. Any white space, and a blank braille cell, is a space.
- One that shapes a visible character stays: a joiner between emoji, an emoji's variation selector, a flag's tags, a joiner or non-joiner in a script such as Devanagari, a variation selector after an ideograph or a symbol, and a filler in an unfinished Hangul syllable. None of them stays after a Latin, Greek or Cyrillic letter.
- A link's wording is taken as it stands, so links that were sent with invisible characters open the same streets. Those take no room on the board, and a sign with nothing else is a shop with a blank board. In a link, one that's joined to nothing still counts toward its sign's 20.

The form's wording and a link's then follow these rules, and a link that breaks one gets the notice for a link that can't be opened.

- A street has one to four signs, and at least one A, E, I, O or U.
- A sign has up to 20 characters, counted as a reader sees them. An emoji with its skin tone or joined parts is one, and so is a flag, or a letter with its marks. A refusal counts in the same way. A skin tone that follows a vowel is a character of its own.
- One character may be made of up to 20 code points.
- Signs are painted left to right, so a letter of any script that runs right to left, such as Hebrew or Arabic, is refused. Such a script's digits and punctuation aren't letters, and are accepted.
- Wherever the page quotes a sign, it reads in the order that it's painted, and leaves the words around it alone. That goes for a customer's bubble, Streets, and the form's offer and refusals, but not for the fields that you type in.
- A plain A, E, I, O or U can't carry a mark, as in A̱, since it would walk out without it. The refusal names the letter. Something invisible, such as a joiner or a variation selector, doesn't count as a mark.

## The rules, and what's proved

The proofs cover every street, but stop at the rules. That the page hands a rule the right game, and then shows, stores or copies its answer, is only tested, unless a row says otherwise. A proof also says nothing of a step that crashes or never ends.

| Playing | Where, in site/src |
|-|-|
| A walkout is accepted just when its vowel is on a sign and the game isn't won. The vowels are A, E, I, O and U. | game.stet, street.stet |
| A walkout changes only the strikers' places, so consonants never move. | street.stet |
| The count of each vowel, across the signs and the line, never changes. | street.stet |
| Strikers join the back of the line. The front of the line fills the vacancies in reading order, and the rest keep their order. | street.stet |
| Every game comes from its street's start by legal walkouts alone, whatever is played or undone, and whatever a kept game or a link holds. | game.stet, attempt.stet, link.stet |
| Undo takes back exactly the last walkout. With none, it does nothing, unless it's bringing back what Start over cleared. Neither a walkout nor Undo changes the puzzle. | game.stet |
| Every game that isn't won has a hint. A hint to call a vowel starts a shortest way to win. | game.stet |
| A hint to undo leads back to the latest point from which par can be made. It isn't given if five more walkouts could win. | game.stet |
| A game that's written down for keeping reads back exactly, with its history and its hint's cost. | attempt.stet |
| Three stars are for a win at par with no hint, and for nothing else. That a hint is charged to the street's game, in every tab, is only tested. | game.stet |
| Bringing a game back straight after Start over, or after a second one, gives exactly the game that was cleared. It has the cost of a hint taken before, or of one taken since, even if a second Start over forgot that. | attempt.stet |
| A walkout ends the chance to bring a game back, and bringing one back never replaces a walkout. That a reload or leaving ends it is only tested. | attempt.stet |
| The page never saves a move or a hint without having looked for another tab's changes first. That it goes on from what it finds is only tested. | app.stet |

| Streets | Where, in site/src |
|-|-|
| Every street that can be played starts with something wrong, and legal walkouts can restore it. That holds for forged links too. | puzzle.stet |
| Par is the fewest walkouts possible. | puzzle.stet, solver.stet |
| If a scramble is found, it has the wording that was asked for, one to eight pickets, and no higher a par than was asked. | scrambler.stet, challenge.stet |
| No market from 2027-02-01 on opens with DICKS or SUCKS on a sign. Each is checked as it's drawn, and that a replacement is found is only tested. | round.stet |
| The signs go on the shops in order, and each shop is to the right of the one before or below it. The middle of each letter is on its shop, and the letters run left to right and top to bottom. This covers both screen shapes, and any wording that's accepted. | layout.stet, lettering.stet |

| Links | Where, in site/src |
|-|-|
| A scramble that's written into a link reads back with the same wording, signs, pickets, par and secrecy. | challenge.stet |
| Two friend's streets are written the same way just when their wording, starting signs, pickets and secrecy agree. | challenge.stet |
| No link is refused as too hard if seven walkouts can restore its street. | challenge.stet, solver.stet |
| A passed link opens with exactly the signs, pickets, wording and secrecy that it was made from. That these are your own, as they stand, is only tested. | passing.stet |
| Only a game in progress is passed on, and it always can be if seven walkouts can restore it. That the button refuses while you're watching is only tested. | passing.stet, solver.stet |
| A street is called wrecked only if no walkouts can restore it. One that's called too tangled may or may not be wrecked. | passing.stet, solver.stet |
| The Pass it on button saves nothing in the browser, so it can't change a kept game or your stars. | sharing.stet, app.stet |
| A game can be shared as a result just when it's won in up to 99 walkouts, and any result that opens is such a win. | win.stet, link.stet |
| A result's link opens as exactly the game that was sent, provided that it names the right street. No street's own address is mistaken for a result. | win.stet, link.stet |
| Watching starts with no walkouts, goes on by one of the friend's at a time, and shows a win only after the last. | win.stet |
| While you're watching, the page saves no move and awards no star. Watch saves only as a hint does, and Next and Stop watching save nothing. | play.stet, app.stet |

Some steps are also proved never to crash, even on a forged link: working out a walkout, an Undo or a hint, dropping invisible characters, writing or reading a friend's street, and reading a result's walkouts. That leaves out drawing and saving them, and running out of memory or stack.

## What's checked as it runs

- Each puzzle is solved before it's offered, whether it comes from the town, the scrambler or a link. The proofs show that this check is right, and that nothing gets round it.
- Pass it on checks each time that the street's wording and pickets are within a link's limits. That every street in town and every market is within them isn't proved.
- A kept game's walkouts, and a result's, are played again each time that they're opened, and a game's whenever another tab changes it. A kept game also has a checksum, so damage that leaves its walkouts legal is noticed too. Streets goes by that checksum alone for markets and friend's streets, which are slow to draw or solve, so one that's forged with a right checksum may be listed as in progress, though it opens afresh. It lists a friend's street with the par that was kept when it was last opened.
- The form's wording and a link's are refused if they don't fit the signs. Both use one check, so they can't disagree. How it counts characters is only tested. So is which letters and marks it refuses, though on every one in Unicode.

## What's only tested

- That the scrambler finds a scramble, so that the form offers a link at all. It searches backward from the wording and the proved solver checks what it proposes, so a fault there could give an easier puzzle or none, but not an impossible one. In long wording, it may leave some signs right.
- Which characters are invisible, that the form drops them, and that they take no room on a board. Tests put each one at every place in a sign, and check that emoji and other shaped characters keep theirs.
- That a sign is quoted in the order that it's painted. test/quoted_signs.mjs measures each character on the page in Chromium, for every direction mark and for the digits and symbols of scripts that run right to left.
- Tidying typed phrases, and getting a code into an address and out again. Page tests follow the form's link for four full signs, and open and win a street that's at every limit.
- That the picture and its animation show the game's street. The layout's proof stops at the spots that it gives. It doesn't say that every letter gets one, that the right vowel is drawn there, or that the picket line is drawn in order. Tests read generated streets and marches back by position alone, and page tests do that on the screen, for one to four shops on a desktop and a phone.
- That letters stay apart and on their boards. The layout goes by estimated widths, so the page measures each consonant in the player's own font, and squeezes one that's too large for its room. Page tests measure the result for Latin, Greek and Cyrillic capitals, emoji and stacked marks, in the fonts of the machine that runs them. They measure the customers' bubbles too, and the size of a shortened remark.
- That a preview's tags are in view, beside their own vowels, and hide no other letter or tag. Page tests measure every tag at the start of each street in town, and on crowded signs, on a desktop and a phone.
- That the page passes the right game to those rules, and shows the hint that they gave. Tested claims in play.stet check after each event that the game is the round's own, that a hint that's showing is the one that asking now would give, and that what's watched is the link's win on that street.
- That each move reaches the browser's storage under its own street, and comes back from there. Page tests cover reloads, the bare address, two tabs' random moves, damage and full storage. They also cover what Streets lists, the limit of 30, removal and the form.
- That every tab shows its street's one game. Page tests hold three tabs' random moves, hints, watches and reloads to a model, and cover a tab that missed a change, a removed street and a refused save. A browser has no lock on its storage, so of two moves made in different tabs within a few milliseconds, only one may be kept.
- That watching leaves the game in the tab alone, that keeping a hint's cost leaves the kept walkouts alone, and when the warning is given.
- That Share my result puts the right street's address in the link, and that links which opened before still open the same streets.
- That Pass it on hands the rules the game in this tab, its street's secrecy and whether you're watching, leaves that game alone, copies or shows the link, and gives the right reason when there's none. Page tests cover that, the keyboard, and the controls' fit on screens from 320 by 568 up.
- How far the search goes beyond seven walkouts. A separate program went through every mess in town once, and the tests keep the one that took the most work. They also compare the search with a plain one on small streets.
- That a date's market never changes. round.tests holds 18 dates to their signs and pickets, which are also read in a browser, and every day of 2027 to par 5 and a checksum, which shows that only the nine rude days were replaced. The market is made from the town's signs by the scrambler, so a change to either has to keep the old way for past days.
- That a secret street shows nothing of its wording but which vowels are wrong.
- The stars and their saving.
- That turning sound on breaks nothing. Nobody has listened to it.

## Where the brief was silent

- The vowels are A, E, I, O and U. Y stays where it is, and so do accented letters such as É.
- A vowel can be called only if it's on a sign. The line may end in any order.
- From 2027-02-01, a market that would open with DICKS or SUCKS is drawn again, until it has neither and is at par 5. Earlier markets stay as they were. A player's own walkouts may still spell those words, and a friend's street isn't filtered.
- A preview's tag points at its vowel from above, or from below on a sign's second line, so that it hides no letter. Tags for vowels that stand close together are smaller.
- Holding a vowel's key down is one walkout. Keys work with or without Shift.
- Strikers join the line before the vacancies are filled, so if they outnumber the pickets, the extra ones come straight back.
- Reading order goes a shop at a time, so both lines of one sign come before the next sign.
- A hint to undo counts down as you undo. If you reach a street that five walkouts can restore, it shows that way instead, even if it's over par.
- Start over forgets that a hint was taken, unless it's undone, since the stars are the player's own record.
- Customers say what each sign should read, unless a friend has chosen to make you guess. Then a shop's window doesn't show what a word means until the word is right.
- A customer's remark is always the same size. A word that's too long for the bubble is cut short, and ends in "…".

## The code

The rules are in the files named above, and scrambler.stet, challenge.stet and passing.stet make and carry a friend's street. wording.stet and ink.stet say what a sign may hold, and what of that shows. layout.stet, lettering.stet, cast.stet, march.stet and tags.stet work out where things are drawn. None of those has vars or views. play.stet holds the game and follows other tabs, kept.stet, friends.stet and progress.stet keep things from one visit to the next, and the views start at app.stet.

The page uses Stet's look, icons, dialog, toasts and shortcuts. It leaves out:

- extra/undo, since the history is part of `Game`, where the claims cover it;
- storage.records, since it loads and saves a moment later, and a game has to be there at once after a reload. Each game has its own key in local storage instead;
- extra/data_table, since Streets is a set of links with nothing to sort or filter;
- toasts for Start over's notice, which is in the line above the controls so that it goes when the chance does;
- tooltips, since a preview marks several places in the drawing at once;
- icons for the goods in shop windows, which are emoji so that they're in color.
