# The Vowels Walk Out

This is a word puzzle that you play in a browser. The sign shop has hung its vowels in the wrong places, so the street is offering BUTS and HOTS. You mend the signs by calling vowels out on strike, in as few walkouts as you can. You can also scramble your own phrases, and send them to a friend.

## Run the page

You need the Stet toolchain and node. Run this in the project's folder, and then open http://127.0.0.1:8080.

    stet run --watch

To publish the page, run `stet release`, and copy site/dist to any static host. There's no server. Stet's pages are experimental, and this one has been tried only in Chromium.

## Play

Customers tell you what each sign should say, and spare vowels wait in a picket line in the road. Call a vowel out by clicking it on a sign, pressing its button or typing it. Every copy of it leaves the signs for the back of the line, and the front of the line fills the vacancies in reading order. That's one *walkout*. Point at a vowel first to see who would take its places.

Street 1 should read BATS and HATS. Type O and then U to win it.

| Walkout | Signs | Picket line, from the front |
|-|-|-|
| None yet | BUTS, HOTS | A, A |
| O | BUTS, HATS | A, O |
| U | BATS, HATS | O, U |

*Par* is the fewest walkouts that can restore a street, which is 2 here. A win at par with no hint earns three stars, any other win within two of par earns two, and the rest earn one. If you're stuck, Z is Undo, R is Start over, and H gives a hint.

Press **Streets** to choose among the town's twelve puzzles, from par 2 to par 9, and a market that changes daily.

## Scramble phrases for a friend

1. Press **Scramble for a friend**, and type a phrase for each sign, such as "tea" and "cakes".
2. Choose how much trouble you want, which is up to 3, 5 or 7 walkouts. Turn on **Make my friend guess the wording** to keep the phrases a secret.
3. Press **Scramble**, and then **Copy link**.

Each scramble is different. One scramble of those two phrases is http://127.0.0.1:8080/#friend-VEVBCkNBS0VTfE9FVUF8T1VFQXxvcGVu, which opens as TOE and CUKAS. The whole puzzle is in the link, encoded but not encrypted. The link leads to wherever you're running the page, so publish it before you send one.

You can send your own games too. **Share my result** lets a friend watch how you won, and **Pass it on** lets them finish your street from where you've got to.

## What's proved

`stet prove` proves these for every street. The proofs stop at the rules, so it's only tested that the page gives a rule the right game, and then shows, stores or copies its answer. They say nothing of a step that crashes or never ends.

| Playing | Where, in site/src |
|-|-|
| A walkout is accepted just when the rules allow it, and refills the signs in the order that they give. Consonants never move, and no vowel is lost or gained. | street.stet, game.stet |
| Every game comes from its street's start by legal walkouts alone, whatever a kept game or a link holds. Undoing a walkout takes back exactly the last one, or nothing if there's none, and no move changes the puzzle. | game.stet |
| Every game that isn't won has a hint. A vowel that it names starts a shortest way to win. A hint to undo leads to the latest point from which par can be made, and isn't given if five more walkouts could win. | game.stet |
| Three stars are for a win at par with no hint, and for nothing else. | game.stet |
| A kept game reads back exactly, with its history and its hint's cost. | attempt.stet |
| Undoing a Start over gives exactly the game that was cleared, and never lets off a hint or replaces a walkout. A walkout ends the chance to do it. | attempt.stet |
| The page never saves a move or a hint without having looked for another tab's changes. | app.stet |
| While you're watching, the page saves no move and awards no star. Watch saves only a hint's cost, and Next, Stop watching and Pass it on save nothing. | saving.stet, play.stet, watching.stet, sharing.stet |

| Streets | Where, in site/src |
|-|-|
| Every street that can be played starts with something wrong and can be restored, and its par is right. That's because each is solved before it's offered, even from a forged link, and nothing gets round that. | puzzle.stet, solver.stet |
| If a scramble is found, it has the wording that was asked for, one to eight pickets, and no higher a par than was asked. | scrambler.stet, challenge.stet |
| No market opens with a rude word once the rule against them applies. Each is checked as it's drawn. | round.stet |
| Once a sign is split into characters, each one that shows gets a glyph to paint, in order, and no other does. | lettering.stet |
| The signs go on the shops in order, and each shop is to the right of the one before or below it. The middle of each letter is on its shop, and the letters run left to right and top to bottom. This covers both screen shapes, and any wording that's accepted. | layout.stet, lettering.stet |

| Links | Where, in site/src |
|-|-|
| A scramble's link, or a passed one, opens with the wording, signs, pickets and secrecy that it was made from. Two streets share a link just when all of those agree. | challenge.stet, passing.stet |
| Only a game in progress is passed on. If seven walkouts can restore a street, the search never stops it being passed on or opened. A street is called wrecked only if nothing can restore it. | passing.stet, challenge.stet, solver.stet |
| A game can be shared as a result just when it's won in up to 99 walkouts, and any result that opens is such a win. It opens as exactly the game that was sent, provided that the link names the right street. No street's own address is mistaken for a result. | win.stet, link.stet |
| Watching starts with no walkouts, goes on by one of the friend's at a time, and shows a win only after the last. | win.stet |

Some steps are also proved never to crash, even on a forged link: working out a walkout, an Undo or a hint, dropping invisible characters, writing or reading a friend's street, and reading a result's walkouts. That leaves out drawing and saving them, and running out of memory or stack.

## What's only tested

`stet test --scripts` runs the tests, which need Chromium and node.

- **The page's use of the rules.** Tests cover the controls, the keyboard, the stars, the warning before watching, and what each link is made from. After every event, they check that the game and any friend's win belong to the open street, and that a hint that's showing is still the right one.
- **Storage and tabs.** Tests cover reloads, the bare address, damage, full storage, removed streets, what Streets lists and what browsers have already stored. They hold three tabs' random moves, hints, watches and reloads to a model.
- **Finding a scramble, or a market to replace one.** The scrambler proposes and the proved solver checks, so a fault could give an easier puzzle or none, but not an impossible one.
- **That markets and links that have been played never change.** Tests hold 18 dates to their signs and pickets, and every day of 2027 to par 5 and a checksum.
- **How far the search goes beyond seven walkouts.** Tests compare it with a plain search on small streets, and keep the hardest mess in town, which a separate program found by trying them all. Pass it on checks a link's limits each time that it makes one, and it isn't proved that the town and the markets are within them.
- **What a sign may say.** That covers tidying, counting characters, and what's left of each once its invisible parts are dropped. Tests try every letter, mark and invisible character in Unicode. The form and links share one check.
- **The picture.** Tests read streets, marches and the picket line back by position. They check that letters stay apart and on their boards, that bubbles and tags fit, that the controls fit on screens from 320 by 568 up, and that a secret street gives nothing away. They use the fonts of the machine that runs them.
- **The order of a quoted sign.** test/quoted_signs.mjs measures each character in Chromium.
- **Sound.** Turning it on breaks nothing, but nobody has listened to it.

## The rules

### Walkouts and hints

- The vowels are A, E, I, O and U. Y stays where it is, and so do accented letters such as É.
- A vowel can be called only if it's on a sign and the game isn't won. The line may end in any order.
- Strikers join the line before the vacancies are filled, so if they outnumber the pickets, the extra ones come straight back.
- Reading order goes a shop at a time, so both lines of one sign come before the next sign.
- Holding a vowel's key down is one walkout. Keys work with or without Shift.
- A *move* is a walkout, an Undo or a Start over. A game is *in progress* if it has a walkout and isn't won.
- A hint's cost belongs to the game, and is kept with it. Its words show only in the tab that asked, and go when the game changes or a street is opened. But a hint to undo counts down as you undo, and shows a way forward once five walkouts can restore the street, even if that's over par.
- Start over clears the walkouts and the hint's cost without asking, and never your best stars. It can be pressed after a hint, even with no walkouts.
- When Start over clears any walkouts, the page says that Undo brings them back. In that tab, Undo then restores the whole game, with the cost of any hint taken before or since, in any tab. The chance ends with the next walkout on that street in any tab, a reload, or leaving the street. Neither a second Start over nor opening a result on the same street ends it.

### The street

- Customers say what each sign should read. A secret street shows only which vowels are wrong, and a shop's window doesn't show what a word means until the word is right.
- A customer's remark is always the same size, so a word that's too long for the bubble is cut short with "…". A consonant that's too large for its room is squeezed.
- A preview's tag points at its vowel from above, or from below on a sign's second line, so that it hides no letter. Tags for vowels that stand close together are smaller.
- A date's market is the same for everybody, and never changes. It's made from the town's signs by the scrambler, so a change to either has to keep the old way for past days.
- From 2027-02-01, a market that would open with a rude word, DICKS or SUCKS, is drawn again until it has neither and is at par 5. Earlier markets, friends' streets and your own walkouts may still spell them.
- A scramble of long wording may leave some signs right.

### What's kept in the browser

- Each street has one game, whether it's in town, a date's market or a friend's. It reopens as you left it, won or not, with no marches, and Undo works back to the start.
- Every tab that's open on a street shows that game, with no reload and no march, and a move goes on from there. A tab that's watching isn't disturbed.
- The bare address opens the street that you last moved in, if that's in progress. Otherwise it opens the first street in town that has no stars, or street 1 if they all have some. A link that can't be opened gets a notice, and always leads to that street in town.
- Streets gives the number of walkouts for each game in progress, and lists other days' markets that are in progress, latest date first.
- "From friends" lists the 30 friend's streets that were opened most recently, latest first, by their garbled starting signs and the par that was kept for them. They earn stars, outside the town's 36. Two links are the same street if their wording, starting signs, pickets and secrecy agree.
- You can remove any friend's street but the one that you're on. One that's removed or pushed off the list loses its game and stars. If another tab is still on it, the next move there lists it again, with that tab's game. If it's opened again first, it starts afresh in every tab.
- The form keeps its phrases, its options and its offered link, and is the same in every tab. Clear empties it.
- A kept game has a checksum, and its walkouts are played again whenever it's read for play. One that's damaged or illegal starts afresh, and costs no other game or stars. Streets checks only the checksum of a market's or a friend's game, so a forged one may be listed as in progress until it's opened.

Keeping has these limits.

- If the browser won't store a game, the page says so once, and remembers it until the tab is reloaded or another tab stores that street's game. Other tabs don't see it. An older game on that street is dropped, since it isn't the one that you left.
- Of two moves made in different tabs within a few milliseconds, only one may be kept.
- A browser that's killed may lose its latest moves and stars.
- A tab that's still running an older version of the page may overwrite a game until it's reloaded.

### Sending a game

If the browser won't copy a link, the page shows it for you to copy by hand.

- Share my result works after a win of up to 99 walkouts. The page says that a longer win can't be shared.
- Its link is `#result-STREET.CALLS`. STREET is what follows the `#` in the street's own address, and CALLS is the walkouts in base64, so O, A, E on street 2 is `#result-street-2.T0FF`. It can't be opened unless its walkouts are all legal, end on the win and number at most 99.
- A result opens the street with the visitor's own game, says how many walkouts the friend took, and offers Watch. That shows the friend's game from the start, one walkout for each press of Next. Your own calls, Undo, Start over and Hint do nothing meanwhile. Stopping or reloading brings your own game back as it then stands.
- Watching earns no stars, and never changes your walkouts or the stars that you've won. If you have no stars on that street, the page first warns that watching counts as a hint, and that it gives a secret street's wording away. Declining costs nothing. Once you have stars there, watching is free, with no warning.
- Pass it on copies an ordinary friend's link, from any kind of street, and says so. It isn't a move or a hint, and never changes your game or your stars.
- The passed street starts from your signs and picket line after your latest walkout, even if that march is still going. It has the same wording and secrecy, a par of its own, and none of your walkouts to undo. Its par may be above the form's 7, and reaches 14 in town. Like any friend's street, it has its own game, stars and results, and is listed only once it's opened.
- Pass it on can always be pressed, and says why whenever it gives no link: before your first walkout, after a win, while you're watching, or if the street is wrecked for good or too tangled.
- A link's street is solved before the link is made, and again when it's opened. The search tries every way of up to seven walkouts, and goes further until it has looked at streets of 1,500,000 letters in all. A street that it hasn't settled by then is *too tangled*, though it may still be winnable. No mess in town is, but in a sample about 1 in 100 at a market was, and about 6 in 10 on a friend's street of four long signs. The limit must never be lowered, or links that have been sent would stop opening.

### What a sign may say

The form tidies a phrase first. It drops invisible characters, uses capitals and one space between words, and joins each accent to its letter where Unicode can. A phrase with nothing left gets no shop.

- The *invisible* characters are those that Unicode calls default ignorable, such as a soft hyphen, a zero-width space or a direction mark. So are control characters other than white space, and U+FFF9 to U+FFFC. Any white space, and a blank braille cell, is a space.
- One that shapes a visible character stays: a joiner between emoji, an emoji's variation selector, a flag's tags, a joiner or non-joiner in a script such as Devanagari, a variation selector after an ideograph or a symbol, and a filler in an unfinished Hangul syllable. None of them stays after a Latin, Greek or Cyrillic letter.
- A link's wording isn't tidied. Its invisible characters take no room on the board, and a sign with nothing else is a shop with a blank board. One that's joined to nothing still counts toward the sign's length. A default ignorable one joins a vowel that it follows, and the others don't.

The form refuses wording that breaks one of these rules, and a link that breaks one can't be opened.

- A street has one to four signs, and at least one vowel.
- A sign has up to 20 characters, counted as a reader sees them, in a refusal too. An emoji with its skin tone or joined parts is one, and so is a flag, or a letter with its marks. A skin tone that follows a vowel is a character of its own. One character may be made of up to 20 code points.
- Signs are painted left to right, so a letter of any script that runs right to left, such as Hebrew or Arabic, is refused. Such a script's digits and punctuation are accepted.
- A vowel can't carry a mark, as in A̱, since it would walk out without it. The refusal names the letter. Something invisible doesn't count as a mark.

Wherever the page quotes a sign, it reads in the order that it's painted, and leaves the words around it alone. That goes for a customer's bubble, Streets, and the form's offer and refusals, but not for the fields that you type in.

## The code

It's all in site/src, and the views start at app.stet.

| To change | Start at |
|-|-|
| Walkouts, par and hints | street.stet, game.stet and solver.stet |
| Scrambles, addresses and links | scrambler.stet, challenge.stet, round.stet and link.stet |
| What a sign may hold, and how it's quoted | wording.stet, ink.stet and quote.stet |
| Where things are drawn | layout.stet, lettering.stet, cast.stet, march.stet and tags.stet |
| What the controls do | play.stet, which uses hints.stet, watching.stet and marching.stet |
| This tab's game, and how it follows other tabs | current.stet |
| What's stored, and when | cupboard.stet, which has every key, and saving.stet |

Tests stand beside the file that they're about, and those of several tabs are in tabs.tests and tabs_model.tests. Their shared helpers are in reading.tests, steps.tests and samples.tests.

The page uses Stet's look, icons, dialog, toasts and shortcuts. It leaves out:

- extra/undo, since the history is part of `Game`, where the claims cover it;
- storage.records, since it loads and saves a moment later, and a game has to be there at once after a reload;
- extra/data_table, since Streets is a set of links with nothing to sort or filter;
- toasts for Start over's notice, which is in the line above the controls so that it goes when the chance does;
- tooltips, since a preview marks several places in the drawing at once;
- icons for the goods in shop windows, which are emoji so that they're in color.
