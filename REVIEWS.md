# Reviews

## 2027-01-08, of db7bb26 (Pass it on)

No bug found.

### What was tried

The built page, in Chromium, with answers checked against a separate model of the game.

- The ticket's cases, the keyboard, a clipboard that works and one that refuses, a site in a folder, and screens of 320 by 568 and 568 by 320.
- 2,500 random steps in two tabs: moves, hints, reloads, watching and passing on. Walkouts, par, stars and every passed link matched the model, and passing on never changed what was stored. The picture matched too, after interrupted marches.
- 260 scrambles of ordinary phrases, and 24 odd or full-size wordings. Each got a link or a proper refusal. All 365 markets from 2027-01-08 open at par 5.
- Damaged, forged and huge links, wins of 99 and 100 walkouts, 31 friend's streets, storage that's blocked, full or cut short, keys pressed in dialogs, Back during the warning, and double clicks on Remove.
- The slowest Pass it on and hint among 2,000 modelled messes, of up to par 17. They took 0.7 s and 0.5 s in the page. The model agrees that no mess in town is above par 14.

Nobody listened to the sound, and no other browser was tried.

### For the owner to decide

1. **"Too tangled" can come after a single walkout, on a street that can be won.** Open `#friend-VEVBTSBMVU5DSCBBVCBOT09OClNFRSBZT1UgU09PTnxPT09PT0lBRUlFSVV8SUVVQXxvcGVu`, which the form made from "team lunch at noon" and "see you soon". Call A, and Pass it on gives no link, though I, E, I, U, A, E, O, I, A, E, A, U, I then wins. It also gives none after A on the market of 2027-01-09. By the model, 183 of 1,084 first walkouts on the form's streets are too tangled, and 4 of 1,752 on a year's markets. This is the open question in README.md.
2. **Your own passed link gives free hints.** On street 4, call A, pass it on, open the link and press Hint. It says to call I. Go back to street 4 and finish, and you get three stars.
3. **When storage is full, a move loses the game that was already saved.** Call E on street 4, fill the storage, call A and I, and reload. The street starts afresh, without the E. README.md gives this rule, and the page warns once. Stars that are won meanwhile are lost too, and the warning names only games.
4. **A customer can read a sign in another order than it's painted.** For the sign `A ١٢ ٣٤`, whose digits README.md accepts, the bubble has the two numbers the other way round. A sign that starts with the invisible U+202E is painted HELLO YOU, and its bubble says UOY OLLEH.

## 2027-01-08, of 0da91d9 (a second look)

One small bug found.

### Bugs

1. **An invisible character counts toward a sign's 20, and is painted as a wide gap.** Text that's pasted from a web page or a message can carry one, and the form doesn't show it.
   - **Input:** in the form, scramble "Happy birthday Susan" with a soft hyphen (U+00AD) between "birth" and "day".
   - **Right answer:** a link, as there is without the soft hyphen. README.md says that a sign's characters are "counted as a reader sees them", and so are a refusal's. A reader sees 20.
   - **What it did:** it said "“HAPPY BIRTHDAY SUSAN” has 21 characters, and a sign has room for 20." It does the same with U+200B before "Susan", U+200E at the start or U+2060 at the end. With U+202A and U+202C round "Susan", it says 22. A soft hyphen straight after a vowel isn't counted.
   - **In a shorter phrase,** it's accepted and splits the word on the board. For "Happy birthday" with the same soft hyphen, the form's offer and the customer's bubble show BIRTHDAY's letters as one word, but the friend's sign read BARTH DIY, with a gap wider than a space. `#friend-QklSVEjCrURBWXxPQXxJfG9wZW4` has such a gap. A phrase of U+200B alone, beside other signs, gets a shop with a blank board.

### What was tried

The built page, in Chromium, where the first review didn't look.

- Upgrading from c340509, 5230f5b and f65f68f, with the old tab still open. Stars, kept games, the friend's streets that were listed, old links and four markets all came through as they were.
- The form, with editing in mid-phrase, the browser's own undo, an input method, Clear in mid-word, and 40 odd or pasted phrases. All three kinds of link were copied and pasted back, on plain HTTP too.
- The rest of January's markets, and all 1,827 of 2028 to 2032. Each opens at par 5, with neither rude word. Today's market is right in six time zones, and the years 0 and 9999 open.
- 70 taps on signs and Undo, with marches on and the phone being turned, against a model. Also double taps in dialogs and on a winning call, a win while typing in the form, keys during loading, and keys from other keyboard layouts.
- Back to a page that the browser had kept while another tab played, quitting and killing the browser, and a game of 2,362 walkouts, which reloads in under half a second.
- Widths from 320 to 1,300, dark mode and forced colors. The only flaw is that street 12's header is 20 pixels too wide at 761, which cuts into the Sound button.
- The sound's level, by a meter. Each vowel sounds, and none clips. Turning it off lets the march that's under way finish its shouts.

Still nobody has listened to the sound, and no other browser or screen reader was tried.

### For the owner to decide

1. **One slip from E to R wipes a game for good.** On street 12, type E, A, I, O and then R. Nothing asks first, and neither Undo nor a reload brings the four walkouts back.
2. **Watching costs nothing if the link opens in a second tab,** as a friend's link usually will. Call O on street 2. Open `#result-street-2.T0FF` in a new tab, accept the warning, and watch to the end. Back in the first tab, call A and E. That earns three stars, though the warning said two at most. It follows from README.md's rule that the tab that moved last is kept.
3. **A tab that was left open can wipe a longer game.** Call O on street 12. In a second tab, undo that and call E, A, I, O and U. Back in the first, press Undo, and the kept game has no walkouts. This is the same rule, and nothing shows that the first tab is behind.
4. **A browser that's killed loses the latest moves and stars.** Two walkouts were gone after a kill 8 seconds later, and a win's stars after one about 2 seconds later. An ordinary quit lost nothing. README.md doesn't mention this.
