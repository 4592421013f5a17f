# Reviews

## 2027-01-08, of db7bb26 (Pass it on)

No bug found.

### What was tried

The built page, in Chromium, with answers checked against a separate model of the game.

- The ticket's cases, the keyboard, a clipboard that works and one that refuses, a site in a folder, and screens of 320 by 568 and 568 by 320.
- 2,500 random steps in two tabs: moves, hints, reloads, watching and passing on. Walkouts, par, stars and every passed link matched the model, and passing on never changed what was stored. The picture matched too, after interrupted marches.
- 260 scrambles of ordinary phrases, and 24 odd or full-size wordings. Each got a link or a proper refusal. All 365 markets from 2027-01-08 open at par 5.
- Damaged, forged and huge links, wins of 99 and 100 walkouts, 31 friend's streets, storage that's blocked, full or cut short, keys pressed in dialogs, Back during the warning, and double clicks on Remove.
- The slowest Pass it on and hint among 2,000 modelled messes, of up to par 17. They took 0.7 s and 0.5 s in the page. The model agrees that no mess in town is above par 14.

Nobody listened to the sound, and no other browser was tried.

### For the owner to decide

1. **"Too tangled" can come after a single walkout, on a street that can be won.** Open `#friend-VEVBTSBMVU5DSCBBVCBOT09OClNFRSBZT1UgU09PTnxPT09PT0lBRUlFSVV8SUVVQXxvcGVu`, which the form made from "team lunch at noon" and "see you soon". Call A, and Pass it on gives no link, though I, E, I, U, A, E, O, I, A, E, A, U, I then wins. It also gives none after A on the market of 2027-01-09. By the model, 183 of 1,084 first walkouts on the form's streets are too tangled, and 4 of 1,752 on a year's markets. This is the open question in README.md.
2. **Your own passed link gives free hints.** On street 4, call A, pass it on, open the link and press Hint. It says to call I. Go back to street 4 and finish, and you get three stars.
3. **When storage is full, a move loses the game that was already saved.** Call E on street 4, fill the storage, call A and I, and reload. The street starts afresh, without the E. README.md gives this rule, and the page warns once. Stars that are won meanwhile are lost too, and the warning names only games.
4. **A customer can read a sign in another order than it's painted.** For the sign `A ١٢ ٣٤`, whose digits README.md accepts, the bubble has the two numbers the other way round. A sign that starts with the invisible U+202E is painted HELLO YOU, and its bubble says UOY OLLEH.
