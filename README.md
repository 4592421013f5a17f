# The Vowels Walk Out

The sign shop has hung its vowels in the wrong places, and the street is offering BUTS and HOTS. Call a vowel out on strike: every copy leaves the signs for the back of the picket line, and the front of the line fills the vacancies in reading order. Restore the street in as few walkouts as you can.

- **Play** by clicking a vowel on a sign or its button, or by typing it. Pointing at one shows who would take its places. Z is Undo, R starts over, and H gives a hint.
- **Streets** has twelve puzzles, from par 2 to par 9, and a market that changes daily. Your stars are kept in the browser. A half-played street starts over on a reload.
- **Scramble for a friend** turns up to four phrases, of up to 20 characters each, into a link. The whole puzzle is in the link, so there's no server. It's encoded, but not encrypted.

It's written in Stet, whose pages are experimental. It has been tried only in Chromium.

    stet run --watch    # serves the page
    stet prove          # proves the claims
    stet test           # runs the tests, which need Chromium
    stet release        # writes the site to site/dist

## The rules, and what's proved

These are proved for every street, of calls that return.

| Rule | Where, in site/src |
|-|-|
| A walkout changes only the strikers' places, so consonants never move. | street.stet |
| The count of each vowel, across the signs and the line, never changes. | street.stet |
| The nth vacancy in reading order goes to the nth in the line, and the rest keep their order. | street.stet |
| A game's street comes from its start by legal walkouts alone, whatever is played or undone, so the first two rules hold for the whole game. | game.stet |
| Every puzzle has something wrong, and comes with legal walkouts that restore it. The page can only play or share a `Puzzle`, so this covers forged links too. | puzzle.stet |
| Par is the fewest walkouts possible. | puzzle.stet, solver.stet |
| When a hint gives a way forward, that way restores the street. | game.stet |

## What's only tested

- That the scrambler finds a scramble. It searches backward from the wording and the proved solver checks what it proposes, so a fault there could give an easier puzzle or none, but not an impossible one. In long wording, it may leave some signs right.
- That the picture and its animation show the game's street. Page tests read the signs and the line back by where each letter is on the screen.
- Which letters count as vowels, and which walkouts as legal. The claims share those two definitions with the code.
- Tidying typed phrases, the round trip through a link, hints to undo, the stars and their saving, and the daily market.
- That turning sound on breaks nothing. Nobody has listened to it.

## Where the brief was silent

- The vowels are A, E, I, O and U. Y and accented letters stay where they are.
- A vowel can be called only if it's on a sign. The line may end in any order.
- Strikers join the line before the vacancies are filled, so if they outnumber the pickets, the extra ones come straight back.
- Customers say what each sign should read, unless a friend has chosen to make you guess.

## The code

The rules are in the files named above, and scrambler.stet and challenge.stet make and carry a friend's street. layout.stet, lettering.stet, cast.stet and march.stet work out where things are drawn. None of those has vars or views. play.stet holds the game, and the views start at app.stet.

The page uses Stet's look, icons, dialog, toasts and shortcuts. It leaves out:

- extra/undo, since the history is part of `Game`, where the claims cover it;
- tooltips, since a preview marks several places in the drawing at once;
- icons for the goods in shop windows, which are emoji so that they're in color.
