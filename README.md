# The Weathered Inscription

This is a word game for three to nine friends, who each play in their own browser. One of them, the *host*, carves a passage of 30 to 50 words into a mountainside, and names a friend as the *traveler*. Everyone else is a *player*, and is dealt a secret mood, such as boastful, sorry or lovesick.

The players take turns weathering away one word, and each tries to leave words that suit their own mood. When six remain, the traveler reads them for the first time and picks their mood. Whoever holds that mood wins, and a replay shows the face wearing down.

## Running it

You need Stet, and Node 22.15 or later. Run these in the project's folder:

    stet run --watch    # serves the game at http://127.0.0.1:8081, with no settings needed
    stet test           # runs the tests
    stet prove          # proves the claims

Some tests need Chromium as well, and "Tests that need Chromium" below says which.

## A first game

You can play all three parts yourself. Each person needs a browser profile of their own, since a profile's windows share one sign-in.

1. Run `stet run --watch`, and leave it running.
2. Open http://127.0.0.1:8081 in the first profile, and press **Create an account**. Enter the email `ann@example.com`, the name `Ann` and the password `a-long-password`, and press **Join**.
3. No mail is really sent, so look in the terminal for the mail with the subject "Your code to join". Copy its code into **Code**, and press **Join** again.
4. Do the same in two more profiles, for Bo at `bo@example.com` and Cy at `cy@example.com`.
5. As Ann, press **Carve a passage**, paste these thirty words into **Passage**, and press **Carve it**.

       I was the greatest king these mountains have ever known.
       I built ten towers and I loved only you, Mara.
       I wait here still, so come home when snow melts.

6. Ann's page now shows a code under "Invite friends". As Bo, and then as Cy, type it into **Game code** and press **Join**.
7. As Ann, press **Make traveler** beside Cy, and then **Deal the moods and begin**. Ann and Bo each see the passage and their own mood, and Cy sees no words.
8. Either Ann's page or Bo's says "It's your turn". On that page, press a word and then the **Weather** button. Take 24 turns between them, and leave just `I loved only you, come home`.
9. Cy now reads "I loved only you come home". As Cy, press **Lovesick**, and then **Declare it lovesick**.

All three pages now say "Cy found it lovesick", show both moods and play the replay. If Ann or Bo was dealt Lovesick, they win, and otherwise the mountain does.

## More ways to play

The host chooses a *pace*, so that nobody can hold the others up for long:

| | Together | Slowly | When that time is up |
|-|-|-|-|
| A player's turn | 2 minutes | A day | Anyone else in the game may skip it, which removes no word. |
| The traveler's pick | 10 minutes | 3 days | Any player may end the game *unread*, with no winner. |
| Carving an expedition's next leg | 10 minutes | 3 days | The others may go on without the carver. |

The host can choose an *expedition* instead of a single game. That's a run of games, called *legs*, with one party and one score, in which everyone travels once. Whoever holds the picked mood gets 2 points, and the traveler then gets 1. A member may leave between legs.

Anyone who was in a finished game or leg can *carve its passage again*, and is then the host of a new game with the same words. Old friends can join it as players, but its traveler has to be someone who hasn't met the passage, unless the host rewrites it to a new one.

Anyone can make an account, with a code that's mailed to them. A built server that has no mail settings lets nobody join. An admin is optional, and manages accounts at /people, but can't see other people's games.

## What's proved

`stet prove` shows that these hold for every input. The next three sections say what the proofs leave out.

**Secrets** (src/secrets.stet, src/access.stet and src/game_view.stet)
- A game's screen tells a stranger nothing of its passage or its moods. While friends gather, it tells nobody but the host anything of the passage.
- Until six words remain, the traveler's screen tells them nothing of the words but how many there are. From then until the game is finished, it shows those six in order, and nothing of the others.
- Once a game has begun, its players are sent their own mood, and the stone as it's saved. Until it's finished, nobody's screen depends on another's mood.
- The other routes read an unfinished game's passage only for a player's move or the host's rewrite. They read it otherwise, or another's mood, only once the game is finished, and only for someone who was in it. The exception is that an expedition's whole party learns who won each finished leg.

**A game** (src/rules/, src/playing.stet and src/beginning.stet)
- Only the host carves, sets the pace, names the traveler, sends someone away, begins the game or calls it off. Nobody adds more than a hundred games in a day, not counting those that are called off.
- A game has up to nine people. Except in an expedition's later legs, they join by themselves, and not while they're on the list of those who were sent away. Nobody joins, leaves or changes sides once the game has begun.
- It begins with a traveler and at least two players. Their moods all differ, and never change.
- The player whose turn it is can take any surviving word, and only that occurrence goes. It's marked truly for the replay, and no word is ever moved, rewritten or brought back after the game begins.
- Turns go in order. One passes only after a move, or when its time is up and someone else in the game skips it.
- Weathering stops at exactly six words. The traveler can then pick any mood, or a player can end the game unread once the traveler's time is up, and nothing else finishes it.
- Calling a game off deletes its passage and its moods. From six words on it's never deleted, and once it's finished it never changes.
- Only someone in a finished game can invite its people to the next.

**A passage that's carved again** (src/rules/shared_passage_rules.stet and src/gathering/)
- Only someone who was in the finished game can do it. The new game starts with exactly its words, and no other game changes.
- While a game is marked as sharing a passage, it can't begin with a traveler who has met that passage, or with a player who is still its traveler in an unfinished game. The marking is only tested.

**An expedition** (src/rules/expedition_rules.stet, src/expedition.stet, src/expedition_view.stet and src/legs.stet)
- Its party is the first leg's people, and their order never changes. Each later leg is carved by the next carver for the next traveler, and has just the remaining members.
- Nobody travels in two finished legs, or in one that they carved.
- A member is gone only by leaving between legs, calling off a later leg, or being left behind once their time to carve is up. Nobody comes back.
- Only the party is sent the standings, which are exactly the points of the finished legs. The winners are named once it's over, and it then never changes.

The claims in the code say more than this list does, such as exactly when a move is accepted.

## What's only tested

- **Secrets on every route.** The proofs are about who reads a passage or a deal. src/access.tests also plays two worlds that differ in only one secret, and compares what every route sends to those who mustn't know it.
- **Who shares a passage.** Carving again marks the new game, and a rewrite clears that mark if it makes a new passage. src/encounters.tests and src/inscription.tests check both.
- **That someone who is sent away stays on that list** while friends gather. src/invitations.tests tries the host's next steps and a restart.
- **That fair requests are accepted,** for a carve, a join, leaving a lobby, a rewrite, a beginning and a later leg. A rewrite's saving the new words is only tested too.
- **Words and chance.** That covers dividing a passage into words, stripping their punctuation, drawing the deal and the first turn at random, and giving a game that's carved again a new name.
- **Results and lists.** That covers who wins a single game, each person's history and record, the list of games, who is offered an invitation, ties in the standings, and the legs that are shown at the end.
- **Time.** That covers the length of a turn, and that the others can finish a game whichever one person walks away.
- **Everything on the page.** That includes which word a click sends, which way words run, that a second tap never removes a word, and that buttons come on time whatever the device's clock says. src/first_game.tests plays the example above.
- **Old data.** src/old_games.tests starts the server on what an earlier release saved.
- **Accounts, stale screens, races, lost replies and crashes.**

## What's checked at run time

- The host is always a player, and the traveler never is. `Game` checks this whenever one is made or changed.
- An expedition has up to nine members, with nobody listed twice in its party or among those who have traveled. `Expedition` checks this in the same way.
- A leg that finishes or is called off is the one that its expedition has in play. The proofs rely on that check, which is made on every such call.
- A passage that's carved again has more than six words.
- Only staff set someone else's name.

## Where the proofs stop

- They cover calls that don't panic, and they take Stet's store and sign-in on trust. They say nothing of how long a reply takes, or of how the page shows it.
- The saved rules are about changes, so they don't look at rows that another build saved.
- The claims share some code with the program, and so wouldn't notice a mistake in it. That code divides a passage into words, strips their punctuation, gives a turn's time limit and counts a day's games. It also says whom a host may name as the traveler, though the check as a game begins is proved separately.
- They don't rule out a mutation that gives a secret away by what it saves elsewhere, such as a new game's name, who goes first or a person's name. Nor do they rule out a route that compares a secret with a guess without opening it.

## Tests that need Chromium

- `stet test` uses Chromium for src/tapping.tests and for the tests in src/reading_order.tests that measure or picture the rock. It also does for any test that chooses a word, since the page then measures itself. Those are in src/game_view.tests, src/deadlines.tests and src/first_game.tests.
- Three tests of layout only run with `stet test FILE --browser`. They're in src/between_legs.tests, src/carving_again.tests and src/gathering.tests.
- `stet test --scripts` runs test/play.sh, which opens the built server's first screen in Chromium, and is skipped without it.

## Fine points and limits

**Where a word ends.** A word ends at a space, a long dash or an ellipsis (…). It also ends after two or more dots, two or more hyphens, or one of `,` `;` `:` `?` `!`, when a letter comes straight after, and it keeps that punctuation. Any other join stays one word, such as `1,000`, `U.S.` or `end.Then`, so a remnant can still read as more than six words.

**When a rewrite is a new passage.** It's still the same passage if it shares twelve or more pairs of neighboring words with the one that was carved again. A pair has to be in the same order, and counts only as often as both passages have it. Case and punctuation are ignored, also inside a word, and `i`, `ı`, `I` and `İ` are one letter. That rule has limits:
- With eleven pairs or fewer anyone may travel, even if the rewrite keeps twelve words in a row, or is the old words shuffled. A new passage that happens to share twelve is taken for the old one.
- Punctuation that moves a word's end does count. `great-est` is still "greatest", but `great—est` is two other words. So nine or more such changes can make a whole passage a new one.
- A passage that's typed into a new game is always a new one, so its traveler may know it.

**Mixed scripts.** Words never move on the players' rock or in the replay, so one that's gone still decides where its neighbors stand. Among Hebrew words, `love אחת you` runs from right to left, and once `אחת` has gone, `love` is still to the right of its scar and `you` to the left. The traveler's rock reads `LOVE YOU`.

**Capitals.** The rock's capitals follow no particular language, so Turkish `sinir` and `sınır` are both `SINIR` there. The traveler is also shown the six words beneath the rock, spelled as they were carved.

**Cheating.** Nothing can stop a traveler from joining with a second account, or from looking at a friend's screen.

## Known faults

Reviews found these, and they haven't been fixed.

- The button "Join …'s next game" runs off the screen if its host has a long name.
- A long dash or an ellipsis before a word isn't carved, and nor is a quotation mark beside it, so `“…and` becomes `and`.
- The traveler reads `$100` as `100` and `50%` as `50`.
- A join link is refused with "It may have begun already" if it's pasted into "Game code", or if its code is in lower case.
- Neither the invitation nor the lobby says what the pace is, and nobody can leave a game once it has begun.
- "Go on without …" doesn't warn that it will end an expedition of three.
- A carver who has been left behind loses their writing if they reload.
- A mood that a player has covered is shown again after a reload.
- Time runs on while the server is down, so a turn can be overdue as soon as it's back.
- Two people can have the same name, and nobody can change theirs. So a host can't tell a friend from a stranger who has the link and takes that name.
- Someone whom staff have invited can't make their own account, and has to use the invitation.

## Reading the code

Start at src/inscription.stet, src/game.stet and src/expedition.stet, which are the data. The files in src/rules/ say how it may change, with one for each subject and its tests beside it. src/access.stet says who may see and do what. The page is in site/, and NOTES.md has the rules in words.

## Stet's parts

The page uses the starter's look, icons, avatars, relative times, dialogs, menus and toasts, and extra/data_table for an expedition's standings. A game's people are a short list in turn order, and finished games are pictures, so those aren't tables. Tooltips were left out because the hints for moods are written beside them. The floating Weather button isn't in a floating.Panel, which sits beside its anchor, where a second tap could land.

## Putting it online
Stet's pages are experimental, and `stet doc KNOWN.pages` lists their known bugs.

For a hosting service, run `stet release --verify --target x86_64-linux-gnu` and then `stet deploy docker`, which adds a Dockerfile and out/backup. Ship everything in out/, and give it these settings. `stet doc DEPLOY BACKUPS` has the rest.
- HOST=0.0.0.0 serves other machines, and PORT is 8080 by default. HOSTS lists the names that people call it by, separated by commas, such as notes.example.com or a router's nas.lan or nas.fritz.box. The server refuses any other, apart from an address or a local name such as localhost.
- STET_BEHIND_PROXY=https says that a proxy in front of it handles TLS. With no proxy, as on a local network, set it to `none`. Passwords and cookies then travel unencrypted.
- DATA is the folder that it saves in, which has to be on a disk that lasts. After the first start, set DATA_THERE=1, so that it won't start empty if that disk is missing. Back it up with `out/backup --from FOLDER --to NEW_FOLDER`, and never with cp.
- ADMIN_EMAIL and ADMIN_PASSWORD add an admin. Use an address that's yours, since its mail can reset the password. If no admin can sign in, a new address adds another.
- SMTP is the mail relay's HOST:PORT, and SMTP_LOGIN is user:password@HOST if it needs a login. MAIL_FROM is the sender's address, and SITE_URL is where a mail's links lead.
