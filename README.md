# The Weathered Inscription

A word game for three to nine friends. The host carves 30 to 50 words into a mountainside, and names a traveler. Everyone else is dealt a secret mood, and they take turns weathering away one word until six remain. The traveler then reads those six and picks their mood, and whoever holds it wins. A replay shows the face wearing down. The others may skip a turn after two minutes, or a day in a slow game. If the traveler hasn't picked after ten minutes, or three days in a slow game, any player may end the game unread.

The host can choose an *expedition* instead of a single game. That's a run of games, called *legs*, with one party and one score, in which everyone travels once. Whoever holds the picked mood gets 2 points, and the traveler then gets 1. Between legs a member may leave, and the others may go on without a carver who takes more than ten minutes, or three days at the slow pace.

Anyone who was in a finished game or leg can *carve its passage again*, and is then the host of a new game with the same words. Old friends can join it as players, but its traveler has to be someone who hasn't met the passage, unless the host rewrites it to a new one.

A rewrite is still the same passage if it shares twelve or more pairs of neighboring words with the one that was carved again. A pair has to be in the same order, and counts only as often as both passages have it. Case and punctuation are ignored, also inside a word, and `i`, `ı`, `I` and `İ` are one letter. That rule can't always be right. With eleven pairs or fewer anyone may travel, even if the rewrite keeps twelve words in a row, or is the old words shuffled. A new passage that happens to share twelve is taken for the old one. And words end as the next paragraph says, so a comma or a long dash that divides one makes two other words.

A word ends at a space, a long dash or an ellipsis (…). It also ends after two or more dots, two or more hyphens, or one of `,` `;` `:` `?` `!`, when a letter comes straight after, and it keeps that punctuation. Any other join stays one word, such as `1,000`, `U.S.` or `end.Then`, so a remnant can still read as more than six words.

The rock's capitals follow no particular language, so Turkish `sinir` and `sınır` are both `SINIR` there. The traveler is also shown the six words beneath the rock, spelled as they were carved.

To run it and check it:

    stet run --watch    # serves it at http://127.0.0.1:8081, with no settings needed
    stet test           # runs the tests; both of these need Node 22.15 or later
    stet prove          # proves the claims

The tests that choose a word or measure the page need Chromium too.

Anyone can make an account, with a code that's mailed to them. With no mail settings, `stet run` prints that mail instead, but a built server lets nobody join. To try a game alone, sign up in three browser profiles. An admin is optional, and manages accounts at /people, but can't see other people's games.

Start reading at src/inscription.stet, src/game.stet and src/expedition.stet, which are the data. The files in src/rules/ say how it may change, and src/access.stet says who may see and do what. The page is in site/, and NOTES.md has the rules in words.

## Limits

- Punctuation that moves a word's end counts when a rewrite is compared. `great-est` is still "greatest", but `great—est` is two other words. So nine or more such changes can make a whole passage a new one.
- A passage that's typed into a new game is always a new one, so its traveler may know it.
- Words never move on the players' rock or in the replay, so one that's gone still decides where its neighbors stand. Among Hebrew words, `love אחת you` runs from right to left, and once `אחת` has gone, `love` is still to the right of its scar and `you` to the left. The traveler's rock reads `LOVE YOU`.

## What's proved

For every change that the server can save (src/state.stet):
- People join only by themselves, except that an expedition's later legs start with its party. A game has up to nine people, with one place each.
- Only the host sends someone away, and nobody joins while they're on the game's list of those who were. It isn't proved that they stay on that list.
- Only the host carves, sets the pace, names the traveler, begins or calls a game off. Calling it off deletes its passage and its deal.
- A game begins with a traveler and at least two players, and the first turn is a player's.
- Every player is dealt a mood as it begins, no two the same, and a deal never changes.
- Nobody joins, leaves or changes sides once a game has begun.
- From then on, no word is moved, rewritten or brought back. Only the player whose turn it is removes a word, and they remove just one. It's marked with that player and the next step, which is what the replay shows.
- A turn passes to the next player in order, and only after a move, or when its time is up and someone else in the game skips it.
- Weathering stops at exactly six words, and from then on the game is never deleted.
- Only then can it be finished, either by the traveler's pick, or by a player ending it unread once the traveler's time is up.
- The traveler has ten minutes from the last move, or three days in a slow game, and nothing can change that deadline. In a game that an earlier release left at six words, it has passed already.
- A finished game is never changed.
- A game's name never changes, nor its pace once it has begun, and its turns are numbered one by one.
- Only someone in a finished game can invite its people to the next. After a leg, they have to wait until the expedition is over.
- Nobody carves more than a hundred games in a day, not counting those that are called off.

For a passage that's carved again, as well as the rules above:
- Only someone who was in the finished game can do it. The new game starts with exactly that game's words, in order, with none worn away.
- It doesn't begin with a traveler who has met the passage. That's anyone in its first game, or in another that has begun with it, except the traveler of one that was called off.
- Nor does it begin with a player who is still the passage's traveler in an unfinished game.

The last two are proved only for a game that's marked as sharing an earlier one's passage, and only its host can change that mark, in the lobby. The marking itself is only tested: carving again sets it, and a rewrite clears it if fewer than twelve pairs are shared. src/inscription.tests checks that count on drawn passages, in any case and punctuation. A passage that's typed into a new game is never marked, so its traveler may know it.

For an expedition and its legs, as well as the rules above:
- The party is the first leg's people. Their order, called the *rota*, is the traveler, the other players as listed, and then the host. The rota and the pace never change.
- A later leg is added only between legs, by the next carver, for the next traveler, with the other remaining members as its players, in rota order.
- Nobody is put in a later leg who wasn't in the first or has left, and its traveler hasn't carved it or traveled before.
- A leg is counted as it finishes, once, with its traveler, and the next carver's time starts then.
- A member is gone only if they leave between legs, call off a later leg, or run out of time to carve and another remaining member goes on without them. Nobody comes back. The time to carve restarts only if it's the carver who goes.
- Calling off the first leg deletes the expedition, and nothing else does. One that's over never changes.
- A later leg that's called off leaves a note of which expedition it was in, and no such note is ever removed.

For the rota and the score (src/expedition.stet, src/expedition_view.stet and src/legs.stet):
- The next traveler is the first remaining member who hasn't traveled, and the carver is the one before them, or else the last. The carver has ten minutes, or three days at the slow pace.
- There's another leg unless fewer than three members remain, or they've all traveled.
- A leg that's carved is for the party and the traveler that the page sent, and has the passage's words.
- A remaining member can leave whenever there's a leg to carve. Once its carver's time is up, any other can go on without them. A request that was meant for another leg or carver is refused.
- The whole party is sent the standings, and nobody else is. They have each member, highest first, with exactly the points of the finished legs.
- Winners are named once it's over, and not before. They're the remaining members with the most points, unless that's none.

For what people do on the page (src/playing.stet, src/beginning.stet, src/gathering.stet and src/invitations.stet):
- The player whose turn it is can remove any surviving word until six remain, and only the occurrence at the position that they sent goes.
- Anyone else in the game can skip an overdue turn, and that removes no word.
- At six words the traveler can pick any mood, and that's the one that's saved. They can do so late, unless the game has been ended.
- Once the traveler's time is up, any player can end the game unread, and it then has no pick.
- The host can call a game off until six words remain.
- Until the game begins, the host can name anyone else in it as the traveler, unless the passage was carved again and that person has met it. They can't name themselves.
- Until then, the host can also send anyone else away, even if they've just left. That takes them out of the game, and puts them on the list of those who were sent away.
- A new game's stone has the passage's words, in order. A rewritten one has 30 to 50 words.
- Anyone who was in a finished game can carve its passage again, unless they've carved a hundred games that day, or the new game's random code happens to be taken. They're then alone in a lobby of the pace and kind that they chose, which invites nobody. No other game, passage, deal or expedition changes.

For what the server sends to a game's screen, including its refusals (src/game_view.stet and src/secrets.stet):
- A stranger is sent the same whatever the passage and the deal are. While friends gather, nobody's screen but the host's depends on the passage. The host is sent the saved words, however they'd be counted today.
- While more than six words remain, the traveler is sent the same whatever the words are and whichever have gone. Only how many there are shows.
- At six, the traveler is sent the survivors in the order that they were carved. Until the game is finished, nothing that they're sent depends on what the other words were, where they stood, or when or by whom they were taken.
- Once the game has begun, players are sent every word in its place, and when and by whom it was taken, if it was. So is the traveler, once it's finished.
- At a called-off later leg's address, its expedition's party are sent that expedition's code. Anyone else is sent what they would be if there had been no such leg.
- Each player is sent the mood that they were dealt. Until the game is finished, nobody's screen depends on another player's mood.

For the other routes (src/main.stet, src/access.stet, src/deadlines.stet and src/invitations.stet):
- They read the passage of an unfinished game only for a player's move or the host's rewrite. They read a finished game's passage only for someone who was in it.
- They read another player's mood only once the game is finished, and only for someone who was in it. The exception is the standings, which learn just who won each finished leg, for that expedition's party.
- Asked whether a turn, the pick or the next leg is overdue, the server says so from when that time is up by its own clock, and not before.
- Invitations to play again come only from the last game's people, and never outnumber them. None is to a game that the viewer was sent away from. It's only tested that a stranger can't see them.

The compiler also checks that the page doesn't read the date from the device, except to say how long ago something was (site/src/app.stet).

## Where the proofs stop

- They cover calls that don't panic, and they take Stet's store and sign-in on trust. They say nothing of how long a reply takes.
- The saved rules are about changes, so they don't look at rows that another build saved.
- The proofs are about what the server saves and sends, and not how the page shows it.
- The claims share some code with the program, and so wouldn't notice a mistake in it. That code divides a passage into words, strips their punctuation, gives a turn's time limit and counts a day's games. It also says whom a host may name as the traveler, though the check as a game begins is proved separately.
- The proofs of secrecy are about reading a passage or a deal. They don't rule out a mutation that gives one away by what it saves elsewhere, such as a new game's name, who goes first or a person's name. Nor do they rule out a route that compares one with a guess without opening it.

## What's checked at run time

- That the host is always a player, and the traveler never is. `Game` checks this whenever one is made or changed.
- That only staff set someone else's name.
- That a passage which is carved again has more than six words.
- That an expedition has up to nine members, and nobody twice in its rota or among those who have traveled. `Expedition` checks this whenever one is made or changed.
- That a leg which finishes or is called off is the one that its expedition has in play. The proofs above rely on that check, which is made on every such call.

## What's only tested

- That no route gives a secret away in some other manner. src/access.tests plays two worlds that differ only in a secret, and compares every route's replies. It varies the passage while friends gather, at seven words and at six; which words were removed; and a player's mood, early in the game and at six words. In an expedition, it varies a later leg's passage for its traveler, and its passage and moods for someone who has left. For the traveler of a game that's carved again, it varies which game that came from.
- That the deal and the first turn are drawn at random.
- That a fair carve, join, leave, rewrite or begin is accepted, and that a rewrite saves the new words.
- Dividing a passage into words, stripping their punctuation, a turn's time limit, that an invitation is offered, who wins, each person's history and record, that an unread game counts in no record, and accounts.
- That a fair carve of a later leg is accepted, that ties in the standings are in rota order, the list of games, and which legs are shown at the end. src/expedition.tests also compares the rota with one that's kept on paper.
- That a game which is carved again has a different name from the last, and doesn't show where it came from.
- That games which an earlier release saved open with the same words and result. src/old_games.tests starts the server on such a release's data.
- That the others can finish a game, whichever one person walks away after it has begun.
- Everything on the page, including that a click sends its own word's position, that the traveler is shown the six words' spelling, which way the words run, the deadline that it shows, that its buttons come on time whatever the device's clock says, and playing the replay. That includes keeping a carver's writing. Four tests of layout, for Hebrew, the standings on a phone, the choices for carving again and the links after a game is called off, only run with `stet test FILE --browser`.
- That words read in the order that they were carved, in a passage that mixes scripts. src/reading_order.tests measures drawn passages on each rock.
- That a second tap on a word never removes it. src/tapping.tests taps every line of the rock, in four sizes of window and at several scroll positions.
- What happens with stale screens, races, lost replies and crashes.

Nothing can stop a traveler from joining with a second account, or from looking at a friend's screen.

## Stet's parts

The page uses the starter's look, icons, avatars, relative times, dialogs, menus and toasts, and extra/data_table for an expedition's standings. A game's people are a short list in turn order, and finished games are pictures, so those aren't tables. Tooltips were left out because the hints for moods are written beside them. The floating Weather button isn't in a floating.Panel, which sits beside its anchor, where a second tap could land.

## Putting it online
Stet's pages are experimental, and `stet doc KNOWN.pages` lists their known bugs.

For a hosting service, run `stet release --verify --target x86_64-linux-gnu` and then `stet deploy docker`, which adds a Dockerfile and out/backup. Ship everything in out/, and give it these settings. `stet doc DEPLOY BACKUPS` has the rest.
- HOST=0.0.0.0 serves other machines, and PORT is 8080 by default. HOSTS lists the names that people call it by, separated by commas, such as notes.example.com or a router's nas.lan or nas.fritz.box. The server refuses any other, apart from an address or a local name such as localhost.
- STET_BEHIND_PROXY=https says that a proxy in front of it handles TLS. With no proxy, as on a local network, set it to `none`. Passwords and cookies then travel unencrypted.
- DATA is the folder that it saves in, which has to be on a disk that lasts. After the first start, set DATA_THERE=1, so that it won't start empty if that disk is missing. Back it up with `out/backup --from FOLDER --to NEW_FOLDER`, and never with cp.
- ADMIN_EMAIL and ADMIN_PASSWORD add an admin. Use an address that's yours, since its mail can reset the password. If no admin can sign in, a new address adds another.
- SMTP is the mail relay's HOST:PORT, and SMTP_LOGIN is user:password@HOST if it needs a login. MAIL_FROM is the sender's address, and SITE_URL is where a mail's links lead.
