# The Weathered Inscription

A word game for three to nine friends. The host carves about forty words into a mountainside, and names a traveler. Everyone else is dealt a secret mood, and they take turns weathering away one word until six remain. The traveler then reads those six and picks their mood, and a replay shows the face wearing down.

    stet run --watch    # serves it at http://127.0.0.1:8081, with no settings needed
    stet test           # runs the tests; both of these need Node 22.15 or later
    stet prove          # proves the claims

Anyone can make an account, with a code that's mailed to them. With no mail settings, the server prints that mail instead. To try a game alone, sign up in three browser profiles. An admin is optional, and manages accounts at /people, but can't see other people's games.

Start reading at src/inscription.stet and src/game.stet, which are the data. src/rules.stet says how it may change, and src/access.stet says who may see and do what. The page is in site/, and NOTES.md has the rules in words.

## What's proved

For every change that the server can save (src/state.stet):
- Once a game has begun, no word is moved, rewritten or brought back. Only the player whose turn it is removes a word, and they remove just one.
- A turn passes to the next player in order, and only after a move or when its time is up.
- Weathering stops at exactly six words. Only then is a mood picked, and only by the traveler.
- No two players are dealt the same mood, and a deal never changes.
- Nobody joins, leaves or changes sides once a game has begun.
- Only the host carves, names the traveler, begins or calls a game off. A finished game is never changed or deleted.

For the functions that handle the words (src/inscription.stet and src/access.stet):
- Any surviving word can be removed until six remain, and only that occurrence goes. The survivors are listed in the order that they were carved. That a click reaches the right occurrence is only tested.
- Only people in a game can read its passage, and before it begins, only the host. The traveler isn't given the whole passage until they've picked.

For the query that draws a game's screen (src/secrets.stet):
- While more than six words remain, the traveler is sent the same whatever the words are and whichever have gone. Only how many there are shows.
- Until the traveler picks, nobody's screen depends on another player's mood.

## What's only tested

- That no other route gives away the passage or its removals.
- That the host is never the traveler. The server also checks this on every change.
- That every player gets a mood, that the deal is shuffled, and that the moves which should be allowed are.
- Dividing a passage into words, invitations, who wins, each person's record, and accounts.
- Everything on the page, including the replay, and what happens with stale screens, races, lost replies and crashes.

Nothing can stop a traveler from joining with a second account, or from looking at a friend's screen.

## Stet's parts

The page uses the starter's look, icons, avatars, relative times, dialogs, menus and toasts. It has no table, so extra/data_table isn't used: a game's people are a short list in turn order, and finished games are pictures. Tooltips were left out because the hints for moods are written beside them.

## Putting it online
Stet's pages are experimental, and `stet doc KNOWN.pages` lists their known bugs.

For a hosting service, run `stet release --verify --target x86_64-linux-gnu` and then `stet deploy docker`, which adds a Dockerfile and out/backup. Ship everything in out/, and give it these settings. `stet doc DEPLOY BACKUPS` has the rest.
- HOST=0.0.0.0 serves other machines, and PORT is 8080 by default. HOSTS lists the names that people call it by, separated by commas, such as notes.example.com or a router's nas.lan or nas.fritz.box. The server refuses any other, apart from an address or a local name such as localhost.
- STET_BEHIND_PROXY=https says that a proxy in front of it handles TLS. With no proxy, as on a local network, set it to `none`. Passwords and cookies then travel unencrypted.
- DATA is the folder that it saves in, which has to be on a disk that lasts. After the first start, set DATA_THERE=1, so that it won't start empty if that disk is missing. Back it up with `out/backup --from FOLDER --to NEW_FOLDER`, and never with cp.
- ADMIN_EMAIL and ADMIN_PASSWORD add an admin. Use an address that's yours, since its mail can reset the password. If no admin can sign in, a new address adds another.
- SMTP is the mail relay's HOST:PORT, and SMTP_LOGIN is user:password@HOST if it needs a login. MAIL_FROM is the sender's address, and SITE_URL is where a mail's links lead.
