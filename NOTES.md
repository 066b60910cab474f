# Notes

The *host* carves the passage, and names one friend as the *traveler*. Everyone but the traveler is a *player*, including the host. An *expedition* is a run of games, called *legs*, with one *party* and one score. A member who hasn't left it is *remaining*.

## Open questions

- **What if the word between two phrases weathers away?** Among Hebrew words, `love אחת you` stands from right to left. Once `אחת` has gone, the players' rock and the replay still have `love` to the right of its scar and `you` to the left, since their words don't move. The traveler's rock and every line of survivors read `love you`.
- **Should punctuation that moves a word's end count when a rewrite is compared?** Today it does, since pairs are made of the words on the stone. `well—known` is two words and `well-known` is one. It takes at least nine such changes to make a whole passage a new one.

## Rules that must always hold

Who sees what:

| | While friends gather | While it weathers | When six words remain | Once it's finished, by a pick or unread |
|-|-|-|-|-|
| The host | The passage | As a player | As a player | Everything |
| A player | No words | The passage, its removals and their own mood | The same | Everything |
| The traveler | No words | No words | The six words alone | Everything |
| Anyone else, even an admin | With the code: the place, the host's name and how many have joined | Nothing | Nothing | Nothing |

1. The traveler can't see the passage or its removals before six words remain.
2. Nobody who has been shown the passage becomes the traveler, even if it was in another game and the passage has been carved again. That holds whatever its case or punctuation. So the host can't be the traveler, and once a game has begun, nobody joins, leaves or changes sides.
3. Surviving words always keep their original order, and read in it on every screen. No word is rewritten once the game has begun.
4. Removing a repeated word takes away only the occurrence that was chosen.
5. Only the player whose turn it is removes a word. They remove just one, and it never comes back.
6. Weathering stops at six words, never sooner or later.
7. Each player is dealt one mood, no two are the same, and they never change. The traveler gets none.
8. Nobody sees another's mood, and the traveler sees no removed word, until the game is finished.
9. A game is finished only when six words remain, by the traveler's pick, or by a player ending it unread after the traveler's time is up.
10. Once six words remain, a game is never deleted, and once it's finished, it's never changed.
11. Only the host rewrites the passage, sets the pace, names the traveler, sends someone away, begins the game or calls it off.
12. People join only by themselves, and not after being sent away. Joining an expedition's first leg is joining its later ones. A game has up to nine people, with one place each.
13. A game begins with a traveler, at least two players and a deal, and every turn is a player's.
14. The replay is true: each removal is marked with its step and the player who made it.
15. A turn is skipped only once its time is up, and only by someone else in the game.
16. A game that's called off leaves no passage or deal behind.
17. Someone who is sent away stays away, even if they had just left.
18. A game's name never changes, and nor does its pace once it has begun.
19. Only someone in a finished game invites its people to the next, and after a leg, only once the expedition is over.
20. Someone has up to a hundred games that they carved on any one day, in UTC. One that's called off doesn't count.
21. A game that an earlier release saved opens with the same words and the same result.
22. Nobody travels in two finished legs of one expedition, or in a leg that they carved.
23. The standings are exactly the points of the finished legs, so they reveal nothing of a leg in play.
24. Nobody is put in a leg unless they joined the first by themselves and haven't left.
25. An expedition has one leg in play at most, and only the next carver begins the next.
26. A member is gone only by leaving between legs, by calling off a later leg, or by being left behind once their time to carve is up. They never come back.
27. Someone who has left sees no later leg's words or moods, and someone outside the party sees nothing of the expedition.
28. An expedition that's over never changes.
29. A passage that's carved again starts with exactly the words of the first, in order.
30. Only someone who was in a finished game can carve its passage again.
31. Carving a passage again leaves the earlier game, its replay and its result as they were.
32. Between legs, the page of the last leg to begin tells each remaining member who carves next, even if that leg was called off.
33. Tapping one spot twice never removes a word.

## Other rules

- A game is named after a place that's drawn at random, so that its name can't give the passage away.
- Anyone with a game's link or code can join until it begins, with no approval, unless it's full or the host has sent them away.
- A passage has 30 to 50 words. The host writes it before the moods are dealt.
- README.md says where a word ends. Other scripts' commas and question marks, such as `،`, `؟` and `，`, don't end one. Punctuation with no word before it, as in `...and`, stays on the word after it. A word has up to 30 characters, and anything with no letter or digit is left out. The whole text has up to 10,000 bytes.
- A passage that's already carved keeps its words, however they'd be counted today. Its host can see it, begin with it or rewrite it. A rewrite has to meet today's count, which is shown as it's typed.
- Words run from right to left if most of those that are shown are in a script such as Hebrew or Arabic. Neighboring words of one direction read in that direction, as in an ordinary line of text, and a number goes with the word before it. On the players' rock and in the replay, a word that's gone still counts, so the others never move.
- The page asks before a suggestion or Escape discards what the host has written.
- The traveler finds the six words without the punctuation at their ends, and without the gaps between them. They're on the rock in capitals, and beneath it as they were spelled.
- There are twelve moods. A lot decides who goes first, and turns then follow the list of players.
- A move is two taps with no scrolling between them, on a word and then on its button. The button is at the window's foot, or below the rock if that's in view. If it would be near the word, or near the spot that was tapped, it floats in another third of the window.
- Players see who took each word. The traveler sees whose turn it is and how many turns are left, and so can work out the passage's length.
- The player who holds the picked mood wins. If nobody holds it, nobody wins.
- The host sets the pace, at two minutes or a day a turn. After that, anyone else in the game may skip the turn, which removes no word. A late player can still move until they're skipped, and can't pass.
- The page offers to skip a turn, or to end a game unread, within a few seconds of when the server would accept that, and not before, whatever the device's clock says.
- From the move that leaves six words, the traveler has ten minutes in a two-minute game, or three days in a slow one, and everyone is told so. In a game that an earlier release left at six words, their time is up already.
- After that, any player may end the game unread, and is asked to confirm. The traveler can't, but may still pick until someone does. Whichever is saved first stands, and a pick is final.
- A game that ends unread is finished, with no pick and no winner. History lists it as "Unread", and it counts in nobody's record.
- The host can call off a game until six words remain. That deletes it for everyone, and reveals nothing.
- Anyone in a finished game can carve the next passage, and the finished game's screen then invites the rest. It shows each host's newest game that's still gathering, unless the viewer was sent away from that.
- Someone's record counts their wins as a player, and how often, as the traveler, they picked a mood that a player held.
- No mail is sent about turns. The list of games and the game's tab say when it's yours.

Carving a passage again:
- Every finished game's screen offers it to everyone who was in it. That includes a game that ended unread, and a leg whose expedition is still going on.
- They choose the pace and the kind of game, and are then alone in a new lobby, as its host. Its stone has the saved words with none worn away, however they'd be counted today.
- The new game has its own name, link and deal, invites nobody, and doesn't say where its passage came from. It counts toward its host's hundred, and can be rewritten, called off or carved again like any other.
- The host can't name a traveler, or begin with one, who has met the passage. That's anyone in the game that first had it, or in any game that has begun with it since. If that game was called off, its players still count, but its traveler doesn't.
- A game can't begin while one of its players is the traveler of an unfinished game with the same passage, since it would show them the words. The host is told who, but not which game.
- README.md says when a rewrite is still the same passage. Symbols count as punctuation there. Accents still tell words apart, except the Greek one, which capitals leave out.
- A saved game stays as it was judged until it's next rewritten. A passage that's typed into a new game is always a new one.

Expeditions:
- The host chooses a single game or an expedition when carving, and the invitation and the lobby say which. The first leg's people are the party once it begins. Calling off the first leg leaves no expedition.
- The *rota* is the first leg's traveler, its other players in their listed order, and then its host. The next traveler is the first remaining member who hasn't traveled. The next carver is the remaining member just before them, going round to the rota's end if need be.
- A later leg begins as it's carved, at the first leg's pace, with its carver as host and every remaining member in it. Its turns follow the rota from a player drawn by lot. Otherwise it's an ordinary game, and counts toward its carver's hundred.
- A carve is refused if the party has changed since the carver last saw it. They keep their writing, and are told who it's now for. A change that comes while they're writing stops their next press, even if the page has shown it.
- The player whose mood is picked gets 2 points, and the traveler then gets 1. If nobody holds it, or the leg ends unread, nobody scores, but the traveler has traveled.
- A member can leave between legs, after confirming. They keep their points, are marked as gone, and can't win. Their own legs still show the standings, but the expedition leaves their list of games.
- A carver has ten minutes, or three days at the slow pace, from when the last leg finished or the last carver went. Anyone else's leaving doesn't restart that.
- After that, any other remaining member may go on without the carver, after confirming. The carver may still carve until someone does, and whichever is saved first stands. The offer comes by the server's clock, as a skip does.
- Calling off a later leg counts as its host leaving, and they're warned of that. Its traveler hasn't traveled, and the next leg takes its number.
- A called-off later leg's page shows the party what a finished leg's does about the next leg or the winners, and the standings. That includes anyone who has left. An outsider gets the page for a code that doesn't exist, and so does everyone if an earlier release called the leg off.
- It's over when no leg is in play, and either every remaining member has traveled or fewer than three remain. The remaining members with the most points share the win, unless they have none.
- An expedition has no screen of its own. Once the party has set out, each leg's screen has its number and the standings, highest first, with ties in rota order. A finished leg's screen also says who carves next, for whom and by when, or offers the way into the leg in play.
- At the end, each leg's screen names the winners, shows the six words and result of each leg that the viewer was in, and offers to play again. Those invitations follow the first leg, so the whole party sees them and may send them, including anyone who has left.
- Between legs, the list of games leads to the last leg, and says when it's yours to carve.
