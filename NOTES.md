# Notes

The *host* carves the passage, and names one friend as the *traveler*. Everyone but the traveler is a *player*, including the host. An *expedition* is a run of games, called *legs*, with one *party* and one score. A member who hasn't left it is *remaining*.

## Rules that must always hold

Who sees what:

| | While friends gather | While it weathers | When six words remain | Once it's finished, by a pick or unread |
|-|-|-|-|-|
| The host | The passage | As a player | As a player | Everything |
| A player | No words | The passage, its removals and their own mood | The same | Everything |
| The traveler | No words | No words | The six words alone | Everything |
| Anyone else, even an admin | With the code: the place, the host's name and how many have joined | Nothing | Nothing | Nothing |

1. Nobody sees more of a game than this table gives them. So the traveler sees no word before six remain, and until the game is finished, they see no removed word and nobody sees another's mood.
2. Nobody who has been shown the passage becomes the traveler, even if it was in another game and the passage has been carved again. That holds whatever its case or punctuation, within the limits that README.md gives. So the host can't be the traveler, and once a game has begun, nobody joins, leaves or changes sides.

Gathering:

3. Only the host rewrites the passage, sets the pace, names the traveler, sends someone away, begins the game or calls it off.
4. People join only by themselves. Someone who is sent away stays away, even if they had just left, and whatever the host does next.
5. A game has up to nine people, with one place each.
6. Someone has up to a hundred games that they carved on any one day, in UTC. Legs and passages that are carved again count, but a game that's called off doesn't.
7. A game's name never changes, and nor does its pace once it has begun.

Playing:

8. A game begins with a traveler, at least two players and a deal. Each player is dealt one mood, no two are the same, and they never change. The traveler gets none.
9. Surviving words always keep their original order, and read in it on every screen. No word is rewritten or brought back once the game has begun.
10. Every turn is a player's, and only that player removes a word. Just the occurrence that they chose goes, and it's marked with them and its step, so the replay is true.
11. Tapping one spot twice never removes a word.
12. A turn is skipped only once its time is up, and only by someone else in the game.

Ending:

13. Weathering stops at six words, never sooner or later. Only then is a game finished, by the traveler's pick, or by a player ending it unread after the traveler's time is up.
14. A game that's called off leaves no passage or deal behind. Once six words remain, it's never deleted.
15. A finished game never changes, even when its passage is carved again, and nor does an expedition that's over.
16. Only someone who was in a finished game invites its people to the next, or carves its passage again. After a leg, the invitation has to wait until the expedition is over.
17. A passage that's carved again starts with exactly the words of the first, in order.
18. A game that an earlier release saved opens with the same words and the same result.

Expeditions:

19. Joining the first leg is joining the later ones. Nobody is put in a leg unless they joined the first by themselves and haven't left.
20. An expedition has one leg in play at most, and only the next carver begins the next.
21. Nobody travels in two finished legs of one expedition, or in a leg that they carved.
22. The standings are exactly the points of the finished legs, so they reveal nothing of a leg in play.
23. A member is gone only by leaving between legs, by calling off a later leg, or by being left behind once their time to carve is up. They never come back.
24. Someone who has left sees no later leg's words or moods, and someone outside the party sees nothing of the expedition.
25. Between legs, the page of the last leg to begin tells each remaining member who carves next, even if that leg was called off.

## Other rules

The passage:
- The host writes it before the moods are dealt. The page asks before a suggestion or Escape discards what they've written.
- A word has up to 30 characters, and the whole text has up to 10,000 bytes. A rewrite has to meet today's count, which is shown as it's typed, even if an earlier release carved the stone.
- Other scripts' commas and question marks, such as `،`, `؟` and `，`, don't end a word.
- Anything with no letter or digit is left out, such as `&` between two spaces.
- Punctuation at the start of a word usually stays on it, as in `...so`. But a long dash or an ellipsis (…) there is left out, with any punctuation before it, so `—Hola` is carved as `Hola` and `“…and` as `and`.
- Words run from right to left if most of those that are shown are in a script such as Hebrew or Arabic. Neighboring words of one direction read in that direction, as in an ordinary line of text, and a number goes with the word before it.
- The traveler finds the six words without the gaps between them, and without the punctuation or symbols at their ends. The list of remnants has them that way too, and the replay has them as they were carved.

A game:
- It's named after a place that's drawn at random, so that its name can't give the passage away.
- Anyone with its link or code can join until it begins, with no approval.
- There are twelve moods. A lot decides who goes first, and turns then follow the list of players.
- A move is two taps with no scrolling between them, on a word and then on its button. The button is at the window's foot, or below the rock if that's in view. If it would be near the word, or near the spot that was tapped, it floats in another third of the window.
- Players see who took each word. The traveler sees whose turn it is and how many turns are left, and so can work out the passage's length.
- A late player can still move until they're skipped, and can't pass.
- The page offers to skip a turn, end a game unread or go on without a carver within a few seconds of when the server would accept that, and not before, whatever the device's clock says.
- Everyone is told how long the traveler has. In a game that an earlier release left at six words, that time is up already.
- A player is asked to confirm before ending a game unread. The traveler can't end it, but may still pick until someone does, and whichever is saved first stands.
- A game that ends unread has no pick and no winner. History lists it as "Unread", and it counts in nobody's record.
- The host can call off a game until six words remain. That deletes it for everyone, and reveals nothing.
- Anyone in a finished game can carve the next passage, and the finished game's screen then invites the rest. It shows each host's newest game that's still gathering, unless the viewer was sent away from that.
- Someone's record counts their wins as a player, and how often, as the traveler, they picked a mood that a player held.
- No mail is sent about turns. The list of games and the game's tab say when it's yours.

Carving a passage again:
- Every finished game's screen offers it to everyone who was in it. That includes a game that ended unread, and a leg whose expedition is still going on.
- They choose the pace and the kind of game, and are then alone in a new lobby. The new game has its own name, link and deal, invites nobody, and doesn't say where its passage came from.
- The host can't name a traveler, or begin with one, who has met the passage. That's anyone in the game that first had it, or in any game that has begun with it since. If that game was called off, its players still count, but its traveler doesn't.
- A game can't begin while one of its players is the traveler of an unfinished game with the same passage, since it would show them the words. The host is told who, but not which game.
- When a rewrite is compared with the passage, symbols count as punctuation. Accents tell words apart, except the Greek one, which capitals leave out.

Expeditions:
- The invitation and the lobby say whether a game is an expedition. The first leg's people are the party once it begins. Calling off the first leg leaves no expedition.
- The *rota* is the first leg's traveler, its other players in their listed order, and then its host. The next traveler is the first remaining member who hasn't traveled. The next carver is the remaining member just before them, going round to the rota's end if need be.
- A later leg begins as it's carved, at the first leg's pace, with its carver as host and every remaining member in it. Its turns follow the rota from a player drawn by lot.
- A carve is refused if the party has changed since the carver last saw it. They keep their writing, and are told who it's now for. A change that comes while they're writing stops their next press, even if the page has shown it.
- If nobody holds the picked mood, or the leg ends unread, nobody scores, but the traveler has traveled.
- A member is asked to confirm before leaving. They keep their points, are marked as gone, and can't win. Their own legs still show the standings, but the expedition leaves their list of games.
- A carver's time runs from when the last leg finished or the last carver went. Anyone else's leaving doesn't restart it.
- Once it's up, any other remaining member may go on without the carver, after confirming. The carver may still carve until someone does, and whichever is saved first stands.
- Calling off a later leg counts as its host leaving, and they're warned of that. Its traveler hasn't traveled, and the next leg takes its number.
- A called-off later leg's page shows the party what a finished leg's does about the next leg or the winners, and the standings. That includes anyone who has left. An outsider gets the page for a code that doesn't exist, and so does everyone if an earlier release called the leg off.
- It's over when no leg is in play, and either every remaining member has traveled or fewer than three remain. The remaining members with the most points share the win, unless they have none.
- An expedition has no screen of its own. Once the party has set out, each leg's screen has its number and the standings, highest first, with ties in rota order. A finished leg's screen also says who carves next, for whom and by when, or offers the way into the leg in play.
- At the end, each leg's screen names the winners, shows the six words and result of each leg that the viewer was in, and offers to play again. Those invitations follow the first leg, so the whole party sees them and may send them, including anyone who has left.
- Between legs, the list of games leads to the last leg, and says when it's yours to carve.
