# Reviews

## 2027-01-08, at 1c0b2d4

There are two small bugs, both in how a passage appears. Nothing that I tried lost a saved game, gave a wrong score, caused a panic, or sent anyone words or a mood that NOTES.md's table keeps from them.

### What I tried

- **The built server, against a model written from NOTES.md.** Ten people finished 507 games, 81 of them carved again, in single games and 93 expeditions. That included strangers, calls out of turn, repeated calls, 2,062 races of four moves, and five kills. Each move was accepted or refused as the model said. The words, moods and standings that I sampled agreed too, as did the words in the pages that the server draws. No move took over 20 ms. No deadline passed in that run.
- **The page, in scenes and in Chromium.** I tried a reload, Back, a lost reply and an outage while writing; two tabs rewriting; changing the traveler just as the game begins; a double press; a called-off leg; a carver who is left behind; the replay's controls; and random steps at each stage.
- **Odd and large input.** I tried mixed scripts, typographic punctuation, markup, NUL, the longest words, also on a phone, and a rewrite of 1.8 MB.

I didn't try an earlier release's data, or real mail.

### Bugs

**1. In a passage that mixes directions, a phrase reads backwards on the rock, and the traveler reads a different order from the one that the result quotes.**
- Input: carve `dog bites man`, then `אחת שתיים שלוש ארבע` nine times, then `סוף`. The Hebrew is "one two three four" and "end". Wear it down to its first six words, in Chromium at 1100 pixels.
- Right answer: each phrase reads as it was written, on every screen. SPEC.md says that surviving words always keep their original order.
- What it did: the players' rock and the replay show `MAN BITES DOG`, while "It now reads", just below the players' rock, shows `dog bites man`. The traveler's rock has `DOG BITES MAN` on one line. Its other line is all Hebrew, and reads "three two one". The finished screen then quotes it as "one two three".
- With `love you` and then four Hebrew words left, the traveler is shown `YOU LOVE`.
- The server sends the words in the right order. NOTES.md lets most of the words decide the direction, but doesn't say that a phrase in the other script is turned round, or that two screens may differ.

**2. An ellipsis or a long dash before a word is dropped, along with any quotation mark beside it.** This only changes how the stone looks.
- Input: carve `“…and then I left,” she said. “I never—”` and 30 more words.
- Right answer: the first word is `“…and`. NOTES.md says that punctuation with no word before it stays on the word after it, and `...and` typed with three dots does keep them.
- What it did: the stone has `and then I left,” she said. “I never—`, so each quotation has lost a mark. `…and` and `—Hola` lose their first character too.

### For the owner to decide

I saw each of these. README.md or NOTES.md allows it, or doesn't say.

- **A rewrite that keeps half of the passage lifts all protection for travelers.** Ann carved a 40-word passage again, kept its first two sentences, and replaced the other 20 words. Cy, who had seen it all, was accepted as the traveler, and read six words from those sentences. In another run, Ed was shown those 20 words as a player while he was still the traveler of a game with the whole passage. Nobody is warned. This is NOTES.md's second open question.
- **The same test can take a new passage for the old one,** since it counts common words each time they occur. Ann carved the tests' `kings_boast` again, and rewrote it to "I have the goat and you have the boat. I was late for the ferry, so I am here and you are home. When the tide turns I will come for the cheese, and only the cheese." Naming Cy was refused with "Cy has met this passage before".
- **A passage that's typed into a new game can have a traveler who knows every word,** with no warning.
- **A missing space after a full stop gives the traveler more than six words.** A passage that began `I owe you $100.Forgive me.Come home.Now` left the remnant `I owe you 100.Forgive me.Come home.Now`. The `$` was taken for punctuation, as `%` and a minus sign are.
- **A carver who is left behind loses their writing at a reload,** with no notice. It stays on the screen until then, and a carver who is still in the party gets theirs back.
- **A mood that's covered is shown again after a reload,** to anyone who can see that screen.
- **A join link that's pasted into "Game code" is refused** with "It may have begun already", though the game is open. So is a link whose code is in lower case.

### What's called proved

In a scratch copy I made two slips, and `stet prove` still proved all 121 claims. The committed code has neither, and README.md now names both gaps.
- Carving again didn't record where the passage came from, so anyone could be its traveler. src/encounters.tests catches that.
- Naming a traveler emptied the list of people who were sent away, which lets them join again. `stet test` passed too, so no check that I ran holds NOTES.md's rule 17 past the host's next step.

README.md also said that the server prints mail if it has no mail settings. The built server instead refuses to let anyone join, and logs why.
