# Reviews

## 2027-01-08, at 1c0b2d4

There are two small bugs, both in how a passage appears. Nothing that I tried lost a saved game, gave a wrong score, caused a panic, or sent anyone words or a mood that NOTES.md's table keeps from them.

### What I tried

- **The built server, against a model written from NOTES.md.** Ten people finished 507 games, 81 of them carved again, in single games and 93 expeditions. That included strangers, calls out of turn, repeated calls, 2,062 races of four moves, and five kills. Each move was accepted or refused as the model said. The words, moods and standings that I sampled agreed too, as did the words in the pages that the server draws. No move took over 20 ms. No deadline passed in that run.
- **The page, in scenes and in Chromium.** I tried a reload, Back, a lost reply and an outage while writing; two tabs rewriting; changing the traveler just as the game begins; a double press; a called-off leg; a carver who is left behind; the replay's controls; and random steps at each stage.
- **Odd and large input.** I tried mixed scripts, typographic punctuation, markup, NUL, the longest words, also on a phone, and a rewrite of 1.8 MB.

I didn't try an earlier release's data, or real mail.

### Bugs

**1. In a passage that mixes directions, a phrase reads backwards on the rock, and the traveler reads a different order from the one that the result quotes.**
- Input: carve `dog bites man`, then `אחת שתיים שלוש ארבע` nine times, then `סוף`. The Hebrew is "one two three four" and "end". Wear it down to its first six words, in Chromium at 1100 pixels.
- Right answer: each phrase reads as it was written, on every screen. SPEC.md says that surviving words always keep their original order.
- What it did: the players' rock and the replay show `MAN BITES DOG`, while "It now reads", just below the players' rock, shows `dog bites man`. The traveler's rock has `DOG BITES MAN` on one line. Its other line is all Hebrew, and reads "three two one". The finished screen then quotes it as "one two three".
- With `love you` and then four Hebrew words left, the traveler is shown `YOU LOVE`.
- The server sends the words in the right order. NOTES.md lets most of the words decide the direction, but doesn't say that a phrase in the other script is turned round, or that two screens may differ.

**2. An ellipsis or a long dash before a word is dropped, along with any quotation mark beside it.** This only changes how the stone looks.
- Input: carve `“…and then I left,” she said. “I never—”` and 30 more words.
- Right answer: the first word is `“…and`. NOTES.md says that punctuation with no word before it stays on the word after it, and `...and` typed with three dots does keep them.
- What it did: the stone has `and then I left,” she said. “I never—`, so each quotation has lost a mark. `…and` and `—Hola` lose their first character too.

### For the owner to decide

I saw each of these. README.md or NOTES.md allows it, or doesn't say.

- **A rewrite that keeps half of the passage lifts all protection for travelers.** Ann carved a 40-word passage again, kept its first two sentences, and replaced the other 20 words. Cy, who had seen it all, was accepted as the traveler, and read six words from those sentences. In another run, Ed was shown those 20 words as a player while he was still the traveler of a game with the whole passage. Nobody is warned. This is NOTES.md's second open question.
- **The same test can take a new passage for the old one,** since it counts common words each time they occur. Ann carved the tests' `kings_boast` again, and rewrote it to "I have the goat and you have the boat. I was late for the ferry, so I am here and you are home. When the tide turns I will come for the cheese, and only the cheese." Naming Cy was refused with "Cy has met this passage before".
- **A passage that's typed into a new game can have a traveler who knows every word,** with no warning.
- **A missing space after a full stop gives the traveler more than six words.** A passage that began `I owe you $100.Forgive me.Come home.Now` left the remnant `I owe you 100.Forgive me.Come home.Now`. The `$` was taken for punctuation, as `%` and a minus sign are.
- **A carver who is left behind loses their writing at a reload,** with no notice. It stays on the screen until then, and a carver who is still in the party gets theirs back.
- **A mood that's covered is shown again after a reload,** to anyone who can see that screen.
- **A join link that's pasted into "Game code" is refused** with "It may have begun already", though the game is open. So is a link whose code is in lower case.

### What's called proved

In a scratch copy I made two slips, and `stet prove` still proved all 121 claims. The committed code has neither, and README.md now names both gaps.
- Carving again didn't record where the passage came from, so anyone could be its traveler. src/encounters.tests catches that.
- Naming a traveler emptied the list of people who were sent away, which lets them join again. `stet test` passed too, so no check that I ran holds NOTES.md's rule 17 past the host's next step.

README.md also said that the server prints mail if it has no mail settings. The built server instead refuses to let anyone join, and logs why.

## 2027-01-08, a second look, at 3ea2047

There are three small bugs. The worst lets someone who knows a passage be its traveler. Nothing that I tried lost a saved game, gave a wrong score or caused a panic. The code is the same as at the review above, so its findings still stand.

### What I tried

I used the built server and Chromium, and scenes for hidden tabs and a called-off leg.

- **Deadlines, by the real clock,** with the server killed during the waits. Skipping, ending unread and going on without a carver were each offered within two seconds of the time, and worked.
- **Four earlier releases,** built from a33129f, 7bcf88c, f0f28f5 and 3181b79. Each saved games at every stage, and the last an expedition. Today's server kept their words, results and records, and carved their passages again. Pages that were left open could still move, pick and carve, though a player's page from the oldest two then needed a reload.
- **Accounts and mail,** through a relay on the loopback address: joining by a game's link, invitations, resets, and a refused, deferred or hanging address among good ones. I also signed the traveler in on a player's browser, after a sign-out and after a session ended, and found no passage there.
- **The data.** A journal that was halved, emptied or corrupted was refused, as was a second server. A torn last line was set aside and logged. With 810 finished games, someone's history took 23 ms.
- **The page** by touch, in dark mode, over plain HTTP, and in hidden tabs through an outage.

I didn't try a relay with TLS or a login, or a full disk. `stet deploy docker` needs a tool that this machine lacks, so I didn't try backups either.

### Bugs

**1. A rewrite that changes a word's apostrophe makes it a new word, so someone who knows the passage can be its traveler.**
- Input: Ann, Bo and Cy finish a game with `I'm sorry I didn't write. You're right, I wasn't kind, and I can't sleep. It's cold here and they won't let me leave. Tell mother the roof needs mending before winter, and keep the old grey goat away from town.` Ann carves it again, and the others join. She replaces the last sentence with `Seven ships sailed north without paying for any good wine, so trust no ferryman who sings loudly.` Every `'` becomes `’`, as a word processor would make it. She names Cy the traveler.
- Right answer: that's refused, since 23 of the 40 words are kept. NOTES.md says that it's the same passage if more than half are, "whatever their case, order and punctuation". With straight apostrophes it is refused.
- What it did: Cy was accepted, and the game began, with no warning.
- Case can do the same in Turkish. I rewrote bug 2's passage in Turkish capitals, as in `SİNİR KİR SIK`, and changed no word. Cy was refused before that, and accepted after it.

**2. In a Turkish passage, the traveler is shown other words than those that survived.**
- Input: carve `sinir kir sık sınır kır bitti. Bir gün seni gördüm, kalbim ışık gibi yandı. Şimdi gittin, içim acıyor, dilim sustu. Yıllar bitti, kapım açık kaldı. Affet beni, sevgilim, yine eve dön artık.` Wear it down to its first six words.
- Right answer: the traveler can read the words that were carved, as in `SİNİR KİR SIK SINIR KIR BİTTİ`. In Turkish, `i` and `ı` are different letters. `sinir` is "anger" and `sınır` is "border", and `kir` is "dirt" and `kır` is "countryside".
- What it did: the traveler's rock has `SINIR KIR SIK SINIR KIR BITTI`, so "anger" and "dirt" read as "border" and "countryside". The traveler is shown no other spelling before they pick.

**3. An invitation to play again runs off the screen if its host has a long name.** This only changes how the page looks.
- Input: `María Fernanda de los Ángeles Rodríguez García` finishes a single game, and carves the next passage. Bo opens the finished game.
- Right answer: the button fits, as her name does in the list above it. A name may have 100 characters, and this one has 46.
- What it did: "Join María … García's next game" is cut off, and the page scrolls sideways. It's 521 pixels wide in a window of 390, and 1,198 in one of 1,100.

### For the owner to decide

I saw each of these. README.md or NOTES.md allows it, or doesn't say.

- **When a later leg is called off, its next carver isn't told that their time is running.** Cy called off leg 2, which made it Ann's turn to carve. Her open page said only "This game has been called off, or you aren't in it", with its two links, and its title didn't mention a turn. Ten minutes later Di put her out of the expedition for good. Only the list of games, or an earlier leg's screen, would have told her.
- **"Go on without Ann" can end the expedition, and doesn't say so.** With three remaining, it asks "Go on without Ann? They'll keep their points, but they can't win or come back." Pressing "Go on" gave "The expedition is over. Bo wins it!", after one leg.
- **On a phone, tapping a word again to unchoose it can remove it.** At 390 by 664, the host taps `loved` in `kings_boast`, near the screen's foot. The "Weather" button appears over that very word, so a second tap there, 0.6 seconds later or more, makes the move. A quick double tap does no harm.
- **Nobody is told the pace before they're committed.** Neither the invitation nor the lobby says whether a turn is two minutes or a day, and nobody can leave a game once it has begun.
- **Time runs while the server is down.** A turn could be skipped after two minutes, though the server was down for 45 seconds of them. A carver's ten minutes ran through longer outages too.
- **Two people can have the same name, and nobody can change theirs.** The lobby shows only names, so a host can't tell a friend from a stranger who has the link and takes that name.
- **Someone whom staff have invited can't make their own account,** though README.md says that anyone can. They're told to use the invitation, or to ask for another if it has expired.
