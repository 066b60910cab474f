// Ending a game whose traveler has run out of time.
import test_tabs { css }
import server/scenarios { move_clock }
import ./friends { kings_boast, on_the_rock, worn_down }
import ./main { play }

with scenarios, test_tabs

test "if the traveler never picks, a player can still get to the moods and the replay" {
  play(() => {
    friends = worn_down()
    dealt = [friends.ann, friends.bo].map(player => Text(friends.mood_of(player).label))
    move_clock(10m)
    tab = friends.tab_of(friends.bo)
    tab.click("End the game unread")
    tab.click("End it unread")
    expect tab.texts(css(".person .badge")) == dealt
    expect on_the_rock(tab) == kings_boast.replace("\n", " ") and tab.is_visible("Pause")
  })
}
