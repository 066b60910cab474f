// Where a host starts a game.
import router
import ../../src/gathering
import ./layout { Shell }
import ./passage_field { PassageField, Preview }
import ./terms { Terms }
import ../../share/kind { Kind }
import ../../share/pace { Pace }
import ../../share/passage { Passage, words_of }

// `after` is the code of the game that the same friends have just finished.
view CarveScreen(after: Text? = none) at "/carve" in Shell {
  var text = ""

  <title>"Carve a passage"</title>
  <main class="flow">
    <hgroup>
      <h1>"Carve a passage"</h1>
      <p>"Write about forty words. The best passages have a little of every mood in them."</p>
    </hgroup>
    <div class="with-aside">
      <Preview words={words_of(@text)}/>
      <form class="card first-on-phone" on.submit={await carve(after, form)}>
        <PassageField text={edit @text}/>
        <Terms/>
        <button class="primary">"Carve it"</button>
      </form>
    </div>
  </main>
}

fn carve(after: Text?, passage: Passage, pace: Pace, kind: Kind) {
  code = await Server.gathering.carve(passage, pace, after, kind)
  router.push("/games/{code}")
}
