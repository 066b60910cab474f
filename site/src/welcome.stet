// What a visitor sees before signing in.
import ./face { CarvedWord, Face }
import ./sign_in { SignInForm }
import ../../share/passage

const example = """
  I was the greatest king in these mountains, and never lost a war.
  My enemies meant nothing to me. Let them leave their gold at my gate and crawl home.
  Kneel, stranger, for you stand where giants once trembled.
  """

// These are the positions of "I never meant to leave you".
const survivors = [0, 9, 15, 17, 21, 33]

// The example wears down as the visitor watches.
view Demonstration() {
  var gone: List<Int> = []
  live words = passage.words_of(example)

  task weather {
    var doomed = List.filled_by(@words.size, i => i).filter(i => not survivors.has(i))
    await sleep(1.5s)
    while not doomed.is_empty() {
      @gone.push(doomed.remove(Random.below(doomed.size)))
      await sleep(200ms)
    }
  }

  <Face words={@words}>
    view word(i) { <CarvedWord text={@words[i]} is_gone={@gone.has(i)}/> }
  </Face>
}

pub view Welcome() {
  <hgroup class="welcome">
    <h1>"The Weathered Inscription"</h1>
    <p>"Forty words are carved in a mountainside. Six will be left. What will they seem to say?"</p>
  </hgroup>
  <div class="with-aside">
    <Demonstration/>
    <div class="first-on-phone"><SignInForm/></div>
  </div>
  <HowToPlay/>
}

pub view HowToPlay() {
  <ol class="how-to-play" aria-label="How to play">
    <li>
      <h2>"Carve"</h2>
      "The host carves about forty words, gathers two or more friends, and names one of them the traveler."
    </li>
    <li>
      <h2>"Weather"</h2>
      "Everyone else is dealt a secret mood. They take turns wearing away one word, until six remain."
    </li>
    <li>
      <h2>"Read"</h2>
      "The traveler sees those six for the first time, and picks their mood. Whoever holds it wins."
    </li>
  </ol>
}
