// The sentences that describe a game.
import ../../share/passage
import ../../src/expedition_view { ExpeditionView, Standing }
import ../../src/game_view { GameView, ShownWord }
import ./sides

pub fn status(game: GameView) -> Text {
  match game.scene {
    :gathering(_) if game.you.is_host =>
      sides.still_needed(game) else "Begin when everyone is here."
    :gathering(_) => "Friends are gathering. The host will name a traveler and begin."
    :weathering(turn, _) if turn.player_id == game.you.id =>
      "It's your turn. Choose a word to weather away."
    :weathering(turn, _) => "{player_name(game, turn.player_id)} is choosing a word."
    :being_read(_) =>
      "Six words remain, and {traveler_name(game)} is reading them for the first time."
    :approaching(_) => "You're the traveler. You'll reach the mountain when six words remain."
    :reading(_) => "You've arrived. These six words are all that the ages have left."
    :finished(_, none) => "The game ended unread. This is how the face wore down."
    :finished(_, _) => "The traveler has spoken. This is how the face wore down."
  }
}

pub fn is_your_move(game: GameView) -> Bool {
  game.scene is :reading(_)
    or (game.scene is :weathering(turn, _) and turn.player_id == game.you.id)
}

pub fn player_name(game: GameView, id: Str) -> Text {
  game.players.first_where(player => player.id == id)?.name
    else panic("players never leave a game that has begun")
}

pub fn traveler_name(game: GameView) -> Text { game.traveler?.name else "The traveler" }

// Says who took which word at `step`, if the game has got that far.
pub fn removal(game: GameView, words: [ShownWord], step: Int) -> Text? {
  word = try words.first_where(it => it.gone_at == step)
  "{player_name(game, try word.taken_by)} took “{passage.bare(word.text)}”"
}

// The words that a traveler would find, as one line, if the one at `without` went too.
pub fn text_as_found(words: [ShownWord], without: Int? = none) -> Text {
  var found = List<Text>()
  for position, word in words {
    if word.gone_at is none and without != position { found.push(passage.bare(word.text)) }
  }

  found.join(" ")
}

pub fn you_in(expedition: ExpeditionView) -> Standing {
  expedition.standings.first_where(member => member.is_you)
    else panic("only its party sees an expedition")
}

pub fn member_name(expedition: ExpeditionView, id: Str) -> Text {
  expedition.standings.first_where(member => member.id == id)?.name
    else panic("the standings have the whole party")
}
