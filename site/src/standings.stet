// An expedition's score, which each of its legs shows.
import extra/data_table
import ../../src/expedition_view
import ../../src/game_view { GameView }

// A single game has none.
pub view Standings(game: GameView) {
  if game.leg is some(leg) { <StandingsCard code={leg.expedition}/> }
}

pub view StandingsCard(code: Text) {
  live expedition = Server.expedition_view.show(code)
  live columns = [
    data_table.column("name", "Member", sortable: false, cell_class: "wrap"),
    data_table.column("points", "Points", sortable: false),
  ]
  live table = data_table.table(@expedition?.standings, standing => standing.id, @columns)

  <div id="standings" class="card stack">
    <h2>"Standings"</h2>
    <data_table.Table table={@table} label="Standings" cards={false}>
      view cell(standing, field) {
        if field == "name" {
          <span class.you={standing.is_you}>{standing.name}</span>
          if standing.is_gone { " " <span class="badge">"Gone"</span> }
        } else {
          "{standing.points}"
        }
      }
    </data_table.Table>
  </div>
}
