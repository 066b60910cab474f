// Finished games, as pictures of their six words.
import widgets/relative_time { RelativeTime }
import ../../src/overview { Remnant }
import ./face { PhraseFace }
import ./mood_icon { MoodIcon }

pub view Remnants(remnants: List<Remnant>) {
  <div class="tiles">
    for remnant in remnants { <RemnantTile remnant={remnant}/> }
  </div>
}

view RemnantTile(remnant: Remnant) {
  <a class="remnant" href="/games/{remnant.code}">
    <PhraseFace text={remnant.words}/>
    <div class="caption">
      if remnant.picked is some(mood) { <MoodIcon mood={mood}/> }
      <div>
        <strong>{result_of(remnant)}</strong>
        <small class="muted">
          "{remnant.place}, "
          if remnant.leg_number is some(number) { "leg {number}, " }
          <RelativeTime at={remnant.finished_at} is_past={true}/>
        </small>
      </div>
    </div>
  </a>
}

fn result_of(remnant: Remnant) -> Text {
  mood = remnant.picked else return "Unread"
  "{mood.label}: {remnant.winner else "the mountain"} won"
}
