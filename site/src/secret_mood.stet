import ../../share/mood { Mood }
import ./mood_icon { MoodIcon }

// A player can cover their mood if others can see their screen. It stays covered from one scene to
// the next.
var is_covered = false

pub view SecretMood(mood: Mood) {
  <div class="card stack first-on-phone">
    <div class="row">
      <h2>"Your secret mood"</h2>
      <button class="ghost small end" on.click={@is_covered = not @is_covered}>
        if @is_covered { "Show" } else { "Cover" }
      </button>
    </div>
    if not @is_covered {
      <div class="row">
        <MoodIcon mood={mood}/>
        <div>
          <strong id="my-mood">{mood.label}</strong><small class="muted">"“{mood.hint}”"</small>
        </div>
      </div>
    }
    <details>
      <summary>"All {Mood.all.size} moods"</summary>
      <p class="muted">"The traveler will pick from {Mood.all.map(it => it.name).join(", ")}."</p>
    </details>
  </div>
}
