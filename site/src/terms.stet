import ../../share/kind { Kind }
import ../../share/pace { Pace }

// What a host chooses for a new game. These are a form's fields `kind` and `pace`.
pub view Terms() {
  var kind = Kind.single

  <label>
    "Play"
    <select name="kind" aria-label="Play" value={edit @kind}>
      for choice in Kind.all { <option value={choice.name}>{choice.label}</option> }
    </select>
    <small>{@kind.hint}</small>
  </label>
  <label>
    "Pace"
    <select name="pace" aria-label="Pace">
      for pace in Pace.all { <option value={pace.name}>{pace.label}</option> }
    </select>
    <small>"Anyone who takes longer can be skipped."</small>
  </label>
}
