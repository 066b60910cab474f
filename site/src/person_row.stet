import avatar { Avatar }
import ../../src/game_view { Person }

// One of a game's people, in a list. The children go at the end of the row.
pub view PersonRow(person: Person, children: view(), ...li) {
  <li class="person" ...>
    <Avatar name={person.name}/>
    <div>
      <span class="name">{person.name}</span>
      if describe(person.is_you, person.is_host) is some(note) { <small>{note}</small> }
    </div>
    children()
  </li>
}

table describe(is_you: Bool, is_host: Bool) -> Str? {
  true  | true  => "You, the host"
  true  | false => "You"
  false | true  => "Host"
  false | false => none
}
