import ../../share/kind { Kind }

// Tells a friend what they're joining.
pub view KindNote(kind: Kind) {
  <p id="kind"><strong>"{kind.label}."</strong>" {kind.hint}"</p>
}
