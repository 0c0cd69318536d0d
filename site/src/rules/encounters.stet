// Everything that a visitor can come upon in a room. The host moves the company of players about,
// but a landmark stays where it was built.
pub table Encounter | title: Str | phrase: Str         | is_landmark: Bool {
  bones             | "Bones"    | "the old bones"     | false
  lion              | "Lion"     | "the lion"          | false
  poet              | "Poet"     | "the poet"          | false
  sphinx            | "Sphinx"   | "the sphinx"        | false
  supper            | "Supper"   | "the supper"        | false
  apple             | "Apple"    | "the golden apple"  | false
  hoard             | "Hoard"    | "the hoard"         | false
  lamb              | "Lamb"     | "the lost lamb"     | false
  shade             | "Shade"    | "the shade"         | false
  host              | "You"      | "the minotaur"      | false
  pool              | "Pool"     | "the still pool"    | true
  weaver            | "Weaver"   | "the weaver"        | true
  hearth            | "Hearth"   | "the hearth"        | true
  bridge            | "Bridge"   | "the narrow bridge" | true
  olive             | "Olive"    | "the olive tree"    | true
}
