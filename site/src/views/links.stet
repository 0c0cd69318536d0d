// The page's addresses. They differ only in the query, so any host of plain files can serve them.
import ../rules/parties { Party }
import ../rules/seasons { Season }

pub fn cover_link() -> Href { "?" }

pub fn visit_link(party: Party, season: Season) -> Href {
  if season == :lean { "?party={party.name}&season=lean" } else { "?party={party.name}" }
}

pub fn letters_link(party: Party, season: Season) -> Href {
  if season == :lean {
    "?party={party.name}&season=lean&letters=open"
  } else {
    "?party={party.name}&letters=open"
  }
}
