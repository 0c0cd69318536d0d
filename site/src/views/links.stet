// The page's addresses. They differ only in the query, so any host of plain files can serve them.
import ../rules/parties { Party }

pub fn cover_link() -> Href { "?" }

pub fn visit_link(party: Party) -> Href { "?party={party.name}" }

pub fn letters_link(party: Party) -> Href { "?party={party.name}&letters=open" }
