// A tournament, as it's saved.
import ../share/overview { Details }
import ./ranking { Ranking }

pub data Tournament { organizer_id: Text, details: Details, entrants: Ranking = Ranking() }
