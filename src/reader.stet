// The manual as people read it, a page at a time.
import text_search
import server/backend { User }
import ../share/paging { sentences_per_page }
import ./access
import ./sentences { Line }
import ./state { State }

pub data Entry { line: Line }
pub data ReaderPage { entries: List<Entry>, number: Size, page_count: Size }

export query page(user: User, db: State, manual_id: Text, search: Text, number: Int) -> ReaderPage {
  pass = access.open(db, user, manual_id)
  found = sentences.lines(db, pass).filter(line => text_search.contains(line.text, search.trim()))

  // The page that was asked for may have gone since.
  page_count = max(1, paging.page_of(found.size))
  nearest = number.clamp(1, page_count)
  shown = found[(nearest - 1) * sentences_per_page..min(nearest * sentences_per_page, found.size)]
  ReaderPage { entries: shown.map(line => Entry { line }), number: nearest, page_count }
}
