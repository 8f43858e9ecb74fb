// The manual as people read it, a page at a time, with each thread in place.
import text_search
import server/backend { User }
import ../share/paging { sentences_per_page }
import ./access
import ./notes { Place, Summary }
import ./sentences { Line }
import ./source { Source }
import ./state { State, Thread }

pub data Note { thread: Summary, place: Place }
pub data Entry { line: Line, notes: List<Note> }
pub data ReaderPage { entries: List<Entry>, number: Size, page_count: Size }

export query page(user: User, db: State, manual_id: Text, search: Text, number: Int) -> ReaderPage {
  pass = access.open(db, user, manual_id)
  (text, threads) = (Source(db, pass), pass.threads(db))
  thread_ids = ids_by_position(text, threads)
  found = text.lines.filter(line => text_search.contains(line.text, search.trim()))

  // The page that was asked for may have gone since.
  page_count = max(1, paging.page_of(found.size))
  nearest = number.clamp(1, page_count)
  shown = found[(nearest - 1) * sentences_per_page..min(nearest * sentences_per_page, found.size)]
  entries = shown.map(line => Entry {
    line,
    notes: thread_ids[line.number - 1].map(id => {
      thread = threads.get(id) else panic("the id came from this map")
      Note { thread: Summary(db, pass, id, thread), place: Place(db, pass, id, thread, line) }
    }),
  })

  ReaderPage { entries, number: nearest, page_count }
}

fn ids_by_position(text: Source, threads: Map<Text, Thread>) -> List<List<Text>> {
  var ids = List.filled(text.lines.size, List<Text>())
  for id, thread in threads {
    for line in text.lines_with(thread) { ids[line.number - 1].push(id) }
  }

  ids
}
