// The manual as people read it, a page at a time, with each thread in place.
import json { Json }
import text_search
import server/backend { User }
import ../share/paging { sentences_per_page }
import ./access { Pass }
import ./cards { Card, Cards, is_true_card }
import ./manuals { Overview }
import ./sentences { Line }
import ./source { Source }
import ./state { State, Thread }
import ./summary { Summary }

pub data CardWithThread { thread: Summary, card: Card }
pub data Entry { line: Line, margin: List<CardWithThread> }

// A page that was open before a deploy reads the reply by these names.
pub CardWithThread is Json { card as "place" }
pub Entry is Json { margin as "notes" }

// The manual comes with the cards, so that the heading above them always names their language.
pub data ReaderPage { manual: Overview, entries: List<Entry>, number: Size, page_count: Size }

// `only_left` does nothing for a manager who isn't on the team.
export query page(
  user: User,
  db: State,
  manual_id: Text,
  search: Text,
  number: Int,
  only_left: Bool = false,
) -> ReaderPage {
  // On any page of any search, a sentence has just the threads that belong on it.
  claim if succeeds {
    every entry in result.entries {
      every id: Text {
        entry.margin.any(it => it.thread.id == id) == source.is_on(db, manual_id, id, entry.line.id)
      }
    }
  }

  claim if succeeds {
    every entry in result.entries {
      sentences.is_saved(entry.line, db, manual_id) and every it in entry.margin {
        is_true_card(it.thread, it.card, entry.line, db, manual_id, user.id)
      }
    }
  }

  claim if succeeds { result.manual.language == db.team.row((manual_id, user.id)) }

  // What's left never has a sentence on which its reader has nothing to apply.
  claim if succeeds and only_left and db.team.row((manual_id, user.id)) is not none {
    every entry in result.entries {
      any id: Text { cards.is_left(db, manual_id, user.id, id, entry.line.id) }
    }
  }

  pass = access.open(db, user, manual_id)

  // A search may be far longer than any sentence, so it's folded just once.
  wanted = text_search.fold(search.trim())
  var found = sentences.lines(db, pass)
    .filter(line => wanted.is_empty() or text_search.fold(line.text).contains(wanted))
  if only_left and pass.language is not none {
    found = Cards.on(db, pass, found).lines_left(db, user.id)
  }

  // The page that was asked for may have gone since.
  page_count = max(1, paging.page_of(found.size))
  nearest = number.clamp(1, page_count)
  shown = found[(nearest - 1) * sentences_per_page..min(nearest * sentences_per_page, found.size)]
  ReaderPage {
    manual: Overview(db, pass),
    entries: with_margins(db, pass, shown),
    number: nearest,
    page_count,
  }
}

fn with_margins(db: State, pass: Pass, lines: [Line]) -> List<Entry> {
  proved require pass.is_from(db)
  claim result.size == lines.size
  claim every i, entry in result { entry.line == lines[i] and entry.is_right(db, pass) }

  threads = pass.threads(db)
  positions = Source.of_lines(lines, pass.manual.limit).positions_by_id(threads)
  var entries = List<Entry>()
  for position, line in lines {
    invariant entries.size == position
    invariant every i, done in entries { done.line == lines[i] and done.is_right(db, pass) }

    ids = threads.keys().filter(id => positions[id].has(position))
    prove every id: Text {
      ids.has(id)
        == (access.saved_thread(db, pass.manual_id, id) is some(thread)
          and source.belongs_on(thread, line, pass.manual.limit))
    }

    entry = Entry { line, margin: ids.map(id => CardWithThread(db, pass, id, threads[id], line)) }
    prove every id: Text { entry.margin.any(it => it.thread.id == id) == ids.has(id) }

    prove entry.is_right(db, pass)
    entries.push(entry)
  }

  entries
}

fn CardWithThread.new(
  db: State,
  pass: Pass,
  id: Str,
  thread: Thread,
  line: Line,
) -> CardWithThread {
  claim result.thread.id == id
  claim if pass.is_from(db)
      and identical(access.saved_thread(db, pass.manual_id, id), some(thread)) {
    is_true_card(result.thread, result.card, line, db, pass.manual_id, pass.user_id)
  }

  CardWithThread { thread: Summary(db, pass, id, thread), card: Card(db, pass, id, thread, line) }
}

spec fn Entry.is_right(self, db: State, pass: Pass) -> Bool {
  (every it in @margin {
    is_true_card(it.thread, it.card, @line, db, pass.manual_id, pass.user_id)
  })
    and every id: Text {
      @margin.any(it => it.thread.id == id)
        == (access.saved_thread(db, pass.manual_id, id) is some(thread)
          and source.belongs_on(thread, @line, pass.manual.limit))
    }
}
