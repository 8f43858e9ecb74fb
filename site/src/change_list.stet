// The sentences that differ from when a translator last signed off.
import extra/prose_diff { Paragraph, Piece, Span }
import ../../src/changes { Change }
import ./sentence_link { SentenceLink }

pub view ChangeList(manual_id: Text, changes: List<Change>) {
  if changes.is_empty() {
    <p>"No sentence differs from when you signed off."</p>
  } else {
    <p>
      "Since you signed off, {changes.size.with_noun("sentence has", "sentences have")} changed:"
    </p>
    <ul class="review-list" tabindex="0" aria-label="Changed sentences">
      for change in changes { <ChangeRow manual_id={manual_id} change={change}/> }
    </ul>
  }
}

view ChangeRow(manual_id: Text, change: Change) {
  <li class="change">
    <div class="row">
      match (change.was, change.now) {
        (_, none) => <span class="badge danger">"Deleted"</span>
        (none, _) => <span class="badge success">"New"</span>
        else => <span class="badge warning">"Reworded"</span>
      }
      if change.now is not none {
        <SentenceLink manual_id={manual_id} number={change.number}/>
      }
    </div>
    match (change.was, change.now) {
      (some(was), some(now)) => {
        (then_pieces, now_pieces) = marked(was, now)
        <ThenOrNow label="Then" pieces={then_pieces}/>
        <ThenOrNow label="Now" pieces={now_pieces}/>
      }
      (some(was), none) => <ThenOrNow label="Then" pieces={[Piece { change: :same, text: was }]}/>
      (none, some(now)) => <ThenOrNow label="Now" pieces={[Piece { change: :same, text: now }]}/>
      (none, none) => {}
    }
  </li>
}

// A margin's marks won't do, since they ignore case and commas.
fn marked(was: Str, now: Str) -> (List<Piece>, List<Piece>) {
  pieces = prose_diff.compare([paragraph(was)], [paragraph(now)]).flat_map(row => row.pieces)
  (pieces.filter(it => it.change is not :added), pieces.filter(it => it.change is not :removed))
}

fn paragraph(text: Str) -> Paragraph { Paragraph { spans: [Span { text }] } }

view ThenOrNow(label: Str, pieces: List<Piece>) {
  <small class="muted">{label}</small>
  <p class="source differences wording" dir="auto">
    for i, piece in pieces key i {
      match piece.change {
        :removed => <del>{piece.text}</del>
        :added => <ins>{piece.text}</ins>
        else => "{piece.text}"
      }
    }
  </p>
}
