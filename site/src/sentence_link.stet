// A link to one sentence, on its page of the manual.
import ../../share/paging

pub view SentenceLink(manual_id: Text, number: Int) {
  <a href="/manuals/{manual_id}?page={paging.page_of(number)}#sentence-{number}">
    "Sentence {number}"
  </a>
}
