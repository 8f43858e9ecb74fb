// The people and the manuals that most scenes begin with, and what those people do.
import calls { Edit, Seen }
import test_tabs { BrowserTab }
import server/scenarios { TestClient }
import ./asking { Selection }
import ./confirmations { Target }
import ./manuals { Settings }
import ./people { invited }
import ./progress { Report }
import ./reader { Entry }
import ./sign_offs
import ./taking_off { Spot }
import ./team { Translator }
import ./sentences { Line, SeenSentence }
import ./spread
import ./standing { Standing }
import ./state { Language, Limit, Title }
import ./threads { ThreadDetail }
import ./words

// Mia manages the manual, which Ann puts into German and Bo into Swedish.
pub data Office { manual_id: Text, mia: TestClient, ann: TestClient, bo: TestClient }

pub fn Office.new(text: Str = kettle, limit: Limit = 2) -> Office {
  (mia, _) = invited("mia", :manager)
  ((ann, ann_id), (bo, bo_id)) = (invited("ann"), invited("bo"))
  manual_id = mia.send(Server.manuals.create(Settings { title: "Kettle", limit }))
  mia.send(Server.team.add(manual_id, bo_id, "Swedish"))
  mia.send(Server.team.add(manual_id, ann_id, "German"))
  _ = mia.send(Server.sentences.add(manual_id, none, text))
  Office { manual_id, mia, ann, bo }
}

// ## The sample manuals

// Measured from sentence 2, sentence 3 differs only in a number, 4 by two words, and 6 by three.
// Sentence 5 differs by one, but that's the word "pump".
const kettle = """
  # Before first use
  Prime the pump for 10 seconds.
  Prime the pump for 2.5 seconds.
  Then prime the pump for 3 minutes.
  Prime the lid for 10 seconds.
  Prime the pump.
  """

// Returns the id of an answered thread that's on the kettle's sentences 2, 3 and 4.
pub fn Office.answered_question(self) -> Text {
  id = @ask(@ann, 2, "pump")
  @answer(id, "The air pump.")
  id
}

const pumps = """
  Prime the pump for 10 seconds.
  Prime the pump for 20 seconds.
  Then prime the pump for 5 seconds.
  Close the lid.
  Then prime the pump for 5 minutes.
  """

// Also returns the id of an answered thread that's due on sentences 1, 2 and 3. At a limit of 2,
// it's on 5 too.
pub fn with_three_due() -> (Office, Text) {
  office = Office(pumps, limit: 1)
  id = office.ask(office.ann, 1, "pump")
  office.answer(id, "The air pump.")
  (office, id)
}

// The manual of `with_three_due`, once both translators have confirmed all three and signed off.
pub fn all_signed_off() -> (Office, Text) {
  (office, id) = with_three_due()
  for person in [copy office.ann, copy office.bo] { office.finish(person, id) }
  (office, id)
}

const clearing = """
  Clear the display.
  Clear the memory.
  Clear the area.
  Then clear the area.
  Close the lid.
  """

// Also returns the id of an answered thread that was asked on sentence 1, and is on 1 to 4.
pub fn with_clear_answered() -> (Office, Text) {
  office = Office(clearing)
  id = office.ask(office.ann, 1, "Clear")
  office.answer(id, "Erase what's stored there.")
  (office, id)
}

// ## Screens

pub fn Office.open(self, person: TestClient, screen: Str = "") -> BrowserTab {
  address: Text = "/manuals/{@manual_id}{screen}"
  person.open_tab(address)
}

pub fn Office.open_thread(self, person: TestClient, thread_id: Str) -> BrowserTab {
  person.open_tab("/manuals/{@manual_id}/questions/{thread_id}")
}

// ## The manual and its sentences

pub fn Office.configure(self, title: Title, limit: Limit) {
  change = Edit.of(@report(@mia).manual.settings, Settings { title, limit })
  _ = @mia.send(Server.manuals.configure(@manual_id, change))
}

pub fn Office.add_sentences(self, text: Str) {
  _ = @mia.send(Server.sentences.add(@manual_id, none, text))
}

pub fn Office.entries(self, person: TestClient) -> List<Entry> {
  person.send(Server.reader.page(@manual_id, "", 1)).entries
}

pub fn Office.line(self, number: Int) -> Line { copy @entries(@mia)[number - 1].line }

pub fn Office.reword(self, number: Int, text: Text) {
  line = @line(number)
  _ = @mia.send(Server.sentences.reword(@manual_id, line.id, Edit.of(line.text, text)))
}

pub fn Office.seen_sentence(self, number: Int) -> Seen<SeenSentence> {
  line = @line(number)
  Seen.of(SeenSentence { id: line.id, revision: line.revision })
}

pub fn Office.delete(self, number: Int) {
  @mia.send(Server.sentences.delete(@manual_id, @seen_sentence(number)))
}

// ## The team

// The team as this person sees it, in the order of their languages.
pub fn Office.translators(self, person: TestClient) -> List<Translator> {
  @report(person).team.map(row => Translator { id: row.id, name: row.name, language: row.language })
}

// Returns their id.
pub fn Office.remove_from_team(self, name: Str) -> Text {
  translator =
    @translators(@mia).first_where(it => it.name == name) else panic("they aren't on the team")
  @mia.send(Server.team.remove(@manual_id, Seen.of(translator)))
  translator.id
}

// Takes Ann off the team, and puts her back for this language.
pub fn Office.move_ann_to(self, language: Language) {
  @mia.send(Server.team.add(@manual_id, @remove_from_team("ann"), language))
}

// ## Threads

// Asks about a phrase in the sentence with this number, and returns the thread's id.
pub fn Office.ask(
  self,
  person: TestClient,
  number: Int,
  phrase: Str,
  text: Str = "Which one?",
) -> Text {
  (line, wanted) = (@line(number), words.keys(phrase))
  first = spread.find_phrase(words.keys(line.text), wanted) else panic("it isn't in the sentence")
  selection = Selection { first, last: first + wanted.size - 1 }
  person.send(Server.asking.ask(@manual_id, line.id, Seen.of(line.text), selection, text))
}

pub fn Office.answer(self, thread_id: Str, text: Text) {
  current = Text(@detail(@mia, thread_id).summary.answer?.text else "")
  _ = @mia.send(Server.threads.answer(@manual_id, thread_id, Edit.of(current, text)))
}

pub fn Office.detail(self, person: TestClient, thread_id: Str) -> ThreadDetail {
  person.send(Server.threads.detail(@manual_id, thread_id))
}

// The numbers of the sentences on which this person sees the thread.
pub fn Office.numbers_with(self, person: TestClient, thread_id: Str) -> List<Int> {
  @entries(person)
    .filter(entry => entry.margin.any(it => it.thread.id == thread_id))
    .map(entry => entry.line.number)
}

// ## Taking a thread off

pub fn Office.spot(self, thread_id: Str, number: Int) -> Seen<Spot> {
  line = @line(number)
  Seen.of(Spot { thread_id, sentence_id: line.id, revision: line.revision })
}

pub fn Office.take_thread_off(self, thread_id: Str, number: Int) {
  @mia.send(Server.taking_off.take_off(@manual_id, @spot(thread_id, number)))
}

pub fn Office.put_thread_back(self, thread_id: Str, number: Int) {
  @mia.send(Server.taking_off.put_back(@manual_id, @spot(thread_id, number)))
}

// The numbers of the sentences that this person sees under "Taken off".
pub fn Office.numbers_off(self, person: TestClient, thread_id: Str) -> List<Int> {
  @detail(person, thread_id).taken_off.map(line => line.number)
}

// ## Confirming

// What this person's button would confirm on the sentence with this number.
pub fn Office.target(self, person: TestClient, thread_id: Str, number: Int) -> Target {
  found = @detail(person, thread_id).cards.first_where(it => it.line.number == number)
  found?.card.target else panic("the thread isn't there")
}

pub fn Office.confirm(self, person: TestClient, thread_id: Str, number: Int) {
  person.send(Server.confirmations.confirm(@manual_id, Seen.of(@target(person, thread_id, number))))
}

// Confirms the thread wherever it is.
pub fn Office.confirm_all(self, person: TestClient, thread_id: Str) {
  for number in @numbers_with(person, thread_id) { @confirm(person, thread_id, number) }
}

pub fn Office.standings(self, person: TestClient, thread_id: Str) -> List<Standing> {
  @detail(person, thread_id).cards.filter_map(it => it.card.my_standing)
}

// ## Signing off

pub fn Office.report(self, person: TestClient) -> Report {
  person.send(Server.progress.report(@manual_id))
}

// Each translator's row, in the order of their languages.
pub fn Office.progress(self) -> List<Text> {
  @report(@mia).team.map(row => {
    reopened: Text = if row.reopened > 0 { ", {row.reopened} reopened" } else { "" }
    Text("{row.status.name} at {row.applied} of {row.due}{reopened}")
  })
}

pub fn Office.sign_off(self, person: TestClient) {
  person.send(Server.sign_offs.sign(@manual_id, Seen.of(@report(person).basis)))
}

pub fn Office.finish(self, person: TestClient, thread_id: Str) {
  @confirm_all(person, thread_id)
  @sign_off(person)
}
