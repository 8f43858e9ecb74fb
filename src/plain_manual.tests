// A slow, plain model of one manual, written from NOTES.md. It shares no code with the server, and
// goes by when things happened, where the server counts answers and revisions.
import ./standing { Standing }
import ./state { Language }
import ./status { Status }

pub table Term | text: Str | meaning: Str {
  pump         | "pump"    | "pump"
  lid          | "lid"     | "lid"
  upper        | "LID"     | "lid"
  two          | "2"       | "number"
  half         | "0.5"     | "number"
}

pub type Person = ann | bo

pub table Tongue | text: Language {
  german         | "German"
  swedish        | "Swedish"
}

// `at` is the number of the step at which something happened.
pub data PlainSentence {
  id: Text,
  terms: List<Term>,
  reworded_at: List<Int> = [],
  misfits: Set<Text> = Set(),  // the ids of the threads that are taken off it
}

pub data PlainAnswer { text: Text, at: Int }

pub data PlainThread {
  id: Text,
  asked_on: Text,
  source: List<Term>,
  phrase: List<Term>,
  answers: List<PlainAnswer> = [],
}

pub data PlainConfirmation { person: Person, thread_id: Text, sentence_id: Text, at: Int }

pub data PlainSignOff { person: Person, sentences: List<PlainSentence>, has_lapsed: Bool = false }

pub data PlainManual {
  limit: Int,
  team: List<Person> = [:ann, :bo],
  tongues: List<Tongue> = [:german, :swedish],  // each person's latest, on the team or off it
  sentences: List<PlainSentence> = [],
  threads: List<PlainThread> = [],
  confirmations: List<PlainConfirmation> = [],
  sign_offs: List<PlainSignOff> = [],
  changed_at: Int = 0,  // when a change last lapsed everyone
}

pub fn written(terms: [Term]) -> Text { terms.map(term => term.text).join(" ") }

pub fn PlainManual.shows(self, thread: PlainThread, sentence: PlainSentence) -> Bool {
  spelled(sentence.terms).contains(spelled(thread.phrase))
    and is_within(thread.source, sentence.terms, @limit)
    and not sentence.misfits.has(thread.id)
}

fn spelled(terms: [Term]) -> Text { terms.map(term => "<{term.meaning}>").join("") }

fn is_within(from: [Term], to: [Term], limit: Int) -> Bool {
  if limit < 0 { return false }
  if from.is_empty() or to.is_empty() { return from.size + to.size <= limit }
  is_within(from[1..], to[1..], if from[0].meaning == to[0].meaning { limit } else { limit - 1 })
    or is_within(from[1..], to, limit - 1)
    or is_within(from, to[1..], limit - 1)
}

// Whether the answer or the sentence changed between two steps, in either order.
pub fn changed_between(
  thread: PlainThread,
  sentence: PlainSentence,
  one: Int,
  another: Int,
) -> Bool {
  changes = thread.answers.map(answer => answer.at) + sentence.reworded_at
  changes.any(at => min(one, another) < at <= max(one, another))
}

pub fn PlainManual.confirmed_at(self, person: Person, thread_id: Str, sentence_id: Str) -> Int? {
  @confirmations.first_where(it => it.is_for(person, thread_id, sentence_id))?.at
}

pub fn PlainConfirmation.is_for(self, person: Person, thread_id: Str, sentence_id: Str) -> Bool {
  @person == person and @thread_id == thread_id and @sentence_id == sentence_id
}

pub fn PlainManual.standing(
  self,
  person: Person,
  thread: PlainThread,
  sentence: PlainSentence,
) -> Standing {
  answer = thread.answers.last() else return :unanswered
  confirmed = @confirmed_at(person, thread.id, sentence.id) else return :to_apply
  if answer.at > confirmed { return :answer_changed }
  if sentence.reworded_at.any(at => at > confirmed) { :sentence_changed } else { :applied }
}

pub fn PlainManual.applied_count(self, thread: PlainThread, sentence: PlainSentence) -> Int {
  @team.count(person => @standing(person, thread, sentence) is :applied)
}

// The answer that this person confirmed, if another has replaced it.
pub fn PlainManual.replaced(
  self,
  person: Person,
  thread: PlainThread,
  sentence: PlainSentence,
) -> Text? {
  if @standing(person, thread, sentence) is not :answer_changed { return none }
  confirmed = try @confirmed_at(person, thread.id, sentence.id)
  thread.answers.last_where(answer => answer.at < confirmed)?.text
}

// ## Signing off

pub fn PlainManual.lapse_all(edit self, now: Int) {
  @changed_at = now
  for edit it in @sign_offs { it.has_lapsed = true }
}

pub fn PlainManual.lapse(edit self, person: Person) {
  for edit it in @sign_offs {
    if it.person == person { it.has_lapsed = true }
  }
}

pub fn PlainManual.status(self, person: Person) -> Status {
  signed = @sign_offs.first_where(it => it.person == person) else return :working
  if signed.has_lapsed { :lapsed } else { :signed_off }
}

pub fn PlainManual.awaits_answer(self) -> Bool {
  @threads.any(thread => thread.answers.is_empty() and @sentences.any(it => @shows(thread, it)))
}

pub data PlainRecheck {
  thread_id: Text,
  sentence_id: Text,
  sentence: Text,
  phrase: Text,
  answer: Text,
}

pub fn PlainManual.rechecks(self, person: Person) -> List<PlainRecheck> {
  var found = List<PlainRecheck>()
  for sentence in @sentences {
    for thread in @threads.filter(it => not @shows(it, sentence)) {
      confirmed = @confirmed_at(person, thread.id, sentence.id) else continue
      answer = thread.answers.last_where(it => it.at < confirmed) else panic("it was answered")
      found.push(PlainRecheck {
        thread_id: thread.id,
        sentence_id: sentence.id,
        sentence: written(sentence.terms),
        phrase: written(thread.phrase),
        answer: answer.text,
      })
    }
  }

  found
}

// Each changed sentence's id, and its wording then and now.
pub fn PlainManual.changes(self, person: Person) -> List<(Text, Text?, Text?)> {
  signed = @sign_offs.first_where(it => it.person == person) else return []
  var found = List<(Text, Text?, Text?)>()
  for id in Set.of((signed.sentences + @sentences).map(it => it.id)) {
    was = signed.sentences.first_where(it => it.id == id).map(it => written(it.terms))
    now = @sentences.first_where(it => it.id == id).map(it => written(it.terms))
    if was != now { found.push((id, was, now)) }
  }

  found.sorted_by(it => it.0[..])
}
