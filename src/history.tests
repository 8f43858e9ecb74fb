// Plays drawn histories on the server and on a plain model, and compares what each translator is
// shown after every step.
import calls { Edit, Seen }
import server/scenarios { TestClient, kill, start }
import ./asking { Selection }
import ./board { BoardRow }
import ./cards { Card }
import ./confirmations { Target }
import ./main { play }
import ./manuals { Settings }
import ./office { Office }
import ./plain_manual {
  changed_between, Person, PlainAnswer, PlainConfirmation, PlainManual, PlainRecheck, PlainSentence,
  PlainSignOff, PlainThread, Term, Tongue, written,
}
import ./reader { Entry }
import ./sentences { Line, SeenSentence }
import ./sign_offs { Basis }
import ./standing { Standing }
import ./taking_off { Spot }
import ./team { Translator }
import ./threads { ThreadDetail }

// A choice from a list, which wraps around. With few choices, steps often touch the same thing.
type Pick = Int where 0 <= it <= 3
type Terms = List<Term> where 1 <= it.size <= 4
type Reply = air | water

// A translator confirms, undoes, signs and withdraws from the screen that they last looked at,
// however old that is. To finish is to look afresh, confirm every card that's left, and sign. The
// manager takes off and puts back from the screen that she last looked at too.
type Step =
  | add(after: Pick, terms: Terms)
  | reword(sentence: Pick, terms: Terms)
  | delete(sentence: Pick)
  | set_limit(Pick)
  | ask(sentence: Pick, first: Pick, last: Pick)
  | answer(thread: Pick, reply: Reply)
  | manager_looks
  | take_off(thread: Pick, line: Pick)
  | put_back(thread: Pick, line: Pick)
  | look(Person)
  | confirm(Person, card: Pick)
  | undo(Person, card: Pick)
  | sign(Person)
  | withdraw(Person)
  | finish(Person)
  | leave_or_join(Person)
  | put_back_for(Person, Tongue)
  | crash

type Steps = List<Step> where it.size <= 24

data Screen {
  targets: List<Target> = [],
  tongue: Tongue? = none,
  basis: Basis = Basis { edition: 0, language: none },
  rechecks: List<PlainRecheck> = [],
  at: Int = 0,
}

data World {
  office: Office,
  translators: List<Translator>,
  model: PlainManual,
  screens: List<Screen> = [Screen {}, Screen {}],
  managers_lines: List<Line> = [],
  manager_looked_at: Int = 0,
  now: Int = 0,
}

// These come first and never change, so that the other sentences lie on both sides of a page's end.
const padding = 48

fn World.new() -> World {
  office = Office("Wait.\n".repeat(padding), limit: 1)
  translators = office.translators(office.mia)
  var world = World { office, translators, model: PlainManual { limit: 1 } }
  opening: [Step] = [
    :add(0, [:pump, :lid, :two]),
    :add(1, [:pump, :upper, :half]),
    :add(2, [:lid, :two]),
    :ask(0, 1, 1),
    :answer(0, :water),
    :answer(0, :air),
    :manager_looks,
    :look(:ann),
    :look(:bo),
    :confirm(:ann, 0),
    :confirm(:bo, 1),
  ]

  for step in opening { world.play(step) }
  world
}

fn World.play(edit self, step: Step) {
  @now += 1
  match step {
    :add(after, terms) => @add(after % (@model.sentences.size + 1), terms)
    :reword(pick, terms) => if @pick_sentence(pick) is some(i) { @reword(i, terms) }
    :delete(pick) => if @pick_sentence(pick) is some(i) { @delete(i) }
    :set_limit(limit) => @set_limit(limit)
    :ask(pick, first, last) => if @pick_sentence(pick) is some(i) { @ask(i, first, last) }
    :answer(pick, reply) => @answer(pick % @model.threads.size, reply.name)
    :manager_looks => @manager_looks()
    :take_off(pick, line) => if @pick_spot(pick, line) is some(spot) { @take_off(spot) }
    :put_back(pick, line) => if @pick_spot(pick, line) is some(spot) { @put_back(spot) }
    :look(person) => if @model.team.has(person) { @look(person) }
    :confirm(person, pick) => if @pick_card(person, pick) is some(card) { @confirm(person, card) }
    :undo(person, pick) => if @pick_card(person, pick) is some(card) { @undo(person, card) }
    :sign(person) => @sign(person)
    :withdraw(person) => @withdraw(person)
    :finish(person) => if @model.team.has(person) { @finish(person) }
    :leave_or_join(person) => @leave_or_join(person)
    :put_back_for(person, tongue) => @put_back_for(person, tongue)
    :crash => {
      kill()
      start([])
    }
  }
}

fn World.pick_sentence(self, pick: Pick) -> Int? {
  if @model.sentences.is_empty() { none } else { pick % @model.sentences.size }
}

fn World.pick_card(self, person: Person, pick: Pick) -> Target? {
  targets = @screens[Int(person)].targets
  if targets.is_empty() { none } else { targets[pick % targets.size] }
}

fn World.pick_spot(self, thread: Pick, sentence: Pick) -> Spot? {
  if @managers_lines.is_empty() { return none }
  line = @managers_lines[sentence % @managers_lines.size]
  thread_id = @model.threads[thread % @model.threads.size].id
  Spot { thread_id, sentence_id: line.id, revision: line.revision }
}

fn World.client(self, person: Person) -> TestClient {
  if person is :ann { @office.ann } else { @office.bo }
}

fn World.entries(self, client: TestClient, search: Text = "") -> List<Entry> {
  first = client.send(Server.reader.page(@office.manual_id, search, 1))
  if first.page_count == 1 { return first.entries }
  first.entries + client.send(Server.reader.page(@office.manual_id, search, 2)).entries
}

// ## The steps

fn World.add(edit self, position: Int, terms: [Term]) {
  after = @entries(@office.mia)[padding + position - 1].line.id
  _ = @office.mia.send(Server.sentences.add(@office.manual_id, after, written(terms)))
  id = @entries(@office.mia)[padding + position].line.id
  @model.sentences.insert(position, PlainSentence { id, terms })
  @model.lapse_all(@now)
}

fn World.reword(edit self, position: Int, terms: [Term]) {
  edit sentence = @model.sentences[position]
  change = Edit.of(written(sentence.terms), written(terms))
  _ = @office.mia.send(Server.sentences.reword(@office.manual_id, sentence.id, change))
  if terms == sentence.terms { return }
  sentence.reworded_at.push(@now)
  sentence.terms = terms
  sentence.misfits = Set()
  @model.lapse_all(@now)
}

fn World.delete(edit self, position: Int) {
  line = @entries(@office.mia)[padding + position].line
  seen = Seen.of(SeenSentence { id: line.id, revision: line.revision })
  @office.mia.send(Server.sentences.delete(@office.manual_id, seen))
  _ = @model.sentences.remove(position)
  @model.confirmations.retain(it => it.sentence_id != line.id)
  @model.lapse_all(@now)
}

fn World.set_limit(edit self, limit: Pick) {
  change =
    Edit.of(Settings { title: "Kettle", limit: @model.limit }, Settings { title: "Kettle", limit })
  _ = @office.mia.send(Server.manuals.configure(@office.manual_id, change))
  if limit != @model.limit { @model.lapse_all(@now) }
  @model.limit = limit
}

fn World.ask(edit self, position: Int, one: Pick, another: Pick) {
  PlainSentence { id: sentence_id, terms, .. } = copy @model.sentences[position]
  (a, b) = (one % terms.size, another % terms.size)
  selection = Selection { first: min(a, b), last: max(a, b) }
  seen = Seen.of(written(terms))
  id = @office.mia.send(Server.asking.ask(@office.manual_id, sentence_id, seen, selection, "Why?"))
  thread = PlainThread {
    id,
    asked_on: sentence_id,
    source: terms,
    phrase: terms[selection.first..selection.last + 1],
  }

  preview = @office.mia.send(Server.asking.preview(@office.manual_id, sentence_id, selection))
  expect preview.total == @model.sentences.count(it => @model.shows(thread, it)) - 1
  @model.threads.push(thread)
}

fn World.answer(edit self, position: Int, text: Str) {
  edit thread = @model.threads[position]
  @office.answer(thread.id, text)
  if thread.answers.last()?.text == text { return }
  thread.answers.push(PlainAnswer { text, at: @now })
  @model.lapse_all(@now)
}

fn World.manager_looks(edit self) {
  @managers_lines = @entries(@office.mia)[padding..].map(entry => entry.line)
  @manager_looked_at = @now
}

// The sentence's position, unless it's been reworded or deleted since the manager looked.
fn World.position_if_unchanged(self, spot: Spot) -> Size? {
  @model.sentences.find_where(it => {
    it.id == spot.sentence_id and it.reworded_at.all(at => at < @manager_looked_at)
  })
}

fn World.take_off(edit self, spot: Spot) {
  thread = @model.threads.first_where(it => it.id == spot.thread_id) else never
  position = @position_if_unchanged(spot)
  is_allowed = position is some(i)
    and spot.sentence_id != thread.asked_on
    and (@model.shows(thread, @model.sentences[i]) or @model.sentences[i].misfits.has(thread.id))
  reply = @office.mia.post_call(Server.taking_off.take_off(@office.manual_id, Seen.of(spot)))
  expect (reply.status() == 200) == is_allowed and reply.status() < 500
  if is_allowed and position is some(i) {
    is_confirmed =
      @model.team.any(it => @model.confirmed_at(it, thread.id, spot.sentence_id) is not none)
    if is_confirmed and @model.shows(thread, @model.sentences[i]) { @model.lapse_all(@now) }
    _ = @model.sentences[i].misfits.add(spot.thread_id)
  }
}

fn World.put_back(edit self, spot: Spot) {
  position = @position_if_unchanged(spot)
  reply = @office.mia.post_call(Server.taking_off.put_back(@office.manual_id, Seen.of(spot)))
  expect (reply.status() == 200) == (position is not none) and reply.status() < 500
  if position is some(i) { _ = @model.sentences[i].misfits.swap_remove(spot.thread_id) }
  if @model.team.any(it => @model.status(it) is :signed_off and @expected_cards(it).any(is_left)) {
    @model.lapse_all(@now)
  }
}

fn World.look(edit self, person: Person) {
  targets = @entries(@client(person)).flat_map(entry => entry.margin.map(it => it.card.target))
  basis = @office.report(@client(person)).basis
  @screens[Int(person)] = Screen {
    targets,
    tongue: @model.tongues[Int(person)],
    basis,
    rechecks: @model.rechecks(person),
    at: @now,
  }
}

fn World.sees_own_language(self, person: Person) -> Bool {
  @screens[Int(person)].tongue == @model.tongues[Int(person)]
}

fn World.confirm(edit self, person: Person, card: Target) {
  Target { thread_id, sentence_id, .. } = card
  should_count = @model.team.has(person)
    and @sees_own_language(person)
    and @model.threads.first_where(it => it.id == thread_id) is some(thread)
    and @model.sentences.first_where(it => it.id == sentence_id) is some(sentence)
    and not thread.answers.is_empty()
    and @model.shows(thread, sentence)
    and not changed_between(thread, sentence, @screens[Int(person)].at, @now)
  reply = @client(person).post_call(Server.confirmations.confirm(@office.manual_id, Seen.of(card)))
  expect (reply.status() == 200) == should_count and reply.status() < 500
  if should_count {
    @model.confirmations.retain(it => not it.is_for(person, thread_id, sentence_id))
    @model.confirmations.push(PlainConfirmation { person, thread_id, sentence_id, at: @now })
  }
}

fn World.undo(edit self, person: Person, card: Target) {
  Target { thread_id, sentence_id, .. } = card
  is_of_another_version = @model.confirmed_at(person, thread_id, sentence_id) is some(confirmed)
    and @model.threads.first_where(it => it.id == thread_id) is some(thread)
    and @model.sentences.first_where(it => it.id == sentence_id) is some(sentence)
    and (not @sees_own_language(person)
      or changed_between(thread, sentence, @screens[Int(person)].at, confirmed))
  should_undo = @model.team.has(person) and not is_of_another_version
  reply = @client(person).post_call(Server.confirmations.undo(@office.manual_id, Seen.of(card)))
  expect (reply.status() == 200) == should_undo and reply.status() < 500
  if should_undo {
    if @model.confirmed_at(person, thread_id, sentence_id) is not none { @model.lapse(person) }
    @model.confirmations.retain(it => not it.is_for(person, thread_id, sentence_id))
  }
}

fn World.has_fresh_screen(self, person: Person) -> Bool {
  @sees_own_language(person) and @screens[Int(person)].at >= @model.changed_at
}

fn World.sign(edit self, person: Person) {
  should_sign = @model.team.has(person)
    and @has_fresh_screen(person)
    and not @expected_cards(person).any(is_left)
  seen = Seen.of(@screens[Int(person)].basis)
  reply = @client(person).post_call(Server.sign_offs.sign(@office.manual_id, seen))
  expect (reply.status() == 200) == should_sign and reply.status() < 500
  if should_sign {
    for ended in @model.rechecks(person) {
      expect @screens[Int(person)].rechecks.any(
        it => (it.thread_id, it.sentence_id) == (ended.thread_id, ended.sentence_id)
      )
      @model.confirmations.retain(it => not it.is_for(person, ended.thread_id, ended.sentence_id))
    }

    @model.sign_offs.retain(it => it.person != person)
    @model.sign_offs.push(PlainSignOff { person, sentences: @model.sentences })
  }
}

fn World.withdraw(edit self, person: Person) {
  should_withdraw = @model.team.has(person)
    and (@has_fresh_screen(person) or @model.status(person) is not :signed_off)
  seen = Seen.of(@screens[Int(person)].basis)
  reply = @client(person).post_call(Server.sign_offs.withdraw(@office.manual_id, seen))
  expect (reply.status() == 200) == should_withdraw and reply.status() < 500
  if should_withdraw { @model.lapse(person) }
}

fn World.finish(edit self, person: Person) {
  @look(person)
  for i, card in @expected_cards(person) {
    if is_left(card) { @confirm(person, copy @screens[Int(person)].targets[i]) }
  }

  @sign(person)
}

fn World.leave_or_join(edit self, person: Person) {
  language = @model.tongues[Int(person)].text
  translator = Translator { ..@translators[Int(person)], language }
  if @model.team.has(person) {
    @office.mia.send(Server.team.remove(@office.manual_id, Seen.of(translator)))
    @model.team.retain(other => other != person)
    @model.confirmations.retain(it => it.person != person)
    @model.sign_offs.retain(it => it.person != person)
  } else {
    @office.mia.send(Server.team.add(@office.manual_id, translator.id, language))
    @model.team.push(person)
  }
}

fn World.put_back_for(edit self, person: Person, tongue: Tongue) {
  if @model.team.has(person) { @leave_or_join(person) }
  @model.tongues[Int(person)] = tongue
  @leave_or_join(person)
}

// ## What a translator is shown

data CardFacts { number: Int, thread_id: Text, standing: Standing?, applied: Int, replaced: Text? }

fn CardFacts.new(number: Int, thread_id: Str, card: Card) -> CardFacts {
  CardFacts {
    number,
    thread_id,
    standing: card.my_standing,
    applied: card.applied_count,
    replaced: card.answer_i_applied,
  }
}

fn cards_in(entries: [Entry]) -> List<CardFacts> {
  entries.flat_map(entry => {
    entry.margin.map(it => CardFacts(entry.line.number, it.thread.id, it.card))
  })
}

fn is_left(card: CardFacts) -> Bool { card.standing is not some(:unanswered | :applied) }

fn is_reopened(card: CardFacts) -> Bool {
  card.standing is some(:answer_changed | :sentence_changed)
}

fn World.expected_cards(self, person: Person, search: Str = "") -> List<CardFacts> {
  var cards = List<CardFacts>()
  for position, sentence in @model.sentences {
    if not written(sentence.terms).lower_ascii().contains(search) { continue }
    for thread in @model.threads.filter(it => @model.shows(it, sentence)) {
      cards.push(CardFacts {
        number: padding + position + 1,
        thread_id: thread.id,
        standing: @model.standing(person, thread, sentence),
        applied: @model.applied_count(thread, sentence),
        replaced: @model.replaced(person, thread, sentence),
      })
    }
  }

  cards
}

fn World.expected_row(self, thread: PlainThread, cards: [CardFacts]) -> BoardRow {
  BoardRow {
    id: thread.id,
    phrase: written(thread.phrase),
    question: "Why?",
    answer: thread.answers.last()?.text else "",
    sentences: cards.size,
    due: if thread.answers.is_empty() { 0 } else { cards.size * @model.team.size },
    applied: cards.sum(card => card.applied),
    left_for_me: cards.count(is_left),
    reopened_for_me: cards.count(is_reopened),
  }
}

fn World.compare(self, person: Person) {
  client = @client(person)
  if not @model.team.has(person) {
    expect @entries(client) fails e and e.kind is :not_found
    return
  }

  for search in ["", "pump"] {
    expected = @expected_cards(person, search)
    expect cards_in(@entries(client, search)) == expected
    left = client.send(Server.reader.page(@office.manual_id, search, 1, only_left: true)).entries
    expect cards_in(left)
      == expected.filter(card => expected.any(it => it.number == card.number and is_left(it)))
    expect left.all(entry => not entry.margin.is_empty())
  }

  rows = client.send(Server.board.list(@office.manual_id))
  expect rows.size == @model.threads.size
  for thread in @model.threads {
    cards = @expected_cards(person).filter(card => card.thread_id == thread.id)
    ThreadDetail { cards: shown, taken_off, .. } = @office.detail(client, thread.id)
    expect taken_off.map(line => line.id)
      == @model.sentences.filter(it => it.misfits.has(thread.id)).map(it => it.id)
    expect shown.map(it => CardFacts(it.line.number, thread.id, it.card)) == cards
    expect rows.first_where(row => row.id == thread.id) == @expected_row(thread, cards)
    for i, listed in shown {
      slow = @model.team.filter(
        other => is_left(@expected_cards(other).filter(it => it.thread_id == thread.id)[i])
      )
      expect listed.yet_to_apply.map(it => it.name).sorted()
        == slow.map(it => Text(it.name)).sorted()
    }
  }

  @compare_report(person)
}

fn World.compare_report(self, person: Person) {
  (report, cards) = (@office.report(@client(person)), @expected_cards(person))
  mine = report.mine else panic("they're on the team")
  expect mine.name == person.name and report.team.has(mine) and report.team.size == @model.team.size
  expect mine.due == cards.count(card => card.standing is not some(:unanswered))
  expect mine.due - mine.applied == cards.count(is_left)
    and mine.reopened == cards.count(is_reopened)
  expect mine.status == @model.status(person)
    and report.manual.has_lapsed_signature == (mine.status is :lapsed)
  expect report.changes.map(it => (it.id, it.was, it.now)).sorted_by(it => it.0[..])
    == @model.changes(person)
  expect @model.rechecks(person) == report.rechecks.map(it => PlainRecheck {
    thread_id: it.thread_id,
    sentence_id: it.line.id,
    sentence: it.line.text,
    phrase: it.phrase,
    answer: it.answer,
  })

  expect mine.status is not :signed_off or report.rechecks.is_empty()

  signed_off = @model.team.count(it => @model.status(it) is :signed_off)
  expect report.readiness.signed_off == signed_off
    and report.readiness.awaits_answer == @model.awaits_answer()
  expect report.readiness.is_ready
    == (signed_off == @model.team.size and not @model.awaits_answer())
}

fn play_history(steps: [Step]) {
  play(() => {
    var world = World()
    for step in steps {
      world.play(step)
      for person in Person.all { world.compare(person) }
    }
  })
}

test "the reader, the board and each thread agree with a plain model" (steps: Steps)
    with scenarios {
  set_time_limit(5m)
  play_history(steps)
}

test "sign-offs agree with the model too, from a manual that's ready" (steps: Steps)
    with scenarios {
  set_time_limit(5m)
  ready: List<Step> = [:finish(:ann), :finish(:bo)]
  play_history(ready + steps)
}

// Only a thorough run draws steps that add or reword.
test "each kind of change lapses a sign-off or leaves it, as in the model" with scenarios {
  set_time_limit(2m)
  change = each(
    Step.add(0, [:lid]),
    :reword(2, [:upper, :two]),
    :reword(2, [:lid, :two]),
    :delete(2),
    :set_limit(0),
    :ask(0, 0, 0),
    :answer(0, :water),
    :put_back_for(:ann, :swedish),
  )
  play_history([
    :finish(:ann),
    :finish(:bo),
    change,
    :sign(:ann),
    :finish(:bo),
    :look(:ann),
    :withdraw(:ann),
  ])
}

test "a thread that's taken off agrees with the model too, once both have signed" (steps: Steps)
    with scenarios {
  set_time_limit(5m)
  opening: List<Step> = [:take_off(0, 1), :take_off(0, 2), :finish(:ann), :finish(:bo)]
  play_history(opening + steps)
}

test "each kind of change ends a taking off or leaves it, as in the model" with scenarios {
  set_time_limit(2m)
  change = each(
    Step.add(0, [:lid, :two]),
    :reword(2, [:upper, :two]),
    :reword(2, [:lid, :two]),
    :reword(0, [:lid]),
    :delete(2),
    :set_limit(0),
    :answer(0, :water),
    :crash,
  )
  play_history([
    :take_off(0, 2),
    change,
    :finish(:ann),
    :put_back(0, 2),
    :take_off(0, 2),
    :manager_looks,
    :take_off(0, 2),
  ])
}

test "each way for a thread to go and return agrees with the model, with or without signing"
    with scenarios {
  set_time_limit(3m)
  (going, returning) = each(
    (Step.take_off(0, 2), Step.put_back(0, 2)),
    (:set_limit(0), :set_limit(1)),
    (:reword(2, [:pump]), :reword(2, [:lid, :two])),
  )
  meanwhile = each(Step.finish(:ann), :look(:ann), :undo(:ann, 3), :leave_or_join(:ann))
  play_history([
    :ask(0, 2, 2),
    :answer(1, :air),
    :finish(:ann),
    going,
    :sign(:ann),
    meanwhile,
    returning,
    :sign(:ann),
  ])
}

test "a confirmation counts again when its thread returns, unless something has changed"
    with scenarios {
  meanwhile = each(Step.crash, :answer(0, :water), :reword(2, [:upper, :two]))
  play_history([:confirm(:ann, 2), :set_limit(0), :confirm(:bo, 2), meanwhile, :set_limit(1)])
}

// Drawn steps seldom confirm the same card twice with a change between.
test "an old screen fails, and a fresh one counts, after each of several changes" with scenarios {
  changes: [Step] = [
    :answer(0, :water),
    :reword(0, [:pump, :lid]),
    :answer(0, :air),
    :answer(0, :water),
  ]
  var steps = List<Step>()
  for change in changes {
    steps.extend([
      change,
      :confirm(:ann, 0),
      :look(:ann),
      :undo(:ann, 0),
      :confirm(:ann, 0),
      :undo(:bo, 0),
    ])
  }

  play_history(steps)
}

test "a screen confirms just while its language is its translator's" with scenarios {
  play_history([
    :put_back_for(:ann, :swedish),
    :confirm(:ann, 0),
    :put_back_for(:ann, :german),
    :confirm(:ann, 0),
    :put_back_for(:ann, :swedish),
    :look(:ann),
    :confirm(:ann, 0),
  ])
}
