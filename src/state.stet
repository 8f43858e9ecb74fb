// What the server saves, and the rules that it follows. Rows are held in memory, and each change is
// synced to a log on disk before the reply is sent.
part lapsing
part strays

import server/members
import server/private_rows { Private }
import server/saved_state
import server/store
import ./roles { Role }
import ./row_rules
import ./words { Span }

// A form shows the message that follows each `where`.
pub type UserName = Text
  where not it.is_blank() and it.char_count() <= 100, "Enter a name of up to 100 characters."

pub type Title = Text
  where not it.is_blank() and it.char_count() <= 100, "Enter a title of up to 100 characters."

pub type Language = Text
  where not it.is_blank() and it.char_count() <= 40, "Enter a language of up to 40 characters."

pub type SentenceText = Text
  where not it.is_blank() and it.char_count() <= 500, "Enter a sentence of up to 500 characters."

pub type PostText = Text
  where not it.is_blank() and it.char_count() <= 1_000, "Write from 1 to 1,000 characters."

pub type Limit = Int where 0 <= it <= 10, "Choose a limit from 0 to 10 words."

pub const max_sentences = 2_000
pub const max_threads = 500

pub data Manual {
  title: Title,
  limit: Limit,              // how many words may differ in a sentence that a thread spreads to
  outline: List<Text> = [],  // the sentences' ids, in reading order
  edition: Int = 0,          // goes up whenever the sentences, an answer or the limit change
}

// `revision` goes up whenever the text changes.
pub data Sentence { text: SentenceText, is_heading: Bool, revision: Int = 1 }

pub data Post { text: PostText, author_id: Text, at: Moment }

// `source` is the sentence as it read when the question was asked, and `phrase` is a part of that.
pub data Question { sentence_id: Text, source: SentenceText, phrase: Span, post: Post }

// A phrase that was saved when words were cut differently may have only part of one.
pub fn Question.whole_phrase(self) -> Span { @phrase.in_whole_words(@source) }
pub fn Question.phrase_text(self) -> Text { @whole_phrase().of(@source) }

pub data Thread {
  question: Question,
  answers: List<Post> = [],  // The last is the one that stands.

  // The revision of each sentence that it was taken off, by id. No revision or id comes back, so
  // an entry counts for nothing once its sentence is reworded or deleted.
  taken_off: Map<Text, Int> = Map(),
}

pub fn Thread.is_taken_off(self, sentence_id: Str, revision: Int) -> Bool {
  @taken_off.get(sentence_id) == revision
}

// What was confirmed: the answer's number in its thread, from 1, and the sentence's revision.
pub data Version { answer: Size, sentence: Int }

// A translator's latest signature. Changing one of their confirmations withdraws it too.
pub data SignOff { edition: Int, at: Moment, is_withdrawn: Bool = false }

// The text of each of a manual's sentences, in reading order.
pub data Wordings { by_id: Map<Text, Text> }

// A manual may describe a product that isn't out yet, so its text is private. The owner of such a
// row is the manual.
pub type State {
  // By user id. Show these to others, and not email addresses.
  pub names: store.Table<Text, UserName> = store.Table(),
  pub manuals: store.Table<Text, Manual> = store.Table(),         // by id
  pub team: store.Table<(Text, Text), Language> = store.Table(),  // by manual and user

  // By manual and id.
  pub sentences: store.Table<(Text, Text), Private<Sentence>> = store.Table(),
  pub threads: store.Table<(Text, Text), Private<Thread>> = store.Table(),

  // By manual, thread, sentence and user.
  pub confirmations: store.Table<(Text, Text, Text, Text), Version> = store.Table(),

  // By manual and user. What was signed is long and seldom read, so it has a table of its own.
  pub sign_offs: store.Table<(Text, Text), SignOff> = store.Table(),
  pub signed_wordings: store.Table<(Text, Text), Private<Wordings>> = store.Table(),
}

pub State is store.Tables

pub fn State.put_thread(edit self, manual_id: Str, id: Str, take thread: Thread) {
  @threads.put((manual_id, id), Private(manual_id, thread))
}

pub const database = saved_state.Database<State>.new()

// Users sign in with an email address that they've shown is theirs. Their session is in a cookie.
pub const store_options: saved_state.Options = saved_state.Options {
  members: members.Options {
    token_transport: :cookie,
    names: :confirmed_emails,
    // So that an admin who leaves can be removed by another. Any admin can then demote or disable
    // the rest, so say that in your README.
    top_role: Role.admin.rank(),
  },
}

pub State is saved_state.Stored {
  keeps_members = true
  keeps_jobs = true
  staff_role = Role.manager.rank()  // The lowest rank for an export that takes `Staff`.

  // This runs after every change. If a rule is broken, nothing is saved.
  fn rules(before: State, after: State, edit tx: saved_state.Tx) {
    State { names, manuals, team, sentences, threads, confirmations, sign_offs, signed_wordings } =
      after
    is_manager = tx.role >= Role.manager.rank()

    only_own_name = names.all_changes(before.names, (user_id, _, _) => user_id == tx.user_id)
    tx.guard_rule("only a manager can set someone else's name", only_own_name or is_manager)

    only_managers = manuals.all_changes(before.manuals, (_, _, _) => is_manager)
      and team.all_changes(before.team, (_, _, _) => is_manager)
      and sentences.all_changes(before.sentences, (_, _, _) => is_manager)
    kept_managers =
      tx.keeps_rule("only a manager changes a manual, its team or its sentences", only_managers)
    proved require kept_managers

    revisions_follow = sentences.all_changes(before.sentences, (_, was, now) => {
      row_rules.revision_follows_text(was, now)
    })

    kept_revisions =
      tx.keeps_rule("a sentence's revision goes up just when its text changes", revisions_follow)
    proved require kept_revisions

    only_team = threads.all_changes(before.threads, (key, _, _) => {
      is_manager or team.has((key.0, tx.user_id))
    })

    kept_team = tx.keeps_rule("only its team and the managers write in a manual", only_team)
    proved require kept_team

    // Otherwise its answers would go with it, and one that's put back would count them from 1
    // again.
    threads_stay = threads.all_changes(before.threads, (_, _, now) => now is not none)
    kept_threads = tx.keeps_rule("a thread is never removed", threads_stay)
    proved require kept_threads

    questions_stand = threads.all_changes(before.threads, (_, was, now) => {
      row_rules.question_stands(was, now, tx.user_id)
    })

    kept_questions =
      tx.keeps_rule("a question is its asker's own, and is never reworded", questions_stand)
    proved require kept_questions

    answers_stand = threads.all_changes(before.threads, (_, was, now) => {
      row_rules.answers_stand(was, now, tx.user_id, is_manager)
    })

    kept_answers = tx.keeps_rule("only a manager answers, and no answer is lost", answers_stand)
    proved require kept_answers

    take_offs_stand = threads.all_changes(before.threads, (_, was, now) => {
      row_rules.take_offs_stand(was, now, is_manager)
    })

    kept_take_offs = tx.keeps_rule(
      "only a manager takes a thread off or puts it back, and never where it was asked",
      take_offs_stand,
    )
    proved require kept_take_offs

    // A manager removes a confirmation only along with its sentence or its translator.
    only_own = confirmations.all_changes(before.confirmations, (key, _, now) => {
      (key.3 == tx.user_id and team.has((key.0, tx.user_id)))
        or (is_manager and now is none and not after.has_place_for(key))
    })

    kept_own = tx.keeps_rule("a translator confirms only for themselves", only_own)
    proved require kept_own

    are_current = confirmations.all_changes(before.confirmations, (key, _, now) => {
      version = now else return true
      row_rules.is_current(version, threads.get((key.0, key.1)), sentences.get((key.0, key.2)))
    })

    kept_current = tx.keeps_rule("only the current answer and sentence are confirmed", are_current)
    proved require kept_current

    // A confirmation is for the language that its translator has in `team`.
    languages_stand = team.all_changes(before.team, (key, was, now) => {
      was is none
        or now is none
        or was == now
        or confirmations.keys_in(:under(key.0)).all(confirmed => confirmed.3 != key.1)
    })

    kept_languages =
      tx.keeps_rule("a confirmation never passes to another language", languages_stand)
    proved require kept_languages

    editions_follow = manuals.all_changes(before.manuals, (_, was, now) => {
      row_rules.edition_follows(was, now)
    })
      and sentences.all_changes(
        before.sentences,
        (key, was, now) => was == now or after.has_later_edition(before, key.0),
      )
      and threads.all_changes(before.threads, (key, was, now) => {
        row_rules.has_same_answers(was, now) or after.has_later_edition(before, key.0)
      })

    kept_editions = tx.keeps_rule(
      "a change to a sentence, an answer or the limit begins an edition",
      editions_follow,
    )
    proved require kept_editions

    // A manager removes a sign-off only along with its translator.
    signs_own = sign_offs.all_changes(before.sign_offs, (key, _, now) => {
      if now is none { not team.has(key) } else { key.1 == tx.user_id and team.has(key) }
    })

    kept_signers = tx.keeps_rule("a translator signs off only for themselves", signs_own)
    proved require kept_signers

    signs_current = sign_offs.all_changes(before.sign_offs, (key, was, now) => {
      row_rules.is_signed_now_or_withdrawn(was, now, manuals.get(key.0), tx.now)
    })

    kept_signings = tx.keeps_rule("only the current edition is signed off", signs_current)
    proved require kept_signings

    wordings_follow = signed_wordings.all_changes(before.signed_wordings, (key, _, now) => {
      if now is none {
        not team.has(key)
      } else {
        key.1 == tx.user_id and now?.owner == key.0 and after.has_signature(key.0, key.1)
      }
    })
      and team.all_changes(
        before.team,
        (key, _, now) => now is not none or not signed_wordings.has(key),
      )
    kept_wordings = tx.keeps_rule(
      "what was signed stays until its translator signs again or leaves",
      wordings_follow,
    )
    proved require kept_wordings

    // A sign-off, too, is for the language that its translator has in `team`.
    signs_one_language = team.all_changes(
      before.team,
      (key, was, now) => was is none or was == now or not sign_offs.has(key),
    )
    kept_signed_languages =
      tx.keeps_rule("a sign-off never passes to another language", signs_one_language)
    proved require kept_signed_languages

    // Signing itself ends the confirmations that were to be checked again.
    undoing_lapses = confirmations.all_changes(before.confirmations, (key, was, now) => {
      was == now
        or (now is none and sign_offs.get((key.0, key.3))?.at == tx.now)
        or not after.has_place_for(key)
        or not after.has_signature(key.0, key.3)
    })

    kept_lapses = tx.keeps_rule("a sign-off lapses when its confirmations change", undoing_lapses)
    proved require kept_lapses

    few_sentences = manuals.all_changes(before.manuals, (_, was, now) => {
      (now?.outline.size else 0) <= max(max_sentences, was?.outline.size else 0)
    })

    few_threads = threads.all_changes(before.threads, (key, was, _) => {
      was is not none or threads.count_under(key.0) <= max_threads
    })

    kept_caps = tx.keeps_rule("a manual never outgrows its caps", few_sentences and few_threads)
    proved require kept_caps
  }

  // These are about how rows agree, so a new build also tests the rows that it starts with.
  fn invariants(before: State, after: State, edit checks: saved_state.Checks) {
    State { team, sentences, threads, confirmations, .. } = after

    // Under another owner, a row would be hidden from its own team, and open to another's pass.
    are_owned = sentences.all_changes(
      before.sentences,
      (key, _, now) => now is none or now?.owner == key.0,
    ) and threads.all_changes(before.threads, (key, _, now) => now is none or now?.owner == key.0)
    kept_owners = checks.keeps_rule("a sentence or a thread belongs to its own manual", are_owned)
    proved require kept_owners

    // One that was left behind would be counted, and would count again if its translator came back.
    have_places = confirmations.all_changes(before.confirmations, (key, _, now) => {
      now is none or after.has_place_for(key)
    })

    none_left = sentences.all_changes(before.sentences, (key, _, now) => {
      now is not none or after.has_no_strays(key.0)
    })
      and team.all_changes(
        before.team,
        (key, _, now) => now is not none or after.has_no_strays(key.0),
      )
    kept_places = checks.keeps_rule(
      "a confirmation goes when its sentence or its translator does",
      have_places and none_left,
    )
    proved require kept_places
  }
}
