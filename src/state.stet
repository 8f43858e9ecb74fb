// What the server saves, and the rules that it follows. Rows are held in memory, and each change is
// synced to a log on disk before the reply is sent.
part lapsing
part strays

import server/members
import server/private_rows { Private }
import server/saved_state
import server/store
import ./roles { Role }
import ./rules/confirmation_rules
import ./rules/manual_rules
import ./rules/sign_off_rules
import ./rules/thread_rules
import ./words { Span }

// A form shows the message that follows each `where`.
pub type UserName = Text
  where not it.is_blank() and it.char_count() <= 100, "Enter a name of up to 100 characters."

pub type Title = Text
  where not it.is_blank() and it.char_count() <= 100, "Enter a title of up to 100 characters."

pub type Language = Text
  where not it.is_blank() and it.char_count() <= 40, "Enter a language of up to 40 characters."

pub type SentenceText = Text
  where not it.is_blank() and it.char_count() <= 500, "Enter a sentence of up to 500 characters."

pub type PostText = Text
  where not it.is_blank() and it.char_count() <= 1_000, "Write from 1 to 1,000 characters."

pub type Limit = Int where 0 <= it <= 10, "Choose a limit from 0 to 10 words."

pub const max_sentences = 2_000
pub const max_threads = 500

pub data Manual {
  title: Title,
  limit: Limit,              // how many words may differ in a sentence that a thread spreads to
  outline: List<Text> = [],  // the sentences' ids, in reading order

  // This goes up whenever the sentences, an answer or the limit change. So it does when a thread is
  // taken off where someone has confirmed it, or when taking off or putting back changes what a
  // signer has to apply.
  edition: Int = 0,
}

// `revision` goes up whenever the text changes.
pub data Sentence { text: SentenceText, is_heading: Bool, revision: Int = 1 }

pub data Post { text: PostText, author_id: Text, at: Moment }

// `source` is the sentence as it read when the question was asked, and `phrase` is a part of that.
pub data Question { sentence_id: Text, source: SentenceText, phrase: Span, post: Post }

// A phrase that was saved when words were cut differently may have only part of one.
pub fn Question.whole_phrase(self) -> Span { @phrase.in_whole_words(@source) }
pub fn Question.phrase_text(self) -> Text { @whole_phrase().of(@source) }

pub data Thread {
  question: Question,
  answers: List<Post> = [],  // The last is the one that stands.

  // The revision of each sentence that it was taken off, by id. No revision or id comes back, so
  // an entry counts for nothing once its sentence is reworded or deleted.
  taken_off: Map<Text, Int> = Map(),
}

pub fn Thread.is_taken_off(self, sentence_id: Str, revision: Int) -> Bool {
  @taken_off.get(sentence_id) == revision
}

// The ids of a confirmation's manual, thread, sentence and translator.
pub type ConfirmationKey = (Text, Text, Text, Text)

// What was confirmed: the answer's number in its thread, from 1, and the sentence's revision.
pub data Version { answer: Size, sentence: Int }

// A translator's latest signature. Changing one of their confirmations withdraws it too.
pub data SignOff { edition: Int, at: Moment, is_withdrawn: Bool = false }

// The text of each of a manual's sentences, in reading order.
pub data Wordings { by_id: Map<Text, Text> }

// A manual may describe a product that isn't out yet, so its text is private. The owner of such a
// row is the manual.
pub type State {
  // By user id. Show these to others, and not email addresses.
  pub names: store.Table<Text, UserName> = store.Table(),
  pub manuals: store.Table<Text, Manual> = store.Table(),         // by id
  pub team: store.Table<(Text, Text), Language> = store.Table(),  // by manual and user

  // By manual and id.
  pub sentences: store.Table<(Text, Text), Private<Sentence>> = store.Table(),
  pub threads: store.Table<(Text, Text), Private<Thread>> = store.Table(),

  pub confirmations: store.Table<ConfirmationKey, Version> = store.Table(),

  // By manual and user. What was signed is long and seldom read, so it has a table of its own.
  pub sign_offs: store.Table<(Text, Text), SignOff> = store.Table(),
  pub signed_wordings: store.Table<(Text, Text), Private<Wordings>> = store.Table(),
}

pub State is store.Tables

pub fn State.put_thread(edit self, manual_id: Str, id: Str, take thread: Thread) {
  @threads.put((manual_id, id), Private(manual_id, thread))
}

pub const database = saved_state.Database<State>.new()

// Users sign in with an email address that they've shown is theirs. Their session is in a cookie.
pub const store_options: saved_state.Options = saved_state.Options {
  members: members.Options {
    token_transport: :cookie,
    names: :confirmed_emails,
    // So that an admin who leaves can be removed by another. Any admin can then demote or disable
    // the rest, so say that in your README.
    top_role: Role.admin.rank(),
  },
}

pub fn is_by_manager(tx: saved_state.Tx) -> Bool { tx.role >= Role.manager.rank() }

pub State is saved_state.Stored {
  keeps_members = true
  keeps_jobs = true
  staff_role = Role.manager.rank()  // The lowest rank for an export that takes `Staff`.

  // This runs after every change. If a rule is broken, nothing is saved. In a rule, `was` is none
  // for a row that's being added, and `now` for one that's being removed.
  fn rules(before: State, after: State, edit tx: saved_state.Tx) {
    // A new table won't compile until it's listed here, as a reminder to give it rules.
    State {
      names,
      manuals,
      team,
      sentences,
      threads: _,
      confirmations: _,
      sign_offs: _,
      signed_wordings: _,
    } = after

    is_manager = is_by_manager(tx)

    only_own_name = names.all_changes(before.names, (user_id, _, _) => user_id == tx.user_id)
    tx.guard_rule("only a manager can set someone else's name", only_own_name or is_manager)

    // Keep a `proved require` here. It's what passes those in rules/ on to each mutation's proof.
    only_managers = manuals.all_changes(before.manuals, (_, _, _) => is_manager)
      and team.all_changes(before.team, (_, _, _) => is_manager)
      and sentences.all_changes(before.sentences, (_, _, _) => is_manager)
    kept =
      tx.keeps_rule("only a manager changes a manual, its team or its sentences", only_managers)
    proved require kept

    manual_rules.revisions_follow_text(before, after, edit tx)
    manual_rules.changes_begin_editions(before, after, edit tx)
    manual_rules.caps_hold(before, after, edit tx)

    thread_rules.only_the_team_writes(before, after, edit tx)
    thread_rules.threads_stay(before, after, edit tx)
    thread_rules.questions_stand(before, after, edit tx)
    thread_rules.answers_stand(before, after, edit tx)
    thread_rules.only_managers_take_off(before, after, edit tx)

    confirmation_rules.only_for_oneself(before, after, edit tx)
    confirmation_rules.only_what_is_current(before, after, edit tx)
    confirmation_rules.languages_stand(before, after, edit tx)

    sign_off_rules.only_for_oneself(before, after, edit tx)
    sign_off_rules.only_what_is_current(before, after, edit tx)
    sign_off_rules.languages_stand(before, after, edit tx)
    sign_off_rules.signed_wordings_stay(before, after, edit tx)
    sign_off_rules.undoing_lapses(before, after, edit tx)
  }

  // These are about how rows agree, so a new build also tests the rows that it starts with.
  fn invariants(before: State, after: State, edit checks: saved_state.Checks) {
    State { team, sentences, threads, confirmations, .. } = after

    // Under another owner, a row would be hidden from its own team, and open to another's pass.
    are_owned = sentences.all_changes(before.sentences, ((manual_id, _), _, now) => {
      now is none or now?.owner == manual_id
    })
      and threads.all_changes(before.threads, ((manual_id, _), _, now) => {
        now is none or now?.owner == manual_id
      })

    kept_owners = checks.keeps_rule("a sentence or a thread belongs to its own manual", are_owned)
    proved require kept_owners

    // One that was left behind would be counted, and would count again if its translator came back.
    have_places = confirmations.all_changes(before.confirmations, (key, _, now) => {
      now is none or after.has_place_for(key)
    })

    none_left = sentences.all_changes(before.sentences, ((manual_id, _), _, now) => {
      now is not none or after.has_no_strays(manual_id)
    })
      and team.all_changes(before.team, ((manual_id, _), _, now) => {
        now is not none or after.has_no_strays(manual_id)
      })

    kept_places = checks.keeps_rule(
      "a confirmation goes when its sentence or its translator does",
      have_places and none_left,
    )
    proved require kept_places
  }
}
