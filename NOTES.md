# Notes

A card is **due** once its thread is answered. A confirmation is **to check again** while its thread is no
longer on its sentence. README.md has the sizes, and the other limits that a user will meet.

## Rules that always hold
Who may see and do what:
- A **translator** sees nothing of a manual, not even its progress, until a manager puts them on its
  team. They can then read it, ask, confirm and sign off.
- A **manager** sees every manual. Only a manager enters sentences, sets the limit, chooses the team,
  answers questions, and takes a thread off a sentence or puts it back. A manager can ask too, but
  confirms and signs off only if they're on the team. An **admin** is a manager who also gives out roles.
- Nobody asks, confirms or signs off in someone else's name.

Where a thread shows:
- A thread shows on just those sentences of its own manual that contain its phrase, symbols included,
  are within the limit of added, removed or changed words, and that it isn't taken off. It's in no count
  anywhere else, and a margin shows all of its threads, however many.
- Each sentence is compared with the wording that the question was asked about, and never with another
  that it has spread to. That goes for the sentence where it was asked too, once that's reworded.
- A thread is taken off one wording of one sentence, and never the sentence where it was asked. That ends
  when the sentence is reworded or deleted, and outlasts a new limit or a new answer.
- All numbers are alike, in the phrase as in the rest of the sentence. Only figures are numbers, so "two
  screws" and "four screws" differ by one word.
- Case never decides where a thread shows, except for ß and ı, whose capitals SS and I are taken for
  those of ss and i.
- "Same words" is said only of sentences that differ in nothing but spacing, the punctuation that doesn't
  count, and the case of words that aren't in or after a number. So it's never said where a symbol
  differs. Every other difference is marked.

Questions and answers:
- A question is never reworded or removed, and an earlier answer is never lost.
- Changing an answer reopens it for everyone who confirmed an earlier one, even if it's changed back.
- A translator's language never changes while they have a confirmation in that manual.

Old screens:
- Nobody acts on what they haven't seen. A screen is old once one of these has changed, and changing it
  back doesn't help, unless it's a language that's spelled as it was.
  - To delete a sentence, or to take a thread off it or put it back: its wording. Moving isn't a change.
  - To confirm: the answer, the sentence's wording, or the translator's language. Nor can a screen undo a
    confirmation of another answer or wording, or in another language.
  - To sign off or withdraw: the translator's language, or anything that lapses every sign-off.
- Signing off never clears something to check again that its screen didn't show.

Signing off:
- Nobody is shown as signed off while they have a due card to apply or something to check again, even on
  data that an earlier release saved.
- Every sign-off in a manual lapses when:
  - a sentence is added, reworded or deleted, or the limit changes;
  - an answer is given or changed, even if its thread is on no sentence;
  - a thread is taken off a sentence where anyone has a confirmation of it, even of an earlier answer;
  - a thread that's put back gives someone who is signed off a card to apply.
- A translator's own sign-off also lapses when they withdraw it or undo a confirmation.
- A lapsed sign-off comes back only when its own translator signs again, and never by undoing its cause.
- A manual is "Ready to deliver" just when it has a sentence and a translator, its whole team is signed
  off, and no unanswered question is on a sentence.

## Other rules that a user would notice
Words and symbols:
- A phrase is one or more whole words in a row, so "lock" isn't found in "unlock". Where a saved phrase
  covers only part of a word, it stands for that whole word, and is shown so. If it covers no word, its
  thread is on no sentence.
- Each symbol is a word by itself, with or without spaces around it. That's anything that Unicode classes
  as one, such as + < ° € ▲ and the minus sign −, a font's own icons, and the marks % & # * ‰ ‱ ′ ″ ‴ § ¶
  † ‡ and @. Look-alikes such as ‵, ⁋ and ⁗ don't count. An emoji or a flag is one symbol.
- A hyphen or an apostrophe inside a word is part of it.
- A mark does the same job in its other forms, such as a non-breaking or full-width hyphen, the
  full-width ． and ＠, and Arabic's decimal point. But the Chinese comma and colon part two numbers, and
  each form of % & # * and of Unicode's own symbols is a different word, so "50％" differs from "50%".
- A hyphen or en dash directly before a currency symbol is the minus sign −, unless it directly follows
  a letter or a figure, as in $5-$10. A Chinese or Japanese character isn't a letter there, so "余额-$5"
  and "5元-¥10" each have a minus.
- Single letters joined by points without spaces are one word, like those letters without the points. A
  letter is single if no other letter is next to it, so 12V.D.C. is like 12VDC and U.S.-made is like
  US-made, but Ph.D. is two words. The last point is picked and marked with the word.
- Each Chinese or Japanese character is a word, along with any voicing mark. So is the long vowel ー.
- Invisible characters such as a soft hyphen or a zero-width non-joiner are ignored, even inside a word
  or a number. So a Persian word that has one is like the same letters written solid. A zero-width space
  parts words as any space does.
- HEIẞ is like heiß, and İ is like i. But Maße isn't Masse, HEISS isn't heiß, and IŞIK isn't ışık.

Numbers and marks:
- 7, -2.5, ±3, 1,200, 3/4, 5-10 and ½ are each one number. Circled, raised and lowered figures, such as
  ①, ² and ₂, are figures like any others. Numbers inside words are alike too, as in M8 and M10.
- A point directly before a figure begins the number, as in .5, -.5 and the one number .5-.7, unless it
  directly follows a letter, a figure or another point.
- Where a number or capitals are marked, the whole word is, and it doesn't count toward the limit. A plain
  number in either sentence has the next word's capitals marked. Another shape of a letter, such as µ for
  μ or a ligature, isn't another case.
- If no word differs but the case does, the card says "Capitals differ", or "Numbers and capitals differ".
- Of the ways to mark a difference with the fewest words, a card uses one that shows the fewest numbers
  as changed.

Threads:
- Each manual has its own limit, and a new one applies to every thread at once. A thread that's on no
  sentence stays on the board.
- Phrases, questions and answers wrap on the board, so that all of its columns stay in view.
- "Doesn't fit here", on a thread's screen, takes it off a sentence that it shows on, answered or not, for
  all languages. Other threads stay on that sentence, and it stays on others with the same words.
- The whole team sees those sentences there under "Taken off", in reading order, even while they're past
  the limit. "Put back" returns one to the usual rule. Doing either twice is the same as once.
- Under each sentence, an answered thread's screen names who has yet to apply it, with their languages.
  If that's more than five, it says how many, and opens to give the names.
- Cancel and Escape throw away what was typed in a dialog. A click outside it does nothing.

Confirming:
- A translator confirms an answer once for each sentence that it's on, and can undo that. Saving an
  answer or a sentence unchanged reopens nothing.
- A confirmation is kept while its thread is off the sentence, and counts again if the thread returns
  and nothing has changed. Signing off ends it, so a thread that returns after that has to be applied again.
- "Only what's left for me" shows just the sentences with a due card that the translator hasn't applied,
  each with its usual number and whole margin, and a search narrows that. It does nothing for a manager
  who isn't on the team.

The team:
- A translator has one language in a manual, and two translators of one language each sign. Taking
  someone off the team removes their confirmations and their sign-off, and leaves their questions.
- The Team tab gives each translator's applied cards out of those that are due, how many of the rest are
  reopened, and "Working", "Signed off" with its time, or "Lapsed". Until the manual is ready, that tab and
  the list of manuals say how many are signed off, and whether it's waiting for an answer.
- Signing off is refused, with how many cards are left, until every due card is applied. An unanswered
  question doesn't prevent it.
- A sign-off outlasts a new question, a new title, a change of teammates, a save that changes nothing, and
  taking a thread off where nobody has confirmed it. Signing again keeps the first time.
- A lapsed translator is told so in the manual and in the list of manuals. Where they sign again, they
  see each sentence that's new, reworded or deleted since their last sign-off, in reading order, with
  its wording then and now. Even a comma counts. A change that was put back isn't listed, but a sentence
  that was deleted and pasted again is listed as deleted and as new.
- Where they sign off, a translator sees "Check these again", whatever their status. In reading order, each
  entry gives the sentence as it is now, a link to it, the phrase and the answer that they confirmed, even
  an earlier one. It goes if the thread returns or the sentence is deleted, or if they undo the
  confirmation from an earlier screen.
