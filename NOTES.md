# Notes

## Open questions
- **Should someone whom the upgrade lapses also be told in the manual and the list of manuals?** The ticket
  names only the Team tab. For now they aren't, since every screen would have to compare the whole manual.
  The list does say how many are signed off, and doesn't call the manual ready.
- **Should "Put back" restore a sign-off that the upgrade lapsed?** For now it doesn't, and nor does taking
  off a card that the upgrade brought, since a lapsed sign-off comes back only by signing again.

## Rules that always hold
Who may see and do what:
- Anyone can make an account, and is then a **translator**. A translator sees nothing of a manual
  until a manager puts them on its team. They can then read it, ask, confirm and sign off.
- A **manager** sees every manual. Only a manager enters sentences, sets the limit, chooses the team
  and answers questions. A manager can ask too, but confirms and signs off only if they're on the team.
- Only a manager takes a thread off a sentence or puts it back.
- An **admin** is a manager who also gives out roles.
- Nobody asks, confirms or signs off in someone else's name.
- Only a manual's team and the managers see its progress and its sign-offs.

Sentences:
- Nobody deletes a wording that they haven't seen. A screen from before a rewording can't delete that
  sentence, even if the wording has been changed back.

Spreading:
- A thread shows only on sentences that contain its phrase, symbols included.
- A thread shows only on sentences within the manager's limit of added, removed or changed words.
- A thread never shows on a sentence that it's taken off, and is in no count there.
- A thread shows on every other sentence of its manual that has its phrase and is within the limit.
  A margin shows all of its threads, however many.
- A thread is never taken off the sentence where it was asked.
- A thread is taken off one wording of one sentence. That ends when the sentence is reworded or deleted,
  and outlasts a new limit or a new answer. A screen from before a rewording can neither take the thread
  off that sentence nor put it back, even if the wording has been changed back.
- A thread stays in its own manual.
- A reworded sentence is held to the same rule as any other, even if the question was asked there. If
  it loses the phrase or moves past the limit, the thread comes off it and stays on the board.
- All numbers are alike, both in the phrase and in the rest of the sentence.
- Only figures are numbers, so "two screws" and "four screws" differ by one word.
- "Same words" is said only of sentences that differ in nothing but case, spacing and the punctuation
  that doesn't count. Every other difference is marked.
- "Same words" is never said where a symbol differs, or the case of a word in or after a number.
- Case never decides where a thread shows, except for ß and ı, whose capitals SS and I are taken for
  those of ss and i.

Answers:
- Changing an answer reopens it for everyone who confirmed an earlier one, even if it's changed back.
- A confirmation from an old screen doesn't count. It has to be for the answer and the sentence as
  they are now.
- A confirmation counts only for the language that its translator's screen showed. A screen is old once
  that's no longer their language, and it can't undo a confirmation in the new one.
- A translator's language never changes while they have a confirmation in that manual.
- A question is never reworded or removed, and an earlier answer is never lost. Not even a manager
  removes a question, so a mistaken one still counts toward the manual's 500.

Signing off, where a card is **due** when its thread is answered and on that sentence:
- Nobody is shown as signed off while they have a due card to apply, or for any sentences, answers or
  language but those of the screen that they signed from.
- Nobody is shown as signed off while they have something to **check again**, which is a confirmation
  whose thread is no longer on its sentence. Signing never clears one that their screen didn't show.
- Every sign-off in a manual lapses when a sentence is added, reworded or deleted, an answer is given or
  changed, or the limit changes. A screen from before that can't sign off, even if it's put back.
- Every sign-off lapses when a thread is taken off a sentence where anyone has a confirmation of it, even
  of an earlier answer. A screen from before that can't sign off, even if it's put back.
- Every sign-off also lapses when a thread that's put back gives someone who is signed off a card to
  apply. Taking it off again doesn't bring them back.
- A translator's own sign-off also lapses when they withdraw it or undo a confirmation.
- A lapsed sign-off comes back only when its own translator signs again.
- A manual is never "Ready to deliver" while someone on its team isn't signed off, or an unanswered
  question is on a sentence.

## Other rules that a user would notice
- Each symbol is a word by itself, with or without spaces around it. That's anything that Unicode
  classes as one, such as + < ° € ▲ and the minus sign −, and also % & # * and a font's own icons.
  An emoji or a flag is one symbol. A number's sign, as in -3, +3 or ±3, is part of the number.
- ‰ ‱ ′ ″ ‴ § ¶ † ‡ and @ are symbols too, and each is like its full-width, small or Arabic form.
  Look-alikes such as the reversed ‵ and ⁋, or ⁗, aren't forms of them, and don't count.
- A hyphen or en dash directly before a currency symbol is the minus sign −, unless it directly follows
  a letter or a figure, as in $5-$10. A Chinese or Japanese character isn't a letter there, so "余额-$5"
  and "5元-¥10" each have a minus.
- A mark does the same job in its other forms, such as a non-breaking or full-width hyphen, the
  full-width ． and ％, and Arabic's decimal point. The Chinese comma and colon still part two numbers.
- The forms of % & # * and of Unicode's own symbols are each a different word, so "50％" differs from
  "50%" by a word.
- A difference in case is marked in a word that has a figure in it, and in the next word after a plain
  number such as 5 or -2.5, in either sentence. The word is marked whole, and doesn't count toward the
  limit. If no word differs, the card says "Capitals differ", or "Numbers and capitals differ" if a
  number does too. Another shape of a letter, such as µ for μ or a ligature, isn't another case.
- Case elsewhere and invisible characters such as a soft hyphen don't count as differences, even inside
  a word or a number, except that a zero-width space parts words as any space does. Other punctuation
  isn't a word, but parts words too. A hyphen or an apostrophe inside a word is part of it. Each Chinese
  or Japanese character counts as a word, along with any voicing mark. That includes the long vowel ー.
- Single letters joined by points without spaces are one word, like those letters without the points. A
  letter is single if no other letter is next to it, so 12V.D.C. is like 12VDC and U.S.-made is like
  US-made, but Ph.D. is two words. The last point is picked and marked with the word.
- ß is not ss, so Maße isn't Masse, and HEISS differs from heiß by a word. HEIẞ is like heiß.
- I and İ go with i, and not with Turkish ı, so IŞIK differs from ışık by a word.
- A zero-width non-joiner is ignored. So a Persian word that has one is like the same letters written
  solid, and unlike them written with a space.
- A phrase is one or more whole words in a row, so "lock" isn't found in "unlock". Where a saved
  phrase covers only part of a word, it stands for that whole word, and is shown so. If it covers no
  word, its thread is on no sentence, and stays on the board.
- 7, -2.5, 1,200, 3/4, 5-10 and ½ are each one number. Circled, raised and lowered figures, such as
  ①, ² and ₂, are figures like any others. Numbers inside words are alike too, as in M8 and M10, or m²
  and m³. A number that differs is still marked whole, though it isn't counted.
- Of the ways to mark a difference with the fewest words, a card uses one that shows the fewest numbers
  as changed.
- A point directly before a figure begins the number, after any sign, as in .5 and -.5, unless it
  directly follows a letter, a figure or another point. The range .5-.7 is one number, as 5-10 is.
  A Chinese or Japanese character is a letter before a point, so the number in "図.5" is 5.
- The limit is 0 to 10 words, and each manual has its own. A new limit applies to every thread at once.
- Sentences are compared with the wording that the question was asked about, and never with another
  sentence that it has spread to.
- "Doesn't fit here", on a thread's screen, takes it off a sentence that it shows on, answered or not, for
  all languages. Other threads stay on that sentence, and it stays on others with the same words.
- The whole team sees those sentences there under "Taken off", in reading order, even while they're past
  the limit. "Put back" returns one to the usual rule. Doing either twice is the same as once.
- A translator confirms an answer once for each sentence that it's on, and can undo that.
- Rewording a sentence reopens the answers on it. Saving an answer or a sentence unchanged reopens
  nothing.
- A confirmation is kept while its thread is off the sentence, and counts again if the thread returns
  and nothing has changed. Signing off ends it, so a thread that returns after that has to be applied again.
- A translator has one language in a manual. Taking them off its team removes their confirmations
  and their sign-off, and leaves their questions. Disabling their account doesn't, so the board and
  "Ready to deliver" still wait for them.
- Someone who is put back for the same language, spelled the same, can confirm or sign off from an
  earlier screen.
- The Team tab gives each translator's applied cards out of those that are due, how many of the rest are
  reopened, and "Working", "Signed off" with its time, or "Lapsed". Under each sentence, an answered
  thread's screen names who has yet to apply it, with their languages. If that's more than five, it says
  how many, and opens to give the names.
- "Only what's left for me" shows just the sentences with a due card that the translator hasn't applied,
  each with its usual number and whole margin, and a search narrows that. It does nothing for a manager
  who isn't on the team.
- A translator signs off on the Team tab. That's refused, with how many are left, until they've applied
  every due card. An unanswered question doesn't prevent it. Two translators of one language each sign.
- A new question, a new title, a change of teammates, or saving something unchanged leaves a sign-off
  standing. So does signing again, which keeps the first time, and so does taking a thread off a sentence
  where nobody has confirmed it. An answer lapses it even if its thread is on no sentence.
- A screen that's too old to sign off, or is for another language, can't withdraw a sign-off either.
- A lapsed translator is told so in the manual and in the list of manuals. Where they sign again, they
  see each sentence that's new, reworded or deleted since their last sign-off, in reading order, with
  its wording then and now. Even a comma counts. A change that was put back isn't listed, but a sentence
  that was deleted and pasted again is listed as deleted and as new.
- Where they sign off, a translator sees "Check these again", whatever their status. It lists, in reading
  order, each confirmation of theirs whose thread is no longer on that sentence, for any reason. Each
  gives the sentence as it is now, a link to it, the phrase and the answer that they confirmed, even an
  earlier one. An entry goes if the thread returns or the sentence is deleted, or if they undo the
  confirmation from an earlier screen.
- On data that an earlier release saved, the Team tab shows a signer as lapsed if they now have something
  to apply or to check again, and the manual isn't ready. Every other sign-off stands.
- A manual is "Ready to deliver" when it has a sentence and a translator, its whole team is signed off,
  and no unanswered question is on a sentence. Until then, the Team tab and the list of manuals say how
  many are signed off, and whether it's waiting for an answer.
- A sentence that has only moved hasn't changed, whoever moved it, so an earlier screen can delete it.
- Phrases, questions and answers wrap on the board, so that all of its columns stay in view.
- Cancel and Escape throw away what was typed in a dialog. A click outside it does nothing.
- A manual holds up to 2,000 sentences of up to 500 characters, and 500 questions. One paste holds up
  to 2 MB.
