# Notes

## Open questions
- **Is a Chinese or Japanese character a letter, before the hyphen in -$5?** Today it isn't, just as it
  isn't before the one in -5. So "余额-$5" differs from "余额$5", and a range such as "5元-¥10" has a minus.
- **Should ％ be like %?** ＠ is like @, but the forms of % & # * and of Unicode's own symbols are each a
  different word. So "50％" differs from "50%" by a word, and a question about one misses the other.
- **Is I the capital of Turkish ı?** The text doesn't say that it's Turkish, so today I goes only with
  i. "IŞIK" then differs from "ışık" by a word, though that's only case.

## Rules that always hold
Who may see and do what:
- Anyone can make an account, and is then a **translator**. A translator sees nothing of a manual
  until a manager puts them on its team. They can then read it, ask and confirm.
- A **manager** sees every manual. Only a manager enters sentences, sets the limit, chooses the team
  and answers questions. A manager can ask too, but confirms only if they're on the team.
- An **admin** is a manager who also gives out roles.
- Nobody asks or confirms in someone else's name.

Spreading:
- A thread shows only on sentences that contain its phrase, symbols included.
- A thread shows only on sentences within the manager's limit of added, removed or changed words.
- A thread shows on every such sentence of its manual. A margin shows all of its threads, however many.
- A thread stays in its own manual.
- A reworded sentence is held to the same rule as any other, even if the question was asked there. If
  it loses the phrase or moves past the limit, the thread comes off it and stays on the board.
- All numbers are alike, both in the phrase and in the rest of the sentence.
- Only figures are numbers, so "two screws" and "four screws" differ by one word.
- "Same words" is said only of sentences that differ in nothing but case, spacing and the punctuation
  that doesn't count. Every other difference is marked.
- "Same words" is never said where a symbol differs, or the case of a word in or after a number.
- Case never decides where a thread shows.

Answers:
- Changing an answer reopens it for everyone who confirmed an earlier one, even if it's changed back.
- A confirmation from an old screen doesn't count. It has to be for the answer and the sentence as
  they are now.
- A confirmation counts only for the language that its translator's screen showed. A screen is old once
  that's no longer their language, and it can't undo a confirmation in the new one.
- A translator's language never changes while they have a confirmation in that manual.
- A question is never reworded or removed, and an earlier answer is never lost. Not even a manager
  removes a question, so a mistaken one still counts toward the manual's 500.

## Other rules that a user would notice
- Each symbol is a word by itself, with or without spaces around it. That's anything that Unicode
  classes as one, such as + < ° € ▲ and the minus sign −, and also % & # * and a font's own icons.
  An emoji or a flag is one symbol. A number's sign, as in -3, +3 or ±3, is part of the number.
- ‰ ‱ ′ ″ ‴ § ¶ † ‡ and @ are symbols too, and each is like its full-width, small or Arabic form.
  Look-alikes such as the reversed ‵ and ⁋, or ⁗, aren't forms of them, and don't count.
- A hyphen or en dash directly before a currency symbol is the minus sign −, unless it directly follows
  a letter or a figure, as in $5-$10.
- A mark does the same job in its other forms, such as a non-breaking or full-width hyphen, the
  full-width ． and ％, and Arabic's decimal point. The Chinese comma and colon still part two numbers.
- A difference in case is marked in a word that has a figure in it, and in the next word after a plain
  number such as 5 or -2.5, in either sentence. The word is marked whole, and doesn't count toward the
  limit. If no word differs, the card says "Capitals differ", or "Numbers and capitals differ" if a
  number does too. Another shape of a letter, such as µ for μ or a ligature, isn't another case.
- Case elsewhere, other punctuation and invisible characters such as a soft hyphen don't count as
  differences. That holds inside a word or a number too, except that a zero-width space parts words as
  any space does. A hyphen or an apostrophe inside a word is part of it. Each Chinese or Japanese
  character counts as a word, along with any voicing mark. That includes the long vowel ー.
- ß is not ss, so Maße isn't Masse, and HEISS differs from heiß by a word. HEIẞ is like heiß.
- A zero-width non-joiner is ignored. So a Persian word that has one is like the same letters written
  solid, and unlike them written with a space.
- A phrase is one or more whole words in a row, so "lock" isn't found in "unlock". Where a saved
  phrase covers only part of a word, it stands for that whole word, and is shown so. If it covers no
  word, its thread is on no sentence, and stays on the board.
- 7, -2.5, 1,200, 3/4, 5-10 and ½ are each one number. Circled, raised and lowered figures, such as
  ①, ² and ₂, are figures like any others. Numbers inside words are alike too, as in M8 and M10, or m²
  and m³. A number that differs is still marked whole, though it isn't counted.
- A point directly before a figure begins the number, after any sign, as in .5 and -.5, unless it
  directly follows a letter, a figure or another point. The range .5-.7 is one number, as 5-10 is.
  A Chinese or Japanese character is a letter before a point, so the number in "図.5" is 5.
- The limit is 0 to 10 words, and each manual has its own. A new limit applies to every thread at once.
- Sentences are compared with the wording that the question was asked about, and never with another
  sentence that it has spread to.
- A translator confirms an answer once for each sentence that it's on, and can undo that.
- Rewording a sentence reopens the answers on it. Saving an answer or a sentence unchanged reopens
  nothing.
- A confirmation is kept while its thread is off the sentence, and counts again if the thread returns
  and nothing has changed.
- A translator has one language in a manual. Taking them off its team removes their confirmations,
  and leaves their questions. Disabling their account doesn't, so the board still waits for them.
- Someone who is put back for the same language, spelled the same, can confirm from an earlier screen.
- Cancel and Escape throw away what was typed in a dialog. A click outside it does nothing.
- A manual holds up to 2,000 sentences of up to 500 characters, and 500 questions. One paste holds up
  to 2 MB.
