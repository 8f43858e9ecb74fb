# Reviews

## 2027-01-08, at 53ab8f3
I tried the built server by its calls and in Chromium, and the page in scenes:
- About 60 pairs of sentences with odd case, signs, numbers and scripts, and odd pastes and searches.
- Strangers, ids from another manual, a demoted manager, and a manager acting on an admin.
- Old screens, double clicks, lost replies, and two managers editing one answer.
- 150 races of a sign-off, a confirmation, "Put back" and a new answer.
- A kill and a restart, a second server on the same data, and a data file cut short.
- 2,000 sentences with 500 questions, 20 translators at once, and a list of 100 such manuals.

I found three bugs. None loses saved data, and no proved rule failed.

### Bugs
1. **A thread misses a sentence when İ is written as i, and nobody is told.**
   - Input: at a limit of 2, paste "İptal düğmesine basın.", "Şimdi iptal düğmesine basın." and
     "Şimdi İptal düğmesine basın." Ask about "İptal" in the first, and answer it.
   - Right: it's on all three, since 2 and 3 differ only in case. NOTES.md says that case never decides
     where a thread shows, except for ß and ı. This is the dotted pair, and unlike I, İ has only one
     small letter.
   - Seen: it's on 1 and 3. The translator confirms those and signs off, and the manual is ready to
     deliver. "Pili" misses "PİLİ" in the same way.
2. **A manager's own deletion makes their next one fail.**
   - Input: paste "One.", "Two.", "Three.", "Four." and "Five." With nobody else signed in, delete
     "Two.", and then "Three.", each by its menu and "Delete it".
   - Right: both go. Nobody has changed "Three.", and the screen is up to date.
   - Seen: "Three." stays, with "That wasn't saved, because this has changed since you opened it."
     Trying again works. Going down a page, every second attempt is refused, even 20 seconds apart.
3. **A paste is refused for a false reason if a blank line has a zero-width space,** as text that's
   copied from a web page can.
   - Input: in "Add sentences", paste "Open the lid.", a line of only U+200B, and "Close the lid."
   - Right: two sentences are added, as they are when that line is empty, or has only spaces or U+FEFF.
   - Seen: nothing is added, with "Line 2 has over 500 characters." That line looks empty.
     U+200D and U+2060 do the same.

### For the owner to decide
I saw each of these. Most are deliberate, but each could hurt someone.
- **Should taking a thread off lapse sign-offs?** Both translators applied "Erase" to "Clear the area."
  and signed. After "Doesn't fit here", the manual was still ready to deliver, and neither was told.
  NOTES.md asks this too, and it matters most of these.
- **Should a card say "Same words" when the meaning differs?** It does for each of these pairs:
  - "5 N·m" and "5 N/m", "A != B" and "A = B", and "steps 1 - 5" and "steps 1, 5".
  - "the V- wire" and "the V wire", "-V" and "V", and "- 5 °C" and "5 °C".
  - 5' and 5", and "2x5 mW" and "2x5 MW".
  - "Press Ⓐ" and "Press ⓐ". NOTES.md says both that a differing symbol is never "Same words" and
    that case doesn't count.
- **Should these spread?** "cover¹" misses "cover", "l'écran" misses "écran", and the Greek "ΠΡΟΣΟΧΗ"
  misses "Προσοχή", since its capitals drop the accent. "1 1/2" is two numbers, and so is "1 000" with a
  plain space, so each is a word away from "2". Thai without spaces is one word, so no phrase in it can
  be picked.
- **Should "# of cycles must stay below 5." be a heading?** It becomes one, and loses its "#".
- **Should a dialog stay open when its sentence leaves the screen?** Someone is typing a question on
  sentence 50, and a manager adds a sentence above it. The dialog closes. A notice quotes what they had
  typed, but they have to find the sentence and start again. In "Only what's left for me", taking the
  sentence's last card off does the same.
- **Should a disabled translator hold up delivery?** They're waited for until they're taken off the team.
- **Are these waits acceptable?**
  - With 100 full manuals, a manager's list takes 9 seconds to fill, and opening a one-sentence manual
    from it took 8 while someone else was saving. With 30 it's 3 and 0.5. No manual can be removed.
  - A lapsed translator's Team tab takes 16 seconds when 2,000 long sentences have been reworded.
  - A page of 5,000 cards takes 7 seconds to draw, and one of 25,000 takes 33. With 99 marked units on
    each of 25,000, it's refused for lack of memory, as README.md warns.
