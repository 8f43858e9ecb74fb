# Reviews

## 2027-01-08, at 53ab8f3
I tried the built server by its calls and in Chromium, and the page in scenes:
- About 60 pairs of sentences with odd case, signs, numbers and scripts, and odd pastes and searches.
- Strangers, ids from another manual, a demoted manager, and a manager acting on an admin.
- Old screens, double clicks, lost replies, and two managers editing one answer.
- 150 races of a sign-off, a confirmation, "Put back" and a new answer.
- A kill and a restart, a second server on the same data, and a data file cut short.
- 2,000 sentences with 500 questions, 20 translators at once, and a list of 100 such manuals.

I found three bugs. None loses saved data, and no proved rule failed.

### Bugs
1. **A thread misses a sentence when İ is written as i, and nobody is told.**
   - Input: at a limit of 2, paste "İptal düğmesine basın.", "Şimdi iptal düğmesine basın." and
     "Şimdi İptal düğmesine basın." Ask about "İptal" in the first, and answer it.
   - Right: it's on all three, since 2 and 3 differ only in case. NOTES.md says that case never decides
     where a thread shows, except for ß and ı. This is the dotted pair, and unlike I, İ has only one
     small letter.
   - Seen: it's on 1 and 3. The translator confirms those and signs off, and the manual is ready to
     deliver. "Pili" misses "PİLİ" in the same way.
2. **A manager's own deletion makes their next one fail.**
   - Input: paste "One.", "Two.", "Three.", "Four." and "Five." With nobody else signed in, delete
     "Two.", and then "Three.", each by its menu and "Delete it".
   - Right: both go. Nobody has changed "Three.", and the screen is up to date.
   - Seen: "Three." stays, with "That wasn't saved, because this has changed since you opened it."
     Trying again works. Going down a page, every second attempt is refused, even 20 seconds apart.
3. **A paste is refused for a false reason if a blank line has a zero-width space,** as text that's
   copied from a web page can.
   - Input: in "Add sentences", paste "Open the lid.", a line of only U+200B, and "Close the lid."
   - Right: two sentences are added, as they are when that line is empty, or has only spaces or U+FEFF.
   - Seen: nothing is added, with "Line 2 has over 500 characters." That line looks empty.
     U+200D and U+2060 do the same.

### For the owner to decide
I saw each of these. Most are deliberate, but each could hurt someone.
- **Should taking a thread off lapse sign-offs?** Both translators applied "Erase" to "Clear the area."
  and signed. After "Doesn't fit here", the manual was still ready to deliver, and neither was told.
  NOTES.md asks this too, and it matters most of these.
- **Should a card say "Same words" when the meaning differs?** It does for each of these pairs:
  - "5 N·m" and "5 N/m", "A != B" and "A = B", and "steps 1 - 5" and "steps 1, 5".
  - "the V- wire" and "the V wire", "-V" and "V", and "- 5 °C" and "5 °C".
  - 5' and 5", and "2x5 mW" and "2x5 MW".
  - "Press Ⓐ" and "Press ⓐ". NOTES.md says both that a differing symbol is never "Same words" and
    that case doesn't count.
- **Should these spread?** "cover¹" misses "cover", "l'écran" misses "écran", and the Greek "ΠΡΟΣΟΧΗ"
  misses "Προσοχή", since its capitals drop the accent. "1 1/2" is two numbers, and so is "1 000" with a
  plain space, so each is a word away from "2". Thai without spaces is one word, so no phrase in it can
  be picked.
- **Should "# of cycles must stay below 5." be a heading?** It becomes one, and loses its "#".
- **Should a dialog stay open when its sentence leaves the screen?** Someone is typing a question on
  sentence 50, and a manager adds a sentence above it. The dialog closes. A notice quotes what they had
  typed, but they have to find the sentence and start again. In "Only what's left for me", taking the
  sentence's last card off does the same.
- **Should a disabled translator hold up delivery?** They're waited for until they're taken off the team.
- **Are these waits acceptable?**
  - With 100 full manuals, a manager's list takes 9 seconds to fill, and opening a one-sentence manual
    from it took 8 while someone else was saving. With 30 it's 3 and 0.5. No manual can be removed.
  - A lapsed translator's Team tab takes 16 seconds when 2,000 long sentences have been reworded.
  - A page of 5,000 cards takes 7 seconds to draw, and one of 25,000 takes 33. With 99 marked units on
    each of 25,000, it's refused for lack of memory, as README.md warns.

## 2027-01-08, at 048e47d
The code is as it was for the review above, so I looked elsewhere, on the built server and in Chromium:
- Upgrades from the first release and from the one before "Taken off", with their pages left open.
- Reading files, the size of a paste, odd addresses, long text on the board, and a phone's screen.
- Joining, invitations, two admins demoting each other, and a session that ends under a dialog.
- A slow or lost connection, nine tabs, and cards that move just before a click or a tap.
- 45 more pairs of sentences, and the marks and highlights on 8,000 cards of random odd text.
- Signing off, deleting a sentence and removing a translator, with 120,000 confirmations saved.

I didn't try out/backup, since `stet deploy` needs a tool that wasn't installed, or a release that
changes what makes a word under a sign-off.

I found four more bugs. None loses saved data, and no proved rule failed.

### Bugs
1. **Punctuation inside a word counts, so a thread misses a sentence, and nobody is told.**
   - Input: paste "Use AC power only." and "Use A.C. power only." Ask about "AC" in the first.
   - Right: it's on both. NOTES.md says that other punctuation doesn't count, and that this "holds inside
     a word or a number too". The hint under the limit says that it never counts.
   - Seen: it's only on the first, even at a limit of 10. The translator confirms that one and signs
     off, and the manual is ready to deliver. A question on "power" takes the two for 2 words apart, so
     it misses at a limit of 1. "e.g." and "eg" are 2 words apart too, as are "screw(s)" and "screws".
2. **A file that's shown as three lines is saved as one sentence.**
   - Input: in "Add sentences", use "Read a text file" on one whose lines end in a carriage return
     alone, as in older Mac exports: `Open the lid.\rFill the tank.\rClose the lid.\r`. Add it.
   - Right: three sentences, since the dialog shows each on its own line, as it asks.
   - Seen: "Added 1 sentence.", which has all three. A file of 30 short lines is refused with "Line 1
     has over 500 characters. Put each sentence on its own line."
3. **One question about a whole sentence spoils the board for everyone.**
   - Input: ask about all of a sentence of 150 characters, by picking its first and last words. Open
     "Questions" in a window that's 1,280 pixels wide.
   - Right: the phrase wraps, as it does on a phone, and the questions and answers can be read.
   - Seen: it stays on one line. Every row's question and answer get a word or two to a line, and
     "Confirmed" is off the screen. At 220 characters, only phrases show until you scroll sideways.
     The question can't be removed.
4. **A search doesn't find a sentence by the very text that's shown for it.**
   - Input: paste `1.\tOpen the lid.`, with a tab as in a word processor's list, and `Wait  5 minutes.`,
     with two spaces. Each is shown with one space. Search for "1. Open the lid." or "Wait 5 minutes."
   - Right: each is found, since nothing on the screen tells it from what was typed.
   - Seen: "No sentence here matches that search."

### For the owner to decide
I saw each of these.
- **Should deleting an invitation ask first?** One click on "Delete" in People also takes that person
  off every team, and says nothing. A manual that was waiting for its invited Czech translator became
  "Ready to deliver" with no Czech. Taking someone off on the Team tab does ask.
- **Should inviting someone again keep their role?** That's how a link is sent again, and the form
  starts at "translator". An admin who left it so demoted an invited manager, with no warning.
- **Should a lapsed translator be told that a card they applied has gone?** One applied "Erase" to
  "Clear the area." and signed, and the limit was then lowered to 0. They read only "No sentence differs
  from when you signed off" and "No card is left for you". So a lapse alone wouldn't settle the first
  question of the review above.
- **Should these be "Same words"?** "—5 °C" with an em dash and "5 °C", ",5 mm" and "5 mm",
  "--force" and "force", and "[0, 5)" and "[0, 5]".
