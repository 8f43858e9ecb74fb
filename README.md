# Ask Once for Every Language

When a manual goes into twenty languages, twenty translators trip over the same unclear sentence. This app lets one of them ask, and shares the answer with all of them.

A manager pastes in a manual and chooses its team. A translator asks about a phrase, and a manager answers. That *thread* shows as a *card* beside every sentence that has the phrase and differs by only a few words, with the differences marked. The manager sets the *limit* on how many words may differ, and can take a thread off a sentence that it doesn't fit.

Each translator confirms the cards that they've applied, and then signs off. If a sentence or an answer changes, its cards reopen and the sign-offs lapse. Once everyone has signed off and no question is waiting, the manual is ready to deliver. NOTES.md has the exact rules, and AGENTS.md shows a programmer around.

## Running it
You need Stet, and Node 22.15 or later. Run this in the project's folder, and wait until it says `ready 8080`.

    ADMIN_EMAIL=admin@example.com ADMIN_PASSWORD=a-password stet run

In this example, you are both the manager and the translator.

1. Open http://127.0.0.1:8080, and sign in as `admin@example.com` with the password `a-password`.
2. Press **New manual**. Enter the title `Kettle`, leave **Words that may differ** at 2, and press **Create manual**.
3. Press **Add sentences**, paste these three lines, and press **Add to the manual**.
   ```
   Prime the pump for 10 seconds.
   Prime the pump for 20 seconds.
   Close the lid.
   ```
4. Open the **Team** tab. Under **Translator**, type `Admin` and choose **Admin (admin@example.com)**. Enter `German` as the language, and press **Add to the team**.
5. Open the **Text** tab, and press **Ask** beside sentence 1. Pick the word **pump**, type `Air or water?`, and press **Ask for every language**. Sentences 1 and 2 now each have a card, and the second says "Only a number differs".
6. Press **Answer** on the first card, type `Water.`, and press **Share the answer**.
7. Press **I've applied this** under each of the two sentences. Both now say "Applied".
8. Open the **Team** tab, and press **Sign off**. The manual now says "Ready to deliver".

Ctrl+C stops the server, and your work stays in the folder data/. To bring in others, invite them from **People**, where an admin also makes managers. `stet run` prints the mail that it would send. Anyone can also create an account as a translator, but sees no manual until they're on its team.

## Limits
**Sizes**
- A manual holds up to 2,000 sentences of up to 500 characters, and 500 questions. One paste holds up to 2 MB, and the limit can be from 0 to 10 words.
- Nobody can remove a manual or a question, so a mistaken question still counts toward the 500.
- The server takes up to 100,000 saves a day from one person.

**A card can say "Same words" when the meaning differs,** because the text alone can't settle it.
- Symbols such as + < and % count as words, but most punctuation doesn't. So "5 N·m" passes for "5 N/m", "A != B" for "A = B", "[0, 5)" for "[0, 5]", ",5" for "5", and 5' for 5".
- A hyphen or a dash on its own doesn't count, and can't be picked. So "Press the - button." passes for "Press the button.", "-V" for "V", and "- 5 °C" or "—5 °C" for "5 °C". The minus sign − does count, and so does the hyphen in -5 or -$5.
- Capitals are marked only in a word with a figure, and in the next word after a plain number. So "5 mW" and "5 MW" are told apart, but "in mW" passes for "in MW", "2x5 mW" for "2x5 MW", "5 W/mK" for "5 W/MK", and Ⓐ for ⓐ.
- A point after a Chinese or Japanese character is read as in "Fig.5", so "间隙.5毫米" passes for "间隙5毫米".

**A thread can miss a sentence,** because a phrase has to match whole words.
- A question on "AC" reaches "A.C.", but not "A/C" or "A. C.", since most punctuation parts words. So "on/off" and "screw(s)" are two words each.
- A question on "cover" misses "cover¹", one on "écran" misses "l'écran", and one on "Προσοχή" misses "ΠΡΟΣΟΧΗ".
- "1 1/2", and "1 000" with a plain space, are two numbers each. Thai without spaces is one word.

**Pasting and searching**
- If a file's lines end in a carriage return alone, it's read as one sentence, or refused as too long.
- If a blank line has a zero-width space or joiner in it, the paste is refused, with the false reason that the line has over 500 characters.
- A line that begins with # and a space becomes a heading and loses its #, even in "# of cycles".
- A tab or two spaces in a sentence look like one space, but a search with one space there doesn't find it.
- If a sentence leaves the screen while you're asking about it, as when a manager adds one above it, the dialog closes. A notice quotes what you had typed.

**People**
- Deleting an invitation takes that person off every team without asking, which can make a manual ready without their language.
- Inviting someone again gives them the role that's in the form, which starts at translator.
- Disabling a translator's account leaves them on their teams, so the board and "Ready to deliver" wait for them until they're taken off.
- Admins can demote or disable each other.

**Waiting**
- On a full manual, the board, the Team tab and a sign-off each take about 0.3 seconds with ordinary sentences, and up to 6 with the costliest. Other saves wait for a sign-off.
- With 100 full manuals, a manager's list takes 9 seconds to fill. A lapsed translator's Team tab takes 16 seconds if 2,000 long sentences have been reworded.
- Neither a margin nor the list "Check these again" is paged. A page of 5,000 cards takes 7 seconds to draw, and one of 25,000 takes over 30. If thousands of cards each mark a hundred numbers or units, the page is refused for lack of memory. A search makes it smaller.

## What's proved and what's only tested
These commands check everything but slow/largest_sign_offs.py, which times the largest sign-offs and is run by hand.

    stet prove --thorough && stet test --thorough --scripts

The proofs are about the server. They take the store's own code on trust, and say nothing of a call that panics or runs out of time. These things are proved:
- **Spreading.** A sentence has just the threads whose phrase it contains, that are within the limit, and that aren't taken off it. A new question is about the words that were picked, and shows where it was asked.
- **Confirming.** A confirmation is accepted just when a translator on the team saw an answered card with its current answer and wording, in their current language. A card says "Applied" just for someone who confirmed that answer on that wording, so a change to either reopens it.
- **Deleting, taking off and putting back.** Each is refused unless the manager saw the sentence's current wording. Deleting changes no other sentence, and the other two change no other card. Taking a thread off where someone has confirmed it lapses every sign-off.
- **Signing off.** It's accepted just when a translator on the team has applied every answered card, and their screen was up to date on the sentences, the answers, the limit, their language and all that they have to check again. Any change to a sentence, an answer or the limit lapses it for good. "Check these again" has just the reader's confirmations whose thread has left their sentence.
- **Delivery.** A manual is ready just when it has a sentence and a translator, its whole team is signed off, and no unanswered question is on a sentence. That a signer has nothing left to apply or to check again is checked on every call.
- **Who changes what.** Only a manager changes a manual, its team, its sentences or its answers. Nobody asks, confirms or signs off in another's name, and no question or earlier answer is lost. These hold for every call, including any that's added later, but say nothing of what an earlier release saved.
- **Who sees what.** Only a call from a manual's team or a manager can read its sentences and threads. Anyone else gets the same refusal whether or not the manual exists, from each call that's listed in src/privacy.stet. Today that's every call about a manual that isn't for managers alone.

Take everything else as only tested. That includes:
- The whole page, both what it draws and what it tells the server that its user saw.
- What makes a word, which words are alike, the marks, and when a card says "Same words".
- Counts, the order of lists, paging and searching, the notices of a lapse, and saving and fetching the wordings that someone signed.
- That a manager's edits and a question's text are saved as they were sent, that a taking off lasts until its sentence is reworded or deleted, and that other changes leave a sign-off standing.
- That replies about one manual give away nothing of another. Timing isn't covered.
- Accounts and roles, speed, and what happens after a race, a lost reply or a crash.

## Putting it online
Stet's pages are experimental, and `stet doc KNOWN.pages` lists their known bugs.

For a hosting service, run `stet release --verify --target x86_64-linux-gnu` and then `stet deploy docker`, which adds a Dockerfile and out/backup. Ship everything in out/, and give it these settings. `stet doc DEPLOY BACKUPS` has the rest.
- HOST=0.0.0.0 serves other machines, and PORT is 8080 by default. HOSTS lists the names that people call it by, separated by commas, such as notes.example.com or a router's nas.lan or nas.fritz.box. The server refuses any other, apart from an address or a local name such as localhost.
- STET_BEHIND_PROXY=https says that a proxy in front of it handles TLS. With no proxy, as on a local network, set it to `none`. Passwords and cookies then travel unencrypted.
- DATA is the folder that it saves in, which has to be on a disk that lasts. After the first start, set DATA_THERE=1, so that it won't start empty if that disk is missing. Back it up with `out/backup --from FOLDER --to NEW_FOLDER`, and never with cp.
- ADMIN_EMAIL and ADMIN_PASSWORD add an admin. Use an address that's yours, since its mail can reset the password. If no admin can sign in, a new address adds another.
- SMTP is the mail relay's HOST:PORT, and SMTP_LOGIN is user:password@HOST if it needs a login. MAIL_FROM is the sender's address, and SITE_URL is where a mail's links lead.

Back up before you upgrade, since a release from before sign-offs, or before threads could be taken off, won't start on data that this one has changed. Afterward, ask translators to look at the Team tab. If an upgrade leaves someone who had signed off with a card to apply or to check again, that tab shows them as lapsed and the manual isn't ready, but they get no notice elsewhere.

## Stet's parts that it leaves
- extra/diff_view finds its own differences, which would count numbers and punctuation, and so disagree with the limit. It also guesses which sentence became which, where the list of changes knows. That list does use extra/prose_diff, to mark the words in one rewording.
- extra/panes would scroll the margin apart from its sentences.
- widgets/tabs switches panels, where a manual's sections are links with addresses.
- extra/sortable doesn't suit a list as long as a manual. Sentences are inserted where they belong.
