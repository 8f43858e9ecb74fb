# Ask Once for Every Language

A question board for translators. A manager pastes in a manual and chooses its team. A translator asks about a phrase, and the thread appears in the margin of every sentence that has that phrase and differs by only a few words, with the differences marked. Each translator confirms the answer where they've applied it, and a changed answer reopens for all of them. Where a thread doesn't fit a sentence, a manager takes it off that one, and can put it back. NOTES.md has the rules.

The Team tab shows how far each language has got, and is where a translator signs off. A sign-off lapses when a sentence, an answer or the limit changes, and its translator is shown which sentences differ. Everyone's also lapses if a thread is taken off a sentence where anyone has applied it, or if one that's put back gives someone who has signed a card to apply. "Check these again" lists each answer that a translator applied to a sentence which its thread has since left, and signing off clears that. Once everyone has signed off and no question is waiting, the manual is ready to deliver.

Symbols such as + < ▲ % ′ and @ count as words. **A hyphen or dash on its own doesn't count,** since the text can't tell us whether it means minus. So it can't be picked, and "Press the - button." and "Press the button." are "Same words". The minus sign − does count, and so does a hyphen or en dash directly before a currency symbol, as in -$5.

Single letters joined by points are one word, so "A.C." is like "AC" and "e.g." is like "eg". **Other punctuation between letters parts words,** apart from a hyphen or an apostrophe, since the text can't settle what it means. So "on/off" and "screw(s)" are two words each, and a question on "AC" isn't on "A/C" or "A. C." at any limit.

A few other differences still pass for "Same words":
- **Case away from a number.** It's marked only in a word with a figure, and in the next word after a plain number. So "5 mW" and "5 MW" are told apart, but "in mW" and "in MW" aren't, and nor are "5 W/mK" and "5 W/MK".
- **Plain ' and ",** since the text can't tell feet from a quotation. So 5' is like 5", though 5′ isn't like 5″.
- **A point after a Chinese or Japanese character,** which is read as in "Fig.5". So "间隙.5毫米" is like "间隙5毫米".

    ADMIN_EMAIL=you@example.com ADMIN_PASSWORD=… stet run --watch    # http://127.0.0.1:8081
    stet prove && stet test --scripts

Those need Node 22.15 or later. Sign in as the admin, who invites people and makes managers. `stet run` prints the mail that it would send. Anyone can join, but sees no manual until they're on its team. Admins can demote or disable each other.

Start reading at src/state.stet (the data and its rules), src/access.stet (who may do what), and src/source.stet and src/spread.stet (where a thread shows). src/progress.stet, src/rechecks.stet and src/sign_offs.stet are about finishing. The screens are in site/src/.

## What's proved
The proofs are about the server, and these gaps apply to all of them:
- The page is only tested. That includes drawing what it's sent, and telling the server truly what its user *saw*.
- It's proved that a sentence's words come in order and don't overlap. What makes a word or a symbol, and which words are alike, is only tested.
- They take the store's own code on trust, and say nothing of a call that panics or runs out of time.

A *card* is one thread on one sentence, and it's *due* once the thread is answered. A confirmation is *to check again* while its thread isn't on its sentence.

**Where a thread shows.** A thread belongs on each sentence of its manual that has its phrase and is within the limit of added, removed or changed words, unless it's taken off that sentence.
- On any page of the manual or of a search, each sentence has just the threads that belong on it. Which sentences are on that page is only tested.
- A thread's own screen has two lists: just the sentences that it belongs on, and just those that it's taken off. No sentence is in both.
- A new question is about the wording that its asker saw and just the words that they picked, and it shows on that sentence. A phrase with no words is found nowhere.
- A card finds no differing word only if the two sentences have the same words, with all numbers alike. It's only tested that "Same words" also needs the same numbers, and the same capitals in and after them, and that the marks show as few changed numbers as they can.

**Deleting a sentence.** A manager's deletion is accepted just when they saw that sentence's current wording, wherever it has moved to. It removes that sentence and changes no other.

**Taking a thread off a sentence.**
- A manager's "Doesn't fit here" is accepted just when they saw the sentence as it is now, the question wasn't asked there, and the thread is on it or already taken off it. The thread is then off it. That this outlasts a new limit or answer, and ends for good on a rewording or a deletion, is only tested.
- "Put back" is accepted just when they saw the sentence as it is now. The thread is then no longer taken off it.
- Neither changes any other card in the manual, or any confirmation.
- Taking a thread off where anyone has a confirmation of it begins a new edition, which lapses everyone. So does either, if it gives or takes away a due card after someone has signed the current edition. Otherwise nobody lapses.

**Confirming.**
- A confirmation is accepted just when it's from a translator on the team, the card is due, and they saw the answer, the sentence and their language as they are now. So one from an old screen is refused.
- A screen can't undo a confirmation of another answer or wording, or in another language.
- Each card has the current question and answer. Its button confirms just that answer, on the current wording, in its reader's language. The phrase that it quotes and the sentence with its differences marked are only tested.
- A card is "Applied" just for a translator who has confirmed that answer on that wording, and any other is asked to apply it. So a new answer or a rewording reopens it.

**Signing off.** A translator signs one *edition* of a manual. A new edition lapses everyone's sign-off for good.
- Any change to a sentence, an answer or the limit begins a new edition. That nothing else does, apart from taking off and putting back as above, is only tested.
- A sign-off is accepted just when it's from a translator on the team, who has applied every due card, and saw the current edition in their current language with all that they have to check again. It's saved for that edition, and touches nobody else's. It ends just the confirmations that they had to check again.
- "Check these again" has just its reader's confirmations that are to check again, each with the sentence as it is now and the answer that they confirmed. The phrase that it quotes, and that none is listed twice, are only tested.
- The Team tab's button signs for the edition, the language and the list to check again that the rest of that tab shows.
- The Team tab's table lists the whole team. Someone is "Signed off" there just when they signed the current edition, haven't withdrawn that, and have nothing to apply or to check again. That last part is checked on every call. The translator's own panel above the table is only tested.
- A manual is "Ready to deliver" just when it has a sentence and a translator, its whole team is signed off in that sense, and no unanswered question is on a sentence.
- "Only what's left for me" keeps just the sentences on which the translator has a card to apply. Searching and paging them is only tested.
- Given the wordings then and now, a lapsed translator's list of changes has just the sentences that are new, reworded or deleted, with their true wordings. Saving and fetching the wordings that they signed is only tested.

**What's saved.** These hold for every call, including any that's added later, and are also checked at each change. They say what can't be saved. That a call does save what was asked for is only tested, except as given above. So that's only tested of a question's own text, the record of which sentence it was asked on, and the managers' sentences, answers, settings and teams.
- Only a manager changes a manual, its team or its sentences. Only its team and the managers write in it.
- A question is its asker's own, and is never reworded or removed. Only a manager answers, and an answer changes only by a different one being added.
- Only a manager takes a thread off a sentence or puts it back, and nobody takes it off the one where it was asked.
- A sentence counts as reworded just when its text changes, and changing it back counts again.
- Nobody confirms in someone else's name, or for anything but the current answer and sentence. A confirmation goes when its sentence is deleted or its translator leaves the team. Otherwise only that translator can remove it.
- A translator's language in a manual never changes while they have a confirmation or a sign-off there.
- Nobody signs off or withdraws in someone else's name, or signs for an earlier edition or time. A sign-off lapses when its translator undoes or changes a confirmation, except for those that go at the moment of signing.
- The record of a sign-off, and of the wordings that were signed, goes just when its translator leaves the team. Only they can replace those wordings, and only while they're signed off.
- A manual never grows past 2,000 sentences or 500 questions. That it lists each of its saved sentences once, and no others, is only tested.

**Who sees what.**
- Only a call from a manual's team or a manager can read its sentences, threads and signed wordings.
- Anyone else doesn't have the manual in their list, and gets the same refusal whether or not it exists. That's proved of the calls in src/privacy.stet, which today are all those about a manual that aren't for managers alone. So add any new one there.
- That the replies about someone's own manuals give away nothing of another is only tested, and timing isn't covered.

## What's checked as it runs
- Only a manager sets someone else's name. That's checked at each change, and isn't proved.
- A new build doesn't start on data in which a confirmation has lost its sentence or its translator, or a sentence or a thread is filed under another manual. The other rules are about changes, so they say nothing of rows that an earlier build saved.

## What's only tested
Besides what's named above: the highlights, every count, the order of each list, the preview before asking, who has yet to apply an answer, the time shown for a sign-off, the notice of a lapse, that a query answers someone who may ask it, accounts and roles, how long a query takes, and what happens after a race, a lost reply or a crash.
- src/history.tests plays drawn histories on the server and on a plain model, and compares each card, count, status, list of changes and list to check again after every step.
- src/likeness.tests tries Unicode's symbols, figures, capitals, punctuation, kana and invisible characters, and draws twin sentences. src/differences.tests compares the marks with a search of every way to mark them.
- src/looks.tests fills the board and the Team tab with the longest texts, and checks in Chromium that their columns stay in view.
- src/state.tests breaks each rule on the saved data, and src/access.tests looks for leaks between users and between manuals.
- test/largest.py runs 2,000 sentences and 500 questions through the built server, in the shapes that cost most to compare. There the board takes up to 6 seconds. With ordinary sentences and a limit of 2 it takes 0.3. It's worked out again after each save, for everyone who has it or the list of manuals open. It also takes one thread off 1,999 sentences, at a few milliseconds each, and signs off with all of those to check again.
- test/twenty_languages.py takes 2,000 ordinary sentences, 500 answered questions and 20 translators to "Ready to deliver". The Team tab, a page of what's left and a sign-off each take 0.3 seconds, and so does each manual's readiness in the list. They compare as much as the board does, so in slow/largest_sign_offs.py, which the gate doesn't run, they take up to 6 seconds. Other saves wait for a sign-off. That script also has 80,000 confirmations to check again, which the server lists in a second. The list isn't paged, and drawing one that long wasn't tried.
- A release that changes what makes a word can give or take away a card under a sign-off, and earlier releases took threads off without lapsing anyone. The Team tab then shows that signer as lapsed, and the manual isn't ready. But their own notices in the manual and the list wait until they confirm something or an edition begins, so after such an upgrade ask translators to look at the Team tab.
- A margin has no cap. With 500 questions on each of 50 twin sentences, a page has 25,000 cards, and takes up to 50 MB and 15 seconds to send. If thousands of cards each mark over a hundred numbers or units, the page outgrows a request's 256 MB of memory, and is refused. A search that finds fewer sentences makes it smaller. That was measured by hand.

## Stet's parts that it leaves
- extra/diff_view finds its own differences, which would count numbers and punctuation, and so disagree with the limit. It also guesses which sentence became which, where the list of changes knows. That list does use extra/prose_diff, to mark the words in one rewording.
- extra/panes would scroll the margin apart from its sentences.
- widgets/tabs switches panels, where a manual's sections are links with addresses.
- extra/sortable doesn't suit a list as long as a manual. Sentences are inserted where they belong.

## Putting it online
Stet's pages are experimental, and `stet doc KNOWN.pages` lists their known bugs.

For a hosting service, run `stet release --verify --target x86_64-linux-gnu` and then `stet deploy docker`, which adds a Dockerfile and out/backup. Ship everything in out/, and give it these settings. `stet doc DEPLOY BACKUPS` has the rest.
- HOST=0.0.0.0 serves other machines, and PORT is 8080 by default. HOSTS lists the names that people call it by, separated by commas, such as notes.example.com or a router's nas.lan or nas.fritz.box. The server refuses any other, apart from an address or a local name such as localhost.
- STET_BEHIND_PROXY=https says that a proxy in front of it handles TLS. With no proxy, as on a local network, set it to `none`. Passwords and cookies then travel unencrypted.
- A release from before sign-offs, or before threads could be taken off, won't start on data that this one has changed, so back up before you upgrade.
- DATA is the folder that it saves in, which has to be on a disk that lasts. After the first start, set DATA_THERE=1, so that it won't start empty if that disk is missing. Back it up with `out/backup --from FOLDER --to NEW_FOLDER`, and never with cp.
- ADMIN_EMAIL and ADMIN_PASSWORD add an admin. Use an address that's yours, since its mail can reset the password. If no admin can sign in, a new address adds another.
- SMTP is the mail relay's HOST:PORT, and SMTP_LOGIN is user:password@HOST if it needs a login. MAIL_FROM is the sender's address, and SITE_URL is where a mail's links lead.
