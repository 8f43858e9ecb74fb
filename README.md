# Ask Once for Every Language

A question board for translators. A manager pastes in a manual and chooses its team. A translator asks about a phrase, and the thread appears in the margin of every sentence that has that phrase and differs by only a few words, with the differences marked. Each translator confirms the answer where they've applied it, and a changed answer reopens for all of them. NOTES.md has the rules.

Symbols such as + < ▲ and % count as words. **A hyphen or dash on its own doesn't count,** since the text can't tell us whether it means minus. So it can't be picked, and "Press the - button." and "Press the button." are "Same words". The minus sign − does count.

    ADMIN_EMAIL=you@example.com ADMIN_PASSWORD=… stet run --watch    # http://127.0.0.1:8081
    stet prove && stet test --scripts

Those need Node 22.15 or later. Sign in as the admin, who invites people and makes managers. `stet run` prints the mail that it would send. Anyone can join, but sees no manual until they're on its team. Admins can demote or disable each other.

Start reading at src/state.stet (the data and its rules), src/access.stet (who may do what) and src/spread.stet (where a thread shows). The screens are in site/src/.

## What's proved
- Given the words of a manual's sentences, the search finds just those that have the phrase and are within the limit of added, removed or changed words. Cutting text into words and symbols, treating numbers as alike, finding the words that a saved phrase stands for, and passing the results to the screens are only tested.
- No call can save a confirmation for anything but the current answer and sentence, or in someone else's name. That a call from an old screen is refused is only tested.
- Only a manager answers, and an answer changes only by a new one being added. The function that decides what's applied then counts no earlier confirmation.
- Only a manager changes a manual, its team or its sentences. Only its team and the managers write in it, and a question is never reworded.
- A query or a mutation can look inside a manual's saved sentences and threads only with a pass, which only its team and the managers get. That no reply leaks anything else is only tested.

## What's only tested
The marks on differences, when a card says "Same words", the counts, everything on the page, accounts, and what happens after a race, a lost reply or a crash. src/likeness.tests tries every symbol, figure and punctuation mark in Unicode, and draws twin sentences. test/largest.py runs 2,000 sentences and 500 questions through the built server.

## Stet's parts that it leaves
- extra/diff_view finds its own differences, which would count numbers and punctuation, and so disagree with the limit.
- extra/panes would scroll the margin apart from its sentences.
- widgets/tabs switches panels, where a manual's sections are links with addresses.
- extra/sortable doesn't suit a list as long as a manual. Sentences are inserted where they belong.

## Putting it online
Stet's pages are experimental, and `stet doc KNOWN.pages` lists their known bugs.

For a hosting service, run `stet release --verify --target x86_64-linux-gnu` and then `stet deploy docker`, which adds a Dockerfile and out/backup. Ship everything in out/, and give it these settings. `stet doc DEPLOY BACKUPS` has the rest.
- HOST=0.0.0.0 serves other machines, and PORT is 8080 by default. HOSTS lists the names that people call it by, separated by commas, such as notes.example.com or a router's nas.lan or nas.fritz.box. The server refuses any other, apart from an address or a local name such as localhost.
- STET_BEHIND_PROXY=https says that a proxy in front of it handles TLS. With no proxy, as on a local network, set it to `none`. Passwords and cookies then travel unencrypted.
- DATA is the folder that it saves in, which has to be on a disk that lasts. After the first start, set DATA_THERE=1, so that it won't start empty if that disk is missing. Back it up with `out/backup --from FOLDER --to NEW_FOLDER`, and never with cp.
- ADMIN_EMAIL and ADMIN_PASSWORD add an admin. Use an address that's yours, since its mail can reset the password. If no admin can sign in, a new address adds another.
- SMTP is the mail relay's HOST:PORT, and SMTP_LOGIN is user:password@HOST if it needs a login. MAIL_FROM is the sender's address, and SITE_URL is where a mail's links lead.
