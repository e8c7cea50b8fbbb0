# Before the Water Runs Out

This is a word puzzle about saying more with fewer letters. Your goat has been stolen, your speech to an Athenian court is far too long, and the water clock charges a drop for every letter. You retype the speech with briefer words, joined clauses and pronouns, while eight jurors act out what they understand in thought bubbles. Say "Kleon hid a cheese in a cart and ate it", and they'll watch him eat the cart.

## Start the game

You need Stet, and Node 22.15 or later. Run this in the project's folder, and open http://127.0.0.1:8080.

    stet run --watch

Stet's pages are experimental, and the game has been tried only in Chromium.

## Win case 1

The jury must understand that Kleon stole your goat, that Doris saw Kleon, and that the goat bit Kleon. The speech on the tablet says so in 169 letters, but the pot holds only 43 drops. Press **Wipe**, and type this:

    Kleon took my goat. Doris saw him. It bit him.

The page shows "34 of 43 drops" and "It fits, and the jury has it all." Press **Deliver the speech**. The verdict is "The jury finds for you!", and you earn two wreaths out of three. Lysias, the speechwriter, can do it in 33, and matching him earns the third.

**Word list** has the words that a case needs, and **Ask Lysias** shows his version a clause at a time. **Cracked pot** gives you less water. Eleven cases teach the tricks, and **Draw lots** gives 999 more, each with an address that you can share. The browser keeps your progress.

## Rules that must always hold

1. **Each letter costs exactly one drop,** in any alphabet. Everything else is free.
2. **A pronoun means the most recently named thing or group that fits, and the jurors show all of their choice.** Each member is tagged in its bubble, and all are named over the word on the tablet.
3. **A winning speech fits the pot and conveys every required fact.** That's the pot in front of the player, sound or cracked.
4. **The pot always holds enough for a version that the game has checked.** Lysias proposes it, and the jury hears it. A sound pot holds that speech's cost and a few drops more, and a cracked pot never holds less than that cost.
5. **What's said of a group, the jury thinks of each member.** Nobody is left out, and nobody is added.
6. **Cracking the pot never costs the player a draft, a best, a kept speech or a wreath.**
7. **A click on the tablet puts the caret in the word that shows under it,** whatever the speech, width, density or font.
8. **A speech means the same whichever way its dashes are typed.** A dash counts as a comma. It can be "—", "–", a hyphen or a run of hyphens, but a single hyphen straight between two letters, as in "nanny-goat", is like a space.

## The other rules

These settle what SPEC.md leaves open. A *muddle* is a word at which the jury gets lost, and the player is given advice on it. A *flourish*, such as "alas", costs water and says nothing.

### Winning

- Facts can be told in any order. A speech loses if the jury believes anything else, or has a muddle.
- Fitting the sound pot earns one wreath, matching Lysias earns three, and getting halfway between earns two.
- In cases 1 to 8 and the lots, Lysias uses no lists, groups, "who" or "which", so he can sometimes be beaten. In cases 9 to 11 he uses the lesson's word, and his plainer English wouldn't fit.

### Pronouns and groups

- A man fits "he", a woman "she", one animal or object "it", and something plural "they". "I" and "me" are always the speaker. Sense plays no part, so in "Kleon hit him" he hits himself.
- A list that stands for two or more different things also names a group of them, just after its last item. The group fits "we" and "us" if the speaker is in it, and otherwise "they" and "them". Nothing but a group fits "we" or "us", and they go where "I" and "me" would. Each member still fits its own pronoun. Something that a list has twice is one member, but gets a thought each time.
- A list names no group if it's a muddle, or if the jury is already lost in that sentence. The names in it still count.
- "Who" fits any person or animal but the speaker, and "which" fits anything but a person. A group fits either if every member does.
- "Who" or "which" has to be the only doer of a clause that follows a complete clause in the same sentence, with or without a comma, "and" or "but" between them. It carries on to later verbs. Anywhere else, the advice is to use it only straight after a complete clause. If it's in its place but a noun or pronoun comes next, the advice is that it has to be the only doer. Either is given whether or not anything fits it.

### Nouns, lists and links

- The jury knows a small English, in the past tense. Nouns need "the", "my" or "a", and "a" is only for one new thing that isn't yours.
- A list can be the doers or the targets, follow a link ("to", "from", "in" or "at"), or come first, as in "gave Doris and me a jar". It needs "and" before its last item, and "but" never joins nouns. It has at most five items, and stands for at most five different things, counting all that its pronouns stand for.
- An item that lacks its article borrows, for free, the one that the item just before it has or borrowed. That has to suit it as if it had been typed, so "my goat and jar" is a muddle.
- A link straight after a complete clause in the same sentence is a muddle, with or without a comma or an "and" between them. The jury keeps the clause, and the advice is to leave that part out. But if the clause has just used that word, as in "threw a cheese at Doris and at me" or "ran from the dog and from the geese", the advice is to say it only once.

### Where a clause begins

- A comma can join clauses, and "and" or "but" can join clauses or verbs. A flourish between commas doesn't part a doer from the verb, so in "Kleon hit me and Doris, alas, saw him" it's Doris who sees.
- Where the targets, or the nouns after a link, run on into the next clause's doers, the comma decides. The new clause begins at the last ", and" that leaves one noun or a whole list on each side. So in "Kleon took my goat, and Doris and I saw him", he takes only the goat. Flourishes between the comma and the "and" make no difference. If there's no such comma, the last noun is a doer, and the first clause keeps the longest whole list before it, or else just the first noun.
- "Then" counts as a comma, with one exception. Between a noun and a verb, with or without flourishes but with no comma, the jury passes over it if that noun is "I", "he", "she", "we" or "they", or if the rule above would then begin a new clause at a ", and". So in "Kleon took my goat, and Doris then saw him" it's Doris who sees, and in "Kleon took my goat and the jar then ate the figs" it's Kleon who eats.

### The cracked pot

A cracked pot is the same case with a tenth less water. The loss is rounded down, so 43 drops become 39, and where rule 4 makes it smaller, a line under the switch says so. The counts, the tablet, the delivery and the verdict go by what the pot holds, it's drawn full when it has all of that, and "Drops to aim for" shows no limit above it. Both pots share one draft, one best and one kept speech, and a cost earns the same wreaths with either. A change of pot ends any delivery without a verdict, and clears a verdict that's showing.

### Addresses

- A story case or a lot, such as `?case=3` or `?lot=451`, always deals the same facts, long speech and pot, in later versions too.
- `?case=1&pot=cracked` has a cracked pot, and any other value of `pot` is ignored. The switch writes both the case and the pot into the address, and adds no step for Back to undo. Next case, Draw lots and the case links open a sound pot.

### What the page shows

- In a delivery, the jury shows nothing past the water's cut. It never pictures a clause that it can't follow. If there are more thoughts and muddles than jurors, the bubbles show the last eight. No sleeping figure covers its caption.
- "But it wrongly thinks" lists the first eight false beliefs, and counts the rest in one line, such as "and 19 more".
- The tablet holds 1,000 characters. It labels every pronoun that stands for something, even one with no bubble. A group's members stand one above another, and a label goes higher if it would cover another.
- In high contrast (forced colors), light or dark, the tablet takes the player's colors, and shows its labels, flourishes, muddles, dry text and edge on every line. The dry text has a line along its top.

### Progress

- A case opens at its latest draft, from whichever tab, and another tab never changes a tablet that's open. Wiping, starting over, bringing a speech back, undoing and writing over another tab's draft each offer **Undo**, unless the lost draft was empty.
- Each best, in a story case or a lot, is kept with the speech that won that case at that cost, exactly as typed. Only a cheaper win replaces it. **Bring it back** puts it on the tablet, and is disabled while the tablet holds it.
- No saved best, wreath or draft is lost to a new version. If a best is from before speeches were kept, or its speech no longer wins, it has no button until a win at that cost or less supplies a speech.

## Known limits

- Some good English is misread. "Kleon, who took my goat, hit me" is a muddle. Kleon steals Doris in "Kleon took my goat and Doris and Myrto saw him" and in "Kleon took my goat and Doris then saw him", though a comma before the first "and" mends both. The jar sees him in "Kleon took my goat, and the jar and Doris saw him". A full stop always settles where a clause begins.
- A line break ends a sentence, even after a comma. So "Kleon took my goat," with "which bit him" on the next line is a muddle.
- The jury's grammar may read past the water's cut, so a mistake just past the cut can take back a fact from before it. Such a speech is too long, and loses anyway.
- A briefer word has no Undo, and once it's taken, Ctrl+Z no longer undoes the earlier typing.
- A pasted invisible control character, such as a stray joiner, a line separator or a change of direction, can shift the rest of its line, so that a click there misses.
- If two tabs save within a few milliseconds, one of the saves may be lost. So a win can be lost to another tab with no warning, though its draft stays and can be delivered again.
- One damaged entry in a save hides all progress, with no notice. The next save moves the old text to the key `progress.unread` in the browser's storage.
- A tab that's been left open on the version from before speeches were kept stops saving once a newer version has saved, and says "Your changes couldn't be saved on this device." The kept speeches are safe, but that tab's new wins and drafts are lost. If the old version is put back on the site and loaded afresh, it does save, and keeps every best and draft but drops the kept speeches. Both were tried by hand, with the old version built by today's Stet.

## What's proved

These hold for every speech, case and record of progress. But the proofs start from the words, lists and clauses that the jury finds, so a true speech can still be misread. They don't cover what the page asks for, draws or saves, and they don't rule out a crash or a hang.

- **Each letter costs one drop.** The water cuts a speech off just before the first letter that there's no drop for, the tablet runs dry there, and in court the jury shows nothing past it. A cracked pot holds just what its rule says.
- **A pronoun stands for the nearest earlier thing or group that fits,** and for nobody else. Only "we" and "us" include the speaker, and "he", "she" and "it" never stand for two things. A list that names a group stands for just what its items do.
- **The jury pictures every clause that it finds,** for each member of a group, unless a pronoun in it stands for nothing. It makes none up. It's muddled just where the grammar is lost or a pronoun stands for nothing.
- **The labels and bubbles show the jury's choice.** Every pronoun that stands for something has a label, and nothing else does. A figure is tagged just when a pronoun put it there. Each thought that's been said has a bubble, unless ideas that are at least as new need all eight jurors.
- **A speech wins exactly when it fits, and the jury has no muddle and thinks just the required facts.** So a winning speech has no unknown word, each of its names and pronouns stands for someone in a required fact, and each of its verbs is the deed of one. The headline and the jury's mood agree with the verdict. A fault is pointed out exactly when the speech doesn't win, and each is real.
- **Every pot comes with a speech that wins with it,** even when it's cracked. That's checked each time that a case is made, and the proof is that nothing gets round the check.
- **A verdict never loses progress,** if one tab saves at a time. A best is the cheapest win so far, a speech is kept just when its rule says, and no verdict touches a draft or another case, or takes a wreath away. Writing a draft changes only that draft. That a kept speech costs its best is checked whenever a save is read, and that it still wins is checked whenever it's asked for.
- **A cost earns the wreaths that the rule says,** and each limit to aim for is the most that fits the pot and earns that many. A crack hides no progress, and a speech that fits the cracked pot is recorded just as with the sound one.
- **A lot is drawn from all the lots but the open one.**

## What's only tested

- **The jury's English is only tested.** That takes in where words end, dashes, what each word means, articles, which nouns make a list, who does what to whom, and which sentences are refused. Every word is checked against a hand-written list. An orator with his own account of the pronouns makes up speeches, which the jury has to understand as he meant them. Where a clause begins is compared with a slow model, for up to ten nouns.
- **The cases are only tested.** In all 11 cases and 999 lots, Lysias's version passes the check, and the long speech is true and too long. The lots are compared with digests of what was first published. Nothing shows that his version is the briefest possible.
- **The wording and the briefer words are only tested.** So are the order of the bubbles, that a case shows the wreaths which its best earns, and that no speech makes the jury panic.
- **The page is only tested.** That covers what it gives the rules and shows of their answers, the delivery, the switch, addresses, two tabs, old and damaged saves, Undo and the fit on a phone. Two scripts try clicks and high contrast in Chromium.
- **The canvas is tested in part.** Tests read its pixels for the water, the crack, the bubbles, the figures and some of the tags, but can't read any lettering. The other drawings were only looked at, and the sound hasn't been listened to.

## The code

    stet prove             # proves the claims
    stet test --scripts    # runs the tests and the scripts in test/, which need Chromium
    stet release           # writes the site to site/dist

**site/src/rules/** has the rules, with no vars or views, and its proofs/ has the longer lemmas. A speech goes through these modules in turn:

1. `words` cuts it into the phrases of the `lexicon`, which says how each behaves. A new word goes there, and in `english.tests` too.
2. `parts` boils each sentence down to nouns, verbs and links, and `nouns` lends and judges their articles.
3. `grammar` finds the clauses. It asks `lists` where a list ends, and `blame` which word is at fault. It reads twice, first to find the lists, and then knowing which of them stand for too many things.
4. `pronouns` says what each word stands for, the `jury` pictures the clauses, and `verdict` says whether the speech wins.

`speechwriter` proposes Lysias's versions, except those of cases 9 to 11, which are in the `docket`. `trial` checks each one, and fills the pot.

**site/src/** has the views, starting from `app` and `courtroom`, and its art/ paints the canvas from a `Scene`. The `tablet` is an invisible field over a marked-up copy, and `ruler` keeps the two in line. The page uses Stet's look, icons, dialog and toasts. It leaves widgets/tabs, since each case is a link with its own address; widgets/tooltips, since what a pronoun means has to show all the time; and extra/data_table, since the word list is lines of synonyms with no columns.

**The tests** lie beside the module that they check, except that `cracked_pot`, `kept_speeches` and `two_tabs` each follow one subject across the page. The page tests share `helpers.tests`, and case 1's speeches are in `rules/case_one.tests`. The spec functions, `orator.tests`, `english.tests` and the slow models repeat the code's rules on purpose, so never make them share code with it.
