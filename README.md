# Before the Water Runs Out

A word puzzle in an Athenian court. Your goat has been stolen, your speech about it is far too long, and the water clock charges a drop for every letter. Retype the speech with briefer words, joined clauses and pronouns, while eight jurors act out what they understand in thought bubbles. Say "Kleon hid a cheese in a cart and ate it", and they'll watch him eat the cart.

Write on the tablet, and press **Deliver the speech** when it fits. Eleven cases teach the tricks, and **Draw lots** gives 999 more, each with an address that you can share. **Word list** has the words that a case needs, and **Ask Lysias** shows a winning version a clause at a time. Turn on **Cracked pot** to try a case with less water. Drafts, best scores and the speeches that earned them are kept in the browser.

It's written in Stet, whose pages are experimental. It has been tried only in Chromium. Running it needs Node 22.15 or later, and its page tests need Chromium.

    stet run --watch    # serves it at http://127.0.0.1:8080
    stet prove          # proves the claims
    stet test           # runs the tests, and with --scripts those in test/ too
    stet release        # writes the site to site/dist

## The rules

1. **Each letter costs exactly one drop,** in any alphabet. Everything else is free.
2. **A pronoun means the most recently named thing or group that fits, and the jurors show all of their choice.** A man fits "he", a woman "she", one animal or object "it", and something plural "they". A group fits "we" if the speaker is in it, and otherwise "they". "Who" fits any person or animal but the speaker, "which" fits anything but a person, and a group fits either if every member does. Each member is tagged in its bubble, and all are named over the word on the tablet.
3. **A winning speech fits the pot and conveys every required fact.** That's the pot in front of the player, sound or cracked.
4. **The pot always holds enough for a version that the game has checked.** Lysias proposes a brief version, the jury hears it, and a sound pot is that speech's cost and a few drops more. A cracked pot never holds less than that cost.
5. **What's said of a group, the jury thinks of each member.** Nobody is left out, and nobody is added.
6. **Cracking the pot never costs the player a draft, a best, a kept speech or a wreath.**
7. **A click on the tablet puts the caret in the word that shows under it,** whatever the speech, width, density or font.
8. **A speech means the same whichever way its dashes are typed.** A dash counts as a comma. It can be "—", "–", a hyphen or a run of hyphens, but a single hyphen straight between two letters, as in "nanny-goat", is like a space.

Where the brief is silent, these hold:

- A speech also loses if the jury believes anything else, or can't follow some part of it.
- Facts can be told in any order.
- Sense plays no part in what fits, so in "Kleon hit him" he hits himself. "I" and "me" are always the speaker. "We" goes where "I" would and "us" where "me" would, and only a group fits them.
- A list of nouns that stands for two or more different things also names a group of them, just after its last item. Its members can still be "he", "she" or "it". A pronoun in a list brings in all that it stands for, and a list that stands for more than five different things is too long. Something that a list has twice is one member, but gets a thought each time.
- Only a list that the jury has followed names a group. So one that's itself a muddle doesn't, and nor does one that comes after the jury has got lost in that sentence. The names in it still count.
- "Who" or "which" can only be the sole doer of a clause that follows a complete clause in the same sentence, with or without a comma, "and" or "but" between them. It carries on to later verbs as any doer does. Anywhere else it's a muddle, even in good English such as "Kleon, who took my goat, hit me". The advice is then to use it only straight after a complete clause. If that's where it is, but a noun or pronoun comes next, the advice is that it has to be the only doer. Either is given whether or not anything fits it.
- The jury knows a small English, in the past tense. Nouns need "the", "my" or "a", and "a" is only for one new thing that isn't yours. A comma can join clauses, but a list needs its "and", and has at most five items. "But" joins clauses or verbs, and never nouns. A flourish between commas doesn't part a doer from the verb, so in "Kleon hit me and Doris, alas, saw him" it's Doris who sees.
- A list can be the doers or the targets, follow "to", "from", "in" or "at", or come first, as in "gave Doris and me a jar". An item that needs "the", "my" or "a" and has none borrows, for free, the one that the item just before it in the same list has or borrowed. That has to suit it as if it had been typed, so "my goat and jar" is a muddle.
- Where nouns run on from one clause's targets into the next clause's doers, the comma decides. The new clause begins at the last ", and" that leaves one noun or a whole list on each side, and a whole list has "and" before its last item. So in "Kleon took my goat, and Doris and I saw him", he takes only the goat. A dash or "then" before the "and" counts as a comma, and flourishes between the two make no difference. If there's no such comma, the last noun is a doer, and the targets are the longest whole list before it, or else just the first noun. The same goes for the nouns after "to", "from", "in" or "at".
- "Then" counts as a comma, with one exception. Where it stands between a noun and a verb, with or without flourishes but with no comma, the jury passes over it if that noun is "I", "he", "she", "we" or "they", or if without it the rule above would begin a new clause at a ", and" among those nouns. So in "Kleon took my goat, and Doris then saw him" it's Doris who sees, and in "Kleon took my goat and the jar then ate the figs" it's Kleon who eats.
- Those rules have a limit, since the words can't always settle it and the jury doesn't go by sense. In "Kleon took my goat and Doris and Myrto saw him" he steals Doris, as he does in "Kleon took my goat and Doris then saw him", and in "Kleon took my goat, and the jar and Doris saw him" the jar sees him. A full stop always settles it.
- "To", "from", "in" or "at" straight after a complete clause in the same sentence is a muddle, with or without a comma or an "and" between them. The jury keeps the clause, and the advice is to leave that part out. But if the clause has just used that word, as in "threw a cheese at Doris and at me" or "ran from the dog and from the geese", the advice is to say it only once.
- The jury shows nothing past the water's cut.
- The tablet holds 1,000 characters.
- In high contrast (forced colors), light or dark, the tablet takes the player's colors, and shows its labels, flourishes, muddles, dry text and edge on every line. The dry text has a line along its top.
- If a speech has more thoughts and muddles than there are jurors, the bubbles show the last eight. A clause that the jury can't follow isn't pictured. The tablet still labels every pronoun that stands for something, with a group's members one above another, and higher up if labels would cover each other, and that's enough to show the jury's choice.
- "But it wrongly thinks" lists the first eight false beliefs, and then counts the rest in one line, such as "and 19 more".
- Fitting the sound pot earns one wreath, matching Lysias earns three, and getting halfway between earns two. In cases 1 to 8 and the lots he uses no lists, groups, "who" or "which", so he can sometimes be beaten. In cases 9 to 11 his version uses the lesson's word, and the pot is too small for his old English.
- A cracked pot has lost a tenth of its water before the speech begins, with the loss rounded down, so 43 drops become 39. Where rule 4 makes it lose less, a line under the switch says so. The water, the counts, the tablet, the delivery and the verdict all go by what it holds, and it's drawn full when it has all of that.
- It's the same case with either pot, with one draft, one best and one kept speech. A win earns the wreaths that its cost earns with the sound pot, and is recorded in the same way. "Drops to aim for" shows the usual limits, but none above what the pot holds.
- The address says that the pot is cracked, as in `?case=1&pot=cracked`, and any other value of `pot` is ignored. The switch writes the case or lot there too, and adds no step for Back to undo. Next case, Draw lots and the case links open a sound pot. A change of pot keeps the draft, ends any delivery without a verdict, and clears a verdict that's showing.
- No sleeping figure covers its caption.
- Each best is kept with the speech that earned it, exactly as typed, in story cases and lots alike. A kept speech is one that won that very case, and costs exactly the best that's shown with it. Only a cheaper win ever replaces it. **Bring it back** puts it on the tablet, and is disabled while the tablet holds it.
- No saved best, wreath or draft is lost to a new version. A best from before speeches were kept has no button, until a win at that cost or less supplies a speech. The same goes for a best whose kept speech no longer wins, now that the jury knows more English.
- A case opens at its latest draft, from whichever tab, and another tab never changes a tablet that's open. Wiping, starting over, bringing a speech back, undoing and writing over another tab's draft each offer **Undo**.
- A story case, or a lot's address, always deals the same facts, long speech and pot, in later versions too.

## Known limits

- A line break ends a sentence, even after a comma. So "Kleon took my goat," with "which bit him" on the next line is a muddle.
- The jury's grammar may read past the water's cut, so a mistake just past the cut can take back a fact from before it. Such a speech is too long, and loses anyway.
- A briefer word has no Undo, and once it's taken, Ctrl+Z no longer undoes the earlier typing.
- If two tabs save within a few milliseconds, one of the saves may be lost. So a win can be lost to another tab with no warning, though its draft stays and can be delivered again.
- One damaged entry in a save hides all progress, with no notice. The next save moves the old text to the key `progress.unread` in the browser's storage.
- A tab that's been left open on the version from before speeches were kept stops saving once a newer version has saved, and says "Your changes couldn't be saved on this device." The kept speeches are safe, but that tab's new wins and drafts are lost. If the old version is put back on the site and loaded afresh, it does save, and keeps every best and draft but drops the kept speeches. Both were tried once in Chromium, with the old version built by today's Stet, and no test checks them.

## What's proved

These hold for every speech, case and record of progress. Three gaps apply to all of them, and are only tested:

- **The jury's English.** The proofs start from the words, lists and clauses that the jury finds. They don't show that it reads a sentence as you meant it, so a true speech can be misread and lose.
- **The page.** They cover what the rules work out, and not what the page asks of the rules, draws, or saves in the browser.
- **Crashes.** They don't rule out a crash or a hang.

**The water**
- A speech costs one drop for each character that Unicode calls a letter.
- The water cuts a speech off just before the first letter that there's no drop for, and the tablet's text runs dry there. In court the jury shows no thought or muddle that ends past the cut, and it hears out any speech that fits.
- A cracked pot loses a tenth of its water, with the loss rounded down. If that would leave less than the checked version costs, it holds exactly that cost. The facts and the checked version stay the same, and that version still wins.

**Pronouns**
- A pronoun stands for the nearest earlier thing or group that fits it, with all the group's members and nobody else. If none fits, the jury is muddled.
- "We" and "us" always include the speaker, and no other pronoun does. "He", "she" and "it" never stand for two things.
- A list stands for just what its items stand for, and is a group if that's two to five things. But a list of more than five things loses the jury, and no later list in that sentence is a group.
- What's said of a pronoun that stands for a group, the jury thinks of each member. For lists that are written out, as in "Kleon and Timon hit Doris and me", less is proved: a jury that isn't muddled has every item in some thought. That each man hits each of the two is only tested.
- Everyone in a thought or a bubble is there because a name or a pronoun stands for them. A figure has a tag exactly when that word is a pronoun, and the tag is that word.
- A bubble shows only a thought or a muddle whose last word has been said. Every such thought has a bubble, unless newer ideas, or others that end on the same word, need all eight jurors. The order of the bubbles is only tested.
- The tablet shows the whole speech. Each pronoun that stands for something is labeled with exactly the jury's choice, and nothing else has a label.

**Winning**
- A speech wins exactly when it fits the pot that it's tried with, sound or cracked, and the jury has no muddle, thinks every required fact, and thinks nothing else. The jury's mood and the headline agree with that, and a fault is pointed out exactly when the speech doesn't win.
- Each fault that's pointed out is one that the jury has: a muddle or a false belief from words that have been said, a required fact that it lacks, or just how many letters too long the speech is. If it has false beliefs, one of them is among the faults.
- The jury pictures every clause that it finds, true or false, unless a pronoun in it stands for nothing. It makes none up. It's muddled where it can't follow the grammar or a pronoun stands for nothing, and nowhere else.
- The jury skips no letter from A to Z. A winning speech has no unknown word, each of its names and pronouns stands for someone in a required fact, and each of its verbs is the deed of one.
- Every pot comes with a speech that wins with it. This is checked each time that a case is made, and the proof is that nothing gets round the check. That every case passes the check, and so opens, is only tested.

**Progress**
- A win leaves that case's best at the lower of the old best and the speech's cost, and a loss changes nothing. Neither touches any draft, or another case's best or kept speech, and neither takes a wreath away. Writing a draft changes only that draft. All this is for one save at a time: if two tabs save at once, one can undo the other's win.
- A winning speech is kept, just as typed, if it's cheaper than the one that's kept already. If there's none, it's kept if it costs no more than any old best. Nothing else is ever kept.
- A kept speech costs exactly its case's best. A save is checked for this when it's read, and if it fails, the page starts with no progress at all.
- A saved speech counts as kept exactly when it still wins its case with the sound pot. That's checked each time that it's asked for.
- A cost earns one, two or three wreaths just as the rule above says, with either pot. Each limit to aim for is the most that both fits that pot and earns that many. That a case shows the wreaths which its best earns is only tested.
- A speech with more letters than its pot holds never becomes a best or a kept speech. One that fits a cracked pot is recorded just as it would be with the sound one.
- A case has the same draft, best, kept speech and wreaths with either pot. After any verdict, a case that had a kept speech still has one that costs no more. That turning the switch leaves the draft on the tablet is only tested.

**Lots**
- A lot is drawn from a list that has every lot but the open one, and nothing else.

## What's only tested

- Where one word ends and the next begins, which hyphens are dashes, each word's meaning and gender, which nouns the grammar takes for the doers, the targets or the third parties, which of them make a list, borrowed articles, and which sentences it refuses, such as one with a "who" out of place or a list of too many things. The claims above take these as given. Every word is checked against a list that's written by hand. An orator with his own account of the pronouns and groups makes up speeches, which the jury has to understand just as he meant them. Where a new clause begins is compared with a slow model, for every way to join up to ten nouns, after a verb and after a link, and for up to five with "then" before the next verb. Bad grammar is tried by examples.
- That Lysias's speech passes the check. A test tries all 11 cases and all 999 lots, and that each long speech is true and too long. Nothing shows that his is the briefest possible. For cases 9 to 11, a test checks that he uses the lesson's word, and that his old English wouldn't fit.
- That no lot has changed. All 999 are compared with digests of what was first published, and three are opened in the browser.
- Briefer-word swaps, the wording of facts and advice, and that no speech makes the jury panic.
- The page: that it gives the rules the right case, pot and speech, the switch and the address, that a change of pot ends a delivery or a verdict, its counts and lists, where its labels stand and that they can be read in full, that cutting the speech into the tablet's lines loses no text or label, the delivery, the browser's storage, that a save from before speeches were kept still opens, Bring it back, that a draft which is written over can be got back, that the tags in a bubble keep clear of each other, and the fit on a phone. Tests read the canvas's pixels for the water in the upper and lower pots, the crack, the colors of the bubbles, a point of each of the 17 figures, the gap between each sleeping figure and its caption, and where the tags hang in three of the plays. They can see that the lettering of a tag or a caption changes, but can't read it. The other drawings were only looked at, and the sound has been run but not listened to.
- That a click lands in the word under it. A script changes the speech, the width and the font at random, at four densities, and after each change asks Chromium where a click on each word would put the caret. It leaves out invisible control characters, such as a stray joiner, a line separator or a change of direction. Once one is pasted in, Chromium can draw the rest of its line a little to one side.
- That the tablet's marks show in high contrast. A script takes each kind away, and counts the pixels that change, in Chromium's own light and dark colors. It can see that a label is there, but can't read it.

## The code

- site/src/rules/ has no vars or views. A speech goes through `words`, `parts`, `grammar` and `pronouns` to the `jury`, and then to a `verdict`. The grammar reads it twice, first to find its lists, and then knowing which of them stand for too many things. `speechwriter` proposes a version, and `trial` checks it. A cracked pot is the same `Case` with less water in its `Trial`, which `app` makes from the address. Lysias's versions of cases 9 to 11 are written out in the `docket`, and are checked in the same way. Its proofs/ has the longer lemmas. A new word has to go in `english.tests` as well as the `lexicon`.
- site/src/art/ paints the canvas from a `Scene`.
- site/src/ has the views, starting from `app` and `courtroom`. The `tablet` is an invisible field over a marked-up copy, and `ruler` keeps the two in line.
- test/ has scripts that drive the built site in Chromium, for what a page test can't do.

The page uses Stet's look, icons, dialog and toasts. It leaves widgets/tabs, since each case is a link with its own address; widgets/tooltips, since what a pronoun means has to show all the time; and extra/data_table, since the word list is lines of synonyms with no columns.
