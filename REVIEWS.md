# Reviews

## 2027-01-09, at 340ba24

I played the released page in Chromium. I tried about 75 speeches at the edges of the rules for pronouns, lists, commas and "who", odd characters, and speeches of nearly 1,000 characters (the slowest took 0.4 s). In all 11 cases and four lots I took every briefer word, and put Lysias's version on the tablet with the pot cracked. I turned the switch during a delivery and after a verdict, and tried Back, reloads, bad addresses, Undo from another case, two tabs, and full, old and damaged storage. I measured the labels of 1,200 random speeches at widths of 320, 390 and 1280. I found nothing wrong with the water, the choice of a pronoun or the cracked pot's record.

### Bugs

**1. "Then" after a new doer makes the jury misread good English.** In case 1:

- "Doris saw Kleon, and he then took my goat. It bit him." should win at 40. It loses, with the advice that “he” is the wrong form, which it isn't, and neither of the first two facts is pictured.
- "Kleon took my goat, and Doris then saw him. It bit him." should win at 41. It loses, and the jury thinks that Kleon stole Doris and saw himself.

Each is true and fits, and README.md says that the new clause begins at the ", and". The jury accepts both "Doris saw Kleon, and then he took my goat. It bit him." and "Doris saw Kleon. He then took my goat. It bit him." README.md does say in passing that "then" counts as a comma, but the player isn't told, and the owner called these same two results a fault in the ticket "Let the comma decide".

**2. A dash typed as " - " or " -- " isn't heard as a dash.** README.md says that a dash counts as a comma, and these are how most keyboards type one.

- In case 7, "Kleon gave Timon my goat - and he and Myrto kissed it. It ate my figs, broke a jar, lyre and cart." should win at 72, as it does with "—", "–" or a comma. It loses, with the advice that “he” is the wrong form.
- In "Kleon took my goat - and Doris and I saw him." he should steal only the goat. The jury thinks that he stole Doris too.
- In case 1, "Kleon took my goat - it bit him - Doris saw him." should win at 34, as it does with "—". It's a muddle.

### For the owner to decide

README.md names the first four of these.

- **A win can be lost to another tab.** I delivered a winning speech in case 1 while typing in case 2 in a second window, at about six keys a second. In 3 of 60 deliveries the page said "The jury finds for you!" but kept no best or wreath, and gave no warning. The draft stays, so it can be delivered again.
- **A cracked pot can lose much less than a tenth.** Case 11's 87 becomes 85, and all three limits are 85. This is README.md's open question.
- **Some good English loses.** "Kleon, who took my goat, hit me." is a muddle, and in "Kleon took my goat and Doris and Myrto saw him." he steals Doris. How to play gives the limit on "who", but not that a comma before the "and" would mend the second.
- **A mistake past the water's cut can take back a fact from before it.** In case 1, "Kleon took my goat. Doris saw him. Alas, it bit him, Doris and he." is told that the jury hasn't heard of the bite, though that was said in time. It's too long, and would lose anyway.
- **One damaged entry hides all progress, with no notice.** I edited the save so that one kept speech didn't cost its best. Every best and draft was gone from the page, and the next keystroke moved the old text to the key `progress.unread`. I found no way for play to damage a save.

## 2027-01-09, at 7f37255

A second look, at what the review above left out. The code hasn't changed, so its two bugs stand. I played the released page in Chromium 156.

- In all 11 cases and all 999 lots, the lots with the pot cracked, I cut the flourishes, took every briefer word, and put Lysias's version and the word list's examples on the tablet. Each was understood, each saving was as shown, and the word list had every word that he uses. The slowest lot opened in 0.3 s.
- I tried tabs that run two older builds, a frozen tab, a page restored by Back, blocked storage, the switch while another tab has a newer draft, and seven Undo notices at once. No saved best, draft or kept speech was lost.
- I tried about 90 more speeches, an empty one, double clicks, Ctrl+Z, a verdict behind How to play, less motion and high contrast. I counted the notes that a delivery plays, with and without Mute, but didn't listen. I tried no other browser, and no real phone.

### Bugs

**1. A click on the tablet can land on a different word, so the player deletes the wrong one.** A click should put the caret in the word that's under it. With some speeches at some widths it's a word or more away, sometimes for the rest of the speech, and nothing looks wrong beforehand. Each of these starts from the untouched long speech:

- Open `?lot=24` at 1366 or 1920 wide, on a screen of ordinary density. In the last sentence, double-click "Needless" and press Backspace. "Needless" should go, but "to" does, which leaves "Needless  say". A double click on "humble" selects "petitioner", and one on "dealt" selects "blow".
- Open `?case=2` at 375 wide, in phone emulation at that density. Double-click the flourish "Naturally" and press Backspace. It stays, and "nanny" goes. A double click misses 19 of the speech's words.
- Open `?case=2` at 393 wide, in phone emulation with `--force-device-scale-factor=3`. A double click on the first "goat" selects "to".

It's uncommon, and which speeches it hits depends on the density, and probably on the font. I had none of the style sheet's fonts before Liberation Serif. Of 70 long speeches at 13 common widths, 13 of the 910 pairs were out of line at ordinary density, 4 at double and 3 at triple.

### For the owner to decide

- **Two pieces of advice mislead,** though both follow README.md's rules. In case 10, "Doris and I kissed my goat. Kleon took it, rode it, threw a cheese at us, which we ate." is true and fits. It's told to use “which” only straight after a complete clause, which is where it is, and not that "which" has to be the doer. And "Kleon threw a cheese at Doris and at me." is told to leave that part out, though it's a required fact.
- **A line break ends the sentence,** even after a comma, and neither README.md nor How to play says so. In case 1, "Kleon took my goat, which bit him. Doris saw him." wins at 37. With Enter in place of the space after the comma it's a muddle, with that same advice about “which”.
- **A tab from before speeches were kept doesn't do what README.md says.** It's said to save bests and drafts, and drop the kept speeches. I built 6a31784 with today's toolchain, and left it open while the new page won case 1 at 35. It then saved nothing, and said "Your changes couldn't be saved on this device." So the kept speeches were safe, but its own win at 34 wasn't kept. A tab at eec6f89 saved everything.
- **A briefer word can't be taken back.** It offers no Undo, and after it Ctrl+Z no longer undoes the earlier typing either.
- **In high contrast (forced colors), the tablet doesn't show where its text runs dry.** The counts and the canvas still say that the speech is too long.
