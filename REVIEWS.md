# Reviews

## 2027-01-09, at 340ba24

I played the released page in Chromium. I tried about 75 speeches at the edges of the rules for pronouns, lists, commas and "who", odd characters, and speeches of nearly 1,000 characters (the slowest took 0.4 s). In all 11 cases and four lots I took every briefer word, and put Lysias's version on the tablet with the pot cracked. I turned the switch during a delivery and after a verdict, and tried Back, reloads, bad addresses, Undo from another case, two tabs, and full, old and damaged storage. I measured the labels of 1,200 random speeches at widths of 320, 390 and 1280. I found nothing wrong with the water, the choice of a pronoun or the cracked pot's record.

### Bugs

**1. "Then" after a new doer makes the jury misread good English.** In case 1:

- "Doris saw Kleon, and he then took my goat. It bit him." should win at 40. It loses, with the advice that “he” is the wrong form, which it isn't, and neither of the first two facts is pictured.
- "Kleon took my goat, and Doris then saw him. It bit him." should win at 41. It loses, and the jury thinks that Kleon stole Doris and saw himself.

Each is true and fits, and README.md says that the new clause begins at the ", and". The jury accepts both "Doris saw Kleon, and then he took my goat. It bit him." and "Doris saw Kleon. He then took my goat. It bit him." README.md does say in passing that "then" counts as a comma, but the player isn't told, and the owner called these same two results a fault in the ticket "Let the comma decide".

**2. A dash typed as " - " or " -- " isn't heard as a dash.** README.md says that a dash counts as a comma, and these are how most keyboards type one.

- In case 7, "Kleon gave Timon my goat - and he and Myrto kissed it. It ate my figs, broke a jar, lyre and cart." should win at 72, as it does with "—", "–" or a comma. It loses, with the advice that “he” is the wrong form.
- In "Kleon took my goat - and Doris and I saw him." he should steal only the goat. The jury thinks that he stole Doris too.
- In case 1, "Kleon took my goat - it bit him - Doris saw him." should win at 34, as it does with "—". It's a muddle.

### For the owner to decide

README.md names the first four of these.

- **A win can be lost to another tab.** I delivered a winning speech in case 1 while typing in case 2 in a second window, at about six keys a second. In 3 of 60 deliveries the page said "The jury finds for you!" but kept no best or wreath, and gave no warning. The draft stays, so it can be delivered again.
- **A cracked pot can lose much less than a tenth.** Case 11's 87 becomes 85, and all three limits are 85. This is README.md's open question.
- **Some good English loses.** "Kleon, who took my goat, hit me." is a muddle, and in "Kleon took my goat and Doris and Myrto saw him." he steals Doris. How to play gives the limit on "who", but not that a comma before the "and" would mend the second.
- **A mistake past the water's cut can take back a fact from before it.** In case 1, "Kleon took my goat. Doris saw him. Alas, it bit him, Doris and he." is told that the jury hasn't heard of the bite, though that was said in time. It's too long, and would lose anyway.
- **One damaged entry hides all progress, with no notice.** I edited the save so that one kept speech didn't cost its best. Every best and draft was gone from the page, and the next keystroke moved the old text to the key `progress.unread`. I found no way for play to damage a save.
