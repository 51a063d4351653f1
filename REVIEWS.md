# Reviews

The six bugs below have since been fixed, and "Clear away" now says which batch. The other gaps stand.

## January 8, 2027, a second look (67b5714)

This review looked where the one below didn't, and found three more bugs. Each was seen on the released page in Chromium. That review's three are still open. Every case starts on Monday, March 1, 2027, with no cistern, nothing locked and one bag to a row, unless it says otherwise.

### 1. A second tab takes away Undo, and the nursery that she replaced is lost

**Input.** She has a nursery with a count in it, and the page is open in two tabs. In the first she chooses "Start an empty nursery", or opens a backup from an earlier week. A second or two later she looks at the other tab, stays for five seconds, and comes back. She does nothing in the other tab.

**Right answer.** Undo brings her nursery back. The question before an empty nursery promises that: "Undo brings them back until you leave the page". Opening a backup asks nothing further, so Undo is her only way back from a wrong file.

**What it did.** Undo is disabled in both tabs, with no message. Her species, batches and counts are gone, unless she has a backup of them. That happened in 12 of 12 tries. Undo survived when she stayed in the first tab, or waited five seconds before leaving it.

### 2. The order in which she picked two substitutes leaves her 367 short

**Input.** The rains are June 7, 14 and 21, with 100 m² and 1,500 L. "Sow extra substitutes if there's room" is on. In Baobab's form she picks Moringa and then Acacia as substitutes.

| Species | Wanted | Weeks | Sprout | Survive | A bag | Size |
|-|-|-|-|-|-|-|
| Acacia | 600 | 12 to 18 | 80% | 75% | 0.5 L | small |
| Moringa | 100 | 6 to 9 | 50% | 100% | 1.5 L | medium |
| Baobab | 600 | 26 to 40 | 60% | 90% | 1 L | large |

**Right answer.** She has enough. 2,000 bags of acacia and 200 of moringa take 1,300 L and 24 m², and cover all 600 baobabs. The page proposes just that if she picks Acacia first. The order can't be meant as her preference: nothing says that it counts, and Species shows "Acacia, Moringa" either way.

**What it did.** It proposes 1,000 bags of acacia and 666 of moringa, says "You'll be 367 seedlings short, whenever the rains come", and offers no remedy.

Reversing the picks made the difference between enough and short in 111 of 20,000 generated nurseries of three species. README.md admits that the plan can miss by much with extra substitutes, but not that this decides it.

### 3. The remedy asks for nine times the beds that she needs, and for water that she doesn't need

**Input.** The rains are July 19, August 16 and September 6, with 60 m² and 1,600 L. Moringa: 600 wanted, 6 to 8 weeks, 75% sprout, 100% survive, 1 L, large. She's 75 short for the usual rains, and chooses those.

**Right answer.** About 4 m² more, and no water. When she enters 64 m² and changes nothing else, the page itself says "You'll have enough seedlings, whenever the rains come". She would build or buy on this advice, and the page doesn't say that less might do.

**What it did.** It tells her to find "36 m² more of shaded beds" and "800 L more a week, in the weeks of Jul 12 to Jul 19", and offers a cistern in place of the litres.

This is rare. Of 5,351 generated nurseries that were 5% short of beds or of water, 46 were asked for over twice what would do. Of 4,995 others with a remedy, 19 were asked for water or beds that they didn't need at all.

### More gaps for the owner to decide

Each was seen in Chromium, and may be deliberate.

1. **"A cistern would do in place of the extra litres" can be untrue of the locked batches,** as README.md says and the page doesn't. With 1,000 bags locked at 1 L, the well gives 500 L, then 3,000 L from April 5 and 1,000 L from May 31. The rains and the moringa are as in bug 2. She's offered 1,200 L in place of "500 L more a week, in the weeks of Mar 1 to Jun 21". With that cistern the batch still lacks half its water all March. The warning does stay up.
2. **"Clear away" doesn't say which batch, and can't be ticked off.** With 1,000 bags of acacia from March 1 and 1,000 from April 12, for rains as late as July 26, the job on both July 12 and July 19 is "Clear away 1,000 bags of Acacia". If she does it twice, she throws out the good batch.
3. **Nothing suggests clearing empty bags.** She counts 0 in the 1,000 bags that fill her 10 m², and leaves the box unticked. She's told that she's 600 short and has to find 10 m² more, with no job to do. Ticking the box gives her enough.
4. **A dry week's warning can go without a count.** Two batches shared four dry weeks. Removing one's species ends the other's job and the warning, and leaves "You'll have enough seedlings". Opening a batch only to tick its empty bags as cleared also ends its job.

### What else was tried

- Killing the browser 0.3 s after a count, and opening it two weeks later. The count was kept. With storage blocked, the page warns.
- Numbers under seven locales, including French, Hausa and Arabic with its digits, and Sunday night in four time zones. Nothing was misread. "1 200" is refused, even in French.
- Names with markup, Arabic, an emoji or half of one. Ctrl+Z in date fields and selects, and Escape and Enter in the list of substitutes. A rain date that another tab changes while it has the focus here.
- The calendar in print at A4's width with a long name, and each section on a 360-pixel phone. All fitted.
- Speed in the browser, with 40 species, rows, a cistern, extra substitutes and a 15-month season. A save took under a second, and the search for a cistern up to 7 s in the background, where README.md says about three.
- A native build of the rules, against a separate model. In 30,000 nurseries, the numbers missing agreed, and no proposed batch was needless. In 56,000, more water, beds or cistern never turned enough into short. In 30,000 with a cistern that loses 30% to 99%, it did so twice, by one seedling. Each of 1,192 offered cisterns met the targets.

## January 8, 2027, after whole rows (27ac166)

Three bugs were found, and each was seen on the page in Chromium. Every case starts on Monday, March 1, 2027, with no cistern, nothing locked and one bag to a row, unless it says otherwise.

### 1. She follows the plan exactly, and a Monday's new plan leaves her 582 short

**Input.** The rains are July 12, July 26 and August 2. There are 500 m² of beds, and the well gives 8,300 L a week, and 4,100 L from July 26. "Sow extra substitutes if there's room" is on.

| Species | Wanted | Weeks | Sprout | Survive | A bag | Size | Accepts |
|-|-|-|-|-|-|-|-|
| Moringa | 600 | 6 to 9 | 60% | 90% | 1.25 L | large | |
| Date | 1,800 | 20 to 28 | 50% | 100% | 0.75 L | large | Moringa |

The page says "With substitutes, you'll have enough whenever the rains come". It proposes 3,600 bags of date for March 1, 3,334 of moringa for May 10, and 1,112 of moringa for May 31. She locks the first two as proposed, each in its week, changes nothing, and opens the page on May 17.

**Right answer.** She still has enough. Nothing has changed, and the sowing of May 31 still fits: recording it by hand in that week brings back "you'll have enough". The spec's aim is enough for each of the rains, and README.md allowed only for missing the best plan "by a little".

**What it did.** It says "At worst you'll be 582 seedlings short, with early rains", and offers no remedy. The 1,112 bags have moved to June 7, which is too late for the early rains, and 34 bags are added for May 17. If she goes on as she's told, she ends 582 short, of 2,400.

**In rows, it happens without extra substitutes too.** The rains are May 24, May 31 and June 7, with 46 m² and 10,700 L. Acacia: 1,600 wanted, 8 to 14 weeks, 50%, 85%, 1.25 L, small, 12 to a row, accepts moringa. Moringa: 500 wanted, 7 to 14 weeks, 75%, 80%, 0.75 L, small, 50 to a row. She has enough with substitutes, and locks 3,744 acacias on March 8 as proposed. On March 15 the 850 bags of moringa become 800, with 24 of acacia, and she's "20 seedlings short, whenever the rains come".

Going from enough to short is rare: it happened in 5 of 80,000 generated nurseries with extra substitutes, and 13 of 80,000 in rows. A shortfall that grows is commoner. It grew by over 20 seedlings, summed over the three rains, in 149 of 3,000 in rows, and 1 of 3,000 without.

### 2. She finds the water that the page asked for, and is still short

**Input.** The rains are May 24, June 14 and July 5, with 142 m². The well gives 6,300 L, and 5,600 L from May 24. Acacia: 1,500 wanted, 10 to 13 weeks, 65%, 70%, 0.5 L, small. Moringa: 900 wanted, 8 to 15 weeks, 60%, 75%, 1.25 L, medium. The page says "To meet every target … find: 197 L more a week, in the weeks of May 24 to May 31". She enters 5,797 L from May 24, and 5,600 L from June 7.

**Right answer.** Every target is met, as the page promised. The water is enough: 3,297 acacias on March 1 and on April 5, with 2,000 moringas on March 22, give all 2,400 with no warning when they're recorded by hand.

**What it did.** It proposes four batches, and says "You'll be 2 seedlings short, whenever the rains come" and "The well can't water any more". No remedy is offered now.

This happened in 203 of 60,000 generated nurseries, by a few seedlings each time, in 14 of 60,000 with a cistern, and in none in rows. The last session saw it too, and left it, because its ticket says that no figure may change with one bag to a row. The owner would have to lift that.

### 3. The to-do list says "Clear away 0 bags"

**Input.** The rains are June 7, June 28 and July 26, with 100 m² and 5,000 L. Acacia: 600 wanted, 12 to 18 weeks, 80%, 75%, 0.5 L, small. She locks the 1,000 bags of March 1. On March 22 she counts 0, and ticks "I've cleared away the empty bags". She opens the page on July 12.

**Right answer.** The batch has no job, since all its bags have gone. README.md called "No job is about bags that have gone" proved.

**What it did.** It lists "Clear away 0 bags of Acacia. It's too old, so the plan gives it no water or room".

### Gaps for the owner to decide

README.md gives each of these, and some were settled in earlier tickets. Each was tried, and could hurt a user.

1. **A change in the well counts from its Monday.** With a well of 100 L that rises to 5,000 L on Sunday, March 7, she's told on March 1 to sow 1,000 bags, which need 500 L that week.
2. **Ages go by calendar weeks.** Acacia that's sown on Sunday, March 7 counts as 12 weeks old for rains on May 24, when it's 11 weeks and a day.
3. **A past reading of the cistern can't be corrected.** She types 8,000 L for 800, with 1,000 L needed and 500 L from the well. Five weeks later she reads 0. The weeks to come are warned of, but the four dry ones never are, and all 600 seedlings still count.
4. **A young batch's dry week isn't mentioned at first.** If the well gave nothing in its second week, the third says "You'll have enough seedlings" with no warning. The warning comes a week later.
5. **The real rains aren't recorded.** If 1,000 bags went out with the early rains, she's later told to clear them away as too old, and the headline is still about the late rains.
6. **The survival rate applies after any count.** 600 live seedlings that are counted a week before the rains are taken as 450.
7. **Next season clears every locked batch,** even one that was sown after the late rains, and so can only be for next year. The question before it does say that they're cleared.
8. **A species can get nothing.** With 1,000 to a row, the example gives gum arabic 480 spare, and moringa 0 of 500. With no rows, a severe shortage does the same.
9. **A tab that still runs the page from before rows drops every row's length** when it saves. This was tried on the old code's saved type, and not in a browser.

### What else was tried

- The proved rules about water, beds, rows, ready totals and warnings, on the page in Chromium. A separate model agreed with it on 40 generated nurseries, with counts, cisterns and rows.
- 120,000 extreme nurseries in a native build of the rules, with rows to 1,000, rates from 1% and targets to 1,000,000. There was no panic or hang, and extra substitutes never cost a species its own target. With 40 species, rows, a cistern and a year-long season, a plan took under 0.2 s there.
- Bad counts, commas and points in English and French, a formula as a name in the spreadsheet, and Ctrl+Z in a form. Backups that were cut short or edited, and replacing a nursery and getting it back by Undo and from a backup. Nothing was lost or misread.
- Two tabs on the settings. If a half-entered rain date keeps the focus while another tab saves the rains, it stays in its field but Enter doesn't save it. That isn't counted as a bug, since changing tabs by hand should leave the field, and save it first.
