# Stopping While Ahead

This web page shows new investigators why early looks at a clinical trial have to be planned. It has four chapters.

1. **Peek.** The reader scrolls through an invented trial of a sleeping pill, and may stop it whenever she's convinced, or give up on it. Then she learns the truth.
2. **Repeat.** The same habit is applied to 5,000 studies of pills that do nothing, and the false victories are counted.
3. **Plan.** She drags looks along a timeline, and trades false alarms against missed effects and early answers.
4. **Judge.** She locks her plan, and tries it on studies that it has never met.

## Running it

The page has no server. It's written in Stet, whose pages are experimental. Run these commands from this folder.

    stet run --watch    # serves the page at http://127.0.0.1:8080, with Node 22.15 or later
    stet prove          # proves the claims
    stet test           # runs the tests, the page's in Chromium
    test/reference.py   # works out the tests' exact figures again, with Python 3
    stet release        # writes the site to site/dist

## The words that it uses

- A **study** is one simulated trial, with 400 patients over 40 weeks. Their sleep is normally distributed, with a known standard deviation of 60 minutes. A working pill adds 20 minutes, and a useless one adds none.
- A study's **z** is how far the pill is ahead of the placebo so far, in standard errors.
- A **look** is a week in which z is checked, and a **plan** is a list of looks.
- A look's **threshold** is the z at which the study stops and wins.
- A look may also have a **floor**. A study that's below it at that look is given up, and one that's exactly on it goes on.
- The **board** is chapter 3's timeline, on which each threshold and each floor has a **knob** to drag.
- A **false alarm**, or false victory, is a useless pill that wins. A **missed effect** is a working pill that doesn't, and an **early answer** is a working pill that wins before week 40.
- A **batch** is 5,000 studies of each kind of pill. Chapters 1 to 3 use the **practice batch**, which is the same for every reader. Chapter 4 uses a **sealed batch**, which is drawn at random once she has locked a plan.

A study wins only for benefit, so a plan's promise is a one-sided false-alarm rate of 2.5%. The p-values that are shown are two-sided.

## An example

Open the page in a browser that has no judged plans, and press "Plan your looks".

1. The board starts with five looks, each with a threshold of 1.96. False alarms are 7.4%, which is about three times the promise.
2. Press "Tune to 2.5%". Every threshold rises to 2.44. False alarms fall to 2.5%, but missed effects rise from 6.1% to 14.8%.
3. Press the + under the look in week 16, which gives it a floor at 0.00. The time on a useless pill falls from 39.5 weeks to 27.5, and missed effects rise to 15.1%.
4. Scroll down to chapter 4, and press "Lock this plan and judge it". On sealed batch 330,359,801, false alarms are 2.3% and missed effects are 15.0%. The verdict is "This plan’s false alarms are consistent with 2.5%."

Steps 1 to 3 use the practice batch, so their figures are the same in any browser. In step 4, your browser draws a sealed batch of its own. Its number will differ, its rates will differ a little, and now and then so will the verdict.

## The rules, and how each is checked

A rule that's *proved* holds for every input. One that's only *tested* has been tried on some.

**The proofs cover the calculations, and not the page around them.** It's only tested that each button makes the right change, that the change is saved, and that the right figures and words are shown in the right places. Anything below that isn't called proved is at most tested.

### Her own trial

- Her first trial is picked to be tempting, and the page says so when it ends. Later ones are random, and a reload forgets them all.
- Only scrolling down and "Next week" run a trial. The End key glides through the page, so it counts as scrolling.
- A jump runs no week, whether it's by a reload, a link, Back, Forward or the Tab key, and nor does a change in the window's size. If one of those leaves her at the trial, scrolling goes on from the trial's own week.
- At z = 1.96, a trial's p-value reads "< 0.05", though a threshold's rounds to 0.050.

It's proved that:
- a trial never goes back, and never goes on once she has stopped it;
- the z that she decides on is that week's, and no later one's;
- it's a victory if she declared one early, or if it ran to the end and the last z reached 1.96. So giving up is never a victory, whatever the z;
- its verdict tells the truth about the pill.

The minutes, the p-value, the headlines and her record are only tested. So is what runs the trial, in windows of seven sizes, with the Tab key and with random runs of resizing, Back and Forward.

### Counting the studies

It's proved, for every plan and study, that:
- a study stops at the earliest look whose threshold it reaches or whose floor it's below, and its later results change nothing;
- it's counted in exactly one outcome, as an early win, a final win, given up, or lost at the end;
- chapter 3's list of looks counts the studies that win or are given up at each look, and adds up to those totals;
- each rate, average time and goal counts the right studies, of useless pills or of working ones;
- adding looks or lowering thresholds never takes a win away or delays it, so long as no floor is added or raised.

Changing the plan reuses the same studies. It's proved that a batch's studies follow from its number alone, and that the rates, the wall of dots and the list of looks in chapters 2 and 3 can come only from the practice batch. package.stet lets the page make no other batches but the sealed ones. Which studies the charts draw as lines is only tested.

Every rate is labeled as an estimate. This is only tested, by finding each percentage on the page, apart from the fixed 2.5% and 95%.

The simulation, the intervals and the rounding are only tested too. test/reference.py is a separate version of the simulation, which works out the figures that the tests expect, and fails if a test file doesn't quote them. A checksum compares every score of batches 0, 1 and 2 with it. The rates are also compared with Armitage's table and the published boundaries, and the intervals with Newcombe's examples.

### Repeating her habit

- Chapter 2 takes her habit from her last early victory alone.
- Each study is a dot on a wall, and can be followed from there by the pointer or the arrow keys.

It's proved that a choice such as "Every 5 weeks" looks in just those weeks, at one threshold and with no floors, and that a more frequent choice keeps all of a less frequent one's victories. It's also proved that the studies to mark on the wall are just the false victories, each once, with the week in which it won.

### What a plan may be

- Her plan has up to ten looks, which are in order. The last is always in week 40, and can't be removed.
- A threshold is from 1.00 to 5.00.
- Any look but the last may have a floor, from −2.00 up to 0.50 under its threshold.
- A floor moves and goes with its look. A threshold that comes down, by hand or by tuning, pushes its floor down if it must. The floor then stays down, except within a single drag of its look.

It's proved that a plan's looks are in order and end in week 40, that every such list of looks is accepted, and that its thresholds and floors keep to their limits. Where the compiler can't prove that a new look keeps to them, or that there are at most ten, that's checked as the page runs.

It's also proved that a moved look gets the nearest week and threshold that fit, and a floor the nearest value. Adding, moving or removing a look leaves the others alone, setting a floor changes nothing else, and a floor is pushed down just as far as it must be.

### Floors don't bind

- A committee may overrule a floor. So false alarms, their goal, tuning and the verdict count as if every floor were overruled. Chapters 3 and 4 also give the rate if every floor is obeyed.
- Every other figure obeys the floors. A working pill that's given up is a missed effect and no early answer, and its weeks count in the time to an answer.

It's proved, for every plan and batch, that:
- two plans that differ only in their floors have the same false alarms to be judged by, and get the same thresholds from tuning;
- obeying floors never adds a victory or lengthens a study, and changes nothing for a study that isn't given up. So the rate if every floor is obeyed is never above the one that's judged;
- without floors, nothing is given up, and the thresholds alone decide each study.

### Goals and tuning

The four goals are at most 2.5% false alarms, at most 12% missed effects, and averages of at most 27 weeks on a working pill and 25 on a useless one. It's proved that each is met just when its figure, before rounding, is at or under that limit.

"Tune to 2.5%" moves all the thresholds by one amount, as far as they go, and can use only the practice batch. It's proved that this amount meets the goal for false alarms there. One that's 0.01 lower wouldn't, unless the thresholds can go no lower.

### Editing a plan

These rules are only tested.

- Looks and floors can be dragged, moved by the arrow keys, or typed in the list of looks. A floor is dragged only up and down, so handling one can't change the false alarms.
- A press that's within reach of several knobs takes the one whose center is nearest, whichever has the focus. That's also the knob that grows under the pointer.
- A floor is added by the + under its look, by F on the look, or by typing it. It's removed by the ×, by Delete, or by clearing its field. One that isn't typed starts at 0.00, and a new look has none.
- A typed threshold or floor may have any number of decimals. It's rounded to the nearest hundredth, with halves going away from zero, and then goes to the nearest value that fits. A point or a comma is the decimal mark in every language, and never marks thousands.
- Anything else that's typed there, even "1e0" or an empty threshold, changes nothing. The field goes back to its value, and a message gives an example.
- Undo takes back only the changes that she has made to the board since the page was opened. After a reload, or on opening a link, there's nothing to undo.
- The plan on the board is kept in the page's address, so it outlasts a reload, and a link carries that plan and nothing else. In `?plan=8-456f-100_40-204`, each look is a week and a threshold in hundredths, with any floor after an "f". A link whose plan breaks a rule is refused.

### The board's labels

The label of a threshold or a floor is read whole, or not shown. It leans away from a close neighbor, or drops by up to two rows on a thin line, and is otherwise left out. On a look with a floor, a label may also go over or beside its knob, so that it isn't taken for the other knob's.

It's proved that the layout gives no label a place that overlaps another label's or a knob's, and that it always gives one to a knob that's held or has the focus. The rest is only tested. That includes measuring the board and the text, which side a label takes, that none is cut off, and that labels are shown where there's room, as all of a preset's are.

### Judging a plan

- All her plans are judged on one sealed batch, so that they can be compared in a table. Plans that differ only in a floor are different plans.
- A plan that's locked after that batch's results were seen has its figures, but those results may have shaped it. So it's marked "After a peek", and has no verdict until she opens a new batch for all the plans. The button for that is then under the words "No verdict yet".
- Each sealed batch is drawn at random, since a link can bring a plan that was fitted to a batch in another browser.

It's proved that:
- the sealed batch never has the practice batch's number, and different numbers are simulated from different seeds. That different seeds give different studies is only tested;
- each judged plan has its own results from the sealed batch, and is in the table only once;
- a plan has a verdict if it was locked before the batch was opened. One that's locked afterward has none, and changes neither the batch nor another plan's verdict;
- a verdict goes by that plan's own false alarms on that batch;
- a new batch has a higher number than the open one, drawn at random from a billion. So it has at most one chance in a billion of being any given batch that was seen before, in any tab or browser. This relies on Stet's experimental model of a page.

A verdict is no surer than its count of false alarms among the 5,000. Chapter 2 judges her habit by the same table.

| Count | The promise of 2.5% is |
|-|-|
| 80 or fewer | kept |
| 81 to 103 | probably kept |
| 104 to 146 | too close to tell |
| 147 to 169 | probably broken |
| 170 or more | broken |

This table is only tested, in both chapters' words and at every count. A test also works out how often luck misleads a plan that's exactly at 2.5%. It gets "probably kept" on one batch in 43 and "probably broken" on one in 36, which chapter 4 calls about one in 40. It gets a flat verdict on fewer than one in 10,000.

### Removing a judged plan

- "Remove" takes a row out, and later rows are renumbered. It never changes the board, and Undo doesn't cover it. The focus goes to the table, or to the verdict's place if the plan was on the board or was the only one left.
- The batch has still been seen, so a removed plan that's locked again beside others is marked "After a peek".
- When no row is left, the table and its batch go. The next plan is her first again, and gets a newly drawn batch and a verdict.

It's proved that a removed plan can no longer be found, and that the table goes with its last plan and not before. Until then the batch stays the same, and every other plan keeps its order, its figures, and its verdict or its mark of a peek.

### Keeping the table

- The browser keeps the table, and all its tabs share it.
- A reload never changes a saved plan, its place in the table, its figures or its verdict, but it forgets how the table was sorted. If the plan on the board is in the table, its results are there at once.
- **When another tab saves, this tab shows that table, and drops any change that it couldn't save.** Until then, its unsaved changes stay, and are saved with its next change.
- If the browser won't save, judging and removing go on in that tab. While its table differs from the saved one, chapter 4 says "This browser wouldn’t save your latest changes, so a reload or another tab may undo them." A reload brings back the last table that was saved, if any.
- If any part of what was saved can't be read, she starts with no judged plans.

It's proved that any table which is written as text and reopened has the same batch, and the same plans in the same order, each with its figures and its mark of a peek. Saving that text, reading it back and sharing it between tabs are only tested. The tests have random runs of changes and failed saves in two tabs, and a tab that missed the other's save.

## Known limits

- The page has been tried only in Chromium, and with no real phone or screen reader.
- A browser doesn't tell a page of a search for text, so one that moves the page down by less than a window counts as scrolling.
- After a stopped trial, a reload in chapter 4 comes back higher up, in chapter 2.
- A double click on a look's × in the list can remove two looks. Undo brings them back.
- With forced colors, chapter 3's meters, bars and swatches vanish, though the figures stay.
- A browser that crashes can lose about a minute of changes to the table, with no warning.
- If two tabs save within a few milliseconds, the later one wins, with no warning.
- A tab that's told of none of another's saves can't notice them if they leave the table exactly as it was. It then saves its own changes as usual.
- The page trusts the batch's number and the marks of a peek that it saved, though she could edit them by hand.
- The table's figures aren't saved, but are worked out again from the batch's number. So a release that changed the simulation would change a kept table, which the checksum guards against.

## The code

The code is in site/src.

- `rules` has the calculations, with no views. The claims are there, and at the top of app.stet.
- `trial`, `habit`, `design` and `judging` are the four chapters, and `charts` has what their charts share.
- In trial/scrolling.stet, `follow` says which moves of the page run the trial.
- In `design`, board.stet draws the board, pointer.stet and keys.stet act on it, knobs.stet knows which knob is in use, and draft.stet changes the plan.
- In `judging`, bench.stet changes the table and has the rule for tabs, and shelf.stet saves it. The project's saved/ folder records the types that it's saved as, so run `stet accept` after changing one.
- Each .tests file is beside its subject. Their shared helpers are in helpers.tests, and the board's are in design/board_helpers.tests. If you move a test that quotes a figure, name its new file in test/reference.py.

The page uses Stet's look, data table, toasts, icons and undo. It leaves out widgets/range_slider, which has two thumbs on one axis, where a look moves on two. It also leaves out widgets/tooltips and widgets/tabs, so that every explanation and chapter stays in sight, even on a touch screen.
