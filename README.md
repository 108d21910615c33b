# Stopping While Ahead

A web page that shows new investigators why early looks at a trial have to be planned. It has four chapters.

1. **Peek.** Scroll through an invented trial of a sleeping pill, and stop it whenever you're convinced, or give up on it. Then learn the truth.
2. **Repeat.** The same habit is applied to 5,000 studies of pills that do nothing, and the false victories are counted. Any study can be followed from its dot, by the pointer or the arrow keys.
3. **Plan.** Drag looks along a timeline and raise their thresholds, trading false alarms against missed effects and early answers. Give them floors, to drop a hopeless pill sooner. Looks and floors can also be moved by the arrow keys, or typed. A link shares a plan.
4. **Judge.** Lock the plan, and try it on a sealed batch of studies that it wasn't tuned on. The browser keeps a table of the judged plans, and any can be removed.

It's written in Stet, whose pages are experimental. There's no server.

    stet run --watch    # serves it at http://127.0.0.1:8080, with Node 22.15 or later
    stet prove          # proves the claims
    stet test           # runs the tests, the page's in Chromium
    test/reference.py   # works out the tests' exact figures again, with Python 3
    stet release        # writes the site to site/dist

## Floors

- Any look but the last may have a floor, from −2.00 up to 0.50 under its threshold. A study that's below it at that look is given up, and one that's exactly on it goes on.
- A threshold that comes down, by hand or by tuning, pushes its floor down if it must. A floor moves and goes with its look.
- Floors don't bind. The figure for false alarms, its goal, tuning and the verdict count as if every floor were overruled. Chapters 3 and 4 also give the rate if every floor is obeyed.
- Every other figure obeys the floors. A working pill that's given up is a missed effect and no early answer, and its weeks count in the time to an answer.
- The fourth goal is an average of 25 weeks or less on a useless pill.
- Plans that differ only in a floor are different plans. In a link, a floor follows its threshold after an "f", as in `8-456f-100_16-323f0_40-204`, and a link whose floor breaks a rule is refused.
- Giving up on her own trial is never a victory, whatever its z. Chapter 2 goes by her last early victory alone, and has no floors.

## Keeping and removing judged plans

- The browser keeps the judged plans in order, their sealed batch, and which were locked after a peek. Its tabs share one table.
- A reload never changes a judged plan, its place in the table, its figures or its verdict. If the plan on the board is in the table, its ruling is there at once.
- **When another tab saves, this tab shows that table, and drops any change that it couldn't save.** Until then, its unsaved changes stay, and are saved with its next change.
- If the browser won't save, judging and removing go on in that tab. While its table differs from the saved one, chapter 4 says "This browser wouldn’t save your latest changes, so a reload or another tab may undo them." A reload brings back the last table that was saved, if any.
- If any part of what was saved can't be read, she starts with no judged plans.
- "Remove" takes a row out, and later rows are renumbered. It never changes the sealed batch, the board, or another plan's figures or verdict, and Undo doesn't cover it. The focus goes to the table, or to the ruling's place if the plan was on the board or was the last.
- A removed plan is forgotten, but the batch has still been seen. So a plan that's marked "After a peek" stays so, and a removed plan that's locked again beside others is marked too.
- When no row is left, the table and its batch go. The next plan is her first again, and gets a newly drawn batch and a verdict.

## Choices that the brief left open

- A study has 400 patients over 40 weeks. Sleep is normal, with a known standard deviation of 60 minutes, and a working pill adds 20.
- A study wins only for benefit, so the false-alarm rate to keep is a one-sided 2.5%. The p-values shown are two-sided. At z = 1.96 a trial's reads "< 0.05", though a threshold's rounds to 0.050.
- The reader's first trial is picked to be tempting, and the page says so when it ends. Later ones are random.
- Only scrolling down and "Next week" run a trial. A jump, as by a reload, a link, Back, Forward or the Tab key, doesn't, and nor does a change in the window's size. If one of those leaves her at the trial, scrolling goes on from its own week. The End key glides through the page, so it counts as scrolling.
- A plan has up to ten looks, with thresholds from z = 1 to 5. Its last look is always in week 40.
- A floor is added by the + under its look, by F on the look, or by typing it, and is removed by the ×, by Delete or by clearing its field. A new one starts at 0.00, and a new look has none.
- A press that's within reach of several knobs takes the one whose center is nearest, whichever has the focus. That's also the knob that grows under the pointer.
- A typed threshold or floor may have any number of decimals. It's rounded to the nearest hundredth, with halves going away from zero, and then goes to the nearest value that fits. A point or a comma is the decimal mark in every language, and never marks thousands. Anything else, even "1e0" or an empty threshold, changes nothing: the field goes back to its value, and a message gives an example.
- A floor is dragged only up and down, so handling one can't change the false alarms. One that's pushed down stays down, except within a single drag of its look.
- The label of a threshold or a floor is read whole, or not shown. It leans away from a close neighbor, or drops by up to two rows on a thin line, and is otherwise left out. On a look with a floor, a label may also go over or beside its knob, to keep it from being taken for the other knob's. A knob that's held or has the focus always has its label.
- Plans are all judged on one sealed batch, so that they can be compared. A plan that's locked after that batch's results were seen keeps its figures, but is marked "After a peek" and has no verdict, until the reader opens a new batch for all of them. The button for that is then under the words "No verdict yet".
- The plan on the board is kept in the page's address, so it outlasts a reload, and a link carries only that plan. A reload forgets her trials and how the table was sorted.
- Undo takes back only changes that she has made since the page was opened. After a reload, or on opening a link, there's nothing to undo.
- Each sealed batch is drawn at random, since a link can bring a plan that was fitted to a batch in another browser. So all readers share the practice batch, but their sealed results differ a little.

## The rules that it keeps

**The proofs cover the calculations, and not the page around them.** That each button makes the right change to the right plan, that the change is saved, and that the right figures and words are shown in the right places is only tested. So is the simulation that makes the studies. The claims are in site/src/rules, and at the top of site/src/app.stet.

### Each simulated study stops at its first boundary crossing, and is counted in exactly one outcome

It's proved, for every plan and study, that:
- a study stops at the earliest look whose threshold it reaches or whose floor it's below. It wins at a threshold, is given up at a floor, and otherwise runs to the end without a win;
- its results after that look change nothing;
- the totals count each study once, as an early win, a final win, given up, or lost at the end;
- chapter 3's list of looks counts the studies that win or are given up at each look, and adds up to those totals;
- the studies to mark on chapter 2's wall of dots are just the false victories, each once, with the week in which it won;
- the four rates, the two average times and the four goals each count the right studies, of useless pills or of working ones. A figure that's exactly at a goal's limit meets it;
- adding looks or lowering thresholds never takes a win away or delays it, so long as no floor is added or raised.

In chapter 2, it's proved that a choice such as "Every 5 weeks" looks in just those weeks, at one threshold and with no floors, and that a more frequent choice keeps all of a less frequent one's victories.

The reader's own trial stops when she says. It's proved that it can't then go on, or ever go back, and that its verdict tells the truth about the pill. It's a victory if she declared one early, or if it ran to the end and the last z reached 1.96, and never otherwise. The z that she decides on is that week's, and no later one's. The minutes, the p-value, the headlines, her record and which trial chapter 2 goes by are only tested.

### Only her scrolling down and "Next week" run her trial

This is only tested, in windows of seven sizes, with the Tab key and with drawn runs of resizing, Back and Forward.

### Floors don't bind

It's proved, for every plan and batch, that:
- two plans that differ only in their floors have the same false alarms to be judged by, and get the same thresholds from tuning;
- obeying floors never adds a victory or lengthens a study, and changes nothing for a study that isn't given up. So the rate if every floor is obeyed is never above the one that's judged;
- without floors, nothing is given up, and the thresholds alone decide each study.

That plans without floors have just the figures that they had before there were floors is tested, against test/reference.py.

### Changing the stopping rule reuses the same studies

It's proved that a batch's studies follow from its number alone, so there's only one practice batch. The rates, the wall and the list of looks in chapters 2 and 3 can't be worked out from any other. The only other batches that the compiler lets the page make are chapter 4's sealed ones (see package.stet). Which studies the charts draw as lines is only tested.

In chapter 4, it's proved that judging another plan leaves the sealed batch as it was, that every judged plan's results come from that batch, and that looking up a plan gives its own results.

### Thresholds tuned on one batch are judged on a separate batch

Tuning can use only the practice batch. It's proved that:
- the sealed batch never has the practice batch's number, and different numbers are simulated from different seeds. That different seeds give different studies is only tested;
- a plan has a verdict if it was locked before the batch was opened. One that's locked afterward is marked "After a peek", has no verdict, and changes no other plan's;
- a verdict goes by that plan's own false alarms on that batch. Which counts get which verdict is only tested;
- "Open a new sealed batch" always goes to a higher number;
- a new batch is opened only by a number that the page has drawn at random from a billion. This relies on Stet's experimental model of a page;
- the amount by which tuning moves the thresholds meets the goal for false alarms on the practice batch. An amount that's 0.01 lower wouldn't, unless the thresholds can go no lower.

So a new batch has at most one chance in a billion of being any given batch that was seen before, in any tab or browser. But a plan that's marked "After a peek" has its figures from a batch whose results may have shaped it.

### A reload never changes a judged plan, its place in the table or its figures

It's proved that any table which is written as text and reopened has the same batch, and the same plans in the same order, each with its figures and its mark of a peek. No plan is in a table twice.

Saving that text in the browser, reading it back and sharing it between tabs are only tested.

### A tab whose save failed never undoes what another tab has saved since

This is only tested, along with the warning, on drawn runs of changes and failed saves in two tabs, and in a tab that missed the other's save.

### Removing a plan never changes another plan's figures

It's proved that a removed plan can no longer be found, that the batch stays the same, and that every other plan keeps its order, its figures and its verdict, or its lack of one. The table goes when its last plan is removed, and not before. The renumbering and the focus are only tested.

### The resulting rates are labeled as estimates

This is only tested. With every chapter open, a test finds each percentage in the page's text, and fails if one isn't in a part that says "estimate", apart from the fixed 2.5% and 95%.

### A verdict is no surer than its count

Chapters 2 and 4 share one rule, which goes by the false alarms among the 5,000.

| Count | The promise of 2.5% is |
|-|-|
| 80 or fewer | kept |
| 81 to 103 | probably kept |
| 104 to 146 | too close to tell |
| 147 to 169 | probably broken |
| 170 or more | broken |

This is only tested, in both chapters' words and at every count. A test also works out how often luck misleads a plan that's exactly at 2.5%. It gets "probably kept" on one batch in 43 and "probably broken" on one in 36, which chapter 4 calls about one in 40, and a flat verdict on fewer than one in 10,000.

### A plan is always well formed

It's proved that a plan's looks are in order and end in the last week, and that every such list of looks is accepted. A moved look gets the nearest week and threshold that fit, and adding, moving or removing a look leaves the others alone. The final look can't be removed.

It's also proved that every floor is from −2.00 up to 0.50 under its threshold, and never on the final look. Where the compiler can't prove that a new look keeps to this, it's checked as the page runs. A floor that's set gets the nearest value that fits and changes nothing else, and moving or tuning a look lowers its floor just as far as it must.

No plan on the board, in Undo, in a link or in the table of judged plans has more than ten looks. That's partly proved, and otherwise checked as the page runs, as when a look is added. Links, presets, reading a typed number, dragging and which knob a press takes are only tested.

### Undo only takes back a change that she made since the page was opened

This is only tested, on drawn runs of edits, Undos, reloads, links and Back.

### A label on the board is read whole, or not shown

It's proved that the layout gives no label a place that overlaps another label's or a knob's, and that it gives one to each threshold or floor that's held or has the focus. The rest is only tested: measuring the board, which side of its knob a label takes, the sizes of the knobs and the text, that no label is cut off, and that labels are shown where there's room, as all of a preset's are.

### The numbers themselves

The simulation, the intervals and the rounding are only tested. test/reference.py is a separate version of the simulation, which works out the counts and rates that the tests expect, and fails if a test file doesn't quote them. A checksum compares every score of batches 0, 1 and 2 with it. The rates are also compared with Armitage's table and the published boundaries, and the intervals with Newcombe's examples. Page tests read back the figures and drawings, and try scrolling, jumps, small windows, crowded labels, interrupted drags, bad entries, damaged links and reloads.

## Known limits

- The page has been tried only in Chromium, and with no real phone or screen reader.
- A browser doesn't tell a page of a search for text, so one that moves the page down by less than a window counts as scrolling.
- After a stopped trial, a reload in chapter 4 comes back higher up, in chapter 2.
- A double click on a look's × in the list can remove two looks. Undo brings them back.
- With forced colors, chapter 3's meters, bars and swatches vanish, though the figures stay.
- A browser that crashes can lose about a minute of changes to the table, with no warning.
- If two tabs save within a few milliseconds, the later one wins, with no warning.
- A tab that's told of none of another's saves can't notice them if they leave the table exactly as it was. It then saves its own changes as usual.
- The page trusts the batch's number and the marks of a peek that it saved, though she could edit them by hand.
- The table's figures aren't saved, but are worked out again from the batch's number. So a release that changed the simulation would change a kept table, which a test of the simulation's checksum guards against.

## The code

In site/src, `rules` has the statistics, the numbering of sealed batches, the ledger of judged plans, the reading of typed scores and the layout of the board's labels, `charts` has what the charts share, and `trial`, `habit`, `design` and `judging` are the four chapters. judging/bench.stet saves the ledger, and saved/ records the types that it's saved as, so run `stet accept` after changing one.

The page uses Stet's look, data table, toasts, icons and undo. It leaves out widgets/range_slider, which has two thumbs on one axis, where a look moves on two, with or without a floor. It also leaves out widgets/tooltips and widgets/tabs, so that every explanation and chapter stays in sight, even on a touch screen.
