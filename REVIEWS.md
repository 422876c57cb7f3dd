# Reviews

## 2027-01-09, of d47d571

No wrong sequence, time or flag was found. There are three bugs around them.

### What was tried

All of it was on the built page, in Chromium.

- 2,744 generated jobs, with ticks, circles, shared removals, short loads and tool lives. The
  sheet's order, flags and times, the batch, the saving and the first suggestion all agreed with a
  separate model.
- Up to 300 cuts × 12 parts in 6 clampings, with ticks, circles or a quantity of 500. Nothing took
  over 4 seconds.
- Files that were cut short, empty, nested or wrongly typed, or had repeated waits, extreme ids,
  times of 0 or 24 hours, or odd names. A saved job that was cut short.
- Refused values, double clicks, keys in an open form, drags in the outline, two tabs, replacing a
  job and getting it back, printing to PDF, and 6,500 random clicks and entries.

"The bracket" below is the example, with 4 parts, in Clamping › Tool › Position › Part.

### Bugs, worst first

1. **The Batch screen can leave out cycles and worn tools, with no sign that there are more.**
   - Input: in the bracket, give T2 a life of 10:00. On Batch, enter a quantity of 100, and set
     "Rows per page" to 10 under both Cycles and Worn tools to replace. Change the quantity to 48.
   - Right answer: all 24 cycles and 15 replacements, or pages that lead to them. README.md says
     that the screen lists them, and its own figures count 15 replacements.
   - It did: each list stops at its tenth row, and has no page buttons, count or "Rows per page".
     The cycles end at part 20 of 48, and the last five replacements of T2 are missing. Leaving the
     screen and coming back restores them.
2. **Undo stops after 200 changes, and earlier work is then lost.**
   - Input: in the bracket, delete "Face the top". Swap two levels 200 times, and then press Undo
     until it's disabled.
   - Right answer: the cut is back. README.md says that Undo goes back through the changes since
     the page was opened, and gives no limit.
   - It did: Undo is disabled after 200 presses, and the job has 12 cuts.
3. **A file that isn't UTF-8 is said to be empty.**
   - Input: save the bracket's file as Latin-1, as an editor may, and Open it. Its tools' names
     have Ø and °.
   - Right answer: it's opened, or refused for its encoding. Someone who's told that their copy is
     empty may throw it away.
   - It did: "That file isn't a job that this page can open: must be JSON, but is empty". The open
     job was left alone.

### For the owner to decide

These follow README.md, or fall in a gap that it names, but could hurt someone.

1. **The sheet's instructions don't fit a short load, or the start of a later one.** With a quantity
   of 3 or 10, the bracket's last load skips part 4's steps. Those carry "Change to T2" (step 5),
   "Change to T6" (step 41) and three rotations (steps 13, 21 and 29), so whoever follows the bold
   instructions roughs the pocket with the face mill. With 10, load 2 starts with T3 in the spindle,
   and step 1 has no change to T1. The Tool and Table columns are right, and the sheet does say that
   its sequence is for one full load. Should it say more?
2. **A page break can part a step from its warning.** Print the bracket with a quantity of 10, on
   Letter paper. Page 2 ends with step 50, "Cut the tabs", and its Done box. "Part 3 is now loose.
   Lift it off before the table turns" is at the top of page 3, with no step number.
3. **A tick that gives way to another tick isn't shown.** Tick "Finish the pocket" and "Drill the
   hinge bore". The pocket is finished before the bore is reamed, though the ream is unticked and
   needn't follow it. The Job screen says "runs last" of both, the Plan gives the all-clear, and the
   form's hint says that a tick gives way only to cuts that must come after it.
4. **A part can be unclamped with one of its tabs cut.** One part has two clampings in no order.
   Write "Left tab" (Op 20, T3), "Face the top" (Op 10, T3) and "Right tab" (Op 20, T2), with both
   tabs removing Tabs. Tool › Clamping › Position › Part cuts the left tab, goes to Op 10, and clamps
   on the tabs again for the right one, under the all-clear.
5. **A job from before clampings had an order still gets no warning.** Give such a bracket 2 parts
   and an Op 20 cut with no waits. In Part › Position › Clamping › Tool, part 2 has that cut before
   any of Op 10, under the all-clear. Should the page point out clampings that are in no order?
6. **A drag can change a cut's tool without a word.** Drop the bracket's first T3 group on T2, as
   one might when aiming just above it. Both finishing cuts are now made by the rougher, and the run
   falls to 40:09, under the all-clear. Undo brings them back.

## 2027-01-09, second review, of 9b07601

The code is the same as above, so those three bugs are still open. This review looked where that one
didn't, and found two more. Again, no sequence, time or flag was wrong for the job that was saved.

### What was tried

All of it was on the built page, in Chromium. "The bracket" is as above.

- 408 generated jobs, edited through the page. Deleting a cut or a clamping, remedies and shortest
  circles agreed with a separate model. Using a row of Compare or a batch's offer gave its time.
- The forms by keyboard: typing under "Must come after", changing a seating and changing it back,
  huge numbers, and Undo with a field half typed.
- Storage that's full or unreadable, a frozen tab, and Back after another tab's change. A file with
  a byte order mark, the same file twice, and downloads of jobs with names such as "Bracket L/H".
- Printing with long names, in dark mode and from the Plan. Scrubbing, playing through a change to
  the job, and a phone's width.
- Up to 300 cuts × 4 parts, with 34 faces out of reach. Nothing took over 2 seconds.

### Bugs, worst first

1. **A wait that's typed under "Must come after", but not picked from the list, is dropped without a
   word.**
   - Input: in the bracket, add "Deburr the bore": Op 10, T2, the front at A90°. Under "Must come
     after", type "Ream the hinge bore" in full. Press Tab, and then Save. The name stays in the
     field until then, and looks like any other field that's filled in.
   - Right answer: the cut waits for the ream, or the form says that no cut was chosen, as it does
     for a bad name or time. The form showed a required order, and keeping that is the page's job.
   - It did: the cut is saved with no wait, under the all-clear. The sheet deburrs part 1's bore at
     step 10, drills it at step 29 and reams it at step 37. Clicking Save with no Tab does the same,
     and so does Enter after a misspelling ("Reem the hinge bore"). A clamping's form drops a typed
     "Op 10, on the stock" in the same way.
2. **A long tool name with no spaces cuts figures off the printed tool table.**
   - Input: rename the bracket's T2 to `EM_D12_R1_3FL_L45_SHRINKFIT`, as a CAM library might have
     it. Print the sheet on Letter paper.
   - Right answer: the whole table, as when a longer name has spaces. Paper can't be scrolled.
   - It did: "In cut" is cut off at the right margin. T2's 11:40 prints as "1", and the other five
     tools have no time. With `_HSK63A` added to the name, the column is gone, and the figures under
     "Times in spindle" are cut in half.

### For the owner to decide

1. **Changing "Facing up" forgets covered faces.** In the bracket's Op 10, tick Back as covered and
   save: "Rough the back" is flagged. Edit it again, set "Facing up" to Front and back to Top, and
   save. Back has been unticked, and the Plan gives the all-clear. Arrowing through that list does
   it too. The boxes do show it, but should a look at another seating change them?
2. **The one-click remedy can put a cut far too early.** Add "Deburr the pocket": Op 20, T1, the top
   at A0°, with no waits. It runs after all of Op 10, and is flagged as out of reach. Press "Make it
   in “Op 10, on the stock” at A0°". It's now step 2, and the pocket is first roughed at step 9,
   under the all-clear. README.md says that a moved cut can lose waits, but the page doesn't.
3. **The sheet never says to turn back to A0° before clamping.** The bracket's step 36 is at A90°.
   Step 37 says only to clamp and to change to T1, though "Bottom up, back toward you" holds only at
   A0°. Its Table column is right. README.md says that the turn isn't charged. Should it be printed?
4. **A step doesn't say that its tool must be replaced first.** Give T2 a life of 5:00, with no
   quantity. It's due before steps 8 and 13, but only the sheet's last table says so. The sheet does
   say that its sequence is without wear, but whoever just ticks off the steps runs T2 for 11:40.
5. **A download that fails still counts as a copy.** Change the job, and press Download with the
   browser set to refuse it. New then replaces the job without asking, and only Undo has it.
6. **The browser's own Print doesn't print the sheet from other screens.** From the Plan, it prints
   an empty timeline and the top of the outline. Ctrl+P in an open form is left to the browser too.
7. **After a click on a cut in the outline, the keys `p`, `,`, `.`, `n` and `?` don't do what Help
   says,** until the focus leaves the outline.
