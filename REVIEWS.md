# Reviews

## 2027-01-09, of d47d571

No wrong sequence, time or flag was found. There are three bugs around them.

### What was tried

All of it was on the built page, in Chromium.

- 2,744 generated jobs, with ticks, circles, shared removals, short loads and tool lives. The
  sheet's order, flags and times, the batch, the saving and the first suggestion all agreed with a
  separate model.
- Up to 300 cuts × 12 parts in 6 clampings, with ticks, circles or a quantity of 500. Nothing took
  over 4 seconds.
- Files that were cut short, empty, nested or wrongly typed, or had repeated waits, extreme ids,
  times of 0 or 24 hours, or odd names. A saved job that was cut short.
- Refused values, double clicks, keys in an open form, drags in the outline, two tabs, replacing a
  job and getting it back, printing to PDF, and 6,500 random clicks and entries.

"The bracket" below is the example, with 4 parts, in Clamping › Tool › Position › Part.

### Bugs, worst first

1. **The Batch screen can leave out cycles and worn tools, with no sign that there are more.**
   - Input: in the bracket, give T2 a life of 10:00. On Batch, enter a quantity of 100, and set
     "Rows per page" to 10 under both Cycles and Worn tools to replace. Change the quantity to 48.
   - Right answer: all 24 cycles and 15 replacements, or pages that lead to them. README.md says
     that the screen lists them, and its own figures count 15 replacements.
   - It did: each list stops at its tenth row, and has no page buttons, count or "Rows per page".
     The cycles end at part 20 of 48, and the last five replacements of T2 are missing. Leaving the
     screen and coming back restores them.
2. **Undo stops after 200 changes, and earlier work is then lost.**
   - Input: in the bracket, delete "Face the top". Swap two levels 200 times, and then press Undo
     until it's disabled.
   - Right answer: the cut is back. README.md says that Undo goes back through the changes since
     the page was opened, and gives no limit.
   - It did: Undo is disabled after 200 presses, and the job has 12 cuts.
3. **A file that isn't UTF-8 is said to be empty.**
   - Input: save the bracket's file as Latin-1, as an editor may, and Open it. Its tools' names
     have Ø and °.
   - Right answer: it's opened, or refused for its encoding. Someone who's told that their copy is
     empty may throw it away.
   - It did: "That file isn't a job that this page can open: must be JSON, but is empty". The open
     job was left alone.

### For the owner to decide

These follow README.md, or fall in a gap that it names, but could hurt someone.

1. **The sheet's instructions don't fit a short load, or the start of a later one.** With a quantity
   of 3 or 10, the bracket's last load skips part 4's steps. Those carry "Change to T2" (step 5),
   "Change to T6" (step 41) and three rotations (steps 13, 21 and 29), so whoever follows the bold
   instructions roughs the pocket with the face mill. With 10, load 2 starts with T3 in the spindle,
   and step 1 has no change to T1. The Tool and Table columns are right, and the sheet does say that
   its sequence is for one full load. Should it say more?
2. **A page break can part a step from its warning.** Print the bracket with a quantity of 10, on
   Letter paper. Page 2 ends with step 50, "Cut the tabs", and its Done box. "Part 3 is now loose.
   Lift it off before the table turns" is at the top of page 3, with no step number.
3. **A tick that gives way to another tick isn't shown.** Tick "Finish the pocket" and "Drill the
   hinge bore". The pocket is finished before the bore is reamed, though the ream is unticked and
   needn't follow it. The Job screen says "runs last" of both, the Plan gives the all-clear, and the
   form's hint says that a tick gives way only to cuts that must come after it.
4. **A part can be unclamped with one of its tabs cut.** One part has two clampings in no order.
   Write "Left tab" (Op 20, T3), "Face the top" (Op 10, T3) and "Right tab" (Op 20, T2), with both
   tabs removing Tabs. Tool › Clamping › Position › Part cuts the left tab, goes to Op 10, and clamps
   on the tabs again for the right one, under the all-clear.
5. **A job from before clampings had an order still gets no warning.** Give such a bracket 2 parts
   and an Op 20 cut with no waits. In Part › Position › Clamping › Tool, part 2 has that cut before
   any of Op 10, under the all-clear. Should the page point out clampings that are in no order?
6. **A drag can change a cut's tool without a word.** Drop the bracket's first T3 group on T2, as
   one might when aiming just above it. Both finishing cuts are now made by the rougher, and the run
   falls to 40:09, under the all-clear. Undo brings them back.
