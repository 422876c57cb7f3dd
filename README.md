# Setups, Tools and Cuts

You have several brackets on one fixture. Should you finish each in turn, or use each tool on all of
them? This page regroups the same cuts by clamping, table position, tool or part, and shows the time
saved without breaking the order that the work has to follow. It flags what would spoil a part,
suggests quicker groupings, and prints a setup sheet for the machine.

It runs in the browser with no server, and has only been tried in Chromium. It's written in Stet,
whose pages are experimental.

## The words that it uses

- A **job** lists the cuts that every part needs, with their tools and clampings. Its fixture has
  from 1 to 12 **places**, for one part each. The machine is a vertical mill with a fourth axis,
  whose table stands at A0°, A90°, A180° or A270°.
- A **clamping** is one way of holding the parts. It says which face is up, which is toward you,
  which faces the fixture covers, and which **surfaces** it grips, such as tabs.
- A **step** is one cut on one part, and a **sequence** is the steps in the order that they're run.
- A **nesting** is an order of the four levels by which steps are grouped, so there are 24. In Part
  › Clamping › Position › Tool, the outermost level is Part, so each part is finished in turn.
- A **wait** means that one cut must come after another on the same part. A job's waits are its
  **required order**. Cuts that each wait for the next, and the last for the first, are a
  **circle**.
- A **tick** is a mark in a cut's "Run last" box, which holds the cut back until the end of its
  clamping. It's weaker than a wait.
- A **load** is one fixture full of parts, and a **batch** is a quantity of parts, in as many loads
  as that takes. The last load is **short** if it leaves places empty.
- A **cycle** is an unbroken stretch of one load's steps in one clamping.

## Getting started

Run this in the project's folder, with Node 22.15 or later, and open http://127.0.0.1:8080.

    stet run --watch

1. The first visit opens the example, "Flap hinge bracket", which has 13 cuts on 4 parts. If another
   job is open, press **New** and choose **Example: a hinge bracket**.
2. The nesting is Clamping › Part › Position › Tool. The run takes 48:30, with 43 tool changes. That
   saves 10:12 on finishing each part in turn, which takes 58:42.
3. Under **Quicker groupings**, press the first, Clamping › Tool › Position › Part, which is marked
   −7:39. The run now takes 40:51, with 7 tool changes and 6 rotations, and the time saved is 17:51.
4. Press **Print sheet**. The setup sheet has the same 40:51, and 52 steps. Step 5, from 4:59, says
   "Change to T2 Ø12 rougher", and then to rough the pocket of part 4.

New also has a blank job, and an example with two mistakes to find. Download and Open carry a job as
a file. The page has five screens:

- On **Plan**, swap or drag the four levels, and the outline, the timeline and the totals follow.
  Press Play, or drag along the timeline, to watch the machine. Beside it are the quicker groupings,
  and either the problems or an all-clear. In the outline, point at a row to edit it or add a cut
  under it, or drag it to another group. With the switch **Keep the required order** on, a cut waits
  its turn, and a group is visited again for the cuts that had to wait. With it off, groups run as
  they're written, and whatever that breaks is flagged.
- **Compare** lists all 24 nestings, and shows where each one's time goes.
- **Batch** takes a quantity, and compares two ways of running it, load by load and clamping by
  clamping. It lists the chosen way's cycles, worn tools and tools to draw, and offers the quickest
  nesting and way.
- **Job** has the cuts, clampings, surfaces and tools, and the machine's times. There you can give a
  cut waits or a tick, put a clamping after others, and give a tool a life.
- **Setup sheet** shows what gets printed.

## What is proved

These rules are proved for every job. The brief in SPEC.md asks for those in bold, and most of the
details were decided here. Each rule names the code in site/src/rules/ that has its claims.

### The order of the work

1. **Regrouping keeps every cut exactly once for each part,** and adds none, in any nesting, with
   the switch on or off, and whatever is ticked. It always ends (`regroup`).
2. A sequence is *safe* if it makes every cut once and keeps every wait (safety.stet). One part
   never waits for another, and only the waits and surfaces that the job lists count. There are
   three kinds of wait:
   - A cut waits for the cuts that are written under its "Must come after".
   - If a clamping comes after others, all its cuts wait for all of theirs, and for those of any
     that they come after, even by way of an empty one.
   - A cut that removes a surface waits for the cuts that are held by it. But the cuts in one
     clamping that remove the same surface are one removal, and that surface makes none of them wait
     for another. So a cut may remove the surface that holds it, as cutting the tabs does. Every
     other cut that's held by it comes before all of them, even one that removes it too from another
     clamping.
3. **No suggested sequence breaks a required order, or uses a clamping surface after it has been
   removed.** Suggestions and Compare draw on all 24 nestings, each just as the Plan would run it
   with the switch on, and each is safe. If the job has a circle there are none, since no sequence
   at all would be safe (`candidates`).
4. With the switch on, any nesting keeps every wait that isn't part of a circle (`regroup`), and
   only a cut that's in a circle is flagged for its order (`only_a_circle_is_blamed`).
5. A circle is found exactly when there is one. Its cuts really do each wait for the next, for just
   the reasons that are given, and no circle has fewer cuts (`circles.shortest`).
6. With the switch on, in any nesting, a ticked cut comes after each unticked cut of its clamping on
   that part, including any that's added later. The exception is a cut that has to follow it,
   however indirectly, by the required order or by way of another tick (`regroup`). So a lone tick
   gives way to nothing but the required order (`lone_tick_is_kept`), and a ticked deburring pass
   still runs before the tabs that hold the part are cut. A tick never makes a circle, and is never
   flagged, even where it has given way.

### Problems

7. A step is flagged exactly when its face is out of reach, it's longer than its tool's whole life,
   it comes before a cut or a clamping that it waits for, or it's held by a surface whose removal
   has begun and which it isn't finishing. Each problem is listed once, so a cut is flagged once for
   each clamping that it didn't wait for. The list is empty exactly when the sequence is safe, every
   face is in reach and every cut is within its tool's life (`review`).
8. A face is in reach exactly when the table's position turns it up to the spindle, and the cut's
   clamping doesn't cover it (`reaches`, `is_reachable`). A remedy brings the face within reach, and
   moves the cut to another clamping only if that leaves the job with no circle. One is found
   whenever there is one (`within_reach`).

### The time of one load

9. **A tool change is charged only when the tool actually changes,** and then it's charged and
   counted exactly once, at the machine's time for it. The first tool is already in the spindle, and
   a tool stays there through a change of clamping (`schedule`, `Schedule.times`).
10. The run time is the cuts, the tool changes and these charges (`schedule`, against charges.stet):
    - The fixture is in one clamping at a time. Each change of clamping, and the first, costs its
      changeover and a loading for each part that's cut before the next, and leaves the table at
      A0°.
    - The table turns the shorter way, and each quarter turn is charged.
    - A move to another part in the same clamping costs the same however far it is.
11. A saving is the difference of two run times, and none of it comes from cutting less
    (`saving_is_between_the_cuts`). Given a time to beat, every suggestion is quicker than that. If
    any of the 24 nestings is, the quickest of them is suggested first (`quicker_than`).

### A batch

12. Parts are numbered from 1, and fill the loads in turn. A batch makes every cut exactly once on
    each of its parts, in the order that the Plan has for that part's place, and makes no other, in
    either way. So a short load skips the steps of its empty, highest places (`batch_steps`).
13. A tool's life is its time in cut, and one with no life is never replaced. Tools start fresh.
    None cuts past its life, and none is replaced while it could still make its next cut. A batch
    has no times exactly when a cut is longer than its tool's whole life (`wear.replacements`,
    `batch.run`).
14. A batch's steps are charged as one load's are, and its tool changes and changeovers are counted
    as they're charged (`batch.run` and `Batch`, against batch_charges.stet). There are these
    differences:
    - Every cycle costs a loading for each part that it cuts, and starts at A0° with no move. It
      costs a changeover only if it's the first, or the cycle before was in another clamping.
    - The tool stays in the spindle between cycles, so rule 9 holds across them too.
    - Replacing a tool costs the machine's time for that, on top of any tool change.
15. The first part is ready as soon as any part has had its last cut, though the rest of its cycle
    may still be running (`first_part_ready`).
16. The list of replacements has just one row for each, with its cut, part and step
    (`replacement_rows`). The number to draw of each tool that's used is one, and one more for each
    time that it's replaced (`draw_rows`).
17. The batch that's found to be quickest runs one of the 24 nestings of rule 3, and none of them is
    quicker in either way. One is found unless there's a circle, or a cut is longer than its tool's
    life (`offer.quickest`).

### The outline and the sheet

18. The outline has each step once and in order, and a group has only steps that belong in it
    (`lines`, `groups_go_by_their_level`).
19. Each load of a batch follows just one of the sheet's sequences (`by_size`). That has the Plan's
    steps for just the places that the load fills, once and in order. Each keeps its number from the
    Plan, and has its cut, tool, position and time in cut. Its part has the number that it has in
    the first load to follow that sequence (`step_rows`).
20. A step's instructions name its tool, its position and its clamping, except for any that the step
    above had too. A step that clamps names all three, so a cycle can be started whatever the
    machine did before. It begins with "Have the table at A0°", and names its tool by "Change to" if
    the step above had another, and otherwise as in "Have T1 Ø50 face mill in the spindle". No step
    has any other instruction (`step_rows`).
21. A part is called loose exactly at the last cut, in its clamping, that removes a surface which
    holds it (`step_rows`).
22. The sheet lists the tools that are used, by number and name, with each one's times in the
    spindle in a full load (`tool_rows`).

### Changing a job

23. Deleting a cut passes what it waited for to the cuts that waited for it, so the others keep the
    order that they had to follow, and no wait is made up. But between two cuts that each waited for
    the other, a wait is passed on only if it was written on both sides, so that deleting a cut can
    still break a circle (`without_cut`).
24. Saving or moving a cut edits no other, and a drop in the outline leaves each cut's written waits
    and what it removes (`with_cut`, `with_cut_before`, `after_drop`). Saving a tool, a clamping or
    a surface edits nothing else, and of those only a clamping can change the order. The waits that
    come from clampings and surfaces follow the job as it now is. So a cut that's put in another
    clamping can gain or lose them, and a surface's go once it's no longer gripped or removed.
25. Deleting a clamping passes its waits on, and leaves the other clampings in just the order that
    they had, even those with no cuts (`without_clamping`). A clamping may be told to come after
    exactly those others that don't come after it (`clamping_order.possible_predecessors`).

The proofs stop at what the rules return, and say nothing of a call that panics. Regrouping is
proved not to, given the stack for its four levels. The rest are only tested for that. That a job's
cuts and clampings name only tools, clampings, surfaces and cuts that it has is checked at run time,
at each change and when a job is read.

## What is only tested

All that's drawn or printed is only tested, and so is whether the page gives the proved rules the
right job and the right sequence. One test reads a whole sequence back from the outline, the totals
and the sheet, and another follows the example above. The rules below are only tested too.

Some tests use generated jobs. Those have up to 8 cuts and 12 parts, with four clampings, four tools
and three surfaces, and any waits between cuts or clampings, ticks, grips, faces and times. Their
batches have up to 24 parts, and tools that wear or don't.

### The Plan

- The Plan and Compare time one full load, without wear. That the quantity doesn't slow the Plan was
  measured by hand, and has no test.
- Savings are measured from Part › Clamping › Position › Tool, with the order and the ticks kept.
  The time to beat is your run time, unless your sequence is out of order, and then a slower one may
  be suggested.
- The list of problems decides between the all-clear and "Do not run this sequence".
- The Plan and the sheet name the cuts of a circle. With the switch on, the wait that gives way in
  one is a surface's where it can be.
- Groups stay together unless a cut has to wait. That's tried on generated jobs where none has to,
  and otherwise only on the examples.
- Tests also cover a group's time, a saving as a percentage, how a time is written and read, the
  words for a problem, a circle or a deletion, and that the outline's lines have different ids.

### Ticks

- Ticks run just as the same waits would if they were written out. So a tick puts its cut in no
  order with other ticked cuts, clampings or parts, though it writes nothing under "Must come
  after".
- Two ticks can clash, as when each ticked cut has an unticked one that must follow it. Then one is
  held back, usually the one that's written later, and the other goes as late as that allows. None
  gives way unless holding it would break a wait or a tick that's kept. In a job with no circle, the
  same ones give way in every nesting.
- With the switch off, a tick changes nothing in the sequence.
- Those three rules are tried on generated jobs. Five jobs with nothing ticked are also compared
  with a record of their sequences and times, in every nesting and with the switch on and off.

### The batch

- The quantity is from 1 to 500, or blank for one full load. A tool's life is from 0:01 to 24 hours,
  or blank if it never wears.
- There are two ways to run a batch. *Load by load* finishes each load before the next. *Clamping by
  clamping* runs every load's first cycle, then every load's second, and so on.
- A cycle starts when its changeover or loading begins, and the total is when the last step ends.
- The quickest batch is offered if it's quicker than yours, or if yours is out of order. Ties go to
  the earlier in Compare's starting order, and then to load by load.
- A problem in the Plan doesn't take away the batch's times, except as rule 13 says. An unreachable
  face takes away neither the offer nor the Plan's suggestions.
- The Batch screen has its cycles and replacements in pages, which lead to every row at each page
  size. It says which rows are showing whenever that isn't all of them.
- On generated jobs, all of a batch's figures and lists, and its quickest nesting and way, are
  compared with a slow model (batch_model.tests). When an offer is made is tested on examples.

### The sheet

- The full loads share one sequence, and a short load has its own after that. If no load is full,
  that's the only one. Each is headed with its loads and parts, and is timed from 0:00 without wear.
- A step also says which parts to clamp, which surfaces it removes, and what's flagged in it. Where
  a part comes loose, it says to lift that off before the table turns. A test follows the
  instructions through every load of generated batches, knowing nothing of the machine at each new
  cycle.
- The parts, run time, tool changes, rotations and Tools table, with each tool's cuts and time, are
  always those of one full load, even if the batch has none. A note under them says so. "Do not run
  this sequence" lists the Plan's problems, whatever the quantity.
- The sheet has the batch too, if there's a quantity or a tool to replace.
- The sheet spells out a clamping's indirect waits, while the Job screen shows them as they're
  written.
- The print styles are tested, but not how the sheet breaks into pages.

### The forms

- Saving a form keeps all that was entered in it, or says why not, which is tried in every typed
  field. So neither a cut nor a clamping is saved while "Must come after" holds anything but spaces
  that hasn't been picked from its list, even an exact name.
- Choosing another face under "Facing up" turns the part. If its seat was covered, its new seat is,
  and the new upper face is uncovered. Only the last face of a run of choices counts, and coming
  back restores the boxes and "Facing you". Changing either of those by hand starts a new run.
  That's tried on random runs.
- A new clamping starts out after the last one listed.
- A tool, a clamping or a surface can't be deleted while it's in use, and nor can a job's only tool
  or only clamping.
- When a cut is deleted, a wait that's passed on shows under "Must come after", unless a surface or
  the clampings' order still gives it. The message says when waits have been written onto other
  cuts.
- Tests also cover where a moved cut lands, and that a drop leaves the other cuts' tools and
  clampings alone.

### Saving and files

- The browser keeps one job, with its nesting and its way. Those two are saved, downloaded and
  undone with the job, but a change to them alone doesn't make New or Open ask first.
- Undo goes back through the last 200 changes since the page was opened, unless another tab has made
  one.
- A file is refused if it has a name that the page doesn't know. The message says which, and the
  open job is left alone. A test changes each name in a file.
- An older job opens with a default for whatever it lacks. Its clampings are in no order, nothing is
  ticked, it has no quantity and no lives, it runs load by load, and replacing a tool takes 2:00.

## Its limits

These concern the planning:

- The page knows nothing of tool paths or collisions, and the bracket in the picture is a stand-in.
- It looks for the quickest of 24 nestings, and not the quickest of all possible orders. When every
  group that's left has to wait, the first as written is split, though another choice may save a
  change: a job that could run T2 T1 T3 T2 gets T1 T2 T1 T3 T2. For a like reason, dragging a cut
  within its group can move the group.
- Lifting off a loose part, and turning back to A0° to clamp, are neither charged nor counted. That
  flatters a nesting that needs more of them.
- The cuts of one removal aren't kept together. Other work may come between a part's two tabs, and
  the fixture may even go to another clamping and back.
- Nothing points out clampings that are in no order, as an older job's are. So a cut in Op 20 that
  has no waits may run before Op 10, under the all-clear. A file can also put clampings in a circle,
  which their form can't.
- Nothing shows that a tick has given way to another. The Job screen says "runs last" of both.
- A remedy that moves a cut to another clamping doesn't say which waits it loses, so the cut may
  then run far too early. A drop in the outline can likewise change a cut's tool without a word.

These concern the sheet:

- A step doesn't say that its tool must be replaced first. Only the table of worn tools does.
- A page break can fall inside a step, and part it from its warning.
- A long tool name with no spaces pushes the Tools table's last figures off the paper.
- The browser's own Print prints whichever screen is showing, and so does Ctrl+P in an open form.
- The sheet lists every cycle and replacement of a batch, so a very short life makes it very long.
  With 24,000 rows it takes about 5 seconds to open.

These concern the rest of the page:

- What's still being typed is lost on a reload, and a form's contents are lost when another tab
  changes the job. A browser that's killed can lose its last minute of saves.
- A download that fails still counts as a copy, so New then replaces the job without asking.
- A file that isn't UTF-8 is refused, and is wrongly said to be empty.
- After a click on a cut in the outline, the keys `p`, `,`, `.`, `n` and `?` don't do what Help says
  until the focus leaves the outline.

## The code

    stet prove      # proves the claims
    stet test       # runs the tests, most of the page's in Chromium
    stet release    # writes the site to site/dist

In site/src/, rules/ has the job and all that's worked out from it, with no page in it, and its
longer lemmas are in rules/proofs/. drawing/ has the geometry of the machine's picture, state/ has
the vars, and views/ has the screens. To see how a sequence comes about, read waits.stet and
run_last.stet for what it has to keep, order.stet for the order of one part's cuts, and then
regroup.stet.

A file's tests are beside it. They share generated jobs (sketches.tests), named jobs
(sample_jobs.tests), helpers for sequences (sequences.tests) and two slow models (wait_model.tests
and batch_model.tests). The page's tests drive it with pages.tests, and read the sheet with
printed_steps.tests.

The page uses Stet's look, tree_view, sortable, data_table, undo, uploads, icons, dialog, toasts,
tabs, menus, tooltips, shortcuts and combobox. It leaves out extra/panes, since its panels rearrange
themselves for narrow screens, and extra/zoomable, since a drag on the timeline moves the playhead
and the picture always fits its frame.
