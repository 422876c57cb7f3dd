# Setups, Tools and Cuts

You have several brackets on one fixture. Should you finish each in turn, or use each tool on all of
them? This page regroups the same cuts by clamping, table position, tool or part, and shows the time
saved without breaking the order that the work has to follow.

It's written in Stet, whose pages are experimental. It runs in the browser with no server, and has
only been tried in Chromium.

    stet run --watch    # serves it at http://127.0.0.1:8080, and needs Node 22.15 or later
    stet prove          # proves the claims
    stet test           # runs the tests, most of the page's in Chromium
    stet release        # writes the site to site/dist

## Using it

- **Plan.** Swap or drag the four levels, and the outline, the timeline and the totals follow. Press
  Play, or drag along the timeline, to watch the machine. Problems and quicker groupings are beside
  it. In the outline, point at a row to edit it or add a cut under it, or drag it to another group.
- **Compare** has all 24 nestings, and where each one's time goes.
- **Batch** plans a quantity of parts, in as many loads as it takes. It has both ways of running
  them side by side, lists the chosen way's cycles, worn tools and tools to draw, and offers the
  quickest nesting and way.
- **Job** has the cuts, clampings, clamping surfaces (such as tabs), tools and the machine's times.
  A cut can be told to come after other cuts or to run last, and a clamping to come after other
  clampings. A tool can be given a life.
- **Setup sheet** is what gets printed. A sheet that has a problem says not to run it. It has the
  batch too, if there's a quantity or a tool to replace.

With **Keep the required order** on, a cut waits its turn, and a group is visited again for the cuts
that had to wait. With it off, groups run as they're written and whatever that breaks is flagged.

The browser keeps one job, of 1 to 12 parts. Download and Open carry a job as a file. Undo goes back
through the last 200 changes since the page was opened, unless another tab has made one. New has a
blank job, and an example with two mistakes to find.

## Following the sheet

- Every step that clamps begins with "Have the table at A0°". That's neither charged nor counted as
  a rotation. It also names its tool, by "Change to" if the step above had another, and otherwise by
  "Have T1 Ø50 face mill in the spindle". So a cycle can be started whatever the machine did before.
- The full loads share one sequence, which has load 1's part numbers. A short last load has its own
  after that, with just its steps, the full one's step numbers, the batch's part numbers, and the
  instructions and warnings that those steps need. If no load is full, it's the only one.
- Each sequence is headed with its loads and parts, and is timed from 0:00 without wear.
- The parts, run time, tool changes, rotations and Tools table are always those of one full load, as
  on the Plan, even if the batch has none. A note under them says so. "Do not run this sequence"
  lists the Plan's problems, whatever the quantity.

## The forms

- Saving a form keeps all that was entered in it, or says why not. So neither a cut nor a clamping
  is saved while "Must come after" holds anything but spaces that hasn't been picked from its list,
  even an exact name.
- Choosing another face under "Facing up" turns the part. If its seat was covered, its new seat is,
  and the new upper face is uncovered. Only the last face of a run of choices counts, and coming
  back restores the boxes and "Facing you". Changing either of those by hand starts a new run.

## Running a cut last

- On each part, a cut that's ticked **Run last** is held back until the unticked cuts of its own
  clamping are done, including any that are added later. The tick puts it in no order with other
  ticked cuts, clampings or parts, and writes nothing under "Must come after".
- That applies wherever the order is kept, including the time that savings are measured from. With
  the switch off, a tick changes nothing in the sequence.
- **The required order outranks a tick.** An unticked cut that has to come after the ticked one,
  however indirectly, still does. So a ticked deburring pass still runs before the tabs that hold
  the part are cut. The tick holds against the clamping's other cuts.
- Two ticks can clash, as when each ticked cut has an unticked one that must follow it. Then one is
  held back, and the other goes as late as that allows. In a job with no circle, it's the same one
  in every nesting: usually the one that's written later is held back.
- A tick never makes a circle, and is never flagged, even where it has given way. Older jobs open
  with nothing ticked.

## How a batch is planned

- **Loads.** The quantity is from 1 to 500, or blank for one full load. Parts are numbered from 1
  and fill the loads in turn. Every load runs the Plan's sequence, and a short last load skips the
  steps of its empty, highest places. Each unbroken stretch of what's left in one clamping is a
  cycle.
- **Ways.** Load by load finishes each load before the next. Clamping by clamping runs every load's
  first cycle, then every load's second, and so on.
- **Charges.** A cycle costs a loading for each part that it cuts, and starts at A0° with no move.
  It costs a changeover only if it's the first, or the cycle before was in another clamping. The
  tool stays in the spindle between cycles.
- **Wear.** A tool's life is its time in cut, from 0:01 to 24 hours, or blank if it never wears.
  Tools start fresh, and one is replaced just before a cut that would take it past its life. That
  costs the machine's time for it, on top of any tool change. A cut that's longer than its tool's
  whole life is a problem, and the batch then has no times and no offer.
- **The offer** is the quickest of the 24 nestings in either way, with the order kept, if that's
  quicker than yours or yours is out of order. Ties go to the earlier in Compare's starting order,
  then to load by load.
- The Plan and Compare time one full load, without wear.

## The rules that it keeps

These are proved for every job. The claims are in site/src/rules/, where safety.stet says what makes
a sequence safe, and charges.stet and batch_charges.stet what it and a batch should be charged.

A cut's *waits* are its required order: those written under "Must come after", and those that come
from its clamping or from a surface. A sequence is *safe* if it makes every cut once and keeps all
of those. That covers only the waits and surfaces that the job lists. A Run last tick isn't a wait,
and has its own rule, 17.

1. **Regrouping keeps every cut exactly once for each part,** and adds none, in any nesting, with the
   switch on or off, and whatever is ticked to run last. It always ends (`regroup`).
2. **No suggested sequence breaks a required order, or uses a clamping surface after it has been
   removed.** None starts a clamping's work on a part before the clampings that it comes after are
   finished on that part. Once a surface's removal has begun on a part, none holds that part by it,
   except to finish that removal in the same clamping. Suggestions and Compare draw on all 24
   nestings, each just as the Plan would run it with the switch on. If cuts wait for each other in a
   circle there are none, since no sequence at all would be safe (`candidates`).
3. **A tool change is charged only when the tool actually changes,** and then exactly once, at the
   machine's time for it (`schedule`). The count of tool changes is the number of steps whose tool
   isn't the one before (`Schedule.times`).
4. Clamping, rotating and moving are counted and charged as "Where the brief was silent" says, and
   the run time is all of that, the tool changes and the cuts (`schedule`). A saving is the
   difference of two run times, and none of it comes from cutting less
   (`saving_is_between_the_cuts`).
5. With the switch on, any nesting keeps every wait that isn't part of a circle (`regroup`), and
   only a cut that's in a circle is flagged for its order (`only_a_circle_is_blamed`). A circle is
   found exactly when there is one. **Its cuts really do each wait for the next,** for just the
   reasons that are given, and no circle has fewer cuts (`circles.shortest`).
6. A step is flagged exactly when its face is out of reach, it's longer than its tool's life, it
   comes before a cut or a clamping that it waits for, or it's held by a surface whose removal has
   begun and which it isn't finishing. Each problem is listed once. The list is empty exactly when
   the sequence is safe, every face is in reach and every cut is within its tool's life (`review`).
7. A face is in reach exactly when the table's position turns it up to the spindle, and the cut's
   clamping doesn't cover it (`reaches`, `is_reachable`). A remedy brings the face within reach, and
   moves the cut to another clamping only if that leaves the job with no circle. One is found
   whenever there is one (`within_reach`).
8. Given a time to beat, every suggestion is quicker than that. If any of the 24 nestings is, the
   quickest of them is suggested first (`quicker_than`).
9. The outline has each step once and in order, and a group has only steps that belong in it
   (`lines`, `groups_go_by_their_level`). Each load of a batch has just one of the sheet's
   sequences, for just the places that it fills (`loads.by_size`). That has the Plan's steps for
   those places, once and in order, with their number, cut, part, tool, position and time in cut.
   **A step names its tool, its position and its clamping, except for any that the step above had
   too, and a step that clamps names all three** and begins by having the table at A0°. A step has
   as many instructions as it needs. A part is called loose exactly at the last cut, in its
   clamping, that removes a surface which holds it (`step_rows`). The sheet lists the tools that are
   used, by number and name, with each one's times in the spindle in a full load (`tool_rows`).
10. Deleting a cut leaves the others in the order that they had to follow, and makes up no wait. A
    wait is dropped only inside a circle, as "Where the brief was silent" says (`without_cut`).
    Saving or moving a cut edits no other, and a drop in the outline leaves each cut's written waits
    and what it removes (`with_cut`, `with_cut_before`, `after_drop`). **But a cut that's put in
    another clamping can gain or lose waits,** those that come from clampings and surfaces. Saving a
    tool, a clamping or a surface edits nothing else, and only a clamping can change the order.
11. Deleting a clamping leaves the other clampings in just the order that they had, even those with
    no cuts (`without_clamping`). A clamping may be told to come after exactly those others that
    don't come after it (`clamping_order.possible_predecessors`).
12. **A batch makes every cut exactly once on each of its parts, in the order that the Plan has for
    that part's place,** and makes no other, in either way (`loads.unroll`, `batch.run`).
13. **In a batch, no tool cuts past its life, and none is replaced while it could still make its
    next cut.** One with no life is never replaced. A batch has no times exactly when a cut is longer
    than its tool's whole life (`wear.replacements`, `batch.run`).
14. **Across cycles too, a tool change is charged only when the tool actually changes.** Each step
    of a batch takes just its cut and the changeover, loading, rotation, move, tool change and
    replacement that it's due (`batch.run`). Changeovers and tool changes are counted by the same
    rules, and the first part is ready as soon as any part has had its last cut (`Batch`).
15. The list of replacements has just one row for each, with its cut, part and step
    (`replacement_rows`). The number to draw of each tool that's used is one, and one more for each
    time that it's replaced (`draw_rows`).
16. The batch that's found to be quickest runs one of the 24 nestings of rule 2, and none of them is
    quicker in either way. One is found unless there's a circle, or a cut is longer than its tool's
    life (`offer.quickest`).
17. With the switch on, in any nesting, **a ticked cut comes after each unticked cut of its clamping
    on that part,** except one that has to follow it, by the required order or by way of another
    tick (`regroup`). So if just one cut is ticked, it gives way to nothing but the required order
    (`lone_tick_is_kept`). Where two ticks clash, that either is held back is only tested. Rules 2
    and 5 hold whatever is ticked.

The proofs stop at what the rules return, and say nothing of a call that panics. Regrouping is
proved not to, given the stack for its four levels. The rest are only tested for that.

These are only tested:

- All that's drawn or printed, including that the list of problems decides between the all-clear and
  "Do not run this sequence". One test reads a whole sequence back from the outline, the totals and
  the sheet. The sheet's print styles are tested, but not how it breaks into pages.
- That the page gives the rules the right job, the right sequence to measure a saving from, and the
  right time to beat. That's your run time, unless your sequence is out of order, and then a slower
  one may be suggested.
- That groups stay together: on generated jobs where no cut has to wait, and otherwise only on the
  examples. That the outline's lines have different ids, which its tree needs.
- That ticks run just as the same waits would if they were written out, and so order nothing else.
  That where ticks clash, none gives way unless holding it would break a wait or a tick that's kept,
  and the same ones do in every nesting. That with the switch off they change nothing. All of those
  are tried on generated jobs.
- That a job with nothing ticked runs as it did before there were ticks: five jobs are compared, in
  every nesting and with the switch on and off, with what they gave then.
- A group's time, a saving as a percentage, and how a time is written and read.
- On the sheet: when a step starts, each tool's cuts and time, the surfaces that a step removes, its
  flag, the parts that it says to clamp, and the headings. A test follows the instructions through
  every load of generated batches, in either way, knowing nothing of the machine at each new cycle.
- The order in which each way runs a batch's cycles, that its total is when its last step ends, the
  list of cycles, a replacement's cycle and tool, and which of two equally quick batches is offered.
  On generated jobs, those and all of a batch's figures are compared with a slow model
  (batch_model.tests). When an offer is made, and when the sheet has the batch, are tested on
  examples.
- That the Batch screen's pages lead to every cycle and replacement, at each page size.
- Where a moved cut lands, and that a drop leaves the other cuts' tools and clampings alone.
- Which wait of a circle gives way, and the words for a problem, a circle or a deletion.
- What a run of choices under "Facing up" gives, which is tried on random runs.
- That the forms pass on what was typed or refuse it, which is tried in every typed field. Files and
  Undo: a test changes each name in a file.

The generated jobs have up to 8 cuts and 12 parts, with four clampings, four tools and three
surfaces, and any waits between cuts or clampings, ticks, grips, faces and times. Their batches have
up to 24 parts, and tools that wear or don't.

That the quantity doesn't slow the Plan was measured by hand, and has no test.

That a job's cuts and clampings name only tools, clampings, surfaces and cuts that it has is checked
at run time, at each change and when a job is read.

## Its limits

- The page looks for the quickest of 24 nestings, and not the quickest of all possible orders. When
  every group that's left has to wait, the first as written is split, though another choice may save
  a change: a job that could run T2 T1 T3 T2 gets T1 T2 T1 T3 T2. For a like reason, dragging a cut
  within its group can move the group.
- Lifting off a loose part, and turning back to A0° to clamp, aren't charged. That flatters a
  nesting that needs more of them.
- What's still being typed is lost on a reload, and a form's contents when another tab changes the
  job. A browser that's killed can lose its last minute of saves.
- The cuts of one removal aren't kept together. Other work may come between a part's two tabs, and
  the fixture may even go to another clamping and back.
- The sheet lists every cycle and replacement of a batch, so a very short life makes it very long.
  With 24,000 rows it takes about 5 seconds to open. The Batch screen has those lists in pages, and
  says which rows are showing whenever that isn't all of them.
- It knows nothing of tool paths or collisions, and the bracket in the picture is a stand-in.

## Where the brief was silent

- The machine is a vertical mill with a fourth axis, at A0°, A90°, A180° or A270°. A clamping says
  which face is up, which is toward you and which the fixture covers.
- Savings are measured from Part › Clamping › Position › Tool, with the order kept.
- The fixture is in one clamping at a time. Each change of clamping, and the first, costs its
  changeover and a loading for each part that's cut before the next, and leaves the table at A0°.
- The first tool is already in the spindle, and a tool stays there through a change of clamping.
- The table turns the shorter way. Moving to another part costs the same however far it is.
- A required order holds within each part. One part never waits for another.
- A clamping can come after other clampings. All its cuts then wait for all of theirs, and for those
  of any that they come after, even by way of an empty one. A cut that doesn't is flagged once for
  each such clamping. A new clamping starts out after the last one listed, and deleting one passes
  its waits on. A job that was saved before clampings had an order opens with none.
- A clamping's form offers no clamping that comes after it, though a file can still put clampings in
  a circle. The Job screen shows a clamping's waits as they're written, and the sheet adds the
  indirect ones.
- A cut may remove the surface that holds it, as cutting the tabs does. Cuts in one clamping that
  remove the same surface are one removal, and that surface makes none of them wait for another.
  Every other cut that's held by it comes before all of them, even one that removes it too from
  another clamping.
- The last cut of such a removal frees its part, and the sheet says to lift that off before the
  table turns.
- If cuts wait for each other in a circle, nothing is suggested. The Plan screen and the sheet name
  the cuts of one shortest circle, with every reason for each wait. With the switch on, only waits
  between cuts that each wait for the other are broken, and where it can be, that's a surface's.
- Deleting a cut passes what it waited for to the cuts that waited for it, and the message says when
  that has written waits onto them. A wait that came from a surface or a clamping is passed on too,
  and then shows under "Must come after", unless a surface or the clampings' order still gives it.
  But between two cuts that were both in a circle with the deleted one, a wait is passed on only if
  it was written on both sides, so that deleting a cut can still break a circle.
- Any other wait that comes from a surface follows the job. It goes if the cut moves to a clamping
  that doesn't grip that surface, or if the surface is no longer gripped or removed.
- A cycle's start is when its changeover or loading begins. The first part is ready when its last
  cut ends, though the rest of its cycle may still be running.
- A batch whose Plan has a problem still has its times, unless a cut is longer than its tool's life.
  An unreachable face doesn't take away the offer, as it doesn't the Plan's suggestions.
- The way is kept as the nesting is: it's saved, downloaded and undone, but a change to it alone
  doesn't make New or Open ask first. A job from before batches opens with no quantity, no lives,
  load by load, and 2:00 to replace a tool.
- A tool, a clamping or a surface can't be deleted while it's in use.
- A file is refused if it has a name that the page doesn't know. The message says which, and the
  open job is left alone.

## The code

In site/src/, rules/ has the job and all that's worked out from it, with no page in it. drawing/ has
the geometry of the machine's picture, state/ has the vars, and views/ has the screens.

The page uses Stet's look, tree_view, sortable, data_table, undo, uploads, icons, dialog, toasts,
tabs, menus, tooltips, shortcuts and combobox. It leaves out extra/panes, since its panels rearrange
themselves for narrow screens, and extra/zoomable, since a drag on the timeline moves the playhead
and the picture always fits its frame.
