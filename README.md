# Setups, Tools and Cuts

You have several brackets on one fixture. Should you finish each in turn, or use each tool on all of
them? This page regroups the same cuts by clamping, table position, tool or part, and shows the time
saved without breaking the order that the work has to follow.

It's written in Stet, whose pages are experimental. It runs in the browser with no server, and has
only been tried in Chromium.

    stet run --watch    # serves it at http://127.0.0.1:8080, and needs Node 22.15 or later
    stet prove          # proves the claims
    stet test           # runs the tests, most of the page's in Chromium
    stet release        # writes the site to site/dist

## Using it

- **Plan.** Swap or drag the four levels, and the outline, the timeline and the totals follow. Press
  Play, or drag along the timeline, to watch the machine. Problems and quicker groupings are beside
  it. In the outline, point at a row to edit it or add a cut under it, or drag it to another group.
- **Compare** has all 24 nestings, and where each one's time goes.
- **Job** has the cuts, clampings, clamping surfaces (such as tabs), tools and the machine's times.
- **Setup sheet** is what gets printed. A sheet that has a problem says not to run it.

With **Keep the required order** on, a cut waits its turn, and a group is visited again if it has to
be. With it off, groups run as they're written and whatever that breaks is flagged.

The browser keeps one job, of 1 to 12 parts. Download and Open carry a job as a file. Undo
goes back through the changes since the page was opened, unless another tab has made one. New has a
blank job, and an example with two mistakes to find.

## The rules that it keeps

These are proved for every job. The claims are in site/src/rules/.

1. **Regrouping keeps every cut exactly once for each part,** and adds none, in any nesting and with
   the switch on or off (`regroup`).
2. **No suggested sequence breaks a required order, or uses a clamping surface after it has been
   removed** (`candidates`). That covers the Compare table too. Each candidate is checked by a
   proved check before it's offered, and is the very sequence that its grouping unrolls to.
3. **A tool change is charged only when the tool actually changes,** and then exactly once, at the
   machine's time for it. The cutting time is the sum of the cuts (`schedule`).
4. With the switch on, any nesting keeps the required order and the clamping surfaces, unless some
   cuts wait for each other in a circle (`regroup`).
5. A step is flagged for coming before a cut that it needs, or after the removal of a surface that
   it's held by, exactly when that's so (`problems_at`).
6. A face is never counted as in reach if the fixture covers it, or if it lies along the table's
   axis (`reaches`).
7. Suggestions take less than the time that they're asked to beat, and the quickest candidate is
   the first of them (`quicker_than`).

These are only tested:

- That all 24 nestings are candidates whenever any order would work. That's compared with a search
  of every order, on small generated jobs.
- The times for clamping, rotating and moving, and so the totals and savings. They're compared with
  a separate stopwatch on generated jobs, and with sums done by hand.
- Which face each table position turns to the spindle, and that groups stay together.
- That regrouping ends. The proofs are about calls that return.
- Editing, files, Undo, and all that's drawn or printed, including that the page passes the right
  job to the rules. The sheet's print styles are tested, but not how it breaks into pages.

That a job's cuts name only tools, clampings, surfaces and cuts that it has is checked at each
change, and when a job is read.

The page looks for the quickest of 24 nestings, and not the quickest of all possible orders. It
knows nothing of tool paths or collisions, and the bracket in the picture is a stand-in.

## Where the brief was silent

- The machine is a vertical mill with a fourth axis, at A0°, A90°, A180° or A270°. A clamping says
  which face is up, which is toward you and which the fixture covers.
- Savings are measured from Part › Clamping › Position › Tool, with the order kept.
- The fixture is in one clamping at a time. Each change of clamping, and the first, costs its
  changeover and a loading for each part that's cut before the next, and leaves the table at A0°.
- The first tool is already in the spindle, and a tool stays there through a change of clamping.
- The table turns the shorter way. Moving to another part costs the same however far it is.
- A required order holds within each part. One part never waits for another.
- A cut may remove the surface that holds it, as cutting the tabs does. So if several cuts take the
  tabs away, mark only the last as removing them, and have it come after the others.
- A part that has been cut free is taken to be lifted off, at no cost, before the table turns again.
- Deleting a cut passes what it waited for to the cuts that waited for it. A wait that came from a
  clamping surface is passed on too, and then shows under "Must come after". The exception is a
  surface's wait that would keep a circle going, so deleting a cut can still break one.
- A tool, a clamping or a surface can't be deleted while it's in use.

## The code

In site/src/, rules/ has the job and all that's worked out from it, with no page in it. drawing/ has
the geometry of the machine's picture, state/ has the vars, and views/ has the screens.

The page uses Stet's look, tree_view, sortable, data_table, undo, uploads, icons, dialog, toasts,
tabs, menus, tooltips, shortcuts and combobox. It leaves out extra/panes, since its panels rearrange
themselves for narrow screens, and extra/zoomable, since a drag on the timeline moves the playhead
and the picture always fits its frame.
