# Server Consolidation Planner

This web page helps an administrator switch off half-empty servers. You describe your hosts and their virtual machines. The page proposes hosts to empty, and numbered steps that never overload a host. You carry them out yourself, and tick them off.

The page runs in your browser, keeps your work there, and has no server. It's written in Stet, whose pages are experimental.

## Starting it

You need Stet, and Node 22.15 or later. Run this in the project's folder, and open http://127.0.0.1:8080.

    stet run --watch

## One job, from import to the last step

A first visit opens on an example. To replace it, save these lines as `fleet.csv`.

    kind,name,memory_gb,cores,host,backups,flags
    host,north,80,16,,,keep
    host,south,64,16,,,keep
    host,relic,96,16,,,retire
    machine,ledger,64,8 office,north,,
    machine,shop,48,8 evening,south,,
    machine,batch,32,12 night,relic,,
    setting,fill_limit,,,,,100%

The file asks to keep north and south running, and to retire relic. The machine ledger needs 64 GB all day, and up to 8 cores in office hours. The last line lets a move fill a host completely.

Open the **Fleet** menu, pick **Import a spreadsheet…**, and choose the file. The page says "Switch off 1 of 3 hosts", and lists these steps:

1. Move shop from south to relic (temporary stop)
2. Move ledger from north to south
3. Move shop from relic to north
4. Move batch from relic to north
5. Switch off relic

The machines ledger and shop need each other's place, so shop waits on relic for a while. In the picture, called the *rack*, each host is a shelf and each machine is a block. Press **Play the plan** to watch the steps there, or click a step to see that moment. Then press **Back to now**.

Now take the steps in order, and press **Mark done** after each. For a move that takes a while, press **Mark started** first. The blocks change color as they move, and after four steps relic reads "Can switch off". After the fifth, the page says "All done: 1 host switched off".

## Words used below

- The *fleet* is your hosts, machines and settings. A *job* is a fleet with its finished steps and its plan for the rest.
- A *pinned* machine can't move. Click a machine's block to pin or unpin it.
- Two machines are *backups* if one stands in for the other.
- A *kept* host is set to "Keep running", or has the flag `keep`. It's never switched off.
- A *marked host* is set to "Switch off first", or has the flag `retire`. The planner tries to empty it before any other.
- The *fill limit* is the setting "Fill hosts up to". It says how full a move may leave the host that it goes to.
- A running host has *cover* if its machines could restart on the other hosts, should it fail. Its *restart list* says where each would go.
- *The box* is the checkbox "Survive the loss of any one host". Ticking it asks for plans that keep every running host covered.

The sections below give the rules by subject. Those that are called **proved** hold for every input, as far as each one says. **Everything else is only tested,** including that each button calls the right rule, and how the page words and shows its answer.

## The fleet

You can enter a fleet on the **Hosts** and **Machines** screens, or import one. A machine's demand is one day that repeats. Give it as one number, a peak with a shape such as `6 office`, 24 hourly numbers, or a drawing.

Four safety rules are **proved** of every fleet that the page can hold, whether it was typed, imported, restored or reached by a step:

- No host is asked for more memory or processors than it has, in any hour. A moving machine counts in full against both of its hosts.
- Backups never share a host, even during a move.
- A host that's switched off has no machine on it or moving to it.
- At most one machine is moving, and it isn't pinned.

A fleet that already breaks one is refused, and the page says which host, hour or pair is at fault. It doesn't plan a way out of an overload. Backups are mutual, and don't chain: if A backs up B and B backs up C, then A and C may share a host.

### Figures

A figure may have any number of decimals. Demand is rounded up to the hundredth, and capacity down, so a machine of 0.125 GB counts as 0.13, and a host of 255.875 GB as 255.87. A host that's filled to the brim may then be refused as overloaded. It's **proved** that rounding never goes the other way, and changes a number by less than a hundredth. Finding the number's digits in the text, and making a day of such numbers, are only tested.

Once rounded, a figure can be at most 1000000, and a capacity has to be at least 0.01. A refused figure gets its reason, and the shape buttons and the chart leave it as it is.

### Edits

These are **proved** of edits:

- Adding, changing, pinning or removing a machine or a host does just that, and leaves the rest of the fleet as it was. A machine's backups become just those that were chosen and still exist.
- Such an edit is refused exactly when it would break a safety rule, when its name is blank, taken or has a semicolon, when what it changes has been removed, when a form pins a moving machine or puts it elsewhere, or when a host to remove isn't empty.

Which names count as blank or taken is only tested. Names are the same if they differ only in case, spacing, invisible characters or how an accent was typed.

A form also refuses a figure that it can't read, and a backup that's typed but not picked. It's refused too if another tab has changed its machine or host since it was opened, other than by taking steps. What you typed is lost in that last case, and on Escape or a reload.

## Plans

Each step has to fit in all 24 hours. So it's safe at any time, but a move that would fit only at night isn't proposed. The planner never switches a host on. These are **proved**:

- Every step of a plan can be taken in its turn. The search itself isn't proved. Its answer is checked on every call, and isn't used if it fails.
- A step is refused exactly when it would break a safety rule, pass the fill limit, move a pinned machine or stop a kept host, or when it makes no sense, as with a move to where the machine is.
- A move changes only where its machine is, and a shutdown only switches off its host. So no plan adds, loses or changes anything else.
- No plan leaves a host above the fill limit in any hour, unless it was at least that full to begin with, counting a move under way as done.
- No plan sends a machine to stay on a marked host, even if fewer hosts are then switched off. It may be a temporary stop, and a move to it that's under way can be finished.
- A move that's under way is the first step of every plan, even one that then undoes it.

### When a plan is replaced

The page plans again from where the machines are after each edit or canceled move, and searches afresh when you press **Replan from here**. These are **proved**:

- An edit keeps the steps if they still work, and so does a cancel that the page didn't advise. The search replaces the steps only with better ones. What makes steps better is, in this order: more machines taken on from temporary stops on marked hosts, more marked hosts switched off, more hosts switched off in all, and fewer moves.
- If the steps that were kept could be followed by switching off a host, such as one that you've just added or switched back on, the search's answer is at least as good as that longer plan. That the answer then passes its check is only tested. With the box ticked, the old steps are kept only if the page still finds their restart lists with that host running.

A temporary stop on a marked host stays temporary, even if an edit spoils the plan, or staying would save a move or a host. The machine stays there only while it's pinned, or no room is found for it. Knowing which machines are at such a stop is only tested.

## Working through the steps

Only the first step that's left can be started or ticked off. If its move fails, **Can't move** pins the machine and looks for another way. **Undo** takes back a tick, an edit or a change of order, up to 100 changes ago. The Fleet menu lists the keyboard shortcuts. These are **proved**:

- Each step names its machine, the host that it's on when its turn comes, and the host that it goes to, or else the host to switch off. It's a "temporary stop" just when that machine moves again later. Making a sentence of those parts is only tested.
- Ticking off a step carries out the first one and no other, and changes no step's wording or place in the list.
- Starting or canceling a move changes nothing in the fleet but where the first step's machine is moving to.
- "Can't move" is never refused.

### Canceling a move

A move that's under way is canceled only if you choose, but the page may advise it, as in "Canceling this move would save moving shop back." These are **proved**:

- There's such advice exactly when the moving machine's next move returns it to the host that it's leaving, and the rules and the box allow all the other steps, in order, once the move is canceled.
- **Cancel move** then drops that move and its return, and keeps the other steps in order. They leave each machine where the longer plan would have.

### Do this next

Every later step has a **Do this next** button, which can't be pressed while the page is planning. These are **proved**:

- It puts the chosen step first, and keeps the others in order. It adds and drops no step, changes no finished one, changes nothing in the fleet, and asks for no new plan. Each machine still ends on the same host.
- It's refused, and changes nothing, exactly when the step's machine has an earlier move to make, or the new order would break a rule for plans or for cover. So it's refused while a move is under way.

A refusal gives its reason. The page doesn't bring along the steps that the chosen one depends on, or look for another plan. Once a step is chosen, the rack goes back to now, the step comes into view, and each step reads as it did. The new order is saved, and lasts as any plan does.

## If a host fails

A restart list may pass the fill limit, and may use a marked host. A pinned machine stays down with its host. If the host that a machine is moving to fails, the machine keeps running where it is, and that host's list says so. These are **proved**:

- A restart list has just its host's unpinned machines, each on another running host, and a moving one on the host that it's going to. With nothing else moved, it overloads no host in any hour, and puts no backups together. The search for a list is proved only to finish without a panic. Its answer is checked on every call, and isn't used if it fails.
- With the box ticked, the page finds a list for every running host right after each "Switch off" step, and at the end of a plan that has one. That includes a plan that's kept or reordered, so "Mark done" switches a host off only if each host left running has a list. Between moves, cover isn't promised.
- The summary says that any one host can fail exactly when the page finds a list for each host that the plan leaves running.
- Lack of cover refuses no edit. That it refuses no import is only tested.

With up to five hosts and ten machines, a list is found whenever there is one. Beyond that it may be missed, and the host is then treated as having no cover. So "No cover was found" doesn't mean that there's none.

The summary always has a note on cover, for the end of the plan, or for now if no steps are left. It names the hosts with no cover, and warns of pinned machines that would stay down. A running host's chart has its list for the moment on show, and the downloaded steps end with the list of each host that the plan leaves running.

With the box ticked, the planner may move machines between hosts that stay, or put off a shutdown. If nothing can be switched off, it makes no moves merely for cover, but it still finishes a move under way and clears a temporary stop on a marked host.

The box belongs to the fleet, as the fill limit does, so changing it is an edit. It's unticked on a first visit, in the examples, after "Start empty", and in a save from before there was one.

## What the page shows

### The rack

Each shelf shows its host's whole name, unless that has over 64 characters, when it shows the first and last 32. The name opens a chart of the host's day, with a slider for each hour's figures. **Show names** lists each host's machines by their whole names, which pin them too.

Of a host's status, these are **proved**, though that either shows when it should is only tested:

- It's "Can switch off" only when the host is empty, no step after the moment on show moves a machine to it, and, with the box ticked, switching it off would leave the rest covered.
- It's "Needed as a stop" only when such a step does move a machine to it.

With the box ticked, an empty host that stays on for cover reads "Standby", and the summary says why. That includes one whose shutdown is put off, and it's so even if some other host has no cover with it running. A kept one reads "Kept running".

### The summary

It's **proved** that if the page says "No plan could switch off more" or "Every running host is needed", then no steps that the rules allow would leave fewer hosts running, even after canceling a move under way. The proof takes the pins, the kept hosts, the fill limit and the box as given, and doesn't consider switching a host back on. It holds even of plans whose restart lists the page would miss. Another plan might still take fewer moves, or switch off more marked hosts. When the page can't tell, it says only that no way was found.

The summary names a marked host that couldn't be emptied. If a fleet can't shrink, it suggests fewer pins, fewer kept hosts, a higher fill limit or unticking the box, naming only those that apply.

Steps may switch off no host, but take a machine on from the temporary stop that it's at or moving to on a marked host. The headline then doesn't change, and the sentence under it gives that purpose and names the host.

## Spreadsheets

The import dialog's sample has no setting rows. Cells of only spaces are empty, and columns with headings of your own, such as `notes`, are ignored. Words such as `yes` may be in capitals.

An import is refused if it would lose a wish. That's so if a host's row has anything in its host or backups cell, if a column with no heading has anything in it, or if a host has both `keep` and `retire`. The flag `off` goes with either. The page gives the line, and says what's wrong there. A file with no hosts or machines is refused too, and a refused file changes nothing.

Two settings may be given, anywhere after the headings:

    setting,survive_host_loss,,,,,yes
    setting,fill_limit,,,,,80%

The first is `yes` or `no`. The second is a limit that the page offers, written as `80`, `80%`, `80 %` or `80.00%`. Any other value, an unknown setting, a setting given twice, or anything in the row's other four cells is refused. So an older version of the page may refuse a newer export. A file without one of the rows takes the page's setting, which the dialog gives beforehand. One Undo brings back the old fleet and its settings.

Importing an export gives back the same fleet and settings. An export ends with the two settings, and keeps a move that's under way, as `south; moving to relic` in the machine's host cell. It doesn't keep the steps, or which stops are temporary. It begins with a byte-order mark, so that a spreadsheet program can tell how its accents are written. Such a program may turn a name like `007`, which the export leaves as it is, into a number or a date, so check the names before you save the file there.

## Saving

The browser keeps each change that you make, even through a crash. It's **proved** that any saved job is restored as it was, and that restoring always finishes without a panic. Writing the job as JSON, reading that back, and the browser's storage are only tested.

If a change can't be saved, because storage is full or blocked, every screen warns you until the job on show has been saved. Each later change tries again. Meanwhile the page works as usual, and the Fleet menu can export the fleet and download the steps. Recovery after a crash needs room for a second copy of the job, and there's no warning if only that copy doesn't fit.

Saved steps that can be taken, but break a rule for plans or cover, are planned again. A save that can't be read, such as one with two moves under way, is left as it is until you change something. Meanwhile the page says so, and shows an example. A save that was altered by hand isn't checked for repeated names, and if it has a fill limit that the page doesn't offer, its export can't be imported.

### Several tabs

A tab saves only what you do in it, and a better plan from "Replan from here" counts as a change at the moment when it's found. So a job that was closed while it was being planned is planned again each time that it opens, until you change something.

A tab that's just left open follows the others, and never replaces their job or empties their Undo, however far behind it is. A tick, an edit or a change of order in one tab does empty another's Undo. If you make a change in a tab that hasn't yet shown what you did in another, it catches up instead, and asks you to try again.

A tab that's warning of unsaved changes keeps its own job, and doesn't follow the others. If one of them saves meanwhile, that's what a reload brings back, and the warning stays until then.

Changes that you make in two tabs at the same instant can still clash, since a browser has no lock on its storage, and a busy one can be slow to pass a save along. The later one then replaces the other, ticks included.

## Known limits

- The tables' search matches figures in hundredths. So `200` finds machines of 2 cores, and `1.5` misses one of 1.5 GB.
- On a phone, a swipe that starts on the machine form's chart redraws the demand, and a double tap on "Do this next" can move the "Look ahead" slider.
- With 200 hosts, 2,000 machines and the box ticked, a reload takes about two minutes.
- A column headed `pinned` is ignored. Put `pinned` in the machine's flags cell.
- Undo skips "Replan from here", and takes back the change before it.

## How the unproved parts are tested

The search for a plan may miss a host, or take more moves than it needs. It's compared with an exhaustive search on 600 small random fleets, some with marked hosts or a move under way. On all but one, it empties as many hosts in as few moves, and on 498 the page can tell that no plan empties more. With the box ticked, those figures are 200 and 130 out of 200, though a plan that needs a long rearrangement can be missed.

The search for a restart list is compared with an exhaustive one on 300 crowded fleets, and "Do this next" with a slow model on 300 jobs. Other random tests replan at every moment of 1,000 jobs, export and import fleets, fill the storage, and delay saves between tabs. The shelves are measured in Chromium, at widths from 390 pixels.

The planner is tried on up to 200 hosts and 1,000 machines. In Chromium, with 100 hosts and 1,000 machines, planning took seven seconds and "Do this next" about one. With the box ticked, they took up to 20 seconds and about two.

## For programmers

    stet prove    # proves the claims
    stet test     # runs the tests, some of them in Chromium

The code is in `site/src`.

| Where | What's there |
|-|-|
| `rules/` | The types and their claims. `safety.stet` states the four safety rules, and `cover.stet` the rule for restart lists. |
| `rules/plan.stet`, `rules/plan/` | The `Plan` type, and a part for each subject, such as canceling or shutdowns. |
| `planner/` | The searches for plans and restart lists, and the proved bound. Start at `planner.stet`. |
| `state.stet` | The job on show, and Undo. |
| `changes.stet`, `planning.stet` | The changes that a user can make, and planning in the background. |
| `store.stet`, `saving.stet` | When a tab may write to the browser's storage, and what a save holds. |
| `scene.stet`, `outlook.stet`, `standby.stet` | The rack's layout, the summary, and the standby hosts that both show. |
| `views/` | The screens. |

Each `.tests` file is named for its module or subject, and `first_job.tests` runs the job shown above. The shared helpers are in `helpers.tests`, `rules/samples.tests`, `planner/random_fleets.tests` and `planner/judging.tests`. Run `slow/two_windows.mjs` by hand to try a slowed second window and a killed browser.

The page uses Stet's look, data tables, dialogs, menus, tabs, toasts, tooltips, shortcuts, MultiSelect, uploads, icons and undo. It leaves out `extra/sortable`, since a step can only be sent to the top, and only if that's safe, and the rack's blocks are placed to scale. It leaves out `extra/panes`, since the page scrolls as a whole and its columns stack on a phone.
