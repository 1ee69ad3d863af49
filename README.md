# Server Consolidation Planner

A web page that packs virtual machines onto fewer hosts, and finds an order of moves that never overloads one. It runs in the browser, keeps your fleet there even through a crash, and has no server. It's written in Stet, whose pages are experimental.

    stet run --watch    # serves the page, and needs Node 22.15 or later
    stet prove          # proves the claims
    stet test           # runs the tests, some of them in Chromium

## Using it

The page opens on an example. Press **Play the plan** to watch it, or click a step to see the hosts at that moment.

1. Enter your **Hosts** and **Machines**, or import a spreadsheet from the **Fleet** menu. Demand can be one number, a peak with a shape such as `6 office`, 24 hourly numbers, or a drawing.
2. Click a machine to pin it. **Show names** lists each host's machines by their whole names, which pin them too. You can also keep a host running, have one switched off first, leave headroom with a fill limit, or ask to survive the loss of any one host. Each change plans again from where the machines are now.
3. Do the steps in order, and mark each one done. If a move fails, **Can't move** pins that machine and finds another way. **Replan from here** searches afresh, and Undo takes back a tick, an edit or a change of order.

**Do this next** takes a later step to the top of those that are left, and the others keep their order. It adds, drops, starts and finishes nothing, and the page doesn't plan again. The rack goes back to now, and the step comes into view. The order is saved, and lasts as any plan does. The button can't be pressed while the page is planning.

**A step can't jump the queue if that would break a rule.** The page then says why, and changes nothing. That's so if a move is under way, if the step's machine has an earlier move to make, if the step or one that it passes couldn't then be taken, or if the box for cover is ticked and a shutdown would be left without cover.

A plan that still works is replaced only by one that takes more machines on from temporary stops on marked hosts, empties more of the hosts that you asked for, empties more hosts, or takes fewer moves. **Adding a host, or switching one back on, never costs you a better plan that still works:** the new one is at least as good as the old steps followed by switching that host off, if the rules and the box allow those. If a fleet can't shrink, the page suggests fewer pins, fewer kept hosts, a higher fill limit or unticking the box for cover, naming only those that apply. A host's name opens a chart of its day, with a slider for each hour's figures.

**A figure may have any number of decimals. Demand is rounded up, and capacity down, to the hundredth.** So a machine of 0.125 GB counts as 0.13, and a host of 255.875 GB as 255.87. A host that such figures fill to the brim may then be refused as overloaded. Once rounded, a figure can be at most 1000000, and a capacity has to be at least 0.01. A figure that's refused gets its reason, and the shape buttons and the chart leave it as it is.

**A host that's marked "Switch off first" is never a machine's last stop,** even if fewer hosts are then switched off. It may be a temporary stop, and a move to it that's under way can be finished. Any other plan that would fill it is replaced, when you mark the host or when a saved job opens. The page names a marked host that it couldn't empty. When the steps switch off no host, but take a machine on from the temporary stop that it's at or moving to on a marked host, the summary says that this is their purpose, and names the host.

**Each shelf shows its host's whole name,** on several lines if it needs them. A name of over 64 characters keeps just its first and last 32.

**An empty host that the plan will switch off reads "Needed as a stop"** in place of "Can switch off", while a step after the moment on show moves a machine to it.

**A move that's under way stays the first step, even if the plan then undoes it.** Canceling is your choice, and the step says "Canceling this move would save moving shop back." It says so exactly when that machine's next move returns it to the host that it's leaving, and all the other steps could still be taken in order without those two, with cover if the box is ticked. **Cancel move** then leaves the plan less those two moves, or a better one.

**An import is refused if it would lose a wish:** if a host's row has anything in its host or backups cell, if a column with no heading has anything in it, or if a host has both `keep` and `retire`. The page gives the line and says what's wrong there, and a refused file changes nothing. Cells of only spaces are empty, columns with headings of your own, such as `notes`, are ignored, and `off` goes with either flag.

**An export keeps the settings,** in two last rows such as `setting,survive_host_loss,,,,,yes` and `setting,fill_limit,,,,,80%`. An import takes those rows anywhere after the headings, and one Undo brings back the old fleet and the old settings. The first is `yes` or `no`. The limit has to be one that the page offers, written as `80`, `80%`, `80 %` or `80.00%`. Any other value, an unknown setting, a setting given twice, or anything in the row's other four cells is refused, and so is a file with no hosts or machines. A file without one of the rows takes the page's setting, which the import dialog gives beforehand.

An export begins with a byte-order mark, so that a spreadsheet program can tell how its accents are written. **Such a program may change a name like `007`,** which the export leaves as it is, into a number or a date. Check the names before you save the file there.

## Saving

**If a change can't be saved,** because the browser's storage is full or blocked, every screen warns you until the job on show has been saved. Each later change tries again. Meanwhile the page works as usual, and the Fleet menu can export the fleet and download the steps. A tab that's warning you keeps its own job, and doesn't follow the others. If one of them saves meanwhile, that's what a reload brings back, and the warning stays until then. Recovery after a crash needs room for a second copy of the job, and there's no warning if only that copy doesn't fit.

**A tab saves only what you do in it.** One that's just left open follows the others, and never replaces their job or empties their Undo, however far behind it is. So a job that was closed while it was being planned is planned again each time that it opens, until you change something.

If you make a change in a tab that hasn't yet shown what you did in another, it catches up instead, and asks you to try again. **Changes that you make in two tabs at the same instant can still clash,** since a browser has no lock on its storage, and a busy one can be slow to pass a save along. The later one then replaces the other, ticks included. A better plan from "Replan from here" counts as a change at the moment when it's found.

## If a host fails

A running host is **covered** when it has a **restart list**: another running host for each of its unpinned machines, such that, with all of them restarted and nothing else moved, no host exceeds its capacity in any hour and no backups share a host. The fill limit doesn't apply, and a host marked "Switch off first" may be used. A pinned machine stays down with its host. A moving machine counts against both hosts, and if the one that it's leaving fails, it restarts on the other.

The summary always says whether any one host can fail after the plan, or now if no steps are left, and warns of pinned machines that would stay down. A running host's chart has its list for the moment on show, and the downloaded steps end with the list of each host that the plan leaves running.

**With up to five hosts and ten machines, a list is found whenever there is one. Beyond that it may be missed,** so "No cover was found" doesn't mean that there's none.

**Survive the loss of any one host** is unticked on a first visit and in old saves. A change to it is saved, plans again, and can be undone. When it's ticked:

- Every running host is covered right after each "Switch off" step, and at the end of a plan that has one. Between moves, cover isn't promised. Steps that no longer meet this are replaced.
- The planner may move machines between hosts that stay, or put off a shutdown. If nothing can be switched off, it makes no moves merely for cover. It still finishes a move under way, and sends on a stranded machine.
- An empty host that stays on for cover is "Standby", and the summary says why. "Can switch off" shows only when doing so would leave the rest covered.
- Lack of cover never refuses an import or an edit.

## Where the brief was silent

The owner has confirmed these.

- **A fleet that breaks a rule already is refused,** and the page says which host, hour or pair is at fault. It doesn't plan a way out of an overload, since the first move would start on a host that's over capacity.
- **Hourly demand is one day that repeats,** and each step has to fit in all 24 hours. So a step is safe at any time, but a move that would fit only at night isn't proposed.
- **A temporary stop on a marked host stays temporary,** even if a pin or an edit spoils the plan, and even if leaving the machine there would save a move or a host. It stays there only while it's pinned, or no room is found for it.
- **The planner never switches a host on.**
- **A form's typing is lost** on Escape, on a reload, or when another tab has overtaken it.
- **A save with two moves under way isn't read.**
- **A save that was altered by hand isn't checked for repeated names.** If it has a fill limit that the page doesn't offer, its export can't be imported.
- **Machines move one at a time,** and a move that's under way is always the next step. Saved steps that put it off are planned again.
- **A spreadsheet keeps a move that's under way,** as `south; moving to relic` in the machine's host cell. It doesn't keep the steps, or which stops are temporary.
- **A save that can't be read is left as it is** until you change something. Meanwhile the page says so, and shows an example.
- **A form is refused if another tab has changed its machine or host since it was opened,** as saving it would undo that change. Steps that were taken meanwhile don't count.
- **Names that differ only in case, spacing, invisible characters or how an accent was typed are the same name.**
- **Backups are mutual, and don't chain.** If A backs up B and B backs up C, then A and C may share a host.
- **The fill limit applies to the host that a machine moves to.** One that's fuller already may stay so.
- **Steps that only clear a temporary stop don't change the headline.** The sentence under it names only a stop that a machine is at or moving to.
- **The sample spreadsheet has no setting rows,** and an older version of the page refuses an export with a setting that it doesn't know.
- **If the host that a machine is moving to fails, the machine keeps running where it is,** and that host's list says so.
- **An empty host is also "Standby" while its shutdown is put off,** and when some other host has no cover even with it running. A kept one is still "Kept running".
- **The box belongs to the fleet, as the fill limit does,** so "Start empty" and the examples untick it.
- **`yes` and `no` may be written in capitals,** as a spreadsheet's other words may.
- **The summary's wording about standby hosts, uncovered hosts and marked hosts stays as it is,** and so does "Show names".
- **Every later step has "Do this next", even one that can't go first.** Pressing it gives the reason. The page doesn't bring along the steps that it depends on, or look for another plan.
- **A machine's second move can't go before its first,** even where there's room, since it would then leave from another host and end up somewhere else.
- **Choosing a step in one tab empties another tab's Undo,** as a tick or an edit does.

## The rules, and what's proved

These are proved of every fleet that the page can hold, whether it was typed, imported, restored or reached by a step. They're stated in `site/src/rules/safety.stet`.

- No host is asked for more memory or processors than it has, in any hour. A moving machine counts in full against both of its hosts.
- Machines that back each other up never share a host, even during a move.
- A host that's marked as switched off has no machine on it or moving to it.
- At most one machine is moving, and it isn't pinned.

The rules below are proved too, as far as each one says. The proofs stop at the rules: that each button calls the right one, and that the page shows its answer, is only tested.

### Steps and plans

- A step is refused exactly when it would break one of those rules, pass the fill limit, move a pinned machine or stop a kept host, or when it makes no sense, as with a move to where the machine is.
- A move changes only where its machine is, and a shutdown only switches off its host. So no plan adds or loses a machine or a host, or changes a name, a demand, a capacity, a pin, a backup, a mark, the fill limit or the box.
- No plan leaves a host above the fill limit in any hour, unless it was at least that full to begin with, counting a move under way as done.
- No plan sends a machine to stay on a host marked "Switch off first", apart from a move that's already under way. So whatever is on such a host at the end was on it, or moving to it, at the start.
- A move that's under way is the first step of every plan, including after an edit, a search or a reload.
- Every step of a plan can be taken in its turn. The search for a plan isn't proved. Its answer is checked on every call, by replaying it under the rules, and isn't used if it fails.
- "Do this next" puts the chosen step first and keeps the others in order. It adds and drops no step, changes no finished one, changes nothing in the fleet, and asks for no new plan. Each machine still ends on the same host. That each step reads as it did is only tested.
- "Do this next" is refused, and changes nothing, exactly when the step's machine has an earlier move, or the new order would break one of the rules here or under Cover. The reason that it gives is only tested.
- Canceling a move as the page advises drops that move and its return, and keeps every other step in order. Those steps leave each machine on the host where the longer plan would have.
- Any other cancel, or an edit, keeps the steps if they still work, and the search replaces them only with better ones. What makes steps better is, in this order: more machines taken on from temporary stops on marked hosts, more marked hosts switched off, more hosts in all, and fewer moves. Knowing which machines are at such a stop is only tested.
- If the steps that were kept could be followed by switching off a host, such as one that you've just added or switched back on, the search's answer is at least as good as that longer plan. That this answer then passes its check is only tested. With the box ticked, the old steps are kept only if the page still finds their restart lists with that host running.

### Cover

The rule is stated in `site/src/rules/cover.stet`.

- A restart list has just its host's unpinned machines, each on another running host, and a moving one on the host that it's going to. It overloads no host in any hour, and puts no backups together. The search for a list is proved only to finish without a panic. Its answer is checked on every call, and isn't used if it fails. It can miss a list, and the rules below then treat that host as having no cover.
- With the box ticked, the page finds such a list for every running host right after each "Switch off" step of a plan, and at the end of a plan that has one. That includes a plan that's kept after an edit, a cancel or a reload, and one whose order you've changed. So while the box is ticked, "Mark done" switches a host off only if each host left running has a list.
- The summary's note on cover says that any one host can fail exactly when the page finds a list for each host that the plan leaves running. Pinned machines would still stay down. That the note is always there, the hosts that it names, its warning about pins, and the wording of the lists in the chart and the download are only tested.
- Lack of cover refuses no edit.

### What the page says

- Each worded step has the names of its machine, the host that it's on when its turn comes, and the host that it goes to, or else of the host to switch off. It's a "temporary stop" just when that machine moves again later. Making a numbered sentence of those parts is only tested.
- Ticking off a step carries out the first one and no other, and changes no step's wording or place in the list. Starting or canceling a move changes nothing in the fleet but where the first step's machine is moving to.
- If the page says "No plan could switch off more" or "Every running host is needed", then no steps that the rules allow would leave fewer hosts running, even after canceling a move that's under way. Another plan might still take fewer moves, or switch off more of the hosts that you marked. The proof takes the pins, the kept hosts, the fill limit and the box as given, and doesn't consider switching a host back on. It holds even of plans whose restart lists the page would miss. That the page does say so when it could is only tested.
- There's advice to cancel exactly when the moving machine's next move returns it to the host that it's leaving, and the rules and the box allow all the other steps, in order, once the move is canceled. Its wording, and showing it beside the step, are only tested.
- A host's status is "Can switch off" only when it's empty, no step after the moment on show moves a machine to it, and, with the box ticked, switching it off would leave the rest covered. It's "Needed as a stop" only when such a step does. That either one shows when it should is only tested, as is "Standby".

### Edits and saves

- Adding, changing, pinning or removing a machine or a host does just that. Every other machine and host stays as it was, as do the backups among the others, the fill limit and the box. A machine's backups become just those that were chosen and still exist.
- Such an edit is refused exactly when it would break one of the four rules, when its name is blank, taken or has a semicolon, when what it changes has been removed, when a form pins a moving machine or puts it elsewhere, or when a host to remove isn't empty. "Can't move" is never refused. Which names count as blank, or as the same, is only tested. So are a form's own refusals: of a figure that it can't read, a backup that's typed but not picked, or a change that another tab has overtaken.
- Any job that's saved is restored as it was, with the box ticked or not. Restoring always finishes, and never panics. Writing the job as JSON and reading that back is only tested. That the browser keeps your latest change, or that the page warns you, is only tested.
- Rounding never makes a demand smaller, or a capacity larger, than the number that was read, and changes it by less than a hundredth. Finding that number's digits and decimal point in the text is only tested, as is making a day out of such numbers.

## What's only tested

- **That the search finds a good plan.** It's a heuristic, and may miss a host or take more moves than it needs. It's compared with an exhaustive search on 600 small random fleets: 200 plain, 200 with marked hosts, and 200 with a host off and a move under way. On all but one, it empties as many hosts in as few moves. It's also tried on up to 200 hosts and 1,000 machines. In Chromium, 40 hosts with 400 machines took a second or two, and 100 with 1,000 took seven.
- **That it finds a good plan with the box ticked.** On 200 more small fleets, it switches off as many hosts in as few moves as an exhaustive search, though it can miss a plan that needs a long rearrangement. Planning 100 hosts with 1,000 machines took up to 20 seconds in Chromium.
- **That a restart list is found whenever there is one,** with up to five hosts and ten machines. It's compared with an exhaustive search on 300 crowded fleets of that size, and tried on 100 where the machines have to fill the other hosts exactly.
- **How often the page can tell that no plan is better.** Its lower bound is exact on 498 of the 600 fleets, and on 130 of the 200 with the box ticked. On the rest, it says only that no way was found.
- **That replanning doesn't leave a machine at its temporary stop on a marked host.** It's tried at every moment of 1,000 small random jobs, and in 15 more after each pin, removal or kept host that could spoil the plan.
- **That a chosen order lasts** through a reload, an edit, a replan and another tab's Undo, and that the step comes into view. Choosing is also compared with a slow model, at each later place in the steps of 300 small random jobs. With 100 hosts and 1,000 machines, a press took about a second in Chromium, or under two with the box ticked.
- **That a tab that's left alone saves nothing, and catches up.** It's tried in ten random sessions, where the tab hears of each save late or never. `slow/two_windows.mjs`, which is run by hand, ticks off 40 steps of a large job beside a slowed window in Chromium, and then kills the browser.
- **That the page opens again as you left it, unless it was warning you.** It's tried after each change in six random sessions, as storage fills and empties.
- **That the shelves show their names and statuses,** with nothing cut or overlapping and the blocks to scale. It's measured in Chromium, with names in several scripts, at widths from 390 pixels.
- **That exporting and importing gives back the same fleet and settings,** whatever settings the page has. It's tried on generated fleets. That an import loses no wish is tried with each flag in each cell of a small file.
- **All that goes into the rules and comes out of them:** which rule each button calls, reading forms, reading and writing spreadsheets, refusing a form that another tab has overtaken, the browser's storage and its recovery after a crash, Undo, the rest of the summary, and the figures and drawings.

## The code

In `site/src`, `rules/` has the types and their claims, `planner/` has the searches for plans and restart lists and the proved lower bound, `state.stet` has the job in progress, and `views/` has the screens.

The page uses Stet's look, data tables, dialogs, menus, tabs, toasts, tooltips, shortcuts, MultiSelect, uploads, icons and undo. It leaves out `extra/sortable`, since a step can only be sent to the top, and only if that's safe, and the rack's blocks are placed to scale, and `extra/panes`, since the page scrolls as a whole and its columns stack on a phone.
