# Reviews

## 2027-01-08, at d866f5d

I read the code, and drove the built page in Chromium by mouse, touch and keyboard.

These were sound:
- 28 odd or damaged spreadsheets, which were each read or refused with a reason.
- A killed browser, a frozen tab, going Back to the page, and Undo's key behind a form.
- A held Enter and a double tap on "Mark done", which each tick off one step.
- About 1,500 random jobs, each through 12 ticks, cancels, pins, marks and changes of order. None had a panic, a plan that failed its check, a step whose wording changed when it was chosen, or a save that came back different.

### Bugs, worst first

**1. Work that can't be saved is lost without a word.**
- Input: have Chromium block sites from saving data, or fill the site's local storage. Import a fleet, press "Mark done", and reload. In a page test, that's `tab.set_storage_full(true)` and then `tab.click("Mark done")`.
- Right answer: the page says that the change wasn't saved. README.md says that it keeps the fleet, and her ticks are the only record of which machines have moved.
- What it did: it showed "1 of 72 done", with no notice of any kind. After the reload, the fleet and the tick were gone, and the earlier job or the example was back.

**2. A second tab that's only left open can take back finished steps.**
- Input: import 40 hosts of 512 GB and 64 cores, with ten machines of 8 GB and 1 core on each, in pairs of backups, and tick the box. Open the page in a second window, and don't touch that. In the first, press "Mark done" 20 times, half a second apart.
- Right answer: "20 of 352 done", with every tick there to undo. Nothing was done in the other tab.
- What it did: the idle tab saved older jobs over the newest. The tally went 10, 11, 9, 12 in one run, and 16, 17, 15, 19 in another, and in a third Undo was emptied. With mixed demands on the same hosts, it once went 14, 15, 14, 16, and 20 presses ended as "19 of 330 done" in both tabs, so a tick was lost for good.
- It depends on timing. The idle tab saved in 5 of 39 runs with fleets of this size, and three of those were while the computer was busy.

**3. The rack says "Can switch off" of a host that the next step moves a machine to.**
- Input: import this, at a fill limit of 100% with the box unticked.

      kind,name,memory_gb,cores,host,backups,flags
      host,north,80,16,,,keep
      host,south,64,16,,,keep
      host,relic,32,16,,,
      host,spare,64,16,,,
      machine,ledger,64,8,north,,
      machine,shop,48,4,south,,
      machine,batch,32,4,relic,,

- Right answer: spare isn't called ready until it has served as a stop. Step 1 is "Move shop from south to spare", and "Switch off spare" is step 6. If she takes the rack at its word, step 1 sends shop to a host that's off, and without spare the page finds no way to empty relic.
- What it did: spare reads "Can switch off" from the start. With spare marked "Switch off first" it reads the same, and "Do this next" on its shutdown answers "in step 1, spare would be off before shop moves there". 4 of the random jobs began like this.

**4. A large fleet with the box ticked takes nearly two minutes to reopen.**
- Input: 200 hosts of 512 GB and 64 cores, and 2,000 machines of 8 GB and 1 core, with machine n on host n mod 200. Each ten machines in a row all back each other up. Tick the box, let it plan, and reload. That's twice the machines that README.md has tried, but it sets no limit.
- Right answer: seconds, since the plan is saved already. Unticked, the same reload takes 10 s.
- What it did: the reload took 108 s, and one "Do this next" took 36 s. The import froze the page for 45 to 50 s before planning began, ticked or not. With backups only in pairs, the reload took 39 s.

**5. On a phone, a double tap on "Do this next" can leave the rack showing a later moment.**
- Input: the ticket's case 7, on a touch screen of 390 by 800. Scroll until the button of "Move warehouse-app-13 from rack-2 to rack-6" is 80 to 100 pixels from the top, and tap it twice.
- Right answer: the ticket says that a double click counts once, and that the rack goes back to now.
- What it did: the order was right, but the "Look ahead" slider had moved, and the rack showed "During step 37".

### Gaps that README.md names, for the owner to decide

- **Cover is easily missed just past five hosts and ten machines.** Take five empty, kept hosts of 64 GB, and a sixth with machines of 20, 20, 24, 22, 22, 20, 21, 24, 19, 20, 24, 20, 17, 18 and 29 GB. Each three in a row fill one host, but the chart says "No cover was found". It missed all ten such exact fits that I tried.
- **"Move ours now" is often refused.** In the first example, 4 of the 8 later moves can't go first. The page gives the reason, but not the fewest steps that would let the move go.
- **A column of her own that's headed `pinned` is ignored,** like `notes`. A machine with `yes` there is imported with no warning, and then moved.
- **An export and an import can strand a machine on a marked host.** In the tight squeeze, press "Mark done" and then "Can't move". The one step is "Move shop from relic to south". Export and import that, and there are no steps, so shop stays on relic.

## 2027-01-08, at 362a720

A second review of the same code, so the five bugs above still stand. I looked at edits in the middle of a job, the forms, the tables, and how good the plans are for larger fleets. Each bug below was seen in the built page in Chromium. I found no unsafe step, panic or lost save.

These were sound:
- About 4,500 random jobs of 4 to 24 hosts, through added hosts, removed and resized machines, marks, hosts switched back on, the box and replans. No plan failed its check, and every moment of each could be laid out.
- 28 imports of 12 to 200 hosts with up to 1,000 machines, ticked and not, some built from a known answer. Those reached it, and the slowest import took 27 s.
- Replacing a half-done job and getting it back by Undo, also while the new one was planning. A reload while planning, and planning offline.
- Double clicks on the menu's downloads, a chart's "Close" and a row's pencil, a held Enter on "Can't move", the backups field by keyboard, figures of 1000000 and huge exponents, and an export of names that look like formulas.

### Bugs, worst first

**1. Adding an empty host can swap the plan for one that leaves more hosts running.**
- Input: import hosts h1 to h12, of 64 GB and 32 cores, at 100% with the box unticked. Machines m1 to m24 need 1 core each, and go two to a host in order, so m1 and m2 are on h1. Their memory is:

      19 29 19 27 18 25 17 24 22 20 18 17 20 19 23 20 19 25 27 18 25 19 18 24

  The page switches off h1, h3, h5 and h8, and leaves 8 hosts running. Now add a host, spare, of 16 GB and 8 cores, which is too small for any machine.
- Right answer: 8 hosts still, by the same steps and "Switch off spare". They still work: put in a save, they show as "Switch off 5 of 13 hosts". An empty host that nothing needs can't be a reason to keep another one running.
- What it did: it dropped the plan with no notice, for one that switches off spare, h5, h6 and h11 and leaves 9 running. It said "No way was found to switch off more", just after showing a way. The new plan meets README.md's test of better, with as many shutdowns in fewer moves, only because spare is counted as one of them.
- It takes a tight fleet. It happened in 21 of 150 like this one, whose machines fill their hosts exactly, but in none of about 9,000 that were drawn at random. In one of the 4,500 jobs, which had the box ticked, the old plan was kept instead. The new host then "stays on for cover", though the rest were covered without it.

**2. The rack shows the same name for every host, if their names are of an ordinary length.**
- Input: ten hosts named `esxi-prod-lon-01` to `esxi-prod-lon-10`, in a window 1280 pixels wide. On a phone of 390 pixels, `esxi-prod-01` to `esxi-prod-10` are enough.
- Right answer: she can tell which host each shelf is, since the rack says which ones stay on and which can be switched off.
- What it did: the shelves all read "esxi-prod-lo…", or "esxi-pr…" on the phone. The names are still cut at 1920 pixels, and with "Show names" on. She has to point at or open each host to find out which it is.

**3. The Machines table's search finds rows that don't match, and misses ones that do.**
- Input: 120 machines named `vm-100` to `vm-219`, of 4 GB, with 1, 2 and 4 cores in turn, and one more of 1.5 GB. Search for `200`, and then for `1.5`.
- Right answer: vm-200 alone, as no other row shows 200. Then the machine of 1.5 GB, since figures are searched: `48` finds the first example's machines of 48 GB.
- What it did: `200` gave all 40 machines with 2 cores, with vm-200 on the second page. `1.5` gave "No results". In the first example, `800` finds nine machines, and none shows that number.

### Gaps, for the owner to decide

- **On a phone, a swipe to scroll the machine form can change the demand.** At 390 by 800, "Save" is off the screen and the processors' chart is at the bottom, where a thumb starts. In the first example, open web-1 and swipe up from there. The form doesn't scroll, and its demand at noon goes from 3.2 cores to 10. The form shows that, but if she swipes again and saves, it's kept.
- **Undo can't take back "Replan from here".** README.md doesn't say that it can. Mark a step done, replan until it says "Found a better plan", and press Undo to get the printed steps back. They come back, but the tick goes too, so the page has a machine on a host that it has left.
