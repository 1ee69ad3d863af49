# Reviews

## 2027-01-08, at d866f5d

I read the code, and drove the built page in Chromium by mouse, touch and keyboard.

These were sound:
- 28 odd or damaged spreadsheets, which were each read or refused with a reason.
- A killed browser, a frozen tab, going Back to the page, and Undo's key behind a form.
- A held Enter and a double tap on "Mark done", which each tick off one step.
- About 1,500 random jobs, each through 12 ticks, cancels, pins, marks and changes of order. None had a panic, a plan that failed its check, a step whose wording changed when it was chosen, or a save that came back different.

### Bugs, worst first

**1. Work that can't be saved is lost without a word.**
- Input: have Chromium block sites from saving data, or fill the site's local storage. Import a fleet, press "Mark done", and reload. In a page test, that's `tab.set_storage_full(true)` and then `tab.click("Mark done")`.
- Right answer: the page says that the change wasn't saved. README.md says that it keeps the fleet, and her ticks are the only record of which machines have moved.
- What it did: it showed "1 of 72 done", with no notice of any kind. After the reload, the fleet and the tick were gone, and the earlier job or the example was back.

**2. A second tab that's only left open can take back finished steps.**
- Input: import 40 hosts of 512 GB and 64 cores, with ten machines of 8 GB and 1 core on each, in pairs of backups, and tick the box. Open the page in a second window, and don't touch that. In the first, press "Mark done" 20 times, half a second apart.
- Right answer: "20 of 352 done", with every tick there to undo. Nothing was done in the other tab.
- What it did: the idle tab saved older jobs over the newest. The tally went 10, 11, 9, 12 in one run, and 16, 17, 15, 19 in another, and in a third Undo was emptied. With mixed demands on the same hosts, it once went 14, 15, 14, 16, and 20 presses ended as "19 of 330 done" in both tabs, so a tick was lost for good.
- It depends on timing. The idle tab saved in 5 of 39 runs with fleets of this size, and three of those were while the computer was busy.

**3. The rack says "Can switch off" of a host that the next step moves a machine to.**
- Input: import this, at a fill limit of 100% with the box unticked.

      kind,name,memory_gb,cores,host,backups,flags
      host,north,80,16,,,keep
      host,south,64,16,,,keep
      host,relic,32,16,,,
      host,spare,64,16,,,
      machine,ledger,64,8,north,,
      machine,shop,48,4,south,,
      machine,batch,32,4,relic,,

- Right answer: spare isn't called ready until it has served as a stop. Step 1 is "Move shop from south to spare", and "Switch off spare" is step 6. If she takes the rack at its word, step 1 sends shop to a host that's off, and without spare the page finds no way to empty relic.
- What it did: spare reads "Can switch off" from the start. With spare marked "Switch off first" it reads the same, and "Do this next" on its shutdown answers "in step 1, spare would be off before shop moves there". 4 of the random jobs began like this.

**4. A large fleet with the box ticked takes nearly two minutes to reopen.**
- Input: 200 hosts of 512 GB and 64 cores, and 2,000 machines of 8 GB and 1 core, with machine n on host n mod 200. Each ten machines in a row all back each other up. Tick the box, let it plan, and reload. That's twice the machines that README.md has tried, but it sets no limit.
- Right answer: seconds, since the plan is saved already. Unticked, the same reload takes 10 s.
- What it did: the reload took 108 s, and one "Do this next" took 36 s. The import froze the page for 45 to 50 s before planning began, ticked or not. With backups only in pairs, the reload took 39 s.

**5. On a phone, a double tap on "Do this next" can leave the rack showing a later moment.**
- Input: the ticket's case 7, on a touch screen of 390 by 800. Scroll until the button of "Move warehouse-app-13 from rack-2 to rack-6" is 80 to 100 pixels from the top, and tap it twice.
- Right answer: the ticket says that a double click counts once, and that the rack goes back to now.
- What it did: the order was right, but the "Look ahead" slider had moved, and the rack showed "During step 37".

### Gaps that README.md names, for the owner to decide

- **Cover is easily missed just past five hosts and ten machines.** Take five empty, kept hosts of 64 GB, and a sixth with machines of 20, 20, 24, 22, 22, 20, 21, 24, 19, 20, 24, 20, 17, 18 and 29 GB. Each three in a row fill one host, but the chart says "No cover was found". It missed all ten such exact fits that I tried.
- **"Move ours now" is often refused.** In the first example, 4 of the 8 later moves can't go first. The page gives the reason, but not the fewest steps that would let the move go.
- **A column of her own that's headed `pinned` is ignored,** like `notes`. A machine with `yes` there is imported with no warning, and then moved.
- **An export and an import can strand a machine on a marked host.** In the tight squeeze, press "Mark done" and then "Can't move". The one step is "Move shop from relic to south". Export and import that, and there are no steps, so shop stays on relic.
