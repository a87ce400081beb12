# Reviews

## 2027-01-08, of 9c3173f

I drove the built page in Chromium, and found three bugs. None passes an unsafe string or gives a wrong
swap verdict.

**What I tried.** On 24 generated books, 528 swap cards agreed with a separate model that tries every
wiring: pile, strings, drawing, figures, button, tally and total, sold and unsold. So did what 71 presses
of a card's button saved. These were right too: a voltage exactly at its limit, an edited product under an
installed job, double clicks and taps, odd numbers and text, a two-digit year, forms open in two tabs,
damaged backups, replacing the book and undoing that, the print styles, and a book of 3,000 jobs.

### Bugs, worst first

Each starts from the sample. To fill the storage, I wrote other keys to localStorage until it refused.

1. **After one failed save, a tab misses another tab's saves, and swaps a job that's installed.**
   - Input: in tab A, mark job 3 as sold. Open job 4 in tab B. Fill the storage, press "Add string" in A,
     which isn't saved, and free the storage again. In B, mark job 4 as installed, which is saved. In A,
     go to Swap and press job 4's "Swap this job".
   - Right: A shows job 4 as installed, or refuses the swap and says that another tab has changed the book.
     README says that a tab which has missed another's save refuses its next change, and SPEC that
     installed jobs keep their products.
   - Seen: A lists job 4 as "Awaiting stock", says "Swapped 1 job to the Mallee 455.", and lists it as
     "14 × Mallee 455", "Quoted". That isn't saved, though there's room, and nor was a string's new length
     in another run. With one tab, the next change saves once there's room. B's saved work is intact, but
     neither tab has the whole book. A's banner never mentions the other tab, and advises a backup, though
     A's book lacks B's installation.
2. **Back drops a typed length without a word.**
   - Input: from Jobs, open job 9. Change string 1's length from 14 to 12, and with the cursor still in
     the field, use the browser's Back.
   - Right: 12 is saved, or she's asked or told. README says that a length is saved when its field is
     left, and every dialog asks before Back loses its typing. Leaving by the "Jobs" link does save 12.
   - Seen: no question and no message. The list has "14 × Jarrah 475" and "Fails", and Forward shows 14.
     A reload drops a typed length in the same way.
3. **Settings gives the wrong unreadable book, if there have been two.**
   - Input: set localStorage's `stet-account/:unsent/book` to `{first`, reload, and switch a product's
     stock. Do the same with `{second`. In Settings, press "Download the unreadable book".
   - Right: the second can be downloaded. README says that an unreadable book can be, "even after it has
     been saved over", and the second holds the later work.
   - Seen: the file is `{first`. The second is still in the browser's storage, but no screen offers it.

### For the owner to decide

These are gaps that README names, or that follow from it. I tried each.

- **Should a swap that can't be saved be announced as done?** With the storage full, swapping job 4 to the
  Wattle 435 says "Swapped 1 job to the Wattle 435." The warning is at the top of the page, which was
  scrolled out of view at both 1280 and 390 pixels wide. A reload doesn't ask, and the swap is gone.
- **Should removing a face ask first?** "Remove, with its strings" on job 5's north roof takes 12 of its 23
  panels, with no question or message, and the job still "Passes". After a reload there's no Undo.
- **Should a job that was installed by mistake be copyable once its product is deleted?** A copy is the only
  remedy after a reload. But install job 9, and the Jarrah 475 can be deleted without a question. The copy
  is then refused, so the job has to be typed in again.
- **Is the swap screen still fast enough?** With one 100 kW quote on 12 faces and six inputs, and 20
  replacements, it froze for 44 seconds on opening, and 41 more after a different job was swapped. With 4
  replacements that was 3 seconds.
- **Two that you've already accepted still hold.** With the Mallee 455, unsold jobs 3 and 8 are "Fine" at
  137% of their inverters, with a warning. An installed job whose Voc is edited in the saved book opens
  with no warning.

## 2027-01-08, second review, of 1f63d88

I drove the released page in Chromium, looking where the review above didn't, and found three more bugs.
None passes an unsafe string. The code hasn't changed since that review, and I didn't retry its findings.

**What I tried.** On 60 generated jobs, 180 answers from "Suggest strings" agreed with a separate model that
tries every wiring: the count, what was saved, and the sheet's voltages and current. These were right too:
numbers typed in Australian and German browsers, adding and removing an inverter's inputs, two tabs editing
those inputs, sorting and searching the jobs, shift-click and odd addresses on the swap screen, Back between
a job and its copy, a held Enter, blocked storage, killing the browser just after an installation, a backup
taken across the date line or re-saved with a byte-order mark, and 104 changes in a book of 1,500 jobs.

### Bugs, worst first

Each starts from the sample. The phone is Chromium's touch emulation, and not a real one.

1. **On a phone, tapping a string's + twice can delete the string.**
   - Input: at 390 × 844, open job 4. Set string 1 to 8 and press "Add string", which gives a second string
     of 8. Scroll so that both cards are in view. Tap string 2's +, and a second later tap the same spot.
   - Right: string 2 has 10 panels, and the job fails for lack of room. Tapping + twice is the ordinary way
     to add two panels, and shouldn't remove anything.
   - Seen: the first tap gives 9, and "Remove string 2" moves to where + was. The second deletes the string,
     with no question or message, and the job "Passes" with 8 panels, 3.52 kW. Undo brings it back, but not
     after a reload. Gaps of 0.6 and 1.5 seconds both did this, and at 0.35 the second tap did nothing.
   - It also happens at 360 and 412 pixels wide, and with two strings of 9 in parallel on job 7. At
     412 × 915, with + 740 pixels down the screen, two taps delete the only string of the untouched job 6.
2. **A face's form can remove a different face, which another tab has added.**
   - Input: open job 3 in two tabs. In A, edit the West roof and type 5 along the gutter. In B, remove the
     West roof, add a face "Garage" of 6 by 4 m, and press "Add string", which puts 10 panels on it. In A,
     press "Remove, with its strings".
   - Right: the Garage stays, and A closes the form or says that its face has gone. She opened the form for
     the West roof, and it never showed the Garage. Filling it in and pressing Save is refused, with a reason.
   - Seen: A's form has a blank name, and its button deletes the Garage and its 10 panels, with no message.
     B's Undo is disabled.
3. **After a length is typed, the next press can be ignored.**
   - Input: at 1280 × 900, open job 3. Type 9 as string 1's length, and without pressing Enter, click
     "Add string".
   - Right: 9 is saved and a string is added. On job 9, typing 12 and clicking that button does both.
   - Seen: 9 is saved, the page moves, and no string is added, with no message. Typing 12 there and clicking
     string 2's +, − or Remove is ignored too. So is a tap on string 2's + after typing 9 in string 1, on the
     phone and the two strings of bug 1.

### For the owner to decide

- **Should removing a string be announced?** README says that it doesn't ask, but nor is there a message.
  So after bug 1, nothing tells her that there's something to undo.
- **Should a job's number ever be used twice?** Download a backup, copy job 3 to get job 10, restore the
  backup, and copy job 4. That's job 10 too, so two customers' printed sheets can have one number.
