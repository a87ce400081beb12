# Reviews

## 2027-01-08, of 9c3173f

I drove the built page in Chromium, and found three bugs. None passes an unsafe string or gives a wrong
swap verdict.

**What I tried.** On 24 generated books, 528 swap cards agreed with a separate model that tries every
wiring: pile, strings, drawing, figures, button, tally and total, sold and unsold. So did what 71 presses
of a card's button saved. These were right too: a voltage exactly at its limit, an edited product under an
installed job, double clicks and taps, odd numbers and text, a two-digit year, forms open in two tabs,
damaged backups, replacing the book and undoing that, the print styles, and a book of 3,000 jobs.

### Bugs, worst first

Each starts from the sample. To fill the storage, I wrote other keys to localStorage until it refused.

1. **After one failed save, a tab misses another tab's saves, and swaps a job that's installed.**
   - Input: in tab A, mark job 3 as sold. Open job 4 in tab B. Fill the storage, press "Add string" in A,
     which isn't saved, and free the storage again. In B, mark job 4 as installed, which is saved. In A,
     go to Swap and press job 4's "Swap this job".
   - Right: A shows job 4 as installed, or refuses the swap and says that another tab has changed the book.
     README says that a tab which has missed another's save refuses its next change, and SPEC that
     installed jobs keep their products.
   - Seen: A lists job 4 as "Awaiting stock", says "Swapped 1 job to the Mallee 455.", and lists it as
     "14 × Mallee 455", "Quoted". That isn't saved, though there's room, and nor was a string's new length
     in another run. With one tab, the next change saves once there's room. B's saved work is intact, but
     neither tab has the whole book. A's banner never mentions the other tab, and advises a backup, though
     A's book lacks B's installation.
2. **Back drops a typed length without a word.**
   - Input: from Jobs, open job 9. Change string 1's length from 14 to 12, and with the cursor still in
     the field, use the browser's Back.
   - Right: 12 is saved, or she's asked or told. README says that a length is saved when its field is
     left, and every dialog asks before Back loses its typing. Leaving by the "Jobs" link does save 12.
   - Seen: no question and no message. The list has "14 × Jarrah 475" and "Fails", and Forward shows 14.
     A reload drops a typed length in the same way.
3. **Settings gives the wrong unreadable book, if there have been two.**
   - Input: set localStorage's `stet-account/:unsent/book` to `{first`, reload, and switch a product's
     stock. Do the same with `{second`. In Settings, press "Download the unreadable book".
   - Right: the second can be downloaded. README says that an unreadable book can be, "even after it has
     been saved over", and the second holds the later work.
   - Seen: the file is `{first`. The second is still in the browser's storage, but no screen offers it.

### For the owner to decide

These are gaps that README names, or that follow from it. I tried each.

- **Should a swap that can't be saved be announced as done?** With the storage full, swapping job 4 to the
  Wattle 435 says "Swapped 1 job to the Wattle 435." The warning is at the top of the page, which was
  scrolled out of view at both 1280 and 390 pixels wide. A reload doesn't ask, and the swap is gone.
- **Should removing a face ask first?** "Remove, with its strings" on job 5's north roof takes 12 of its 23
  panels, with no question or message, and the job still "Passes". After a reload there's no Undo.
- **Should a job that was installed by mistake be copyable once its product is deleted?** A copy is the only
  remedy after a reload. But install job 9, and the Jarrah 475 can be deleted without a question. The copy
  is then refused, so the job has to be typed in again.
- **Is the swap screen still fast enough?** With one 100 kW quote on 12 faces and six inputs, and 20
  replacements, it froze for 44 seconds on opening, and 41 more after a different job was swapped. With 4
  replacements that was 3 seconds.
- **Two that you've already accepted still hold.** With the Mallee 455, unsold jobs 3 and 8 are "Fine" at
  137% of their inverters, with a warning. An installed job whose Voc is edited in the saved book opens
  with no warning.
