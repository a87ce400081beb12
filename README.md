# Rooftop Solar Job Book

An Australian solar installer's book of panels, inverters, customers and jobs. It checks every string
of panels for its coldest morning and its hottest afternoon, and when a product runs out, it shows
which quotes survive each possible replacement. It runs in the browser, with no server.

- **Products** has the datasheet figures, a switch for what's in stock, and how many of each are needed
  by the jobs that are sold and not installed, as they're wired now.
- **Jobs** has each site's temperatures, limits, roof faces and strings. Wire the strings by hand, or
  have them suggested. The roof is drawn to scale, the working is shown, and the sheet prints. A quote
  can be marked as sold, and its sheet then says how far the array is over or under that size.
- **Swap** tries a replacement on the jobs that you select, and sorts them into fine, needing
  different strings, and unworkable. It totals how many of the replacement the workable jobs would
  take. An unworkable job's card shows the nearest wiring, if there's one, and an unsold job can be
  swapped to that. Nothing changes until you swap a job.
- **Settings** has backups, and empties the sample book, whose products and people are invented.

The book is kept only in this browser, so download a backup now and then. Undo goes back up to 100
changes, until the page is reloaded or another tab changes the book. If a change can't be saved, every
screen says so, and the next change tries again. But once another tab has saved, a tab with unsaved
changes refuses every change, Undo and Redo until it's reloaded, which drops them. Its warning says so,
and its backup can still be downloaded, though that lacks the other tab's changes. A saved book that can't
be read can be downloaded in Settings, even after it has been saved over.

    stet run --watch                  # serves the page
    stet prove --thorough
    stet test --thorough --scripts    # some tests need Chromium
    stet release                      # writes site/dist

Serve site/dist at the top of a site, with index.html for unknown paths. The page is written in
Stet, whose pages are experimental, and it has been tried only in Chromium.

## What the owner has decided

- **An unworkable card that gives a nearest shows that wiring,** as one that needs different strings
  does, under its reasons. Of several wirings of that size, it's the one that a swap would choose. The job
  is still unworkable in its pile, the tallies, their order and the total, and the button for all the
  workable jobs leaves it alone.
- **"Swap to the nearest" gives one unsold job the replacement and the strings on its card,** however
  many panels it gains or loses, and whatever the leeway. It doesn't ask first, and one Undo takes it
  back. Its message gives the new count and size. If the swap can't be made, nothing changes, and the
  page says why.
- **"Swap to the nearest" never takes a sold job outside its margin.** A sold job's nearest is always
  outside it, so its card shows the wiring, with the button disabled, and says why. If the customer agrees
  to that size, widen the margin, or change the job on its sheet and mark it as sold again.
- **A sale records what the customer agreed to.** Any quote with strings can be sold, passing or not.
  The sale keeps the panel count, and the names and watts of the panel and inverter, and its size is the
  count times the panel's watts. Until the job is installed it can be cancelled, or replaced by marking
  the job as sold again. Nothing else changes it, and the job and its products stay editable. Installing
  keeps a sale but doesn't need one. A copy isn't sold, and nor is any job in an older book or backup.
- **A swap holds a sold job to three limits, and ignores the leeway for it.** The array is within the
  margin of the sold size, which is a whole percentage from 0 to 10, and at first 5. It's at most four
  thirds of the inverter's rating, or the ratio that it was sold at if that's higher. And no southerly
  face gains a panel. Watts are compared exactly, and a size that's exactly at a limit is allowed.
- **A sold job is fine if its present strings pass and keep those limits.** Otherwise it gets the
  passing wiring that keeps them and is nearest the sold size, or the smaller of two that are as near.
  If there's none it's unworkable, and its card gives the nearest size that passes and keeps every limit
  but the margin, or says why no size does.
- **Replacements are listed best first for the selected jobs:** in stock, then fewest unworkable, then
  fewest to restring, then by name. The screen opens on the best, unless its address names one, and
  stays on that one through swaps and changes to the selection, leeway or margin.
- **A swap never adds a panel to a face that looks south, south-east or south-west.** Such a face may
  keep or lose panels. An unsold job is unworkable only if no passing wiring keeps that rule and the
  leeway, and the nearest count on its card keeps the rule too. If an unworkable job's card blames the
  roof, the count or the margin, it names any such faces, and says that a swap adds no panels there.
  Wiring by hand and "Suggest strings" may use any face.
- **A job keeps the figures that are in the book when it's marked as installed,** whatever day is
  entered. So an edit or a swap between the real day and the marking goes into its record. The form
  names the panel, with its watts and Voc, and the inverter. While the day is before today, it warns
  that these are today's figures, to be checked against what was fitted.
- **An installed job can't be unlocked once Undo has gone.** One that was marked by mistake can only be
  copied to a new number and deleted.
- **Every sheet has the figures for a warranty claim,** on screen and on paper, including each face's
  width by its slope, the inverter's rated power and the panel's maximum system voltage. An installed
  job shows the ones that it keeps.
- **A product's form refuses a name that another panel or inverter has,** ignoring capitals and spaces
  at its ends. A book or backup that already has such a pair opens and works, and the two look alike in
  every list. Either one's form needs a new name before it saves.
- **The top of the MPPT range isn't checked, and an oversized array is only pointed out.** So a job can
  be "Fine" above that range, and an unsold one with an array that's over four thirds of its inverter's
  rating. Only a swap of a sold job limits the array.
- **The search is fast enough, since no job is over 100 kW.** The page freezes while it looks for
  strings. On four faces and six inputs that took 1 second for 227 panels, 3 for 303 and 9 for 757, and
  the swap screen does it for each replacement.
- **The Print button, page breaks and colours have no test,** so a change could break them unnoticed.

## Limits

The owner has accepted these:

- Removing a string or a face gives no message.
- A swap that can't be saved is still announced, with the warning at the top of the page.
- Settings offers only the first book that was set aside as unreadable.
- A job can't be copied once its product is deleted.
- Restoring an older backup can reuse a job number.
- A dozen faces and many replacements make the swap screen slow.

One more follows from reusing numbers. A form knows its record by number, so it can come to show a
different one if another tab replaces the book, or undoes an addition and makes another while this tab is
asleep. That can't happen to a newly added face, which gets a random number. It can to a product, a
customer, a copied job, and a face from the sample or an older book.

## The check

| A string's | is | and has to be |
|-|-|-|
| cold voltage | panels × Voc × (1 + coefficient × (coldest − 25 °C)) | within the site's, the inverter's and the panel's limits |
| hot voltage | the same for Vmp, at the hottest cell temperature | at least the inverter's lowest MPPT voltage |
| current | Isc × the safety factor | within its input's rating, with any strings in parallel |

It also needs a socket on that input, and room on its face. This is a design aid, and not a
certificate under AS/NZS 5033. It doesn't check cables, fuses, shading, the top of the MPPT range or
clipping. A new book's −5 °C, 75 °C, 600 V and × 1.25 are only starting values.

## The rules that it keeps

What's proved holds for every input, and is about the code in site/src/rules and wording.stet. All the
rules share three limits:

- **The screens are only tested.** That includes what they show, and that each button uses the proved
  code and saves its answer.
- **The search for strings isn't proved, so its answer is checked on every call.** It's proved that a
  wiring which fails that check is never offered or saved. That the search finds the best wiring, or finds
  one whenever there is one, is only tested.
- **No proof rules out a panic,** which is also how a failed check stops the search. The one exception is
  about overflow, under "Records".

Each of these is proved, except where it says otherwise.

Strings:

- **A string is never passed if its cold voltage exceeds a limit.** It passes exactly when it meets every
  rule in "The check" and matches any strings in parallel. Each fault is reported exactly when its rule is
  broken. A face's room is the largest grid of panels that fits on it.
- **The voltages and currents are exactly the formula's.** They're rounded toward their limits, so a
  rounded figure is past its limit exactly when the true one is.
- **The maximum panel count always rounds down.** That many panels or fewer are within every voltage
  limit, and one more isn't. The minimum rounds up.
- **Suggested strings never span roof faces.** Each lies on one face, fits there, passes, and shares no
  input with another face.

Swaps:

- **A swap changes one product and the strings, and leaves its job passing.** Nothing else in the job or
  the book changes. An unsold job's panel count stays within the leeway, unless it's swapped to the nearest.
- **A swap never leaves a sold job further from its sold size than the margin,** whatever swaps or edits
  came before. Nor does it take the array over four thirds of the inverter's rating, or over the ratio
  that was sold if that's higher.
- **A swap never adds a panel to a southerly face.**
- **A job is fine exactly when its present strings pass with the replacement, and keep any sale's limits.**
  It isn't called unworkable if the search found a wiring within its leeway, or within those limits.
- **A workable job is swapped with the strings that were offered,** if the book hasn't changed in between.
  Swapping all the workable jobs leaves an unworkable one as it was, even if it has a nearest.
- **"Swap to the nearest" saves exactly the strings that its card was given, and they pass.** It swaps a
  job that's unsold, has a nearest, and would still get the same card. Otherwise it changes nothing. It
  never changes a sold or installed job.

Records:

- **Installed jobs keep the product figures used at the time.** Once a job is installed, no edit or swap
  changes its figures, conditions, faces, strings or sale. They go only if the job is deleted, the book is
  replaced, or Undo takes back the installation.
- **A sale changes only when it's meant to:** when its job is marked as sold, the sale is cancelled, the
  job is deleted or the book is replaced, or one of those is undone or redone. So a copy isn't sold, and
  installing keeps a sale. An installed job can't be sold, or have its sale cancelled.
- **A job is removed only after a yes, or by Undo or Redo.** Deleting a job and replacing the book each
  need a yes, and no other change removes one. Products, customers, faces and strings are removed without
  asking.
- **No change gives two products one name,** though replacing the book, Undo and Redo can bring back a pair
  that a book had. A refused product leaves the book as it was. That a product with a free name is saved
  is only tested.
- **In any book that opens, a new job or customer never takes another's place, and its number can't
  overflow.** Nor can a sale's size, or the most that it allows on an inverter. That the rest of an edited
  book works is only tested, by changing each number in a backup.

These are only tested:

- That an unworkable job really is unworkable, that its card gives the right reason, and that its nearest
  is the best wiring. Two helpers are proved: the search is offered all that each input could take, and
  the one that picks a reason blames the voltages or the current only if no wiring could pass. The search
  is compared with trying every wiring, on generated roofs: up to three faces with three inputs of up to
  two sockets or two of up to eight, and up to five small faces with six inputs. So are a swap's verdict
  and nearest wiring, at every leeway, and a sold job's verdict, strings and nearest, at every margin.
  Larger roofs have examples.
- That "Mark installed" and "Mark sold" record the quote just as it stood, and that "Cancel sale" removes
  only the sale. The code that does each is proved, but the code between it and the button could alter
  that job unnoticed by a proof.
- That every selected job appears in a swap's results, the counts on each replacement, their order by
  name, the results' total, and what Products says is needed. Only the sort by stock and by those counts
  is proved.
- Saving, and the order of Undo's steps, including in two tabs at once. So it's only tested that no tab
  swaps or rewires a job that another has saved as installed: a tab that has missed another's save refuses
  its next change, or every change if it has unsaved ones.
- That pressing + or − again in the same spot changes only that string, and that a press after typing a
  length does both. That's tried in Chromium, with a mouse and an emulated touch screen, and not on a phone.
- All that the screens show and do, including which jobs and which replacement are selected, the wording,
  the drawings and backups.
- The printed sheet's words and figures, and that they fit the width of A4, under Chromium's print
  styles. Page breaks and colours were once tried by hand in a PDF from Chromium, which is light even
  on a dark device, though a test's `set_printing` stays dark.

A saved book or a backup is checked as it's read, for figures out of range, missing customers or
products, a panel with an inverter's id, and a sale of over ten million panels. A string whose face is
missing is let in, and fails. If a next number has been edited up to the largest that there is, new records
take the lowest that's free. Nothing can tell whether someone has edited a sale or an installed job's
figures in the file, and nothing limits how many records it has.

## What was decided where the brief is silent

- A string that's exactly at a limit passes.
- Strings in parallel need the same length and the same face, which is stricter than some makers are.
- A string has at most 99 panels, even if its voltage would allow more.
- A face belongs to a job, and is one rectangle. Its panels are all in portrait or all in landscape,
  20 mm apart, so a larger replacement may not fit.
- A swap keeps an unsold job's panel count, unless you let it gain or lose up to five, or swap it to the
  nearest. Of two counts that are as near, it takes the lower. Any swap may move panels to another of the
  job's faces that isn't southerly, or a string to another input. It moves as few panels as it can, and
  then prefers northerly faces, fewer strings, inputs that stay with their faces, and even lengths, in
  that order.
- If even the smallest wiring is too much for a sold job's inverter, its card gives that wiring's size as
  the reason. That isn't a nearest, so the card doesn't draw it, and has no button.
- A quote with no strings is left out of swaps, even if it was sold before they were removed. Such a
  job keeps its sale, and needs its inverter and no panels.
- Selling, selling again and cancelling don't ask first, since Undo takes each back. A job that was
  installed without a sale can't be sold afterwards.
- The margin is kept in the swap screen's address, as the leeway is. So it survives a reload and Back,
  and is 5% again when the screen is opened afresh. The address also comes to name the product and the
  replacement that the screen opened on, so a reload stays on both.
- Replacements that tie are in order of name, ignoring capitals, and with numbers by their value.
- A sheet's difference from its sale is worked out in watts and then rounded, so it can be 0.01 kW from
  the difference of the two printed sizes. One of under 5 W reads "less than 0.01 kW".
- A length that's typed is saved at Enter, when its field is left, or when the tab is hidden. Until then
  its string is "Unchecked", and so is the job's "String check", and Back, Forward, a reload and closing
  the tab all ask first, if it's a valid length. If the field is left with anything but a whole
  number from 1 to 99, the saved length comes back, with a message that gives that range.
- When a press saves a length, the pressed control stays at its spot on the screen, and the sheet scrolls
  around it as warnings come and go. So a new warning further up may be out of view. Where the sheet can't
  scroll far enough, it gets blank space above or below, until another such press or until it's left.
- If another tab removes a face, a product or a customer, its open form closes, with a message that stays
  until it's dismissed. One that another tab has only edited or renamed is still the form's own.
- An array's size is rounded up to a whole percent of its inverter's, except that one within four
  thirds never reads as over 133%.
- A job that fails can be marked as installed, after a warning, and goes on failing. An installed job's
  customer, address and notes stay editable.
- Emptying the book or loading the sample keeps the temperatures and limits that new jobs start with.
  Restoring a backup brings its own.
- An inverter has at most six inputs, since the search tries every way to share them out. A house
  takes no noticeable time, and trying 20 replacements on 100 quotes took about a second.

## Stet's parts

It uses the look, data_table, undo, dialog, toasts, menus, tooltips, combobox, icons and uploads'
file button. It leaves out tabs, since each screen has an address; sortable, since no list is ordered
by hand; and shortcuts, since the work is done in forms. Jobs are selected in a data_table and not a
MultiSelect, so that they're all in view.
