# Rooftop Solar Job Book

This web page keeps an Australian solar installer's panels, inverters, customers and jobs. It checks
each job's wiring for the coldest morning and the hottest afternoon. When a product runs out, it shows
which quotes survive each possible replacement. It runs in the browser, with no server. It's a design
aid, and not a certificate under AS/NZS 5033.

- A *string* is a chain of panels. Their voltages add up, and rise in the cold, so a string that's too
  long can damage the inverter.
- An *input* is the part of an inverter that a string plugs into, also called an MPPT. It has a current
  rating and one or more sockets. Strings that share an input are *in parallel*.
- A *face* is one flat part of a job's roof. Every string lies on one face.
- A job is a *quote* until it's marked as installed, and its *array* is all of its panels.

## Start it, and swap a panel

Run `stet run --watch` in this folder, and open http://127.0.0.1:8080. A first visit shows a sample
book, whose products and people are invented.

1. The Jobs screen says "Banksia 440 is out of stock". Press "See which survive a swap".
2. Under "Replace it with", press "Wattle 435". Of the six quotes, 2 are fine, 3 need different strings
   and 1 is unworkable.
3. Find job 4, which is Pat O'Brien's. Its string of 14 would be over the inverter's 600 V limit in the
   cold, so its card reads "14 (A) → 7 (A) + 7 (B)". That's two strings of 7, on inputs A and B.
4. Press "Swap this job" on that card. Nothing has changed until now, and Undo takes it back.
5. Go to Jobs, and open Pat O'Brien's job. Its sheet has the two strings, and both pass.

To start your own book, empty the sample in Settings, and copy your datasheets' figures into Products,
where you also mark what's in stock. Then add a job, with its site's temperatures, limits and faces. Wire
its strings by hand, or press "Suggest strings". Its sheet draws the roof to scale, shows the working,
and prints. The book is kept only in this browser, so download a backup from Settings now and then.

## What is proved, and what is only tested

It's proved, for every input, that the check passes exactly the strings that meet its rules, that a swap
leaves a job passing and within its limits, and that no edit or swap alters an installed job's figures or
a sale. In the rules below, **a sentence in bold is proved,** and the rest is at most tested. The proofs
are about the code in site/src/rules and wording.stet, and they have these gaps:

- The screens are only tested. That includes what they show, count and select, and that each button uses
  the proved code and saves its answer. So it's only tested that "Mark installed" and "Mark sold" record
  the quote just as it stood, and that "Cancel sale" removes only the sale.
- Saving, backups, the order of Undo's steps and the guards against other tabs are only tested.
- The search for strings isn't proved, so its answer is checked on every call. It's proved that a wiring
  which fails that check is never offered or saved, that the search is offered all that each input could
  take, and that the voltages or the current are blamed only if no wiring could pass.
- It's only tested that the search finds the best wiring whenever there is one, and so that an unworkable
  job really is unworkable, for the reason on its card. The search and the verdicts are compared with
  trying every wiring, at every leeway and margin. The generated roofs have up to three faces with three
  inputs of up to two sockets or two of up to eight, or up to five small faces with six inputs. Larger
  roofs have examples.
- No proof rules out a panic, which is also how a failed check stops the search. The one exception is
  about overflow, under "Saving, Undo and backups".

The page has been tried only in Chromium, with a mouse and an emulated touch screen, and not on a phone.
The printed sheet's words and figures are tested, and so is their fit to the width of A4. The Print
button, page breaks and colours have no test. A sheet prints light even on a dark device, though a test's
`set_printing` stays dark.

## The rules that must always hold

- **A string is never passed if its cold voltage exceeds a limit.**
- **The maximum panel count always rounds down. That many panels or fewer are within every voltage limit,
  and one more isn't. The minimum rounds up.**
- **Suggested strings never span roof faces. Each lies on one face, fits there, passes, and shares no
  input with another face.**
- **Installed jobs keep the product figures used at the time. No edit or swap changes their figures,
  conditions, faces, strings or sales. These go only if the job is deleted, the book is replaced, or Undo
  takes back the installation.**
- **A job is removed only by Undo or Redo, or after a yes to deleting it or to replacing the book.**

The bold rules in the sections below must always hold too.

## Checking a string

| A string's | is | and has to be |
|-|-|-|
| cold voltage | panels × Voc × (1 + coefficient × (coldest − 25 °C)) | within the site's, the inverter's and the panel's limits |
| hot voltage | the same for Vmp, at the hottest cell temperature | at least the inverter's lowest MPPT voltage |
| current | Isc × the safety factor | within its input's rating, with any strings in parallel |

- **A string passes exactly when it meets that table, has a socket on its input and room on its face, and
  has the same length and face as any strings in parallel. One that's exactly at a limit passes. Each fault
  is reported exactly when its rule is broken.** The rule for parallel strings is stricter than some
  makers' rules.
- **The voltages and currents are exactly the formula's. They're rounded toward their limits, so a rounded
  figure is past its limit exactly when the true one is.**
- **A face's room is the largest grid of panels that fits on it.** A face is one rectangle, and its panels
  are all in portrait or all in landscape, 20 mm apart. So a larger replacement may not fit.
- A string has at most 99 panels, even if its voltage would allow more, and an inverter has at most six
  inputs.
- Cables, fuses, shading, clipping and the top of the MPPT range aren't checked, so a job can pass, or be
  "Fine", above that range.
- An array that's over four thirds of its inverter's rating is pointed out, but still passes, so an
  unsold job with one can be "Fine". The percentage is rounded up, except that an array within four thirds
  never reads as over 133%.
- A new book's −5 °C, 75 °C, 600 V and × 1.25 are only starting values.

## Swapping a product

A swap sorts the selected quotes into fine, needing different strings, and unworkable. The first two are
*workable*, and the screen totals how many of the replacement they would take. A quote with no strings is
left out, even if it's sold.

- **A swap changes one product and the strings, and leaves its job passing. Nothing else in the job or
  the book changes.**
- **A job is fine exactly when its present strings pass with the replacement, and keep any sale's limits.
  It isn't called unworkable if the search found a wiring of an allowed size.**
- **A workable job is swapped with the strings that were offered, if the book hasn't changed in between.
  Swapping all the workable jobs leaves the unworkable ones as they were.**
- **A swap never adds a panel to a face that looks south, south-east or south-west.** Such a face may keep
  or lose panels. An unworkable card that blames the roof, the count or the margin names these faces, and
  says that a swap adds no panels there. Wiring by hand and "Suggest strings" may use any face.
- A swap may move panels between faces, and strings between inputs. Among wirings of one size, it moves as
  few panels as it can, and then prefers northerly faces, fewer strings, inputs that stay with their faces,
  and even lengths, in that order.
- Replacements are listed best first for the selected jobs. **Those in stock come first, then those with
  the fewest unworkable, and then the fewest to restring.** Counting those is only tested. Ties go by
  name, ignoring capitals, and with numbers by their value.
- The screen opens on the best replacement, unless its address names one, and stays on that one through
  swaps and changes to the selection or settings. The address keeps the product, the replacement, the
  selection and the settings, so they survive a reload and Back. The settings start over when the screen
  is opened afresh.

### The size that a job may become

- **An unsold job's panel count stays within the *leeway*, unless it's swapped to the nearest.** The
  leeway is from 0 to 5 panels, and at first 0.
- **A swap never leaves a sold job further from its sold size than the *margin*, whatever swaps or edits
  came before. Nor does it take the array over four thirds of the inverter's rating, or over the ratio that
  was sold if that's higher.** The margin is a whole percentage from 0 to 10, and at first 5. The leeway is
  ignored, watts are compared exactly, and a size that's exactly at a limit is allowed.
- A job that isn't fine gets the passing wiring within its limits that's closest to its panel count, or to
  its sold size if it has one. Of two sizes that are as close, it gets the smaller. If there's no such
  wiring, it's unworkable.

### The nearest wiring

- An unworkable job's *nearest* is the wiring that a swap would choose, but for the leeway or the margin.
  Its card shows that under the reasons, and the job still counts as unworkable everywhere.
- A job with no nearest has no button, and its card says why no size will do. If even the smallest wiring
  is too much for a sold job's inverter, the card gives that size as the reason, and doesn't draw it.
- **"Swap to the nearest" saves exactly the strings that its card was given, and they pass. It swaps a job
  that's unsold, has a nearest, and would still get the same card. Otherwise it changes nothing,** and the
  page says why. It doesn't ask first, however many panels the job gains or loses. Its message gives the
  new count and size, and one Undo takes it back.
- **"Swap to the nearest" never changes a sold or installed job.** A sold job's button is disabled, and its
  card says why. If the customer agrees to that size, widen the margin, or change the job on its sheet and
  mark it as sold again.

## Selling and installing

- **A sale changes only when its job is marked as sold, the sale is cancelled, the job is deleted or the
  book is replaced, or one of those is undone or redone. So a copy isn't sold, and installing keeps a sale.
  An installed job can't be sold, or have its sale cancelled.**
- A sale records what the customer agreed to, which is the panel count, and the names and watts of the
  panel and inverter. Its size is the count times the panel's watts. Any quote with strings can be sold,
  passing or not, and the job and its products stay editable. Selling, selling again and cancelling don't
  ask first.
- A sold job's sheet says how far its array is over or under the sale. That's worked out in watts and then
  rounded, so it can be 0.01 kW from the difference of the printed sizes. Under 5 W reads "less than
  0.01 kW".
- Products shows how many of each are needed by the jobs that are sold and not installed, as they're wired
  now. One whose strings have all been removed needs its inverter and no panels.
- A job can be marked as installed without a sale. One that fails can be too, after a warning, and goes on
  failing. Its customer, address and notes stay editable.
- An installed job keeps the figures that are in the book when it's marked, whatever day is entered. The
  form names the panel, with its watts and Voc, and the inverter. While the day is before today, it warns
  that these are today's figures, to be checked against what was fitted.
- An installed job can't be unlocked once Undo has gone. One that was marked by mistake can only be copied
  to a new number and deleted, and a job can't be copied once its product is deleted.
- Every sheet has the figures for a warranty claim, on screen and on paper. They include each face's width
  by its slope, the inverter's rated power and the panel's maximum system voltage.

## Editing

- **No change gives two products one name, ignoring capitals and spaces at its ends, and a refused product
  leaves the book as it was.** That a product with a free name is saved is only tested. A saved book or a
  backup that has such a pair still works, and Undo and Redo can bring one back. The two look alike in
  every list, and either one's form needs a new name before it saves.
- Products, customers, faces and strings are removed without asking, and removing a string or a face gives
  no message.
- A length that's typed is saved at Enter, when its field is left, or when the tab is hidden. Until then its
  string and its job are "Unchecked", and if it's valid, Back, Forward, a reload and closing the tab all ask
  first. If the field is left with anything but a whole number from 1 to 99, the saved length comes back,
  with a message that gives that range.
- When a press saves a length, the pressed control stays at its spot on the screen, so that press and the
  next both count. The sheet scrolls around it, and a new warning further up may be out of view. Where the
  sheet can't scroll far enough, it gets blank space, until another such press or until it's left.

## Saving, Undo and backups

- **In any book that opens, a new job or customer never takes another's place, and its number can't
  overflow. Nor can a sale's size, or the most that it allows on an inverter.** If a next number has been
  edited up to the largest that there is, new records take the lowest that's free. The rest of an edited
  book is tested by changing each number in a backup.
- Undo goes back up to 100 changes, until the page is reloaded or another tab changes the book.
- If a change can't be saved, the top of every screen says so, and the next change tries again. A swap that
  can't be saved is still announced.
- A saved book or a backup is checked as it's read, for figures out of range, missing customers or products,
  a panel with an inverter's id, and a sale of over ten million panels. A string whose face is missing is
  let in, and fails. A book from before there were sales has nothing sold. Nothing can tell whether a sale
  or an installed job's figures were edited in the file, and nothing limits how many records it has.
- A saved book that can't be read can be downloaded in Settings, even after it has been saved over. Only
  the first that was set aside is offered.
- Emptying the book or loading the sample keeps the temperatures and limits that new jobs start with.
  Restoring a backup brings its own, and an older one can lead to a job number being used again.

## Working in several tabs

- A tab that has missed another's save refuses its next change, and shows the newer book. So no tab swaps
  or rewires a job that another has saved as installed.
- If that tab has unsaved changes, it refuses every change, Undo and Redo until it's reloaded, which drops
  them. Its warning says so. Its backup can still be downloaded, but lacks the other tab's changes.
- If another tab removes a face, a product or a customer, its open form closes, with a message that stays
  until it's dismissed. One that's only edited or renamed is still the form's own.
- A form knows its record by number. So it can come to show a different one if another tab replaces the
  book, or undoes an addition and makes another while this tab is asleep. That can happen to a product, a
  customer, a copied job, and a face from the sample or an older book. A new face's number is random.

## Speed

The page is meant for jobs of up to 100 kW, and freezes while it looks for strings. A house takes no
noticeable time, and trying 20 replacements on 100 quotes took about a second. On four faces and six
inputs, one search took 1 second for 227 panels, 3 for 303 and 9 for 757. The swap screen searches for each
replacement, so a dozen faces and many replacements make it slow.

## For programmers

The page is written in Stet, whose pages are experimental. In site/src, rules/ has the rules and their
claims, views/ has the screens, and every change goes through state.stet. The spec functions, the sums in
claims and rules/slow_model.tests repeat the code on purpose, so don't merge them with it. The page tests
share their helpers in views/steps.tests.

    stet prove --thorough
    stet test --thorough --scripts    # some tests need Chromium
    stet release                      # writes site/dist

Serve site/dist at the top of a site, with index.html for unknown paths.

Of Stet's parts, the page uses the look, data_table, undo, dialog, toasts, menus, tooltips, combobox, icons
and uploads' file button. It leaves out tabs, since each screen has an address; sortable, since no list is
ordered by hand; and shortcuts, since the work is done in forms. Jobs are selected in a data_table and not
a MultiSelect, so that they're all in view.
