# Rooftop Solar Job Book

An Australian solar installer's book of panels, inverters, customers and jobs. It checks every string
of panels for its coldest morning and its hottest afternoon, and when a product runs out, it shows
which quotes survive each possible replacement. It runs in the browser, with no server.

- **Products** has the datasheet figures, and a switch for what's in stock.
- **Jobs** has each site's temperatures, limits, roof faces and strings. Wire the strings by hand, or
  have them suggested. The roof is drawn to scale, the working is shown, and the sheet prints.
- **Swap** tries a replacement on the jobs that you select, and sorts them into fine, needing
  different strings, and unworkable. Nothing changes until you swap a job.
- **Settings** has backups, and empties the sample book, whose products and people are invented.

The book is kept only in this browser, so download a backup now and then. Undo goes back up to 100
changes, until the page is reloaded or another tab changes the book.

    stet run --watch                  # serves the page
    stet prove --thorough
    stet test --thorough --scripts    # some tests need Chromium
    stet release                      # writes site/dist

Serve site/dist at the top of a site, with index.html for unknown paths. The page is written in
Stet, whose pages are experimental, and it has been tried only in Chromium.

## The check

| A string's | is | and has to be |
|-|-|-|
| cold voltage | panels × Voc × (1 + coefficient × (coldest − 25 °C)) | within the site's, the inverter's and the panel's limits |
| hot voltage | the same for Vmp, at the hottest cell temperature | at least the inverter's lowest MPPT voltage |
| current | Isc × the safety factor | within its input's rating, with any strings in parallel |

It also needs a socket on that input, and room on its face. This is a design aid, and not a
certificate under AS/NZS 5033. It doesn't check cables, fuses, shading, the top of the MPPT range or
clipping. A new book's −5 °C, 75 °C, 600 V and × 1.25 are only starting values.

## The rules that it keeps

These are about the code in site/src/rules and wording.stet, for every input.

- **A string is never passed if its cold voltage exceeds a limit.** Proved, in exact arithmetic,
  against a separate statement of the formula. So is the converse: a string that's within the limits
  is never said to be over one. Printed figures are proved to round toward their limits.
- **The maximum panel count always rounds down.** Proved: that many are within every limit, and one
  more isn't. The minimum is proved to round up.
- **Suggested strings never span roof faces.** A string's type has just one face. That each
  suggestion passes, fits its face and shares no input with another face is checked on every call,
  and it's proved that none is offered otherwise.
- **Installed jobs keep the product figures used at the time.** It's proved that installing copies
  the quote's figures, that the job is given that copy from then on, and that no edit to the book
  changes it, or the job's strings and conditions. Deleting the job, Undo and replacing the whole book
  are outside that proof.
- **A swap leaves its job passing, with the new product, and touches no other job.** Proved, and so is
  that a job is called fine exactly when all of its strings pass as they are.

These are only tested:

- That "unworkable" means that no wiring passes. The search is compared with trying every wiring, on
  small generated roofs. Its choice among those that pass is tested by examples.
- Counting the panels on a face and the strings on an input, which the claims share with the code.
- All that the screens show and do, including the drawings, saving, backups, Undo and two tabs at once.

Printing has no test.

## What was decided where the brief is silent

- A string that's exactly at a limit passes.
- Strings in parallel need the same length and the same face, which is stricter than some makers are.
- A face belongs to a job, and is one rectangle. Its panels are all in portrait or all in landscape,
  20 mm apart, so a larger replacement may not fit.
- A swap keeps a job's panel count, unless you let it gain or lose up to five. It may move panels to
  another of the job's faces, or a string to another input. It moves as few panels as it can, and then
  prefers northerly faces and fewer strings. A quote with no strings is left out.
- An array that's over four thirds of its inverter's rating is pointed out, but doesn't fail.
- "At the time" is when the job is marked as installed, whatever date is entered. A job that fails can
  be marked too, after a warning, and goes on failing. Its customer, address and notes stay editable.
- An inverter has at most six inputs, since the search tries every way to share them out. A house
  takes no noticeable time. 250 panels on four faces and six inputs took about a second, as did trying
  20 replacements on 100 quotes.

## Stet's parts

It uses the look, data_table, undo, dialog, toasts, menus, tooltips, combobox, icons and uploads'
file button. It leaves out tabs, since each screen has an address; sortable, since no list is ordered
by hand; and shortcuts, since the work is done in forms. Jobs are selected in a data_table and not a
MultiSelect, so that they're all in view.
