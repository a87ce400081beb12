// The screen that tries a replacement product across the selected jobs.
import extra/data_table { column }
import ../app { Layout }
import ../rules/book { Book }
import ../rules/job { JobNumber, ProductId }
import ../rules/ranking { Candidate }
import ../rules/sale { Margin, max_margin }
import ../rules/swap { Swap }
import ../rules/verdict { Leeway }
import ../state
import ../wording
import ./job_list
import ./product_options { InverterOptions, PanelOptions }
import ./swap_results { SwapResults, Tally }

// The product that's holding up a quote, or else one that a quote needs.
fn likeliest_to_swap(book: Book) -> ProductId? {
  book.listings()
    .min_by(product => (book.quotes_for(product.id).is_empty(), product.is_in_stock))?.id
}

// The first of `wanted` that's among the choices, or else the first choice. An old link may name a
// product that has gone.
fn wanted_or_first(wanted: [ProductId?], choices: [ProductId]) -> ProductId? {
  for product in wanted {
    if product is some(id) and choices.has(id) { return id }
  }

  choices.first()
}

view SwapScreen(
  edit from: ProductId? = none,
  edit to: ProductId? = none,
  edit leeway: Leeway = 0,
  edit margin: Margin = 5,
  // The numbers of the jobs that aren't selected, with commas between them.
  edit skip: Text = "",
) at "/swap" in Layout {
  // This is chosen once, so that swapping the last job doesn't jump to another product.
  var at_first = likeliest_to_swap(state.book)
  live replaced = wanted_or_first([@from, @at_first], state.book.listings().map(it => it.id))

  // The address comes to name a replacement, so it has to say what that replaces.
  task pin_product {
    restart on @from, @replaced

    @from = @replaced
  }

  <title>"Swap a product"</title>
  <header>
    <hgroup>
      <h1>"Swap a product"</h1><p>"See which jobs survive a change before you make it."</p>
    </hgroup>
  </header>
  if @replaced is some(product) {
    <div class="columns">
      <label>
        "Product to replace"
        <select
          value={product}
          on.change={
            @from = value
            @to = none
            @skip = ""
          }
        >
          <optgroup label="Panels"><PanelOptions/></optgroup>
          <optgroup label="Inverters"><InverterOptions/></optgroup>
        </select>
      </label>
      <div>
        <label>
          "Each job may gain or lose"
          <select value={edit @leeway}>
            <option value="0">"No panels"</option>
            for count in 1..=5 { <option value="{count}">{wording.panels(count)}</option> }
          </select>
        </label>
        <small class="muted">"Sold jobs go by their margin instead."</small>
      </div>
      <div>
        <label>
          "Margin for sold jobs"
          <select value={edit @margin}>
            for percent in 0..=max_margin { <option value="{percent}">"{percent}%"</option> }
          </select>
        </label>
        <small class="muted">"Over or under the size that was sold."</small>
      </div>
    </div>
    <Trial
      key={product}
      from={product}
      to={edit @to}
      skip={edit @skip}
      leeway={@leeway}
      margin={@margin}
    />
  } else {
    <p class="empty">"There are no products to swap yet."</p>
  }
}

view Trial(from: ProductId, edit to: ProductId?, edit skip: Text, leeway: Leeway, margin: Margin) {
  live quotes = state.book.quotes_for(from)
    .map(number => job_list.job_row(state.book, number, state.book.jobs[number]))
  live strung = @quotes.filter(row => row.panels > 0)
  live columns = [
    column("customer", "Customer"),
    column("number", "Job", width: 64),
    column("panels", "Panels", width: 84),
  ]
  live table =
    data_table.table(@strung, row => "{row.number}", @columns, is_paged: false, selectable: true)
  live selected =
    @strung.filter(row => @table.selected.has("{row.number}")).map(row => JobNumber(row.number))

  live candidates = ranking.best_first(state.book, from, leeway, margin, @selected)
  live chosen = wanted_or_first([@to], @candidates.map(it => it.product.id))

  live row_ids = @strung.map(row => "{row.number}")
  var seen = List<Text>()

  // A job is selected when it joins the list, at the start or after an Undo, unless the address
  // skips it. From then on the address follows the table, so that Back and a reload can restore it.
  task keep_selection {
    restart on @row_ids, @selected, @skip

    skipped = @skip.split(',').list().map(id => Text(id))
    for id in @row_ids.filter(id => not @seen.has(id)) {
      is_wanted = not skipped.has(id)
      if @table.selected.has(id) != is_wanted { @table.toggle_row(id, false) }
    }

    @seen = @row_ids
    @skip = @row_ids.filter(id => not @table.selected.has(id)).join(",")
  }

  // Naming the replacement in the address keeps the screen on it when the order changes. The best
  // depends on the selection, so this waits until `keep_selection` has seen every job.
  task pin_replacement {
    run while @seen == @row_ids
    restart on @to, @chosen

    @to = @chosen
  }

  <div class="columns choices">
    <div class="stack">
      <h2>"Jobs to try"</h2>
      <data_table.Table
        table={@table}
        label="Jobs to try"
        empty="No quote with strings needs this product."
        cards={false}
        style.max-height="19rem"
      />
      <small class="muted left-out">
        "Installed jobs keep what they have."
        if @quotes.size > @strung.size {
          " Left out for having no strings: {(@quotes.size - @strung.size).with_noun("quote", "quotes")}."
        }
      </small>
    </div>
    <Candidates candidates={@candidates} chosen={@chosen} on.choose={@to = value}/>
  </div>
  if @chosen is some(replacement) and not @strung.is_empty() {
    <SwapResults swap={Swap { from, to: replacement, leeway, margin }} numbers={@selected}/>
  }
}

view Candidates(candidates: [Candidate], chosen: ProductId?, on.choose: ProductId) {
  <div class="stack">
    <h2>"Replace it with"</h2>
    if candidates.is_empty() {
      <p class="empty">"Add another product of this kind to try."</p>
    }
    <div class="candidates">
      for candidate in candidates key candidate.product.id {
        other = candidate.product
        <button
          class="plain candidate"
          aria-label={other.name}
          aria-pressed={chosen == other.id}
          on.click={on.choose(other.id)}
        >
          <b>
            {other.name}
            if not other.is_in_stock {
              " " <span class="badge warning">"Out of stock"</span>
            }
          </b>
          <Tally candidate={candidate}/>
        </button>
      }
    </div>
  </div>
}
