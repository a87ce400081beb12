// A banner for each product that has run out while quotes still need it.
import icons { Icon }
import ../rules/job { Job }
import ../state
import ./roof_drawing { FaceDrawing }

const most_roofs = 3

pub view Shortages() {
  for product in state.book.listings() if not product.is_in_stock {
    quotes = state.book.quotes_for(product.id)
    if quotes.is_empty() { continue }

    <div class="sky shortage">
      <div class="stack">
        <h2>"{product.name} is out of stock"</h2>
        <p>"It's holding up {quotes.size.with_noun("quote", "quotes")}."</p>
        <a class="button primary" href="/swap?from={product.id}">
          "See which survive a swap"<Icon name={icons.arrow_right}/>
        </a>
      </div>
      <div class="street" aria-hidden="true">
        for number in quotes[..min(quotes.size, most_roofs)] {
          if state.book.jobs.get(number) is some(job) { <House job={job}/> }
        }
      </div>
    </div>
  }
}

// A house with the job's first roof face on top.
view House(job: Job) {
  kit = state.book.kit_for(job) else return
  id = job.design.faces.keys().first() else return
  face = job.design.faces[id]

  <div class="house" style.width="{F64(face.width) / max(F64(face.slope), 4.0) * 6.0}rem">
    <FaceDrawing id={id} face={face} design={job.design} kit={kit}/>
    <div class="wall"><span></span><span class="door"></span><span></span></div>
  </div>
}
