// The whole job book. Other files can read it, but can change it only through the methods here, and
// each of those has to keep the claims below.
import json { Json }
import time
import unicode
import ./design { Design }
import ./electrics { Conditions }
import ./job { Customer, CustomerId, Details, Installation, Job, JobNumber, ProductId }
import ./numbering { lowest_free }
import ./products { Inverter, Kit, Panel }
import ./sale { Sale }

const first_conditions = Conditions {
  coldest: -5,
  hottest: 75,
  max_volts: 600,
  current_factor: 1.25,
}

pub type Book {
  pub readonly panels: Map<ProductId, Panel>,
  pub readonly inverters: Map<ProductId, Inverter>,
  pub readonly customers: Map<CustomerId, Customer>,
  pub readonly jobs: Map<JobNumber, Job>,
  // What a new job starts with.
  pub readonly usual: Conditions,
  next_id: Int,
  next_job: JobNumber,
}
  // A new record never takes the place of an old one.
  claim every id, _ in @panels { Int(id) < @next_id }
  claim every id, _ in @inverters { Int(id) < @next_id }
  claim every id, _ in @customers { Int(id) < @next_id }
  claim every number, _ in @jobs { number < @next_job }
  // An id names just one product.
  claim every id, _ in @panels { not @inverters.has(id) }
  // Nothing that a job needs is ever missing.
  claim every _, job in @jobs { @customers.has(job.details.customer) }
  claim every _, job in @jobs {
    job.is_installed() or (@panels.has(job.panel) and @inverters.has(job.inverter))
  }
  // Installed jobs keep their product figures, their conditions, their strings and their sales.
  claim every method except [remove_job] { keeps_installed(old self, self) }
  // A sale is made, replaced or cancelled only on purpose.
  claim every method except [sell, cancel_sale, remove_job] { keeps_sales(old self, self) }
  // No two products come to share a name. A saved book may have such a pair already.
  claim every method { adds_no_namesakes(old self, self) }

pub Book is Json

pub spec fn keeps_installed(before: Book, after: Book) -> Bool {
  every number, was in before.jobs {
    if was.installation is not none {
      after.jobs.get(number) is some(now)
        and identical(now.installation, was.installation)
        and identical(now.design, was.design)
        and identical(now.sale, was.sale)
    }
  }
}

// Every job has the sale that it had, and a new job has none.
pub spec fn keeps_sales(before: Book, after: Book) -> Bool {
  every number: JobNumber { identical(after.sale_of(number), before.sale_of(number)) }
}

pub spec fn Book.sale_of(self, number: JobNumber) -> Sale? {
  if @jobs.get(number) is some(job) { job.sale } else { none }
}

pub spec fn adds_no_namesakes(before: Book, after: Book) -> Bool {
  every one: ProductId {
    every other: ProductId {
      if after.are_namesakes(one, other) { before.are_namesakes(one, other) }
    }
  }
}

spec fn Book.are_namesakes(self, one: ProductId, other: ProductId) -> Bool {
  one != other and @name_of(one) is some(name) and @is_called(other, name)
}

spec fn Book.name_of(self, id: ProductId) -> Text? {
  if @panels.get(id) is some(panel) { some(panel.name) } else { @inverters.get(id)?.name }
}

// A panel or an inverter has this id and this name, ignoring capitals and spaces at its ends.
spec fn Book.is_called(self, id: ProductId, name: Str) -> Bool {
  (@panels.get(id) is some(panel) and unicode.name_key(panel.name) == unicode.name_key(name))
    or (@inverters.get(id) is some(inverter)
      and unicode.name_key(inverter.name) == unicode.name_key(name))
}

// Nothing has been added, removed or changed, apart from the jobs' contents.
pub spec fn Book.differs_only_in_jobs(self, before: Book) -> Bool {
  identical((@panels, @inverters), (before.panels, before.inverters))
    and identical((@customers, @usual), (before.customers, before.usual))
    and @jobs.size == before.jobs.size
}

pub spec fn Book.differs_only_in(self, number: JobNumber, before: Book) -> Bool {
  @differs_only_in_jobs(before) and every other, was in before.jobs {
    @jobs.get(other) is some(now) and (other == number or identical(now, was))
  }
}

pub fn Book.new() -> Book {
  Book {
    panels: Map(),
    inverters: Map(),
    customers: Map(),
    jobs: Map(),
    usual: first_conditions,
    next_id: 1,
    next_job: 1,
  }
}

// The figures that a job is checked with. A quote follows the product list.
pub fn Book.kit_for(self, job: Job) -> Kit? {
  claim if job.installation is some(installed) { identical(result, some(installed.kit)) }
  claim if job.installation is none and @panels.has(job.panel) and @inverters.has(job.inverter) {
    identical(result, some(Kit { panel: @panels[job.panel], inverter: @inverters[job.inverter] }))
  }

  if job.installation is some(installed) { return installed.kit }
  Kit { panel: try @panels.get(job.panel), inverter: try @inverters.get(job.inverter) }
}

// What panels and inverters have in common.
pub data Listing { key id: ProductId, name: Text, is_in_stock: Bool }

pub fn Book.listings(self) -> List<Listing> {
  @panels.map((id, it) => Listing { id, name: it.name, is_in_stock: it.is_in_stock })
    + @inverters.map((id, it) => Listing { id, name: it.name, is_in_stock: it.is_in_stock })
}

pub fn Book.product_name(self, id: ProductId) -> Text {
  @listings().first_where(product => product.id == id)?.name else "removed product"
}

pub fn Book.alternatives_to(self, id: ProductId) -> List<Listing> {
  @listings().filter(other => other.id != id and @panels.has(other.id) == @panels.has(id))
}

pub fn Book.quotes_for(self, product: ProductId) -> List<JobNumber> {
  @jobs.keys().filter(number => @jobs[number].awaits(product)).sorted()
}

// How many of a product are needed by the jobs that are sold and not installed.
pub fn Book.needed(self, product: ProductId) -> Int {
  var count = 0
  for _, job in @jobs {
    if job.sale is not none and not job.is_installed() { count += job.quantity_of(product) }
  }

  count
}

pub fn Book.customer_named(self, name: Str) -> CustomerId? {
  wanted = unicode.name_key(name)
  @customers.keys().first_where(id => unicode.name_key(@customers[id].name) == wanted)
}

pub fn Book.set_usual(edit self, conditions: Conditions) { @usual = conditions }

pub data NameTaken {}

// Fails if any product but `own` has the name.
fn Book.check_name(self, name: Str, own: ProductId?) {
  claim fails == (any other: ProductId { own != other and @is_called(other, name) })

  wanted = unicode.name_key(name)
  if @panels.any((id, panel) => own != id and unicode.name_key(panel.name) == wanted)
      or @inverters.any((id, inverter) => own != id and unicode.name_key(inverter.name) == wanted) {
    fail NameTaken {}
  }
}

// This and the next two add a record, unless `id` names one that's there.
pub fn Book.save_panel(edit self, id: ProductId?, panel: Panel) -> ignorable ProductId {
  claim if fails { identical(self, old self) }

  own = if id is some(known) and @panels.has(known) { id } else { none }
  @check_name(panel.name, own)
  place = own else ProductId(@new_id())
  @panels[place] = panel
  place
}

pub fn Book.save_inverter(edit self, id: ProductId?, inverter: Inverter) -> ignorable ProductId {
  claim if fails { identical(self, old self) }

  own = if id is some(known) and @inverters.has(known) { id } else { none }
  @check_name(inverter.name, own)
  place = own else ProductId(@new_id())
  @inverters[place] = inverter
  place
}

pub fn Book.save_customer(edit self, id: CustomerId?, customer: Customer) -> ignorable CustomerId {
  claim never panics except [lowest_free]
  claim id == result or not (old @customers).has(result)

  place = if id is some(known) and @customers.has(known) { known } else { CustomerId(@new_id()) }
  @customers[place] = customer
  place
}

fn Book.new_id(edit self) -> Int {
  if @next_id == Int.max_value() { return lowest_free(id => @uses_id(id)) }
  @next_id += 1
  @next_id - 1
}

// An installed job may still name a product that has been deleted.
fn Book.uses_id(self, id: Int) -> Bool {
  product = ProductId(id)
  @panels.has(product)
    or @inverters.has(product)
    or @customers.has(CustomerId(id))
    or @jobs.any((_, job) => job.panel == product or job.inverter == product)
}

fn Book.new_job_number(edit self) -> JobNumber {
  if Int(@next_job) == Int.max_value() {
    return JobNumber(lowest_free(number => @jobs.has(JobNumber(number))))
  }

  @next_job += 1
  @next_job - 1
}

pub fn Book.set_stock(edit self, id: ProductId, is_in_stock: Bool) {
  if edit @panels.get(id) is some(panel) { panel.is_in_stock = is_in_stock }
  if edit @inverters.get(id) is some(inverter) { inverter.is_in_stock = is_in_stock }
}

// Does nothing while a quote needs the product.
pub fn Book.remove_product(edit self, id: ProductId) {
  if @jobs.any((_, job) => job.awaits(id)) { return }
  @panels.swap_remove(id)
  @inverters.swap_remove(id)
}

// Does nothing while the customer has a job.
pub fn Book.remove_customer(edit self, id: CustomerId) {
  if @jobs.any((_, job) => job.details.customer == id) { return }
  @customers.swap_remove(id)
}

// Adds the job as an unsold quote, unless its customer or one of its products isn't in the book.
pub fn Book.add_quote(edit self, job: Job) -> JobNumber? {
  claim never panics except [lowest_free]
  claim if result is some(number) { not (old @jobs).has(number) }

  quote = Job { ..job, installation: none, sale: none }
  if not @customers.has(quote.details.customer) or @kit_for(quote) is none { return none }

  number = @new_job_number()
  @jobs[number] = quote
  number
}

pub fn Book.set_details(edit self, number: JobNumber, details: Details) {
  if not @customers.has(details.customer) { return }
  if edit @jobs.get(number) is some(job) { job.details = details }
}

// Changes a quote's products and design. This and the next two do nothing to an installed job.
pub fn Book.requote(
  edit self,
  number: JobNumber,
  panel: ProductId,
  inverter: ProductId,
  design: Design,
) {
  if not @panels.has(panel) or not @inverters.has(inverter) { return }
  job = @jobs.get(number) else return
  if not job.is_installed() { @jobs[number] = Job { ..copy job, panel, inverter, design } }
}

pub fn Book.redesign(edit self, number: JobNumber, change: fn(edit Design)) {
  var job = copy (@jobs.get(number) else return)
  change(edit job.design)
  @requote(number, job.panel, job.inverter, job.design)
}

// Records the quote as it is now, in place of any earlier sale. This does nothing to a job that's
// installed or has no strings.
pub fn Book.sell(edit self, number: JobNumber) {
  claim if (old @jobs).get(number) is some(was)
      and was.installation is none
      and was.design.strings.size > 0 {
    @jobs.get(number) is some(now)
      and now.sale is some(sold)
      and (old self).kit_for(was) is some(kit)
      and sold.describes(was.design, kit)
      and identical(now, Job { ..was, sale: now.sale })
  } else {
    identical(self, old self)
  }

  job = @jobs.get(number) else return
  if job.is_installed() { return }
  kit = @kit_for(job) else panic("a quote's products are always in the book")
  sold = Sale.of(job.design, kit) else return
  @jobs[number].sale = sold
}

pub fn Book.cancel_sale(edit self, number: JobNumber) {
  claim if (old @jobs).get(number) is some(was) and was.installation is none {
    identical(@jobs.get(number), some(Job { ..was, sale: none }))
  } else {
    identical(self, old self)
  }

  job = @jobs.get(number) else return
  if not job.is_installed() { @jobs[number].sale = none }
}

pub fn Book.install(edit self, number: JobNumber, day: time.Date) {
  // The figures that it keeps are the ones that the quote was being checked with, and the rest of
  // the job stays as it was quoted.
  claim if (old @jobs).get(number) is some(was) {
    @jobs.get(number) is some(now)
      and now.installation is some(installed)
      and identical(some(installed.kit), (old self).kit_for(was))
      and identical(now, Job { ..was, installation: now.installation })
  }

  job = @jobs.get(number) else return
  if job.is_installed() { return }
  kit = @kit_for(job) else panic("a quote's products are always in the book")
  @jobs[number].installation = Installation { day, kit }
}

pub fn Book.remove_job(edit self, number: JobNumber) {
  claim every other, was in old @jobs {
    other == number or (@jobs.get(other) is some(now) and identical(now, was))
  }

  @jobs.swap_remove(number)
}
