// Customers and their jobs.
import time
import ./design { Design }
import ./products { Kit, Name }
import ./sale { Sale }

// Panels and inverters share one series of ids.
pub type ProductId = distinct Int
pub type CustomerId = distinct Int
pub type JobNumber = distinct Int

pub data Customer { name: Name, phone: Text = "", email: Text = "" }

// What can be corrected at any time, even after a job is installed.
pub data Details { customer: CustomerId, address: Name, notes: Text = "" }

// `kit` is a copy of the products' figures, from when the job was marked as installed.
pub data Installation { day: time.Date, kit: Kit }

pub data Job {
  details: Details,
  panel: ProductId,
  inverter: ProductId,
  design: Design,
  installation: Installation? = none,
  sale: Sale? = none,
}

pub fn Job.is_installed(self) -> Bool { @installation is not none }

// Whether the job is still to be installed, and needs this product.
pub fn Job.awaits(self, product: ProductId) -> Bool {
  not @is_installed() and (@panel == product or @inverter == product)
}

// How many of a product the job takes, as it's wired now.
pub fn Job.quantity_of(self, product: ProductId) -> Int {
  if @panel == product { @design.panel_count() } else if @inverter == product { 1 } else { 0 }
}
