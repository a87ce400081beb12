// Puts a product's possible replacements in order, best first.
import extra/text_order
import ./book { Book, Listing }
import ./job { JobNumber, ProductId }
import ./sale { Margin }
import ./swap { Swap }
import ./verdict { Leeway }

// A replacement, and how many of the jobs would get each verdict with it.
pub data Candidate { product: Listing, fine: Size, restring: Size, unworkable: Size }

pub fn best_first(
  book: Book,
  from: ProductId,
  leeway: Leeway,
  margin: Margin,
  numbers: [JobNumber],
) -> List<Candidate> {
  in_order(book.alternatives_to(from).map(product => {
    outcomes = Swap { from, to: product.id, leeway, margin }.outcomes(book, numbers)
    Candidate {
      product,
      fine: outcomes.count(outcome => outcome.verdict is :fine),
      restring: outcomes.count(outcome => outcome.verdict is :restring(_)),
      unworkable: outcomes.count(outcome => outcome.verdict is :unworkable(_)),
    }
  }))
}

fn in_order(candidates: [Candidate]) -> List<Candidate> {
  claim is_permutation(result, candidates)
  claim every later in 0..result.size {
    every earlier in 0..later { not result[later].beats(result[earlier]) }
  }

  candidates.sorted_by(it => {
    (not it.product.is_in_stock, it.unworkable, it.restring, text_order.sort_key(it.product.name))
  })
}

spec fn Candidate.beats(self, other: Candidate) -> Bool {
  if @product.is_in_stock != other.product.is_in_stock { return @product.is_in_stock }
  if @unworkable != other.unworkable { return @unworkable < other.unworkable }
  @restring < other.restring
}
