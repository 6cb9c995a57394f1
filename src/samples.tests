// Made-up pages for generated tests. They use few addresses, so that pages often share one.
import ./pages { Page, Priority }
import ./words { Function }

type Pager = Int where 0 <= it < 12
type Length = Int where 0 <= it <= 60

pub data Sample { priority: Priority, pager: Pager, function: Function, length: Length }

// Each text begins with its page's number, to tell the pages apart.
pub fn pages_of(samples: [Sample]) -> List<Page> {
  List.filled_by(samples.size, index => {
    sample = samples[index]
    Page {
      priority: sample.priority,
      address: 1_234_560 + sample.pager,
      function: sample.function,
      text: "{index}:Barn-fire~".repeat(6).first_bytes(sample.length),
    }
  })
}
