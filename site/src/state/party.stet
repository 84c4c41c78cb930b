// The reunion that's on the page. Its seed is in the address, so a link leads to the same family.
import router
import ../rules/chart
import ../rules/reunion { generate }

const largest_seed = 999_999
const first_seed = 1

pub live seed = seed_in(router.query("family")) else first_seed
pub live reunion = generate(@seed)
pub live households = chart.households(@reunion)

fn seed_in(text: Text?) -> Int? {
  number = try (try text).to_int()
  if 0 <= number <= largest_seed { number } else { none }
}

// Back returns to this family, whose progress is still saved.
pub fn meet_another_family() {
  other = (@seed + 1 + Random.below(largest_seed)) % (largest_seed + 1)
  router.push("?family={other}")
}
