// Says which flakes look alike.
import ./silhouette { Silhouette }
import ./spelling { Form }

const least_difference = 0.15

// What a flake is compared by.
pub data Look { letters: List<Form>, silhouette: Frozen<Silhouette> }

pub fn Look.is_like(self, other: Look) -> Bool {
  @letters == other.letters and @silhouette.difference(other.silhouette) < least_difference
}

// The position of the first earlier flake that this one looks like. A child may have no flake yet.
pub fn first_twin(looks: [Look?], later: Int) -> Int? {
  require 0 <= later < looks.size
  claim if result is some(first) { 0 <= first < later and are_alike(looks[later], looks[first]) }
  claim every earlier in 0..later {
    if are_alike(looks[later], looks[earlier]) { result is some(first) and first <= earlier }
  }

  looks[..later].find_where(earlier => are_alike(looks[later], earlier))
}

fn are_alike(a: Look?, b: Look?) -> Bool {
  a is some(one) and b is some(other) and one.is_like(other)
}
