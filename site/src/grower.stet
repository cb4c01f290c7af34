// Where a flake is grown. It's a port so that a test can have one child's flake fail.
import tasks
import worker
import ./growing { Grown }
import ./likeness { Look }
import ./recipe { Recipe }

pub port Grower {
  grow(recipe: Recipe, others: List<Look>) within forever -> grown(Grown) | failed
}

// It works in a worker, so that typing stays smooth in a class of any size.
pub data BackgroundGrower {}

pub BackgroundGrower is Grower {
  fn grow(self, recipe: Recipe, others: List<Look>) -> Grower.grow {
    // If the worker's script can't be loaded, the page does the work itself.
    grown = await worker.run(() => growing.grow(recipe, others)) else growing.grow(recipe, others)
    :grown(grown else return :failed)
  }
}

// A panic costs only this flake, and not those that are waiting behind it.
pub fn try_to_grow(recipe: Recipe, others: List<Look>) -> Grown? {
  answer = await tasks.isolated(() => await Grower.grow(recipe, others)) catch _ { return none }
  if answer is :grown(grown) { grown } else { none }
}
