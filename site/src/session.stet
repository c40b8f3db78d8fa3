// The drill in progress, which is saved in the browser after every answer.
import storage
import ./rules/drill { Drill }
import ./rules/question { Reply }
import ./rules/round { Retype }

live store = storage.slot("subnets", Drill())

pub live current = @store.value

// Another tab may have moved on, so an answer counts only if it's for the round that was on show.
pub fn submit(typed: Str) fails Retype {
  shown = @current.round
  @store.change(saved => if saved.round == shown { saved.submit(typed) })
}

pub fn choose(reply: Reply) {
  shown = @current.round
  @store.change(saved => if saved.round == shown { saved.enter(:whole(reply)) })
}

pub fn walk_through() { @store.change(saved => saved.walk_through()) }

pub fn next() {
  seed = new_seed()
  @store.change(saved => saved.next(seed))
}

fn new_seed() -> Int { Random.below(1 << 48) }
