// The drill in progress, which is saved in the browser after every answer.
import storage
import widgets/toasts
import ./rules/drill { Drill }
import ./rules/plan { Scope }
import ./rules/question { Reply }
import ./rules/round { Retype }
import ./words/news

live store = storage.slot("subnets", Drill())

pub live current = @store.value

// Another tab may have moved on, so an answer counts only if it's for the round that was on show.
pub fn submit(typed: Str) fails Retype {
  shown = @current
  @store.change(saved => if saved.round == shown.round { saved.submit(typed) })
  celebrate(shown)
}

pub fn choose(reply: Reply) {
  shown = @current
  @store.change(saved => if saved.round == shown.round { saved.enter(:whole(reply)) })
  celebrate(shown)
}

pub fn walk_through() { @store.change(saved => saved.walk_through()) }

pub fn next() {
  seed = new_seed()
  @store.change(saved => saved.next(seed))
}

pub fn set_scope(scope: Scope) {
  seed = new_seed()
  @store.change(saved => saved.set_scope(scope, seed))
}

fn celebrate(before: Drill) {
  for line in news.recoveries(before.learner, @current.learner) {
    toasts.show(line, kind: :success)
  }
}

fn new_seed() -> Int { Random.below(1 << 48) }
