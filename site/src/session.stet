// The drill in progress, which is saved in the browser after every answer.
import storage
import widgets/toasts
import ./rules/drill { Drill }
import ./rules/plan { Forms, Scope }
import ./rules/question { Reply }
import ./rules/round { Retype }
import ./words/news

live store = storage.slot("subnets", Drill(), on.outside_change: @asked_at = none)

// This is none for a question that she may have seen before, as after a reload.
var asked_at: Moment? = none

pub live current = @store.value
pub live is_unreadable = @store.is_unreadable

pub fn submit(typed: Str) fails Retype {
  (shown, took) = (@current, time_taken())
  if change_if_shown(saved => saved.submit(typed, took: took)) { celebrate(shown) }
}

pub fn choose(reply: Reply) {
  (shown, took) = (@current, time_taken())
  if change_if_shown(saved => saved.enter(:whole(reply), took: took)) { celebrate(shown) }
}

pub fn walk_through() { _ = change_if_shown(saved => saved.walk_through()) }

pub fn look_up() {
  seen = @current.round.question
  @store.change(saved => saved.look_up(seen))
  @asked_at = none
}

pub fn next() {
  seed = new_seed()
  if change_if_shown(saved => saved.next(seed)) { @asked_at = Clock.now() }
}

pub fn set_scope(scope: Scope) {
  seed = new_seed()
  @store.change(saved => saved.set_scope(scope, seed))
  @asked_at = none
}

pub fn leave_length() {
  seed = new_seed()
  @store.change(saved => saved.leave_length(seed))
  @asked_at = none
}

pub fn set_forms(forms: Forms) {
  seed = new_seed()
  @store.change(saved => saved.set_forms(forms, seed))
  @asked_at = none
}

pub fn erase() {
  @store.set(Drill())
  @asked_at = none
}

// Another tab may have moved on unheard. Then this only catches up with it, and returns false.
fn change_if_shown<E>(make_change: pure fn(edit Drill) fails E) -> Bool fails E {
  shown = @current.round
  is_shown = @store.change(saved => drill.change_if_at(edit saved, shown, make_change))
  if not is_shown { @asked_at = none }
  is_shown
}

fn time_taken() -> Duration? { Clock.now() - try @asked_at }

fn celebrate(before: Drill) {
  for line in news.recoveries(before.learner, @current.learner) {
    toasts.show(line, kind: :success)
  }
}

fn new_seed() -> Int { Random.below(1 << 48) }
