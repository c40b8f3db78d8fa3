// The screen on which to try any two addresses. Nothing that is done here is recorded.
import ./explore_controls { ExploreControls }
import ./explore_result { ExploreResult }

pub view ExploreScreen() {
  <div class="explore">
    <ExploreControls/>
    <ExploreResult/>
  </div>
}
