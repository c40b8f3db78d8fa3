import widgets/toasts
import widgets/tooltips
import ./views/drill_screen { DrillScreen }

view Page() {
  <div class="page">
    <header class="top">
      <h1><img src="/icon.svg" alt=""/>"Subnets in Your Head"</h1>
    </header>
    <main><DrillScreen/></main>
    <toasts.ToastList/>
    <tooltips.Tooltips/>
  </div>
}
