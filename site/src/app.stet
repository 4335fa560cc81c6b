// Avalanches under the sea. README.md says how the folders beside this file fit together.
import widgets/dialog
import ./page/controls { Controls }
import ./page/stage { Stage }

view Page() {
  <main class="dark">
    <Stage/>
    <Controls/>
    <aside>
      <h1>"Avalanches Under the Sea"</h1>
    </aside>
    <dialog.ConfirmDialog/>
  </main>
}
