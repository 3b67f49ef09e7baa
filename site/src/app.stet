import ./drawing/page_art
import ./screens/workbench { Workbench }

view Page() {
  <page_art.Paints/>
  <main class="desk"><Workbench/></main>
}
