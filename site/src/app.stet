import ./drawing/bundle { Bundle }
import ./drawing/page_art
import ./rules/quire

view Page() {
  <page_art.Paints/>
  <main class="stage">
    <Bundle quire={quire.regular(1, 4)} direction={:right_to_left} stance={:fanned}/>
  </main>
}
